# Notes

## Open questions about the spec
None.

## Rules that must always hold
*Overload* is the total weight over the limits. A split is *better* than another if it has less overload, or the same overload and less crossing weight.

1. Every node lands in exactly one of the parts that I asked for, and a node that I pinned is in the part that I pinned it to.
2. All that any call reports equals a recount. The crossing weight is the total of my edges between two parts. A result is marked balanced exactly when no part weighs more than its limit. Each part is told of every outside node that it has an edge to, and of no other.
3. Every call gives the same answer whether my edges are repeated or added up. Adding up keeps the first edge between two nodes, in its place and direction, gives it the total weight of all the edges between them in either direction, and drops the others.
4. No result of `split` or `refine` has more overload than dealing has, plus a hundredth of the total weight, rounded down. Dealing places the pinned nodes, and then gives the others, heaviest first, each to the part that's lightest at that moment.
5. If `split` is balanced at the default imbalance, then at any larger one, with the same graph, parts, pins and seed, it's balanced and cuts no more.
6. If `split` is balanced with no pins, then with one node pinned, and all else the same, it's balanced and cuts no more.
7. `refine` and `rebalance` never add overload to my split. If it's balanced, it stays balanced and cuts no more.
8. `rebalance` gives a better split than mine, or else moves nothing. If my budget covers what `refine` would move, then `refine`'s result is no better.
9. The moves of `rebalance`, applied to my split, give exactly the split returned. They list the nodes that end in another part, once each and in increasing order. Their total cost equals a recount, and never exceeds my budget, which outranks balance and the standard of dealing.
10. No single move of an unpinned node leaves less overload than `rebalance` does, whether I make it from my own split or from the result, so long as the total cost is within the budget.
11. With no pins, and nodes that all weigh and cost 1, `rebalance` lowers the overload by the whole budget, or to 0. If some is left, the heaviest part is as light as that budget can make it.
12. Two nodes share a part in the result of `renumber` exactly when they do in my fresh split, so the crossing weight and the balance don't change.
13. Renumbering lowers the weight that changes part from my running split, or else the fresh split keeps the numbers that it came with.

## Other rules
- An edge of weight 0 costs nothing to cut, but still makes its two nodes neighbors.
- An edge from a node to itself never crosses.
- A graph may have no nodes, and there may be more parts than nodes. The spare parts are empty.
- A pin may be repeated, but pinning a node to two parts is refused.
- `refine`, `rebalance` and `measure` refuse a split that breaks a pin, and don't mend it.
- Every call looks at the goal first, then at my split (the fresh one, for `renumber`), and last at a budget, costs or a running split. So input that `measure` refuses gets the same error from `refine`, `rebalance` and `renumber`, whatever else is wrong.
- An empty list of costs isn't the same as giving none, and is refused unless the graph has no nodes.
- A balanced split is preferred to any that isn't, however much more it cuts.
- If `split` or `refine` finds no balanced split, it returns the one that cuts least, among those that it tried that are within a hundredth of the total weight of the lowest overload that it or dealing reached.
- In `rebalance`, overload comes first, so cheap nodes leave a part that's a little over before dear ones leave the heaviest. Among nodes that shed as much for their cost, the heaviest part gives first, even if another's would cut less. Nothing moves only to lighten the heaviest part.
