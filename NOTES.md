# Notes

## Open questions about the spec
None.

## Rules that must always hold
1. Every node lands in exactly one of the parts that I asked for.
2. A node that I pinned is in the part that I pinned it to.
3. A result is marked balanced exactly when no part weighs more than its limit.
4. The crossing weight is what I get by going through my edges and adding up those between two parts.
5. Refining a balanced split leaves it balanced, and never raises its crossing weight.
6. Each part is told of every outside node that it has an edge to, and of no other.
7. No result of `split` or `refine` has more weight over the limits than dealing has, plus a hundredth of the total weight, rounded down. Dealing places the pinned nodes, and then gives the others, heaviest first, each to the part that's lightest at that moment.
8. If `split` is balanced at the default imbalance, then at any larger one, with the same graph, parts, pins and seed, it's balanced and cuts no more.
9. The moves of `rebalance`, applied to my split, give exactly the split returned. They list the nodes that end in another part, once each and in increasing order. Their total cost equals a recount, and never exceeds my budget, which outranks balance and the standard of dealing.
10. Rebalancing gives a better split than mine, or else moves nothing. Better means less overload (the total weight over the limits), or the same overload and less crossing weight. So it never adds overload, and a balanced split stays balanced and cuts no more.
11. If my budget covers what `refine` would move, then `refine`'s result is no better than that of `rebalance`.
12. If `rebalance` leaves overload, no single move of an unpinned node that keeps the total within the budget would lower it.
13. With no pins, and nodes that all weigh and cost 1, `rebalance` lowers the overload by the whole budget, or to 0. If some is left, the heaviest part is as light as that budget can make it.
14. Two nodes share a part in the result of `renumber` exactly when they do in my fresh split, so the crossing weight and the balance don't change.
15. Renumbering lowers the weight that changes part from my running split, or else the fresh split keeps the numbers that it came with.
16. All that the result of `renumber` reports equals a recount.
17. Every call gives the same answer whether my edges are repeated or added up. Adding up keeps the first edge between two nodes, in its place and direction, gives it the total weight of all the edges between them in either direction, and drops the others.
18. If `split` is balanced with no pins, then with one node pinned, and all else the same, it's balanced and cuts no more.
19. `rebalance` never leaves more overload than I'd get by moving any one unpinned node of my split that the budget pays for.

## Other rules
- Every part has the same limit, and there is no lower one, so a part can be much lighter than the rest.
- An edge of weight 0 costs nothing to cut, but still makes its two nodes neighbors.
- An edge from a node to itself never crosses.
- A graph may have no nodes, and there may be more parts than nodes. The spare parts are empty.
- `split` keeps tight clusters whole where they fit in the parts, whatever their number and size. README.md says what it can still miss.
- Refining works from the split that I gave, and mends a plainly bad one even if the limits leave no room, unless it can find no other split that's balanced. README.md says what it can still miss.
- Refining and rebalancing never leave fewer parts in use, even if that would cut less. They leave a balanced split's empty parts empty.
- Refining a split that isn't balanced never adds to the total weight over the limits.
- If `split` or `refine` leaves weight over the limits, moving any one unpinned node wouldn't lower it. Such a move is always made, whatever it cuts.
- If no balanced split is found, the call still returns a split, and doesn't mark it balanced. Of the splits that `split` or `refine` tried, that's the one that cuts least, among those within a hundredth of the total weight of the lowest overload that it or dealing reached.
- A balanced split is preferred to any that isn't, however much more it cuts.
- A pin may be repeated, but pinning a node to two parts is refused.
- `refine`, `rebalance` and `measure` refuse a split that breaks a pin, and don't mend it.
- `rebalance` looks at the goal and the split before the budget and the costs, so input that `refine` refuses gets the same error, whatever else is wrong.
- An empty list of costs isn't the same as giving none, and is refused unless the graph has no nodes.
- `rebalance` spends what balance leaves of the budget on lowering the crossing weight, however small the gain. Among equally good splits that it finds, it takes the cheapest.
- In `rebalance`, overload comes first, so cheap nodes leave a part that's a little over before dear ones leave the heaviest. Among nodes that shed as much for their cost, the heaviest part gives first, even if another's would cut less. Nothing moves only to lighten the heaviest part.
- In `renumber`, pins come first. If its numbering would move a pinned node, each fresh part that holds a pinned node keeps its number, and the others are numbered as usual.
- `renumber` refuses a fresh split that breaks a pin, but accepts a running one that does, since the pin may be new.
- `renumber` looks at the goal and the fresh split before the running one, so input that `measure` refuses gets the same error, whatever else is wrong.
