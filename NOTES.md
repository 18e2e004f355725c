# Notes

## Open questions about the spec
- **What is a part's limit?** The spec gives an "allowed imbalance" and no formula. Every part has the same limit here: the total weight divided by the number of parts and rounded up, times 1 + imbalance, rounded down. Rounding up first lets 10 equal nodes go into 3 parts with no imbalance. There is no lower limit, so with many parts or a large imbalance, a part can be much lighter than the rest.
- **Should the search spend more time on its weak cases?** Here it doesn't. A large imbalance with many parts can cut far more than a small one, and `refine` can cut far more, and balance less often, than `split`. README.md tells callers what to try. The alternative is to search both ways and keep the better, which takes up to twice as long.
- **Does an edge of weight 0 make two nodes neighbors?** Here it does. It costs nothing to cut, but each side still hears from the other, since a missing neighbor does more harm than a spare one.

## Rules that must always hold
1. Every node lands in exactly one of the parts that I asked for.
2. A node that I pinned is in the part that I pinned it to.
3. A result is marked balanced exactly when no part weighs more than its limit.
4. The crossing weight is what I get by going through my edges and adding up those between two parts.
5. Refining a balanced split leaves it balanced, and never raises its crossing weight.
6. Each part is told of every outside node that it has an edge to, and of no other.
7. No result of `split` or `refine` has more weight over the limits than dealing has, plus a hundredth of the total weight, rounded down. Dealing places the pinned nodes, and then gives the others, heaviest first, each to the part that's lightest at that moment.
8. If `split` is balanced at the default imbalance, then at any larger one, with the same graph, parts, pins and seed, it's balanced and cuts no more.

## Other rules
- Edges between the same two nodes add up, and an edge from a node to itself never crosses.
- A graph may have no nodes, and there may be more parts than nodes. The spare parts are empty.
- Refining never leaves fewer parts in use, even if that would cut less. It leaves a balanced split's empty parts empty.
- Refining a split that isn't balanced never adds to the total weight over the limits.
- If `split` or `refine` leaves weight over the limits, moving any one unpinned node wouldn't lower it.
- If no balanced split is found, the call still returns a split, and doesn't mark it balanced. Of the splits that it tried, that's the one that cuts least, among those within a hundredth of the total weight of the lowest overload that it or dealing reached.
- A balanced split is preferred to any that isn't, however much more it cuts.
- A pin may be repeated, but pinning a node to two parts is refused.
- `refine` and `measure` refuse a split that breaks a pin, and don't mend it.
