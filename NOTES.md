# Notes

## Open questions about the spec
- **Should tidy borders also outrank single moves?** Within the margin of rule 7, a tidier split is preferred to a repacked one. But a single move that lowers the overload is still made, whatever it cuts, so with no imbalance a border can be a third longer than it need be.

## Rules that must always hold
1. Every node lands in exactly one of the parts that I asked for.
2. A node that I pinned is in the part that I pinned it to.
3. A result is marked balanced exactly when no part weighs more than its limit.
4. The crossing weight is what I get by going through my edges and adding up those between two parts.
5. Refining a balanced split leaves it balanced, and never raises its crossing weight.
6. Each part is told of every outside node that it has an edge to, and of no other.
7. No result of `split` or `refine` has more weight over the limits than dealing has, plus a hundredth of the total weight, rounded down. Dealing places the pinned nodes, and then gives the others, heaviest first, each to the part that's lightest at that moment.
8. If `split` is balanced at the default imbalance, then at any larger one, with the same graph, parts, pins and seed, it's balanced and cuts no more.

## Other rules
- Every part has the same limit, and there is no lower one, so a part can be much lighter than the rest.
- An edge of weight 0 costs nothing to cut, but still makes its two nodes neighbors.
- Edges between the same two nodes add up, and an edge from a node to itself never crosses.
- A graph may have no nodes, and there may be more parts than nodes. The spare parts are empty.
- Refining works from the split that I gave, and mends a plainly bad one even if the limits leave no room, unless it can find no other split that's balanced.
- Refining never leaves fewer parts in use, even if that would cut less. It leaves a balanced split's empty parts empty.
- Refining a split that isn't balanced never adds to the total weight over the limits.
- If `split` or `refine` leaves weight over the limits, moving any one unpinned node wouldn't lower it.
- If no balanced split is found, the call still returns a split, and doesn't mark it balanced. Of the splits that it tried, that's the one that cuts least, among those within a hundredth of the total weight of the lowest overload that it or dealing reached.
- A balanced split is preferred to any that isn't, however much more it cuts.
- A pin may be repeated, but pinning a node to two parts is refused.
- `refine` and `measure` refuse a split that breaks a pin, and don't mend it.
