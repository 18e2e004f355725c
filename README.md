# splitter
A Stet package that divides a weighted graph into parts of similar weight, with little edge weight between them. Use it to spread work across machines. It merges close neighbors until the graph is small, splits that, and then unmerges while moving the border nodes that help.

Add it to your program with `stet add PATH/TO/THIS/FOLDER graphs/splitter`. It needs no permissions.

```stet
import graphs/splitter { Edge, Goal, Graph, Pin }

fn main() {
  // Nodes are numbered from 0, by their places in the list of weights.
  graph = Graph([2, 1, 1, 2], [
    Edge { a: 0, b: 1, weight: 5 },
    Edge { a: 1, b: 2, weight: 1 },
    Edge { a: 2, b: 3, weight: 5 },
  ])

  goal = Goal { parts: 2, imbalance: 0.03, pins: [Pin { node: 0, part: 1 }] }
  split = splitter.split(graph, goal)
  if not split.is_balanced { Log.line("a part weighs more than {split.limit}") }

  Console.print("{split.part_of}")  // [1, 1, 0, 0]
  Console.print("{split.crossing_weight}")  // 1
  Console.print("{split.outside_neighbors}")  // [[1], [2]]
}
```

demo/main.stet splits a map among four machines, and rebalances it when the load changes, with and without a budget. Run it with `stet run demo/main.stet`.

## Calls
| Call | What it does |
|-|-|
| `Graph(node_weights, edges)` | Checks a graph. Weights are whole numbers from 0 up, and each kind has to add up to an Int. An edge has no direction. Edges between the same two nodes add up, so every call answers as if the first had their total weight and the others weren't there. |
| `split(graph, goal)` | Finds a split. |
| `refine(graph, goal, part_of)` | Improves a split that you have. If it isn't balanced, balance comes first, and may cost crossing weight. |
| `rebalance(graph, goal, part_of, budget, costs)` | Improves a split that you have, and moves no more than the budget pays for. `costs` is optional. |
| `renumber(graph, goal, fresh, running)` | Renumbers a fresh split's parts to match the running split, so that less weight changes part. |
| `measure(graph, goal, part_of)` | Describes a split that you have, and moves nothing. |

Bad input fails with a `GraphError`, a `GoalError`, a `PlacementError`, a `BudgetError` or a `RunningSplitError` that says what's wrong.

| A `Goal` has | Default | Meaning |
|-|-|-|
| `parts` | | How many parts to make, from 1 to 1,000,000. They're numbered from 0. |
| `imbalance` | `0.03` | How far a part may go over an even share. Its limit is ⌊⌈total weight / parts⌉ × (1 + imbalance)⌋, or the total weight if that's less. |
| `pins` | none | Nodes that have to be in given parts. If just one is pinned, that only decides a part's number. |
| `seed` | `0` | The same input and seed give the same split. Another seed may do better. |

| A `Split` has | Meaning |
|-|-|
| `part_of[node]` | The node's part. |
| `crossing_weight` | The total weight of the edges between parts. |
| `outside_neighbors[part]` | The nodes in other parts that it has an edge to, in increasing order. |
| `part_weights[part]`, `limit` | What the part weighs, and the most that it may. |
| `is_balanced` | Whether every part is within the limit. |

**Look at `is_balanced`.** Heavy nodes or pins can make balance impossible, or too hard to find, and you still get a split. From `split` and `refine`, you can expect a balanced one if each part's pinned nodes fit, and no node weighs more than 1 + limit − ⌈total weight / parts⌉. Nodes that all weigh 1 always meet the second condition.

An unbalanced result of `split` or `refine` is held to the standard of dealing: place the pinned nodes, and give the others, heaviest first, each to the part that's lightest so far. Its total weight over the limits is at most dealing's, plus a hundredth of the graph's weight, whatever that cuts. Within that margin, tidy borders are kept, though a single move that lowers the overload is always made.

## Rebalancing within a budget
Every node that changes part is data to copy. `rebalance` caps that. A node costs its weight to move, unless you give a cost for each node. The budget and the costs are whole numbers from 0 up, and the costs have to add up to an Int.

```stet
chain = Graph([1, 1, 1, 1], [Edge { a: 0, b: 1 }, Edge { a: 1, b: 2 }, Edge { a: 2, b: 3 }])
found = splitter.rebalance(chain, Goal { parts: 2 }, [0, 0, 0, 1], 4, costs: [1, 3, 5, 1])
if not found.split.is_balanced { Log.line("a part is still over its limit") }

// Node 2 would cut less, but costs too much. This prints "copy 0 from 0 to 1".
for move in found.moves { Console.print("copy {move.node} from {move.from} to {move.to}") }
```

| A `Rebalanced` has | Meaning |
|-|-|
| `split` | The new `Split`. |
| `moves` | A `Move { node, from, to }` for each node that ends in another part, in increasing order. |
| `cost` | The total cost of those nodes. It never exceeds the budget, even if that leaves the split unbalanced. |

*Overload* is the total weight over the limits. A split is *better* if it has less overload, or the same overload and less crossing weight. `rebalance` seeks the best split that the budget pays for, and takes the cheapest among equals that it finds.

On a tight budget, it moves the nodes that shed most for their cost, from the heaviest parts first, unless moving the heaviest nodes does better. They go straight to parts that have room, in compact patches. But overload comes before crossing weight, so if the cheap nodes are scattered and the budget needs them, the crossing weight can rise a great deal.

## Renumbering a fresh split
Splitting afresh often cuts less than refining, but its part numbers have nothing to do with those that you're running. `renumber` returns the `Split` that has the same parts under better numbers. On a 1000 × 1000 mesh that goes from 16 parts to 17, the weight that changes part falls from 100% to 20%.

```stet
chain = Graph([1, 1, 1, 1, 1, 1], List.filled_by(5, node => Edge { a: node, b: node + 1 }))
running: List<Int> = [1, 1, 1, 0, 0, 0]

goal = Goal { parts: 3 }  // A third machine has arrived.
fresh = splitter.split(chain, goal)
found = splitter.renumber(chain, goal, fresh.part_of, running)
Console.print("{found.part_of}")  // [1, 1, 2, 2, 0, 0], so only nodes 2 and 3 move
```

1. A fresh part and a running part *share* the total weight of the nodes that are in both.
2. The pairs that share more than 0 are taken in turn, most first. On a tie, the lower fresh part goes first, and then the lower running part. The fresh part takes the running part's number, unless it already has a new number or that number is taken.
3. The fresh parts left over, empty ones too, take the numbers left over, both in increasing order.
4. If this doesn't lower the weight that changes part, the fresh split keeps the numbers that it came with.

**Pins come first.** If that result would move a pinned node, the steps are done again, and each part that holds a pinned node keeps its number.

The goal and the fresh split are refused just as `measure` refuses them. The running split may break a pin, but it has to give each node one of the goal's parts, or the call fails with a `RunningSplitError`. So it can't name a machine that you've taken away.

## Speed and quality
The search is a heuristic, so the crossing weight is low but not always the lowest. These are from bench/main.stet, with a million nodes, on one core and in about 500 MB.

| Graph | Parts | Crossing weight | With straight cuts | Time |
|-|-:|-:|-:|-:|
| 1000 × 1000 mesh | 2 | 1,000 | 1,000 | 0.9 s |
| The same | 64 | 14,593 | 14,000 | 0.9 s |
| The same | 10,000 | 214,557 | 198,000 | 4 s |
| The same, numbered at random | 64 | 15,912 | 14,000 | 3 s |
| 100 × 100 × 100 mesh | 64 | 97,881 | 90,000 | 2 s |
| 3 million random edges, with hubs | 64 | 1,816,010 | | 27 s |

If the search tears a *tight cluster*, a group that's tied together far more than to the rest, `split` tries again with each cluster as one node, and keeps the better split. That takes up to about twice as long.

Above the default imbalance, `split` first searches at the default, and then has to beat that, so it takes about twice as long as a call at the default. The promise is only against the default: 0.3 may cut more than 0.2.

Below the default imbalance, if the nodes are uneven and a part has room for fewer than two average ones, `refine` first works with looser limits and then takes the excess back. That takes up to about twice as long, or longer if an exact fit is hard to find. It can still leave a balanced split as it is, if the weights are so large and varied that it finds no other exact fit.

`rebalance` runs `refine` as one of its tries. On a million nodes it typically takes 1.2 to 2.5 times as long as `refine`. The slowest that were measured take about 3.3 times: a chain, which `refine` does very quickly, and a mesh that has most of its nodes picked one by one for their costs.

`renumber` takes under a second on a million nodes, even in a million parts.

### What the search can still miss
`split` can tear a cluster that would have fitted in a part:
- If it isn't tight enough to be noticed. The edges that leave it have to weigh under a third of what cutting through its middle would. Chains and trees that have weak links of their own often fail that.
- If clusters of different sizes only fit in the parts in a few ways.
- If it has over 10,000 nodes and over a sixteenth of the graph, or if the split cuts still more heavily around that many nodes that are in no cluster.
- If its nodes are pinned to different parts, or to a part that has no room for the rest of it.

When the parts are full, `refine` sends each node where it's pulled hardest, and then takes back what's over the limits. So it mends single strays around any ring of parts, and gathers a scattered split. But:
- A patch of strays that hold each other in place may stay, or only move to the nearest border.
- A scattered split of small parts ends well above a fresh one. A 100 × 100 mesh that's dealt out to 400 parts goes from 19,800 to about 6,000, where `split` cuts about 4,300.
- Uneven nodes may stay astray, if the limits leave no other exact fit that it can find.
- `rebalance` only passes nodes around a ring of full parts if the budget covers all that `refine` would move.

With no imbalance and large, varied weights, both `split` and `refine` can cut, or move, far more than they need to. Bug 3 in REVIEWS.md has an example.

## What's proved
These hold for every call that returns:
- Every node is in exactly one of the parts, and pinned nodes are where they were pinned.
- Refining a balanced split leaves it balanced, and never raises its crossing weight. (Checked)
- Refining any split never adds to the total weight over the limits. (Checked)
- If `split` is balanced at the default imbalance, then at any larger one, with the same graph, parts, pins and seed, it's balanced and cuts no more. (Checked)
- If `split` is balanced with no pins, then with one node pinned, and all else the same, it's balanced and cuts no more.
- The crossing weight equals a recount of your edges, and each part's weight a recount of its nodes.
- A split is marked balanced exactly when every part is within the limit given above.
- Each part's outside neighbors are exactly the nodes elsewhere that it has an edge to, once each and in order.
- Input is refused exactly when it's invalid, which includes asking for more than 1,000,000 parts, a bad budget or costs, and a bad running split.

These hold for every call of `rebalance` that returns:
- The moves list exactly the nodes that end in another part, once each and in order, with their old and new parts. Their total cost equals a recount.
- The cost never exceeds the budget. (Checked)
- The result is better than your split, or else nothing moves. So it never adds overload, and a balanced split stays balanced and cuts no more. (Checked)
- If the budget covers what `refine` would move, then `refine`'s result is no better. (Checked)

These hold for every call of `renumber` that returns:
- Two nodes share a part in the result exactly when they do in the fresh split. The crossing weight is the same, and it's balanced exactly when the fresh split is.
- Less weight changes part than with the fresh split, or else the result is the fresh split. (Checked)

A rule marked *Checked* is checked on every call. The call compares what it found with a split that's known to keep the rule, and falls back on that one if it has to. What's proved is that this never lets a bad answer through.

**Where the proofs stop.** They don't say that a call returns. Many indexes and sums are still checked at run time, and would panic if they were out of range. Nor do they say that a split is good. They would allow a `split` that never found balance, a `refine` or a `renumber` that changed nothing, and a `rebalance` that moved nothing on a tight budget.

These are only tested.
- Calls end, and don't panic, even when the weights add up to the largest Int.
- `split` keeps tight clusters whole, apart from the misses above.
- Balance is found when the nodes are light, the crossing weight is low, and extra room is used to lower it.
- `refine` mends a poor split even with no room to spare, and moves few nodes to mend a nearly good one.
- No result of `split` or `refine` is further over the limits than dealing and its margin allow.
- If `split` or `refine` leaves weight over the limits, moving any one unpinned node wouldn't lower it.
- If `rebalance` leaves overload, no single move of an unpinned node that keeps the total within the budget would lower it.
- `rebalance` never leaves more overload than you'd get by moving any one unpinned node of your split that the budget pays for.
- With no pins, and nodes that all weigh and cost 1, `rebalance` lowers the overload by the whole budget, or to 0. If some is left, the heaviest part is as light as that budget can make it.
- `rebalance` prefers cheap nodes, and sends them in compact patches.
- `renumber` picks its numbers by the steps above.
- Bad input gets the error that says what's wrong. For a bad goal or fresh split, `renumber` gives the one that `measure` does.
- Every call gives the same answer whether your edges are repeated or added up.
- A seed repeats its split, and other seeds can give other splits.
- `split` leaves no part empty while there are nodes to fill it. `refine` and `rebalance` never leave fewer parts in use, and leave a balanced split's empty parts empty.
- Refining a split that isn't balanced only raises its crossing weight to lower the weight over the limits.

| Tests | What they try |
|-|-|
| tests/rules.tests | The rules, against counts of their own, on generated problems of up to 8,000 nodes, with up to thousands of parts and pins |
| tests/budgets.tests | The same for `rebalance`, on up to 41,000 nodes, with several budgets and kinds of cost |
| tests/rebalance.tests | Examples of `rebalance`, and problems that need one stage of its search |
| tests/numbering.tests | The rules of `renumber`, and its steps against a plain model, on tiny and generated problems |
| tests/renumber.tests | Examples of `renumber`, with ties, pins and bad input |
| tests/repeats.tests | Every call, on graphs whose edges are listed in pieces, against the same graphs added up |
| tests/one_pin.tests | Splits with one pin, against the same splits with none |
| tests/brute_force.tests | Tiny graphs, against every possible split |
| tests/planted.tests | Clusters with light edges between them, against the split that they were built from, with up to hundreds of parts, and how many nodes `refine` moves to get back to it |
| tests/strays.tests | Examples of mending a split whose parts are full |
| tests/stages.tests | The seed, and problems that are solved well only if one stage of the search runs |
| test/clusters.stet | A thousand tight clusters |
| test/large.stet, test/pinned.stet, test/budget.stet, test/renumber.stet | A million nodes, with and without weights, pins and budgets, and renumbered in a million parts |
