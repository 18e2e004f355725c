# splitter
This Stet package divides a weighted graph into parts of similar weight, with little edge weight between them. Use it to spread work across machines: a node is a piece of work, an edge is the traffic between two pieces, and a part is a machine. It merges close neighbors until the graph is small, splits that, and then unmerges while moving the border nodes that help.

## Splitting a graph
In your program's folder, run `stet add PATH/TO/THIS/FOLDER graphs/splitter`. The package needs no permissions. Then put this in src/main.stet, and run it with `stet run src/main.stet`.

```stet
import graphs/splitter { Edge, Goal, Graph, Pin }

fn main() {
  // Nodes are numbered from 0, by their places in the list of weights.
  graph = Graph([2, 1, 1, 2], [
    Edge { a: 0, b: 1, weight: 5 },
    Edge { a: 1, b: 2, weight: 1 },
    Edge { a: 2, b: 3, weight: 5 },
  ])

  goal = Goal { parts: 2, imbalance: 0.03, pins: [Pin { node: 0, part: 1 }] }
  split = splitter.split(graph, goal)
  if not split.is_balanced { Log.line("a part weighs more than {split.limit}") }

  Console.print("{split.part_of}")  // [1, 1, 0, 0]
  Console.print("{split.crossing_weight}")  // 1
  Console.print("{split.outside_neighbors}")  // [[1], [2]]
}
```

**Always look at `is_balanced`.** Heavy nodes or pins can make balance impossible, or too hard to find, and you still get a split.

For a larger example, run `stet run demo/main.stet` in this folder. It splits a map among four machines, and rebalances it when the load changes.

## The calls
| Call | What it does |
|-|-|
| `Graph(node_weights, edges)` | Checks a graph. Weights are whole numbers from 0 up, and each kind has to add up to an Int. An edge has no direction, and edges between the same two nodes add up. |
| `split(graph, goal)` | Finds a split from scratch. |
| `refine(graph, goal, part_of)` | Improves a split that you have. If it isn't balanced, balance comes first, and may cost crossing weight. |
| `rebalance(graph, goal, part_of, budget, costs)` | Improves a split that you have, and [moves no more than the budget pays for](#rebalancing-within-a-budget). |
| `renumber(graph, goal, fresh, running)` | [Renumbers a fresh split's parts](#renumbering-a-fresh-split) to match the running split, so that less weight changes part. |
| `measure(graph, goal, part_of)` | Describes a split that you have, and moves nothing. |

Bad input fails with a `GraphError`, a `GoalError`, a `PlacementError`, a `BudgetError` or a `RunningSplitError` that says what's wrong.

| A `Goal` has | Default | Meaning |
|-|-|-|
| `parts` | | How many parts to make, from 1 to 1,000,000. They're numbered from 0. |
| `imbalance` | `0.03` | How far a part may go over an even share. Every part has the same limit, which is ⌊⌈total weight / parts⌉ × (1 + imbalance)⌋, or the total weight if that's less. |
| `pins` | none | Nodes that have to be in given parts. If just one is pinned, that normally only decides a part's number. |
| `seed` | `0` | The same input and seed give the same split. Another seed may do better. |

| A `Split` has | Meaning |
|-|-|
| `part_of[node]` | The node's part. |
| `crossing_weight` | The total weight of the edges between parts, which is what the split *cuts*. |
| `outside_neighbors[part]` | The nodes in other parts that it has an edge to, in increasing order. |
| `part_weights[part]`, `limit` | What the part weighs, and the most that it may. |
| `is_balanced` | Whether every part is within the limit. |

A split's *overload* is its total weight over the limits. One split is *better* than another if it has less overload, or the same overload and less crossing weight.

## What's proved
These hold for every call that returns:
- Every node is in exactly one of the parts, and pinned nodes are where they were pinned.
- The crossing weight equals a recount of your edges, and each part's weight a recount of its nodes.
- A split is marked balanced exactly when every part is within the limit given above.
- Each part's outside neighbors are exactly the nodes elsewhere that it has an edge to, once each and in order.
- Input is refused exactly when it's invalid, which includes asking for more than 1,000,000 parts, a bad budget or costs, and a bad running split.

These hold for `split` and `refine`:
- If `split` is balanced at the default imbalance, then at any larger one, with the same graph, parts, pins and seed, it's balanced and cuts no more. (Checked)
- If `split` is balanced with no pins, then with one node pinned, and all else the same, it's balanced and cuts no more.
- Refining never adds overload. A balanced split stays balanced, and its crossing weight never rises. (Checked)

These hold for `rebalance`:
- The moves list exactly the nodes that end in another part, once each and in order, with their old and new parts. Their total cost equals a recount.
- The cost never exceeds the budget. (Checked)
- The result is better than your split, or else nothing moves. So it never adds overload, and a balanced split stays balanced and cuts no more. (Checked)
- If the budget covers what `refine` would move, then `refine`'s result is no better. (Checked)

These hold for `renumber`:
- Two nodes share a part in the result exactly when they do in the fresh split. The crossing weight is the same, and it's balanced exactly when the fresh split is.
- Less weight changes part than with the fresh split, or else the result is the fresh split. (Checked)

A rule marked *Checked* is checked on every call. The call compares what it found with a split that's known to keep the rule, and falls back on that one if it has to. What's proved is that this never lets a bad answer through.

The proofs don't say that a call returns. Many indexes and sums are still checked at run time, and would panic if they were out of range. Nor do they say that a split is good. They would allow a `split` that never found balance, a `refine` or a `renumber` that changed nothing, and a `rebalance` that moved nothing on a tight budget.

## What's only tested
These are tested on examples and on generated problems, and some on a million nodes:
- Calls end, and don't panic, even when the weights add up to the largest Int.
- Bad input gets the error that says what's wrong.
- Every call gives the same answer whether your edges are repeated or added up.
- A seed repeats its split, and other seeds can give other splits.
- The crossing weight is low, and extra room is used to lower it.
- `split` and `refine` find a balanced split if each part's pinned nodes fit, and no node weighs more than 1 + limit − ⌈total weight / parts⌉. Nodes that all weigh 1 always meet the second condition.
- `split` and `refine` never leave more overload than *dealing* does, plus a hundredth of the graph's weight, whatever that cuts. Dealing places the pinned nodes, and gives the others, heaviest first, each to the part that's lightest so far.
- If `split` or `refine` leaves overload, moving any one unpinned node wouldn't lower it. Such a move is always made, whatever it cuts.
- `split` keeps *tight clusters* whole where they fit in the parts, whatever their number and size. Those are groups of nodes that are tied together far more than to the rest. [Limits](#limits) has the exceptions.
- `split` leaves no part empty while there are nodes to fill it. `refine` and `rebalance` never leave fewer parts in use, even if that would cut less, and they leave a balanced split's empty parts empty.
- `refine` works from your split, and moves few nodes to mend a nearly good one. It mends a plainly bad one even with no room to spare, unless it can find no other split that's balanced. Limits has the exceptions to these too.
- Refining a split that isn't balanced only raises its crossing weight to lower its overload.
- No single move of an unpinned node leaves less overload than `rebalance` does, whether you make it from your own split or from the result, so long as the total cost is within the budget.
- With no pins, and nodes that all weigh and cost 1, `rebalance` lowers the overload by the whole budget, or to 0. If some is left, the heaviest part is as light as that budget can make it.
- `rebalance` prefers cheap nodes, and sends them in compact patches.
- `renumber` picks its numbers by the steps below.

To check all of this, run `stet prove --thorough` and then `stet test --thorough --scripts`.

## Rebalancing within a budget
Every node that changes part is data to copy, and `rebalance` caps that. A node costs its weight to move, unless you give a cost for each node. The budget and the costs are whole numbers from 0 up, and the costs have to add up to an Int.

```stet
import graphs/splitter { Edge, Goal, Graph }

fn main() {
  chain = Graph([1, 1, 1, 1], [Edge { a: 0, b: 1 }, Edge { a: 1, b: 2 }, Edge { a: 2, b: 3 }])
  found = splitter.rebalance(chain, Goal { parts: 2 }, [0, 0, 0, 1], 4, costs: [1, 3, 5, 1])
  if not found.split.is_balanced { Log.line("a part is still over its limit") }

  // Node 2 would cut less, but costs too much. This prints "copy 0 from 0 to 1".
  for move in found.moves { Console.print("copy {move.node} from {move.from} to {move.to}") }
}
```

| A `Rebalanced` has | Meaning |
|-|-|
| `split` | The new `Split`. |
| `moves` | A `Move { node, from, to }` for each node that ends in another part, in increasing order. |
| `cost` | The total cost of those nodes. It never exceeds the budget, even if that leaves the split unbalanced. |

`rebalance` seeks the best split that the budget pays for, and takes the cheapest among the equals that it finds. On a tight budget, it moves the nodes that shed most for their cost, from the heaviest parts first, unless moving the heaviest nodes does better. They go straight to parts that have room.

## Renumbering a fresh split
Splitting afresh often cuts less than refining, but its part numbers have nothing to do with those that you're running. `renumber` returns the `Split` that has the same parts under better numbers. On a 1000 × 1000 mesh that goes from 16 parts to 17, the weight that changes part falls from 100% to 20%.

```stet
import graphs/splitter { Edge, Goal, Graph }

fn main() {
  chain = Graph([1, 1, 1, 1, 1, 1], List.filled_by(5, node => Edge { a: node, b: node + 1 }))
  running: List<Int> = [1, 1, 1, 0, 0, 0]

  goal = Goal { parts: 3 }  // A third machine has arrived.
  fresh = splitter.split(chain, goal)
  found = splitter.renumber(chain, goal, fresh.part_of, running)
  Console.print("{found.part_of}")  // [1, 1, 2, 2, 0, 0], so only nodes 2 and 3 move
}
```

1. A fresh part and a running part *share* the total weight of the nodes that are in both.
2. The pairs that share more than 0 are taken in turn, most first. On a tie, the lower fresh part goes first, and then the lower running part. The fresh part takes the running part's number, unless it already has a new number or that number is taken.
3. The fresh parts left over, empty ones too, take the numbers left over, both in increasing order.
4. If this doesn't lower the weight that changes part, the fresh split keeps the numbers that it came with.

Pins come first. If that result would move a pinned node, the steps are done again, and each part that holds a pinned node keeps its number.

The fresh split has to keep the pins. The running split may break one, since the pin may be new, but it has to give each node one of the goal's parts.

## Limits
The search is a heuristic, so the crossing weight is low but not always the lowest. In the examples here, nodes and edges weigh 1 unless it says otherwise.

**At an imbalance of 0, large and varied weights can cost far too much.** To fit them exactly, `split` and `refine` can cut or move far more than they need to, or `refine` can leave a poor split as it is. A tiny imbalance can cure that. Take a chain of 10,000 nodes in 16 equal runs, which cuts 15, where node v weighs 1,000,000 + (v² mod 100,003). At an imbalance of 0, `refine` balances it and cuts 2,456. At 0.001, it moves two nodes and cuts 16.

**One node that's too heavy can leave other parts nearly empty,** since a part has no lower limit. Split a 200 × 200 mesh into 16 parts, with node 20,100 weighing 40,000. Seven parts get a single light node, and eight others get about 5,000 each, where those fifteen could have had about 2,667 each.

**A new part gets no work from `refine` or `rebalance` while the split is still balanced.** Start a 200 × 200 mesh in its 64 blocks, and ask for 65 parts. That's balanced, so the new part stays empty on any budget. With 67 parts it isn't, and every part gets work. To use a new machine at once, call `split` and then `renumber`.

**`rebalance` spends a generous budget on tiny gains.** Whatever balance leaves of the budget goes to lowering the crossing weight, however little that saves. Start a 200 × 200 mesh in its 16 blocks, with node 20,100 weighing 10,000. On a budget of 5,000, it spends 2,499 and cuts 1,182. On a billion, it spends 12,648 and cuts 1,181, with the same overload.

**A tight budget can raise the crossing weight a great deal.** Overload comes first, so if the cheap nodes are scattered and the budget needs them, they move whatever they cut.

**A machine can't be taken away gradually.** `refine`, `rebalance` and `renumber` refuse a split that names a part outside the goal.

**More imbalance can cut more.** The promise is only against the default, so 0.3 may cut more than 0.2.

**`split` can tear a cluster that would have fitted in a part,** in these cases:
- The cluster isn't tight enough to be noticed. The edges that leave it have to weigh under a third of what cutting through its middle would. Chains and trees that have weak links of their own often fail that.
- Clusters of different sizes only fit in the parts in a few ways.
- It has over 10,000 nodes and over a sixteenth of the graph, or the split cuts still more heavily around that many nodes that are in no cluster.
- Its nodes are pinned to different parts, or to a part that has no room for the rest of it.

**`refine` can only do so much when the parts are full.** It sends single strays home around any ring of parts, and gathers a scattered split, with these exceptions:
- A patch of strays that hold each other in place may stay, or only move to the nearest border.
- A scattered split of small parts ends well above a fresh one. A 100 × 100 mesh that's dealt out to 400 parts goes from 19,800 to about 6,000, where `split` cuts about 4,300.
- Uneven nodes may stay astray, if the limits leave no other exact fit that it can find.
- `rebalance` only passes nodes around a ring of full parts if the budget covers all that `refine` would move.

## Speed
This table is from one run of bench/main.stet, with a million nodes, on one core and in under 500 MB. Other runs on the same machine took up to 40% longer. To repeat it, run `stet build bench/main.stet -o tmp/bench` and then `tmp/bench 1000000`.

| Graph | Parts | Crossing weight | With straight cuts | Time of `split` |
|-|-:|-:|-:|-:|
| 1000 × 1000 mesh | 2 | 1,000 | 1,000 | 0.8 s |
| The same | 64 | 14,593 | 14,000 | 1.0 s |
| The same | 10,000 | 214,557 | 198,000 | 7.3 s |
| The same, numbered at random | 64 | 15,912 | 14,000 | 5.3 s |
| 100 × 100 × 100 mesh | 64 | 97,881 | 90,000 | 1.9 s |
| 3 million random edges, with hubs | 64 | 1,816,010 | | 46 s |

Some calls search twice, and take about twice as long or more. `split` does that above the default imbalance, and when its first search tears a tight cluster. `refine` does it below the default, if the nodes are uneven and a part has room for fewer than two average ones.

`rebalance` runs `refine` as one of its tries. On the 1000 × 1000 mesh with a hot spot, in 16 parts, `refine` took 1.2 s. `rebalance` took 2.0 s, or 3.1 s with random costs. From scattered starts on 400,000 nodes, it has taken 4 to 6 times as long as `refine`.

`renumber` took 0.3 s on the same mesh in 40,000 parts.
