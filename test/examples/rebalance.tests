// Examples of rebalancing within a budget.

import splitter { BudgetError, Goal, GoalError, Graph, Move, Pin, PlacementError, rebalance }
import ../support/counts { reported_overload }
import ../support/shapes { blocks, chain_of_edges, chain_of_nodes, edge, grid }

const halves = Goal { parts: 2 }

fn to_part_1(nodes: [Int]) -> List<Move> { nodes.map(node => Move { node, from: 0, to: 1 }) }

test "nothing moves on a budget of 0" {
  found = rebalance(grid(8, 1), halves, [0, 0, 0, 0, 0, 0, 0, 1], 0)
  expect found.moves == [] and found.cost == 0
  expect not found.split.is_balanced and found.split.crossing_weight == 1
}

test "a budget that covers balance is spent only as far as it helps" {
  found = rebalance(grid(8, 1), halves, [0, 0, 0, 0, 0, 0, 0, 1], each(3, Int.max_value()))
  expect found.moves == to_part_1([4, 5, 6]) and found.cost == 3
  expect found.split.is_balanced and found.split.crossing_weight == 1
}

test "a budget that falls short of balance goes as far as it can" {
  found = rebalance(grid(8, 1), halves, [0, 0, 0, 0, 0, 0, 0, 1], 2)
  expect found.moves == to_part_1([5, 6]) and found.cost == 2
  expect not found.split.is_balanced and found.split.crossing_weight == 1
}

test "among nodes that cost the same, the one that cuts least moves" {
  found = rebalance(chain_of_edges([1, 2, 3]), halves, [0, 0, 0, 1], 1)
  expect found.moves == to_part_1([2])
  expect found.split.is_balanced and found.split.crossing_weight == 2
}

test "a cheap node moves in place of a dear one, and a free one even on a budget of 0" {
  (cost, budget) = each((1, 4), (0, 0))
  found = rebalance(chain_of_edges([1, 2, 3]), halves, [0, 0, 0, 1], budget, [cost, 3, 5, 1])
  expect found.moves == to_part_1([0]) and found.cost == cost
  expect found.split.is_balanced and found.split.crossing_weight == 4
}

test "a pinned node stays, however cheap it is" {
  goal = Goal { parts: 2, pins: [Pin { node: 0, part: 0 }] }
  found = rebalance(chain_of_edges([1, 2, 3]), goal, [0, 0, 0, 1], 4, [1, 3, 5, 1])
  expect found.moves == to_part_1([1]) and found.cost == 3
  expect found.split.is_balanced and found.split.crossing_weight == 6
  expect rebalance(chain_of_edges([1, 2, 3]), goal, [0, 0, 0, 1], 2, [1, 3, 5, 1]).moves == []
}

test "two full parts swap nodes only if the budget covers both" {
  graph = chain_of_edges([10, 1, 10])
  stuck = rebalance(graph, halves, [0, 1, 0, 1], 1)
  expect stuck.moves == [] and stuck.split.crossing_weight == 21
  found = rebalance(graph, halves, [0, 1, 0, 1], 2)
  expect found.moves.size == 2 and found.split.is_balanced and found.split.crossing_weight == 1
}

test "a balanced split gets as many swaps as the budget covers" {
  graph = chain_of_edges([10, 1, 10, 0, 10, 1, 10])
  found = rebalance(graph, halves, [0, 1, 0, 1, 0, 1, 0, 1], each(2, 3))
  expect found.cost == 2 and found.split.is_balanced and found.split.crossing_weight <= 22
}

test "nodes that gain nothing by moving stay at home" {
  // The three light nodes leave first, since they cut nothing, but a heavy one has to go anyway.
  graph = Graph([1, 1, 1, 10, 10], [edge(3, 4)])
  goal = Goal { parts: 2, imbalance: 0.1 }
  expect splitter.refine(graph, goal, [0, 0, 0, 0, 0]).part_weights == [10, 13]
  found = rebalance(graph, goal, [0, 0, 0, 0, 0], 100)
  expect found.split.is_balanced and found.cost == 10
}

test "a small bargain doesn't use up the budget that a large node needs" {
  graph = Graph([2, 100, 102], [])
  found = rebalance(graph, halves, [0, 0, 0], 100, [1, 100, 200])
  expect found.moves == to_part_1([1]) and found.split.is_balanced
}

test "cheap nodes are picked from all over only if the budget needs that" {
  side = each(40, 120)
  mesh = grid(side, side)
  goal = Goal { parts: 2, imbalance: 0 }

  // Part 0 has two rows too many. Every seventh node of its top rows is cheap.
  start = List.filled_by(side * side, node => Int(node / side >= side / 2 + 2))
  costs =
    List.filled_by(side * side, node => if node % 7 == 0 and node < 15 * side { 1 } else { 10 })
  expect rebalance(mesh, goal, start, 2 * side, costs).split.is_balanced
  expect rebalance(mesh, goal, start, 20 * side, costs).split.crossing_weight == side
}

test "a heavy node is traded for a lighter one, if the budget covers both" {
  graph = Graph([30, 30, 30, 20, 20, 30], [])
  goal = Goal { parts: 2, imbalance: 0 }
  (start, costs) = ([0, 0, 0, 1, 1, 1], [4, 2, 9, 9, 3, 9])
  expect rebalance(graph, goal, start, 4, costs).moves == []
  found = rebalance(graph, goal, start, 5, costs)
  expect found.split.is_balanced and found.moves.map(move => move.node) == [1, 4]
}

test "light nodes make way for a heavy one that fits nowhere" {
  // Part 0 has two heavy nodes, of which the second is cheap. Parts 1 to 4 have 10 light ones each.
  graph = Graph(List.filled_by(42, node => if node < 2 { 7 } else { 1 }), [])
  start = List.filled_by(42, node => (node + 8) / 10)
  costs = List.filled_by(42, node => if node == 0 { 100 } else { 1 })
  found = rebalance(graph, Goal { parts: 5 }, start, 7, costs)
  expect found.split.is_balanced and found.cost == 7
}

test "a small budget goes to the moves that gain most for their cost, wherever they are" {
  // Each of 30 pairs is cut. The later ones gain more, but the last ten cost ten times as much.
  edges = List.filled_by(30, pair => edge(2 * pair, 2 * pair + 1, [1, 20, 40][pair / 10]))
  graph = Graph(List.filled(60, 1), edges)
  costs = List.filled_by(60, node => if node < 40 { 1 } else { 10 })
  goal = Goal { parts: 2, imbalance: each(0, 0.5) }
  found = rebalance(graph, goal, List.filled_by(60, node => node % 2), 10, costs)
  expect found.split.crossing_weight == 410
}

test "of nodes that cut the same, the cheapest move, however large the budget" {
  nodes = each(100, 60_000)
  costs = List.filled_by(nodes, node => if node % 2 == 0 { 9 } else { 1 })
  goal = Goal { parts: 2, imbalance: 0 }
  found =
    rebalance(Graph(List.filled(nodes, 1), []), goal, List.filled(nodes, 0), Int.max_value(), costs)
  expect found.split.is_balanced and found.cost == nodes / 2
}

test "a node that's over the limit by itself doesn't make the others scatter" {
  nodes = 120 * 120
  graph = Graph(
    List.filled_by(nodes + 1, node => if node < nodes { 1 } else { 9000 }),
    grid(120, 120).edges,
  )
  start = List.filled_by(nodes + 1, node => Int(node >= 100 * 120) + Int(node == nodes))
  costs = List.filled_by(nodes + 1, node => 1 + node % 7)
  found = rebalance(graph, Goal { parts: 3 }, start, 16_000, costs)
  expect reported_overload(found.split) == 9000 - found.split.limit
    and found.split.crossing_weight <= 121
}

test "a hot spot is sent to distant parts in patches" {
  weights = List.filled_by(300 * 300, node => {
    if 30 <= node / 300 <= 109 and 30 <= node % 300 <= 109 { 4 } else { 1 }
  })

  mesh = Graph(weights, grid(300, 300).edges)
  found = rebalance(mesh, Goal { parts: 16 }, blocks(300, 4), 15_000)
  expect found.split.limit == 7029 and 13_584 <= found.cost <= 15_000
  expect found.split.is_balanced and found.split.crossing_weight <= 2700
}

test "a new machine is filled evenly from the others, at once or in two steps" {
  mesh = grid(100, 100)
  goal = Goal { parts: 5 }
  whole = rebalance(mesh, goal, blocks(100, 2), 1760)
  first = rebalance(mesh, goal, blocks(100, 2), 1000)
  second = rebalance(mesh, goal, first.split.part_of, 760)
  expect whole.split.is_balanced and whole.cost == 1760
  expect first.split.part_weights == [2250, 2250, 2250, 2250, 1000] and second.split.is_balanced
  expect [whole, first, second].all(found => found.split.crossing_weight <= 450)
}

test "a seed repeats its moves" {
  mesh = grid(32, 32)
  start = List.filled_by(1024, node => node * node / 7 % 3)
  goal = Goal { parts: 4, seed: each(0..3) }
  expect rebalance(mesh, goal, start, 500).moves == rebalance(mesh, goal, start, 500).moves
}

test "uneven nodes also leave the heaviest parts first" {
  graph = Graph(List.filled_by(10_000, node => 10 + node * 37 % 11), grid(100, 100).edges)
  found = rebalance(graph, Goal { parts: 5 }, blocks(100, 2), 15_000)
  even = (graph.total_weight - 15_000) / 4
  expect found.split.part_weights.all(weight => weight <= even + 20)
}

test "cheap nodes leave a part that's a little over before dear ones leave the heaviest" {
  start = List.filled_by(15, node => Int(node >= 8))
  costs = List.filled_by(15, node => if node < 8 { 2 } else { 1 })
  found = rebalance(Graph(List.filled(15, 1), []), Goal { parts: 3 }, start, 2, costs)
  expect found.moves.map(move => (move.from, move.to)) == [(1, 2), (1, 2)] and found.cost == 2
  expect found.split.limit == 5 and found.split.part_weights == [8, 5, 2]
  expect not found.split.is_balanced
}

test "a new machine gets no work while the split is still balanced" {
  mesh = grid(200, 200)
  start = blocks(200, 8)
  refined = splitter.refine(mesh, Goal { parts: 65 }, start)
  expect refined.part_of == start and refined.limit == 634 and refined.is_balanced
  expect refined.crossing_weight == 2800 and refined.part_weights[64] == 0

  found = rebalance(mesh, Goal { parts: 65 }, start, Int.max_value())
  expect found.split == refined and found.moves == []

  spread = splitter.refine(mesh, Goal { parts: 67 }, start)
  expect spread.limit == 615 and spread.is_balanced and not spread.part_weights.has(0)
}

test "the budget outranks the standard of dealing" {
  jobs = chain_of_nodes([20, 45, 50, 5, 95, 95, 85])
  start = [0, 0, 0, 1, 1, 2, 2]
  stuck = rebalance(jobs, Goal { parts: 3 }, start, 84)
  expect stuck.moves == [] and stuck.split.limit == 135 and reported_overload(stuck.split) == 45
  expect reported_overload(rebalance(jobs, Goal { parts: 3 }, start, 395).split) == 5
}

test "a bad budget or bad costs are refused" {
  graph = chain_of_edges([1, 2, 3])
  start = [0, 0, 0, 1]
  expect rebalance(graph, halves, start, -1) fails BudgetError.negative_budget
  expect rebalance(graph, halves, start, 1, [1, -1, 1, 1]) fails BudgetError.negative_cost(1)
  expect rebalance(
    graph,
    halves,
    start,
    1,
    List.filled(each(0, 3, 5), 1),
  ) fails BudgetError.wrong_cost_count
  expect rebalance(graph, halves, start, 1, [
    Int.max_value(),
    1,
    0,
    0,
  ]) fails BudgetError.costs_overflow
  expect "{BudgetError.negative_cost(1)}" == "node 1 has a negative cost"
}

test "what refine refuses is refused with the same error, whatever the budget" {
  graph = chain_of_edges([1, 2, 3])
  budget = each(-1, 1)
  pin = Pin { node: 0, part: 1 }
  expect rebalance(
    graph,
    Goal { parts: 2, pins: [pin] },
    [0, 0, 0, 1],
    budget,
  ) fails PlacementError.broken_pin(Pin { node: 0, part: 1 })
  expect rebalance(graph, halves, [0, 0, 1], budget) fails PlacementError.wrong_node_count
  expect rebalance(graph, Goal { parts: 0 }, [0, 0, 0, 1], budget) fails GoalError.no_parts
}

test "a graph with no nodes is balanced at no cost, with no costs or an empty list of them" {
  empty = Graph([], [])
  for found in [rebalance(empty, halves, [], 0), rebalance(empty, halves, [], 0, List<Int>())] {
    expect found.split.is_balanced and found.moves == [] and found.cost == 0
  }
}

// Nodes 0 and 1 are the heavy ones.
fn with_two_heavy_nodes(graph: Graph, weight: Int) -> Graph {
  Graph(List.filled_by(graph.node_count(), node => if node < 2 { weight } else { 1 }), graph.edges)
}

test "one heavy node balances a long chain, and the light ones stay" {
  graph = with_two_heavy_nodes(grid(20_000, 1), 30_000)
  start = List.filled_by(20_000, node => node / 10_000)
  found = rebalance(graph, halves, start, each(30_000, 39_000, 60_000))
  expect found.cost == 30_000 and found.moves == to_part_1([0])
  expect found.split.part_weights == [39_998, 40_000] and found.split.limit == 41_198
  expect found.split.crossing_weight == 2
}

test "one heavy node balances a large mesh, and the light ones stay" {
  graph = with_two_heavy_nodes(grid(200, 200), 1_000_000)
  found = rebalance(graph, halves, List.filled_by(40_000, node => node / 20_000), 1_000_000)
  expect found.split.is_balanced and found.moves == to_part_1([0])
  expect found.split.crossing_weight == 202
}

test "several parts of a large graph each give up one heavy node" {
  // Every other part has two heavy nodes, so no single move does much.
  weights = List.filled_by(20_000, node => if node % 2000 < 2 { 3000 } else { 1 })
  start = List.filled_by(20_000, node => node / 1000)
  found = rebalance(chain_of_nodes(weights), Goal { parts: 20 }, start, 30_000)
  expect found.split.is_balanced and found.moves.size == 10
}
