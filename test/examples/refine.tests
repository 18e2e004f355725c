// Examples of refining a split.

import random
import splitter { Goal, Graph, Pin, PlacementError, measure, refine }
import ../support/counts { count_moved, reported_overload }
import ../support/shapes { chain_of_nodes, clusters, grid }

test "refining straightens a jagged border, with no room to spare" {
  jagged = List.filled_by(256, node => Int(node % 16 >= if node / 16 % 2 == 0 { 5 } else { 11 }))
  refined = refine(grid(16, 16), Goal { parts: 2, imbalance: 0 }, jagged)
  expect refined.is_balanced and refined.crossing_weight == 16
}

test "refining spreads out a split that has everything in one part" {
  refined = refine(grid(12, 12), Goal { parts: 4, imbalance: 0 }, List.filled(144, 0))
  expect refined.part_weights == [36, 36, 36, 36]
}

test "refining after a change of load moves only what it has to" {
  graph = chain_of_nodes([3, 1, 1, 1, 1, 1, 1, 1])
  refined = refine(graph, Goal { parts: 2 }, [0, 0, 0, 0, 1, 1, 1, 1])
  expect refined.part_of == [0, 0, 0, 1, 1, 1, 1, 1]
}

test "refining mends a scattered split of uneven nodes, with no imbalance allowed" {
  // With runs of 2 equal nodes, the start is already balanced.
  run = each(1, 2)
  weights = List.filled_by(90_000, node => 1000 + 37 * (node / run) % 100)
  goal = Goal { parts: 2, imbalance: 0 }
  scattered = List.filled_by(90_000, node => node % 2)
  refined = refine(Graph(weights, grid(300, 300).edges), goal, scattered)
  expect refined.is_balanced and refined.limit == 47_227_500 and refined.crossing_weight <= 3000
}

test "refining a mesh whose corner got heavier moves few nodes" {
  weights = List.filled_by(10_000, node => if node / 100 < 20 and node % 100 < 20 { 2 } else { 1 })
  quarters = List.filled_by(10_000, node => node / 5000 * 2 + node % 100 / 50)
  refined = refine(Graph(weights, grid(100, 100).edges), Goal { parts: 4 }, quarters)
  expect refined.is_balanced and refined.limit == 2678 and refined.crossing_weight <= 220
  expect count_moved(quarters, refined.part_of) <= 400
}

test "a tiny imbalance saves most of what an exact fit of large, varied weights cuts" {
  weights = List.filled_by(10_000, node => 1_000_000 + node * node % 100_003)
  graph = chain_of_nodes(weights)
  start = List.filled_by(10_000, node => node / 625)
  expect measure(graph, Goal { parts: 16 }, start).crossing_weight == 15

  eased = refine(graph, Goal { parts: 16, imbalance: 0.001 }, start)
  expect eased.is_balanced and eased.crossing_weight == 16
  expect count_moved(start, eased.part_of) == 2

  exact = refine(graph, Goal { parts: 16, imbalance: 0 }, start)
  expect exact.is_balanced and exact.crossing_weight <= 2456
}

test "refining separates two nodes that are each over the limit, if a part is empty" {
  refined = refine(Graph([10, 10, 10], []), Goal { parts: 4 }, each([0, 2, 0], [1, 0, 0]))
  expect refined.part_weights.sorted() == [0, 10, 10, 10]
}

test "when balance is out of reach, no machine gets far more than it has to" {
  jobs = chain_of_nodes([20, 45, 50, 5, 95, 95, 85])
  refined = refine(jobs, Goal { parts: 3 }, [0, 0, 0, 1, 1, 2, 2])
  expect refined.limit == 135 and not refined.is_balanced
  expect reported_overload(refined) == 5 and refined.part_weights.max() == 140
}

test "refining with almost no room leaves a balanced split's empty part empty" {
  // The first 50 parts weigh the same, and are within 20 of the limit.
  var rng = random.new(each(0..3))
  weights = List.filled_by(50, _ => 1000 + rng.below(100))
  graph = Graph(List.filled_by(2500, node => weights[node / 50]), grid(50, 50).edges)
  goal = Goal { parts: 51, imbalance: 0.0203 }
  var start = List.filled_by(2500, node => node % 50)
  for row in 0..50 { rng.shuffle(edit start[row * 50..(row + 1) * 50]) }

  before = measure(graph, goal, start)
  refined = refine(graph, goal, start)
  expect before.is_balanced and refined.crossing_weight < before.crossing_weight
  expect refined.is_balanced and refined.part_weights[50] == 0
}

// Each cluster of 20 has its sixth node in the next part.
fn with_strays(count: Int) -> List<Int> {
  List.filled_by(20 * count, node => (node / 20 + Int(node % 20 == 5)) % count)
}

test "strays go home around a ring of full parts, and nothing else moves" {
  count = each(3, 64)
  graph = clusters(List.filled(count, 20))
  goal = Goal { parts: count, seed: each(0..6) }
  refined = refine(graph, goal, with_strays(count))
  expect refined.is_balanced and refined.crossing_weight == count - 1
  expect refined.part_of == List.filled_by(20 * count, node => node / 20)
  expect count_moved(with_strays(count), refined.part_of) == count

  found = splitter.rebalance(graph, goal, with_strays(count), each(count, Int.max_value()))
  expect found.split == refined and found.cost == count
}

test "a mesh that's dealt out to 400 full parts is gathered, in any order of its edges" {
  mesh = grid(100, 100)
  edges = match each(0..3) {
    0 => mesh.edges
    1 => mesh.edges.sorted_by(edge => (edge.a, edge.b))
    else => mesh.edges.sorted_by(edge => edge.b - edge.a)
  }

  dealt = List.filled_by(10_000, node => node % 400)
  refined = refine(Graph(mesh.node_weights, edges), Goal { parts: 400 }, dealt)
  expect refined.is_balanced and refined.limit == 25 and refined.crossing_weight <= 7000
}

test "refining refuses a split that breaks one pin, and doesn't renumber it" {
  goal = Goal { parts: 2, pins: [Pin { node: 0, part: 1 }] }
  expect refine(grid(3, 1), goal, [0, 0, 1]) fails :broken_pin(Pin { node: 0, part: 1 })
  expect "{PlacementError.broken_pin(goal.pins[0])}"
    == "node 0 is pinned to part 1, but is in another"
}
