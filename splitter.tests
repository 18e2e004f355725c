import random
import ./samples { Recipe, Sample }
import ./test/support/counts { count_moved, reported_overload }
import ./test/support/shapes { chain_of_edges, chain_of_nodes, clusters, edge, grid, star }

test "a measured split has its weights, its crossing weight and its outside neighbors" {
  graph = Graph([1, 2, 3, 4], [edge(0, 1, 5), edge(3, 1, 2), edge(1, 2, 7), edge(0, 2, 1)])
  measured = measure(graph, Goal { parts: 3 }, [0, 0, 1, 2])
  expect measured.crossing_weight == 10 and measured.part_weights == [3, 3, 4]
  expect measured.outside_neighbors == [[2, 3], [0, 1], [1]]
}

test "a part at its limit is balanced, and one just over it isn't" {
  graph = Graph([5, 1, 4], [])
  goal = Goal { parts: 2, imbalance: 0 }
  expect measure(graph, goal, [0, 1, 1]).is_balanced
  expect not measure(graph, goal, [1, 1, 0]).is_balanced
}

test "repeated edges add up, a loop never crosses, and a weightless edge still makes neighbors" {
  graph = Graph([1, 1, 1], [edge(0, 1, 2), edge(1, 0, 3), edge(1, 1, 9), edge(0, 2, 0)])
  measured = measure(graph, Goal { parts: 2 }, [0, 1, 1])
  expect measured.crossing_weight == 5 and measured.outside_neighbors == [[1, 2], [0]]
}

test "a list that isn't a split is refused" {
  graph = Graph([1, 1], [])
  goal = Goal { parts: 2, pins: [Pin { node: 0, part: 1 }] }
  expect measure(graph, goal, [1]) fails PlacementError.wrong_node_count
  expect measure(graph, goal, [1, each(-1, 2)]) fails PlacementError.node_in_unknown_part(1)
  expect measure(graph, goal, [0, 1]) fails PlacementError.broken_pin(Pin { node: 0, part: 1 })
}

test "refining straightens a jagged border, with no room to spare" {
  jagged = List.filled_by(256, node => Int(node % 16 >= if node / 16 % 2 == 0 { 5 } else { 11 }))
  refined = refine(grid(16, 16), Goal { parts: 2, imbalance: 0 }, jagged)
  expect refined.is_balanced and refined.crossing_weight == 16
}

test "refining spreads out a split that has everything in one part" {
  refined = refine(grid(12, 12), Goal { parts: 4, imbalance: 0 }, List.filled(144, 0))
  expect refined.part_weights == [36, 36, 36, 36]
}

test "refining after a change of load moves only what it has to" {
  graph = chain_of_nodes([3, 1, 1, 1, 1, 1, 1, 1])
  refined = refine(graph, Goal { parts: 2 }, [0, 0, 0, 0, 1, 1, 1, 1])
  expect refined.part_of == [0, 0, 0, 1, 1, 1, 1, 1]
}

test "refining mends a scattered split of uneven nodes, with no imbalance allowed" {
  // With runs of 2 equal nodes, the start is already balanced.
  run = each(1, 2)
  weights = List.filled_by(90_000, node => 1000 + 37 * (node / run) % 100)
  goal = Goal { parts: 2, imbalance: 0 }
  scattered = List.filled_by(90_000, node => node % 2)
  refined = refine(Graph(weights, grid(300, 300).edges), goal, scattered)
  expect refined.is_balanced and refined.limit == 47_227_500 and refined.crossing_weight <= 3000
}

test "refining a mesh whose corner got heavier moves few nodes" {
  weights = List.filled_by(10_000, node => if node / 100 < 20 and node % 100 < 20 { 2 } else { 1 })
  quarters = List.filled_by(10_000, node => node / 5000 * 2 + node % 100 / 50)
  refined = refine(Graph(weights, grid(100, 100).edges), Goal { parts: 4 }, quarters)
  expect refined.is_balanced and refined.limit == 2678 and refined.crossing_weight <= 220
  expect count_moved(quarters, refined.part_of) <= 400
}

test "a tiny imbalance saves most of what an exact fit of large, varied weights cuts" {
  weights = List.filled_by(10_000, node => 1_000_000 + node * node % 100_003)
  graph = chain_of_nodes(weights)
  start = List.filled_by(10_000, node => node / 625)
  expect measure(graph, Goal { parts: 16 }, start).crossing_weight == 15

  eased = refine(graph, Goal { parts: 16, imbalance: 0.001 }, start)
  expect eased.is_balanced and eased.crossing_weight == 16
  expect count_moved(start, eased.part_of) == 2

  exact = refine(graph, Goal { parts: 16, imbalance: 0 }, start)
  expect exact.is_balanced and exact.crossing_weight <= 2456
}

test "refining only raises the crossing weight to lower the overload" (recipe: Recipe) {
  Sample { graph, goal, part_of } = recipe.sample()
  var before = measure(graph, goal, part_of)
  for _ in 0..2 {
    after = refine(graph, goal, before.part_of)
    expect (reported_overload(after), after.crossing_weight)
      <= (reported_overload(before), before.crossing_weight)
    before = after
  }
}

test "a ring of tight clusters is cut between the clusters" {
  // Node n is in cluster n % count, so that the numbering gives nothing away.
  count = each(2, 3, 5, 8)
  var edges = List.filled_by(count, cluster => edge(cluster, count + (cluster + 1) % count))
  for node in 0..count * 40 {
    for step in [1, 3, 7] { edges.push(edge(node, (node + step * count) % (count * 40))) }
  }

  found = split(Graph(List.filled(count * 40, 1), edges), Goal { parts: count })
  expect found.is_balanced and found.crossing_weight == count
}

test "a chain is cut at its weak links, when they divide it evenly" {
  chain = chain_of_edges(List.filled_by(39_999, at => if at % 2500 == 2499 { 1 } else { 1000 }))
  found = split(chain, Goal { parts: 16 })
  expect found.is_balanced and found.crossing_weight == 15
}

test "hundreds of tight clusters each get a part" {
  set_time_limit(120s)
  (count, size) = each((128, 34), (256, 50))
  found = split(clusters(List.filled(count, size)), Goal { parts: count, seed: each(0..6) })
  expect found.is_balanced and found.crossing_weight == count - 1
}

test "tight clusters stay whole when more imbalance is allowed" {
  goal = Goal { parts: 64, imbalance: each(0.03, 0.2, 0.3, 0.5) }
  found = split(clusters(List.filled(64, 20)), goal)
  expect found.is_balanced and found.crossing_weight == 63
}

test "more imbalance is used to reach a weak link" {
  chain = chain_of_edges(List.filled_by(99, at => if at == 59 { 1 } else { 1000 }))
  expect split(chain, Goal { parts: 2 }).crossing_weight == 1000

  found = split(chain, Goal { parts: 2, imbalance: 0.2 })
  expect found.limit == 60 and found.part_weights.sorted() == [40, 60]
  expect found.crossing_weight == 1
}

test "a grid is cut within 15% of straight lines" {
  (parts, straight) = each((2, 32), (4, 64), (16, 192))
  found = split(grid(32, 32), Goal { parts, imbalance: each(0, 0.03) })
  expect found.is_balanced and found.crossing_weight * 100 <= straight * 115
}

test "a grid is cut within 15% of straight lines when its nodes and edges are shuffled" {
  var rng = random.new(each(0..3)), names = List.filled_by(1024, node => node)
  rng.shuffle(edit names)
  var edges = grid(32, 32).edges.map(link => edge(names[link.a], names[link.b]))
  rng.shuffle(edit edges)
  found = split(Graph(List.filled(1024, 1), edges), Goal { parts: 16 })
  expect found.is_balanced and found.crossing_weight * 100 <= 192 * 115
}

test "parts form around their pins, whatever order they're numbered in" {
  pins = List.filled_by(4, at => Pin { node: at * 10 + 5, part: [0, 2, 1, 3][at] })
  found = split(grid(40, 1), Goal { parts: 4, pins })
  expect found.part_of == List.filled_by(40, node => pins[node / 10].part)
}

test "pins that overfill a part are kept, and the result isn't marked balanced" {
  pins = List.filled_by(4, node => Pin { node, part: 1 })
  found = split(grid(6, 1), Goal { parts: 2, pins })
  expect found.part_of == [1, 1, 1, 1, 0, 0] and not found.is_balanced
}

test "a node that's over the limit by itself gets a part of its own" {
  found = split(chain_of_nodes([1, 1, 50, 1, 1]), Goal { parts: 3 })
  expect found.part_weights.sorted() == [2, 2, 50] and not found.is_balanced
}

test "refining separates two nodes that are each over the limit, if a part is empty" {
  refined = refine(Graph([10, 10, 10], []), Goal { parts: 4 }, each([0, 2, 0], [1, 0, 0]))
  expect refined.part_weights.sorted() == [0, 10, 10, 10]
}

test "when balance is out of reach, no machine gets far more than it has to" {
  jobs = chain_of_nodes([20, 45, 50, 5, 95, 95, 85])
  refined = refine(jobs, Goal { parts: 3 }, [0, 0, 0, 1, 1, 2, 2])
  expect refined.limit == 135 and not refined.is_balanced
  expect reported_overload(refined) == 5 and refined.part_weights.max() == 140
}

test "a mesh keeps tidy borders around a node that's over the limit by itself" {
  weights = List.filled_by(10_000, node => if node == 0 { 5000 } else { 1 })
  found = split(Graph(weights, grid(100, 100).edges), Goal { parts: 4 })
  expect found.limit == 3862 and not found.is_balanced
  expect reported_overload(found) == 1138 and found.crossing_weight <= 250
}

test "borders aren't given up for an overload that's only slightly lower" {
  // No two halves of these nodes weigh the same, and trading them hardly lowers the overload.
  var rng = random.new(each(0..4))
  mesh = Graph(List.filled_by(4096, _ => rng.below(1 << 50)), grid(64, 64).edges)
  goal = Goal { parts: 2, imbalance: 0 }
  halves = List.filled_by(4096, node => node / 2048)

  // A straight line cuts 64, and seeking balance along it up to 88. The trades would cut up to 149.
  for found in [split(mesh, goal), refine(mesh, goal, halves)] {
    expect not found.is_balanced and found.crossing_weight <= 95
  }
}

test "a star's hub keeps as many leaves as fit" {
  found = split(star(999), Goal { parts: 10 })
  expect found.is_balanced and found.crossing_weight == 1000 - found.limit
}

test "no nodes, one part, no weight and more parts than nodes all work" {
  expect split(Graph([], []), Goal { parts: 3 }).part_weights == [0, 0, 0]
  expect split(grid(9, 9), Goal { parts: 1 }).part_weights == [81]
  expect split(chain_of_nodes(List.filled(99, 0)), Goal { parts: 2 }).crossing_weight == 1
  expect split(grid(3, 1), Goal { parts: 5 }).part_weights.sorted() == [0, 0, 1, 1, 1]
}

test "a million parts are allowed" {
  expect split(Graph([1, 1, 1], []), Goal { parts: 1_000_000 }).is_balanced
}

test "every call refuses more than a million parts" {
  graph = Graph([1, 1, 1], [])
  for parts in [1_000_001, 1_000_000_000_000, Int.max_value()] {
    expect measure(graph, Goal { parts }, [0, 1, 2]) fails GoalError.too_many_parts
    expect refine(graph, Goal { parts }, [0, 1, 2]) fails GoalError.too_many_parts
    expect split(graph, Goal { parts }) fails GoalError.too_many_parts
  }

  expect "{GoalError.too_many_parts}" == "there can be at most 1,000,000 parts"
}

test "a split repeats, and leaves a part empty only for want of nodes" (recipe: Recipe) {
  Sample { graph, goal, .. } = recipe.sample()
  found = split(graph, goal)
  expect split(graph, goal) == found

  free = graph.node_count() - Set.of(goal.pins.map(pin => pin.node)).size
  pinned_parts = Set.of(goal.pins.map(pin => pin.part)).size
  expect Set.of(found.part_of).size == min(goal.parts, pinned_parts + free)
}

test "light nodes always end up balanced, if the pins allow it" (recipe: Recipe) {
  Sample { graph, goal, part_of } = recipe.sample()
  found = split(graph, goal)
  spare = found.limit - graph.total_weight.ceil_div(goal.parts)
  var pinned_weights = List.filled(goal.parts, 0)
  for pin in Set.of(goal.pins) { pinned_weights[pin.part] += graph.node_weights[pin.node] }

  if graph.node_weights.all(weight => weight - 1 <= spare)
      and pinned_weights.all(weight => weight <= found.limit) {
    expect found.is_balanced and refine(graph, goal, part_of).is_balanced
  }
}

test "one node or one edge may have nearly all the weight that an Int holds" {
  most = Int.max_value() - 200
  weights = List.filled_by(100, node => if node == 7 { most } else { 1 })
  edges = grid(10, 10).edges + [edge(0, 99, most)]
  goal = Goal { parts: each(2, 3) }
  expect not split(Graph(weights, edges), goal).is_balanced

  even = Graph(List.filled(100, 1), edges)
  apart = List.filled_by(100, node => node * goal.parts / 100)
  for found in [split(even, goal), refine(even, goal, apart)] {
    expect found.is_balanced and found.part_of[0] == found.part_of[99]
  }
}

test "refining never leaves fewer parts in use" (recipe: Recipe) {
  Sample { graph, goal, part_of } = recipe.sample()
  expect Set.of(refine(graph, goal, part_of).part_of).size >= Set.of(part_of).size
}

test "refining with almost no room leaves a balanced split's empty part empty" {
  // The first 50 parts weigh the same, and are within 20 of the limit.
  var rng = random.new(each(0..3))
  weights = List.filled_by(50, _ => 1000 + rng.below(100))
  graph = Graph(List.filled_by(2500, node => weights[node / 50]), grid(50, 50).edges)
  goal = Goal { parts: 51, imbalance: 0.0203 }
  var start = List.filled_by(2500, node => node % 50)
  for row in 0..50 { rng.shuffle(edit start[row * 50..(row + 1) * 50]) }

  before = measure(graph, goal, start)
  refined = refine(graph, goal, start)
  expect before.is_balanced and refined.crossing_weight < before.crossing_weight
  expect refined.is_balanced and refined.part_weights[50] == 0
}
