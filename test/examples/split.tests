// Examples of splitting from scratch. A few try the same graph on the other calls too.

import random
import splitter { Goal, GoalError, Graph, Pin, measure, refine, split }
import ../support/counts { reported_overload }
import ../support/shapes { chain_of_edges, chain_of_nodes, clusters, edge, grid, star }

test "a ring of tight clusters is cut between the clusters" {
  // Node n is in cluster n % count, so that the numbering gives nothing away.
  count = each(2, 3, 5, 8)
  var edges = List.filled_by(count, cluster => edge(cluster, count + (cluster + 1) % count))
  for node in 0..count * 40 {
    for step in [1, 3, 7] { edges.push(edge(node, (node + step * count) % (count * 40))) }
  }

  found = split(Graph(List.filled(count * 40, 1), edges), Goal { parts: count })
  expect found.is_balanced and found.crossing_weight == count
}

test "a chain is cut at its weak links, when they divide it evenly" {
  chain = chain_of_edges(List.filled_by(39_999, at => if at % 2500 == 2499 { 1 } else { 1000 }))
  found = split(chain, Goal { parts: 16 })
  expect found.is_balanced and found.crossing_weight == 15
}

test "hundreds of tight clusters each get a part" {
  set_time_limit(120s)
  (count, size) = each((128, 34), (256, 50))
  found = split(clusters(List.filled(count, size)), Goal { parts: count, seed: each(0..6) })
  expect found.is_balanced and found.crossing_weight == count - 1
}

test "tight clusters stay whole when more imbalance is allowed" {
  goal = Goal { parts: 64, imbalance: each(0.03, 0.2, 0.3, 0.5) }
  found = split(clusters(List.filled(64, 20)), goal)
  expect found.is_balanced and found.crossing_weight == 63
}

test "more imbalance is used to reach a weak link" {
  chain = chain_of_edges(List.filled_by(99, at => if at == 59 { 1 } else { 1000 }))
  expect split(chain, Goal { parts: 2 }).crossing_weight == 1000

  found = split(chain, Goal { parts: 2, imbalance: 0.2 })
  expect found.limit == 60 and found.part_weights.sorted() == [40, 60]
  expect found.crossing_weight == 1
}

test "a grid is cut within 15% of straight lines" {
  (parts, straight) = each((2, 32), (4, 64), (16, 192))
  found = split(grid(32, 32), Goal { parts, imbalance: each(0, 0.03) })
  expect found.is_balanced and found.crossing_weight * 100 <= straight * 115
}

test "a grid is cut within 15% of straight lines when its nodes and edges are shuffled" {
  var rng = random.new(each(0..3)), names = List.filled_by(1024, node => node)
  rng.shuffle(edit names)
  var edges = grid(32, 32).edges.map(link => edge(names[link.a], names[link.b]))
  rng.shuffle(edit edges)
  found = split(Graph(List.filled(1024, 1), edges), Goal { parts: 16 })
  expect found.is_balanced and found.crossing_weight * 100 <= 192 * 115
}

test "parts form around their pins, whatever order they're numbered in" {
  pins = List.filled_by(4, at => Pin { node: at * 10 + 5, part: [0, 2, 1, 3][at] })
  found = split(grid(40, 1), Goal { parts: 4, pins })
  expect found.part_of == List.filled_by(40, node => pins[node / 10].part)
}

test "pins that overfill a part are kept, and the result isn't marked balanced" {
  pins = List.filled_by(4, node => Pin { node, part: 1 })
  found = split(grid(6, 1), Goal { parts: 2, pins })
  expect found.part_of == [1, 1, 1, 1, 0, 0] and not found.is_balanced
}

test "one pin keeps 64 clusters whole" {
  goal = Goal { parts: 64, pins: [Pin { node: 640, part: 0 }], seed: each(0..8) }
  found = split(clusters(List.filled(64, 20)), goal)
  expect found.part_of[640] == 0 and found.is_balanced and found.crossing_weight == 63
}

test "one pin keeps 200 clusters whole" {
  goal = Goal { parts: 200, pins: [Pin { node: 5000, part: 0 }] }
  found = split(clusters(List.filled(200, 50)), goal)
  expect found.part_of[5000] == 0 and found.is_balanced and found.crossing_weight == 199
}

test "dealing around one pin can find a balance that the search misses" {
  // The weightless nodes make the graph too large to try every packing.
  graph = Graph([8, 3, 8, 6, 11, 11, 15] + List.filled(30, 0), grid(7, 1).edges)
  expect not split(graph, Goal { parts: 2 }).is_balanced

  goal = Goal { parts: 2, imbalance: each(0.03, 0.031), pins: [Pin { node: 1, part: 0 }] }
  expect split(graph, goal).is_balanced
}

test "with one pin, the split is the one with none, and two parts exchange their numbers" {
  mesh = grid(12, 12)
  free = split(mesh, Goal { parts: 4 }).part_of
  (was, wanted) = (free[0], each(0..4))
  found = split(mesh, Goal { parts: 4, pins: [Pin { node: 0, part: wanted }] })
  expect found.part_of
    == free.map(part => if part == was { wanted } else if part == wanted { was } else { part })
}

test "one pin is kept when there are more parts than nodes" {
  part = each(0..5)
  found = split(grid(3, 1), Goal { parts: 5, pins: [Pin { node: 1, part }] })
  expect found.part_of[1] == part and found.limit == 1 and found.is_balanced
  expect found.crossing_weight == 2 and found.part_weights.count(weight => weight == 0) == 2
}

fn refusal_of(pins: [Pin]) -> Text {
  _ = split(grid(3, 1), Goal { parts: 2, pins }) catch e { return "{e}" }
  "accepted"
}

test "a bad pin on one node is refused, though the search never sees it" {
  expect refusal_of([Pin { node: 3, part: 0 }]) == "node 3 is pinned, but isn't in the graph"
  expect refusal_of([Pin { node: 0, part: 2 }]) == "node 0 is pinned to unknown part 2"
  expect refusal_of([Pin { node: 0, part: 0 }, Pin { node: 0, part: 1 }])
    == "node 0 is pinned to part 1 and to another"
}

test "a node that's over the limit by itself gets a part of its own" {
  found = split(chain_of_nodes([1, 1, 50, 1, 1]), Goal { parts: 3 })
  expect found.part_weights.sorted() == [2, 2, 50] and not found.is_balanced
}

test "a mesh keeps tidy borders around a node that's over the limit by itself" {
  weights = List.filled_by(10_000, node => if node == 0 { 5000 } else { 1 })
  found = split(Graph(weights, grid(100, 100).edges), Goal { parts: 4 })
  expect found.limit == 3862 and not found.is_balanced
  expect reported_overload(found) == 1138 and found.crossing_weight <= 250
}

test "borders aren't given up for an overload that's only slightly lower" {
  // No two halves of these nodes weigh the same, and trading them hardly lowers the overload.
  var rng = random.new(each(0..4))
  mesh = Graph(List.filled_by(4096, _ => rng.below(1 << 50)), grid(64, 64).edges)
  goal = Goal { parts: 2, imbalance: 0 }
  halves = List.filled_by(4096, node => node / 2048)

  // A straight line cuts 64, and seeking balance along it up to 88. The trades would cut up to 149.
  for found in [split(mesh, goal), refine(mesh, goal, halves)] {
    expect not found.is_balanced and found.crossing_weight <= 95
  }
}

test "a star's hub keeps as many leaves as fit" {
  found = split(star(999), Goal { parts: 10 })
  expect found.is_balanced and found.crossing_weight == 1000 - found.limit
}

test "no nodes, one part, no weight and more parts than nodes all work" {
  expect split(Graph([], []), Goal { parts: 3 }).part_weights == [0, 0, 0]
  expect split(grid(9, 9), Goal { parts: 1 }).part_weights == [81]
  expect split(chain_of_nodes(List.filled(99, 0)), Goal { parts: 2 }).crossing_weight == 1
  expect split(grid(3, 1), Goal { parts: 5 }).part_weights.sorted() == [0, 0, 1, 1, 1]
}

test "a million parts are allowed" {
  expect split(Graph([1, 1, 1], []), Goal { parts: 1_000_000 }).is_balanced
}

test "every call refuses more than a million parts" {
  graph = Graph([1, 1, 1], [])
  for parts in [1_000_001, 1_000_000_000_000, Int.max_value()] {
    expect measure(graph, Goal { parts }, [0, 1, 2]) fails GoalError.too_many_parts
    expect refine(graph, Goal { parts }, [0, 1, 2]) fails GoalError.too_many_parts
    expect split(graph, Goal { parts }) fails GoalError.too_many_parts
  }

  expect "{GoalError.too_many_parts}" == "there can be at most 1,000,000 parts"
}

test "one node or one edge may have nearly all the weight that an Int holds" {
  most = Int.max_value() - 200
  weights = List.filled_by(100, node => if node == 7 { most } else { 1 })
  edges = grid(10, 10).edges + [edge(0, 99, most)]
  goal = Goal { parts: each(2, 3) }
  expect not split(Graph(weights, edges), goal).is_balanced

  even = Graph(List.filled(100, 1), edges)
  apart = List.filled_by(100, node => node * goal.parts / 100)
  for found in [split(even, goal), refine(even, goal, apart)] {
    expect found.is_balanced and found.part_of[0] == found.part_of[99]
  }
}
