// A single pin only decides a part's number.

import random
import splitter { Goal, Graph, Pin, PlacementError }
import ../support/problems { lumpy_problem_for, problem_for }
import ../support/recounts { expect_sound }
import ../support/shapes { clusters, grid }

test "one pin keeps 64 clusters whole" {
  goal = Goal { parts: 64, pins: [Pin { node: 640, part: 0 }], seed: each(0..8) }
  found = splitter.split(clusters(List.filled(64, 20)), goal)
  expect found.part_of[640] == 0 and found.is_balanced and found.crossing_weight == 63
}

test "one pin keeps 200 clusters whole" {
  goal = Goal { parts: 200, pins: [Pin { node: 5000, part: 0 }] }
  found = splitter.split(clusters(List.filled(200, 50)), goal)
  expect found.part_of[5000] == 0 and found.is_balanced and found.crossing_weight == 199
}

test "a pin on any one node, even if it's repeated, never unbalances a split or makes it cut more" {
  seed = each(0..150)
  var sample = if seed % 3 == 0 { lumpy_problem_for(seed, 20) } else { problem_for(seed, 150) }
  free = splitter.split(sample.graph, Goal { ..sample.goal, pins: [] })

  var rng = random.new(~seed)
  pin = Pin { node: rng.below(free.part_of.size), part: rng.below(sample.goal.parts) }
  sample.goal.pins = List.filled(1 + rng.below(2), pin)
  found = splitter.split(sample.graph, sample.goal)
  expect_sound(sample, found)
  if free.is_balanced {
    expect found.is_balanced and found.crossing_weight <= free.crossing_weight
  }
}

test "dealing around one pin can find a balance that the search misses" {
  // The weightless nodes make the graph too large to try every packing.
  graph = Graph([8, 3, 8, 6, 11, 11, 15] + List.filled(30, 0), grid(7, 1).edges)
  expect not splitter.split(graph, Goal { parts: 2 }).is_balanced

  goal = Goal { parts: 2, imbalance: each(0.03, 0.031), pins: [Pin { node: 1, part: 0 }] }
  expect splitter.split(graph, goal).is_balanced
}

test "with one pin, the split is the one with none, and two parts exchange their numbers" {
  mesh = grid(12, 12)
  free = splitter.split(mesh, Goal { parts: 4 }).part_of
  (was, wanted) = (free[0], each(0..4))
  found = splitter.split(mesh, Goal { parts: 4, pins: [Pin { node: 0, part: wanted }] })
  expect found.part_of
    == free.map(part => if part == was { wanted } else if part == wanted { was } else { part })
}

test "one pin is kept when there are more parts than nodes" {
  part = each(0..5)
  found = splitter.split(grid(3, 1), Goal { parts: 5, pins: [Pin { node: 1, part }] })
  expect found.part_of[1] == part and found.limit == 1 and found.is_balanced
  expect found.crossing_weight == 2 and found.part_weights.count(weight => weight == 0) == 2
}

fn refusal_of(pins: [Pin]) -> Text {
  _ = splitter.split(grid(3, 1), Goal { parts: 2, pins }) catch e { return "{e}" }
  "accepted"
}

test "a bad pin on one node is refused, though the search never sees it" {
  expect refusal_of([Pin { node: 3, part: 0 }]) == "node 3 is pinned, but isn't in the graph"
  expect refusal_of([Pin { node: 0, part: 2 }]) == "node 0 is pinned to unknown part 2"
  expect refusal_of([Pin { node: 0, part: 0 }, Pin { node: 0, part: 1 }])
    == "node 0 is pinned to part 1 and to another"
}

test "refining refuses a split that breaks one pin, and doesn't renumber it" {
  goal = Goal { parts: 2, pins: [Pin { node: 0, part: 1 }] }
  expect splitter.refine(grid(3, 1), goal, [0, 0, 1]) fails :broken_pin(Pin { node: 0, part: 1 })
  expect "{PlacementError.broken_pin(goal.pins[0])}"
    == "node 0 is pinned to part 1, but is in another"
}
