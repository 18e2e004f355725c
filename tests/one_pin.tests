// A single pin only decides a part's number.

import random
import splitter { Goal, Graph, Pin }
import ../samples { clusters, grid }
import ./problems { lumpy_problem_for, problem_for }
import ./rules { expect_sound }

test "one pin keeps 64 clusters whole" {
  goal = Goal { parts: 64, pins: [Pin { node: 640, part: 0 }], seed: each(0..8) }
  found = splitter.split(clusters(List.filled(64, 20)), goal)
  expect found.part_of[640] == 0 and found.is_balanced and found.crossing_weight == 63
}

test "one pin keeps 200 clusters whole" {
  goal = Goal { parts: 200, pins: [Pin { node: 5000, part: 0 }] }
  found = splitter.split(clusters(List.filled(200, 50)), goal)
  expect found.part_of[5000] == 0 and found.is_balanced and found.crossing_weight == 199
}

test "a pin on any one node, even if it's repeated, never unbalances a split or makes it cut more" {
  seed = each(0..150)
  var sample = if seed % 3 == 0 { lumpy_problem_for(seed, 20) } else { problem_for(seed, 150) }
  free = splitter.split(sample.graph, Goal { ..sample.goal, pins: [] })

  var rng = random.new(~seed)
  pin = Pin { node: rng.below(free.part_of.size), part: rng.below(sample.goal.parts) }
  sample.goal.pins = List.filled(1 + rng.below(2), pin)
  found = splitter.split(sample.graph, sample.goal)
  expect_sound(sample, found)
  if free.is_balanced {
    expect found.is_balanced and found.crossing_weight <= free.crossing_weight
  }
}

test "dealing around one pin can find a balance that the search misses" {
  // The weightless nodes make the graph too large to try every packing.
  graph = Graph([8, 3, 8, 6, 11, 11, 15] + List.filled(30, 0), grid(7, 1).edges)
  expect not splitter.split(graph, Goal { parts: 2 }).is_balanced

  goal = Goal { parts: 2, imbalance: each(0.03, 0.031), pins: [Pin { node: 1, part: 0 }] }
  expect splitter.split(graph, goal).is_balanced
}
