// Each problem here needs one stage of the search. Without that stage the others would still find a
// valid split, so these expect a good one.

import random
import splitter { Goal, Graph }
import ../samples { edge, grid }

fn scattered(nodes: Int, parts: Int, seed: Int) -> List<Int> {
  var rng = random.new(seed), part_of = List.filled_by(nodes, node => node % parts)
  rng.shuffle(edit part_of)
  part_of
}

test "refining gathers a scattered split into regions, which single moves can't do" {
  mesh = grid(64, 64)
  found = List.filled_by(8, seed => {
    splitter.refine(mesh, Goal { parts: 4, seed }, scattered(mesh.node_count(), 4, seed))
  })

  // Straight lines cut 128. The mean is 173 with `polish`, and 325 without.
  expect found.all(split => split.is_balanced)
  expect found.sum(split => split.crossing_weight) <= 210 * found.size
}

test "refining shifts every border of a strip to reach the room at its far end" {
  // The parts have 15, 10, 10 and 5 columns. Sending the excess straight there would cut 16.
  lopsided = List.filled_by(160, node => max(0, node % 40 - 5) / 10)
  goal = Goal { parts: 4, imbalance: 0, seed: each(0..4) }
  refined = splitter.refine(grid(40, 4), goal, lopsided)
  expect refined.part_of == List.filled_by(160, node => node % 40 / 10)
}

test "refining parts two heavy nodes, and keeps together the light ones that make way" {
  // Part 0 has a pair of heavy nodes, and parts 1 and 2 share a path of 120 light ones.
  weights = List.filled_by(122, node => if node < 2 { 60 } else { 1 })
  graph = Graph(weights, grid(122, 1).edges.filter(link => link != edge(1, 2)))
  goal = Goal { parts: 3, imbalance: 0, seed: each(0..4) }
  refined = splitter.refine(graph, goal, List.filled_by(122, node => (node + 58) / 60))

  // The pair has to be cut, and every part needs a piece of the path. Packing afresh would cut 8.
  expect refined.is_balanced and refined.crossing_weight == 3
}

test "parts of four heavy nodes are balanced by trades, which keep many neighbors together" {
  var rng = random.new(each(0..6))
  graph = Graph(List.filled_by(400, _ => 100 + rng.below(100)), grid(20, 20).edges)
  found = splitter.split(graph, Goal { parts: 100, imbalance: 0.01 })

  // Packing by weight alone would cut nearly all of the 760 edges.
  expect found.is_balanced and found.crossing_weight <= 620
}

test "each seed gives a split of its own, and gives it again" {
  mesh = grid(25, 25)
  goals = List.filled_by(4, seed => Goal { parts: 7, seed })
  found = goals.map(goal => splitter.split(mesh, goal).part_of)
  expect Set.of(found).size == goals.size
  expect goals.map(goal => splitter.split(mesh, goal).part_of) == found
}

test "each seed refines one split in a way of its own, and does so again" {
  mesh = grid(32, 32)
  start = scattered(mesh.node_count(), 4, 0)
  goals = List.filled_by(4, seed => Goal { parts: 4, seed })
  found = goals.map(goal => splitter.refine(mesh, goal, start).part_of)
  expect Set.of(found).size == goals.size
  expect goals.map(goal => splitter.refine(mesh, goal, start).part_of) == found
}
