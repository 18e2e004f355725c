// Each problem here needs one stage of the search. Without that stage the others would still find a
// valid split, so these expect a good one.

import random
import splitter { Goal, Graph }
import ../support/counts { count_moved }
import ../support/shapes { clusters, edge, grid }

fn scattered(nodes: Int, parts: Int, seed: Int) -> List<Int> {
  var rng = random.new(seed), part_of = List.filled_by(nodes, node => node % parts)
  rng.shuffle(edit part_of)
  part_of
}

test "refining gathers a scattered split into regions, which single moves can't do" {
  mesh = grid(64, 64)
  found = List.filled_by(8, seed => {
    splitter.refine(mesh, Goal { parts: 4, seed }, scattered(mesh.node_count(), 4, seed))
  })

  // Straight lines cut 128. The mean is 173 with `polish`, and 325 without.
  expect found.all(split => split.is_balanced)
  expect found.sum(split => split.crossing_weight) <= 210 * found.size
}

test "refining shifts every border of a strip to reach the room at its far end" {
  // The parts have 15, 10, 10 and 5 columns. Sending the excess straight there would cut 16.
  lopsided = List.filled_by(160, node => max(0, node % 40 - 5) / 10)
  goal = Goal { parts: 4, imbalance: 0, seed: each(0..4) }
  refined = splitter.refine(grid(40, 4), goal, lopsided)
  expect refined.part_of == List.filled_by(160, node => node % 40 / 10)
}

test "refining sheds whole stretches of a path to empty parts, however its nodes are numbered" {
  var rng = random.new(each(0..4)), names = List.filled_by(600, node => node)
  rng.shuffle(edit names)
  path = Graph(List.filled(600, 1), List.filled_by(599, at => edge(names[at], names[at + 1])))
  refined = splitter.refine(path, Goal { parts: 6, imbalance: 0 }, List.filled(600, 0))
  expect refined.is_balanced and refined.crossing_weight == 5
}

test "refining separates two heavy nodes, and keeps together the light ones that make way" {
  // Part 0 has a pair of heavy nodes, and parts 1 and 2 share a path of 120 light ones.
  weights = List.filled_by(122, node => if node < 2 { 60 } else { 1 })
  graph = Graph(weights, grid(122, 1).edges.filter(link => link != edge(1, 2)))
  goal = Goal { parts: 3, imbalance: 0, seed: each(0..4) }
  refined = splitter.refine(graph, goal, List.filled_by(122, node => (node + 58) / 60))

  // The pair has to be cut, and every part needs a piece of the path. Packing afresh would cut 8.
  expect refined.is_balanced and refined.crossing_weight == 3
}

test "parts of four heavy nodes are balanced by trades, which keep many neighbors together" {
  var rng = random.new(each(0..6))
  graph = Graph(List.filled_by(400, _ => 100 + rng.below(100)), grid(20, 20).edges)
  found = splitter.split(graph, Goal { parts: 100, imbalance: 0.01 })

  // Packing by weight alone would cut nearly all of the 760 edges.
  expect found.is_balanced and found.crossing_weight <= 620
}

test "a mesh of uneven nodes keeps tidy borders, even with no imbalance allowed" {
  graph = Graph(List.filled_by(4096, node => 100 + node * 37 % 100), grid(64, 64).edges)
  found = List.filled_by(8, seed => splitter.split(graph, Goal { parts: 16, imbalance: 0, seed }))

  // Straight lines cut 384. The mean is 550 with the slack in `loosened`, and 843 without.
  expect found.all(split => split.is_balanced)
  expect found.sum(split => split.crossing_weight) <= 680 * found.size
}

test "the ways of repacking together balance more tight problems than they would with one fewer" {
  found = List.filled_by(200, seed => {
    var rng = random.new(seed)
    graph = Graph(List.filled_by(40, _ => 1 + rng.below(100)), [])
    splitter.refine(graph, Goal { parts: 16, imbalance: 0.02 }, List.filled_by(40, at => at % 16))
  })

  // It's 83 now, and at most 66 without packing afresh or either of the later rounds of trades.
  expect found.count(split => split.is_balanced) >= 74
}

test "refining finds a tidy balance among nodes of three sizes, where trades often can't" {
  var rng = random.new(each(2, 4, 5, 7))
  sizes = List.filled_by(5000, _ => [1009, 1511, 2003][rng.below(3)])
  graph = Graph(List.filled_by(10_000, node => sizes[node / 2]), grid(100, 100).edges)
  goal = Goal { parts: 2, imbalance: 0 }

  // Without `match_weights`, this cuts from 700 to 9,900.
  mended = splitter.refine(graph, goal, List.filled_by(10_000, node => node % 2))
  expect mended.is_balanced and mended.crossing_weight <= 400

  // And here the nodes would mostly be packed afresh, so that half of them moved.
  halves = List.filled_by(10_000, node => node / 5000)
  shifted = splitter.refine(graph, goal, halves)
  expect shifted.is_balanced and count_moved(halves, shifted.part_of) <= 500
}

test "extra room mends the clusters that the default imbalance has to cut" {
  var rng = random.new(each(0..4))
  graph = clusters(List.filled_by(64, _ => 17 + rng.below(7)))

  // It's 63, or once 70,063. The default cuts over 750,000, and a fresh search over 120,000.
  expect splitter.split(graph, Goal { parts: 64, imbalance: 0.5 }).crossing_weight < 100_000
}

test "extra room is used for splits that are nothing like the one at the default imbalance" {
  // The best split cuts off a corner, and no border search gets there from a cut down the middle.
  expect splitter.split(grid(120, 120), Goal { parts: 2, imbalance: 1 }).crossing_weight == 2
}

test "each seed gives a split of its own, and gives it again" {
  mesh = grid(25, 25)
  goals = List.filled_by(4, seed => Goal { parts: 7, seed })
  found = goals.map(goal => splitter.split(mesh, goal).part_of)
  expect Set.of(found).size == goals.size
  expect goals.map(goal => splitter.split(mesh, goal).part_of) == found
}

test "each seed refines one split in a way of its own, and does so again" {
  mesh = grid(32, 32)
  start = scattered(mesh.node_count(), 4, 0)
  goals = List.filled_by(4, seed => Goal { parts: 4, seed })
  found = goals.map(goal => splitter.refine(mesh, goal, start).part_of)
  expect Set.of(found).size == goals.size
  expect goals.map(goal => splitter.refine(mesh, goal, start).part_of) == found
}
