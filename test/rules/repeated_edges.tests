// An edge that's listed several times is the same as one edge with their total weight.

import random
import splitter { Edge, Goal, Graph }
import ../support/problems { Sample, problem_for }
import ../support/shapes { edge }

// Keeps the first edge between two nodes, in its place and direction, with the weight of them all.
fn added_up(graph: Graph) -> Graph {
  var firsts = Map<(Int, Int), Edge>()
  for listed in graph.edges {
    ends = (min(listed.a, listed.b), max(listed.a, listed.b))
    firsts.get_or_insert(ends, Edge { ..listed, weight: 0 }).weight += listed.weight
  }

  Graph(graph.node_weights, firsts.values())
}

// Breaks each edge into pieces, which may weigh nothing or point the other way, and shuffles them.
fn in_pieces(graph: Graph, seed: Int) -> Graph {
  var rng = random.new(seed), pieces = List<Edge>()
  for Edge { a, b, weight } in graph.edges {
    var left = weight
    for _ in 0..rng.below(4) {
      piece = if rng.chance(0.3) { 0 } else { rng.below(left / 2 + 1) }
      left -= piece
      pieces.push(edge(b, a, piece))
    }

    pieces.push(edge(a, b, left))
  }

  rng.shuffle(edit pieces)
  Graph(graph.node_weights, pieces)
}

test "every call gives the same answer whether edges are repeated or added up" {
  seed = each(0..120)
  Sample { graph, goal, part_of } =
    problem_for(seed, if seed % 20 == 2 { 1000 } else { [12, 40, 150][seed % 3] })
  repeated = in_pieces(graph, seed)
  added = added_up(repeated)

  fresh = splitter.split(added, goal)
  expect splitter.split(repeated, goal) == fresh
  expect splitter.refine(repeated, goal, part_of) == splitter.refine(added, goal, part_of)
  expect splitter.measure(repeated, goal, part_of) == splitter.measure(added, goal, part_of)
  expect splitter.renumber(repeated, goal, fresh.part_of, part_of)
    == splitter.renumber(added, goal, fresh.part_of, part_of)

  budget = graph.total_weight / 5
  expect splitter.rebalance(repeated, goal, part_of, budget)
    == splitter.rebalance(added, goal, part_of, budget)
}

test "two chains whose edges are listed for each message are cut apart" {
  (run, alternates) = each((1000, false), (100, false), (1000, true), (100, true))
  var edges = List.filled_by(1000, node => edge(node, (37 * node + 1) % 1000))
  for node in 0..999 {
    if node == 499 { continue }
    for at in 0..run {
      edges.push(
        if alternates and at % 2 == 1 { edge(node + 1, node) } else { edge(node, node + 1) }
      )
    }
  }

  repeated = Graph(List.filled(1000, 1), edges)
  added = added_up(repeated)
  for seed in 0..6 {
    found = splitter.split(repeated, Goal { parts: 2, seed })
    expect found.is_balanced and found.crossing_weight == 502
    expect found.part_of == splitter.split(added, Goal { parts: 2, seed }).part_of
  }
}
