// Builds graphs around a split that's known to be good, and expects the package to come close.

import random { Rng }
import splitter { Edge, Goal, Graph, Imbalance }
import ../samples { count_moved, edge }

type Shape = chain | star | mesh | tangle

// A cluster's members, as the numbers of their nodes, are tied together by heavy edges.
fn cluster_edges(shape: Shape, members: [Int], edit rng: Rng) -> List<Edge> {
  var edges = List<Edge>()
  for at in 1..members.size {
    earlier: List<Int> = match shape {
      :chain => [at - 1]
      :star => [0]
      :mesh => [at - 1, max(0, at - members.size.isqrt())]
      :tangle => [at - 1, rng.below(at), rng.below(at)]
    }

    for other in earlier {
      edges.push(edge(members[at], members[other], 1000 + rng.below(500)))
    }
  }

  edges
}

test "equal clusters with light edges between them are cut within 50% of keeping them whole" {
  shape = each(Shape.all)
  var rng = random.new(each(0..12))
  parts = 2 + rng.below(11)
  size = 100 + rng.below(500)
  var nodes = List.filled_by(parts * size, node => node), planted = List.filled(nodes.size, 0)
  rng.shuffle(edit nodes)

  light_edges = each(parts, nodes.size)
  var edges = List.filled_by(light_edges, _ => edge(rng.below(nodes.size), rng.below(nodes.size)))
  for part in 0..parts {
    members = nodes[part * size..(part + 1) * size]
    for node in members { planted[node] = part }
    edges.append(cluster_edges(shape, members, edit rng))
  }

  graph = Graph(List.filled(nodes.size, 1), edges)
  known = splitter.measure(graph, Goal { parts }, planted)
  found = splitter.split(graph, Goal { parts })

  // The search is a heuristic, so it may cut the odd heavy edge among thousands of light ones.
  expect found.is_balanced and found.crossing_weight * 2 <= known.crossing_weight * 3
}

test "refining brings uneven nodes back to their clusters, however little room there is" {
  // Chains are left out, since they have many good splits, and any of those may be found.
  shape = each(Shape.star, Shape.mesh, Shape.tangle)
  var rng = random.new(each(0..6))
  parts = 2 + rng.below(4)
  size = 200 + rng.below(300)

  // Node n is in cluster n % parts, and each cluster has the same weights.
  planted = List.filled_by(parts * size, node => node % parts)
  spread = [10, 100, 1000][rng.below(3)]
  weights = List.filled_by(size, _ => 1000 + rng.below(spread))
  var edges = List.filled_by(size, _ => edge(rng.below(planted.size), rng.below(planted.size)))
  for part in 0..parts {
    edges.append(cluster_edges(shape, List.filled_by(size, at => at * parts + part), edit rng))
  }

  // A tenth of the nodes start in the wrong part, in a way that may or may not keep the balance.
  keeps_balance = each(true, false)
  start = List.filled_by(planted.size, node => {
    is_astray = (if keeps_balance { node / parts } else { node * 7 / 3 }) % 10 == 5
    (node + Int(is_astray)) % parts
  })

  graph = Graph(List.filled_by(planted.size, node => weights[node / parts]), edges)
  goal = Goal { parts, imbalance: Imbalance.units(each(0, 10, 1000)) }
  refined = splitter.refine(graph, goal, start)
  expect refined.is_balanced
  expect refined.crossing_weight <= splitter.measure(graph, goal, planted).crossing_weight
  expect count_moved(start, refined.part_of) <= count_moved(start, planted)
}
