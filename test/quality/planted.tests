// Builds graphs around a split that's known to be good, and expects the package to come close.

import random { Rng }
import splitter { Edge, Goal, Graph, Imbalance, Pin }
import ../support/counts { count_moved }
import ../support/shapes { clique_edges, edge }

type Shape = chain | star | mesh | tangle

// A cluster's members, as the numbers of their nodes, are tied together by heavy edges.
fn cluster_edges(shape: Shape, members: [Int], edit rng: Rng) -> List<Edge> {
  var edges = List<Edge>()
  for at in 1..members.size {
    earlier: List<Int> = match shape {
      :chain => [at - 1]
      :star => [0]
      :mesh => [at - 1, max(0, at - members.size.isqrt())]
      :tangle => [at - 1, rng.below(at), rng.below(at)]
    }

    for other in earlier {
      edges.push(edge(members[at], members[other], 1000 + rng.below(500)))
    }
  }

  edges
}

test "equal clusters with light edges between them are cut within 50% of keeping them whole" {
  shape = each(Shape.all)
  var rng = random.new(each(0..12))
  parts = 2 + rng.below(11)
  size = 100 + rng.below(500)
  var nodes = List.filled_by(parts * size, node => node), planted = List.filled(nodes.size, 0)
  rng.shuffle(edit nodes)

  light_edges = each(parts, nodes.size)
  var edges = List.filled_by(light_edges, _ => edge(rng.below(nodes.size), rng.below(nodes.size)))
  for part in 0..parts {
    members = nodes[part * size..(part + 1) * size]
    for node in members { planted[node] = part }
    edges.append(cluster_edges(shape, members, edit rng))
  }

  graph = Graph(List.filled(nodes.size, 1), edges)
  known = splitter.measure(graph, Goal { parts }, planted)
  found = splitter.split(graph, Goal { parts })

  // The search is a heuristic, so it may cut the odd heavy edge among thousands of light ones.
  expect found.is_balanced and found.crossing_weight * 2 <= known.crossing_weight * 3
}

data Clustered { graph: Graph, goal: Goal, part_of: List<Int>, inner_edges: List<Edge> }

// Any number of clusters, of any size, that fill the parts exactly, with up to five in each.
// Their edges are heavy, or else only their number sets them apart from those between the clusters.
fn clustered_problem_for(seed: Int) -> Clustered {
  var rng = random.new(seed)
  is_clique = seed % 2 == 0
  load = 20 + rng.below(if is_clique { 40 } else { 180 })
  parts = 2 + rng.below((if is_clique { 8000 } else { 16_000 }) / load)
  per_part = min([1, 1, 2, 5][rng.below(4)], load / 10)
  shape = [Shape.star, Shape.mesh, Shape.tangle][rng.below(3)]
  weight = [1, 1000][rng.below(2)]

  var nodes = List.filled_by(parts * load, node => node), part_of = List.filled(nodes.size, 0)
  if rng.chance(0.5) { rng.shuffle(edit nodes) }
  for at, node in nodes { part_of[node] = at / load }

  var inner_edges = List<Edge>(), joins = List<Edge>()
  for cluster in 0..parts * per_part {
    (first, end) = (cluster * load / per_part, (cluster + 1) * load / per_part)
    if first > 0 { joins.push(edge(nodes[first - 1], nodes[first])) }
    members = nodes[first..end]
    inner_edges.append(
      if is_clique {
        clique_edges(members, weight)
      } else {
        cluster_edges(shape, members, edit rng)
      }
    )
  }

  graph = Graph(List.filled(nodes.size, 1), inner_edges + joins)
  Clustered { graph, goal: Goal { parts, seed }, part_of, inner_edges }
}

test "tight clusters stay whole, whatever their number and size, and with pins" {
  set_time_limit(120s)
  seed = each(0..30)
  Clustered { graph, goal, part_of, inner_edges } = clustered_problem_for(seed)

  // The pins agree with the clusters, and number their parts in no helpful order.
  var rng = random.new(~seed), numbers = List.filled_by(goal.parts, part => part)
  rng.shuffle(edit numbers)
  pins = List.filled_by(if seed % 3 == 0 { goal.parts / 4 } else { 0 }, at => {
    Pin { node: part_of.find(4 * at) else panic("no part is empty"), part: numbers[at] }
  })

  found = splitter.split(graph, Goal { ..goal, pins })
  expect found.is_balanced
  expect inner_edges.count(inner => found.part_of[inner.a] != found.part_of[inner.b]) == 0
}

test "refining sends strays back to their clusters, around any rings of full parts" {
  seed = each(0..60)
  var rng = random.new(seed)
  (parts, size, rings) = (3 + rng.below(40), 16 + rng.below(30), 1 + rng.below(3))

  // Node n is in cluster n / size. Each cluster has the same weights, but starts at another one.
  planted = List.filled_by(parts * size, node => node / size)
  spread = [1, 1, 10][seed % 3]
  weights = List.filled_by(size, _ => 3 + rng.below(spread))
  var edges = List.filled_by(parts, _ => edge(rng.below(planted.size), rng.below(planted.size)))
  for part in 0..parts {
    edges.append(clique_edges(List.filled_by(size, at => part * size + at), 1000))
  }

  // Each ring takes some of the parts in any order, and puts one node of each in the next.
  var start = copy planted
  for ring in 0..rings {
    var order = List.filled_by(parts, part => part)
    rng.shuffle(edit order)
    order.truncate(3 + rng.below(parts - 2))
    for at, part in order { start[part * size + ring] = order[(at + 1) % order.size] }
  }

  graph = Graph(List.filled_by(planted.size, node => weights[(node + node / size) % size]), edges)
  goal = Goal { parts, imbalance: if seed % 2 == 0 { 0 } else { 0.03 }, seed }
  expect splitter.refine(graph, goal, start).part_of == planted

  budget = count_moved(start, planted)
  found = splitter.rebalance(graph, goal, start, budget, List.filled(planted.size, 1))
  expect found.split.part_of == planted
}

test "refining brings uneven nodes back to their clusters, however little room there is" {
  // Chains are left out, since they have many good splits, and any of those may be found.
  shape = each(Shape.star, Shape.mesh, Shape.tangle)
  var rng = random.new(each(0..6))
  parts = 2 + rng.below(4)
  size = 200 + rng.below(300)

  // Node n is in cluster n % parts, and each cluster has the same weights.
  planted = List.filled_by(parts * size, node => node % parts)
  spread = [10, 100, 1000][rng.below(3)]
  weights = List.filled_by(size, _ => 1000 + rng.below(spread))
  var edges = List.filled_by(size, _ => edge(rng.below(planted.size), rng.below(planted.size)))
  for part in 0..parts {
    edges.append(cluster_edges(shape, List.filled_by(size, at => at * parts + part), edit rng))
  }

  // A tenth of the nodes start in the wrong part, in a way that may or may not keep the balance.
  keeps_balance = each(true, false)
  start = List.filled_by(planted.size, node => {
    is_astray = (if keeps_balance { node / parts } else { node * 7 / 3 }) % 10 == 5
    (node + Int(is_astray)) % parts
  })

  graph = Graph(List.filled_by(planted.size, node => weights[node / parts]), edges)
  goal = Goal { parts, imbalance: Imbalance.units(each(0, 10, 1000)) }
  refined = splitter.refine(graph, goal, start)
  expect refined.is_balanced
  expect refined.crossing_weight <= splitter.measure(graph, goal, planted).crossing_weight
  expect count_moved(start, refined.part_of) <= count_moved(start, planted)
}
