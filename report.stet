// Turns each node's part into the Split that a caller gets. Everything is counted afresh from the
// caller's own graph, so no slip in a search's running totals can reach a result.

import ./goal { Goal, Pin, is_goal, limit_for, part_limit }
import ./graph { Edge, Graph }

pub type Split {
  // Each node's part.
  pub readonly part_of: List<Int>,
  // The total weight of the edges whose ends are in different parts.
  pub readonly crossing_weight: Int,
  // For each part, the nodes in other parts that it has an edge to, in increasing order.
  pub readonly outside_neighbors: List<List<Int>>,
  // For each part, the total weight of its nodes.
  pub readonly part_weights: List<Int>,
  // The most that the goal allows a part to weigh.
  pub readonly limit: Int,
  // Whether every part is within the limit.
  pub readonly is_balanced: Bool,
}

// Why a list of each node's part isn't a split.
pub type PlacementError = wrong_node_count | node_in_unknown_part(Int) | broken_pin(Pin)

PlacementError is Shown {
  fn text(self) -> Text {
    match self {
      :wrong_node_count => "the list has to give one part for each node of the graph"
      :node_in_unknown_part(node) => "node {node} is in a part that the goal doesn't have"
      :broken_pin(pin) => "node {pin.node} is pinned to part {pin.part}, but is in another"
    }
  }
}

// The goal and the split have to be valid, as the search's splits are proved to be.
pub fn describe(graph: Graph, goal: Goal, part_of: [Int]) -> Split {
  proved require is_goal(graph, goal) and is_placement(graph, goal, part_of)
  claim result.part_of == part_of and is_true_of(result, graph, goal)

  limit = part_limit(graph, goal)
  part_weights = weigh_parts(graph, goal.parts, part_of)
  is_balanced = part_weights.all(weight => weight <= limit)
  Split {
    part_of,
    crossing_weight: weigh_crossing(graph, part_of),
    outside_neighbors: list_outside_neighbors(graph, goal.parts, part_of),
    part_weights,
    limit,
    is_balanced,
  }
}

pub fn check_placement(graph: Graph, goal: Goal, part_of: [Int]) fails PlacementError {
  claim succeeds == is_placement(graph, goal, part_of)

  if part_of.size != graph.node_count() { fail :wrong_node_count }
  for node, part in part_of {
    if not 0 <= part < goal.parts { fail :node_in_unknown_part(node) }
  }

  for pin in goal.pins {
    if part_of.get(pin.node) != pin.part { fail :broken_pin(pin) }
  }
}

fn weigh_parts(graph: Graph, parts: Int, part_of: [Int]) -> List<Int> {
  require part_of.size == graph.node_count()
  claim result.size == parts
  claim every part, weight in result { weight == weight_in(part, graph.node_weights, part_of) }

  var weights = List.filled(parts, 0)
  for node, weight in graph.node_weights { weights[part_of[node]] += weight }

  weights
}

fn weigh_crossing(graph: Graph, part_of: [Int]) -> Int {
  require part_of.size == graph.node_count()
  claim result == recount(graph, part_of)

  graph.edges.sum(edge => if part_of[edge.a] == part_of[edge.b] { 0 } else { edge.weight })
}

fn list_outside_neighbors(graph: Graph, parts: Int, part_of: [Int]) -> List<List<Int>> {
  require part_of.size == graph.node_count()
  claim result.size == parts
  claim every part, nodes in result {
    are_heard_by(part, nodes, graph.edges, part_of) and is_increasing(nodes)
  }

  var lists = List.filled(parts, List<Int>())
  for at, edge in graph.edges {
    invariant every part, nodes in lists { are_heard_by(part, nodes, graph.edges[..at], part_of) }

    if part_of[edge.a] != part_of[edge.b] {
      lists[part_of[edge.a]].push(edge.b)
      lists[part_of[edge.b]].push(edge.a)
    }
  }

  lists.map(nodes => distinct(nodes))
}

fn distinct(nodes: [Int]) -> List<Int> {
  claim is_increasing(result)
  claim every node: Int { result.has(node) == nodes.has(node) }

  var sorted = nodes.sorted()
  sorted.dedup()
  sorted
}

// The package's claims are written in these terms. They share no code with what they describe.

// Every node is in exactly one of the goal's parts, and every pinned node is where it's pinned.
pub spec fn is_placement(graph: Graph, goal: Goal, part_of: [Int]) -> Bool {
  part_of.size == graph.node_weights.size
    and (every part in part_of { 0 <= part < goal.parts })
    and every pin in goal.pins { part_of.get(pin.node) == pin.part }
}

// All that a split says follows from where it puts the nodes.
pub spec fn is_true_of(split: Split, graph: Graph, goal: Goal) -> Bool {
  split.crossing_weight == recount(graph, split.part_of)
    and split.limit == limit_for(graph, goal)
    and split.is_balanced == meets_limits(graph, goal, split.part_of)
    and split.part_weights.size == goal.parts
    and split.outside_neighbors.size == goal.parts
    and (every part, weight in split.part_weights {
      weight == weight_in(part, graph.node_weights, split.part_of)
    })
    and every part, nodes in split.outside_neighbors {
      are_heard_by(part, nodes, graph.edges, split.part_of) and is_increasing(nodes)
    }
}

pub spec fn meets_limits(graph: Graph, goal: Goal, part_of: [Int]) -> Bool {
  every part in 0..goal.parts {
    weight_in(part, graph.node_weights, part_of) <= limit_for(graph, goal)
  }
}

pub spec fn weight_over_limits(graph: Graph, goal: Goal, part_of: [Int]) -> Int {
  range_list(0, goal.parts)
    .sum(part => max(0, weight_in(part, graph.node_weights, part_of) - limit_for(graph, goal)))
}

// It has less weight over the limits than the other, or as much and a lower crossing weight.
pub spec fn is_better(graph: Graph, goal: Goal, part_of: [Int], other: [Int]) -> Bool {
  saved = weight_over_limits(graph, goal, other) - weight_over_limits(graph, goal, part_of)
  saved > 0 or (saved == 0 and recount(graph, part_of) < recount(graph, other))
}

pub spec fn recount(graph: Graph, part_of: [Int]) -> Int {
  graph.edges.sum(edge => if part_of.get(edge.a) != part_of.get(edge.b) { edge.weight } else { 0 })
}

pub spec fn weight_in(part: Int, node_weights: [Int], part_of: [Int]) -> Int {
  weight = node_weights.last() else return 0
  node = node_weights.size - 1
  weight_in(part, node_weights[..node], part_of)
    + if part_of.get(node) == part { weight } else { 0 }
}

// The nodes are exactly those outside the part that an edge joins to a node inside it.
spec fn are_heard_by(part: Int, nodes: [Int], edges: [Edge], part_of: [Int]) -> Bool {
  every node: Int {
    nodes.has(node)
      == (part_of.get(node) != part and any edge in edges {
        (edge.a == node and part_of.get(edge.b) == part)
          or (edge.b == node and part_of.get(edge.a) == part)
      })
  }
}

spec fn is_increasing(nodes: [Int]) -> Bool {
  every i in 1..nodes.size { nodes[i - 1] < nodes[i] }
}
