// The caller's graph, checked once so that the rest of the package can rely on it.

// An edge has no direction. Edges between the same two nodes add up, whichever way they're written,
// and an edge from a node to itself never crosses.
pub data Edge { a: Int, b: Int, weight: Int = 1 }

// Nodes are numbered from 0, by their positions in node_weights.
pub type Graph {
  pub readonly node_weights: List<Int>,
  pub readonly edges: List<Edge>,
  pub readonly total_weight: Int,
}
  claim every weight in @node_weights { weight >= 0 }
  claim every edge in @edges { is_sound(edge, @node_weights.size) }
  claim @total_weight == @node_weights.sum() and @total_weight >= 0

// A case's number is the position of the node or the edge in the caller's list.
pub type GraphError =
  | negative_node_weight(Int)
  | negative_edge_weight(Int)
  | edge_to_unknown_node(Int)
  | node_weights_overflow
  | edge_weights_overflow

GraphError is Shown {
  fn text(self) -> Text {
    match self {
      :negative_node_weight(node) => "node {node} has a negative weight"
      :negative_edge_weight(edge) => "edge {edge} has a negative weight"
      :edge_to_unknown_node(edge) => "edge {edge} names a node that isn't in the graph"
      :node_weights_overflow => "the node weights add up to more than an Int holds"
      :edge_weights_overflow => "the edge weights add up to more than an Int holds"
    }
  }
}

// Weights can't be negative. Each kind has to add up to an Int, so that no part's weight and no
// crossing weight can overflow.
pub fn Graph.new(take node_weights: List<Int>, take edges: List<Edge>) -> Graph fails GraphError {
  claim succeeds == is_graph(old node_weights, old edges)
  claim if succeeds {
    result.node_weights == old node_weights and result.edges == old edges
  }

  var total_weight = 0
  for node, weight in node_weights {
    if weight < 0 { fail :negative_node_weight(node) }
    total_weight = total_weight.checked_add(weight) else fail :node_weights_overflow
  }

  var edge_total = 0
  for at, edge in edges {
    if not (0 <= edge.a < node_weights.size and 0 <= edge.b < node_weights.size) {
      fail :edge_to_unknown_node(at)
    }

    if edge.weight < 0 { fail :negative_edge_weight(at) }
    edge_total = edge_total.checked_add(edge.weight) else fail :edge_weights_overflow
  }

  Graph { node_weights, edges, total_weight }
}

pub fn Graph.node_count(self) -> Size { @node_weights.size }

spec fn is_sound(edge: Edge, node_count: Int) -> Bool {
  0 <= edge.a < node_count and 0 <= edge.b < node_count and edge.weight >= 0
}

spec fn is_graph(node_weights: [Int], edges: [Edge]) -> Bool {
  (every weight in node_weights { weight >= 0 })
    and (every edge in edges { is_sound(edge, node_weights.size) })
    and node_weights.sum() <= Int.max_value()
    and edges.sum(edge => edge.weight) <= Int.max_value()
}
