// Graphs that tests and scripts share. It isn't a .tests file, since a script can't import one.

import splitter { Edge, Graph }

pub fn edge(a: Int, b: Int, weight: Int = 1) -> Edge { Edge { a, b, weight } }

// Nodes are numbered row by row, and every weight is 1.
pub fn grid(width: Int, height: Int) -> Graph {
  var edges = List<Edge>()
  for node in 0..width * height {
    if node % width > 0 { edges.push(edge(node - 1, node)) }
    if node >= width { edges.push(edge(node - width, node)) }
  }

  Graph(List.filled(width * height, 1), edges)
}

// Cuts a square grid into square blocks, which are numbered row by row, and returns each node's.
pub fn blocks(side: Int, per_row: Int) -> List<Int> {
  width = side / per_row
  List.filled_by(side * side, node => node / side / width * per_row + node % side / width)
}

// Each node has an edge of 1 to the next.
pub fn chain_of_nodes(node_weights: [Int]) -> Graph {
  Graph(node_weights, grid(node_weights.size, 1).edges)
}

// Its nodes weigh 1.
pub fn chain_of_edges(edge_weights: [Int]) -> Graph {
  edges = List.filled_by(edge_weights.size, at => edge(at, at + 1, edge_weights[at]))
  Graph(List.filled(edges.size + 1, 1), edges)
}

// An edge between every two members.
pub fn clique_edges(members: [Int], weight: Int) -> List<Edge> {
  var edges = List<Edge>()
  for at, a in members {
    for b in members[at + 1..] { edges.push(edge(a, b, weight)) }
  }

  edges
}

// Within a cluster, every two nodes have an edge of 1,000. Edges of 1, which are listed last, join
// the clusters in a row.
pub fn clusters(sizes: [Int]) -> Graph {
  var edges = List<Edge>(), joins = List<Edge>(), first = 0
  for size in sizes {
    if first > 0 { joins.push(edge(first - 1, first)) }
    edges.append(clique_edges(List.filled_by(size, at => first + at), 1000))
    first += size
  }

  Graph(List.filled(first, 1), edges + joins)
}

// Node 0 is the hub.
pub fn star(leaves: Int) -> Graph {
  Graph(List.filled(leaves + 1, 1), List.filled_by(leaves, leaf => edge(0, leaf + 1)))
}
