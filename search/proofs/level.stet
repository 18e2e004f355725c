// Why a graph's links, sorted by node, agree with its edges.

part of level

spec fn degree(edges: [Edge], node: Int) -> Int {
  edges.count(edge => can_cross(edge) and (edge.a == node or edge.b == node))
}

spec fn leaves_room(starts: [Size], edges: [Edge]) -> Bool {
  every node in 0..starts.size - 1 { starts[node + 1] == starts[node] + degree(edges, node) }
}

proof fn starts_rise(starts: [Size], edges: [Edge]) {
  require leaves_room(starts, edges)
  claim every j in 0..starts.size {
    every i in 0..j { starts[i] <= starts[j] }
  }
}

// The link that an edge gives a node, if any.
spec fn links_for(edge: Edge, node: Int) -> [Link] {
  if not can_cross(edge) or (edge.a != node and edge.b != node) { return [] }
  neighbor = Size.of(if edge.a == node { edge.b } else { edge.a }) else return []
  [Link { neighbor, weight: edge.weight }]
}

proof fn one_more_edge(links: [Link], edges: [Edge], at: Int, node: Int) {
  require 0 <= at < edges.size, are_links_of(links, edges[..at], node), edges[at].weight >= 0
  claim are_links_of(links + links_for(edges[at], node), edges[..at + 1], node)
}

pub proof fn one_more_node(before: Draft, after: Draft, edges: [Edge]) {
  require before.lists(edges), before.links.is_prefix_of(after.links)
  require after.starts == before.starts + [after.links.size]
  require are_links_of(after.links[before.links.size..], edges, before.weights.size)
  claim lists_edges(after.starts, after.links, edges)
}
