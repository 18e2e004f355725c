// Splits a thousand tight clusters into as many parts, with several seeds.

import splitter { Edge, Goal, Graph }

const count = 1000
const size = 50

fn main() {
  var edges = List<Edge>()
  for a in 0..count * size {
    for b in a + 1..(a / size + 1) * size { edges.push(Edge { a, b, weight: 1000 }) }
  }

  for cluster in 1..count {
    edges.push(Edge { a: cluster * size - 1, b: cluster * size })
  }

  graph = Graph(List.filled(count * size, 1), edges)
  for seed in 0..6 {
    found = splitter.split(graph, Goal { parts: count, seed })
    if not found.is_balanced or found.crossing_weight != count - 1 { panic("a cluster is torn") }
  }
}
