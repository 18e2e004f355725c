// Splits and refines a mesh of a million nodes, and splits a star whose hub touches every part.

import splitter { Edge, Goal, Graph }

const side = 1000
const nodes = side * side

fn main() {
  var edges = List<Edge>()
  for node in 0..nodes {
    if node % side > 0 { edges.push(Edge { a: node - 1, b: node }) }
    if node >= side { edges.push(Edge { a: node - side, b: node }) }
  }

  mesh = Graph(List.filled(nodes, 1), edges)
  found = splitter.split(mesh, Goal { parts: 64 })

  // Seven straight lines each way cut 14,000 edges.
  if not found.is_balanced or found.crossing_weight > 15_400 { panic("the mesh is badly split") }

  exact = splitter.refine(mesh, Goal { parts: 64, imbalance: 0 }, found.part_of)
  if exact.part_weights.any(weight => weight != nodes / 64) { panic("the mesh's parts differ") }

  star = Graph(List.filled(nodes, 1), List.filled_by(nodes - 1, leaf => Edge { a: 0, b: leaf + 1 }))
  spread = splitter.split(star, Goal { parts: 1000 })
  if not spread.is_balanced or spread.crossing_weight != nodes - spread.limit {
    panic("the star is badly split")
  }
}
