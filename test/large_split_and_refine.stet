// Splits and refines a mesh of a million nodes, and splits a star whose hub touches every part.
// It also refines a smaller mesh from a random split, and tries the calls that search twice.

import random
import splitter { Goal, Graph }
import ./support/shapes { grid, star }

const side = 1000
const nodes = side * side

fn main() {
  mesh = grid(side, side)
  found = splitter.split(mesh, Goal { parts: 64 })

  // Seven straight lines each way cut 14,000 edges.
  if not found.is_balanced or found.crossing_weight > 15_400 { panic("the mesh is badly split") }

  exact = splitter.refine(mesh, Goal { parts: 64, imbalance: 0 }, found.part_of)
  if exact.part_weights.any(weight => weight != nodes / 64) { panic("the mesh's parts differ") }

  roomy = splitter.split(mesh, Goal { parts: 64, imbalance: 0.2 })
  if not roomy.is_balanced or roomy.crossing_weight >= found.crossing_weight {
    panic("the extra room isn't used")
  }

  // Alternate columns cut 999,000, and a straight line cuts 1,000.
  uneven = Graph(List.filled_by(nodes, node => 1000 + 37 * node % 100), mesh.edges)
  columns = List.filled_by(nodes, node => node % 2)
  mended = splitter.refine(uneven, Goal { parts: 2, imbalance: 0 }, columns)
  if not mended.is_balanced or mended.crossing_weight > 10_000 { panic("refining is stuck") }

  // Every edge is cut, and every part is full.
  dealt = List.filled_by(nodes, node => node % 40_000)
  unjammed = splitter.refine(mesh, Goal { parts: 40_000 }, dealt)
  if not unjammed.is_balanced or unjammed.crossing_weight > 700_000 { panic("full parts jam") }

  spread = splitter.split(star(nodes - 1), Goal { parts: 1000 })
  if not spread.is_balanced or spread.crossing_weight != nodes - spread.limit {
    panic("the star is badly split")
  }

  // Straight lines cut 1,800. Refining cuts about 3,000, and would cut about 8,000 without
  // `polish`.
  var rng = random.new(1)
  scattered = List.filled_by(300 * 300, _ => rng.below(16))
  gathered = splitter.refine(grid(300, 300), Goal { parts: 16 }, scattered)
  if not gathered.is_balanced or gathered.crossing_weight > 3600 {
    panic("the random split is badly refined")
  }
}
