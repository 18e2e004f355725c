// Splits a million-node mesh that has uneven weights and 10,000 pins, and refines it before and
// after a change of load. Every result is recounted here.

import random
import splitter { Edge, Goal, Graph, Pin, Split }
import ./support/shapes { blocks, grid }

const side = 1000
const nodes = side * side

fn main() {
  var rng = random.new(1)
  edges = grid(side, side).edges.map(edge => Edge { ..edge, weight: rng.below(100) })

  // The pins agree with a split into 8 by 8 squares, whose numbers are in no helpful order.
  squares = blocks(side, 8).map(block => block * 27 % 64)
  pins = List.filled_by(10_000, _ => {
    node = rng.below(nodes)
    Pin { node, part: squares[node] }
  })

  mesh = Graph(List.filled_by(nodes, _ => rng.below(1 << 40)), edges)
  goal = Goal { parts: 64, pins }
  found = splitter.split(mesh, goal)
  recount(mesh, goal, found)
  straight = splitter.measure(mesh, goal, squares).crossing_weight
  if found.crossing_weight > straight {
    panic("following the light edges should beat straight cuts")
  }

  refined = splitter.refine(mesh, Goal { ..goal, seed: 1 }, found.part_of)
  recount(mesh, goal, refined)
  if refined.crossing_weight > found.crossing_weight {
    panic("refining raised the crossing weight")
  }

  // The top quarter gets a fifth heavier.
  loaded = Graph(
    List.filled_by(nodes, node => {
      mesh.node_weights[node] * if node < nodes / 4 { 6 } else { 5 }
    }),
    edges,
  )

  adjusted = splitter.refine(loaded, goal, refined.part_of)
  recount(loaded, goal, adjusted)
  if adjusted.crossing_weight * 10 > straight * 11 {
    panic("refining for the new load cut too much")
  }
}

fn recount(graph: Graph, goal: Goal, split: Split) {
  part_of = split.part_of
  if part_of.size != nodes { panic("there isn't one part for each node") }
  if goal.pins.any(pin => part_of[pin.node] != pin.part) { panic("a pinned node moved") }

  var weights = List.filled(goal.parts, 0)
  for node, part in part_of { weights[part] += graph.node_weights[node] }
  if weights != split.part_weights { panic("the parts' weights are wrong") }

  limit = graph.total_weight.ceil_div(goal.parts) * 103 / 100
  if not split.is_balanced or weights.any(weight => weight > limit) { panic("a part is too heavy") }

  crossing = graph.edges.filter(edge => part_of[edge.a] != part_of[edge.b]).sum(edge => edge.weight)
  if crossing != split.crossing_weight { panic("the crossing weight is wrong") }
}
