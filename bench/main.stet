// Times the package on large graphs of several shapes. Its argument is the number of nodes.

import random { Rng }
import splitter { Edge, Goal, Graph, Pin }

fn main() -> u8 {
  [arg] = Env.args() else return usage()
  nodes = arg.to_int() else return usage()
  if nodes < 1000 { return usage() }

  var rng = random.new(1)
  square = mesh(nodes.isqrt(), nodes.isqrt(), 1)
  count = square.node_count()
  run("square", square, Goal { parts: 2 })
  run("square", square, Goal { parts: 64 })
  run("square", square, Goal { parts: count / 100 })
  run("square, exact", square, Goal { parts: 64, imbalance: 0 })
  run("square, shuffled", shuffled(square, edit rng), Goal { parts: 64 })

  pins = List.filled_by(count / 100, at => Pin { node: at * 100, part: rng.below(64) })
  run("square, pinned", square, Goal { parts: 64, pins })

  lumpy = Graph(List.filled_by(count, _ => 100 + rng.below(100)), square.edges)
  run("lumpy, exact", lumpy, Goal { parts: 64, imbalance: 0 })
  run("lumpy", lumpy, Goal { parts: count / 10 })

  side = F64(nodes).cbrt().round().to_int() else panic("a root is smaller than its number")
  run("cube", mesh(side, side, side), Goal { parts: 64 })
  run("social", social(nodes, edit rng), Goal { parts: 64 })

  spokes = List.filled_by(nodes - 1, leaf => Edge { a: 0, b: leaf + 1 })
  run("star", Graph(List.filled(nodes, 1), spokes), Goal { parts: 1000 })
  run("no edges", Graph(List.filled(nodes, 1), []), Goal { parts: 64 })
  0
}

fn usage() -> u8 {
  Log.line("usage: bench NODES, where NODES is at least 1000")
  2
}

fn run(name: Str, graph: Graph, goal: Goal) {
  start = Clock.monotonic()
  found = splitter.split(graph, goal)
  took = (Clock.monotonic() - start).ms()
  verdict = if found.is_balanced { "balanced" } else { "NOT balanced" }
  Console.print(
    "{name}, {goal.parts} parts: {found.crossing_weight} crossing, {verdict}, {took} ms"
  )
}

fn mesh(width: Int, height: Int, depth: Int) -> Graph {
  layer = width * height
  var edges = List<Edge>()
  for node in 0..layer * depth {
    if node % width > 0 { edges.push(Edge { a: node - 1, b: node }) }
    if node % layer >= width { edges.push(Edge { a: node - width, b: node }) }
    if node >= layer { edges.push(Edge { a: node - layer, b: node }) }
  }

  Graph(List.filled(layer * depth, 1), edges)
}

// The same graph, with no help from the order of its nodes or edges. Its nodes have to weigh the
// same.
fn shuffled(graph: Graph, edit rng: Rng) -> Graph {
  var names = List.filled_by(graph.node_count(), node => node)
  rng.shuffle(edit names)
  var edges = graph.edges.map(edge => Edge { ..edge, a: names[edge.a], b: names[edge.b] })
  rng.shuffle(edit edges)
  Graph(graph.node_weights, edges)
}

// Each node links to three earlier ones, and favors those that have many links, so hubs form.
fn social(nodes: Int, edit rng: Rng) -> Graph {
  var edges: List<Edge> = [Edge { a: 0, b: 1 }]
  for node in 2..nodes {
    earlier = edges.size
    for _ in 0..3 {
      edge = edges[rng.below(earlier)]
      edges.push(Edge { a: if rng.chance(0.5) { edge.a } else { edge.b }, b: node })
    }
  }

  Graph(List.filled(nodes, 1), edges)
}
