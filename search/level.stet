// The graph as the search holds it, at one level of detail.

import ../goal { Pin }
import ../graph { Edge, Graph }

// One end's view of an edge.
pub data Link { neighbor: Size, weight: Int }

// Every edge is listed at both of its ends. No link is weightless or leads back to its own node.
pub type Level {
  pub readonly weights: List<Int>,
  // The part that each node is pinned to, if any.
  pub readonly pins: List<Size?>,
  // Node n's links are links[starts[n]..starts[n + 1]].
  pub readonly starts: List<Size>,
  pub readonly links: List<Link>,
}
  claim @pins.size == @weights.size

pub fn Level.of(graph: Graph, pins: [Pin]) -> Level {
  count = graph.node_count()
  var starts = List<Size>.filled(count + 1, 0)
  for edge in graph.edges {
    if not can_cost(edge) { continue }
    starts[edge.a + 1] += 1
    starts[edge.b + 1] += 1
  }

  for node in 0..count { starts[node + 1] += starts[node] }

  var links = List.filled(starts[count], Link { neighbor: 0, weight: 0 }), next = copy starts
  for edge in graph.edges {
    if not can_cost(edge) { continue }
    for (node, neighbor) in [(edge.a, edge.b), (edge.b, edge.a)] {
      links[next[node]] = Link { neighbor, weight: edge.weight }
      next[node] += 1
    }
  }

  var pin_of = List<Size?>.filled(count, none)
  for pin in pins { pin_of[pin.node] = pin.part }
  Level { weights: graph.node_weights, pins: pin_of, starts, links }
}

fn can_cost(edge: Edge) -> Bool { edge.a != edge.b and edge.weight > 0 }

pub fn Level.node_count(self) -> Size { @weights.size }

pub fn Level.links_of(self, node: Int) -> [Link] { @links[@starts[node]..@starts[node + 1]] }

pub fn Level.is_free(self, node: Int) -> Bool { @pins[node] is none }

pub fn Level.with_pins(self, take pins: List<Size?>) -> Level {
  proved require pins.size == @weights.size

  Level { ..self, pins }
}

pub fn Level.crossing_weight(self, part_of: [Int]) -> Int {
  var total = 0
  for node, part in part_of {
    for link in @links_of(node) {
      if part < part_of[link.neighbor] { total += link.weight }
    }
  }

  total
}

// A level that's being built, a node at a time.
pub data Draft {
  weights: List<Int> = [],
  pins: List<Size?> = [],
  starts: List<Size> = [0],
  links: List<Link> = [],
}

// Adds a node, whose links are those that were pushed since the node before it.
pub fn Draft.finish_node(edit self, weight: Int, pin: Size?) {
  @weights.push(weight)
  @pins.push(pin)
  @starts.push(@links.size)
}

pub fn Draft.finish(take self) -> Level {
  proved require @pins.size == @weights.size

  Draft { weights, pins, starts, links } = take self
  Level { weights, pins, starts, links }
}
