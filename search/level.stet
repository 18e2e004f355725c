// The graph as the search holds it, at one level of detail.

import ../goal { Pin }
import ../graph { Edge, Graph }

// One end's view of an edge.
pub data Link { neighbor: Size, weight: Int }

// Every edge is listed at both of its ends. No link is weightless or leads back to its own node.
pub type Level {
  pub readonly weights: List<Int>,
  // The part that each node is pinned to, if any.
  pub readonly pins: List<Size?>,
  // Node n's links are links[starts[n]..starts[n + 1]].
  pub readonly starts: List<Size>,
  pub readonly links: List<Link>,
}
  claim @pins.size == @weights.size

pub fn Level.of(graph: Graph, pins: [Pin]) -> Level {
  proved require every pin in pins { 0 <= pin.node < graph.node_count() and pin.part >= 0 }
  claim result.weights == graph.node_weights
  claim every pin in pins { result.pins[pin.node] is not none }
  claim every node, pin in result.pins {
    if pin is some(part) { pins.has(Pin { node, part }) }
  }

  count = graph.node_count()
  var starts = List<Size>.filled(count + 1, 0)
  for edge in graph.edges {
    if not can_cost(edge) { continue }
    starts[edge.a + 1] += 1
    starts[edge.b + 1] += 1
  }

  for node in 0..count { starts[node + 1] += starts[node] }

  var links = List.filled(starts[count], Link { neighbor: 0, weight: 0 }), next = copy starts
  for edge in graph.edges {
    if not can_cost(edge) { continue }
    for (node, neighbor) in [(edge.a, edge.b), (edge.b, edge.a)] {
      links[next[node]] = Link { neighbor, weight: edge.weight }
      next[node] += 1
    }
  }

  var pin_of = List<Size?>.filled(count, none)
  for at, pin in pins {
    invariant every done in pins[..at] { pin_of[done.node] is not none }
    invariant every node, held in pin_of {
      if held is some(part) { pins.has(Pin { node, part }) }
    }

    pin_of[pin.node] = pin.part
  }

  Level { weights: graph.node_weights, pins: pin_of, starts, links }
}

fn can_cost(edge: Edge) -> Bool { edge.a != edge.b and edge.weight > 0 }

pub fn Level.node_count(self) -> Size { @weights.size }

pub fn Level.links_of(self, node: Int) -> [Link] { @links[@starts[node]..@starts[node + 1]] }

pub fn Level.is_free(self, node: Int) -> Bool { @pins[node] is none }

pub spec fn Level.can_move(self, node: Int) -> Bool {
  0 <= node < @pins.size and @pins[node] is none
}

// Every pin is to one of the parts first..end.
pub spec fn Level.is_pinned_within(self, first: Int, end: Int) -> Bool {
  every pin in @pins {
    if pin is some(part) { first <= part < end }
  }
}

// Every node has a part, which is its pin if it has one.
pub spec fn Level.is_placed_by(self, part_of: [Int]) -> Bool {
  part_of.size == @pins.size and every node, pin in @pins {
    if pin is some(part) { part_of[node] == part }
  }
}

pub fn Level.with_pins(self, take pins: List<Size?>) -> Level {
  proved require pins.size == @weights.size

  Level { ..self, pins }
}

pub fn Level.crossing_weight(self, part_of: [Int]) -> Int {
  var total = 0
  for node, part in part_of {
    for link in @links_of(node) {
      if part < part_of[link.neighbor] { total += link.weight }
    }
  }

  total
}

// A level that's being built, a node at a time.
pub data Draft {
  weights: List<Int> = [],
  pins: List<Size?> = [],
  starts: List<Size> = [0],
  links: List<Link> = [],
}

// Adds a node, whose links are those that were pushed since the node before it.
pub fn Draft.finish_node(edit self, weight: Int, pin: Size?) {
  @weights.push(weight)
  @pins.push(pin)
  @starts.push(@links.size)
}

pub fn Draft.finish(take self) -> Level {
  proved require @pins.size == @weights.size

  Draft { weights, pins, starts, links } = take self
  Level { weights, pins, starts, links }
}
