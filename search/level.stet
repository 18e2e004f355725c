// The graph as the search holds it, at one level of detail.

part proofs/level

import ../goal { Pin }
import ../graph { Edge, Graph }
import ./proofs/sums { are_links_of, crossing, link_pull, link_tie, rising }

// A graph of up to this many nodes and links takes only milliseconds, so it gets several tries.
pub const small_graph_size = 50_000

// Among uneven nodes, the border search needs room in each part for this many average ones.
const nodes_of_slack = 2

// One end's view of an edge.
pub data Link { neighbor: Size, weight: Int }

// Every edge is listed at both of its ends, and a node has one link to each neighbor, however many
// edges join them. No link is weightless or leads back to its own node.
pub type Level {
  pub readonly weights: List<Int>,
  pub readonly total_weight: Int,
  // The part that each node is pinned to, if any.
  pub readonly pins: List<Size?>,
  // Node n's links are links[starts[n]..starts[n + 1]].
  pub readonly starts: List<Size>,
  pub readonly links: List<Link>,
  // The caller's edges, with their ends numbered as they are at this level.
  pub readonly edges: ProofOnly<List<Edge>>,
}
  claim @pins.size == @weights.size and @starts.size == @weights.size + 1
  claim every weight in @weights { weight >= 0 }
  claim @total_weight == @weights.sum()
  claim lists_edges(@starts, @links, @edges)

// Each node's links agree with the edges.
pub spec fn lists_edges(starts: [Size], links: [Link], edges: [Edge]) -> Bool {
  opaque

  every node in 0..starts.size - 1 {
    starts[node] <= starts[node + 1] <= links.size
      and are_links_of(links[starts[node]..starts[node + 1]], edges, node)
  }
}

pub fn Level.of(graph: Graph, pins: [Pin]) -> Level {
  proved require every pin in pins { 0 <= pin.node < graph.node_count() and pin.part >= 0 }
  claim result.weights == graph.node_weights and result.edges == graph.edges
  claim every pin in pins { result.pins[pin.node] is not none }
  claim every node, pin in result.pins {
    if pin is some(part) { pins.has(Pin { node, part }) }
  }

  starts = link_starts(graph)
  links = list_links(graph, starts)
  var pin_of = List<Size?>.filled(graph.node_count(), none)
  for pin in pins { pin_of[pin.node] = pin.part }

  listed = Level {
    weights: graph.node_weights,
    total_weight: graph.total_weight,
    pins: pin_of,
    starts,
    links,
    edges: proof_only(graph.edges),
  }

  if listed.is_added_up() { listed } else { listed.added_up() }
}

// Most graphs are, and finding that out is much faster than copying their links.
fn Level.is_added_up(self) -> Bool {
  var last_seen_from = List.filled(@node_count(), -1)
  for node in 0..@node_count() {
    for link in @links_of(node) {
      if link.weight == 0 or last_seen_from[link.neighbor] == node { return false }
      last_seen_from[link.neighbor] = node
    }
  }

  true
}

// The search judges a neighbor by a single link, so it must never see an edge's weight in pieces.
fn Level.added_up(self) -> Level {
  claim result.weights == @weights and result.pins == @pins and result.edges == @edges

  var draft = Draft {}, totals = List.filled(@node_count(), 0)
  for node, weight in @weights {
    add_up(@links_of(node), edit totals, edit draft.links)
    draft.finish_node(weight, @pins[node])
  }

  draft.finish(@edges)
}

// Pushes one link for each of a node's neighbors, in the place of its first and with the weight of
// them all, unless that's 0. totals is scratch space, with a 0 for each node.
fn add_up(links: [Link], edit totals: List<Int>, edit added: List<Link>) {
  proved require every total in totals { total == 0 }
  claim every total in totals { total == 0 }
  claim (old added).is_prefix_of(added)
  claim every other: Size {
    link_tie(added[old added.size..], other) == link_tie(links, other)
  }

  for at, link in links {
    invariant every other: Size { (totals.get(other) else 0) == link_tie(links[..at], other) }

    totals[link.neighbor] += link.weight
  }

  for at, link in links {
    invariant every other: Size {
      link_tie(added[old added.size..], other) + (totals.get(other) else 0)
        == link_tie(links, other)
    }

    invariant every other, total in totals {
      total == 0 or any later in links[at..] { later.neighbor == other }
    }

    weight = replace(edit totals[link.neighbor], 0)
    if weight != 0 { added.push(Link { ..link, weight }) }
  }
}

// Counts each node's links, to find where they'll start.
fn link_starts(graph: Graph) -> List<Size> {
  claim result.size == graph.node_count() + 1 and leaves_room(result, graph.edges)

  count = graph.node_count()
  var starts = List<Size>.filled(count + 1, 0)
  for edge in graph.edges {
    if not can_cross(edge) { continue }
    starts[edge.a + 1] += 1
    starts[edge.b + 1] += 1
  }

  for node in 0..count {
    // The degrees before this node have become running totals.
    invariant every done in 0..node { starts[done + 1] == starts[done] + degree(graph.edges, done) }
    invariant every later in node..count { starts[later + 1] == degree(graph.edges, later) }

    starts[node + 1] += starts[node]
  }

  starts
}

fn list_links(graph: Graph, starts: [Size]) -> List<Link> {
  proved require starts.size == graph.node_count() + 1 and leaves_room(starts, graph.edges)
  claim lists_edges(starts, result, graph.edges)

  count = graph.node_count()
  proof starts_rise(starts, graph.edges)
  var links = List.filled(starts[count], Link { neighbor: 0, weight: 0 }), next = copy starts
  for at, edge in graph.edges {
    invariant every node in 0..count {
      next[node] == starts[node] + degree(graph.edges[..at], node)
    }

    invariant every node in 0..count {
      are_links_of(links[starts[node]..next[node]], graph.edges[..at], node)
    }

    spec links_before = links
    spec ends = next
    if can_cross(edge) {
      links[next[edge.a]] = Link { neighbor: edge.b, weight: edge.weight }
      links[next[edge.b]] = Link { neighbor: edge.a, weight: edge.weight }
      next[edge.a] += 1
      next[edge.b] += 1
    }

    prove every node in 0..count { starts[node] <= next[node] <= starts[node + 1] }
    prove every node in 0..count {
      are_links_of(links[starts[node]..next[node]], graph.edges[..at + 1], node)
    } by {
      one_more_edge(links_before[starts[node]..ends[node]], graph.edges, at, node)
    }
  }

  links
}

// A weightless edge counts, since it may hold the place of a later one between the same nodes.
fn can_cross(edge: Edge) -> Bool { edge.a != edge.b }

pub fn Level.node_count(self) -> Size { @weights.size }

pub fn Level.average_weight(self, rounding: Round) -> Int {
  @total_weight.mul_div(1, @node_count(), rounding) else panic("there's a node")
}

// The limit that gives the border search the room that it needs, for a part with this share.
pub fn Level.limit_with_slack(self, share: Int) -> Int {
  Int(min(share + nodes_of_slack * i128(@average_weight(:ceiling)), @total_weight))
}

// What it costs to go over the level once.
pub fn Level.size(self) -> Int { @node_count() + @links.size }

pub fn Level.is_small(self) -> Bool { @size() <= small_graph_size }

pub fn Level.links_of(self, node: Int) -> [Link] {
  claim are_links_of(result, @edges, node)

  @links[@starts[node]..@starts[node + 1]]
}

// The total weight of a node's edges.
pub fn Level.edge_weight_of(self, node: Int) -> Int { @links_of(node).sum(link => link.weight) }

pub fn Level.is_free(self, node: Int) -> Bool { @pins[node] is none }

pub spec fn Level.can_move(self, node: Int) -> Bool {
  0 <= node < @pins.size and @pins[node] is none
}

// Every pin is to one of the parts first..end.
pub spec fn Level.is_pinned_within(self, first: Int, end: Int) -> Bool {
  every pin in @pins {
    if pin is some(part) { first <= part < end }
  }
}

// Every node has a part, which is its pin if it has one.
pub spec fn Level.is_placed_by(self, part_of: [Int]) -> Bool {
  part_of.size == @pins.size and every node, pin in @pins {
    if pin is some(part) { part_of[node] == part }
  }
}

pub fn Level.with_pins(self, take pins: List<Size?>) -> Level {
  proved require pins.size == @weights.size

  Level { ..self, pins }
}

// No edge leads out of the level, as some do from one side of a graph that's been halved.
pub spec fn Level.is_whole(self) -> Bool {
  every edge in @edges { 0 <= edge.a < @weights.size and 0 <= edge.b < @weights.size }
}

pub fn Level.crossing_weight(self, part_of: [Int]) -> Int {
  claim if @is_whole() and part_of.size == @weights.size { result == crossing(@edges, part_of) }

  var total = 0
  for node, part in part_of {
    invariant total == rising(@edges, part_of, node)

    links = @links_of(node)
    spec higher = part_of.map(other => Int(part < other))
    spec before = total
    for at, link in links {
      invariant total == before + link_pull(links[..at], higher, 1)

      if part < part_of[link.neighbor] { total += link.weight }
    }

    proof sums.links_give_the_pull(links, @edges, node, higher, 1)
  }

  total
}

// A level that's being built, a node at a time.
pub data Draft {
  weights: List<Int> = [],
  pins: List<Size?> = [],
  starts: List<Size> = [0],
  links: List<Link> = [],
}

// The nodes so far have all their links, and no more have been pushed.
pub spec fn Draft.lists(self, edges: [Edge]) -> Bool {
  @pins.size == @weights.size
    and @starts.size == @weights.size + 1
    and @starts.last() == @links.size
    and lists_edges(@starts, @links, edges)
    and every weight in @weights { weight >= 0 }
}

// Adds a node, whose links are those that were pushed since the node before it.
pub fn Draft.finish_node(edit self, weight: Int, pin: Size?) {
  @weights.push(weight)
  @pins.push(pin)
  @starts.push(@links.size)
}

pub fn Draft.finish(take self, edges: ProofOnly<List<Edge>>) -> Level {
  proved require @lists(edges)

  Draft { weights, pins, starts, links } = take self
  total_weight = weights.sum()
  Level { weights, total_weight, pins, starts, links, edges }
}
