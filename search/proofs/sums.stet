// The sums that the search's claims are written in, and the facts that relate them. None of it
// runs.
//
// The search adds up the links at one node, while a crossing weight is a sum over the edges. A list
// of labels gives each node a number, which may be its part or the node that it's merged into.

import ../../graph { Edge }
import ../level { Link }
import ./loads { are_unmerged }
import ../rings { are_distinct, are_members }

pub spec fn crossing(edges: [Edge], part_of: [Int]) -> Int {
  opaque

  edges.sum(edge => if part_of.get(edge.a) != part_of.get(edge.b) { edge.weight } else { 0 })
}

// The weight of the edges between two different nodes.
pub spec fn tie(edges: [Edge], node: Int, other: Int) -> Int {
  opaque

  edges.sum(edge => {
    joins = (edge.a == node and edge.b == other) or (edge.b == node and edge.a == other)
    if joins and edge.a != edge.b { edge.weight } else { 0 }
  })
}

// The weight of the edges from a node to the other nodes that have a label.
pub spec fn pull(edges: [Edge], node: Int, labels: [Int], label: Int) -> Int {
  opaque

  edges.sum(edge => {
    joins = (edge.a == node and labels.get(edge.b) == label)
      or (edge.b == node and labels.get(edge.a) == label)
    if joins and edge.a != edge.b { edge.weight } else { 0 }
  })
}

// These two are the same sums, over one node's links.
pub spec fn link_tie(links: [Link], other: Int) -> Int {
  links.sum(link => if link.neighbor == other { link.weight } else { 0 })
}

pub spec fn link_pull(links: [Link], labels: [Int], label: Int) -> Int {
  links.sum(link => if labels.get(link.neighbor) == label { link.weight } else { 0 })
}

// The links tie a node to each other one just as strongly as the edges do.
pub spec fn are_links_of(links: [Link], edges: [Edge], node: Int) -> Bool {
  opaque

  every other: Size { link_tie(links, other) == tie(edges, node, other) }
}

pub proof fn links_give_the_pull(
  links: [Link],
  edges: [Edge],
  node: Int,
  labels: [Int],
  label: Int,
) {
  require are_links_of(links, edges, node), labels.size <= 1 << 56
  decreases labels.size
  claim link_pull(links, labels, label) == pull(edges, node, labels, label)

  if labels.size > 0 {
    last = labels.size - 1
    links_give_the_pull(links, edges, node, labels[..last], label)
    prove link_pull(links, labels, label)
      == link_pull(links, labels[..last], label)
        + if labels[last] == label { link_tie(links, last) } else { 0 }
  }
}

// The same edges, with each end replaced by its label. An end that has none becomes -1.
pub spec fn relabeled(edges: [Edge], labels: [Int]) -> [Edge] {
  opaque

  edges.map(edge => Edge {
    a: labels.get(edge.a) else -1,
    b: labels.get(edge.b) else -1,
    weight: edge.weight,
  })
}

pub proof fn merging_keeps_edges(
  edges: [Edge],
  labels: [Int],
  merged_into: [Int],
  merged_labels: [Int],
) {
  require are_unmerged(labels, merged_into, merged_labels)
  claim crossing(relabeled(edges, merged_into), merged_labels) == crossing(edges, labels)
  claim relabeled(relabeled(edges, merged_into), merged_labels) == relabeled(edges, labels)
}

// The pull on several nodes together.
pub spec fn joint_pull(edges: [Edge], nodes: [Int], labels: [Int], label: Int) -> Int {
  nodes.sum(node => pull(edges, node, labels, label))
}

// A merged node is tied to another as strongly as all its members are pulled there.
pub proof fn members_give_the_tie(
  edges: [Edge],
  members: [Int],
  labels: [Int],
  label: Int,
  other: Int,
) {
  require are_members(members, labels, label), label >= 0, other >= 0, other != label
  claim tie(relabeled(edges, labels), label, other) == joint_pull(edges, members, labels, other)

  joint_pull_by_edges(edges, members, labels, other)
}

pub proof fn a_lone_member_gives_the_tie(
  edges: [Edge],
  node: Int,
  labels: [Int],
  label: Int,
  other: Int,
) {
  require labels.get(node) == label, label >= 0, other >= 0
  require every member in 0..labels.size { labels[member] != label or member == node }
  claim tie(relabeled(edges, labels), label, other) == pull(edges, node, labels, other)
}

spec fn pull_on_any(edges: [Edge], nodes: [Int], labels: [Int], label: Int) -> Int {
  edges.sum(edge => {
    joins = (nodes.has(edge.a) and labels.get(edge.b) == label)
      or (nodes.has(edge.b) and labels.get(edge.a) == label)
    if joins { edge.weight } else { 0 }
  })
}

proof fn joint_pull_by_edges(edges: [Edge], nodes: [Int], labels: [Int], label: Int) {
  require every node in nodes { labels.get(node) != label }
  require are_distinct(nodes)

  decreases nodes.size
  claim joint_pull(edges, nodes, labels, label) == pull_on_any(edges, nodes, labels, label)

  if nodes.last() is some(last) {
    rest = nodes[..nodes.size - 1]
    joint_pull_by_edges(edges, rest, labels, label)
  }
}

// How much the crossing weight falls if a node goes from its part to another.
pub spec fn gain_of(edges: [Edge], part_of: [Int], node: Int, to: Int) -> Int {
  pull(edges, node, part_of, to) - pull(edges, node, part_of, part_of.get(node) else to)
}

pub proof fn a_move_gains(edges: [Edge], part_of: [Int], node: Int, to: Int) {
  require 0 <= node < part_of.size
  claim crossing(edges, part_of.with_item_at(node, to))
    == crossing(edges, part_of) - gain_of(edges, part_of, node, to)
}

// A move takes the node's ties out of one part's pull on its neighbors, and adds them to another's.
pub proof fn a_move_shifts_pull(
  edges: [Edge],
  part_of: [Int],
  node: Int,
  to: Int,
  other: Int,
  part: Int,
) {
  require 0 <= node < part_of.size
  claim pull(edges, other, part_of.with_item_at(node, to), part)
    == pull(edges, other, part_of, part)
      + (if part == to { tie(edges, node, other) } else { 0 })
      - (if part == part_of[node] { tie(edges, node, other) } else { 0 })
}

// The weight of the edges that lead from one of the first nodes to a part with a higher number.
// With all the nodes, that counts each crossing edge once.
pub spec fn rising(edges: [Edge], part_of: [Int], count: Int) -> Int {
  edges.sum(edge => {
    rises = part_of.get(edge.a) is some(a)
      and part_of.get(edge.b) is some(b)
      and ((edge.a < count and a < b) or (edge.b < count and b < a))
    if rises { edge.weight } else { 0 }
  })
}
