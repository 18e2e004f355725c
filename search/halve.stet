// Splits a graph into many parts by cutting it in two, and then cutting each half.

import random { Rng }
import ./level { Draft, Level, Link }
import ./multilevel { Quota, divide }
import ./rings { are_distinct, are_members }
import ./proofs/sums { link_pull, link_tie, relabeled, tie }

const left_out = -1

// Returns each node's part. The quotas are all alike, and this leaves meeting them to its caller.
pub fn halve(level: Level, quotas: [Quota], edit rng: Rng) -> List<Int> {
  proved require quotas.size > 0 and level.is_pinned_within(0, quotas.size)
  claim level.is_placed_by(result) and every part in result { 0 <= part < quotas.size }

  // allow(may-not-terminate): each call has about half the parts, or a tenth fewer nodes.
  halve_range(level, 0, quotas.size, quotas[0].limit, edit rng)
}

// Shares the nodes among the parts first..end, which include all the parts that they're pinned to.
fn halve_range(level: Level, first: Int, end: Int, limit: Int, edit rng: Rng) -> List<Int> {
  proved require 0 <= first < end and level.is_pinned_within(first, end)
  claim level.is_placed_by(result) and every part in result { first <= part < end }

  var part_of = List.filled(level.node_count(), first)
  if end - first == 1 or part_of.is_empty() { return part_of }

  middle = (first + end) / 2
  halves = [(first, middle), (middle, end)]
  quotas = halves.map(((from, to)) => side_quota(level.total_weight, to - from, end - first, limit))
  side_pins: List<Size?> = level.pins.map(pin => pin.map(part => Size(Int(part >= middle))))
  side_of = divide(level.with_pins(side_pins), quotas, :numbered, edit rng).part_of

  for side, (from, to) in halves {
    invariant every done, pin in level.pins {
      if pin is some(part) and side_of[done] < side { part_of[done] == part }
    }

    nodes = nodes_on(side, side_of)
    inner = halve_range(only(level, nodes), from, to, limit, edit rng)
    for at, node in nodes {
      invariant every done, pin in level.pins {
        if pin is some(part) and (side_of[done] < side or nodes[..at].has(done)) {
          part_of[done] == part
        }
      }

      part_of[node] = inner[at]
    }
  }

  part_of
}

fn nodes_on(side: Int, side_of: [Int]) -> List<Int> {
  claim are_members(result, side_of, side)

  List.filled_by(side_of.size, node => node).filter(node => side_of[node] == side)
}

// A side may only use its portion of the spare room, so that some is left for each later cut.
fn side_quota(total: Int, side_parts: Int, all_parts: Int, part_limit: Int) -> Quota {
  share = total.mul_div(side_parts, all_parts, :ceiling) else panic("a share is at most the total")
  capacity = Int(min(i128(part_limit) * side_parts, total))
  var cuts = 1
  while 1 << cuts < all_parts { cuts += 1 }
  Quota { share, limit: share + max(0, capacity - share) / cuts }
}

// The graph of just these nodes, numbered by their positions in the list.
fn only(level: Level, nodes: [Int]) -> Level {
  proved require are_distinct(nodes) and every node in nodes { 0 <= node < level.pins.size }
  claim result.pins.size == nodes.size
  claim every at, node in nodes { result.pins[at] == level.pins[node] }

  var numbers = List.filled(level.node_count(), left_out), inner = Draft {}
  for at, node in nodes {
    invariant every other, number in numbers { number == left_out or nodes.get(number) == other }
    invariant every done in 0..at { numbers[nodes[done]] == done }

    numbers[node] = at
  }

  spec edges = relabeled(level.edges, numbers)
  for at, node in nodes {
    invariant inner.lists(edges) and inner.weights.size == at

    spec before = inner
    links = level.links_of(node)
    copy_links(links, numbers, edit inner.links)
    prove every other: Size {
      link_tie(inner.links[before.links.size..], other) == tie(edges, at, other)
    } by {
      sums.links_give_the_pull(links, level.edges, node, numbers, other)

      // No other node has this one's new number, so its pull is the whole tie.
      sums.a_lone_member_gives_the_tie(level.edges, node, numbers, at, other)
    }

    inner.finish_node(level.weights[node], level.pins[node])
  }

  inner.finish(proof_only(edges))
}

// Pushes the links whose neighbors aren't left out, with those neighbors' new numbers.
fn copy_links(links: [Link], numbers: [Int], edit copies: List<Link>) {
  claim (old copies).is_prefix_of(copies)
  claim every other: Size {
    link_tie(copies[old copies.size..], other) == link_pull(links, numbers, other)
  }

  for link in links {
    neighbor = numbers[link.neighbor]
    if neighbor != left_out { copies.push(Link { ..link, neighbor }) }
  }
}
