// Makes a smaller graph by merging nodes that belong together.

part proofs/shrink

import random { Rng }
import ../report { weight_in }
import ./level { Draft, Level, Link, one_more_node }
import ./proofs/loads { are_merged_weights, are_unmerged }
import ./rings { Numbering, Rings }
import ./proofs/sums { crossing, joint_pull, link_pull, link_tie, pull, relabeled, tie }

// The order in which nodes choose their partners. A mesh is usually numbered row by row, and that
// order merges it into neat blocks, with fewer edges and straighter borders. A shuffled order gives
// different merges each time.
pub type Order = numbered | shuffled

// Nodes are shuffled within blocks of this many. Shuffling the whole graph would miss the cache at
// every node.
const block_size = 4096

pub data Shrunk {
  level: Level,
  // For each node of the larger graph, the node of this one that it became part of.
  merged_into: List<Int>,
}

// Every node became part of one that has the same pin, and every node here came from some. Its
// edges and its weight went with it.
pub spec fn Shrunk.comes_from(self, larger: Level) -> Bool {
  @merged_into.size == larger.weights.size
    and (every node, merged in @merged_into {
      0 <= merged < @level.weights.size and @level.pins[merged] == larger.pins[node]
    })
    and (every merged in 0..@level.weights.size { @merged_into.has(merged) })
    and @level.edges == relabeled(larger.edges, @merged_into)
    and are_merged_weights(@level.weights, larger.weights, @merged_into)
}

// Nodes that have the same label are in the same group.
pub spec fn stays_within(labels: [Int], group_of: [Int]) -> Bool {
  labels.size == group_of.size and every node in 0..labels.size {
    every other in 0..labels.size {
      if labels[node] == labels[other] { group_of[node] == group_of[other] }
    }
  }
}

// Returns a graph of about half the size, or none if too few nodes can merge to be worth a level.
// Nodes merge only within their group, and free ones only up to max_weight. A group's nodes that
// are pinned to one part all become one node.
pub fn shrink(
  level: Level,
  group_of: [Int],
  max_weight: Int,
  order: Order,
  edit rng: Rng,
) -> Shrunk? {
  proved require group_of.size == level.node_count()
  claim if result is some(shrunk) {
    shrunk.comes_from(level) and stays_within(shrunk.merged_into, group_of)
  }

  count = level.node_count()
  var merger = Merger(level, group_of)
  merger.merge_alike(node => not level.is_free(node))
  merger.pair_neighbors(max_weight, order, edit rng)
  if merger.remaining * 3 > count * 2 { merger.pair_siblings(max_weight) }
  if merger.remaining * 10 >= count * 9 { return none }
  merger.contract()
}

// Makes one node of each group, except that its pinned nodes stay apart from its free ones.
pub fn merge_groups(level: Level, group_of: [Int]) -> Shrunk {
  proved require group_of.size == level.node_count()
  claim result.comes_from(level)

  var merger = Merger(level, group_of)
  merger.merge_alike(_ => true)
  merger.contract()
}

// Gives each node of the larger graph the part of the node that it was merged into.
pub fn Shrunk.unmerge_parts(self, part_of: [Int]) -> List<Int> {
  @merged_into.map(merged => part_of[merged])
}

// The reverse of unmerge_parts, for a graph that was shrunk with its parts as the groups.
pub fn Shrunk.merge_parts(self, part_of: [Int]) -> List<Int> {
  proved require stays_within(@merged_into, part_of)
  claim result.size == @level.weights.size and are_unmerged(part_of, @merged_into, result)

  var merged_parts = List.filled(@level.node_count(), 0)
  for node, merged in @merged_into { merged_parts[merged] = part_of[node] }
  merged_parts
}

// Makes one step of two, where the second shrank this one's graph.
pub fn Shrunk.continue_to(edit self, take smaller: Shrunk) {
  proved require smaller.comes_from(@level)
  claim are_unmerged(@merged_into, old @merged_into, old smaller.merged_into)
  claim every larger: Level {
    if (old self).comes_from(larger) { @comes_from(larger) }
  } by {
    two_steps_make_one(larger, old self, old smaller, self)
  }

  for edit merged in @merged_into { merged = smaller.merged_into[merged] }
  @level = take smaller.level
}

type Merger {
  level: read Level,
  group_of: [Int],
  rings: Rings,
  // The number of rings.
  remaining: Int,
}
  claim @rings.next.size == @level.weights.size and @group_of.size == @level.weights.size
  claim every node, first in @rings.first_of {
    @level.pins[node] == @level.pins[first] and @group_of[node] == @group_of[first]
  }

// Every node starts in a ring of its own.
fn Merger.new(level: Level, group_of: [Int]) -> Merger {
  proved require group_of.size == level.node_count()

  Merger { level, group_of, rings: Rings(level.node_count()), remaining: level.node_count() }
}

fn Merger.is_single(self, node: Int) -> Bool { @rings.is_single(node) and @level.is_free(node) }

fn Merger.can_pair(self, node: Int, other: Int, max_weight: Int) -> Bool {
  @is_single(other)
    and @group_of[node] == @group_of[other]
    and @level.weights[node] + @level.weights[other] <= max_weight
}

// Joins two different rings.
fn Merger.join(edit self, node: Int, other: Int) {
  proved require @rings.can_join(node, other)
  proved require @level.pins[node] == @level.pins[other] and @group_of[node] == @group_of[other]

  @rings.join(node, other)
  @remaining -= 1
}

// Joins the included nodes that have the same group and the same pin, or no pin.
fn Merger.merge_alike(edit self, is_included: fn(Int) -> Bool) {
  proved require every node in 0..@group_of.size {
    @rings.next[node] == node and @rings.first_of[node] == node
  }

  var firsts = Map<(Int, Size?), Int>()
  for node in 0..@level.node_count() {
    invariant every later in node..@group_of.size {
      @rings.next[later] == later and @rings.first_of[later] == later
    }

    invariant every key, first in firsts {
      0 <= first < node
        and @group_of[first] == key.0
        and @level.pins[first] == key.1
        and @rings.first_of[first] == first
        and @rings.next[first] < node
    }

    if not is_included(node) { continue }
    first = firsts.get_or_insert((@group_of[node], @level.pins[node]), node)
    if first != node { @join(first, node) }
  }
}

fn Merger.pair_neighbors(edit self, max_weight: Int, order: Order, edit rng: Rng) {
  count = @level.node_count()
  for start in 0..count by block_size {
    var block = List.filled_by(min(block_size, count - start), offset => start + offset)
    if order is :shuffled { rng.shuffle(edit block) }
    for node in block {
      if @is_single(node) and @closest_single(node, max_weight) is some(other) {
        @join(node, other)
      }
    }
  }
}

// Prefers a heavy edge, which then can't be cut, and a light neighbor, which keeps weights even.
// An edge of under half the node's heaviest won't do, even if the closer neighbors are all taken.
// That's where a border belongs, and no smaller graph could put one there.
fn Merger.closest_single(self, node: Int, max_weight: Int) -> Int? {
  heaviest = try @heaviest_link(node)
  var closest: Int? = none, best = 0.0
  for link in @level.links_of(node) {
    if link.weight < heaviest.weight / 2 or not @can_pair(node, link.neighbor, max_weight) {
      continue
    }

    closeness = F64(link.weight) * F64(link.weight) / (F64(@level.weights[link.neighbor]) + 1.0)
    if closeness > best { (closest, best) = (link.neighbor, closeness) }
  }

  closest
}

fn Merger.heaviest_link(self, node: Int) -> Link? {
  @level.links_of(node).max_by(link => link.weight)
}

// Pairs nodes whose heaviest edges lead to the same neighbor, or that have no edges. Without this,
// a star would lose only one node at each level.
fn Merger.pair_siblings(edit self, max_weight: Int) {
  var waiting = Map<(Int, Size?), Int>()
  for node in 0..@level.node_count() {
    if not @is_single(node) { continue }
    family = (@group_of[node], @heaviest_link(node)?.neighbor)
    if waiting.get(family) is some(other) and @can_pair(node, other, max_weight) {
      @join(node, other)
    } else {
      waiting[family] = node
    }
  }
}

// Builds the graph that has a node for each ring, in the order of their first nodes.
fn Merger.contract(self) -> Shrunk {
  claim result.comes_from(@level) and stays_within(result.merged_into, @group_of)

  Numbering { number_of: merged_into, firsts } = @rings.number()
  spec edges = relabeled(@level.edges, merged_into)
  var latest = List.filled(firsts.size, -1), small = Draft {}, ring = List<Int>()
  for merged, first in firsts {
    invariant are_merged_weights(small.weights, @level.weights, merged_into)
    invariant small.lists(edges)
      and small.weights.size == merged
      and are_places(latest, small.links)

    spec before = small
    start = small.links.size
    @rings.list(first, edit ring)
    for at, node in ring {
      invariant every other: Size {
        link_tie(small.links[start..], other)
          == if other == merged {
            0
          } else {
            joint_pull(@level.edges, ring[..at], merged_into, other)
          }
      }

      links = @level.links_of(node)
      merge_links(links, merged_into, merged, start, edit small.links, edit latest)
      prove every other: Size {
        link_pull(links, merged_into, other) == pull(@level.edges, node, merged_into, other)
      } by {
        sums.links_give_the_pull(links, @level.edges, node, merged_into, other)
      }
    }

    prove every other: Size {
      link_tie(small.links[start..], other) == tie(edges, merged, other)
    } by {
      if other != merged {
        sums.members_give_the_tie(@level.edges, ring, merged_into, merged, other)
      }
    }

    proof loads.members_give_the_weight(@level.weights, ring, merged_into, merged)
    small.finish_node(ring.sum(node => @level.weights[node]), @level.pins[first])
    proof one_more_node(before, small, edges)
  }

  Shrunk { level: small.finish(proof_only(edges)), merged_into }
}

// Adds a member's links to those of the merged node, which are small_links[start..]. latest says
// where the latest link to each merged node is, so that parallel links can be added to it.
fn merge_links(
  links: [Link],
  merged_into: [Int],
  merged: Int,
  start: Size,
  edit small_links: List<Link>,
  edit latest: List<Int>,
) {
  proved require start <= small_links.size and are_places(latest, small_links)
  claim (old small_links)[..start].is_prefix_of(small_links) and are_places(latest, small_links)
  claim every other: Size {
    link_tie(small_links[start..], other)
      == link_tie((old small_links)[start..], other)
        + if other == merged { 0 } else { link_pull(links, merged_into, other) }
  }

  for at, link in links {
    invariant (old small_links)[..start].is_prefix_of(small_links)
      and are_places(latest, small_links)
    invariant every other: Size {
      link_tie(small_links[start..], other)
        == link_tie((old small_links)[start..], other)
          + if other == merged { 0 } else { link_pull(links[..at], merged_into, other) }
    }

    neighbor = merged_into[link.neighbor]
    if neighbor == merged { continue }
    if latest[neighbor] >= start {
      small_links[latest[neighbor]].weight += link.weight
    } else {
      latest[neighbor] = small_links.size
      small_links.push(Link { neighbor, weight: link.weight })
    }
  }
}

spec fn are_places(latest: [Int], links: [Link]) -> Bool {
  every neighbor, at in latest {
    at < 0 or (at < links.size and links[at].neighbor == neighbor)
  }
}
