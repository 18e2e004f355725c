// Makes a smaller graph by merging nodes that belong together.

import random { Rng }
import ./level { Level, Link }

// The order in which nodes choose their partners. A mesh is usually numbered row by row, and that
// order merges it into neat blocks, with fewer edges and straighter borders. A shuffled order gives
// different merges each time.
pub type Order = numbered | shuffled

// Nodes are shuffled within blocks of this many. Shuffling the whole graph would miss the cache at
// every node.
const block_size = 4096

pub data Shrunk {
  level: Level,
  // For each node of the larger graph, the node of this one that it became part of.
  merged_into: List<Size>,
}

// Returns a graph of about half the size, or none if too few nodes can merge to be worth a level.
// Nodes merge only within their group, and free ones only up to max_weight. All the nodes that are
// pinned to one part become one node, so they have to be in one group.
pub fn shrink(
  level: Level,
  group_of: [Int],
  max_weight: Int,
  order: Order,
  edit rng: Rng,
) -> Shrunk? {
  count = level.node_count()
  var merger = Merger {
    level,
    group_of,
    max_weight,
    next: List.filled_by(count, node => node),
    remaining: count,
  }

  merger.merge_pinned()
  merger.pair_neighbors(order, edit rng)
  if merger.remaining * 3 > count * 2 { merger.pair_siblings() }
  if merger.remaining * 10 >= count * 9 { return none }
  merger.contract()
}

// Gives each node of the larger graph the part of the node that it was merged into.
pub fn Shrunk.unmerge_parts(self, part_of: [Int]) -> List<Int> {
  @merged_into.map(merged => part_of[merged])
}

// The reverse of unmerge_parts, for a graph that was shrunk with its parts as the groups.
pub fn Shrunk.merge_parts(self, part_of: [Int]) -> List<Int> {
  var merged_parts = List.filled(@level.node_count(), 0)
  for node, merged in @merged_into { merged_parts[merged] = part_of[node] }
  merged_parts
}

// Makes one step of two, where the second shrank this one's graph.
pub fn Shrunk.continue_to(edit self, take smaller: Shrunk) {
  for edit merged in @merged_into { merged = smaller.merged_into[merged] }
  @level = take smaller.level
}

type Merger {
  level: read Level,
  group_of: [Int],
  max_weight: Int,
  // The nodes that will become one form a ring, so a node that's still single points to itself.
  next: List<Int>,
  // The number of rings.
  remaining: Int,
}

fn Merger.is_single(self, node: Int) -> Bool { @next[node] == node and @level.is_free(node) }

fn Merger.can_pair(self, node: Int, other: Int) -> Bool {
  @is_single(other)
    and @group_of[node] == @group_of[other]
    and @level.weights[node] + @level.weights[other] <= @max_weight
}

// Joins two different rings.
fn Merger.join(edit self, node: Int, other: Int) {
  @next.swap(node, other)
  @remaining -= 1
}

fn Merger.merge_pinned(edit self) {
  var firsts = Map<Int, Int>()
  for node in 0..@level.node_count() {
    part = @level.pins[node] else continue
    first = firsts.get_or_insert(part, node)
    if first != node { @join(first, node) }
  }
}

fn Merger.pair_neighbors(edit self, order: Order, edit rng: Rng) {
  count = @level.node_count()
  for start in 0..count by block_size {
    var block = List.filled_by(min(block_size, count - start), offset => start + offset)
    if order is :shuffled { rng.shuffle(edit block) }
    for node in block {
      if @is_single(node) and @closest_single(node) is some(other) { @join(node, other) }
    }
  }
}

// Prefers a heavy edge, which then can't be cut, and a light neighbor, which keeps weights even.
fn Merger.closest_single(self, node: Int) -> Int? {
  var closest: Int? = none, best = 0.0
  for link in @level.links_of(node) {
    if not @can_pair(node, link.neighbor) { continue }
    closeness = F64(link.weight) * F64(link.weight) / (F64(@level.weights[link.neighbor]) + 1.0)
    if closeness > best { (closest, best) = (link.neighbor, closeness) }
  }

  closest
}

// Pairs nodes whose heaviest edges lead to the same neighbor, or that have no edges. Without this,
// a star would lose only one node at each level.
fn Merger.pair_siblings(edit self) {
  var waiting = Map<(Int, Size?), Int>()
  for node in 0..@level.node_count() {
    if not @is_single(node) { continue }
    family = (@group_of[node], @level.links_of(node).max_by(link => link.weight)?.neighbor)
    if waiting.get(family) is some(other) and @can_pair(node, other) {
      @join(node, other)
    } else {
      waiting[family] = node
    }
  }
}

fn Merger.each_in_ring(self, first: Int, visit: fn(Int)) {
  var node = first
  loop {
    visit(node)
    node = @next[node]
    if node == first { return }
  }
}

// Builds the graph that has a node for each ring, in the order of their first nodes.
fn Merger.contract(self) -> Shrunk {
  unnumbered = @remaining
  var merged_into = List<Size>.filled(@level.node_count(), unnumbered), firsts = List<Int>()
  for first in 0..merged_into.size {
    if merged_into[first] != unnumbered { continue }
    @each_in_ring(first, node => { merged_into[node] = firsts.size })
    firsts.push(first)
  }

  // Where the latest link to each merged node is, so that parallel links can be added to it.
  var latest = List.filled(firsts.size, -1), small = Level {}
  for merged, first in firsts {
    start = small.links.size
    var weight = 0
    @each_in_ring(first, node => {
      weight += @level.weights[node]
      for link in @level.links_of(node) {
        neighbor = merged_into[link.neighbor]
        if neighbor == merged { continue }
        if latest[neighbor] >= start {
          small.links[latest[neighbor]].weight += link.weight
        } else {
          latest[neighbor] = small.links.size
          small.links.push(Link { neighbor, weight: link.weight })
        }
      }
    })

    small.finish_node(weight, @level.pins[first])
  }

  Shrunk { level: small, merged_into }
}
