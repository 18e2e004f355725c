// Keeps track of which nodes will become one.

const unnumbered = -1

pub type Rings {
  // The nodes that will become one form a ring, so a node that's still single points to itself.
  pub readonly next: List<Int>,
  // The lowest node of each node's ring.
  pub readonly first_of: ProofOnly<List<Int>>,
}
  claim @first_of.size == @next.size
  claim every node, first in @first_of { 0 <= first <= node and @first_of[first] == first }
  claim are_rings(@next, @first_of)

// A ring leads from its first node to its highest, and then down through all the others.
spec fn are_rings(next: [Int], first_of: [Int]) -> Bool {
  opaque

  next.size == first_of.size
    and (every node in 0..next.size {
      0 <= next[node] < next.size
        and first_of[next[node]] == first_of[node]
        and (node == first_of[node] or next[node] < node)
    })
    and every node in 0..next.size {
      every other in 0..next.size {
        if first_of[other] == first_of[node] and (node == first_of[node] or other < node) {
          other <= next[node]
        }
      }
    }
}

pub fn Rings.new(count: Size) -> Rings {
  claim result.next.size == count
  claim every node in 0..count { result.first_of[node] == node and result.next[node] == node }

  Rings { next: List.filled_by(count, node => node), first_of: proof_only(range_list(0, count)) }
}

pub fn Rings.is_single(self, node: Int) -> Bool { @next[node] == node }

// A single node can join another single one, or the first of a ring of lower nodes.
pub spec fn Rings.can_join(self, first: Int, single: Int) -> Bool {
  0 <= first < @next.size
    and @next.get(single) == single
    and (@next[first] == first or (@first_of[first] == first and @next[first] < single))
}

pub fn Rings.join(edit self, first: Int, single: Int) {
  proved require @can_join(first, single)
  claim @first_of == (old @first_of).with_item_at(max(first, single), min(first, single))
  claim @next == (old @next).with_item_at(first, single).with_item_at(single, (old @next)[first])

  @next.swap(first, single)
  @first_of = proof_only(@first_of.with_item_at(max(first, single), min(first, single)))
}

// The number of each node's ring, and the first node of each ring.
pub data Numbering { number_of: List<Int>, firsts: List<Int> }

// Numbers the rings in the order of their first nodes.
pub fn Rings.number(self) -> Numbering {
  claim result.number_of.size == @next.size
  claim every node, number in result.number_of { result.firsts.get(number) == @first_of[node] }
  claim every number, first in result.firsts { result.number_of.get(first) == number }

  var number_of = List.filled(@next.size, unnumbered), firsts = List<Int>(), ring = List<Int>()
  for first in 0..@next.size {
    invariant every node, number in number_of {
      if @first_of[node] < first {
        firsts.get(number) == @first_of[node]
      } else {
        number == unnumbered
      }
    }

    if number_of[first] != unnumbered { continue }
    @list(first, edit ring)
    spec before = number_of
    for at, node in ring {
      invariant every other, number in number_of {
        number == if ring[..at].has(other) { firsts.size } else { before[other] }
      }

      number_of[node] = firsts.size
    }

    firsts.push(first)
  }

  Numbering { number_of, firsts }
}

// Replaces the list's contents with the nodes of one ring.
pub fn Rings.list(self, first: Int, edit ring: List<Int>) {
  proved require @first_of.get(first) == first
  claim are_members(ring, @first_of, first)

  ring.clear()
  ring.push(first)
  var node = @next[first]
  while node != first {
    invariant 0 <= node < @next.size and @first_of[node] == first
    invariant every member in ring {
      @first_of.get(member) == first and (member == first or member > node)
    }

    invariant every other in 0..@next.size {
      if @first_of[other] == first and (other == first or other > node) { ring.has(other) }
    }

    ring.push(node)
    node = @next[node]
  }
}

// The list has each node that has this label, once, and no others.
pub spec fn are_members(nodes: [Int], labels: [Int], label: Int) -> Bool {
  (every node in nodes { labels.get(node) == label })
    and (every node in 0..labels.size {
      if labels[node] == label { nodes.has(node) }
    })
    and are_distinct(nodes)
}

pub spec fn are_distinct(nodes: [Int]) -> Bool {
  every j in 0..nodes.size {
    every i in 0..j { nodes[i] != nodes[j] }
  }
}
