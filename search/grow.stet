// Makes a first, rough split by growing all the parts at once.

import random { Rng }
import ./level { Level, Link }
import ./roomiest { Roomiest }

const unplaced = -1

// The part with the most room takes the node that's most closely tied to it, until none is left.
// A part starts from its pinned nodes, and jumps to a random node when it has no neighbor to take.
pub fn grow_parts(level: Level, limits: [Int], edit rng: Rng) -> List<Int> {
  proved require level.is_pinned_within(0, limits.size)
  claim level.is_placed_by(result) and every part in result { 0 <= part < limits.size }

  count = level.node_count()
  var growth = Growth {
    part_of: List.filled(count, unplaced),
    rooms: limits,
    roomiest: Roomiest(limits),
    frontiers: List.filled_by(limits.size, _ => Heap<Entry>()),
    edge_totals: List.filled_by(count, node => level.edge_weight_of(node)),
  }

  for node, pin in level.pins {
    invariant every done in 0..node {
      if level.pins[done] is some(held) { growth.part_of[done] == held }
    }

    if pin is some(part) { growth.place(level, node, part) }
  }

  var jumps = List.filled_by(count, node => node)
  rng.shuffle(edit jumps)
  for at, jump in jumps {
    invariant growth.part_of.size == count
      and growth.rooms.size == limits.size
      and every held in growth.part_of { unplaced <= held < limits.size }
    invariant every done in jumps[..at] { growth.part_of[done] != unplaced }

    while growth.part_of[jump] == unplaced {
      part = growth.roomiest.find(growth.rooms)
      node = growth.closest(part) else jump
      growth.place(level, node, part)
    }
  }

  growth.part_of
}

// The pull is a node's edge weight into the part, less the rest of its edge weight.
data Entry { pull: Int, node: Int }

fn comes_first(a: Entry, b: Entry) -> Bool { a.pull > b.pull }

type Growth {
  part_of: List<Int>,
  rooms: List<Int>,
  roomiest: Roomiest,
  frontiers: List<Heap<Entry>>,
  edge_totals: List<Int>,
  // The edge weight from a node into a part.
  ties: Map<(Int, Int), Int> = Map(),
}

fn Growth.place(edit self, level: Level, node: Int, part: Int) {
  claim @part_of == (old @part_of).with_item_at(node, part) and @rooms.size == old @rooms.size

  @part_of[node] = part
  @rooms[part] -= level.weights[node]
  @roomiest.update(@rooms, part)
  for Link { neighbor, weight } in level.links_of(node) {
    if @part_of[neighbor] != unplaced { continue }
    edit tie = @ties.get_or_insert((neighbor, part), 0)
    tie += weight
    pull = tie - (@edge_totals[neighbor] - tie)
    @frontiers[part].push(Entry { pull, node: neighbor }, comes_first)
  }
}

fn Growth.closest(edit self, part: Int) -> Int? {
  claim if result is some(node) { @part_of.get(node) == unplaced }

  loop {
    entry = try @frontiers[part].pop(comes_first)
    if @part_of[entry.node] == unplaced { return entry.node }
  }
}
