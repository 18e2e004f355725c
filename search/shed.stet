// Brings parts under their limits by moving their cheapest nodes to parts that have room.

import ./layout { CandidateMove, Layout, Ties, overload_of }
import ./level { Level, Link }
import ./roomiest { Roomiest }

// Gains here only put the nodes in order, so floats are exact enough.
data Entry { priority: F64, node: Int }

fn comes_first(a: Entry, b: Entry) -> Bool { a.priority > b.priority }

// Prefers the node that loses least for each unit of weight that it sheds.
fn entry_for(level: Level, node: Int, gain: F64) -> Entry {
  Entry { priority: gain / F64(level.weights[node]), node }
}

// Only makes moves that fit, so it can leave a part over its limit if its nodes are all too heavy.
pub fn shed_overload(level: Level, edit layout: Layout) {
  proved require layout.is_split_of(level)
  claim layout.is_split_of(level) and layout.limits == old layout.limits
  claim overload_of(layout.rooms) <= overload_of(old layout.rooms)

  if layout.overload() == 0 { return }

  var exits = Exits { ties: Ties(layout.part_count()), roomiest: Roomiest(layout.rooms) }
  var queue = Heap<Entry>(), gains = List.filled(level.node_count(), 0.0)
  for node in 0..level.node_count() {
    move = exits.best(level, layout, node) else continue
    gains[node] = F64(move.gain)
    queue.push(entry_for(level, node, gains[node]), comes_first)
  }

  var was_put_back = List.filled(level.node_count(), false)
  while queue.pop(comes_first) is some(entry) {
    node = entry.node
    if entry != entry_for(level, node, gains[node]) { continue }  // A newer entry replaced it.
    move = exits.best(level, layout, node) else continue

    // Its best part may have filled up. It's put back only once, since a hub is slow to look at.
    if F64(move.gain) < gains[node] and not was_put_back[node] {
      was_put_back[node] = true
      gains[node] = F64(move.gain)
      queue.push(entry_for(level, node, gains[node]), comes_first)
      continue
    }

    from = layout.part_of[node]
    layout.move(level, node, move.to)
    for part in [from, move.to] { exits.roomiest.update(layout.rooms, part) }

    // The neighbors that it left can now follow it more cheaply, so that a region leaves together.
    for Link { neighbor, weight } in level.links_of(node) {
      if layout.part_of[neighbor] == from and should_leave(level, layout, neighbor) {
        gains[neighbor] += 2.0 * F64(weight)
        queue.push(entry_for(level, neighbor, gains[neighbor]), comes_first)
      }
    }
  }
}

// Moves nodes until no single move would lower the overload.
pub fn spread_overload(level: Level, edit layout: Layout) {
  proved require layout.is_split_of(level)
  claim layout.is_split_of(level) and layout.limits == old layout.limits
  claim layout.is_no_worse_than(old layout, level)

  while layout.overload() > 0 {
    decreases overload_of(layout.rooms)

    overload = layout.overload()
    shed_overload(level, edit layout)
    shed_misfits(level, edit layout)
    if layout.overload() == overload { return }
  }
}

// Moves the nodes that fit nowhere, if they'd overfill another part by less than they do their own.
fn shed_misfits(level: Level, edit layout: Layout) {
  proved require layout.is_split_of(level)
  claim layout.is_split_of(level) and layout.limits == old layout.limits
  claim overload_of(layout.rooms) <= overload_of(old layout.rooms)

  var roomiest = Roomiest(layout.rooms)
  for node, weight in level.weights {
    if not should_leave(level, layout, node) { continue }
    from = layout.part_of[node]
    to = roomiest.find(layout.rooms)
    if layout.rooms[to] > 0 and layout.rooms[from] < layout.rooms[to] - weight < 0 {
      layout.move(level, node, to)
      for part in [from, to] { roomiest.update(layout.rooms, part) }
    }
  }
}

// Gives each empty part the node that's cheapest to cut off, as long as any part can spare one.
// That never adds to the overload if the parts have the same limit.
pub fn fill_empty_parts(level: Level, edit layout: Layout) {
  proved require layout.is_split_of(level)
  claim layout.is_split_of(level) and layout.limits == old layout.limits

  var empty = layout.empty_parts()
  if empty.is_empty() { return }

  var ties = Ties(layout.part_count())
  costs = List.filled_by(level.node_count(), node => {
    ties.gather(level, layout, node)
    (ties.at_home(), node)
  })

  for (_, node) in costs.sorted() {
    if not layout.can_leave(level, node) { continue }
    part = empty.pop() else return
    layout.move(level, node, part)
  }
}

pub fn should_leave(level: Level, layout: Layout, node: Int) -> Bool {
  layout.rooms[layout.part_of[node]] < 0
    and level.weights[node] > 0
    and layout.can_leave(level, node)
}

type Exits { ties: Ties, roomiest: Roomiest }

// Where a node should go: to a neighbor's part if one has room, or else to the emptiest. Returns
// none if the node should stay, or fits nowhere.
fn Exits.best(edit self, level: Level, layout: Layout, node: Int) -> CandidateMove? {
  proved require @ties.weight_to.size == layout.limits.size
  claim @ties.weight_to.size == layout.limits.size
  claim if result is some(move) { level.can_move(node) and 0 <= move.to < layout.limits.size }

  if not should_leave(level, layout, node) { return none }
  weight = level.weights[node]
  roomiest = @roomiest.find(layout.rooms)
  if weight > layout.rooms[roomiest] { return none }

  @ties.gather(level, layout, node)
  @ties.best_move(part => weight <= layout.rooms[part]) else @ties.move_to(roomiest)
}
