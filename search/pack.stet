// Balances parts whose nodes are too heavy for any single move to fit. That's bin packing, so these
// go by weight, and leave it to the border search to mend the edges that they cut.

import ./layout { Layout, Ties, overload_of }
import ./level { Level }
import ./roomiest { Roomiest }
import ./shed { fill_empty_parts, shed_overload }

const max_passes = 8

// Trying every packing takes exponential time, so it's only for a few nodes, and it gives up after
// looking at a part this many times.
const max_exhaustive_nodes = 32
const max_exhaustive_steps = 200_000

// Tries ever rougher ways of fitting heavy nodes.
pub fn repack(level: Level, edit layout: Layout) {
  proved require layout.is_split_of(level)
  claim layout.is_split_of(level) and layout.limits == old layout.limits
  claim overload_of(layout.rooms) <= overload_of(old layout.rooms)

  trade_nodes(level, edit layout)
  if layout.overload() == 0 { return }

  var displaced = copy layout
  displace_lighter(level, edit displaced)
  trade_nodes(level, edit displaced)
  if displaced.overload() < layout.overload() { layout = displaced }
  if layout.overload() == 0 { return }

  // Starting afresh cuts most edges, so here it's only kept if it balances the split.
  var fresh = copy layout
  pack_afresh(level, edit fresh)
  trade_nodes(level, edit fresh)
  if fresh.overload() > 0 { pack_exhaustively(level, edit fresh) }
  if fresh.overload() == 0 { layout = fresh }
}

// Swaps nodes of overloaded parts for lighter ones from parts with room. The overload never rises.
pub fn trade_nodes(level: Level, edit layout: Layout) {
  proved require layout.is_split_of(level)
  claim layout.is_split_of(level) and layout.limits == old layout.limits
  claim overload_of(layout.rooms) <= overload_of(old layout.rooms)

  if layout.overload() == 0 { return }

  // The most loosely attached nodes are offered first, and more of them only if that isn't enough.
  nodes = loosest_first(level, layout)
  var count = 2 * layout.part_count()
  while count < nodes.size and layout.overload() > 0 {
    trade_among(level, edit layout, nodes[..count])
    count *= 2
  }

  for _ in 0..max_passes {
    overload = layout.overload()
    if overload > 0 { trade_among(level, edit layout, nodes) }
    if layout.overload() == overload { return }
  }
}

// Goes from light to heavy, so each node meets the lightest offer whose part can take the
// difference. An offer that's too light for one node is too light for all the later ones.
fn trade_among(level: Level, edit layout: Layout, take nodes: List<Int>) {
  proved require every node in nodes { level.can_move(node) }
  proved require layout.is_split_of(level)
  claim layout.is_split_of(level) and layout.limits == old layout.limits
  claim overload_of(layout.rooms) <= overload_of(old layout.rooms)

  nodes.sort_by_int(node => level.weights[node])
  var offers = Deque<Int>()
  for node in nodes {
    invariant every offered in offers.items() { level.can_move(offered) }

    if not layout.can_afford_to_leave(node) { continue }
    home = layout.part_of[node]
    if layout.rooms[home] > 0 { offers.push_back(node) }
    if layout.rooms[home] >= 0 { continue }

    while offers.first() is some(offer) and level.weights[offer] < level.weights[node] {
      // If the pair costs too much, the dearer of the two is passed over.
      away = layout.part_of[offer]
      (node_charge, offer_charge) = (layout.charge(node, away), layout.charge(offer, home))
      is_affordable = node_charge + offer_charge <= layout.budget_left()
      if not is_affordable and node_charge > offer_charge { break }

      _ = offers.pop_front()
      if is_affordable and level.weights[node] - level.weights[offer] <= layout.rooms[away] {
        layout.move(level, node, away)
        layout.move(level, offer, home)
        break
      }
    }
  }
}

// Sends the heavy nodes that don't fit in their parts to parts whose own nodes are lighter, and has
// those shed some to make way. The overload may rise.
fn displace_lighter(level: Level, edit layout: Layout) {
  proved require layout.is_split_of(level)
  claim layout.is_split_of(level) and layout.limits == old layout.limits

  for _ in 0..max_passes {
    overload = layout.overload()
    for node, part in pack_heaviest_first(level, layout, stays_if_it_fits: true) {
      if layout.rooms[layout.part_of[node]] < 0 and layout.can_leave(level, node) {
        layout.move(level, node, part)
      }
    }

    shed_overload(level, edit layout)
    if not 0 < layout.overload() < overload { return }
  }
}

// Gives each part as many nodes of each weight as it has in the model, so that it weighs the same.
// The fewer different weights there are, the fewer nodes have to move.
pub fn match_weights(level: Level, edit layout: Layout, model: Layout) {
  proved require layout.is_split_of(level) and model.limits.size == layout.limits.size
  claim layout.is_split_of(level) and layout.limits == old layout.limits

  nodes = loosest_first(level, layout)
  var surplus = Map<(Int, Int), Int>()  // By weight and part.
  for node in nodes {
    surplus.get_or_insert((level.weights[node], layout.part_of[node]), 0) += 1
    surplus.get_or_insert((level.weights[node], model.part_of[node]), 0) -= 1
  }

  // For each weight, the nodes whose places in the model have yet to be filled.
  var openings = Map<Int, List<Int>>()
  for node in nodes {
    edit count = surplus.get_or_insert((level.weights[node], model.part_of[node]), 0)
    if count >= 0 { continue }
    count += 1
    openings.get_or_insert(level.weights[node], []).push(node)
  }

  for node in nodes {
    edit count = surplus.get_or_insert((level.weights[node], layout.part_of[node]), 0)
    if count == 0 { continue }
    count -= 1
    other = openings.get_or_insert(level.weights[node], []).pop() else panic("a place is open")
    layout.move(level, node, model.part_of[other])
  }
}

// Forgets where the nodes were. The overload may rise.
pub fn pack_afresh(level: Level, edit layout: Layout) {
  proved require layout.is_split_of(level)
  claim layout.is_split_of(level) and layout.limits == old layout.limits

  layout = Layout(level, pack_heaviest_first(level, layout, stays_if_it_fits: false), layout.limits)
  fill_empty_parts(level, edit layout)
}

// Leaves the layout as it is, unless this finds a balanced one.
fn pack_exhaustively(level: Level, edit layout: Layout) {
  proved require layout.is_split_of(level)
  claim layout.is_split_of(level) and layout.limits == old layout.limits

  var nodes = free_nodes(level)
  if nodes.size > max_exhaustive_nodes { return }

  nodes.sort_by_int(node => -level.weights[node])
  parts =
    fit_all(nodes.map(node => level.weights[node]), rooms_after_pins(level, layout)) else return
  for at, node in nodes { layout.move(level, node, parts[at]) }
  fill_empty_parts(level, edit layout)
}

// Finds a part for each weight, by backtracking.
fn fit_all(weights: [Int], take rooms: List<Int>) -> List<Int>? {
  claim if result is some(parts) {
    every chosen_part in parts { 0 <= chosen_part < old rooms.size }
  }

  if rooms.any(room => room < 0) { return none }

  var chosen = List<Int>(), part = 0
  for _ in 0..max_exhaustive_steps {
    weight = weights.get(chosen.size) else return chosen
    if part == rooms.size {
      last = try chosen.pop()
      rooms[last] += weights[chosen.size]
      part = last + 1
    } else if weight > rooms[part] or rooms.get(part - 1) == rooms[part] {
      part += 1  // A part with the same room as the one before it would fail in the same way.
    } else {
      rooms[part] -= weight
      chosen.push(part)
      part = 0
    }
  }

  none
}

// Starts with just the pinned nodes, and gives each other node to the part with the most room.
fn pack_heaviest_first(level: Level, layout: Layout, stays_if_it_fits: Bool) -> List<Int> {
  proved require layout.is_split_of(level)
  claim level.is_placed_by(result) and every part in result { 0 <= part < layout.limits.size }

  var rooms = rooms_after_pins(level, layout), part_of = copy layout.part_of
  var nodes = free_nodes(level), roomiest = Roomiest(rooms)
  nodes.sort_by_int(node => -level.weights[node])
  for node in nodes {
    weight = level.weights[node]
    if weight == 0 { break }
    if not (stays_if_it_fits and weight <= rooms[part_of[node]]) {
      part_of[node] = roomiest.find(rooms)
    }

    rooms[part_of[node]] -= weight
    roomiest.update(rooms, part_of[node])
  }

  part_of
}

fn rooms_after_pins(level: Level, layout: Layout) -> List<Int> {
  var rooms = copy layout.limits
  for node, pin in level.pins {
    if pin is some(part) { rooms[part] -= level.weights[node] }
  }

  rooms
}

// The free nodes, starting with those that are least tied to their own parts.
fn loosest_first(level: Level, layout: Layout) -> List<Int> {
  claim every node in result { level.can_move(node) }

  var ties = Ties(layout.part_count())
  attachment = List.filled_by(level.node_count(), node => {
    ties.gather(level, layout, node)
    ties.at_home()
  })

  var nodes = free_nodes(level)
  nodes.sort_by_int(node => attachment[node])
  nodes
}

fn free_nodes(level: Level) -> List<Int> {
  claim every node in result { level.can_move(node) }

  List.filled_by(level.node_count(), node => node).filter(node => level.is_free(node))
}
