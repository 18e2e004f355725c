// Mends a poor split whose parts are full.
//
// The border search works on two parts at a time, so it can't pass nodes around a ring of three or
// more. Here each node goes where it's pulled hardest, even into a full part. Often others leave
// that part in turn, and whatever is still over the limits is taken back afterward.

import ./layout { Layout, Ties }
import ./level { Level }
import ./pack { trade_nodes }
import ./proofs/sums { crossing }
import ./shed { shed_overload, spread_overload }

const max_sweeps = 8

// Each sweep costs a pass over the whole graph, and most gain less than the one before. So they
// stop once one gains no more than the crossing weight that's left, divided by this.
const min_gain_share = 50

// A part takes no more nodes while it's over its limit by this many average ones.
const nodes_of_excess = 4

// Mends a split whose main fault is a few nodes in the wrong parts, if they make room for each
// other. The border search could move many more, by taking a cluster to its stray.
pub fn return_strays(level: Level, edit layout: Layout) {
  proved require layout.is_split_of(level)
  claim layout.is_split_of(level) and layout.limits == old layout.limits
  claim layout.is_no_worse_than(old layout, level)

  var loose = copy layout
  gain = drift(level, edit loose, is_restless: false)
  if gain == 0 or loose.overload() > layout.overload() { return }

  // Strays were the main fault only if sending them home at least halved the crossing weight. Any
  // other split is left as the caller gave it, for the border search, which weighs whole borders.
  if gain >= level.crossing_weight(loose.part_of) { layout = loose }
}

// Leaves the layout as it is, unless this cuts less and adds no overload. No border search follows,
// since on the mended split that would take many times as long as the rest of the call.
pub fn clear_jam(level: Level, edit layout: Layout) {
  proved require layout.is_split_of(level) and level.is_whole()
  claim layout.is_split_of(level) and layout.limits == old layout.limits
  claim layout.is_no_worse_than(old layout, level)

  cut = level.crossing_weight(layout.part_of)
  if cut == 0 { return }

  var loose = copy layout, left = cut
  for _ in 0..max_sweeps {
    // If the moves so far have made room for each other, those that gain nothing aren't needed.
    gain = drift(level, edit loose, is_restless: loose.overload() > layout.overload())
    left -= gain
    if gain <= left / min_gain_share { break }
  }

  if left == cut { return }

  // A balanced split's empty parts have to stay empty.
  if layout.overload() == 0 {
    for part in layout.empty_parts() { loose.set_limit(part, 0) }
  }

  shed_overload(level, edit loose)
  if layout.overload() == 0 { trade_nodes(level, edit loose) }
  var found = Layout(level, loose.part_of, layout.limits)
  if layout.overload() > 0 { spread_overload(level, edit found) }
  if found.overload() <= layout.overload() and level.crossing_weight(found.part_of) < cut {
    layout = found
  }
}

// Makes each move that gains, and returns the total. If it's restless, it also makes those that
// break even, which wear down the steps in a border.
fn drift(level: Level, edit layout: Layout, is_restless: Bool) -> Int {
  proved require layout.is_split_of(level)
  claim layout.is_split_of(level) and layout.limits == old layout.limits
  claim crossing(level.edges, layout.part_of) <= crossing(level.edges, old layout.part_of)

  if level.node_count() == 0 { return 0 }

  average = level.average_weight(:ceiling)
  var ties = Ties(layout.part_count()), gain = 0
  for node in 0..level.node_count() {
    if not layout.is_on_border(level, node) or not layout.can_leave(level, node) { continue }

    // On a tie it follows its lowest neighbor, which has probably had its turn. If it followed one
    // that was about to move, a whole row could shift along and gain nothing.
    ties.gather(level, layout, node)
    home = layout.part_of[node]
    var to = home, best = (0, 0)
    for link in level.links_of(node) {
      part = layout.part_of[link.neighbor]
      if part == home or layout.excess(part) / nodes_of_excess >= average { continue }
      rank = (ties.weight_to[part], -link.neighbor)
      if rank > best { (to, best) = (part, rank) }
    }

    move = ties.move_to(to)
    if to != home and (move.gain > 0 or (is_restless and move.gain == 0)) {
      layout.move(level, node, to)
      gain += move.gain
    }
  }

  gain
}
