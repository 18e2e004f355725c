// The whole search: shrink the graph, work on the small version, and refine on the way back.

import random { Rng }
import ./borders { improve_borders }
import ./layout { Layout }
import ./level { Level }
import ./shed { shed_overload }
import ./shrink { Shrunk, shrink }

// Shrinking stops at about this many nodes for each part.
const nodes_per_part = 30

// Balances a layout if it needs that, and lowers its crossing weight. Its score never gets worse.
pub fn improve(level: Level, edit layout: Layout, edit rng: Rng) {
  // Single nodes move first. On a ragged border, merged ones would cut steps that are hard to undo.
  settle(level, edit layout)
  polish(level, edit layout, edit rng)
}

// Nodes merge only within their parts, so the split has the same score at every level, and one move
// in a small version carries a whole region across a border.
fn polish(level: Level, edit layout: Layout, edit rng: Rng) {
  if shrink_for(layout.part_count(), level, layout.part_of, edit rng) is some(shrunk) {
    var small = Layout(shrunk.level, shrunk.merge_parts(layout.part_of), layout.limits)
    polish(shrunk.level, edit small, edit rng)
    layout = Layout(level, shrunk.unmerge_parts(small.part_of), small.limits)
  }

  improve_borders(level, edit layout)
}

// Moving a border is the cheapest way to lose weight, so shedding only gets what that leaves.
fn settle(level: Level, edit layout: Layout) {
  improve_borders(level, edit layout)
  if layout.overload() == 0 { return }
  shed_overload(level, edit layout)
  improve_borders(level, edit layout)
}

// Returns none once the graph is small enough for this many parts.
fn shrink_for(parts: Int, level: Level, group_of: [Int], edit rng: Rng) -> Shrunk? {
  enough = parts * nodes_per_part
  if level.node_count() <= enough { return none }
  shrink(level, group_of, level.weights.sum().ceil_div(enough) * 3 / 2, edit rng)
}
