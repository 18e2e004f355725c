// Shrinks the graph, works on the small version, and refines on the way back. `divide` does that to
// make a split, and `polish` to improve one.

import random { Rng }
import ./borders { improve_borders, relay_overload }
import ./grow { grow_parts }
import ./halve { halve }
import ./layout { Layout }
import ./ledger { Ledger }
import ./level { Level }
import ./shed { shed_overload }
import ./shrink { Order, Shrunk, shrink, stays_within, unmerging_keeps_the_score }

// Shrinking stops at about this many nodes for each part.
const nodes_per_part = 30

// How many first splits are grown for one cut in two.
const growth_tries = 6

// What a part would weigh in a perfectly even split, and the most that it may weigh.
pub data Quota { share: Int, limit: Int }

pub fn limits_of(quotas: [Quota]) -> List<Int> { quotas.map(quota => quota.limit) }

// One trip down to the smallest version of the graph and back.
pub fn divide(level: Level, quotas: [Quota], order: Order, edit rng: Rng) -> Layout {
  proved require quotas.size > 0 and level.is_pinned_within(0, quotas.size)
  claim result.is_split_of(level) and result.limits == limits_of(quotas)

  one_group = List.filled(level.node_count(), 0)
  shrunk = shrink_for(quotas.size, level, one_group, order, edit rng)
    else return divide_smallest(level, quotas, edit rng)

  small = divide(shrunk.level, loosened(quotas, shrunk.level), order, edit rng)
  fit_to_limits(level, Layout(level, shrunk.unmerge_parts(small.part_of), limits_of(quotas)))
}

fn divide_smallest(level: Level, quotas: [Quota], edit rng: Rng) -> Layout {
  proved require quotas.size > 0 and level.is_pinned_within(0, quotas.size)
  claim result.is_split_of(level) and result.limits == limits_of(quotas)

  limits = limits_of(quotas)
  var tries = List<Layout>()
  if quotas.size > 2 {
    tries.push(fit_to_limits(level, Layout(level, halve(level, quotas, edit rng), limits)))
  }

  // Halving usually beats growing many parts at once. But it keeps parts with close numbers side by
  // side, and pins may want them far apart.
  if quotas.size <= 2 or level.pins.any(pin => pin is not none) {
    for _ in 0..growth_tries {
      tries.push(fit_to_limits(level, Layout(level, grow_parts(level, limits, edit rng), limits)))
    }
  }

  best_scoring(level, tries)
}

pub fn best_scoring(level: Level, take tries: List<Layout>) -> Layout {
  claim (old tries).has(result)

  best = tries.find_min_by(layout => layout.score(level)) else panic("something was tried")
  tries.swap_remove(best)
}

// Merged nodes are too lumpy to meet a tight limit without spoiling the border. So each part gets
// slack, and the finer levels take that back.
fn loosened(quotas: [Quota], small: Level) -> List<Quota> {
  quotas.map(quota => Quota {
    ..quota,
    limit: max(quota.limit, small.limit_with_slack(quota.share)),
  })
}

// Nodes merge only within their parts, so the split has the same score at every level, and one move
// in a small version carries a whole region across a border.
pub fn polish(level: Level, edit layout: Layout, edit rng: Rng) {
  proved require layout.is_split_of(level)
  claim layout.is_split_of(level) and layout.limits == old layout.limits
  claim layout.is_no_worse_than(old layout, level)

  if shrink_for(layout.part_count(), level, layout.groups(), :shuffled, edit rng) is some(shrunk) {
    var small = Layout(shrunk.level, shrunk.merge_parts(layout.part_of), layout.limits)
    proof unmerging_keeps_the_score(shrunk, level, small.part_of, layout.part_of)
    prove small.rooms == layout.rooms
    ledger = layout.ledger
    if ledger is some(before) {
      small.set_ledger(before.merged(shrunk.merged_into, shrunk.level.node_count()))
    }

    // allow(may-not-terminate): each level has at least a tenth fewer nodes.
    polish(shrunk.level, edit small, edit rng)
    layout = Layout(level, shrunk.unmerge_parts(small.part_of), layout.limits)
    proof unmerging_keeps_the_score(shrunk, level, small.part_of, layout.part_of)
    prove small.rooms == layout.rooms
    if ledger is some(before) {
      layout.set_ledger(Ledger { ..before, left: small.budget_left() })
    }
  }

  improve_borders(level, edit layout)
}

// Improves the borders, and brings the parts within their limits as far as moving single nodes can.
// Moving a border is the cheapest way to lose weight, and shedding is the dearest.
pub fn fit_to_limits(level: Level, take layout: Layout) -> Layout {
  proved require layout.is_split_of(level)
  claim result.is_split_of(level) and result.limits == old layout.limits
  claim result.is_no_worse_than(old layout, level)

  improve_borders(level, edit layout)
  if layout.overload() == 0 { return layout }

  var eased = copy layout
  relay_overload(level, edit eased)
  shed_overload(level, edit eased)
  improve_borders(level, edit eased)
  if eased.score(level) < layout.score(level) { eased } else { layout }
}

// Returns none once the graph is small enough for this many parts.
fn shrink_for(parts: Int, level: Level, group_of: [Int], order: Order, edit rng: Rng) -> Shrunk? {
  proved require group_of.size == level.weights.size
  claim if result is some(found) {
    found.comes_from(level) and stays_within(found.merged_into, group_of)
  }

  enough = parts * nodes_per_part
  if level.node_count() <= enough { return none }
  max_weight = level.total_weight.ceil_div(enough) * 3 / 2
  var shrunk = try shrink(level, group_of, max_weight, order, edit rng)

  // A tangled graph keeps most of its edges as it shrinks. Such a level would cost as much time and
  // memory as this one, so it's passed over.
  while shrunk.level.node_count() > enough and shrunk.level.links.size * 4 > level.links.size * 3 {
    groups = shrunk.merge_parts(group_of)
    smaller = shrink(shrunk.level, groups, max_weight, order, edit rng) else break
    shrunk.continue_to(smaller)
  }

  shrunk
}
