// The whole search: shrink the graph, work on the small version, and refine on the way back.

part budgeted, slack

import random { Rng }
import ../moves { cost_between, is_budget }
import ./borders { improve_borders, relay_overload }
import ./clusters { find_clusters, spread_pins, tears_a_cluster }
import ./drift { clear_jam, return_strays }
import ./grow { grow_parts }
import ./halve { halve }
import ./layout { Layout, Ties, overload_of }
import ./ledger { Ledger, moving_cost }
import ./level { Level }
import ./pack { displace_lighter, match_weights, pack_afresh, pack_exhaustively, trade_nodes }
import ./patches { shed_within_budget }
import ./ration { Offer, Preference, list_offers }
import ./roomiest { Roomiest }
import ./shed { fill_empty_parts, shed_overload, should_leave, spread_overload }
import ./shrink { Order, Shrunk, merge_groups, shrink, stays_within, unmerging_keeps_the_score }

// Shrinking stops at about this many nodes for each part.
const nodes_per_part = 30

// How many first splits are grown for one cut in two.
const growth_tries = 6

// A small graph is searched as many times as it fits in this many nodes and links, since that takes
// only milliseconds.
const small_graph_size = 50_000
const max_searches = 6

// What a part would weigh in a perfectly even split, and the most that it may weigh.
pub data Quota { share: Int, limit: Int }

pub fn limits_of(quotas: [Quota]) -> List<Int> { quotas.map(quota => quota.limit) }

// Splits a graph from scratch, into a part for each quota. If there's a balanced rival, the result
// is balanced too, and cuts no more.
pub fn search(level: Level, quotas: [Quota], seed: Int, rival: Layout?) -> Layout {
  proved require quotas.size > 0 and level.is_pinned_within(0, quotas.size) and level.is_whole()
  proved require if rival is some(known) {
    known.is_split_of(level) and known.limits == limits_of(quotas)
  }

  claim result.is_split_of(level) and result.limits == limits_of(quotas)
  claim if rival is some(known) and overload_of(known.rooms) == 0 {
    result.is_no_worse_than(known, level)
  }

  size = level.node_count() + level.links.size + quotas.size
  var rng = random.new(seed), tries = List<Layout>()
  for at in 0..(small_graph_size / size).clamp(1, max_searches) {
    invariant every found in tries {
      found.is_split_of(level) and found.limits == limits_of(quotas)
    }

    invariant if at > 0 {
      tries.size > 0 and if rival is some(known) { tries[0].is_no_worse_than(known, level) }
    }

    var layout = divide(level, quotas, if at == 0 { :numbered } else { :shuffled }, edit rng)
    fill_empty_parts(level, edit layout)
    if at == 0 { keep_clusters_whole(level, edit layout, quotas, seed) }
    if at == 0 and rival is some(known) {
      // Improving both would take too long, so the rival gets one border search to show its worth.
      var eased = copy known
      improve_borders(level, edit eased)
      if eased.score(level) < layout.score(level) { layout = eased }
    }

    tries.append(improvements(level, layout, edit rng))
  }

  choose(level, tries, edit rng)
}

// Halving can give one side more clusters than it has parts for, and no border search undoes that.
// So if a cluster is torn, the graph is split again with each cluster as one node.
fn keep_clusters_whole(level: Level, edit layout: Layout, quotas: [Quota], seed: Int) {
  proved require quotas.size > 0 and level.is_pinned_within(0, quotas.size)
  proved require layout.is_split_of(level) and layout.limits == limits_of(quotas)
  claim layout.is_split_of(level) and layout.limits == limits_of(quotas)

  limit = quotas[0].limit
  if not tears_a_cluster(level, layout.part_of, limit) { return }

  group_of = find_clusters(level, limit)
  shrunk = merge_groups(level.with_pins(spread_pins(level, group_of, layout.limits)), group_of)
  var rng = random.new(seed)
  var small = divide(shrunk.level, quotas, :numbered, edit rng)
  repack(shrunk.level, edit small)

  var whole = settled(level, shrunk.unmerge_parts(small.part_of), quotas)
  fill_empty_parts(level, edit whole)
  if whole.score(level) < layout.score(level) { layout = whole }
}

// Balances a layout if it needs that, and lowers its crossing weight. Its score never gets worse.
// If loose_limit is above the layout's own, it also tries passing through splits within that.
pub fn improve(level: Level, edit layout: Layout, loose_limit: Int, edit rng: Rng) {
  proved require layout.is_split_of(level) and level.is_whole()
  claim layout.is_split_of(level) and layout.limits == old layout.limits
  claim layout.is_no_worse_than(old layout, level)

  return_strays(level, edit layout)
  tries = if layout.limits.all(limit => limit < loose_limit) {
    improvements_with_slack(level, layout, loose_limit, edit rng)
  } else {
    improvements(level, layout, edit rng)
  }

  layout = choose(level, tries, edit rng)
  clear_jam(level, edit layout)
}

// Returns one layout, and a tidier one too if repacking did little good.
fn improvements(level: Level, take layout: Layout, edit rng: Rng) -> List<Layout> {
  proved require layout.is_split_of(level)
  claim result.size > 0
  claim every found in result {
    found.is_split_of(level)
      and found.limits == old layout.limits
      and found.is_no_worse_than(old layout, level)
  }

  // Single nodes move first. On a ragged border, merged ones would cut steps that are hard to undo.
  settle(level, edit layout)
  if layout.overload() == 0 { return [finished(level, layout, edit rng)] }

  var packed = copy layout
  repack(level, edit packed)
  if packed.part_of == layout.part_of { return [finished(level, layout, edit rng)] }

  packed = finished(level, packed, edit rng)
  if packed.overload() == 0 or layout.overload() - packed.overload() > overload_margin(level) {
    return [packed]
  }

  var spare_rng = copy rng  // Later tries don't depend on whether this one was made.
  [packed, finished(level, layout, edit spare_rng)]
}

fn finished(level: Level, take layout: Layout, edit rng: Rng) -> Layout {
  proved require layout.is_split_of(level)
  claim result.is_split_of(level) and result.limits == old layout.limits
  claim result.is_no_worse_than(old layout, level)

  polish(level, edit layout, edit rng)

  // This comes last, since any other move can make room for one more.
  spread_overload(level, edit layout)
  layout
}

// If balance is out of reach, this much more overload is a fair price for tidier borders.
fn overload_margin(level: Level) -> Int { level.weights.sum() / 100 }

// Takes the try that cuts least, among the balanced ones if there are any. Otherwise it's among
// those within the margin of the lowest overload, counting that of dealing out the nodes by weight.
// If none is, the nodes are dealt out, whatever that cuts.
pub fn choose(level: Level, take tries: List<Layout>, edit rng: Rng) -> Layout {
  proved require tries.size > 0
    and every found in tries { found.is_split_of(level) and found.limits == tries[0].limits }
  claim result.is_split_of(level) and result.limits == (old tries)[0].limits
  claim (old tries).has(result)
    or every found in old tries { overload_of(result.rooms) < overload_of(found.rooms) }
  claim every found in old tries {
    if level.is_whole() and overload_of(found.rooms) == 0 { result.is_no_worse_than(found, level) }
  }

  least = tries.map(found => found.overload()).min() else panic("something was tried")
  if least == 0 { return best_of(level, tries) }

  var dealt = copy tries[0]
  pack_afresh(level, edit dealt)
  lowest = min(least, dealt.overload())
  margin = overload_margin(level)
  tries.retain(found => found.overload() - lowest <= margin)
  tidiest = tries.find_min_by(found => (level.crossing_weight(found.part_of), found.overload()))
    else return finished(level, dealt, edit rng)

  tries.swap_remove(tidiest)
}

// Tries ever rougher ways of fitting heavy nodes.
fn repack(level: Level, edit layout: Layout) {
  proved require layout.is_split_of(level)
  claim layout.is_split_of(level) and layout.limits == old layout.limits
  claim overload_of(layout.rooms) <= overload_of(old layout.rooms)

  trade_nodes(level, edit layout)
  if layout.overload() == 0 { return }

  var displaced = copy layout
  displace_lighter(level, edit displaced)
  trade_nodes(level, edit displaced)
  if displaced.overload() < layout.overload() { layout = displaced }
  if layout.overload() == 0 { return }

  // Starting afresh cuts most edges, so here it's only kept if it balances the split.
  var fresh = copy layout
  pack_afresh(level, edit fresh)
  trade_nodes(level, edit fresh)
  if fresh.overload() > 0 { pack_exhaustively(level, edit fresh) }
  if fresh.overload() == 0 { layout = fresh }
}

// One trip down to the smallest version of the graph and back.
pub fn divide(level: Level, quotas: [Quota], order: Order, edit rng: Rng) -> Layout {
  proved require quotas.size > 0 and level.is_pinned_within(0, quotas.size)
  claim result.is_split_of(level) and result.limits == limits_of(quotas)

  one_group = List.filled(level.node_count(), 0)
  shrunk = shrink_for(quotas.size, level, one_group, order, edit rng)
    else return divide_smallest(level, quotas, edit rng)

  small = divide(shrunk.level, loosened(quotas, shrunk.level), order, edit rng)
  settled(level, shrunk.unmerge_parts(small.part_of), quotas)
}

fn divide_smallest(level: Level, quotas: [Quota], edit rng: Rng) -> Layout {
  proved require quotas.size > 0 and level.is_pinned_within(0, quotas.size)
  claim result.is_split_of(level) and result.limits == limits_of(quotas)

  var tries = List<Layout>()
  if quotas.size > 2 {
    tries.push(settled(level, halve(level, quotas, edit rng), quotas))
  }

  // Halving usually beats growing many parts at once. But it keeps parts with close numbers side by
  // side, and pins may want them far apart.
  if quotas.size <= 2 or level.pins.any(pin => pin is not none) {
    limits = limits_of(quotas)
    for _ in 0..growth_tries {
      tries.push(settled(level, grow_parts(level, limits, edit rng), quotas))
    }
  }

  best_of(level, tries)
}

fn best_of(level: Level, take tries: List<Layout>) -> Layout {
  claim (old tries).has(result)

  best = tries.find_min_by(layout => layout.score(level)) else panic("something was tried")
  tries.swap_remove(best)
}

// Merged nodes are too lumpy to meet a tight limit without spoiling the border. So each part gets
// room for two more average nodes, and the finer levels take that back.
fn loosened(quotas: [Quota], small: Level) -> List<Quota> {
  total = small.weights.sum()
  slack = 2 * i128(total.ceil_div(small.node_count()))
  quotas.map(quota => {
    Quota { ..quota, limit: max(quota.limit, Int(min(quota.share + slack, total))) }
  })
}

// Nodes merge only within their parts, so the split has the same score at every level, and one move
// in a small version carries a whole region across a border.
fn polish(level: Level, edit layout: Layout, edit rng: Rng) {
  proved require layout.is_split_of(level)
  claim layout.is_split_of(level) and layout.limits == old layout.limits
  claim layout.is_no_worse_than(old layout, level)

  if shrink_for(layout.part_count(), level, layout.groups(), :shuffled, edit rng) is some(shrunk) {
    var small = Layout(shrunk.level, shrunk.merge_parts(layout.part_of), layout.limits)
    proof unmerging_keeps_the_score(shrunk, level, small.part_of, layout.part_of)
    prove small.rooms == layout.rooms
    ledger = layout.ledger
    if ledger is some(before) {
      small.set_ledger(before.merged(shrunk.merged_into, shrunk.level.node_count()))
    }

    // allow(may-not-terminate): each level has at least a tenth fewer nodes.
    polish(shrunk.level, edit small, edit rng)
    layout = Layout(level, shrunk.unmerge_parts(small.part_of), layout.limits)
    proof unmerging_keeps_the_score(shrunk, level, small.part_of, layout.part_of)
    prove small.rooms == layout.rooms
    if ledger is some(before) {
      layout.set_ledger(Ledger { ..before, left: small.budget_left() })
    }
  }

  improve_borders(level, edit layout)
}

fn settled(level: Level, take part_of: List<Int>, quotas: [Quota]) -> Layout {
  proved require level.is_placed_by(part_of) and every part in part_of { 0 <= part < quotas.size }
  claim result.is_split_of(level) and result.limits == limits_of(quotas)

  var layout = Layout(level, part_of, limits_of(quotas))
  settle(level, edit layout)
  layout
}

// Moving a border is the cheapest way to lose weight, and shedding is the dearest.
fn settle(level: Level, edit layout: Layout) {
  proved require layout.is_split_of(level)
  claim layout.is_split_of(level) and layout.limits == old layout.limits
  claim layout.is_no_worse_than(old layout, level)

  improve_borders(level, edit layout)
  if layout.overload() == 0 { return }

  before = copy layout
  relay_overload(level, edit layout)
  shed_overload(level, edit layout)
  improve_borders(level, edit layout)
  if before.score(level) <= layout.score(level) { layout = before }
}

// Returns none once the graph is small enough for this many parts.
fn shrink_for(parts: Int, level: Level, group_of: [Int], order: Order, edit rng: Rng) -> Shrunk? {
  proved require group_of.size == level.weights.size
  claim if result is some(found) {
    found.comes_from(level) and stays_within(found.merged_into, group_of)
  }

  enough = parts * nodes_per_part
  if level.node_count() <= enough { return none }
  max_weight = level.weights.sum().ceil_div(enough) * 3 / 2
  var shrunk = try shrink(level, group_of, max_weight, order, edit rng)

  // A tangled graph keeps most of its edges as it shrinks. Such a level would cost as much time and
  // memory as this one, so it's passed over.
  while shrunk.level.node_count() > enough and shrunk.level.links.size * 4 > level.links.size * 3 {
    groups = shrunk.merge_parts(group_of)
    smaller = shrink(shrunk.level, groups, max_weight, order, edit rng) else break
    shrunk.continue_to(smaller)
  }

  shrunk
}
