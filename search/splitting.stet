// The search for `split`, which starts from nothing.

import random { Rng }
import ../goal { Goal, default_imbalance, is_goal, part_limit, with_default_imbalance }
import ../graph { Graph }
import ../report { is_placement, meets_limits, recount }
import ./borders { improve_borders }
import ./clusters { find_clusters, spread_pins, tears_a_cluster }
import ./layout { Layout, overload_of }
import ./level { Level, small_graph_size }
import ./multilevel { Quota, divide, fit_to_limits, limits_of }
import ./one_pin { lone_pin, restore_lone_pin, without_lone_pin }
import ./pack { repack }
import ./setup { layout_of, quotas_for, the_search_counts_truly }
import ./shed { fill_empty_parts }
import ./shrink { Order, merge_groups }
import ./tries { choose_or_deal, tries_within_limits }

const max_searches = 6

// Returns each node's part.
pub fn find_split(graph: Graph, goal: Goal) -> List<Int> {
  proved require is_goal(graph, goal)
  claim is_placement(graph, goal, result)

  // proved.stet puts the next two claims in terms of two calls.
  spec whole = Level.of(graph, without_lone_pin(goal).pins)
  spec default_goal = with_default_imbalance(goal)
  spec at_default = split_level(whole, quotas_for(graph, default_goal), goal.seed, none)
  claim if goal.imbalance >= default_imbalance {
    promised = restore_lone_pin(graph, default_goal, at_default.part_of)
    (goal.imbalance > default_imbalance or result == promised)
      and if meets_limits(graph, default_goal, promised) {
        is_as_good(graph, goal, result, promised)
      }
  }

  spec start = if has_extra_room(graph, goal) {
    head_start_from(graph, goal, whole, at_default)
  } else {
    none
  }

  spec unpinned = split_level(whole, quotas_for(graph, goal), goal.seed, start).part_of
  claim (lone_pin(goal) is not none or result == unpinned)
    and if meets_limits(graph, goal, unpinned) { is_as_good(graph, goal, result, unpinned) }

  level = Level.of(graph, without_lone_pin(goal).pins)
  quotas = quotas_for(graph, goal)
  if not has_extra_room(graph, goal) {
    return restore_lone_pin(graph, goal, split_level(level, quotas, goal.seed, none).part_of)
  }

  // Extra room can lure the search into a poor first cut, so it has to beat what it finds without.
  usual_goal = with_default_imbalance(goal)
  usual = split_level(level, quotas_for(graph, usual_goal), goal.seed, none)
  roomy = split_level(level, quotas, goal.seed, head_start_from(graph, goal, level, usual))
  proof the_search_counts_truly(graph, usual_goal, level, usual)
  proof the_search_counts_truly(graph, goal, level, roomy)
  proof the_search_counts_truly(graph, goal, level, layout_of(graph, goal, level, usual.part_of))
  if lone_pin(goal) is none { return roomy.part_of }

  // Restoring the pin can balance the usual split, too late for it to be a head start. So here it's
  // the fallback, if it's within the goal's limits.
  found = layout_of(graph, goal, level, restore_lone_pin(graph, goal, roomy.part_of))
  fallback = layout_of(graph, goal, level, restore_lone_pin(graph, usual_goal, usual.part_of))
  proof the_search_counts_truly(graph, goal, level, found)
  proof the_search_counts_truly(graph, goal, level, fallback)
  is_better = fallback.overload() == 0 and fallback.score(level) < found.score(level)
  if is_better { fallback.part_of } else { found.part_of }
}

fn has_extra_room(graph: Graph, goal: Goal) -> Bool {
  part_limit(graph, goal) > part_limit(graph, with_default_imbalance(goal))
}

// The split that was found at the default imbalance, if it's balanced, under the goal's own limits.
fn head_start_from(graph: Graph, goal: Goal, level: Level, usual: Layout) -> Layout? {
  proved require usual.is_split_of(level) and usual.limits.size == goal.parts

  if usual.overload() == 0 { layout_of(graph, goal, level, usual.part_of) } else { none }
}

// It's balanced, and cuts no more than the other.
spec fn is_as_good(graph: Graph, goal: Goal, part_of: [Int], other: [Int]) -> Bool {
  meets_limits(graph, goal, part_of) and recount(graph, part_of) <= recount(graph, other)
}

// Splits a level into a part for each quota. If there's a balanced head start, the result is
// balanced too, and cuts no more.
fn split_level(level: Level, quotas: [Quota], seed: Int, head_start: Layout?) -> Layout {
  proved require quotas.size > 0 and level.is_pinned_within(0, quotas.size) and level.is_whole()
  proved require if head_start is some(known) {
    known.is_split_of(level) and known.limits == limits_of(quotas)
  }

  claim result.is_split_of(level) and result.limits == limits_of(quotas)
  claim if head_start is some(known) and overload_of(known.rooms) == 0 {
    result.is_no_worse_than(known, level)
  }

  var rng = random.new(seed)
  var first = rough_split(level, quotas, :numbered, edit rng)
  keep_clusters_whole(level, edit first, quotas, seed)
  if head_start is some(known) {
    // Finishing both would take too long, so the head start just gets one border search.
    var eased = copy known
    improve_borders(level, edit eased)
    if eased.score(level) < first.score(level) { first = eased }
  }

  var tries = tries_within_limits(level, first, edit rng)
  for _ in 1..search_count(level, quotas.size) {
    another = rough_split(level, quotas, :shuffled, edit rng)
    tries.append(tries_within_limits(level, another, edit rng))
  }

  choose_or_deal(level, tries, edit rng)
}

// A small graph is searched as many times as it fits in small_graph_size. Unlike Level.is_small,
// this counts the parts too, since each search from scratch has work to do for every part, even an
// empty one. Three nodes in a million parts aren't a small job.
fn search_count(level: Level, parts: Int) -> Int {
  (small_graph_size / (level.size() + parts)).clamp(1, max_searches)
}

fn rough_split(level: Level, quotas: [Quota], order: Order, edit rng: Rng) -> Layout {
  proved require quotas.size > 0 and level.is_pinned_within(0, quotas.size)
  claim result.is_split_of(level) and result.limits == limits_of(quotas)

  var layout = divide(level, quotas, order, edit rng)
  fill_empty_parts(level, edit layout)
  layout
}

// Halving can give one side more clusters than it has parts for, and no border search undoes that.
// So if a cluster is torn, the graph is split again with each cluster as one node.
fn keep_clusters_whole(level: Level, edit layout: Layout, quotas: [Quota], seed: Int) {
  proved require quotas.size > 0 and level.is_pinned_within(0, quotas.size)
  proved require layout.is_split_of(level) and layout.limits == limits_of(quotas)
  claim layout.is_split_of(level) and layout.limits == limits_of(quotas)

  limit = quotas[0].limit
  if not tears_a_cluster(level, layout.part_of, limit) { return }

  group_of = find_clusters(level, limit)
  shrunk = merge_groups(level.with_pins(spread_pins(level, group_of, layout.limits)), group_of)
  var rng = random.new(seed)
  var small = divide(shrunk.level, quotas, :numbered, edit rng)
  repack(shrunk.level, edit small)

  part_of = shrunk.unmerge_parts(small.part_of)
  var whole = fit_to_limits(level, Layout(level, part_of, layout.limits))
  fill_empty_parts(level, edit whole)
  if whole.score(level) < layout.score(level) { layout = whole }
}
