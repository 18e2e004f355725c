// The search for `split`, which starts from nothing.

import ../goal { Goal, default_imbalance, is_goal, part_limit, with_default_imbalance }
import ../graph { Graph }
import ../report { is_placement, meets_limits, recount }
import ./layout { Layout }
import ./level { Level }
import ./multilevel { search }
import ./one_pin { lone_pin, restore_lone_pin, without_lone_pin }
import ./setup { layout_of, quotas_for, the_search_counts_truly }

// Returns each node's part.
pub fn find_split(graph: Graph, goal: Goal) -> List<Int> {
  proved require is_goal(graph, goal)
  claim is_placement(graph, goal, result)

  // proved.stet puts the next two claims in terms of two calls.
  spec whole = Level.of(graph, without_lone_pin(goal).pins)
  spec default_goal = with_default_imbalance(goal)
  spec at_default = search(whole, quotas_for(graph, default_goal), goal.seed, none)
  claim if goal.imbalance >= default_imbalance {
    promised = restore_lone_pin(graph, default_goal, at_default.part_of)
    (goal.imbalance > default_imbalance or result == promised)
      and if meets_limits(graph, default_goal, promised) {
        is_as_good(graph, goal, result, promised)
      }
  }

  spec start = if has_extra_room(graph, goal) {
    head_start(graph, goal, whole, at_default)
  } else {
    none
  }

  spec unpinned = search(whole, quotas_for(graph, goal), goal.seed, start).part_of
  claim (lone_pin(goal) is not none or result == unpinned)
    and if meets_limits(graph, goal, unpinned) { is_as_good(graph, goal, result, unpinned) }

  level = Level.of(graph, without_lone_pin(goal).pins)
  quotas = quotas_for(graph, goal)
  if not has_extra_room(graph, goal) {
    return restore_lone_pin(graph, goal, search(level, quotas, goal.seed, none).part_of)
  }

  // Extra room can lure the search into a poor first cut, so it has to beat what it finds without.
  usual_goal = with_default_imbalance(goal)
  usual = search(level, quotas_for(graph, usual_goal), goal.seed, none)
  roomy = search(level, quotas, goal.seed, head_start(graph, goal, level, usual))
  proof the_search_counts_truly(graph, usual_goal, level, usual)
  proof the_search_counts_truly(graph, goal, level, roomy)
  proof the_search_counts_truly(graph, goal, level, layout_of(graph, goal, level, usual.part_of))
  if lone_pin(goal) is none { return roomy.part_of }

  // Restoring the pin can balance the usual split, too late for it to be a head start.
  found = layout_of(graph, goal, level, restore_lone_pin(graph, goal, roomy.part_of))
  fallback = layout_of(graph, goal, level, restore_lone_pin(graph, usual_goal, usual.part_of))
  proof the_search_counts_truly(graph, goal, level, found)
  proof the_search_counts_truly(graph, goal, level, fallback)
  is_better = fallback.overload() == 0 and fallback.score(level) < found.score(level)
  if is_better { fallback.part_of } else { found.part_of }
}

fn has_extra_room(graph: Graph, goal: Goal) -> Bool {
  part_limit(graph, goal) > part_limit(graph, with_default_imbalance(goal))
}

// The split that was found at the default imbalance, if it's balanced, under the goal's own limits.
fn head_start(graph: Graph, goal: Goal, level: Level, usual: Layout) -> Layout? {
  proved require usual.is_split_of(level) and usual.limits.size == goal.parts

  if usual.overload() == 0 { layout_of(graph, goal, level, usual.part_of) } else { none }
}

// It's balanced, and cuts no more than the other.
spec fn is_as_good(graph: Graph, goal: Goal, part_of: [Int], other: [Int]) -> Bool {
  meets_limits(graph, goal, part_of) and recount(graph, part_of) <= recount(graph, other)
}
