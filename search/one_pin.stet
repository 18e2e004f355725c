// A pin on just one node only decides a part's number. Halving keeps parts with close numbers side
// by side, so the pin could drag its node away from its neighbors. So `split` hides it from the
// search, and restores it afterward.

import random
import ../goal { Goal, Pin, is_goal }
import ../graph { Graph }
import ../numbering { grouping_decides_balance }
import ../report { is_placement, meets_limits, recount }
import ./level { Level }
import ./setup { layout_of, the_search_counts_truly }
import ./tries { choose_or_deal }

// The pin, if just one node is pinned. It may be repeated.
pub fn lone_pin(goal: Goal) -> Pin? {
  first = try goal.pins.first()
  if goal.pins.all(pin => pin == first) { first } else { none }
}

pub fn without_lone_pin(goal: Goal) -> Goal {
  if lone_pin(goal) is none { goal } else { Goal { ..goal, pins: [] } }
}

// Makes a split that was found without the lone pin keep it, by exchanging two parts' numbers. If
// the split isn't balanced, all the nodes may be dealt out again instead, since dealing starts from
// the pin, and can set a higher standard than the one that the search had to meet.
pub fn restore_lone_pin(graph: Graph, goal: Goal, part_of: [Int]) -> List<Int> {
  proved require is_goal(graph, goal) and is_placement(graph, without_lone_pin(goal), part_of)
  claim is_placement(graph, goal, result)
  claim if lone_pin(goal) is none { result == part_of }
  claim if meets_limits(graph, goal, part_of) {
    meets_limits(graph, goal, result) and recount(graph, result) <= recount(graph, part_of)
  }

  pin = lone_pin(goal) else return part_of
  swapped = swap_numbers(part_of, part_of[pin.node], pin.part)
  proof grouping_decides_balance(graph, without_lone_pin(goal), part_of, swapped)

  level = Level.of(graph, goal.pins)
  start = layout_of(graph, goal, level, swapped)
  proof the_search_counts_truly(graph, goal, level, start)
  var rng = random.new(goal.seed)
  layout = choose_or_deal(level, [start], edit rng)
  proof the_search_counts_truly(graph, goal, level, layout)
  layout.part_of
}

// Returns each node's part, once two parts have exchanged their numbers.
fn swap_numbers(part_of: [Int], first: Int, second: Int) -> List<Int> {
  part_of.map(part => if part == first { second } else if part == second { first } else { part })
}
