// The search for a better split that a budget pays for.

part of multilevel

// Returns the start, unless it finds a better split within the budget. The rival is what `improve`
// made of the start, and the result is no worse than that if the budget covers it.
pub fn improve_within(
  level: Level,
  start: Layout,
  rival: Layout,
  costs: [Int],
  budget: Int,
) -> Layout {
  var best = copy start
  keep_better(level, edit best, rival, start.part_of, costs, budget)

  var direct = copy start
  direct.set_ledger(Ledger { homes: start.part_of, costs, left: budget })
  shed_within_budget(level, edit direct)
  keep_better(level, edit best, direct, start.part_of, costs, budget)
  best
}

// A try has to be within the budget, and either score better or score the same for less.
fn keep_better(
  level: Level,
  edit best: Layout,
  found: Layout,
  homes: [Int],
  costs: [Int],
  budget: Int,
) {
  cost = moving_cost(homes, found.part_of, costs)
  if cost > budget { return }
  if (found.score(level), cost) < (best.score(level), moving_cost(homes, best.part_of, costs)) {
    best = found
  }
}
