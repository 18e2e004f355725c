// The search for `refine`, which starts from the caller's split.

import random
import ../goal { Goal, with_default_imbalance }
import ../graph { Graph }
import ./drift { clear_jam, return_strays }
import ./layout { Layout }
import ./level { Level }
import ./setup { quotas_for }
import ./slack { tries_with_slack }
import ./tries { choose_or_deal, tries_within_limits }

// Balances a layout if it needs that, and lowers its crossing weight. Its score never gets worse.
pub fn find_refined(graph: Graph, goal: Goal, level: Level, take layout: Layout) -> Layout {
  proved require layout.is_split_of(level) and level.is_whole()
  claim result.is_split_of(level) and result.limits == old layout.limits
  claim result.is_no_worse_than(old layout, level)

  loose_limit = loosest_limit(graph, goal, level)
  var rng = random.new(goal.seed)
  return_strays(level, edit layout)
  tries = if layout.limits.all(limit => limit < loose_limit) {
    tries_with_slack(level, layout, loose_limit, edit rng)
  } else {
    tries_within_limits(level, layout, edit rng)
  }

  var chosen = choose_or_deal(level, tries, edit rng)
  clear_jam(level, edit chosen)
  chosen
}

// Equal nodes need no slack. It takes time, so it's only lent up to what the default imbalance
// would allow.
fn loosest_limit(graph: Graph, goal: Goal, level: Level) -> Int {
  usual = quotas_for(graph, with_default_imbalance(goal))[0]
  if level.weights.all(weight => weight == level.weights[0]) { return usual.share }
  min(level.limit_with_slack(usual.share), usual.limit)
}
