// Mends a poor split whose limits leave almost no room.
//
// The border search only keeps moves that end within the limits. Uneven nodes seldom add up that
// exactly, so it can be stuck however bad the split is. Here it works with looser limits, and the
// little that ends up over the real ones is taken back afterward.

import random { Rng }
import ./borders { improve_borders }
import ./layout { Layout }
import ./level { Level }
import ./multilevel { fit_to_limits, polish }
import ./pack { match_weights, trade_nodes }
import ./shed { spread_overload }
import ./tries { are_tries_from, tries_within_limits }

// Like tries_within_limits, which it tries as well unless slack leads to a much better, balanced
// split.
pub fn tries_with_slack(
  level: Level,
  start: Layout,
  loose_limit: Int,
  edit rng: Rng,
) -> List<Layout> {
  proved require start.is_split_of(level) and level.is_whole()
  claim are_tries_from(result, start, level)

  loose_limits = List.filled(start.part_count(), loose_limit)
  var loose = fit_to_limits(level, Layout(level, start.part_of, loose_limits))
  var spare_rng = copy rng  // The usual way doesn't depend on this try.
  polish(level, edit loose, edit spare_rng)

  cut = level.crossing_weight(start.part_of)
  loose_cut = level.crossing_weight(loose.part_of)
  if cut - loose_cut > cut / 10 {
    tightened = take_back_slack(level, loose, start.limits)
    traded = tightened.traded
    if traded.overload() == 0 and can_replace(level, traded, start) { return [traded] }
    return with_tightened(level, tries_within_limits(level, start, edit rng), tightened, start)
  }

  // Slack gained at most a tenth, so the split wasn't stuck, and taking it back could cost as much.
  // It's only of use if balancing the usual way more than doubles the crossing weight.
  usual = tries_within_limits(level, start, edit rng)
  if level.crossing_weight(usual[0].part_of) - loose_cut <= loose_cut { return usual }
  with_tightened(level, usual, take_back_slack(level, loose, start.limits), start)
}

// A loose split under the real limits again, before and after trading nodes to meet them.
data Tightened { tidy: Layout, traded: Layout }

spec fn Tightened.are_splits_of(self, level: Level, limits: [Int]) -> Bool {
  @tidy.is_split_of(level)
    and @tidy.limits == limits
    and @traded.is_split_of(level)
    and @traded.limits == limits
}

fn take_back_slack(level: Level, loose: Layout, limits: [Int]) -> Tightened {
  proved require loose.is_split_of(level) and limits.size == loose.limits.size
  claim result.are_splits_of(level, limits)

  tidy = fit_to_limits(level, Layout(level, loose.part_of, limits))
  var traded = copy tidy
  if traded.overload() > 0 {
    trade_nodes(level, edit traded)
    improve_borders(level, edit traded)
  }

  Tightened { tidy, traded }
}

// Finishes both tightened splits, and adds those that beat the start to the usual tries.
fn with_tightened(
  level: Level,
  take tries: List<Layout>,
  take tightened: Tightened,
  start: Layout,
) -> List<Layout> {
  proved require start.is_split_of(level) and level.is_whole()
  proved require are_tries_from(tries, start, level)
    and tightened.are_splits_of(level, start.limits)
  claim are_tries_from(result, start, level)

  var tidy = take tightened.tidy, traded = take tightened.traded
  if tries[0].overload() == 0 {
    // Trades can't find a balance among nodes of just a few weights, but it can be copied.
    match_weights(level, edit tidy, tries[0])
    improve_borders(level, edit tidy)
  }

  spread_overload(level, edit tidy)
  spread_overload(level, edit traded)
  if can_replace(level, tidy, start) { tries.push(tidy) }
  if can_replace(level, traded, start) { tries.push(traded) }
  tries
}

// Whether it scores better, and leaves a balanced split's empty parts empty.
fn can_replace(level: Level, found: Layout, start: Layout) -> Bool {
  proved require found.is_split_of(level) and start.is_split_of(level) and level.is_whole()
  claim if result { found.is_no_worse_than(start, level) }

  found.score(level) < start.score(level)
    and (start.overload() > 0 or found.empty_parts() == start.empty_parts())
}
