// How `split` and `refine` both end. They turn each rough split into a finished try or two, and
// then choose among the tries.

import random { Rng }
import ./layout { Layout, overload_of }
import ./level { Level }
import ./multilevel { best_scoring, fit_to_limits, polish }
import ./pack { pack_afresh, repack }
import ./shed { spread_overload }

// Balances a layout if it needs that, and polishes it. Returns one try, and a tidier one too if
// repacking did little good.
pub fn tries_within_limits(level: Level, take layout: Layout, edit rng: Rng) -> List<Layout> {
  proved require layout.is_split_of(level)
  claim are_tries_from(result, old layout, level)

  // Single nodes move first. On a ragged border, merged ones would cut steps that are hard to undo.
  layout = fit_to_limits(level, layout)
  if layout.overload() == 0 { return [polish_and_spread(level, layout, edit rng)] }

  var packed = copy layout
  repack(level, edit packed)
  if packed.part_of == layout.part_of { return [polish_and_spread(level, layout, edit rng)] }

  packed = polish_and_spread(level, packed, edit rng)
  if packed.overload() == 0 or layout.overload() - packed.overload() > overload_margin(level) {
    return [packed]
  }

  var spare_rng = copy rng  // Later tries don't depend on whether this one was made.
  [packed, polish_and_spread(level, layout, edit spare_rng)]
}

// There's at least one, and each is a split with the start's limits that's no worse than it.
pub spec fn are_tries_from(tries: [Layout], start: Layout, level: Level) -> Bool {
  tries.size > 0 and every found in tries {
    found.is_split_of(level)
      and found.limits == start.limits
      and found.is_no_worse_than(start, level)
  }
}

fn polish_and_spread(level: Level, take layout: Layout, edit rng: Rng) -> Layout {
  proved require layout.is_split_of(level)
  claim result.is_split_of(level) and result.limits == old layout.limits
  claim result.is_no_worse_than(old layout, level)

  polish(level, edit layout, edit rng)

  // This comes last, since any other move can make room for one more.
  spread_overload(level, edit layout)
  layout
}

// If balance is out of reach, this much more overload is a fair price for tidier borders.
fn overload_margin(level: Level) -> Int { level.total_weight / 100 }

// Takes the try that cuts least, among the balanced ones if there are any. Otherwise it's among
// those within the margin of the lowest overload, counting that of dealing out the nodes by weight.
// If none is, the nodes are dealt out, whatever that cuts.
pub fn choose_or_deal(level: Level, take tries: List<Layout>, edit rng: Rng) -> Layout {
  proved require tries.size > 0
    and every found in tries { found.is_split_of(level) and found.limits == tries[0].limits }
  claim result.is_split_of(level) and result.limits == (old tries)[0].limits
  claim (old tries).has(result)
    or every found in old tries { overload_of(result.rooms) < overload_of(found.rooms) }
  claim every found in old tries {
    if level.is_whole() and overload_of(found.rooms) == 0 { result.is_no_worse_than(found, level) }
  }

  least = tries.map(found => found.overload()).min() else panic("something was tried")
  if least == 0 { return best_scoring(level, tries) }

  var dealt = copy tries[0]
  pack_afresh(level, edit dealt)
  lowest = min(least, dealt.overload())
  margin = overload_margin(level)
  tries.retain(found => found.overload() - lowest <= margin)
  tidiest = tries.find_min_by(found => (level.crossing_weight(found.part_of), found.overload()))
    else return polish_and_spread(level, dealt, edit rng)

  tries.swap_remove(tidiest)
}
