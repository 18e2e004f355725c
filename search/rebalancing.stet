// The search for `rebalance`, which seeks the best split that a budget pays for.

import random { Rng }
import ../moves { cost_between, is_budget }
import ./borders { improve_borders }
import ./layout { Layout, Ties }
import ./ledger { Ledger, moving_cost }
import ./level { Level }
import ./multilevel { best_scoring, polish }
import ./pack { trade_nodes }
import ./patches { shed_within_budget }
import ./ration { Offer, Preference, list_offers }
import ./roomiest { Roomiest }
import ./shed { should_leave }

// The prices that are tried, as fractions of the opening price.
const price_steps = [0.7, 0.35, 0.1, 0.02]

// A node that sheds as much as this many average ones earns the largest nodes a try of their own.
const nodes_in_large_offer = 16

// Returns the start, unless it finds a better split within the budget. `refined` is what
// find_refined made of the start, and the result is no worse than that if the budget covers it.
pub fn find_rebalanced(
  level: Level,
  start: Layout,
  refined: Layout,
  costs: [Int],
  budget: Int,
  seed: Int,
) -> Layout {
  proved require start.is_split_of(level) and level.is_whole()
  proved require refined.is_split_of(level) and refined.limits == start.limits
  proved require is_budget(level.weights.size, budget, costs)
  claim result.is_split_of(level) and result.limits == start.limits
  claim cost_between(start.part_of, result.part_of, costs) <= budget
  claim result.part_of == start.part_of or result.is_better_than(start, level)
  claim cost_between(start.part_of, refined.part_of, costs) > budget
    or not refined.is_better_than(result, level)

  var best = copy start
  keep_better(level, edit best, refined, start.part_of, costs, budget)

  left = budget - moving_cost(start.part_of, refined.part_of, costs)
  if left >= 0 {
    var trimmed = copy refined
    trimmed.set_ledger(Ledger { homes: start.part_of, costs, left })
    send_home(level, edit trimmed, start.part_of)
    shed_within_budget(level, edit trimmed)
    keep_better(level, edit best, trimmed, start.part_of, costs, budget)
  }

  var funded = copy start, rng = random.new(seed)
  funded.set_ledger(Ledger { homes: start.part_of, costs, left: budget })
  var tries = ways_to_shed(level, funded)
  for edit found in tries {
    tidy_up(level, edit found, start, edit rng)
    send_home(level, edit found, start.part_of)

    // This comes last too, since any other move can leave room or budget for one more.
    shed_within_budget(level, edit found)
  }

  direct = tries.min_by(found => rank_of(level, found)) else panic("something was tried")
  keep_better(level, edit best, direct, start.part_of, costs, budget)
  best
}

// Like a score, except that the heaviest part counts before the crossing weight, and the cost
// after.
fn rank_of(level: Level, layout: Layout) -> (Int, Int, Int, Int) {
  least_room = layout.rooms.min() else panic("there's a part")
  cut = level.crossing_weight(layout.part_of)
  (layout.overload(), max(0, -least_room), cut, -layout.budget_left())
}

// The tries that are worth finishing, each with as much overload shed as the budget pays for.
fn ways_to_shed(level: Level, start: Layout) -> List<Layout> {
  proved require start.is_split_of(level)
  claim every found in result { found.is_split_of(level) and found.limits == start.limits }

  if start.overload() == 0 { return [start] }
  if level.is_small() {
    shed_every_way(level, start)
  } else {
    [shed_the_likeliest_way(level, start)]
  }
}

// A small graph gets a try for each preference, and one that lets the border search swap nodes
// first.
fn shed_every_way(level: Level, start: Layout) -> List<Layout> {
  proved require start.is_split_of(level)
  claim every found in result { found.is_split_of(level) and found.limits == start.limits }

  var swapped = copy start
  improve_borders(level, edit swapped)
  Preference.all.map(preference => after_shedding(level, start, preference))
    + [after_shedding(level, swapped, :cheapest)]
}

// There's only time to finish one try for a large graph. It sheds the tidiest nodes if the budget
// stretches to that, and otherwise the cheapest.
fn shed_the_likeliest_way(level: Level, start: Layout) -> Layout {
  proved require start.is_split_of(level)
  claim result.is_split_of(level) and result.limits == start.limits

  offers = list_offers(level, start)
  var tries = List<Layout>()
  if typical_cost(start, offers) <= F64(start.budget_left()) {
    tries.push(after_shedding(level, start, :tidiest))
  }

  if tries.all(found => found.overload() > 0) {
    tries.push(after_shedding(level, start, :cheapest))
  }

  usual = best_scoring(level, tries)
  if not has_large_offer(level, offers, start.overload() - usual.overload()) { return usual }

  // Those nodes can use up what a heavy one needs. Shedding the largest begins with the best single
  // move, so no single move does better.
  largest = after_shedding(level, start, :largest)
  if rank_of(level, largest) < rank_of(level, usual) { largest } else { usual }
}

// Whether one node would shed as much as a whole try did, or as much as many average nodes.
fn has_large_offer(level: Level, offers: [List<Offer>], relief: Int) -> Bool {
  average = level.average_weight(:floor)
  offers.any(listed => {
    listed.any(offer => offer.relief >= relief or offer.relief / nodes_in_large_offer > average)
  })
}

// About what it would cost to shed all that can be, if the nodes were picked at random.
fn typical_cost(layout: Layout, all_offers: [List<Offer>]) -> F64 {
  var total = 0.0
  for part, offers in all_offers {
    if offers.is_empty() { continue }
    relief = offers.sum(offer => offer.relief)
    needed = min(relief, layout.excess(part))
    total += F64(offers.sum(offer => offer.cost)) / F64(relief) * F64(needed)
  }

  total
}

fn after_shedding(level: Level, take layout: Layout, preference: Preference) -> Layout {
  proved require layout.is_split_of(level)
  claim result.is_split_of(level) and result.limits == old layout.limits

  shed_within_budget(level, edit layout, preference)
  if cheapest_misfits(level, layout).is_empty() { return layout }

  // It's room that ran out, and not the budget. `repack` would move too many nodes.
  trade_nodes(level, edit layout)
  shed_within_budget(level, edit layout, preference)

  // Each part's cheapest node leaves although it doesn't fit, and lighter ones make way for it.
  var forced = copy layout, roomiest = Roomiest(layout.rooms)
  for from, node in cheapest_misfits(level, layout) {
    if not forced.can_afford_to_leave(node) or not forced.can_leave(level, node) { continue }
    to = roomiest.find(forced.rooms)
    forced.move(level, node, to)
    for part in [from, to] { roomiest.update(forced.rooms, part) }
  }

  shed_within_budget(level, edit forced, :cheapest_that_fit)
  if forced.overload() < layout.overload() { forced } else { layout }
}

// For each overloaded part, the cheapest node that the budget would let it shed if there were room.
fn cheapest_misfits(level: Level, layout: Layout) -> Map<Int, Int> {
  var cheapest = Map<Int, Int>()
  for node, part in layout.part_of {
    if not should_leave(level, layout, node) or not layout.can_afford_to_leave(node) { continue }
    edit known = cheapest.get_or_insert(part, node)
    if layout.cost_to_leave(node) < layout.cost_to_leave(known) { known = node }
  }

  cheapest
}

// Spends what's left of the budget on the borders. An overloaded part is held to the weight that it
// has, or it could take on another's overload, and the heaviest part would get heavier.
fn tidy_up(level: Level, edit layout: Layout, start: Layout, edit rng: Rng) {
  proved require layout.is_split_of(level)
  claim layout.is_split_of(level) and layout.limits == old layout.limits

  if level.crossing_weight(layout.part_of) == 0 { return }

  limits = copy layout.limits
  for part, limit in limits { layout.set_limit(part, max(limit, layout.load(part))) }
  if is_riddled(level, layout, start) {
    improve_borders(level, edit layout, rounds: 2)
  } else {
    buy_bargains(level, edit layout)
    polish(level, edit layout, edit rng)
  }

  for part, limit in limits { layout.set_limit(part, limit) }
}

// Whether shedding cheap nodes from all over has put another fifth of a large graph on a border. A
// full search of so long a border would take several times as long as refining did.
fn is_riddled(level: Level, layout: Layout, start: Layout) -> Bool {
  not level.is_small()
    and border_size(level, layout) - border_size(level, start) > level.node_count() / 5
}

fn border_size(level: Level, layout: Layout) -> Int {
  var count = 0
  for node in 0..level.node_count() { count += Int(layout.is_on_border(level, node)) }
  count
}

// The border search takes gains as it meets them, and could spend the whole budget on poor ones. So
// it first makes a few rounds at falling prices.
fn buy_bargains(level: Level, edit layout: Layout) {
  proved require layout.is_split_of(level)
  claim layout.is_split_of(level) and layout.limits == old layout.limits

  price = opening_price(level, layout) else return
  for fraction in price_steps {
    layout.set_price(price * fraction)
    improve_borders(level, edit layout, rounds: 1)
  }

  layout.set_price(0.0)
}

// The price at which the budget would just run out, if each border node's move saved all its edges
// to another part and cut none. Returns none if there's nothing to buy.
fn opening_price(level: Level, layout: Layout) -> F64? {
  var ties = Ties(layout.part_count()), bargains = List<(F64, Int)>()
  for node in 0..level.node_count() {
    cost = layout.cost_to_leave(node)
    if not 0 < cost <= layout.budget_left() or not level.is_free(node) { continue }
    ties.gather(level, layout, node)
    move = ties.best_move(_ => true) else continue
    bargains.push((F64(ties.weight_to[move.to]) / F64(cost), cost))
  }

  bargains.sort_by(bargain => -bargain.0)
  var left = layout.budget_left()
  for (price, cost) in bargains {
    left -= cost
    if left <= 0 { return price }
  }

  bargains.last()?.0
}

// Takes back each move that gains nothing, if the node's home has room for it.
fn send_home(level: Level, edit layout: Layout, homes: [Int]) {
  proved require layout.is_split_of(level)
    and every home in homes { 0 <= home < layout.limits.size }
  claim layout.is_split_of(level) and layout.limits == old layout.limits

  var ties = Ties(layout.part_count())
  for node, home in homes {
    if layout.part_of[node] == home or level.weights[node] > layout.rooms[home] { continue }
    ties.gather(level, layout, node)
    if ties.move_to(home).gain >= 0 and layout.can_leave(level, node) {
      layout.move(level, node, home)
    }
  }
}

// A try has to be within the budget, and either score better or score the same for less.
fn keep_better(
  level: Level,
  edit best: Layout,
  found: Layout,
  homes: [Int],
  costs: [Int],
  budget: Int,
) {
  proved require best.is_split_of(level) and found.is_split_of(level) and level.is_whole()

  spec found_cost = cost_between(homes, found.part_of, costs)
  spec wins = found.is_better_than(old best, level)
    or (not (old best).is_better_than(found, level)
      and found_cost < cost_between(homes, old best.part_of, costs))
  claim identical(best, if found_cost <= budget and wins { found } else { old best })

  cost = moving_cost(homes, found.part_of, costs)
  if cost > budget { return }
  if (found.score(level), cost) < (best.score(level), moving_cost(homes, best.part_of, costs)) {
    best = found
  }
}
