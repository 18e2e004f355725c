// Shares a budget among the overloaded parts. It goes by weights and costs alone, and leaves the
// choice of nodes to patches.stet.

import ./layout { Layout }
import ./level { Level }

// Which nodes leave first: those that cost least for the overload that they shed, the same but only
// if they fit whole in another part, those that cut least, or those that shed most.
pub type Preference = cheapest | cheapest_that_fit | tidiest | largest

// A node that could leave its part, and how much that would lower the overload.
pub data Offer { node: Int, relief: Int, cost: Int, fits: Bool }

// The lowest rate goes first. Rates only put the nodes in order, so a ratio is given by the bits of
// its float, which are in the same order and sort faster.
pub fn Preference.rate(self, offer: Offer) -> Int {
  match self {
    :cheapest_that_fit if not offer.fits => Int.max_value()
    :cheapest | :cheapest_that_fit => Int((F64(offer.cost) / F64(offer.relief)).bits())
    :tidiest => 0
    :largest => -offer.relief
  }
}

// Returns none unless the node can afford to go to the part, and that would lower the overload.
pub fn offer_of(level: Level, layout: Layout, node: Int, to: Int) -> Offer? {
  weight = level.weights[node]
  relief = min(weight, layout.excess(layout.part_of[node])) - max(0, weight - layout.rooms[to])
  if relief <= 0 or not layout.can_afford(node, to) or not layout.can_leave(level, node) {
    return none
  }

  Offer { node, relief, cost: layout.cost_to_leave(node), fits: weight <= layout.rooms[to] }
}

// Each part's offers. A node that can't help by going to the roomiest part
// can't help by going to any other.
pub fn list_offers(level: Level, layout: Layout) -> List<List<Offer>> {
  roomiest = layout.rooms.find_max_by(room => room) else panic("there's a part")
  var offers = List.filled(layout.part_count(), List<Offer>())
  for node, part in layout.part_of {
    if offer_of(level, layout, node, roomiest) is some(offer) { offers[part].push(offer) }
  }

  offers
}

// A part's next offer, and its excess if the ones before it are taken.
data Turn { rate: Int, excess: Int, part: Int, at: Int }

fn comes_first(a: Turn, b: Turn) -> Bool { (a.rate, b.excess, a.part) < (b.rate, a.excess, b.part) }

// How much overload a part is to shed, and the highest rate that it needs for that.
pub data Ration { relief: Int = 0, top_rate: Int = 0 }

// Returns each part's ration. It spends the budget on paper, a node at a time.
// Among equal rates the heaviest part goes first, so that the heaviest parts come down together.
pub fn ration(
  layout: Layout,
  take offers: List<List<Offer>>,
  preference: Preference,
) -> List<Ration> {
  var turns = Heap<Turn>()
  for part in 0..offers.size {
    offers[part].sort_by(offer => preference.rate(offer))
    first = offers[part].first() else continue
    turn = Turn { rate: preference.rate(first), excess: layout.excess(part), part, at: 0 }
    turns.push(turn, comes_first)
  }

  var rations = List.filled(offers.size, Ration {}), left = layout.budget_left()
  while turns.pop(comes_first) is some(Turn { rate, part, at, .. }) {
    offer = offers[part][at]
    if offer.cost <= left {
      left -= offer.cost
      relief = min(rations[part].relief + offer.relief, layout.excess(part))
      rations[part] = Ration { relief, top_rate: rate }
    }

    excess = layout.excess(part) - rations[part].relief
    if excess > 0 and offers[part].get(at + 1) is some(next) {
      turns.push(Turn { rate: preference.rate(next), excess, part, at: at + 1 }, comes_first)
    }
  }

  rations
}
