// Shares a budget among the overloaded parts. It goes by weights and costs alone, and leaves the
// choice of nodes to patches.stet.

import ./layout { Layout }
import ./level { Level }

// How much overload a part is to shed.
pub data Ration { relief: Int = 0 }

// A node that could leave its part, and how much that would lower the overload.
pub data Offer { node: Int, relief: Int, cost: Int }

// Rates only put the nodes in order, so floats are exact enough.
pub fn Offer.rate(self) -> F64 { F64(@cost) / F64(@relief) }

// Returns none unless the node can afford to go to the part, and that would lower the overload.
pub fn offer_of(level: Level, layout: Layout, node: Int, to: Int) -> Offer? {
  weight = level.weights[node]
  relief = min(weight, layout.excess(layout.part_of[node])) - max(0, weight - layout.rooms[to])
  if relief <= 0 or not layout.can_afford(node, to) or not layout.can_leave(level, node) {
    return none
  }

  // A refund isn't counted on, since the node may end up in another part.
  Offer { node, relief, cost: max(0, layout.charge(node, to)) }
}

// Each part's offers, from the lowest rate up. A node that can't help by going to the roomiest part
// can't help by going to any other.
pub fn list_offers(level: Level, layout: Layout) -> List<List<Offer>> {
  roomiest = layout.rooms.find_max_by(room => room) else panic("there's a part")
  var offers = List.filled(layout.part_count(), List<Offer>())
  for node, part in layout.part_of {
    if offer_of(level, layout, node, roomiest) is some(offer) { offers[part].push(offer) }
  }

  for edit listed in offers { listed.sort_by(offer => offer.rate()) }
  offers
}

// A part's next offer, and its excess if the ones before it are taken.
data Turn { rate: F64, excess: Int, part: Int, at: Int }

fn comes_first(a: Turn, b: Turn) -> Bool { (a.rate, b.excess, a.part) < (b.rate, a.excess, b.part) }

// Spends the budget on paper, a node at a time. The lowest rate goes first, and among equal rates
// the heaviest part, so that the heaviest parts come down together.
pub fn ration(layout: Layout, offers: [List<Offer>]) -> List<Ration> {
  var turns = Heap<Turn>()
  for part, listed in offers {
    first = listed.first() else continue
    turns.push(Turn { rate: first.rate(), excess: layout.excess(part), part, at: 0 }, comes_first)
  }

  var rations = List.filled(offers.size, Ration {}), left = layout.budget_left()
  while turns.pop(comes_first) is some(Turn { part, at, .. }) {
    offer = offers[part][at]
    edit given = rations[part]
    if offer.cost <= left {
      left -= offer.cost
      given.relief = min(given.relief + offer.relief, layout.excess(part))
    }

    excess = layout.excess(part) - given.relief
    if excess > 0 and offers[part].get(at + 1) is some(next) {
      turns.push(Turn { rate: next.rate(), excess, part, at: at + 1 }, comes_first)
    }
  }

  rations
}
