// A split of one level while it's being worked on.

import ../report { weight_in }
import ./ledger { Ledger, Price }
import ./level { Level }
import ./proofs/loads
import ./proofs/sums { crossing, gain_of, link_pull, pull }

pub type Layout {
  pub readonly part_of: List<Int>,
  // The most that each part may weigh.
  pub readonly limits: List<Int>,
  // The weight that each part can still take, which is negative if it's over its limit.
  pub readonly rooms: List<Int>,
  // How many nodes each part has.
  pub readonly sizes: List<Int>,
  // Without one, every move is free.
  pub readonly ledger: Ledger? = none,
}
  claim @rooms.size == @limits.size and @sizes.size == @limits.size
  claim every part in @part_of { 0 <= part < @limits.size }

// Every node has a part, the pins are kept, and the running totals are true.
pub spec fn Layout.is_split_of(self, level: Level) -> Bool {
  level.is_placed_by(@part_of) and are_rooms(@rooms, @limits, level.weights, @part_of)
}

spec fn are_rooms(rooms: [Int], limits: [Int], weights: [Int], part_of: [Int]) -> Bool {
  opaque

  rooms.size == limits.size
    and every part, room in rooms { room == limits[part] - weight_in(part, weights, part_of) }
}

// Lower is better, and balance comes first.
pub data Score { overload: Int, crossing_weight: Int }

Score is Ordered

pub fn Layout.new(level: Level, take part_of: List<Int>, take limits: List<Int>) -> Layout {
  proved require level.is_placed_by(part_of) and every part in part_of { 0 <= part < limits.size }
  claim result.is_split_of(level) and result.part_of == old part_of and result.limits == old limits

  var rooms = copy limits, sizes = List.filled(limits.size, 0)
  for node, part in part_of {
    rooms[part] -= level.weights[node]
    sizes[part] += 1
  }

  Layout { part_of, limits, rooms, sizes }
}

pub fn Layout.part_count(self) -> Size { @limits.size }

pub fn Layout.empty_parts(self) -> List<Int> {
  List.filled_by(@part_count(), part => part).filter(part => @sizes[part] == 0)
}

pub fn Layout.load(self, part: Int) -> Int { @limits[part] - @rooms[part] }

pub fn Layout.set_limit(edit self, part: Int, limit: Int) {
  @rooms[part] = limit - @load(part)
  @limits[part] = limit
}

pub fn Layout.excess(self, part: Int) -> Int { max(0, -@rooms[part]) }

pub spec fn overload_of(rooms: [Int]) -> Int {
  claim result >= 0

  rooms.sum(room => max(0, -room))
}

// The total weight over the limits.
pub fn Layout.overload(self) -> Int {
  claim result == overload_of(@rooms)

  var total = 0
  for part in 0..@part_count() { total += @excess(part) }
  total
}

// It has no more weight over the limits, and if the earlier one had none, it cuts no more.
pub spec fn Layout.is_no_worse_than(self, earlier: Layout, level: Level) -> Bool {
  overload_of(@rooms) <= overload_of(earlier.rooms)
    and (overload_of(earlier.rooms) > 0
      or crossing(level.edges, @part_of) <= crossing(level.edges, earlier.part_of))
}

// It has less weight over the limits, or as much and a lower crossing weight.
pub spec fn Layout.is_better_than(self, other: Layout, level: Level) -> Bool {
  overload_of(@rooms) < overload_of(other.rooms)
    or (overload_of(@rooms) == overload_of(other.rooms)
      and crossing(level.edges, @part_of) < crossing(level.edges, other.part_of))
}

pub fn Layout.score(self, level: Level) -> Score {
  Score { overload: @overload(), crossing_weight: level.crossing_weight(@part_of) }
}

// Whether the node has an edge to another part.
pub inline fn Layout.is_on_border(self, level: Level, node: Int) -> Bool {
  home = @part_of[node]
  level.links_of(node).any(link => @part_of[link.neighbor] != home)
}

// A part keeps its last node, since a caller who asked for four parts has no use for three.
pub fn Layout.can_spare_a_node(self, part: Int) -> Bool { @sizes[part] > 1 }

pub fn Layout.can_leave(self, level: Level, node: Int) -> Bool {
  level.is_free(node) and @can_spare_a_node(@part_of[node])
}

pub fn Layout.set_ledger(edit self, take ledger: Ledger) { @ledger = ledger }

pub fn Layout.set_price(edit self, price: Price) {
  if edit @ledger is some(ledger) { ledger.price = price }
}

// The fall in crossing weight that would just be worth a charge.
pub fn Layout.toll(self, charge: Int) -> Int {
  ledger = @ledger else return 0
  (F64(charge) * ledger.price).to_int_clamped(Int.min_value(), Int.max_value())
}

pub fn Layout.budget_left(self) -> Int { @ledger?.left else Int.max_value() }

pub fn Layout.charge(self, node: Int, to: Int) -> Int {
  if @ledger is some(ledger) { ledger.charge(node, @part_of[node], to) } else { 0 }
}

// What a node adds to the total cost by going anywhere but home.
pub fn Layout.cost_to_leave(self, node: Int) -> Int {
  if @ledger is some(ledger) and @part_of[node] == ledger.homes[node] {
    ledger.costs[node]
  } else {
    0
  }
}

pub fn Layout.can_afford_to_leave(self, node: Int) -> Bool {
  @cost_to_leave(node) <= @budget_left()
}

pub fn Layout.can_afford(self, node: Int, to: Int) -> Bool { @charge(node, to) <= @budget_left() }

// Nodes are in the same group if they have the same part, and the same home if there's a ledger.
pub fn Layout.groups(self) -> List<Int> {
  claim result.size == @part_of.size
  claim every node, part in @part_of { result[node].floor_mod(@limits.size) == part }

  ledger = @ledger else return @part_of
  List.filled_by(@part_of.size, node => ledger.homes[node] * @part_count() + @part_of[node])
}

pub fn Layout.move(edit self, level: Level, node: Int, to: Int) {
  proved require @is_split_of(level) and level.can_move(node) and 0 <= to < @limits.size
  claim @is_split_of(level) and @part_of == (old @part_of).with_item_at(node, to)
  claim if level.weights[node] <= (old @rooms)[to] {
    overload_of(@rooms) <= overload_of(old @rooms)
  }

  claim crossing(level.edges, @part_of)
    == crossing(level.edges, old @part_of) - gain_of(level.edges, old @part_of, node, to)

  prove every part in 0..@rooms.size {
    weight_in(part, level.weights, @part_of.with_item_at(node, to))
      == weight_in(part, level.weights, @part_of)
        + (if part == to { level.weights[node] } else { 0 })
        - (if part == @part_of[node] { level.weights[node] } else { 0 })
  } by {
    loads.a_move_shifts_weight(level.weights, @part_of, node, to, part)
  }

  proof sums.a_move_gains(level.edges, @part_of, node, to)
  from = replace(edit @part_of[node], to)
  @rooms[from] += level.weights[node]
  @rooms[to] -= level.weights[node]
  @sizes[from] -= 1
  @sizes[to] += 1
  if edit @ledger is some(ledger) { ledger.left -= ledger.charge(node, from, to) }
}

// A move of a node to another part. Its gain is how much it lowers the crossing weight.
pub data CandidateMove { to: Int, gain: Int }

// How strongly one node is tied to each part. It's reused from node to node.
pub type Ties {
  pub readonly weight_to: List<Int>,
  touched: List<Int> = [],
  pub readonly home: Int = 0,
}
  claim every part in @touched { 0 <= part < @weight_to.size }
  claim every part, weight in @weight_to { weight == 0 or @touched.has(part) }

pub fn Ties.new(part_count: Size) -> Ties { Ties { weight_to: List.filled(part_count, 0) } }

pub fn Ties.gather(edit self, level: Level, layout: Layout, node: Int) {
  claim layout.part_of.get(node) == @home and @weight_to.size == old @weight_to.size
  claim every part, weight in @weight_to {
    weight == pull(level.edges, node, layout.part_of, part)
  } by {
    sums.links_give_the_pull(level.links_of(node), level.edges, node, layout.part_of, part)
  }

  for at, part in @touched {
    invariant every other, weight in @weight_to { weight == 0 or @touched[at..].has(other) }

    @weight_to[part] = 0
  }

  @touched.clear()
  @home = layout.part_of[node]
  links = level.links_of(node)
  for at, link in links {
    invariant every other, weight in @weight_to {
      weight == link_pull(links[..at], layout.part_of, other)
    }

    part = layout.part_of[link.neighbor]
    if @weight_to[part] == 0 { @touched.push(part) }
    @weight_to[part] += link.weight
  }
}

// The weight of the node's edges within its own part.
pub fn Ties.at_home(self) -> Int { @weight_to[@home] }

pub fn Ties.move_to(self, part: Int) -> CandidateMove {
  CandidateMove { to: part, gain: @weight_to[part] - @at_home() }
}

// The best move to a part that the node has an edge to, among those that are allowed.
pub fn Ties.best_move(self, is_allowed: fn(Int) -> Bool) -> CandidateMove? {
  claim if result is some(move) {
    move.to != @home and is_allowed(move.to) and move == @move_to(move.to)
  }

  var best = @home, strongest = 0
  for part in @touched {
    if part != @home and @weight_to[part] > strongest and is_allowed(part) {
      (best, strongest) = (part, @weight_to[part])
    }
  }

  if best == @home { none } else { @move_to(best) }
}
