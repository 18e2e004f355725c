// Keeps track of what a split costs. A node is paid for while it's away from its home, which is the
// part that the caller had it in.

import ../moves { cost_between }

// How much crossing weight the border search has to save for each unit that it spends.
pub type Price = F64 where it >= 0.0

pub data Ledger {
  homes: List<Int>,
  costs: List<Int>,
  // What remains of the budget.
  left: Int,
  price: Price = 0.0,
}

// What a move adds to the total cost. It's negative if the node goes home.
pub fn Ledger.charge(self, node: Int, from: Int, to: Int) -> Int {
  @costs[node] * (Int(from == @homes[node]) - Int(to == @homes[node]))
}

// The same ledger for a smaller graph, whose nodes were merged only with others of the same home.
pub fn Ledger.merged(self, merged_into: [Int], count: Size) -> Ledger {
  var homes = List.filled(count, 0), costs = List.filled(count, 0)
  for node, merged in merged_into {
    homes[merged] = @homes[node]
    costs[merged] += @costs[node]
  }

  Ledger { homes, costs, left: @left }
}

pub fn moving_cost(homes: [Int], part_of: [Int], costs: [Int]) -> Int {
  claim result == cost_between(homes, part_of, costs)

  var total = 0
  for node, cost in costs {
    if part_of[node] != homes[node] { total += cost }
  }

  total
}
