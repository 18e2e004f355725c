// Keeps track of what a split costs. A node is paid for while it's away from its home, which is the
// part that the caller had it in.

// left is what remains of the budget.
pub data Ledger { homes: List<Int>, costs: List<Int>, left: Int }

// What a move adds to the total cost. It's negative if the node goes home.
pub fn Ledger.charge(self, node: Int, from: Int, to: Int) -> Int {
  @costs[node] * (Int(from == @homes[node]) - Int(to == @homes[node]))
}

pub fn moving_cost(homes: [Int], part_of: [Int], costs: [Int]) -> Int {
  var total = 0
  for node, cost in costs {
    if part_of[node] != homes[node] { total += cost }
  }

  total
}
