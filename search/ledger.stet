// Keeps track of what a split costs. A node is paid for while it's away from its home, which is the
// part that the caller had it in.

pub fn moving_cost(homes: [Int], part_of: [Int], costs: [Int]) -> Int {
  var total = 0
  for node, cost in costs {
    if part_of[node] != homes[node] { total += cost }
  }

  total
}
