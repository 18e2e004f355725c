// What the caller may spend on moving nodes, and the list of the moves that were made.

import ./report { Split }

pub data Move { node: Int, from: Int, to: Int }

pub type Rebalanced {
  pub readonly split: Split,
  // The nodes that end in another part, once each and in increasing order.
  pub readonly moves: List<Move>,
  // The total cost of the moves.
  pub readonly cost: Int,
}

pub type BudgetError = negative_budget | wrong_cost_count | negative_cost(Int) | costs_overflow

BudgetError is Shown {
  fn text(self) -> Text {
    match self {
      :negative_budget => "the budget can't be negative"
      :wrong_cost_count => "the list has to give one cost for each node of the graph"
      :negative_cost(node) => "node {node} has a negative cost"
      :costs_overflow => "the costs add up to more than an Int holds"
    }
  }
}

pub fn check_budget(node_count: Size, budget: Int, costs: [Int]) fails BudgetError {
  claim succeeds == is_budget(node_count, budget, costs)

  if budget < 0 { fail :negative_budget }
  if costs.size != node_count { fail :wrong_cost_count }

  var total = 0
  for node, cost in costs {
    if cost < 0 { fail :negative_cost(node) }
    total = total.checked_add(cost) else fail :costs_overflow
  }
}

// Compares the split with the caller's own, so a node that moved twice, or came back, counts
// rightly.
pub fn list_moves(start: [Int], take split: Split, costs: [Int]) -> Rebalanced {
  require split.part_of.size == start.size, costs.size == start.size
  claim identical(result.split, old split)
  claim are_moves(result.moves, start, result.split.part_of)
  claim result.cost == cost_between(start, result.split.part_of, costs)
  claim result.cost == result.moves.sum(move => costs.get(move.node) else 0)

  var moves = List<Move>(), cost = 0
  for node, from in start {
    to = split.part_of[node]
    if to == from { continue }
    moves.push(Move { node, from, to })
    cost += costs[node]
  }

  Rebalanced { split, moves, cost }
}

// The claims about rebalancing are written in these terms, and those of report.stet.

pub spec fn is_budget(node_count: Int, budget: Int, costs: [Int]) -> Bool {
  budget >= 0
    and costs.size == node_count
    and (every cost in costs { cost >= 0 })
    and costs.sum() <= Int.max_value()
}

// Each move takes a node from its old part to a different, new one. They're in increasing order of
// their nodes, and a node that has none stays where it was.
pub spec fn are_moves(moves: [Move], before: [Int], after: [Int]) -> Bool {
  (every move in moves {
    before.get(move.node) == move.from and after.get(move.node) == move.to and move.from != move.to
  })
    and (every i in 1..moves.size { moves[i - 1].node < moves[i].node })
    and every node, part in before {
      after.get(node) == part or any move in moves { move.node == node }
    }
}

// The total cost of the nodes whose parts differ.
pub spec fn cost_between(before: [Int], after: [Int], costs: [Int]) -> Int {
  claim if before == after { result == 0 }
  claim if costs.all(one => one >= 0) { result >= 0 }

  cost = costs.last() else return 0
  node = costs.size - 1
  cost_between(before, after, costs[..node])
    + if before.get(node) != after.get(node) { cost } else { 0 }
}
