// Rebalances a mesh of a million nodes after a hot spot, on budgets of several sizes.

import random
import splitter { Goal, Graph, Rebalanced }
import ./support/counts { reported_overload }
import ./support/shapes { blocks, grid }

const side = 1000
const nodes = side * side

fn main() {
  weights = List.filled_by(nodes, node => {
    if 100 <= node / side < 366 and 100 <= node % side < 366 { 4 } else { 1 }
  })

  mesh = Graph(weights, grid(side, side).edges)
  goal = Goal { parts: 16 }
  start = blocks(side, 4)
  excess = reported_overload(splitter.measure(mesh, goal, start))

  // The blocks cut 6,000.
  for budget in [excess / 2, excess * 11 / 10] {
    found = splitter.rebalance(mesh, goal, start, budget)
    recount(start, weights, budget, found)
    if reported_overload(found.split) > max(0, excess - budget + 3) {
      panic("the budget is wasted")
    }

    if found.split.crossing_weight > 7500 { panic("the patches aren't compact") }
  }

  // Nodes that were picked without regard to cost would need over twice this budget.
  var rng = random.new(1)
  costs = List.filled_by(nodes, _ => 1 + rng.below(100))
  thrifty = splitter.rebalance(mesh, goal, start, 10 * excess, costs)
  recount(start, costs, 10 * excess, thrifty)
  if not thrifty.split.is_balanced { panic("the cheap nodes aren't preferred") }
}

fn recount(start: [Int], costs: [Int], budget: Int, found: Rebalanced) {
  var part_of = copy start
  for move in found.moves { part_of[move.node] = move.to }
  if part_of != found.split.part_of { panic("the moves don't give the split") }
  if found.cost != found.moves.sum(move => costs[move.node]) { panic("the cost is wrong") }
  if found.cost > budget { panic("the cost is over the budget") }
}
