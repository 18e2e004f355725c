// Rebalances a mesh of a million nodes after a hot spot, on budgets of several sizes.

import random
import splitter { Edge, Goal, Graph, Rebalanced, Split }

const side = 1000
const nodes = side * side

fn main() {
  var edges = List<Edge>()
  for node in 0..nodes {
    if node % side > 0 { edges.push(Edge { a: node - 1, b: node }) }
    if node >= side { edges.push(Edge { a: node - side, b: node }) }
  }

  weights = List.filled_by(nodes, node => {
    if 100 <= node / side < 366 and 100 <= node % side < 366 { 4 } else { 1 }
  })

  mesh = Graph(weights, edges)
  goal = Goal { parts: 16 }
  blocks = List.filled_by(nodes, node => node / side / 250 * 4 + node % side / 250)
  excess = overload(splitter.measure(mesh, goal, blocks))

  // The blocks cut 6,000.
  for budget in [excess / 2, excess * 11 / 10] {
    found = splitter.rebalance(mesh, goal, blocks, budget)
    recount(blocks, weights, budget, found)
    if overload(found.split) > max(0, excess - budget + 3) { panic("the budget is wasted") }
    if found.split.crossing_weight > 7500 { panic("the patches aren't compact") }
  }

  // Nodes that were picked without regard to cost would need over twice this budget.
  var rng = random.new(1)
  costs = List.filled_by(nodes, _ => 1 + rng.below(100))
  thrifty = splitter.rebalance(mesh, goal, blocks, 10 * excess, costs)
  recount(blocks, costs, 10 * excess, thrifty)
  if not thrifty.split.is_balanced { panic("the cheap nodes aren't preferred") }
}

fn overload(split: Split) -> Int {
  split.part_weights.sum(weight => max(0, weight - split.limit))
}

fn recount(start: [Int], costs: [Int], budget: Int, found: Rebalanced) {
  var part_of = copy start
  for move in found.moves { part_of[move.node] = move.to }
  if part_of != found.split.part_of { panic("the moves don't give the split") }
  if found.cost != found.moves.sum(move => costs[move.node]) { panic("the cost is wrong") }
  if found.cost > budget { panic("the cost is over the budget") }
}
