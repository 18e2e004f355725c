// Examples of rebalancing within a budget.

import splitter { BudgetError, Goal, GoalError, Graph, Move, Pin, PlacementError, Split, rebalance }
import ../samples { edge, grid }

const halves = Goal { parts: 2 }

// Its nodes weigh 1.
fn chain(edge_weights: [Int]) -> Graph {
  edges = List.filled_by(edge_weights.size, at => edge(at, at + 1, edge_weights[at]))
  Graph(List.filled(edges.size + 1, 1), edges)
}

fn to_part_1(nodes: [Int]) -> List<Move> { nodes.map(node => Move { node, from: 0, to: 1 }) }

fn overload(split: Split) -> Int {
  split.part_weights.sum(weight => max(0, weight - split.limit))
}

test "nothing moves on a budget of 0" {
  found = rebalance(grid(8, 1), halves, [0, 0, 0, 0, 0, 0, 0, 1], 0)
  expect found.moves == [] and found.cost == 0
  expect not found.split.is_balanced and found.split.crossing_weight == 1
}

test "a budget that covers balance is spent only as far as it helps" {
  found = rebalance(grid(8, 1), halves, [0, 0, 0, 0, 0, 0, 0, 1], each(3, Int.max_value()))
  expect found.moves == to_part_1([4, 5, 6]) and found.cost == 3
  expect found.split.is_balanced and found.split.crossing_weight == 1
}

test "the budget outranks the standard of dealing" {
  jobs = Graph([20, 45, 50, 5, 95, 95, 85], grid(7, 1).edges)
  start = [0, 0, 0, 1, 1, 2, 2]
  stuck = rebalance(jobs, Goal { parts: 3 }, start, 84)
  expect stuck.moves == [] and stuck.split.limit == 135 and overload(stuck.split) == 45
  expect overload(rebalance(jobs, Goal { parts: 3 }, start, 395).split) == 5
}

test "a bad budget or bad costs are refused" {
  graph = chain([1, 2, 3])
  start = [0, 0, 0, 1]
  expect rebalance(graph, halves, start, -1) fails BudgetError.negative_budget
  expect rebalance(graph, halves, start, 1, [1, -1, 1, 1]) fails BudgetError.negative_cost(1)
  expect rebalance(
    graph,
    halves,
    start,
    1,
    List.filled(each(0, 3, 5), 1),
  ) fails BudgetError.wrong_cost_count
  expect rebalance(graph, halves, start, 1, [
    Int.max_value(),
    1,
    0,
    0,
  ]) fails BudgetError.costs_overflow
  expect "{BudgetError.negative_cost(1)}" == "node 1 has a negative cost"
}

test "what refine refuses is refused with the same error, whatever the budget" {
  graph = chain([1, 2, 3])
  budget = each(-1, 1)
  pin = Pin { node: 0, part: 1 }
  expect rebalance(
    graph,
    Goal { parts: 2, pins: [pin] },
    [0, 0, 0, 1],
    budget,
  ) fails PlacementError.broken_pin(Pin { node: 0, part: 1 })
  expect rebalance(graph, halves, [0, 0, 1], budget) fails PlacementError.wrong_node_count
  expect rebalance(graph, Goal { parts: 0 }, [0, 0, 0, 1], budget) fails GoalError.no_parts
}

test "a graph with no nodes is balanced at no cost" {
  found = rebalance(Graph([], []), halves, [], 0)
  expect found.split.is_balanced and found.moves == [] and found.cost == 0
}
