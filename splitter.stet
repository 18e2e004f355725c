// Divides a weighted graph into parts of similar weight, with little edge weight between them.

pub module

import ./goal as goals { check_goal, is_goal }
import ./graph as graphs
import ./moves { are_moves, check_budget, cost_between, is_budget, list_moves }
import ./numbering { are_grouped_alike, check_running, is_running_split, match_running }
import ./report as reports {
  check_placement, describe, is_better, is_placement, is_true_of, meets_limits, recount,
  weight_over_limits,
}
import ./search/level { Level }
import ./search/rebalancing { find_rebalanced }
import ./search/refining { find_refined }
import ./search/setup { layout_of, the_search_counts_truly }
import ./search/splitting { find_split }

pub type BudgetError = moves.BudgetError
pub type Edge = graphs.Edge
pub type Graph = graphs.Graph
pub type GraphError = graphs.GraphError
pub type Goal = goals.Goal
pub type GoalError = goals.GoalError
pub type Imbalance = goals.Imbalance
pub type Move = moves.Move
pub type Pin = goals.Pin
pub type PlacementError = reports.PlacementError
pub type Rebalanced = moves.Rebalanced
pub type RunningSplitError = numbering.RunningSplitError
pub type Split = reports.Split

// Splits the graph as the goal asks. There may be no balanced split, or the search may miss one if
// some nodes are heavy, so look at the result's is_balanced. If it's balanced at the default
// imbalance, then at any larger one it's balanced too, and cuts no more. And if it's balanced with
// no pins, then so it is with one node pinned, and cuts no more.
pub fn split(graph: Graph, goal: Goal) -> Split fails GoalError {
  claim succeeds == is_goal(graph, goal)
  claim if succeeds {
    is_placement(graph, goal, result.part_of) and is_true_of(result, graph, goal)
  }

  // This lets proved.stet compare one call with another.
  claim if succeeds { result.part_of == find_split(graph, goal) }

  check_goal(graph, goal)
  describe(graph, goal, find_split(graph, goal))
}

// Improves a split that you already have, given as each node's part. A balanced split stays
// balanced, and its crossing weight never rises. In one that isn't, balance comes first, and may
// cost crossing weight, but the weight over the limits never rises.
pub fn refine(graph: Graph, goal: Goal, part_of: [Int]) -> Split fails GoalError | PlacementError {
  claim succeeds == (is_goal(graph, goal) and is_placement(graph, goal, part_of))
  claim if succeeds {
    is_placement(graph, goal, result.part_of) and is_true_of(result, graph, goal)
  }

  claim if succeeds and meets_limits(graph, goal, part_of) {
    result.is_balanced and result.crossing_weight <= recount(graph, part_of)
  }

  claim if succeeds {
    weight_over_limits(graph, goal, result.part_of) <= weight_over_limits(graph, goal, part_of)
  }

  // This lets proved.stet compare it with rebalance.
  claim if succeeds {
    whole = Level.of(graph, goal.pins)
    result.part_of
      == find_refined(graph, goal, whole, layout_of(graph, goal, whole, part_of)).part_of
  }

  check_goal(graph, goal)
  check_placement(graph, goal, part_of)
  level = Level.of(graph, goal.pins)
  start = layout_of(graph, goal, level, part_of)
  proof the_search_counts_truly(graph, goal, level, start)
  layout = find_refined(graph, goal, level, start)
  proof the_search_counts_truly(graph, goal, level, layout)
  describe(graph, goal, layout.part_of)
}

// Like refine, but the nodes that change part cost no more than the budget in all. A node costs its
// weight, unless you give costs. The result is better than your split, or else nothing moves. If
// balance costs too much you still get a split, so look at its is_balanced.
pub fn rebalance(
  graph: Graph,
  goal: Goal,
  part_of: [Int],
  budget: Int,
  costs: [Int]? = none,
) -> Rebalanced fails GoalError | PlacementError | BudgetError {
  spec charged = costs else graph.node_weights[..]

  claim succeeds
    == (is_goal(graph, goal)
      and is_placement(graph, goal, part_of)
      and is_budget(graph.node_weights.size, budget, charged))
  claim if succeeds {
    is_placement(graph, goal, result.split.part_of) and is_true_of(result.split, graph, goal)
  }

  claim if succeeds { are_moves(result.moves, part_of, result.split.part_of) }
  claim if succeeds {
    result.cost == cost_between(part_of, result.split.part_of, charged)
      and result.cost == result.moves.sum(move => charged.get(move.node) else 0)
      and result.cost <= budget
  }

  claim if succeeds {
    result.moves.is_empty() or is_better(graph, goal, result.split.part_of, part_of)
  }

  claim if succeeds and meets_limits(graph, goal, part_of) {
    result.split.is_balanced and result.split.crossing_weight <= recount(graph, part_of)
  }

  claim if succeeds {
    weight_over_limits(graph, goal, result.split.part_of)
      <= weight_over_limits(graph, goal, part_of)
  }

  // proved.stet puts this in terms of a call to refine.
  claim if succeeds {
    whole = Level.of(graph, goal.pins)
    usual = find_refined(graph, goal, whole, layout_of(graph, goal, whole, part_of)).part_of
    cost_between(part_of, usual, charged) > budget
      or not is_better(graph, goal, usual, result.split.part_of)
  }

  check_goal(graph, goal)
  check_placement(graph, goal, part_of)
  node_costs = costs else graph.node_weights[..]
  check_budget(graph.node_count(), budget, node_costs)

  level = Level.of(graph, goal.pins)
  start = layout_of(graph, goal, level, part_of)
  refined = find_refined(graph, goal, level, start)
  layout = find_rebalanced(level, start, refined, node_costs, budget, goal.seed)
  proof the_search_counts_truly(graph, goal, level, start)
  proof the_search_counts_truly(graph, goal, level, refined)
  proof the_search_counts_truly(graph, goal, level, layout)
  list_moves(part_of, describe(graph, goal, layout.part_of), node_costs)
}

// Describes a fresh split, with its parts renumbered so that less weight changes part from the
// running one. Both are given as each node's part. If the new numbers wouldn't move less, it keeps
// its own. Pinned nodes stay where they're pinned.
pub fn renumber(graph: Graph, goal: Goal, fresh: [Int], running: [Int]) -> Split
    fails GoalError | PlacementError | RunningSplitError {
  claim succeeds
    == (is_goal(graph, goal)
      and is_placement(graph, goal, fresh)
      and is_running_split(graph, goal, running))
  claim if succeeds {
    is_placement(graph, goal, result.part_of) and is_true_of(result, graph, goal)
  }

  claim if succeeds { are_grouped_alike(fresh, result.part_of) }
  claim if succeeds {
    result.crossing_weight == recount(graph, fresh)
      and result.is_balanced == meets_limits(graph, goal, fresh)
  }

  claim if succeeds {
    result.part_of == fresh
      or cost_between(running, result.part_of, graph.node_weights)
        < cost_between(running, fresh, graph.node_weights)
  }

  check_goal(graph, goal)
  check_placement(graph, goal, fresh)
  check_running(graph, goal, running)
  part_of = match_running(graph, goal, fresh, running)

  // If either split is balanced, so is the other.
  proof numbering.grouping_decides_balance(graph, goal, fresh, part_of)
  proof numbering.grouping_decides_balance(graph, goal, part_of, fresh)
  describe(graph, goal, part_of)
}

// Describes a split that you already have, given as each node's part, and moves nothing.
pub fn measure(graph: Graph, goal: Goal, part_of: [Int]) -> Split fails GoalError | PlacementError {
  claim succeeds == (is_goal(graph, goal) and is_placement(graph, goal, part_of))
  claim if succeeds {
    result.part_of == part_of and is_true_of(result, graph, goal)
  }

  check_goal(graph, goal)
  check_placement(graph, goal, part_of)
  describe(graph, goal, part_of)
}
