// Divides a weighted graph into parts of similar weight, with little edge weight between them.

pub module

import ./goal as goals { is_goal }
import ./graph as graphs
import ./report as reports { is_placement, is_true_of, report }

pub type Edge = graphs.Edge
pub type Graph = graphs.Graph
pub type GraphError = graphs.GraphError
pub type Goal = goals.Goal
pub type GoalError = goals.GoalError
pub type Imbalance = goals.Imbalance
pub type Pin = goals.Pin
pub type PlacementError = reports.PlacementError
pub type Split = reports.Split

// Describes a split that you already have, given as each node's part, and moves nothing.
pub fn measure(graph: Graph, goal: Goal, part_of: [Int]) -> Split fails GoalError | PlacementError {
  claim succeeds == (is_goal(graph, goal) and is_placement(graph, goal, part_of))
  claim if succeeds {
    result.part_of == part_of and is_true_of(result, graph, goal)
  }

  report(graph, goal, part_of)
}
