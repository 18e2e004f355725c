// Divides a weighted graph into parts of similar weight, with little edge weight between them.

pub module

import ./goal as goals
import ./graph as graphs

pub type Edge = graphs.Edge
pub type Graph = graphs.Graph
pub type GraphError = graphs.GraphError
pub type Goal = goals.Goal
pub type GoalError = goals.GoalError
pub type Imbalance = goals.Imbalance
pub type Pin = goals.Pin
