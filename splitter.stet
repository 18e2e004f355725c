// Divides a weighted graph into parts of similar weight, with little edge weight between them.

pub module

import ./graph as graphs

pub type Edge = graphs.Edge
pub type Graph = graphs.Graph
pub type GraphError = graphs.GraphError
