test "a graph keeps what it was given" {
  graph = Graph([2, 0, 5], [Edge { a: 0, b: 2 }, Edge { a: 1, b: 1, weight: 0 }])
  expect graph.node_count() == 3 and graph.total_weight == 7
  expect graph.edges.map(edge => edge.weight) == [1, 0]
  expect Graph([], []).node_count() == 0
}

test "a bad node or edge is refused by its position" {
  good = Edge { a: 0, b: 1 }
  expect Graph([1, -1], []) fails :negative_node_weight(1)
  expect Graph([1, 1], [good, Edge { a: 0, b: 1, weight: -1 }]) fails :negative_edge_weight(1)
  expect Graph([1, 1], [good, Edge { a: each(-1, 2), b: 1 }]) fails :edge_to_unknown_node(1)
  expect Graph([1, 1], [Edge { a: 0, b: each(-1, 2) }, good]) fails :edge_to_unknown_node(0)
}

test "weights may add up to the largest Int, and no further" {
  most = Int.max_value()
  heavy = Edge { a: 0, b: 1, weight: most }
  expect Graph([most - 1, 1], [heavy]).total_weight == most
  expect Graph([most, 1], []) fails :node_weights_overflow
  expect Graph([1, 1], [heavy, Edge { a: 1, b: 0 }]) fails :edge_weights_overflow
}
