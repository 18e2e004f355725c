// Examples of measuring a split.

import splitter { Goal, Graph, Pin, PlacementError, measure }
import ../support/shapes { edge }

test "a measured split has its weights, its crossing weight and its outside neighbors" {
  graph = Graph([1, 2, 3, 4], [edge(0, 1, 5), edge(3, 1, 2), edge(1, 2, 7), edge(0, 2, 1)])
  measured = measure(graph, Goal { parts: 3 }, [0, 0, 1, 2])
  expect measured.crossing_weight == 10 and measured.part_weights == [3, 3, 4]
  expect measured.outside_neighbors == [[2, 3], [0, 1], [1]]
}

test "a part at its limit is balanced, and one just over it isn't" {
  graph = Graph([5, 1, 4], [])
  goal = Goal { parts: 2, imbalance: 0 }
  expect measure(graph, goal, [0, 1, 1]).is_balanced
  expect not measure(graph, goal, [1, 1, 0]).is_balanced
}

test "repeated edges add up, a loop never crosses, and a weightless edge still makes neighbors" {
  graph = Graph([1, 1, 1], [edge(0, 1, 2), edge(1, 0, 3), edge(1, 1, 9), edge(0, 2, 0)])
  measured = measure(graph, Goal { parts: 2 }, [0, 1, 1])
  expect measured.crossing_weight == 5 and measured.outside_neighbors == [[1, 2], [0]]
}

test "a list that isn't a split is refused" {
  graph = Graph([1, 1], [])
  goal = Goal { parts: 2, pins: [Pin { node: 0, part: 1 }] }
  expect measure(graph, goal, [1]) fails PlacementError.wrong_node_count
  expect measure(graph, goal, [1, each(-1, 2)]) fails PlacementError.node_in_unknown_part(1)
  expect measure(graph, goal, [0, 1]) fails PlacementError.broken_pin(Pin { node: 0, part: 1 })
}

test "repeated weightless edges still make neighbors" {
  edges = [edge(0, 1, 2), edge(1, 0, 3), edge(1, 1, 9), edge(1, 2, 0), edge(1, 2, 0)]
  measured = measure(Graph([1, 1, 1], edges), Goal { parts: 3 }, [0, 1, 2])
  expect measured.crossing_weight == 5 and measured.outside_neighbors == [[1], [0, 2], [1]]
}
