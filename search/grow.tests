import ../goal { Pin, part_limit }
import ../splitter { measure }
import ../test/support/problems { Sample, small_problem_for }
import ../test/support/shapes { grid }

test "parts grow outward from their pins" {
  var rng = random.new(each(0..5))
  level = Level.of(grid(6, 1), [Pin { node: 0, part: 1 }, Pin { node: 5, part: 0 }])
  expect grow_parts(level, [2, 4], edit rng) == [1, 1, 1, 1, 0, 0]
}

test "every node is placed, and equal nodes are shared out evenly" {
  Sample { graph, goal, .. } = small_problem_for(each(0..1000))
  var rng = random.new(goal.seed)
  limits = List.filled(goal.parts, part_limit(graph, goal))
  grown = measure(graph, goal, grow_parts(Level.of(graph, goal.pins), limits, edit rng))
  if graph.node_weights.all(weight => weight == 1) { expect grown.is_balanced }
}
