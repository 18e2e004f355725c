import ../goal { Pin, part_limit }
import ../splitter { measure }
import ../samples { Recipe, Sample }
import ../test/support/shapes { grid }

test "parts grow outward from their pins" {
  var rng = random.new(each(0..5))
  level = Level.of(grid(6, 1), [Pin { node: 0, part: 1 }, Pin { node: 5, part: 0 }])
  expect grow_parts(level, [2, 4], edit rng) == [1, 1, 1, 1, 0, 0]
}

test "every node is placed, and equal nodes are shared out evenly" (recipe: Recipe) {
  Sample { graph, goal, .. } = recipe.sample()
  var rng = random.new(goal.seed)
  limits = List.filled(goal.parts, part_limit(graph, goal))
  grown = measure(graph, goal, grow_parts(Level.of(graph, goal.pins), limits, edit rng))
  if recipe.node_weights is :ones { expect grown.is_balanced }
}
