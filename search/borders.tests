import ../goal { Pin, part_limit }
import ../graph { Graph }
import ../samples { Recipe, Sample }
import ../test/support/shapes { edge, grid }

fn improved(graph: Graph, part_of: [Int], limit: Int, pins: [Pin] = []) -> List<Int> {
  level = Level.of(graph, pins)
  var layout = Layout(level, part_of, [limit, limit])
  improve_borders(level, edit layout)
  layout.part_of
}

test "two full parts swap nodes" {
  expect improved(grid(6, 1), [0, 0, 1, 0, 1, 1], 3) == [0, 0, 0, 1, 1, 1]
}

test "two nodes cross together, though either alone would make things worse" {
  chain = Graph([3, 1, 1, 3], [edge(0, 1, 1), edge(1, 2, 9), edge(2, 3, 5)])
  expect improved(chain, [0, 0, 0, 1], 5) == [0, 1, 1, 1]
}

test "a pinned node stays, and so does a part's last node" {
  expect improved(grid(3, 1), [0, 1, 0], 3, [Pin { node: 1, part: 1 }])[1] == 1
  expect improved(grid(3, 1), [0, 0, 1], 3) == [0, 0, 1]
}

test "a part that's over its limit gives up nodes, even at a cost" {
  chain = Graph([1, 1, 1, 1], [edge(0, 1, 9), edge(1, 2, 5), edge(2, 3, 1)])
  expect improved(chain, [0, 0, 0, 1], 2) == [0, 0, 1, 1]
}

test "the score never gets worse, and the running totals stay true" (recipe: Recipe) {
  expect_no_worse(recipe)
}

test "a seed that an earlier search moved to a third part is left out" {
  expect_no_worse(Recipe {
    nodes: 12,
    edges_per_node: 1,
    node_weights: :skewed,
    edge_weights: :huge,
    parts: 3,
    imbalance_percent: 0,
    pins: 0,
    seed: 0,
  })
}

fn expect_no_worse(recipe: Recipe) {
  Sample { graph, goal, part_of } = recipe.sample()
  level = Level.of(graph, goal.pins)
  before = Layout(level, part_of, List.filled(goal.parts, part_limit(graph, goal)))
  var after = copy before
  improve_borders(level, edit after)
  expect after.score(level) < before.score(level) or after.part_of == part_of

  recounted = Layout(level, after.part_of, after.limits)
  expect after.rooms == recounted.rooms and after.sizes == recounted.sizes
  expect after.sizes.map(size => size > 0) == before.sizes.map(size => size > 0)
}

test "excess weight is relayed through full parts, and each stays in one piece" {
  level = Level.of(grid(12, 1), [])
  var layout = Layout(level, [0, 0, 0, 0, 0, 1, 1, 1, 2, 2, 2, 3], [3, 3, 3, 3])
  relay_overload(level, edit layout)
  expect layout.part_of == List.filled_by(12, node => node / 3) and layout.limits == [3, 3, 3, 3]
}
