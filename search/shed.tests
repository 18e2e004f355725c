import ../goal { part_limit }
import ../graph { Graph }
import ../test/support/problems { Sample, small_problem_for }
import ../test/support/shapes { edge, grid }

fn shed(graph: Graph, part_of: [Int], limits: [Int]) -> Layout {
  level = Level.of(graph, [])
  var layout = Layout(level, part_of, limits)
  shed_overload(level, edit layout)
  layout
}

test "the node that's cheapest to cut off leaves, even for a part that it doesn't touch" {
  graph = Graph([1, 1, 1, 1], [edge(0, 1, 2), edge(1, 2, 9)])
  expect shed(graph, [0, 0, 0, 1], [2, 2]).part_of == [1, 0, 0, 1]
}

test "neighbors leave together" {
  path = grid(30, 1)
  layout = shed(path, List.filled(30, 0), [10, 10, 10])
  expect layout.rooms == [0, 0, 0] and Level.of(path, []).crossing_weight(layout.part_of) == 2
}

test "no part's excess grows, and equal nodes always end up balanced" {
  Sample { graph, goal, part_of } = small_problem_for(each(0..1000))
  lopsided = part_of.map(part => part / 3)
  before = Layout(Level.of(graph, []), lopsided, List.filled(goal.parts, part_limit(graph, goal)))
  after = shed(graph, lopsided, before.limits)
  for part in 0..goal.parts { expect after.excess(part) <= before.excess(part) }
  if graph.node_weights.all(weight => weight == 1) { expect after.overload() == 0 }
}
