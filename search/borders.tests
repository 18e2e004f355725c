import ../goal { Goal, Pin, part_limit }
import ../graph { Graph }
import ../test/support/problems { Sample, small_problem_for }
import ../test/support/shapes { edge, grid }

fn improved(graph: Graph, part_of: [Int], limit: Int, pins: [Pin] = []) -> List<Int> {
  level = Level.of(graph, pins)
  var layout = Layout(level, part_of, [limit, limit])
  improve_borders(level, edit layout)
  layout.part_of
}

test "two full parts swap nodes" {
  expect improved(grid(6, 1), [0, 0, 1, 0, 1, 1], 3) == [0, 0, 0, 1, 1, 1]
}

test "two nodes cross together, though either alone would make things worse" {
  chain = Graph([3, 1, 1, 3], [edge(0, 1, 1), edge(1, 2, 9), edge(2, 3, 5)])
  expect improved(chain, [0, 0, 0, 1], 5) == [0, 1, 1, 1]
}

test "a pinned node stays, and so does a part's last node" {
  expect improved(grid(3, 1), [0, 1, 0], 3, [Pin { node: 1, part: 1 }])[1] == 1
  expect improved(grid(3, 1), [0, 0, 1], 3) == [0, 0, 1]
}

test "a part that's over its limit gives up nodes, even at a cost" {
  chain = Graph([1, 1, 1, 1], [edge(0, 1, 9), edge(1, 2, 5), edge(2, 3, 1)])
  expect improved(chain, [0, 0, 0, 1], 2) == [0, 0, 1, 1]
}

test "the score never gets worse, and the running totals stay true" {
  expect_borders_no_worse(small_problem_for(each(0..5000)))
}

test "a seed that an earlier search moved to a third part is left out" {
  heavy = Int.max_value() / 12
  edges = [
    edge(1, 7, heavy - 1),
    edge(3, 8, heavy),
    edge(6, 0, heavy),
    edge(5, 3, heavy - 1),
    edge(11, 3, heavy - 1),
    edge(10, 11, heavy - 2),
    edge(1, 3, heavy - 2),
    edge(1, 11, heavy - 2),
    edge(10, 2, heavy),
    edge(4, 8, heavy - 2),
    edge(0, 1, heavy - 2),
    edge(9, 2, heavy - 2),
  ]

  expect_borders_no_worse(Sample {
    graph: Graph([64, 128, 2, 16, 128, 512, 16, 32, 256, 512, 2, 1], edges),
    goal: Goal { parts: 3, imbalance: 0 },
    part_of: [2, 1, 0, 2, 0, 1, 1, 2, 2, 0, 0, 1],
  })
}

fn expect_borders_no_worse(sample: Sample) {
  Sample { graph, goal, part_of } = sample
  level = Level.of(graph, goal.pins)
  before = Layout(level, part_of, List.filled(goal.parts, part_limit(graph, goal)))
  var after = copy before
  improve_borders(level, edit after)
  expect after.score(level) < before.score(level) or after.part_of == part_of

  recounted = Layout(level, after.part_of, after.limits)
  expect after.rooms == recounted.rooms and after.sizes == recounted.sizes
  expect after.sizes.map(size => size > 0) == before.sizes.map(size => size > 0)
}

test "excess weight is relayed through full parts, and each stays in one piece" {
  level = Level.of(grid(12, 1), [])
  var layout = Layout(level, [0, 0, 0, 0, 0, 1, 1, 1, 2, 2, 2, 3], [3, 3, 3, 3])
  relay_overload(level, edit layout)
  expect layout.part_of == List.filled_by(12, node => node / 3) and layout.limits == [3, 3, 3, 3]
}
