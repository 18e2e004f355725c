import ../goal { Pin }
import ../graph { Graph }
import ../splitter { measure }
import ../test/support/problems { Sample, small_problem_for }
import ../test/support/shapes { edge, grid, star }

fn shrink_freely(graph: Graph, max_weight: Int, pins: [Pin] = []) -> Shrunk? {
  var rng = random.new(1)
  shrink(
    Level.of(graph, pins),
    List.filled(graph.node_count(), 0),
    max_weight,
    each(Order.all),
    edit rng,
  )
}

test "heavy edges are merged away, and the edges that are left add up" {
  square = Graph([1, 1, 2, 2], [edge(0, 1, 9), edge(2, 3, 9), edge(0, 2, 1), edge(1, 3, 2)])
  shrunk = shrink_freely(square, 4) else panic("a square shrinks")
  expect shrunk.merged_into == [0, 0, 1, 1] and shrunk.level.weights == [2, 4]
  expect shrunk.level.links_of(0) == [Link { neighbor: 1, weight: 3 }]
}

test "a star and a graph with no edges both halve" {
  expect shrink_freely(star(99), 2).map(shrunk => shrunk.level.node_count()) == 50
  dust = Graph(List.filled(100, 1), [])
  expect shrink_freely(dust, 2).map(shrunk => shrunk.level.node_count()) == 50
}

test "nothing merges past the weight limit" { expect shrink_freely(grid(4, 4), 1) is none }

test "the nodes that are pinned to one part become one" {
  pins = [Pin { node: 0, part: 1 }, Pin { node: 1, part: 0 }, Pin { node: 3, part: 1 }]
  shrunk = shrink_freely(grid(4, 1), 9, pins) else panic("two pins share a part")
  expect shrunk.merged_into == [0, 1, 2, 0] and shrunk.level.pins == [1, 0, none]
}

test "a split weighs and cuts the same in the smaller graph" {
  Sample { graph, goal, part_of } = small_problem_for(each(0..1000))
  var rng = random.new(goal.seed)
  level = Level.of(graph, goal.pins)
  var shrunk = shrink(level, part_of, graph.total_weight, :shuffled, edit rng) else return
  twice = each(false, true)
  if twice {
    groups = shrunk.merge_parts(part_of)
    smaller = shrink(shrunk.level, groups, graph.total_weight, :numbered, edit rng) else return
    shrunk.continue_to(smaller)
  }

  merged_parts = shrunk.merge_parts(part_of)
  expect shrunk.unmerge_parts(merged_parts) == part_of
  expect shrunk.merged_into.map(merged => shrunk.level.pins[merged]) == level.pins

  var loads = List.filled(goal.parts, 0)
  for merged, part in merged_parts { loads[part] += shrunk.level.weights[merged] }
  measured = measure(graph, goal, part_of)
  expect loads == measured.part_weights
  expect shrunk.level.crossing_weight(merged_parts) == measured.crossing_weight
}
