import ./samples { Recipe, Sample, edge, grid }

test "a measured split has its weights, its crossing weight and its outside neighbors" {
  graph = Graph([1, 2, 3, 4], [edge(0, 1, 5), edge(3, 1, 2), edge(1, 2, 7), edge(0, 2, 1)])
  measured = measure(graph, Goal { parts: 3 }, [0, 0, 1, 2])
  expect measured.crossing_weight == 10 and measured.part_weights == [3, 3, 4]
  expect measured.outside_neighbors == [[2, 3], [0, 1], [1]]
}

test "a part at its limit is balanced, and one just over it isn't" {
  graph = Graph([5, 1, 4], [])
  goal = Goal { parts: 2, imbalance: 0 }
  expect measure(graph, goal, [0, 1, 1]).is_balanced
  expect not measure(graph, goal, [1, 1, 0]).is_balanced
}

test "repeated edges add up, a loop never crosses, and a weightless edge still makes neighbors" {
  graph = Graph([1, 1, 1], [edge(0, 1, 2), edge(1, 0, 3), edge(1, 1, 9), edge(0, 2, 0)])
  measured = measure(graph, Goal { parts: 2 }, [0, 1, 1])
  expect measured.crossing_weight == 5 and measured.outside_neighbors == [[1, 2], [0]]
}

test "a list that isn't a split is refused" {
  graph = Graph([1, 1], [])
  goal = Goal { parts: 2, pins: [Pin { node: 0, part: 1 }] }
  expect measure(graph, goal, [1]) fails PlacementError.wrong_node_count
  expect measure(graph, goal, [1, each(-1, 2)]) fails PlacementError.node_in_unknown_part(1)
  expect measure(graph, goal, [0, 1]) fails PlacementError.broken_pin(Pin { node: 0, part: 1 })
}

test "refining straightens a jagged border, with no room to spare" {
  jagged = List.filled_by(256, node => Int(node % 16 >= if node / 16 % 2 == 0 { 5 } else { 11 }))
  refined = refine(grid(16, 16), Goal { parts: 2, imbalance: 0 }, jagged)
  expect refined.is_balanced and refined.crossing_weight == 16
}

test "refining spreads out a split that has everything in one part" {
  refined = refine(grid(12, 12), Goal { parts: 4, imbalance: 0 }, List.filled(144, 0))
  expect refined.part_weights == [36, 36, 36, 36]
}

test "refining after a change of load moves only what it has to" {
  graph = Graph([3, 1, 1, 1, 1, 1, 1, 1], grid(8, 1).edges)
  refined = refine(graph, Goal { parts: 2 }, [0, 0, 0, 0, 1, 1, 1, 1])
  expect refined.part_of == [0, 0, 0, 1, 1, 1, 1, 1]
}

fn overload(found: Split) -> Int {
  found.part_weights.sum(weight => max(0, weight - found.limit))
}

test "refining only raises the crossing weight to lower the overload" (recipe: Recipe) {
  Sample { graph, goal, part_of } = recipe.sample()
  var before = measure(graph, goal, part_of)
  for _ in 0..2 {
    after = refine(graph, goal, before.part_of)
    expect (overload(after), after.crossing_weight) <= (overload(before), before.crossing_weight)
    before = after
  }
}
