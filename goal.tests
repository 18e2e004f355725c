fn limit_of(total: Int, parts: Int, imbalance: Imbalance) -> Int {
  part_limit(Graph([total], []), Goal { parts, imbalance })
}

test "the limit is an even share rounded up, plus the imbalance rounded down" {
  expect limit_of(10, 3, 0) == 4
  expect limit_of(200, 2, 0.15) == 115
  expect limit_of(66, 2, 0.03) == 33
  expect limit_of(0, 4, 0.5) == 0
}

test "the largest weights and imbalances don't overflow the limit" {
  most = Int.max_value()
  expect limit_of(most, 2, 0) == 1 << 62
  expect limit_of(most, each(1, 2), Imbalance.units(most)) == most
}

test "a goal that no split could meet is refused" {
  graph = Graph([1, 1, 1], [])
  expect check_goal(graph, Goal { parts: each(0, -1) }) fails :no_parts
  expect check_goal(graph, Goal { parts: 2, imbalance: -0.01 }) fails :negative_imbalance

  stray = Pin { node: each(-1, 3), part: 0 }
  expect check_goal(graph, Goal { parts: 2, pins: [stray] }) fails :pin_of_unknown_node(_)

  lost = Pin { node: 0, part: each(-1, 2) }
  expect check_goal(graph, Goal { parts: 2, pins: [lost] }) fails :pin_to_unknown_part(_)
}

test "a pin may be repeated, but not contradicted" {
  graph = Graph([1, 1], [])
  pin = Pin { node: 1, part: 0 }
  check_goal(graph, Goal { parts: 2, pins: [pin, pin] })
  expect check_goal(graph, Goal {
    parts: 2,
    pins: [pin, Pin { node: 1, part: 1 }],
  }) fails :pinned_to_two_parts(Pin { node: 1, part: 1 })
}
