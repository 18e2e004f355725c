import ./samples { Recipe, Sample }
import ./test/support/counts { reported_overload }

test "refining only raises the crossing weight to lower the overload" (recipe: Recipe) {
  Sample { graph, goal, part_of } = recipe.sample()
  var before = measure(graph, goal, part_of)
  for _ in 0..2 {
    after = refine(graph, goal, before.part_of)
    expect (reported_overload(after), after.crossing_weight)
      <= (reported_overload(before), before.crossing_weight)
    before = after
  }
}

test "a split repeats, and leaves a part empty only for want of nodes" (recipe: Recipe) {
  Sample { graph, goal, .. } = recipe.sample()
  found = split(graph, goal)
  expect split(graph, goal) == found

  free = graph.node_count() - Set.of(goal.pins.map(pin => pin.node)).size
  pinned_parts = Set.of(goal.pins.map(pin => pin.part)).size
  expect Set.of(found.part_of).size == min(goal.parts, pinned_parts + free)
}

test "light nodes always end up balanced, if the pins allow it" (recipe: Recipe) {
  Sample { graph, goal, part_of } = recipe.sample()
  found = split(graph, goal)
  spare = found.limit - graph.total_weight.ceil_div(goal.parts)
  var pinned_weights = List.filled(goal.parts, 0)
  for pin in Set.of(goal.pins) { pinned_weights[pin.part] += graph.node_weights[pin.node] }

  if graph.node_weights.all(weight => weight - 1 <= spare)
      and pinned_weights.all(weight => weight <= found.limit) {
    expect found.is_balanced and refine(graph, goal, part_of).is_balanced
  }
}

test "refining never leaves fewer parts in use" (recipe: Recipe) {
  Sample { graph, goal, part_of } = recipe.sample()
  expect Set.of(refine(graph, goal, part_of).part_of).size >= Set.of(part_of).size
}
