import ../goal { part_limit }
import ../graph { Graph }
import ../test/support/problems { Sample, small_problem_for }

test "a heavy node is traded for a lighter one when neither fits alone" {
  level = Level.of(Graph([3, 3, 2, 2, 2], []), [])
  var layout = Layout(level, [0, 1, 0, 0, 1], [6, 6])
  trade_nodes(level, edit layout)
  expect layout.part_of == [1, 1, 0, 0, 0]
}

test "many light nodes make way for a heavy one" {
  level = Level.of(Graph([6, 6, 1, 1, 1, 1, 1, 1, 1, 1, 1], []), [])
  var layout = Layout(level, [0, 0, 1, 1, 1, 1, 1, 2, 2, 2, 2], [7, 7, 7])
  displace_lighter(level, edit layout)
  expect layout.rooms == [0, 0, 0]
}

test "packing afresh deals out the heaviest nodes first" {
  level = Level.of(Graph([2, 5, 3, 4], []), [])
  var layout = Layout(level, [0, 0, 0, 0], [7, 7])
  pack_afresh(level, edit layout)
  expect layout.part_of == [0, 0, 1, 1]
}

test "matching another split's weights gives each part its load, and keeps the pins" {
  Sample { graph, goal, part_of } = small_problem_for(each(0..1000))
  level = Level.of(graph, goal.pins)
  limits = List.filled(goal.parts, part_limit(graph, goal))
  model = Layout(level, part_of, limits)
  var layout = copy model
  pack_afresh(level, edit layout)
  match_weights(level, edit layout, model)
  expect layout.rooms == model.rooms and layout.sizes == model.sizes
  expect goal.pins.all(pin => layout.part_of[pin.node] == pin.part)
}

test "trading adds to no part's excess" {
  Sample { graph, goal, part_of } = small_problem_for(each(0..1000))
  level = Level.of(graph, goal.pins)
  before = Layout(level, part_of, List.filled(goal.parts, part_limit(graph, goal)))
  var after = copy before
  trade_nodes(level, edit after)
  for part in 0..goal.parts { expect after.excess(part) <= before.excess(part) }
}

test "trying every packing finds the only one that fits, and changes nothing if none does" {
  level = Level.of(Graph([9, 9, 6, 6, 6], []), [])
  var fitting = Layout(level, [0, 1, 0, 1, 0], [18, 18])
  pack_exhaustively(level, edit fitting)
  expect fitting.part_of == [0, 0, 1, 1, 1]

  var hopeless = Layout(level, [0, 1, 0, 1, 0], [17, 20])
  pack_exhaustively(level, edit hopeless)
  expect hopeless.part_of == [0, 1, 0, 1, 0]
}

test "a new packing leaves no part empty, even if all the nodes fit in one" {
  level = Level.of(Graph([0, 5], []), [])
  var afresh = Layout(level, [0, 1], [5, 5]), exhaustive = copy afresh
  pack_afresh(level, edit afresh)
  pack_exhaustively(level, edit exhaustive)
  expect afresh.sizes == [1, 1] and exhaustive.sizes == [1, 1]
}
