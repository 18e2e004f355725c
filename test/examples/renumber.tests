// Examples of renumbering a fresh split to match the running one.

import splitter { Goal, GoalError, Graph, Pin, PlacementError, RunningSplitError, renumber }
import ../support/shapes { chain_of_nodes, grid }

const halves = Goal { parts: 2 }
const thirds = Goal { parts: 3 }

test "the running split under other numbers gets its own numbers back" {
  found = renumber(grid(6, 1), thirds, [2, 2, 0, 0, 1, 1], [0, 0, 1, 1, 2, 2])
  expect found.part_of == [0, 0, 1, 1, 2, 2]
  expect found.is_balanced and found.crossing_weight == 2
  expect found.outside_neighbors == [[2], [1, 4], [3]]
}

test "parts are matched by the weight that they share, and not by their count of nodes" {
  found = renumber(chain_of_nodes([1, 1, 5, 3, 4]), halves, [0, 0, 0, 1, 1], [0, 0, 1, 0, 0])
  expect found.part_of == [1, 1, 1, 0, 0]
}

test "a new machine gets the part that's left over" {
  found = renumber(grid(6, 1), thirds, [0, 0, 1, 1, 2, 2], [1, 1, 1, 0, 0, 0])
  expect found.part_of == [1, 1, 2, 2, 0, 0]
}

test "on a tie, the lower fresh part goes first" {
  found = renumber(grid(6, 1), thirds, [0, 0, 1, 1, 2, 2], [2, 2, 2, 2, 0, 0])
  expect found.part_of == [2, 2, 1, 1, 0, 0]
}

test "on a tie within a fresh part, the lower running part goes first" {
  found = renumber(grid(4, 1), thirds, [0, 0, 0, 0], [2, 2, 1, 1])
  expect found.part_of == [1, 1, 1, 1]
  expect found.part_weights == [0, 4, 0] and not found.is_balanced
}

test "the fresh split keeps its numbers if the new ones would move more, or as much" {
  expect renumber(chain_of_nodes([2, 3, 2]), halves, [0, 0, 1], [0, 1, 1]).part_of == [0, 0, 1]
  expect renumber(grid(4, 1), halves, [1, 1, 0, 0], [0, 1, 0, 1]).part_of == [1, 1, 0, 0]
  expect renumber(chain_of_nodes([1, 2, 1]), halves, [0, 0, 1], [0, 1, 1]).part_of == [0, 0, 1]
}

test "parts that share nothing take the numbers left over in order, and so do empty ones" {
  // Part 0 takes number 3. Then the empty part 1 takes 0, and the weightless part 2 takes 1.
  expect renumber(chain_of_nodes([1, 0]), Goal { parts: 4 }, [0, 2], [3, 2]).part_of == [3, 1]
}

test "a pinned node stays, though the running split has it elsewhere" {
  goal = Goal { parts: 2, pins: [Pin { node: 0, part: 1 }] }
  expect renumber(grid(4, 1), goal, [1, 1, 0, 0], [0, 0, 1, 1]).part_of == [1, 1, 0, 0]
}

test "a pinned node's part keeps its number, and the others are renumbered around it" {
  goal = Goal { parts: 3, pins: [Pin { node: 0, part: 2 }] }
  found = renumber(grid(6, 1), goal, [2, 2, 0, 0, 1, 1], [0, 0, 1, 1, 2, 2])
  expect found.part_of == [2, 2, 1, 1, 0, 0]
}

test "a pin holds even if both splits keep it, and its part shares more with another" {
  goal = Goal { parts: 3, pins: [Pin { node: 0, part: 0 }] }
  found = renumber(chain_of_nodes([each(0, 1), 5, 2, 2]), goal, [0, 0, 1, 2], [0, 1, 2, 1])
  expect found.part_of == [0, 0, 2, 1]
}

test "the fresh split keeps its numbers if numbering around a pin would move more" {
  // Without the pin, parts 2 and 3 would trade numbers, which makes up for the trade of 0 and 1.
  graph = chain_of_nodes([2, 3, 2, 9])
  fresh: List<Int> = [0, 0, 1, 2]
  running: List<Int> = [0, 1, 1, 3]
  expect renumber(graph, Goal { parts: 4 }, fresh, running).part_of == [1, 1, 0, 3]

  pinned = Goal { parts: 4, pins: [Pin { node: 3, part: 2 }] }
  expect renumber(graph, pinned, fresh, running).part_of == fresh
}

test "a pin that the usual result keeps makes no difference" {
  // Trading 0 with 1 loses more than trading 2 with 3 saves, so the usual result is the fresh
  // split.
  goal = Goal { parts: 4, pins: [Pin { node: 0, part: 0 }] }
  found = renumber(chain_of_nodes([20, 30, 20, 1]), goal, [0, 0, 1, 2], [0, 1, 1, 3])
  expect found.part_of == [0, 0, 1, 2]
}

test "a running split has to give each node one of the goal's parts" {
  graph = grid(6, 1)
  fresh: List<Int> = [2, 2, 0, 0, 1, 1]
  expect renumber(graph, thirds, fresh, [0, 0, 1, 1, 2]) fails :wrong_running_count
  expect renumber(graph, thirds, fresh, [0, 0, 1, 1, 2, 2, 2]) fails :wrong_running_count
  expect renumber(graph, thirds, fresh, [0, 0, 1, 1, 2, 3]) fails :running_in_unknown_part(5)
  expect renumber(graph, thirds, fresh, [0, -1, 1, 1, 2, 2]) fails :running_in_unknown_part(1)

  message = "{RunningSplitError.running_in_unknown_part(5)}"
  expect message == "node 5 is running in a part that the goal doesn't have"
}

test "what measure refuses is refused with the same error, whatever the running split" {
  graph = grid(6, 1)
  fresh: List<Int> = [2, 2, 0, 0, 1, 1]
  running = List.filled_by(each(6, 7), node => node / 2)
  pinned = Goal { parts: 3, pins: [Pin { node: 0, part: 0 }] }
  expect renumber(graph, thirds, fresh[..5], running) fails PlacementError.wrong_node_count
  expect renumber(graph, halves, fresh, running) fails PlacementError.node_in_unknown_part(0)
  expect renumber(graph, pinned, fresh, running) fails :broken_pin(Pin { node: 0, part: 0 })
  expect renumber(graph, Goal { parts: 0 }, fresh, running) fails GoalError.no_parts
  expect renumber(graph, Goal { parts: 1_000_001 }, fresh, running) fails GoalError.too_many_parts
}

test "a graph with no nodes gives a balanced split with no nodes" {
  found = renumber(Graph([], []), halves, [], [])
  expect found.is_balanced and found.part_of == []
}
