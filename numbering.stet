// Gives a fresh split's parts the numbers of the running parts that they share most with.

import ./goal { Goal, Pin, is_goal }
import ./graph { Graph }
import ./moves { cost_between }
import ./report { is_placement, meets_limits, weight_in }
import ./search/ledger { moving_cost }

// It isn't a PlacementError, so that a caller can tell which of the two splits is wrong.
pub type RunningSplitError = wrong_running_count | running_in_unknown_part(Int)

RunningSplitError is Shown {
  fn text(self) -> Text {
    match self {
      :wrong_running_count => "the running split has to give one part for each node of the graph"
      :running_in_unknown_part(node) =>
        "node {node} is running in a part that the goal doesn't have"
    }
  }
}

// The total weight of the nodes that are in both a fresh part and a running part.
data Overlap { fresh: Int, running: Int, weight: Int }

// The running split may break a pin, since the pin may be newer than it is.
pub fn check_running(graph: Graph, goal: Goal, running: [Int]) fails RunningSplitError {
  claim succeeds == is_running_split(graph, goal, running)

  if running.size != graph.node_count() { fail :wrong_running_count }
  for node, part in running {
    if not 0 <= part < goal.parts { fail :running_in_unknown_part(node) }
  }
}

// Returns each node's part in the fresh split, under the new numbers.
pub fn match_running(graph: Graph, goal: Goal, fresh: [Int], running: [Int]) -> List<Int> {
  proved require is_goal(graph, goal) and is_placement(graph, goal, fresh)
  claim is_placement(graph, goal, result) and are_grouped_alike(fresh, result)
  claim result == fresh
    or cost_between(running, result, graph.node_weights)
      < cost_between(running, fresh, graph.node_weights)

  weights = graph.node_weights
  overlaps = list_overlaps(weights, fresh, running)

  // Pins only affect the numbering if it would otherwise break one.
  usual = apply_if_it_helps(choose_numbers(goal.parts, overlaps, []), weights, fresh, running)
  if goal.pins.all(pin => usual[pin.node] == pin.part) { return usual }
  apply_if_it_helps(choose_numbers(goal.parts, overlaps, goal.pins), weights, fresh, running)
}

fn apply_if_it_helps(numbers: [Int], weights: [Int], fresh: [Int], running: [Int]) -> List<Int> {
  part_of = fresh.map(part => numbers[part])
  moves_less = moving_cost(running, part_of, weights) < moving_cost(running, fresh, weights)
  if moves_less { part_of } else { copy fresh }
}

// Lists the pairs of parts that share more than 0, in the order in which they get to choose.
fn list_overlaps(weights: [Int], fresh: [Int], running: [Int]) -> List<Overlap> {
  var shared_weights = Map<(Int, Int), Int>()
  for node, weight in weights {
    if weight > 0 {
      shared_weights.get_or_insert((fresh[node], running[node]), 0) += weight
    }
  }

  shared_weights
    .map((parts, weight) => Overlap { fresh: parts.0, running: parts.1, weight })
    .sorted_by(overlap => (-overlap.weight, overlap.fresh, overlap.running))
}

// Returns each fresh part's new number. A part that one of the pins names keeps the one it has.
fn choose_numbers(parts: Int, overlaps: [Overlap], pins: [Pin]) -> List<Int> {
  claim result.size == parts and every number in result { 0 <= number < parts }
  claim every a in 0..parts {
    every b in 0..parts { a == b or result[a] != result[b] }
  }

  claim every pin in pins { result.get(pin.part) == pin.part }

  var numbers = List<Int?>.filled(parts, none), is_taken = List.filled(parts, false)
  for pin in pins {
    invariant every part, number in numbers { number is none or number == part }

    numbers[pin.part] = pin.part
    is_taken[pin.part] = true
  }

  for overlap in overlaps {
    if numbers[overlap.fresh] is not none or is_taken[overlap.running] { continue }
    numbers[overlap.fresh] = overlap.running
    is_taken[overlap.running] = true
  }

  // There are as many numbers left over as parts, so this never runs out.
  var spare = 0
  for part in 0..parts {
    invariant are_handed_out_once(numbers, is_taken)
    invariant every pin in pins { has_own_number(numbers, pin.part) }

    if numbers[part] is not none { continue }
    while is_taken[spare] { spare += 1 }
    numbers[part] = spare
    is_taken[spare] = true
  }

  numbers.map(number => number else panic("every part has a number"))
}

// Each number that a part has is marked as taken, and no other part has it.
spec fn are_handed_out_once(numbers: [Int?], is_taken: [Bool]) -> Bool {
  every part, given in numbers {
    if given is some(number) {
      is_taken.get(number) == true
        and every other in 0..numbers.size { other == part or numbers[other] != given }
    }
  }
}

spec fn has_own_number(numbers: [Int?], part: Int) -> Bool {
  0 <= part < numbers.size and numbers[part] == part
}

// The claims about renumbering are written in these terms, and those of report.stet and moves.stet.

pub spec fn is_running_split(graph: Graph, goal: Goal, running: [Int]) -> Bool {
  running.size == graph.node_weights.size and every part in running { 0 <= part < goal.parts }
}

// Two nodes share a part in one split exactly when they do in the other.
pub spec fn are_grouped_alike(part_of: [Int], other: [Int]) -> Bool {
  part_of.size == other.size and every a in 0..other.size {
    every b in 0..other.size { (part_of[a] == part_of[b]) == (other[a] == other[b]) }
  }
}

// If one split is balanced, so is any other that groups the nodes alike.
pub proof fn grouping_decides_balance(graph: Graph, goal: Goal, part_of: [Int], other: [Int]) {
  require is_goal(graph, goal), are_grouped_alike(part_of, other)
  require is_placement(graph, goal, part_of)
  claim if meets_limits(graph, goal, part_of) { meets_limits(graph, goal, other) }

  prove every node in 0..other.size {
    weight_in(part_of[node], graph.node_weights, part_of)
      == weight_in(other[node], graph.node_weights, other)
  }
}
