// Checks renumbering on whole problems, against its rules and against a slow, plain model.

import random
import splitter { Goal, Graph, Pin, measure, renumber }
import ../support/problems { Sample, problem_for, topped_up }
import ../support/recounts { expect_true }
import ../support/shapes { grid }

test "every pair of splits of four nodes in three parts, with and without a pin" {
  graph = Graph([2, 3, 2, each(0, 1)], grid(4, 1).edges)
  for fresh_code in 0..81 {
    fresh = digits_in_base_3(fresh_code)
    for pin_count in 0..=1 {
      pins = List.filled(pin_count, Pin { node: 0, part: fresh[0] })
      sample = Sample { graph, goal: Goal { parts: 3, pins }, part_of: fresh }
      for running_code in 0..81 { expect_renumbered(sample, digits_in_base_3(running_code)) }
    }
  }
}

test "2,000 tiny problems, where ties and empty parts are common" {
  expect_renumbered_from_several(problem_for(each(0..2000), 12))
}

test "problems of up to 100 nodes" (seed: Int) {
  expect_renumbered_from_several(problem_for(seed, 100))
}

test "nothing overflows when the weights add up to the largest Int" (seed: Int) {
  expect_renumbered_from_several(topped_up(problem_for(seed, 40)))
}

fn digits_in_base_3(code: Int) -> List<Int> { [code % 3, code / 3 % 3, code / 9 % 3, code / 27] }

// The running splits are the sample's own under other numbers, with more and more nodes astray.
fn expect_renumbered_from_several(sample: Sample) {
  var rng = random.new(sample.goal.seed)
  var numbers = List.filled_by(sample.goal.parts, part => part)
  for percent_astray in [0, 30, 100] {
    rng.shuffle(edit numbers)
    running = sample.part_of.map(part => {
      if rng.below(100) < percent_astray { rng.below(sample.goal.parts) } else { numbers[part] }
    })

    expect_renumbered(sample, running)
    expect_renumbered(Sample { ..sample, goal: Goal { ..sample.goal, pins: [] } }, running)
  }
}

// The sample's own split is the fresh one.
fn expect_renumbered(sample: Sample, running: [Int]) {
  Sample { graph, goal, part_of: fresh } = sample
  found = renumber(graph, goal, fresh, running)
  expect_true(sample, found)
  expect found.part_of.map(part => found.part_of.find(part)) == fresh.map(part => fresh.find(part))

  before = measure(graph, goal, fresh)
  expect found.crossing_weight == before.crossing_weight and found.is_balanced == before.is_balanced
  expect found.part_of == fresh
    or weight_moved(graph, running, found.part_of) < weight_moved(graph, running, fresh)

  usual = model(sample, running, [])
  keeps_pins = goal.pins.all(pin => usual[pin.node] == pin.part)
  expect found.part_of == if keeps_pins { usual } else { model(sample, running, goal.pins) }
}

// Follows README.md's steps one by one. The parts that the pins name keep their numbers.
fn model(sample: Sample, running: [Int], pins: [Pin]) -> List<Int> {
  Sample { graph, goal, part_of: fresh } = sample
  var in_both = List.filled(goal.parts, List.filled(goal.parts, 0))
  for node, weight in graph.node_weights { in_both[fresh[node]][running[node]] += weight }

  var numbers = Map.of(pins, pin => (pin.part, pin.part))
  loop {
    taken = Set.of(numbers.values())
    var best: (Int, Int)? = none, most = 0
    for part, row in in_both {
      if numbers.has(part) { continue }
      for number, weight in row {
        if weight > most and not taken.has(number) {
          best = (part, number)
          most = weight
        }
      }
    }

    (part, number) = best else break
    numbers[part] = number
  }

  all = List.filled_by(goal.parts, part => part)
  spare_numbers = all.filter(number => not numbers.values().has(number))
  spare_parts = all.filter(part => not numbers.has(part))
  for at, part in spare_parts { numbers[part] = spare_numbers[at] }

  after = fresh.map(part => numbers.get(part) else panic("every part has a number"))
  is_lower = weight_moved(graph, running, after) < weight_moved(graph, running, fresh)
  if is_lower { after } else { fresh }
}

fn weight_moved(graph: Graph, before: [Int], after: [Int]) -> Int {
  List
    .filled_by(before.size, node => Int(before[node] != after[node]) * graph.node_weights[node])
    .sum()
}
