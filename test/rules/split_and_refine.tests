// Checks the rules of splitting and refining on whole problems, using none of the package's counts.

import random
import splitter { Goal, Imbalance, Pin }
import ../support/problems { Sample, lumpy_problem_for, problem_for, small_problem_for, topped_up }
import ../support/recounts { expect_no_worse, expect_sound }

test "the rules hold on 3,000 tiny problems, where packing is tightest" {
  expect_rules(problem_for(each(0..3000), 12))
}

test "the rules hold on 300 problems with two or three heavy nodes to a part" {
  expect_rules(lumpy_problem_for(each(0..300), 12))
}

test "the rules hold on 600 small problems, even with no nodes or no edges" {
  expect_rules(small_problem_for(each(0..600)))
}

test "the rules hold on problems of up to 300 nodes" (seed: Int) {
  expect_rules(problem_for(seed, 300))
}

test "the rules hold on problems of up to 8,000 nodes, with thousands of parts or pins" {
  set_time_limit(120s)
  expect_rules(problem_for(each(0..24), 8000))
}

test "those large problems do reach thousands of parts and pins" {
  goals = List.filled_by(24, seed => problem_for(seed, 8000).goal)
  expect goals.any(goal => goal.parts >= 2000) and goals.any(goal => goal.pins.size >= 2000)
}

test "the rules hold, and nothing overflows, when the weights add up to the largest Int" (
  seed: Int,
) {
  expect_rules(topped_up(problem_for(seed, 200)))
}

test "a split repeats" {
  Sample { graph, goal, .. } = small_problem_for(each(0..600))
  expect splitter.split(graph, goal) == splitter.split(graph, goal)
}

test "refining a second time does no harm either" {
  sample = small_problem_for(each(0..600))
  once = splitter.refine(sample.graph, sample.goal, sample.part_of).part_of
  expect_no_worse(sample, once, splitter.refine(sample.graph, sample.goal, once).part_of)
}

test "more imbalance than the default never unbalances a split, or makes it cut more" {
  Sample { graph, goal, .. } = problem_for(each(0..150), 200)
  usual = splitter.split(graph, Goal { ..goal, imbalance: 0.03 })
  if not usual.is_balanced { return }

  imbalances: List<Imbalance> = [0.030001, 0.05, 0.2, 3]
  for imbalance in imbalances {
    found = splitter.split(graph, Goal { ..goal, imbalance })
    expect found.is_balanced and found.crossing_weight <= usual.crossing_weight
  }
}

test "a pin on any one node, even if it's repeated, never unbalances a split or makes it cut more" {
  seed = each(0..150)
  var sample = if seed % 3 == 0 { lumpy_problem_for(seed, 20) } else { problem_for(seed, 150) }
  free = splitter.split(sample.graph, Goal { ..sample.goal, pins: [] })

  var rng = random.new(~seed)
  pin = Pin { node: rng.below(free.part_of.size), part: rng.below(sample.goal.parts) }
  sample.goal.pins = List.filled(1 + rng.below(2), pin)
  found = splitter.split(sample.graph, sample.goal)
  expect_sound(sample, found)
  if free.is_balanced {
    expect found.is_balanced and found.crossing_weight <= free.crossing_weight
  }
}

fn expect_rules(sample: Sample) {
  found = splitter.split(sample.graph, sample.goal)
  expect_sound(sample, found)

  free = sample.graph.node_count() - Set.of(sample.goal.pins.map(pin => pin.node)).size
  pinned_parts = Set.of(sample.goal.pins.map(pin => pin.part)).size
  expect Set.of(found.part_of).size == min(sample.goal.parts, pinned_parts + free)

  // A poor start needs the most mending, and a good one is the easiest to make worse.
  for start in [sample.part_of, found.part_of] {
    refined = splitter.refine(sample.graph, sample.goal, start)
    expect_sound(sample, refined)
    expect_no_worse(sample, start, refined.part_of)
  }
}
