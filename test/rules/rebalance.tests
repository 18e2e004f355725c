// Checks the rules of rebalancing on whole problems, using none of the package's counts.

import random
import splitter { Goal, Graph, Move, Rebalanced }
import ../support/problems { Sample, Weights, draw, lumpy_problem_for, problem_for, topped_up }
import ../support/recounts {
  crossing, expect_no_worse, expect_true, limit, loads, nodes_that_should_move, overload,
}

test "the rules of rebalancing hold on 1,500 tiny problems" {
  expect_rules(problem_for(each(0..1500), 12))
}

test "the rules of rebalancing hold with two or three heavy nodes to a part" {
  expect_rules(lumpy_problem_for(each(0..150), 8))
}

test "the rules of rebalancing hold on problems of up to 300 nodes" (seed: Int) {
  expect_rules(problem_for(seed, 300))
}

test "the rules of rebalancing hold on problems of up to 8,000 nodes" {
  set_time_limit(120s)
  expect_rules(problem_for(each(0..12), 8000))
}

test "the rules of rebalancing hold on problems too large for several tries" {
  set_time_limit(120s)
  expect_rules(large_problem_for(each(0..8)))
}

test "the rules of rebalancing hold when the budget just covers one of a few heavy nodes" {
  set_time_limit(120s)
  seed = each(0..40)
  var rng = random.new(~seed)
  var sample = if seed % 4 == 0 { large_problem_for(seed) } else { problem_for(seed, 300) }

  // The light nodes are evenly spread, and the heavy ones share part 0.
  (nodes, parts) = (sample.part_of.size, 2 + rng.below(3))
  sample.goal = Goal { ..sample.goal, parts, pins: [] }
  sample.part_of = List.filled_by(nodes, node => node * parts / nodes)
  var weights = List.filled(nodes, 1)
  for _ in 0..parts {
    weights[rng.below(nodes / parts)] = nodes + rng.below(nodes / 8)
  }

  sample.graph = Graph(weights, sample.graph.edges)

  costs = weights.map(weight => weight * (1 + rng.below(1 + seed % 3)))
  budget = costs.max() else panic("there's a node")
  found = splitter.rebalance(sample.graph, sample.goal, sample.part_of, budget, costs)
  expect_rebalanced(sample, costs, budget, found)
}

test "rebalancing doesn't overflow when weights and costs add up to the largest Int" (seed: Int) {
  sample = topped_up(problem_for(seed, 200))
  expect_rules_with(sample, sample.graph.node_weights)
  expect_rules_with(sample, sample.graph.node_weights.reversed())
}

test "with equal nodes, the whole budget goes to lightening the heaviest parts" {
  seed = each(0..400)
  expect_even_shedding(problem_for(seed, if seed % 2 == 0 { 20 } else { 400 }))
}

test "with equal nodes, the same holds on problems too large for several tries" {
  set_time_limit(120s)
  expect_even_shedding(large_problem_for(each(0..12)))
}

// It has over 10,000 nodes, and so over 50,000 nodes and links.
fn large_problem_for(seed: Int) -> Sample { problem_for(seed, 41_000) }

// Makes every node weigh 1, and drops the pins.
fn expect_even_shedding(take sample: Sample) {
  var rng = random.new(sample.goal.seed)
  sample.graph = Graph(List.filled(sample.part_of.size, 1), sample.graph.edges)
  sample.goal.pins = []
  before = overload(sample, sample.part_of)
  for budget in [rng.below(before + 1), before, before + 3] {
    found = splitter.rebalance(sample.graph, sample.goal, sample.part_of, budget)
    expect_rebalanced(sample, sample.graph.node_weights, budget, found)
    expect overload(sample, found.split.part_of) == max(0, before - budget)
    if budget >= before { continue }

    var totals = loads(sample, sample.part_of)
    for _ in 0..budget {
      totals[totals.find_max_by(total => total) else panic("there's a part")] -= 1
    }

    expect found.split.part_weights.max() == totals.max()
  }
}

// The costs are the weights, or of any kind that weights can be.
fn expect_rules(sample: Sample) {
  var rng = random.new(~sample.goal.seed)
  nodes = sample.part_of.size
  kind = Weights.all.get(rng.below(Weights.all.size + 1))
    else return expect_rules_with(sample, sample.graph.node_weights)
  expect_rules_with(sample, List.filled_by(nodes, _ => draw(kind, nodes, edit rng)))
}

fn expect_rules_with(sample: Sample, costs: [Int]) {
  Sample { graph, goal, part_of } = sample
  refined = splitter.refine(graph, goal, part_of).part_of
  enough = moves_between(part_of, refined).sum(move => costs[move.node])
  for budget in Set.of([0, enough / 5, max(0, enough - 1), enough, Int.max_value()]) {
    found = splitter.rebalance(graph, goal, part_of, budget, costs)
    expect_rebalanced(sample, costs, budget, found)
    if budget >= enough {
      expect (score(sample, found.split.part_of), found.cost) <= (score(sample, refined), enough)
    }
  }
}

fn expect_rebalanced(sample: Sample, costs: [Int], budget: Int, found: Rebalanced) {
  (before, after) = (sample.part_of, found.split.part_of)
  expect_true(sample, found.split)
  expect_no_worse(sample, before, after)
  expect found.moves == moves_between(before, after)
  expect found.cost == found.moves.sum(move => costs[move.node]) and found.cost <= budget
  expect found.moves == [] or score(sample, after) < score(sample, before)

  expect overload(sample, after) <= least_overload_in_one_move(sample, costs, budget)

  // A node that has already moved could move again for nothing.
  for node in nodes_that_should_move(sample, after) {
    expect after[node] == before[node] and costs[node] > budget - found.cost
  }
}

// Tries each unpinned node that the budget pays for in the lightest part. No other could do better.
fn least_overload_in_one_move(sample: Sample, costs: [Int], budget: Int) -> Int {
  most = limit(sample)
  totals = loads(sample, sample.part_of)
  to = totals.find_min_by(total => total) else panic("there's a part")
  pinned = Set.of(sample.goal.pins.map(pin => pin.node))
  var saved = 0
  for node, from in sample.part_of {
    if from == to or costs[node] > budget or pinned.has(node) { continue }
    weight = sample.graph.node_weights[node]
    before = max(0, totals[from] - most) + max(0, totals[to] - most)
    after = max(0, totals[from] - weight - most) + max(0, totals[to] + weight - most)
    saved = max(saved, before - after)
  }

  overload(sample, sample.part_of) - saved
}

fn moves_between(before: [Int], after: [Int]) -> List<Move> {
  List
    .filled_by(before.size, node => Move { node, from: before[node], to: after[node] })
    .filter(move => move.from != move.to)
}

fn score(sample: Sample, part_of: [Int]) -> (Int, Int) {
  (overload(sample, part_of), crossing(sample, part_of))
}
