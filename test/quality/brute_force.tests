// Compares the package with trying every split of a tiny graph, using none of the package's counts.

import random
import splitter { Edge, Goal, Graph, Imbalance, Pin }

data Puzzle { weights: List<Int>, edges: List<Edge>, parts: Int, percent: Int, pins: List<Pin> }

fn puzzle_for(seed: Int) -> Puzzle {
  var rng = random.new(seed)
  nodes = 4 + rng.below(7)
  parts = if nodes > 8 { 2 } else { 2 + rng.below(2) }
  heaviest = [1, 5, 20, 100][rng.below(4)]
  weights = List.filled_by(nodes, _ => 1 + rng.below(heaviest))
  edges = List.filled_by(2 * nodes, _ => {
    Edge { a: rng.below(nodes), b: rng.below(nodes), weight: rng.below(10) }
  })

  pins = List.filled_by(rng.below(3), node => Pin { node, part: rng.below(parts) })
  Puzzle { weights, edges, parts, percent: [0, 0, 3, 10][rng.below(4)], pins }
}

// The crossing weight of a split, or none if it breaks a pin or a limit.
fn Puzzle.cost(self, part_of: [Int]) -> Int? {
  if @pins.any(pin => part_of[pin.node] != pin.part) { return none }
  var loads = List.filled(@parts, 0)
  for node, part in part_of { loads[part] += @weights[node] }
  even = @weights.sum().ceil_div(@parts)
  if loads.any(load => load * 100 > even * (100 + @percent)) { return none }
  @edges.filter(edge => part_of[edge.a] != part_of[edge.b]).sum(edge => edge.weight)
}

fn Puzzle.least_cost(self) -> Int? {
  var costs = List<Int>()
  for code in 0..@parts.pow(@weights.size) {
    part_of = List.filled_by(@weights.size, node => code / @parts.pow(node) % @parts)
    if @cost(part_of) is some(cost) { costs.push(cost) }
  }

  costs.min()
}

// The lowest crossing weight of a balanced split that moves no more than this much weight.
fn Puzzle.least_cost_within(self, start: [Int], budget: Int) -> Int? {
  var costs = List<Int>()
  for code in 0..@parts.pow(start.size) {
    part_of = List.filled_by(start.size, node => code / @parts.pow(node) % @parts)
    moved = List.filled_by(start.size, node => @weights[node] * Int(part_of[node] != start[node]))
    if moved.sum() <= budget and @cost(part_of) is some(cost) { costs.push(cost) }
  }

  costs.min()
}

test "a tiny graph is nearly always balanced if the budget allows, and within 5% of the best" {
  var possible = 0, balanced = 0, found_total = 0, least_total = 0
  for seed in 0..400 {
    puzzle = puzzle_for(seed)
    var rng = random.new(~seed), start = puzzle.weights.map(_ => rng.below(puzzle.parts))
    for pin in puzzle.pins { start[pin.node] = pin.part }
    budget = puzzle.weights.sum() / 3
    least = puzzle.least_cost_within(start, budget) else continue
    possible += 1

    imbalance = Imbalance.units(puzzle.percent * 10_000)
    goal = Goal { parts: puzzle.parts, imbalance, pins: puzzle.pins }
    found = splitter.rebalance(Graph(puzzle.weights, puzzle.edges), goal, start, budget)
    found_total += puzzle.cost(found.split.part_of) else continue
    least_total += least
    balanced += 1
  }

  expect balanced * 100 >= possible * 98 and 0 < found_total * 100 <= least_total * 105
}

test "a tiny graph is balanced whenever it can be, and cut within 3% of the best overall" {
  var found_total = 0, least_total = 0
  for seed in 0..400 {
    puzzle = puzzle_for(seed)
    imbalance = Imbalance.units(puzzle.percent * 10_000)
    goal = Goal { parts: puzzle.parts, imbalance, pins: puzzle.pins }
    found = splitter.split(Graph(puzzle.weights, puzzle.edges), goal)
    least = puzzle.least_cost()
    expect found.is_balanced == (least is not none)
    if least is some(cost) {
      expect puzzle.cost(found.part_of) == found.crossing_weight
      found_total += found.crossing_weight
      least_total += cost
    }
  }

  expect 0 < found_total * 100 <= least_total * 103
}
