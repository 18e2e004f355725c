// The checks that the rules of several calls share. They count everything again from the problem,
// and use none of the package's counts.

import splitter { Split }
import ./problems { Sample }

// It keeps every rule that holds for any one result of `split` or `refine`.
pub fn expect_sound(sample: Sample, found: Split) {
  expect_true(sample, found)
  expect found.is_balanced or not is_balance_promised(sample)
  expect nodes_that_should_move(sample, found.part_of) == []
  expect overload(sample, found.part_of) - overload_of_dealing(sample)
    <= sample.graph.total_weight / 100
}

// It's a split of the sample, and all that it reports equals a recount.
pub fn expect_true(sample: Sample, found: Split) {
  Sample { graph, goal, .. } = sample
  expect found.part_of.size == graph.node_count()
  expect found.part_of.all(part => 0 <= part < goal.parts)
  expect goal.pins.all(pin => found.part_of[pin.node] == pin.part)
  expect found.limit == limit(sample) and found.part_weights == loads(sample, found.part_of)
  expect found.is_balanced == (overload(sample, found.part_of) == 0)
  expect found.crossing_weight == crossing(sample, found.part_of)

  var heard = List.filled(goal.parts, Set<Int>())
  for edge in graph.edges {
    if found.part_of[edge.a] == found.part_of[edge.b] { continue }
    heard[found.part_of[edge.a]].add(edge.b)
    heard[found.part_of[edge.b]].add(edge.a)
  }

  expect found.outside_neighbors == heard.map(nodes => nodes.keys().sorted())
}

pub fn expect_no_worse(sample: Sample, before: [Int], after: [Int]) {
  expect (overload(sample, after), crossing(sample, after))
    <= (overload(sample, before), crossing(sample, before))
  expect Set.of(after).size >= Set.of(before).size
  if overload(sample, before) == 0 { expect Set.of(after) == Set.of(before) }
}

// The unpinned nodes that would lower the weight over the limits by moving to the lightest part.
// No other part could do better.
pub fn nodes_that_should_move(sample: Sample, part_of: [Int]) -> List<Int> {
  most = limit(sample)
  totals = loads(sample, part_of)
  lightest = totals.min() else panic("there's a part")
  pinned = Set.of(sample.goal.pins.map(pin => pin.node))
  List.filled_by(part_of.size, node => node).filter(node => {
    weight = i128(sample.graph.node_weights[node])
    home = totals[part_of[node]]
    before = max(0, home - most) + max(0, i128(lightest) - most)
    after = max(0, home - weight - most) + max(0, lightest + weight - most)
    after < before and not pinned.has(node)
  })
}

// Places the pinned nodes, and gives the others, heaviest first, each to the lightest part.
fn overload_of_dealing(sample: Sample) -> Int {
  var totals = List.filled(sample.goal.parts, 0), weights = copy sample.graph.node_weights
  for pin in sample.goal.pins { totals[pin.part] += replace(edit weights[pin.node], 0) }
  for weight in weights.sorted().reversed() {
    lightest = totals.find_min_by(total => total) else panic("there's a part")
    totals[lightest] += weight
  }

  most = limit(sample)
  totals.sum(total => max(0, total - most))
}

// Each part's pinned nodes fit, and the nodes are light.
fn is_balance_promised(sample: Sample) -> Bool {
  Sample { graph, goal, .. } = sample
  most = limit(sample)
  spare = most - graph.total_weight.ceil_div(goal.parts)
  var pinned = List.filled(goal.parts, 0)
  for pin in Set.of(goal.pins) { pinned[pin.part] += graph.node_weights[pin.node] }
  pinned.all(weight => weight <= most) and graph.node_weights.all(weight => weight - 1 <= spare)
}

pub fn limit(sample: Sample) -> Int {
  total = i128(sample.graph.node_weights.sum())
  even = (total + sample.goal.parts - 1) / sample.goal.parts
  Int(min(even * (1_000_000 + sample.goal.imbalance.units) / 1_000_000, total))
}

pub fn loads(sample: Sample, part_of: [Int]) -> List<Int> {
  var totals = List.filled(sample.goal.parts, 0)
  for node, part in part_of { totals[part] += sample.graph.node_weights[node] }
  totals
}

pub fn overload(sample: Sample, part_of: [Int]) -> Int {
  most = limit(sample)
  loads(sample, part_of).sum(load => max(0, load - most))
}

pub fn crossing(sample: Sample, part_of: [Int]) -> Int {
  sample.graph.edges.filter(edge => part_of[edge.a] != part_of[edge.b]).sum(edge => edge.weight)
}
