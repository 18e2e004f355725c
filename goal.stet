// What the caller asks of a split, and the limit that follows from it.

import ./graph { Graph }

// A fraction, so 0.03 lets a part weigh 3% more than an even share. It's a decimal and not a float,
// so that 15% over 100 is 115 and not 114.
pub type Imbalance = Decimal(6)

pub const default_imbalance: Imbalance = 0.03

// Every part takes memory, even an empty one.
const max_parts = 1_000_000

pub data Pin { node: Int, part: Int }

pub data Goal {
  // Parts are numbered from 0. There can be up to 1,000,000.
  parts: Int,
  imbalance: Imbalance = default_imbalance,
  pins: List<Pin> = [],
  // The same seed gives the same split, and another seed may give a better or a worse one.
  seed: Int = 0,
}

pub type GoalError =
  | no_parts
  | too_many_parts
  | negative_imbalance
  | pin_of_unknown_node(Pin)
  | pin_to_unknown_part(Pin)
  | pinned_to_two_parts(Pin)

GoalError is Shown {
  fn text(self) -> Text {
    match self {
      :no_parts => "there has to be at least one part"
      :too_many_parts => "there can be at most {max_parts.with_commas()} parts"
      :negative_imbalance => "the imbalance can't be negative"
      :pin_of_unknown_node(pin) => "node {pin.node} is pinned, but isn't in the graph"
      :pin_to_unknown_part(pin) => "node {pin.node} is pinned to unknown part {pin.part}"
      :pinned_to_two_parts(pin) => "node {pin.node} is pinned to part {pin.part} and to another"
    }
  }
}

// Fails if there are too many parts, or if no split, balanced or not, would meet the goal.
pub fn check_goal(graph: Graph, goal: Goal) fails GoalError {
  claim succeeds == is_goal(graph, goal)

  if goal.parts < 1 { fail :no_parts }
  if goal.parts > max_parts { fail :too_many_parts }
  if goal.imbalance < 0 { fail :negative_imbalance }

  var pinned = Map<Int, Int>()
  for at, pin in goal.pins {
    invariant every done in goal.pins[..at] { pinned.get(done.node) == done.part }
    invariant every node, part in pinned { goal.pins[..at].has(Pin { node, part }) }

    if not 0 <= pin.node < graph.node_count() { fail :pin_of_unknown_node(pin) }
    if not 0 <= pin.part < goal.parts { fail :pin_to_unknown_part(pin) }
    if pinned.get(pin.node) is some(part) and part != pin.part { fail :pinned_to_two_parts(pin) }
    pinned[pin.node] = pin.part
  }
}

pub spec fn is_goal(graph: Graph, goal: Goal) -> Bool {
  1 <= goal.parts <= 1_000_000 and goal.imbalance >= 0 and every pin in goal.pins {
    0 <= pin.node < graph.node_count()
      and 0 <= pin.part < goal.parts
      and every other in goal.pins { other.node != pin.node or other.part == pin.part }
  }
}

pub fn with_default_imbalance(goal: Goal) -> Goal { Goal { ..goal, imbalance: default_imbalance } }

// The most that one part may weigh. No part can outweigh the whole graph, so the limit stops there.
pub fn part_limit(graph: Graph, goal: Goal) -> Int {
  require goal.parts >= 1, goal.imbalance >= 0
  claim result == limit_for(graph, goal)

  share = i128(graph.total_weight.ceil_div(goal.parts))
  extra = share * goal.imbalance.units / 1_000_000
  Int(min(share + extra, graph.total_weight))
}

pub spec fn limit_for(graph: Graph, goal: Goal) -> Int {
  total = graph.node_weights.sum()
  even = (total + goal.parts - 1) / max(goal.parts, 1)
  min(even * (1_000_000 + goal.imbalance.units) / 1_000_000, total)
}
