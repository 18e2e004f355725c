// This file is only here for its proofs, which compare one call with another.

import ./moves { cost_between }
import ./report { is_better }
import ./splitter { Goal, Graph, rebalance, refine, split }

// If the split is balanced at the default imbalance, then at any larger one it's balanced too, and
// cuts no more.
pub fn more_imbalance_does_no_harm(graph: Graph, goal: Goal) -> Bool {
  claim if succeeds { result }

  usual_goal = Goal { parts: goal.parts, pins: goal.pins, seed: goal.seed }
  usual = split(graph, usual_goal)
  if not usual.is_balanced or goal.imbalance <= usual_goal.imbalance { return true }

  found = split(graph, goal)
  found.is_balanced and found.crossing_weight <= usual.crossing_weight
}

// If the split is balanced with no pins, then with one node pinned it's balanced too, and cuts no
// more.
pub fn one_pin_does_no_harm(graph: Graph, goal: Goal) -> Bool {
  claim if succeeds { result }

  free = split(graph, Goal { ..goal, pins: [] })
  if not free.is_balanced or goal.pins.any(pin => pin.node != goal.pins[0].node) { return true }

  found = split(graph, goal)
  found.is_balanced and found.crossing_weight <= free.crossing_weight
}

// If the budget covers what refine would move, then refine's result is no better than rebalance's.
pub fn a_budget_that_covers_refining_does_no_harm(
  graph: Graph,
  goal: Goal,
  part_of: [Int],
  budget: Int,
  costs: [Int]?,
) -> ProofOnly<Bool> {
  claim if succeeds { result }

  usual = refine(graph, goal, part_of)
  found = rebalance(graph, goal, part_of, budget, costs)
  proof_only(
    cost_between(part_of, usual.part_of, costs else graph.node_weights[..]) > budget
      or not is_better(graph, goal, usual.part_of, found.split.part_of)
  )
}
