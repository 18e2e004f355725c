// This file is only here for its proof, which compares one call with another.

import ./splitter { Goal, Graph, split }

// If the split is balanced at the default imbalance, then at any larger one it's balanced too, and
// cuts no more.
pub fn more_imbalance_does_no_harm(graph: Graph, goal: Goal) -> Bool {
  claim if succeeds { result }

  usual_goal = Goal { parts: goal.parts, pins: goal.pins, seed: goal.seed }
  usual = split(graph, usual_goal)
  if not usual.is_balanced or goal.imbalance <= usual_goal.imbalance { return true }

  found = split(graph, goal)
  found.is_balanced and found.crossing_weight <= usual.crossing_weight
}
