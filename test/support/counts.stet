// Figures that tests and scripts read from a result.

import splitter { Split }

// The total weight over the limits, going by the weights and the limit that the split reports.
pub fn reported_overload(split: Split) -> Int {
  split.part_weights.sum(weight => max(0, weight - split.limit))
}

// How many nodes have changed part.
pub fn count_moved(before: [Int], after: [Int]) -> Int {
  List.filled_by(before.size, node => Int(before[node] != after[node])).sum()
}
