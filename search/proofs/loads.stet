// Facts about what a part, or a merged node, weighs. None of this runs.

import ../../report { weight_in }
import ../rings { are_members }

pub proof fn a_move_shifts_weight(weights: [Int], labels: [Int], node: Int, to: Int, label: Int) {
  require 0 <= node < labels.size

  spec weight = weights.get(node) else 0
  claim weight_in(label, weights, labels.with_item_at(node, to))
    == weight_in(label, weights, labels)
      + (if label == to { weight } else { 0 })
      - (if label == labels[node] { weight } else { 0 })
}

pub proof fn members_give_the_weight(weights: [Int], members: [Int], labels: [Int], label: Int) {
  require are_members(members, labels, label), labels.size == weights.size
  decreases members.size
  claim weight_in(label, weights, labels) == members.sum(node => weights.get(node) else 0)

  if members.last() is some(last) {
    members_give_the_weight(
      weights,
      members[..members.size - 1],
      labels.with_item_at(last, label + 1),
      label,
    )
  }
}

// Each merged node weighs what its members do.
pub spec fn are_merged_weights(merged_weights: [Int], weights: [Int], merged_into: [Int]) -> Bool {
  opaque

  every merged, weight in merged_weights { weight == weight_in(merged, weights, merged_into) }
}

// Each node has the label of the node that it's merged into.
pub spec fn are_unmerged(labels: [Int], merged_into: [Int], merged_labels: [Int]) -> Bool {
  labels.size == merged_into.size
    and every node, merged in merged_into { merged_labels.get(merged) == labels[node] }
}

pub proof fn merging_keeps_weight(
  weights: [Int],
  labels: [Int],
  merged_into: [Int],
  merged_weights: [Int],
  merged_labels: [Int],
  label: Int,
) {
  require weights.size <= labels.size, merged_weights.size == merged_labels.size
  require are_merged_weights(merged_weights, weights, merged_into)
  require are_unmerged(labels, merged_into, merged_labels)
  decreases weights.size
  claim weight_in(label, merged_weights, merged_labels) == weight_in(label, weights, labels)

  if weights.size > 0 {
    node = weights.size - 1
    merged = merged_into[node]
    rest = merged_weights[merged] - weights[node]
    merging_keeps_weight(
      weights[..node],
      labels,
      merged_into,
      merged_weights.with_item_at(merged, rest),
      merged_labels,
      label,
    )
  }
}
