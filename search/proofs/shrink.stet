// Why a split has the same score at every level.

part of shrink

// A split of the smaller graph cuts and weighs just what it does when it's unmerged.
pub proof fn unmerging_keeps_the_score(
  shrunk: Shrunk,
  larger: Level,
  merged_parts: [Int],
  part_of: [Int],
) {
  require shrunk.comes_from(larger), merged_parts.size == shrunk.level.weights.size
  require are_unmerged(part_of, shrunk.merged_into, merged_parts)
  claim crossing(shrunk.level.edges, merged_parts) == crossing(larger.edges, part_of)
  claim every part: Int {
    weight_in(part, shrunk.level.weights, merged_parts) == weight_in(part, larger.weights, part_of)
  } by {
    loads.merging_keeps_weight(
      larger.weights, part_of, shrunk.merged_into, shrunk.level.weights, merged_parts, part,
    )
  }
}

proof fn two_steps_make_one(level: Level, first: Shrunk, second: Shrunk, both: Shrunk) {
  require first.comes_from(level),
    second.comes_from(first.level),
    identical(both.level, second.level)
  require are_unmerged(both.merged_into, first.merged_into, second.merged_into)
  claim both.comes_from(level)

  unmerging_keeps_the_score(first, level, second.merged_into, both.merged_into)
}
