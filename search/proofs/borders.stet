// The terms of the border search's claims.

part of borders

spec fn are_two_parts(parts: [Int; 2], count: Int) -> Bool {
  parts[0] != parts[1] and 0 <= parts[0] < count and 0 <= parts[1] < count
}

// What holds between searches.
spec fn Search.is_idle(self) -> Bool {
  @on_trial.size == 0 and every state in @nodes { state.search <= @number }
}

spec fn Search.has_joined(self, node: Int) -> Bool {
  0 <= node < @nodes.size and @nodes[node].search == @number
}

spec fn Search.queues_only_joined(self) -> Bool {
  every queue in @queues {
    every entry in queue.items() { @has_joined(entry.node) }
  }
}

// What holds during a search. Only free nodes of its two parts join it, and only they're queued.
spec fn Search.follows(self, level: Level, part_of: [Int]) -> Bool {
  (every node, state in @nodes {
    state.search < @number
      or (state.search == @number
        and level.can_move(node)
        and (part_of.get(node) == @parts[0] or part_of.get(node) == @parts[1]))
  }) and @queues_only_joined()
}

// The gain that's stored for a node is just what moving it would take off the crossing weight.
spec fn Search.knows_gains(self, level: Level, part_of: [Int]) -> Bool {
  every node, part in part_of {
    if @has_joined(node) and not @nodes[node].has_moved {
      @nodes[node].gain == gain_of(level.edges, part_of, node, other_of(@parts, part))
    }
  }
}

spec fn other_of(parts: [Int; 2], part: Int) -> Int {
  if part == parts[0] { parts[1] } else { parts[0] }
}

spec fn overload_outside(parts: [Int; 2], rooms: [Int]) -> Int {
  overload_of(rooms) - max(0, -(rooms.get(parts[0]) else 0)) - max(0, -(rooms.get(parts[1]) else 0))
}

// Each node's part, once these moves are taken back.
spec fn undone(part_of: [Int], moves: [Int], parts: [Int; 2]) -> [Int] {
  decreases moves.size

  node = moves.last() else return part_of
  part = part_of.get(node) else return part_of
  undone(part_of.with_item_at(node, other_of(parts, part)), moves[..moves.size - 1], parts)
}
