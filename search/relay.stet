// Passes excess weight from part to neighboring part until it reaches one with room. That keeps
// parts in one piece, where sending it straight there would leave islands.

part of borders

const max_relay_rounds = 12

// Nodes come whole, so a part may get a little more than it was meant to. That means the overload
// can rise here, unless all the nodes weigh 1.
pub fn relay_overload(level: Level, edit layout: Layout) {
  proved require layout.is_split_of(level)
  claim layout.is_split_of(level) and layout.limits == old layout.limits

  var search = Search { nodes: List.filled(level.node_count(), NodeState {}) }
  for _ in 0..max_relay_rounds {
    invariant layout.is_split_of(level) and layout.limits == old layout.limits and search.is_idle()

    overload = layout.overload()
    borders = all_borders(level, layout)
    for hop in reverse hops_toward_room(layout, borders) {
      excess = layout.excess(hop.from)
      if excess == 0 { continue }

      // The next part takes the excess even if it's full, since its own turn to pass it on is
      // later.
      limit = layout.limits[hop.to]
      if layout.rooms[hop.to] < excess { layout.set_limit(hop.to, layout.load(hop.to) + excess) }
      _ = search.run(level, edit layout, borders[hop.from][hop.to])
      layout.set_limit(hop.to, limit)
    }

    if not 0 < layout.overload() < overload { return }
    search.start_round()
  }
}

// For each part, its nodes that touch each other part.
fn all_borders(level: Level, layout: Layout) -> List<Map<Int, List<Seed>>> {
  claim every touched in result { are_borders(touched, layout.limits.size) }

  var borders = List.filled(layout.part_count(), Map<Int, List<Seed>>())
  for node, home in layout.part_of {
    invariant every touched in borders { are_borders(touched, layout.limits.size) }

    for link in level.links_of(node) {
      away = layout.part_of[link.neighbor]
      if away == home { continue }
      edit seeds = borders[home].get_or_insert(away, [])
      if seeds.last()?.node != node { seeds.push(Seed { parts: [home, away], node }) }
    }
  }

  borders
}

spec fn are_borders(touched: Map<Int, List<Seed>>, part_count: Int) -> Bool {
  every _, seeds in touched {
    every seed in seeds { are_two_parts(seed.parts, part_count) }
  }
}

data Hop { from: Int, to: Int }

// Each full part's first step on a shortest way to a part with room, with the nearest parts first.
fn hops_toward_room(layout: Layout, borders: [Map<Int, List<Seed>>]) -> List<Hop> {
  var is_reached = layout.rooms.map(room => room > 0), queue = Deque<Int>(), hops = List<Hop>()
  for part, has_room in is_reached {
    if has_room { queue.push_back(part) }
  }

  while queue.pop_front() is some(to) {
    for from, _ in borders[to] {
      if is_reached[from] { continue }
      is_reached[from] = true
      hops.push(Hop { from, to })
      queue.push_back(from)
    }
  }

  hops
}
