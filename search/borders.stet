// Improves a split by moving nodes across the borders between its parts.
//
// This is Fiduccia and Mattheyses's search, run on each pair of parts that touch. It moves the best
// node again and again, even when that makes things worse or overfills a part, and then takes back
// the moves after the best point. So it can climb out of a dip and swap nodes between full parts,
// and the score never ends up worse. If the layout has a budget, no move goes over it.

part relay, proofs/borders

import ./layout { Layout, Score, Ties, overload_of }
import ./level { Level }
import ./proofs/sums { crossing, gain_of, link_pull, link_tie, tie }

const max_rounds = 8

// A search gives up after this many moves without a new best, or sooner on a short border.
const max_patience = 2000

// It also gives up when this many more of those moves have lost than gained. Along a mesh's border
// most moves are even, while in a tangled graph they go steadily downhill.
const max_losses = 12

// A node joins at most this many searches in a round. Joining reads all of its edges, so a hub that
// touches every part would otherwise make a round quadratic.
const max_visits = 6

pub fn improve_borders(level: Level, edit layout: Layout, rounds: Int = max_rounds) {
  proved require layout.is_split_of(level)
  claim layout.is_split_of(level) and layout.limits == old layout.limits
  claim layout.is_no_worse_than(old layout, level)

  var search = Search { nodes: List.filled(level.node_count(), NodeState {}) }
  var changed_in = List.filled(layout.part_count(), 0)  // The last round that changed each part.
  var total_gain = 0.0
  for round in 1..=rounds {
    overload = layout.overload()
    var seeds = List<Seed>()
    var gain = sweep(level, edit layout, edit seeds, part => { changed_in[part] = round })
    seeds.sort_by_int(seed => seed.parts[0] * layout.part_count() + seed.parts[1])
    for border in seeds.chunks_by(seed => seed.parts) {
      invariant layout.is_no_worse_than(old layout, level)

      parts = border[0].parts
      if parts.all(part => changed_in[part] < round - 1) { continue }
      gain += search.run(level, edit layout, border) else continue
      for part in parts { changed_in[part] = round }
    }

    // Stop when a round adds little to what the ones before it gained.
    total_gain += F64(max(gain, 0))
    if layout.overload() == overload and F64(gain) <= 0.02 * total_gain { return }
    search.start_round()
  }
}

// A node on the border between two parts.
data Seed { parts: [Int; 2], node: Int }

// Makes every move that fits and helps at once, and returns their gain. Each border node that stays
// becomes a seed for the part that pulls it hardest.
fn sweep(level: Level, edit layout: Layout, edit seeds: List<Seed>, on_change: fn(Int)) -> Int {
  proved require seeds.size == 0
  proved require layout.is_split_of(level)
  claim every seed in seeds { are_two_parts(seed.parts, layout.limits.size) }
  claim layout.is_split_of(level) and layout.limits == old layout.limits
  claim layout.is_no_worse_than(old layout, level)

  var ties = Ties(layout.part_count()), gain = 0
  for node in 0..level.node_count() {
    invariant ties.weight_to.size == layout.limits.size

    if not layout.is_on_border(level, node) { continue }
    if not level.is_free(node) or is_out_of_reach(level, layout, node) { continue }

    home = layout.part_of[node]
    ties.gather(level, layout, node)
    fitting = ties.best_move(part => {
      level.weights[node] <= layout.rooms[part] and layout.can_afford(node, part)
    })

    if fitting is some(move)
        and move.gain > max(0, layout.toll(layout.charge(node, move.to)))
        and layout.can_leave(level, node) {
      layout.move(level, node, move.to)
      gain += move.gain
      on_change(home)
      on_change(move.to)
    } else if ties.best_move(_ => true) is some(move) {
      seeds.push(Seed { parts: [min(home, move.to), max(home, move.to)], node })
    }
  }

  gain
}

// Whether a node costs too much to move, and has no neighbor that could pay for it by going home.
fn is_out_of_reach(level: Level, layout: Layout, node: Int) -> Bool {
  not layout.can_afford_to_leave(node)
    and level.links_of(node).all(link => layout.charge(link.neighbor, layout.part_of[node]) >= 0)
}

// gain and has_moved belong to the search whose number is in search.
data NodeState { gain: Int = 0, search: Int = 0, visits: u8 = 0, has_moved: Bool = false }

// A node is queued again whenever its gain changes, and the stale entry is dropped when it
// surfaces.
data Entry { priority: Int, order: Int, node: Int }

// Among equals the newest comes first, so that moves run along a border and don't scatter.
fn comes_first(a: Entry, b: Entry) -> Bool {
  a.priority > b.priority or (a.priority == b.priority and a.order > b.order)
}

// One search at a time, in memory that they all reuse. A side is 0 or 1, and indexes parts.
type Search {
  nodes: List<NodeState>,
  number: Int = 0,
  parts: [Int; 2] = [0, 0],
  queues: List<Heap<Entry>> = [Heap(), Heap()],
  queued: Int = 0,
  // The moves since the best point.
  on_trial: List<Int> = [],
}

fn Search.start_round(edit self) {
  claim if (old self).is_idle() { @is_idle() }

  for edit state in @nodes { state.visits = 0 }
}

// Returns how much the crossing weight fell, or none if the score is the same. It can only have
// risen if the overload fell.
fn Search.run(edit self, level: Level, edit layout: Layout, border: [Seed]) -> Int? {
  proved require @is_idle()
    and every seed in border { are_two_parts(seed.parts, layout.limits.size) }
  proved require layout.is_split_of(level)
  claim @is_idle()
  claim layout.is_split_of(level) and layout.limits == old layout.limits
  claim layout.is_no_worse_than(old layout, level)

  @number += 1
  @parts = border[0].parts
  for edit queue in @queues { queue.clear() }
  for seed in border { @admit(level, layout, seed.node) }

  patience = min(8 + border.size, max_patience)
  start = Score { overload: @overload(layout), crossing_weight: 0 }
  var best = start, best_left = layout.budget_left(), gain = 0, losses = 0
  spec var kept = layout
  while @on_trial.size < patience and losses < max_losses {
    invariant gain
      == crossing(level.edges, old layout.part_of) - crossing(level.edges, layout.part_of)

    // Only these two parts change, so their overload can stand for the whole.
    invariant overload_outside(@parts, layout.rooms) == overload_outside(@parts, old layout.rooms)
    invariant best <= start and kept.is_no_worse_than(old layout, level)
    invariant kept.is_split_of(level) and kept.limits == layout.limits

    // Taking back the moves on trial leads to the best point.
    invariant undone(layout.part_of, @on_trial, @parts) == kept.part_of

    next = if layout.ledger is none {
      @choose(level, layout)
    } else {
      @choose_affordable(level, layout)
    }

    node = next else break
    gain += @nodes[node].gain
    losses -= @nodes[node].gain.sign()
    @cross(level, edit layout, node)

    score = Score { overload: @overload(layout), crossing_weight: -gain }
    if is_new_best(layout, score, best, best_left - layout.budget_left()) {
      best = score
      best_left = layout.budget_left()
      spec kept = layout
      losses = 0
      @on_trial.clear()
    }
  }

  while @on_trial.pop() is some(node) {
    invariant undone(layout.part_of, @on_trial, @parts) == kept.part_of
    invariant every moved in @on_trial { level.can_move(moved) }

    layout.move(level, node, @across(layout, node))
  }

  prove layout.rooms == kept.rooms
  if best == start { none } else { -best.crossing_weight }
}

// Whether it has less overload, or cuts enough less to be worth the charge, or is as good for less.
fn is_new_best(layout: Layout, score: Score, best: Score, charge: Int) -> Bool {
  if score >= best { return score == best and charge < 0 }
  score.overload < best.overload
    or best.crossing_weight - score.crossing_weight > layout.toll(charge)
}

fn Search.overload(self, layout: Layout) -> Int { @parts.sum(part => layout.excess(part)) }

// The part on the other side of the border from a node.
fn Search.across(self, layout: Layout, node: Int) -> Int {
  if layout.part_of[node] == @parts[0] { @parts[1] } else { @parts[0] }
}

// Works out a node's gain and queues it, if it may join this search and hasn't yet.
inline fn Search.admit(edit self, level: Level, layout: Layout, node: Int) {
  proved require @follows(level, layout.part_of) and @knows_gains(level, layout.part_of)
  claim @follows(level, layout.part_of) and @knows_gains(level, layout.part_of)

  home = layout.part_of[node]
  if home != @parts[0] and home != @parts[1] { return }
  state = @nodes[node]
  if state.search == @number or state.visits == max_visits or not level.is_free(node) { return }

  away = @across(layout, node)
  links = level.links_of(node)
  var gain = 0
  for at, link in links {
    invariant gain
      == link_pull(links[..at], layout.part_of, away) - link_pull(links[..at], layout.part_of, home)

    part = layout.part_of[link.neighbor]
    gain += link.weight * (Int(part == away) - Int(part == home))
  }

  proof sums.links_give_the_pull(links, level.edges, node, layout.part_of, away)
  proof sums.links_give_the_pull(links, level.edges, node, layout.part_of, home)
  @nodes[node] = NodeState { gain, search: @number, visits: state.visits + 1 }
  @enqueue(layout, node, home)
}

fn Search.priority(self, layout: Layout, node: Int) -> Int {
  if layout.ledger is none { @nodes[node].gain } else { @net_gain(layout, node) }
}

// A node's gain, less the toll for what its move would cost.
fn Search.net_gain(self, layout: Layout, node: Int) -> Int {
  @nodes[node].gain.saturating_sub(layout.toll(layout.charge(node, @across(layout, node))))
}

inline fn Search.enqueue(edit self, layout: Layout, node: Int, part: Int) {
  proved require @has_joined(node)
  proved require @queues_only_joined()
  claim @queues_only_joined()

  @queued += 1
  entry = Entry { priority: @priority(layout, node), order: @queued, node }
  @queues[Int(part == @parts[1])].push(entry, comes_first)
}

// Like choose. If that node costs too much, one that's going home the other way goes first, to pay
// for it. Otherwise it's passed over.
fn Search.choose_affordable(edit self, level: Level, layout: Layout) -> Int? {
  proved require @queues_only_joined()
  claim @queues_only_joined()
  claim if result is some(node) { @has_joined(node) and not @nodes[node].has_moved }

  loop {
    node = try @choose(level, layout)
    if layout.can_afford(node, @across(layout, node)) { return node }

    part = layout.part_of[node]
    side = Int(part == @parts[1])
    if layout.rooms[part] >= 0 and @front(layout, 1 - side) is some(other) {
      if layout.charge(other, part) < 0 { return other }
    }

    @queues[side].pop(comes_first)
  }
}

// The next node to move. A part that's over its limit has to give, unless both are.
inline fn Search.choose(edit self, level: Level, layout: Layout) -> Int? {
  proved require @queues_only_joined()
  claim @queues_only_joined()
  claim if result is some(node) { @has_joined(node) and not @nodes[node].has_moved }

  rooms = [layout.rooms[@parts[0]], layout.rooms[@parts[1]]]
  if (rooms[0] < 0) != (rooms[1] < 0) { return @front(layout, Int(rooms[1] < 0)) }

  first = @front(layout, 0) else return @front(layout, 1)
  second = @front(layout, 1) else return first
  first_rank = (@nodes[first].gain, level.weights[first] <= rooms[1], rooms[1])
  second_rank = (@nodes[second].gain, level.weights[second] <= rooms[0], rooms[0])
  if first_rank >= second_rank { first } else { second }
}

// The node with the highest gain that can still leave a side.
inline fn Search.front(edit self, layout: Layout, side: Int) -> Int? {
  proved require @queues_only_joined()
  claim @queues_only_joined()
  claim if result is some(node) { @has_joined(node) and not @nodes[node].has_moved }

  if not layout.can_spare_a_node(@parts[side]) { return none }
  loop {
    entry = try @queues[side].peek()
    node = entry.node
    if not @nodes[node].has_moved and @priority(layout, node) == entry.priority { return node }
    @queues[side].pop(comes_first)
  }
}

// Moves a node across the border, and updates its neighbors' gains.
fn Search.cross(edit self, level: Level, edit layout: Layout, node: Int) {
  proved require @has_joined(node)
    and not @nodes[node].has_moved
    and are_two_parts(@parts, layout.limits.size)
  proved require @follows(level, layout.part_of) and @knows_gains(level, layout.part_of)
  proved require layout.is_split_of(level)
  claim @follows(level, layout.part_of) and @knows_gains(level, layout.part_of)
  claim @on_trial == old @on_trial + [node]
  claim layout.is_split_of(level) and layout.limits == old layout.limits
  claim layout.part_of
    == (old layout.part_of).with_item_at(node, other_of(@parts, (old layout.part_of)[node]))
  claim crossing(level.edges, layout.part_of)
    == crossing(level.edges, old layout.part_of) - (old @nodes)[node].gain
  claim overload_outside(@parts, layout.rooms) == overload_outside(@parts, old layout.rooms)

  from = layout.part_of[node]
  to = @across(layout, node)
  layout.move(level, node, to)
  @nodes[node].has_moved = true
  @on_trial.push(node)

  links = level.links_of(node)
  spec before = @nodes
  for at, link in links {
    invariant every other, was in before {
      @nodes[other].search == was.search
        and @nodes[other].has_moved == was.has_moved
        and if was.search == @number and not was.has_moved {
          @nodes[other].gain
            == was.gain
              + 2
                * if layout.part_of.get(other) == from {
                  link_tie(links[..at], other)
                } else {
                  -link_tie(links[..at], other)
                }
        }
    }

    part = layout.part_of[link.neighbor]
    if part != from and part != to { continue }
    edit state = @nodes[link.neighbor]
    if state.search != @number or state.has_moved { continue }

    // The change is added twice and not doubled, since twice a weight may not fit in an Int.
    change = if part == from { link.weight } else { -link.weight }
    state.gain = state.gain + change + change
    @enqueue(layout, link.neighbor, part)
  }

  prove every other, part in layout.part_of {
    if @has_joined(other) and not @nodes[other].has_moved {
      @nodes[other].gain == gain_of(level.edges, layout.part_of, other, other_of(@parts, part))
    }
  } by {
    sums.a_move_shifts_pull(level.edges, old layout.part_of, node, to, other, from)
    sums.a_move_shifts_pull(level.edges, old layout.part_of, node, to, other, to)
  }

  // Newcomers' gains already count this move. They're queued last, so among equals they go first.
  for link in links { @admit(level, layout, link.neighbor) }
}
