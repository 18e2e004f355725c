// Lowers the overload within a budget. Each node goes straight to a part with room, since passing
// weight from part to part would pay for it again at every step. Nodes cross a border if there's
// room beyond it, and otherwise leave for a distant part in one patch after another.

import ./layout { Layout, Ties }
import ./level { Level, Link }
import ./ration { Offer, Preference, Ration, list_offers, offer_of, ration }
import ./roomiest { Roomiest }

// A part draws a node if the node's own part holds it at most this many times as strongly. That's
// true all along a border, but not of a hub that has lost one of its leaves.
const max_hold = 8

// A node's edges are read at most this many times to find it a new exit, since a hub has many.
const max_looks = 4

// A node loses its place in the queue at most this many times. If no node fits anywhere, each move
// leaves less room, which makes every other node a little worse.
const max_setbacks = 8

// Goes on until no single move that's within the budget would lower the overload.
pub fn shed_within_budget(level: Level, edit layout: Layout, preference: Preference = :cheapest) {
  proved require layout.is_split_of(level)
  claim layout.is_split_of(level) and layout.limits == old layout.limits

  // Uneven nodes seldom fill a ration exactly, so what's left is shared out again. Each round makes
  // at least one move, and each move lowers the overload.
  while layout.overload() > 0 {
    offers = list_offers(level, layout)
    if offers.all(listed => listed.is_empty()) { return }

    var round = Round {
      preference,
      rations: ration(layout, offers, preference),
      exits: List.filled(level.node_count(), Exit {}),
      ties: Ties(layout.part_count()),
      roomiest: Roomiest(layout.rooms),
    }

    round.run(level, edit layout, offers)
  }
}

// The weight of a node's edges within its own part, and to a part that had room for it.
data Exit { hold: Int = 0, pull: Int = 0, to: Int = 0, looks: Int = 0 }

// The lowest goes first. A patch is finished before a stray node starts another, even though the
// first nodes of a patch cut more than the loosest nodes elsewhere would. Of the nodes that would
// start one equally well, the cheapest does.
data Rank { rate: Int, is_stray: Bool, loss_per_relief: F64, starting_rate: Int }

data Entry { rank: Rank, order: Int, node: Int, setbacks: u8 = 0 }

// Among equal ranks the oldest comes first, so that a patch grows evenly on all sides.
fn comes_first(a: Entry, b: Entry) -> Bool {
  (a.rank.rate, a.rank.is_stray, a.rank.loss_per_relief, a.rank.starting_rate, a.order)
    < (b.rank.rate, b.rank.is_stray, b.rank.loss_per_relief, b.rank.starting_rate, b.order)
}

// A round can start with a million entries, and sorting those is much faster than popping them all
// from a heap. So only the later ones go in the heap.
type Queue { sorted: List<Entry>, taken: Int = 0, later: Heap<Entry> = Heap() }

fn Queue.new(take entries: List<Entry>) -> Queue {
  entries.sort_with(comes_first)
  Queue { sorted: entries }
}

fn Queue.push(edit self, entry: Entry) { @later.push(entry, comes_first) }

fn Queue.pop(edit self) -> Entry? {
  next = @sorted.get(@taken) else return @later.pop(comes_first)
  if @later.peek() is some(rival) and comes_first(rival, next) { return @later.pop(comes_first) }
  @taken += 1
  next
}

type Round {
  preference: Preference,
  rations: List<Ration>,
  exits: List<Exit>,
  ties: Ties,
  roomiest: Roomiest,
  queued: Int = 0,
}

fn Round.run(edit self, level: Level, edit layout: Layout, offers: [List<Offer>]) {
  proved require layout.is_split_of(level)
  claim layout.is_split_of(level) and layout.limits == old layout.limits

  var entries = List<Entry>()
  for part, listed in offers {
    Ration { relief, top_rate } = @rations[part]
    for offer in listed {
      if offer.relief > relief or @preference.rate(offer) > top_rate { continue }
      @look(level, layout, offer.node)
      if @entry_for(level, layout, offer.node) is some(entry) { entries.push(entry) }
    }
  }

  var queue = Queue(entries)
  while queue.pop() is some(entry) {
    now = @refreshed(level, layout, entry) else continue
    if comes_first(entry, now) {
      queue.push(now)
    } else {
      @send(level, edit layout, entry.node, edit queue)
    }
  }
}

// Finds the part that pulls a node hardest, among those with room for it.
fn Round.look(edit self, level: Level, layout: Layout, node: Int) {
  @ties.gather(level, layout, node)
  to = @ties.best_move(part => level.weights[node] <= layout.rooms[part])?.to
    else @roomiest.find(layout.rooms)
  looks = @exits[node].looks + 1
  @exits[node] = Exit { hold: @ties.at_home(), pull: @ties.weight_to[to], to, looks }
}

// Returns none if the node shouldn't leave.
fn Round.rank(edit self, level: Level, layout: Layout, node: Int) -> Rank? {
  offer = try offer_of(level, layout, node, @roomiest.find(layout.rooms))
  if offer.relief > @rations[layout.part_of[node]].relief { return none }

  if @exits[node].pull > 0 and level.weights[node] > layout.rooms[@exits[node].to] {
    if @exits[node].looks < max_looks { @look(level, layout, node) } else { @exits[node].pull = 0 }
  }

  Exit { hold, pull, .. } = @exits[node]
  Rank {
    rate: @preference.rate(offer),
    is_stray: pull < hold.ceil_div(max_hold),
    loss_per_relief: F64(hold - pull) / F64(offer.relief),
    starting_rate: if pull == 0 { Preference.cheapest.rate(offer) } else { 0 },
  }
}

fn Round.entry_for(edit self, level: Level, layout: Layout, node: Int) -> Entry? {
  @queued += 1
  Entry { rank: try @rank(level, layout, node), order: @queued, node }
}

fn Round.refreshed(edit self, level: Level, layout: Layout, entry: Entry) -> Entry? {
  rank = try @rank(level, layout, entry.node)
  if rank == entry.rank or entry.setbacks == max_setbacks { return entry }
  Entry { ..entry, rank, setbacks: entry.setbacks + 1 }
}

// Moves a node, and draws the neighbors that it left after it.
fn Round.send(edit self, level: Level, edit layout: Layout, node: Int, edit queue: Queue) {
  proved require layout.is_split_of(level) and level.can_move(node)
  claim layout.is_split_of(level) and layout.limits == old layout.limits

  @look(level, layout, node)
  (from, to) = (layout.part_of[node], @exits[node].to)
  @rations[from].relief -= min(level.weights[node], @rations[from].relief)
  layout.move(level, node, to)
  for part in [from, to] { @roomiest.update(layout.rooms, part) }

  for Link { neighbor, weight } in level.links_of(node) {
    edit exit = @exits[neighbor]
    if layout.part_of[neighbor] != from or exit.looks == 0 { continue }
    exit.hold -= weight
    if exit.to == to {
      exit.pull += weight
    } else if exit.pull <= weight or level.weights[neighbor] > layout.rooms[exit.to] {
      exit = Exit { ..exit, pull: weight, to }
    }

    if @entry_for(level, layout, neighbor) is some(entry) { queue.push(entry) }
  }
}
