// Finds tight clusters, which are groups of nodes that are tied together far more than to the rest.
//
// A group grows from one node, by taking the node that's most closely tied to it. The weight of the
// edges that leave the group, its border, rises at first and collapses as a cluster is completed.

import ./level { Level, Link }

// A cluster's border weighs less than it did at its peak, divided by this.
const collapse = 3

// A node joins at most this many groups, which keeps the work linear in the size of the graph.
const max_joins = 3

// Most graphs have no clusters, so looking for a torn one stops after one node in this many,
// or min_probe nodes if that's more.
const probe_share = 16
const min_probe = 10_000

// It only looks around a node if the split cuts more than its edge weight, divided by this.
const min_cut_share = 16

// Whether the split cuts through a cluster that would fit in one part. It looks around the nodes
// that it cuts most.
pub fn tears_a_cluster(level: Level, part_of: [Int], limit: Int) -> Bool {
  var cuts = List<(Int, Int)>()
  for node, part in part_of {
    cut = level.links_of(node).sum(link => link.weight * Int(part_of[link.neighbor] != part))
    if cut > 0 and cut > level.edge_weight_of(node) / min_cut_share { cuts.push((node, cut)) }
  }

  cuts.sort_by_int(((_, cut)) => -cut)
  var finder = Finder(level, limit, max(min_probe, level.node_count() / probe_share))
  cuts.any(((node, _)) => {
    members = finder.cluster_from(level, node)
    members.any(member => part_of[member] != part_of[members[0]])
  })
}

// Returns each node's group, which is a cluster that's within the limit, or else the node alone. A
// group has the number of one of its nodes.
pub fn find_clusters(level: Level, limit: Int) -> List<Int> {
  claim result.size == level.node_count()

  count = level.node_count()
  var finder = Finder(level, limit, max_joins * count)
  var group_of = List.filled_by(count, node => node), seeds = copy group_of

  // The tightest clusters go first, or a group that began among loose nodes could run into them.
  seeds.sort_by_int(node => -finder.nodes[node].total)
  for seed in seeds {
    members = finder.cluster_from(level, seed)
    for member in members { group_of[member] = members[0] }
  }

  group_of
}

// Returns each node's pin, once each group is pinned with one of its pinned nodes. A group stays
// free if that part has no room for it.
pub fn spread_pins(level: Level, group_of: [Int], take rooms: List<Int>) -> List<Size?> {
  proved require level.is_pinned_within(0, rooms.size)
  claim result.size == level.pins.size
  claim every node, pin in level.pins { pin is none or result[node] == pin }
  claim every pin in result {
    if pin is some(part) { part < old rooms.size }
  }

  var free_weights = List.filled(level.node_count(), 0)
  for node, weight in level.weights {
    if level.pins[node] is some(part) {
      rooms[part] -= weight
    } else {
      free_weights[group_of[node]] += weight
    }
  }

  var group_pins = List<Size?>.filled(level.node_count(), none)
  for node, group in group_of {
    part = level.pins[node] else continue
    if group_pins[group] is none and free_weights[group] <= rooms[part] {
      rooms[part] -= free_weights[group]
      group_pins[group] = part
    }
  }

  List.filled_by(level.node_count(), node => level.pins[node] else group_pins[group_of[node]])
}

// total is the weight of all a node's edges, and tie is that of its edges into the growing group.
data NodeState { total: Int, tie: Int = 0, joins: u8 = 0, is_member: Bool = false }

// A node is queued again whenever its tie grows, so its stale entries surface after it has joined.
data Entry { tie: Int, order: Int, node: Int }

// Among equals the oldest comes first, so that a group grows evenly on all sides.
fn comes_first(a: Entry, b: Entry) -> Bool { (a.tie, b.order) > (b.tie, a.order) }

type Finder { nodes: List<NodeState>, limit: Int, joins_left: Int, queued: Int = 0 }

fn Finder.new(level: Level, limit: Int, joins_left: Int) -> Finder {
  nodes =
    List.filled_by(level.node_count(), node => NodeState { total: level.edge_weight_of(node) })
  Finder { nodes, limit, joins_left }
}

// The members of the cluster that grows from a node, if any does. They can join no other.
fn Finder.cluster_from(edit self, level: Level, seed: Int) -> List<Int> {
  // A node's last join is saved for a cluster that grows from elsewhere.
  if @joins_left == 0 or @nodes[seed].joins >= max_joins - 1 { return [] }

  // Growth can pick up an outsider on the way, which is tied more to the rest than to the group.
  group = @grow(level, seed)
  members = group.filter(node => @nodes[node].tie >= @nodes[node].total / 2)
  for node in group { @release(level, node) }
  if members.sum(node => level.weights[node]) > @limit { return [] }

  for node in members { @nodes[node].joins = max_joins }
  members
}

// Returns the group as it was when its border was lightest, or no nodes if that never collapsed. It
// may grow a quarter over the limit, to allow for outsiders.
fn Finder.grow(edit self, level: Level, seed: Int) -> List<Int> {
  var group = List<Int>(), queue = Heap<Entry>(), room = i128(@limit) + @limit / 4
  var border = 0, peak = 0, last_tie = 0, best_size = 0, best_border = Int.max_value()
  queue.push(Entry { tie: 0, order: 0, node: seed }, comes_first)
  while @joins_left > 0 and queue.pop(comes_first) is some(Entry { tie, node, .. }) {
    if @nodes[node].is_member or @nodes[node].joins == max_joins { continue }

    // After a collapse, it only goes on to gather up the cluster's last nodes.
    is_past_cluster = best_size > 0 and (tie < last_tie / collapse or group.size >= 2 * best_size)
    room -= level.weights[node]
    if is_past_cluster or room < 0 { break }

    group.push(node)
    @join(level, node, edit queue)
    last_tie = tie
    border = (border - tie) + (@nodes[node].total - tie)
    peak = max(peak, border)
    if border < min(best_border, peak / collapse) {
      (best_size, best_border) = (group.size, border)
    }
  }

  for node in group.split_off(best_size) { @release(level, node) }
  group
}

fn Finder.join(edit self, level: Level, node: Int, edit queue: Heap<Entry>) {
  @nodes[node].is_member = true
  @joins_left -= 1
  links = level.links_of(node)
  for link in links { @nodes[link.neighbor].tie += link.weight }

  // In a dense cluster each join makes most entries stale, and popping them all would be slow.
  if queue.size <= 8 * links.size {
    queue.retain(entry => entry.tie == @nodes[entry.node].tie, comes_first)
  }

  for Link { neighbor, .. } in links {
    if @nodes[neighbor].is_member { continue }
    @queued += 1
    queue.push(Entry { tie: @nodes[neighbor].tie, order: @queued, node: neighbor }, comes_first)
  }
}

fn Finder.release(edit self, level: Level, node: Int) {
  @nodes[node].is_member = false
  @nodes[node].joins += 1
  for link in level.links_of(node) { @nodes[link.neighbor].tie -= link.weight }
}
