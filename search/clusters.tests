import ../goal { Pin }
import ../graph { Graph }
import ../test/support/shapes { clusters, edge, grid }

fn groups_of(graph: Graph, limit: Int) -> List<List<Int>> {
  group_of = find_clusters(Level.of(graph, []), limit)
  List.filled_by(group_of.size, node => node).group_by(node => group_of[node]).values()
}

test "each cluster that's within the limit becomes a group, and other nodes stay alone" {
  expect groups_of(clusters([3, 6, 4]), 4)
    == [[0, 1, 2], [3], [4], [5], [6], [7], [8], [9, 10, 11, 12]]
}

test "a mesh has no clusters" { expect groups_of(grid(20, 20), 50).size == 400 }

test "a hub that's tied to every node hides no cluster" {
  plain = clusters([10, 10, 10])
  spokes = List.filled_by(30, node => edge(30, node, 500))
  graph = Graph(List.filled(31, 1), plain.edges + spokes)
  expect groups_of(graph, 10).map(group => group.size) == [10, 10, 10, 1]
}

test "a cluster is torn only if the split cuts through it, and it would fit in a part" {
  level = Level.of(clusters([4, 4]), [])
  expect tears_a_cluster(level, [0, 0, 0, 1, 0, 1, 1, 1], 4)
  expect not tears_a_cluster(level, [0, 0, 0, 0, 1, 1, 1, 1], 4)
  expect not tears_a_cluster(level, [0, 0, 0, 1, 1, 2, 2, 2], 3)
}

test "a pin spreads through its group, unless the part has no room for that" {
  pins = [Pin { node: 0, part: 1 }, Pin { node: 2, part: 1 }]
  level = Level.of(grid(4, 1), pins)
  expect spread_pins(level, [0, 0, 2, 2], [3, 3]) == [1, 1, 1, none]
}
