// Splits whose parts are full, so that no node can move unless another makes way.

import splitter { Goal, Graph }
import ../support/counts { count_moved }
import ../support/shapes { clusters, grid }

// Each cluster of 20 has its sixth node in the next part.
fn with_strays(count: Int) -> List<Int> {
  List.filled_by(20 * count, node => (node / 20 + Int(node % 20 == 5)) % count)
}

test "strays go home around a ring of full parts, and nothing else moves" {
  count = each(3, 64)
  graph = clusters(List.filled(count, 20))
  goal = Goal { parts: count, seed: each(0..6) }
  refined = splitter.refine(graph, goal, with_strays(count))
  expect refined.is_balanced and refined.crossing_weight == count - 1
  expect refined.part_of == List.filled_by(20 * count, node => node / 20)
  expect count_moved(with_strays(count), refined.part_of) == count

  found = splitter.rebalance(graph, goal, with_strays(count), each(count, Int.max_value()))
  expect found.split == refined and found.cost == count
}

test "a mesh that's dealt out to 400 full parts is gathered, in any order of its edges" {
  mesh = grid(100, 100)
  edges = match each(0..3) {
    0 => mesh.edges
    1 => mesh.edges.sorted_by(edge => (edge.a, edge.b))
    else => mesh.edges.sorted_by(edge => edge.b - edge.a)
  }

  dealt = List.filled_by(10_000, node => node % 400)
  refined = splitter.refine(Graph(mesh.node_weights, edges), Goal { parts: 400 }, dealt)
  expect refined.is_balanced and refined.limit == 25 and refined.crossing_weight <= 7000
}
