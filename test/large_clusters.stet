// Splits a thousand tight clusters into as many parts, with several seeds.

import splitter { Goal }
import ./support/shapes { clusters }

const count = 1000
const size = 50

fn main() {
  graph = clusters(List.filled(count, size))
  for seed in 0..6 {
    found = splitter.split(graph, Goal { parts: count, seed })
    if not found.is_balanced or found.crossing_weight != count - 1 { panic("a cluster is torn") }
  }
}
