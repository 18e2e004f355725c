// A single pin only decides a part's number.

import splitter { Goal, Pin }
import ../samples { clusters }

test "one pin keeps 64 clusters whole" {
  goal = Goal { parts: 64, pins: [Pin { node: 640, part: 0 }], seed: each(0..8) }
  found = splitter.split(clusters(List.filled(64, 20)), goal)
  expect found.part_of[640] == 0 and found.is_balanced and found.crossing_weight == 63
}

test "one pin keeps 200 clusters whole" {
  goal = Goal { parts: 200, pins: [Pin { node: 5000, part: 0 }] }
  found = splitter.split(clusters(List.filled(200, 50)), goal)
  expect found.part_of[5000] == 0 and found.is_balanced and found.crossing_weight == 199
}
