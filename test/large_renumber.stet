// Renumbers a chain of a million nodes, in a million parts and in a thousand.

import random
import splitter { Goal, Graph, Pin }
import ./support/shapes { grid }

const nodes = 1_000_000

fn main() {
  chain = grid(nodes, 1)
  fresh = List.filled_by(nodes, node => node)
  running = List.filled_by(nodes, node => (node + 1) % nodes)
  if renumber_in_time(chain, Goal { parts: nodes }, fresh, running) != running {
    panic("the running split's numbers aren't taken")
  }

  // The last node would have taken the pinned part's number, so it gets the one that's left over.
  pinned = Goal { parts: nodes, pins: [Pin { node: 0, part: 0 }] }
  var expected = copy running
  expected.swap(0, nodes - 1)
  if renumber_in_time(chain, pinned, fresh, running) != expected {
    panic("the parts aren't numbered around the pin")
  }

  // Only one part can stay on the one running machine, and the last already does.
  last_only = List.filled(nodes, nodes - 1)
  if renumber_in_time(chain, Goal { parts: nodes }, fresh, last_only) != fresh {
    panic("the numbers change, though as much would move")
  }

  // Here none does, so part 0 takes its number, and all the others are left over.
  pairs = List.filled_by(nodes, node => node / 2)
  expected = pairs.map(part => if part == 0 { nodes - 1 } else { part - 1 })
  if renumber_in_time(chain, Goal { parts: nodes }, pairs, last_only) != expected {
    panic("the numbers left over aren't given in order")
  }

  // A million pairs of parts come in no order, and all tie, so each part keeps its number.
  var rng = random.new(1)
  var cells = copy fresh
  rng.shuffle(edit cells)
  rows = cells.map(cell => cell / 1000)
  if renumber_in_time(chain, Goal { parts: 1000 }, rows, cells.map(cell => cell % 1000)) != rows {
    panic("the numbers change for no gain")
  }
}

// A call takes under a second. The limit leaves room for a busy machine, but not for quadratic
// work.
fn renumber_in_time(graph: Graph, goal: Goal, fresh: [Int], running: [Int]) -> List<Int> {
  start = Clock.monotonic()
  found = splitter.renumber(graph, goal, fresh, running)
  if Clock.monotonic() - start > 20s { panic("renumbering is too slow") }
  found.part_of
}
