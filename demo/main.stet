// Shares a weather map's cells among four machines, and then again when a storm makes some of the
// cells dearer to compute, with and without a budget for copying cells.

import splitter { Edge, Goal, Graph, Pin, Split }

const width = 24
const height = 8
const machines = ["A", "B", "C", "D"]

fn main() {
  // The sensor in the top left cell is wired to machine A.
  goal = Goal { parts: machines.size, imbalance: 0.05, pins: [Pin { node: 0, part: 0 }] }

  calm = splitter.split(weather_map(storm_cost: 1), goal)
  show("A calm day", calm)

  // Starting from the old split leaves most cells on the machine that already has their data.
  stormy = splitter.refine(weather_map(storm_cost: 3), goal, calm.part_of)
  show("A storm in the east", stormy)

  // A cell has as much data to copy whatever its weather, and there's only time to copy a few.
  sizes = List.filled(width * height, 1)
  for budget in [6, 16] {
    eased = splitter.rebalance(weather_map(storm_cost: 3), goal, calm.part_of, budget, sizes)
    show("The storm, on a budget of {budget}", eased.split)
    moves = eased.moves.map(move => "{move.node} to {machines[move.to]}")
    Console.print("  It costs {eased.cost} to copy cells {moves.join(", ")}")
  }
}

// Each cell trades data with the cells beside it. The storm covers the last three columns.
fn weather_map(storm_cost: Int) -> Graph {
  var costs = List<Int>(), edges = List<Edge>()
  for cell in 0..width * height {
    costs.push(if cell % width >= width - 3 { storm_cost } else { 1 })
    if cell % width > 0 { edges.push(Edge { a: cell - 1, b: cell }) }
    if cell >= width { edges.push(Edge { a: cell - width, b: cell }) }
  }

  Graph(costs, edges)
}

fn show(title: Str, split: Split) {
  verdict = if split.is_balanced { "balanced" } else { "NOT balanced" }
  Console.print("{title}: {verdict}, with a crossing weight of {split.crossing_weight}")
  for row in split.part_of.chunks(width) {
    Console.print("  {row.map(part => machines[part]).join("")}")
  }

  for part, name in machines {
    load = "{split.part_weights[part]} of {split.limit}"
    Console.print("  {name} has {load}, and hears from {split.outside_neighbors[part].size} cells")
  }
}
