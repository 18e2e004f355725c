// Graphs and goals that several modules' tests use.

import random
import ./goal { Goal, Imbalance, Pin }
import ./graph { Edge, Graph }

pub fn edge(a: Int, b: Int, weight: Int = 1) -> Edge { Edge { a, b, weight } }

// Nodes are numbered row by row, and every weight is 1.
pub fn grid(width: Int, height: Int) -> Graph {
  var edges = List<Edge>()
  for node in 0..width * height {
    if node % width > 0 { edges.push(edge(node - 1, node)) }
    if node >= width { edges.push(edge(node - width, node)) }
  }

  Graph(List.filled(width * height, 1), edges)
}

// Within a cluster, every two nodes have an edge of 1,000. Edges of 1, which are listed last, join
// the clusters in a row.
pub fn clusters(sizes: [Int]) -> Graph {
  var edges = List<Edge>(), joins = List<Edge>(), first = 0
  for size in sizes {
    if first > 0 { joins.push(edge(first - 1, first)) }
    for a in first..first + size {
      for b in a + 1..first + size { edges.push(edge(a, b, 1000)) }
    }

    first += size
  }

  Graph(List.filled(first, 1), edges + joins)
}

// Node 0 is the hub.
pub fn star(leaves: Int) -> Graph {
  Graph(List.filled(leaves + 1, 1), List.filled_by(leaves, leaf => edge(0, leaf + 1)))
}

// How many nodes have changed part.
pub fn count_moved(before: [Int], after: [Int]) -> Int {
  List.filled_by(before.size, node => Int(before[node] != after[node])).sum()
}

// With :huge, the weights add up to nearly the largest Int.
pub type Weights = ones | small | skewed | huge

// What a test generates. Generated lists are too short to need shrinking, so a seed fills them in.
pub data Recipe {
  nodes: Int where 0 <= it <= 160,
  edges_per_node: Int where 0 <= it <= 3,
  node_weights: Weights,
  edge_weights: Weights,
  parts: Int where 1 <= it <= 7,
  imbalance_percent: Int where 0 <= it <= 120,
  pins: Int where 0 <= it <= 12,
  seed: Int,
}

// part_of is a random split that keeps the pins.
pub data Sample { graph: Graph, goal: Goal, part_of: List<Int> }

pub fn Recipe.sample(self) -> Sample {
  var rng = random.new(@seed)
  edge_count = @nodes * @edges_per_node
  node_weights = List.filled_by(@nodes, _ => draw(@node_weights, @nodes, edit rng))
  edges = List.filled_by(edge_count, _ => {
    edge(rng.below(@nodes), rng.below(@nodes), draw(@edge_weights, edge_count, edit rng))
  })

  var part_of = List.filled_by(@nodes, node => node % @parts)
  rng.shuffle(edit part_of)
  pins = List.filled_by(min(@pins, @nodes), _ => {
    node = rng.below(@nodes)
    Pin { node, part: part_of[node] }
  })

  imbalance = Imbalance.units(@imbalance_percent * 10_000)
  goal = Goal { parts: @parts, imbalance, pins, seed: @seed }
  Sample { graph: Graph(node_weights, edges), goal, part_of }
}

pub fn draw(weights: Weights, count: Int, edit rng: random.Rng) -> Int {
  match weights {
    :ones => 1
    :small => rng.below(6)
    :skewed => 1 << rng.below(10)
    :huge => Int.max_value() / count - rng.below(3)
  }
}
