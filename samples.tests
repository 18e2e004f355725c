// Graphs and goals that several modules' tests use.

import random
import ./goal { Goal, Imbalance, Pin }
import ./graph { Graph }
import ./test/support/shapes { edge }

// With :huge, the weights add up to nearly the largest Int.
pub type Weights = ones | small | skewed | huge

// What a test generates. Generated lists are too short to need shrinking, so a seed fills them in.
pub data Recipe {
  nodes: Int where 0 <= it <= 160,
  edges_per_node: Int where 0 <= it <= 3,
  node_weights: Weights,
  edge_weights: Weights,
  parts: Int where 1 <= it <= 7,
  imbalance_percent: Int where 0 <= it <= 120,
  pins: Int where 0 <= it <= 12,
  seed: Int,
}

// part_of is a random split that keeps the pins.
pub data Sample { graph: Graph, goal: Goal, part_of: List<Int> }

pub fn Recipe.sample(self) -> Sample {
  var rng = random.new(@seed)
  edge_count = @nodes * @edges_per_node
  node_weights = List.filled_by(@nodes, _ => draw(@node_weights, @nodes, edit rng))
  edges = List.filled_by(edge_count, _ => {
    edge(rng.below(@nodes), rng.below(@nodes), draw(@edge_weights, edge_count, edit rng))
  })

  var part_of = List.filled_by(@nodes, node => node % @parts)
  rng.shuffle(edit part_of)
  pins = List.filled_by(min(@pins, @nodes), _ => {
    node = rng.below(@nodes)
    Pin { node, part: part_of[node] }
  })

  imbalance = Imbalance.units(@imbalance_percent * 10_000)
  goal = Goal { parts: @parts, imbalance, pins, seed: @seed }
  Sample { graph: Graph(node_weights, edges), goal, part_of }
}

pub fn draw(weights: Weights, count: Int, edit rng: random.Rng) -> Int {
  match weights {
    :ones => 1
    :small => rng.below(6)
    :skewed => 1 << rng.below(10)
    :huge => Int.max_value() / count - rng.below(3)
  }
}
