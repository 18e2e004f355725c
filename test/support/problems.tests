// Draws whole problems from a seed, at any size. Generated numbers lean toward the small ones, and
// would seldom make a graph that shrinks several times.

import random { Rng }
import splitter { Edge, Goal, Graph, Imbalance, Pin }

// part_of is a split that keeps the pins.
pub data Sample { graph: Graph, goal: Goal, part_of: List<Int> }

// With :huge, the weights add up to nearly the largest Int.
pub type Weights = ones | small | skewed | huge

type Shape = mesh | tangle | hubs | islands

// The split that refining starts from.
type Start = dealt | stripes | lopsided | one_part

// It may have anything from one part to more parts than nodes, and from no pins to nearly all.
pub fn problem_for(seed: Int, max_nodes: Int) -> Sample {
  var rng = random.new(seed)
  nodes = max_nodes - rng.below(max_nodes * 3 / 4)
  parts = 1 + rng.below(pick([4, nodes / 100 + 4, nodes / 30 + 4, nodes / 2, nodes + 2], edit rng))
  graph = draw_graph(nodes, 2, edit rng)
  part_of = draw_start(nodes, parts, edit rng)
  pins = draw_pins(rng.below(pick([1, 4, nodes / 10 + 1, 2 * nodes], edit rng)), part_of, edit rng)
  imbalance = Imbalance.units(pick([0, 1, 3, 10, 50, 200], edit rng) * 10_000)
  Sample { graph, goal: Goal { parts, imbalance, pins, seed }, part_of }
}

// It may have no nodes or no edges, and any imbalance up to 120%. Its split is scattered, but gives
// the parts equal numbers of nodes, so if those weigh 1 the pins always fit.
pub fn small_problem_for(seed: Int) -> Sample {
  var rng = random.new(seed)
  nodes = rng.below(pick([4, 12, 20, 161], edit rng))
  parts = 1 + rng.below(7)
  graph = draw_graph(nodes, rng.below(4), edit rng)
  var part_of = List.filled_by(nodes, node => node % parts)
  rng.shuffle(edit part_of)
  pins = draw_pins(min(rng.below(pick([2, 13], edit rng)), nodes), part_of, edit rng)
  imbalance = Imbalance.units(rng.below(pick([1, 10, 121], edit rng)) * 10_000)
  Sample { graph, goal: Goal { parts, imbalance, pins, seed }, part_of }
}

// Gives each part two or three heavy nodes, which is where balance is most often just out of reach.
pub fn lumpy_problem_for(seed: Int, max_parts: Int) -> Sample {
  var rng = random.new(seed)
  parts = 2 + rng.below(max_parts - 1)
  nodes = 2 * parts + rng.below(parts)
  graph = Graph(List.filled_by(nodes, _ => 1 + rng.below(100)), draw_edges(nodes, 2, edit rng))
  part_of = draw_start(nodes, parts, edit rng)
  pins = List.filled_by(rng.below(3), node => Pin { node, part: part_of[node] })
  imbalance = Imbalance.units(pick([0, 3, 5], edit rng) * 10_000)
  Sample { graph, goal: Goal { parts, imbalance, pins, seed }, part_of }
}

// Makes one node and one edge so heavy that each kind of weight adds up to exactly the largest Int.
pub fn topped_up(sample: Sample) -> Sample {
  var rng = random.new(sample.goal.seed)
  var weights = copy sample.graph.node_weights, edges = copy sample.graph.edges
  spare = Int.max_value() - edges.sum(edge => edge.weight)
  weights[rng.below(weights.size)] += Int.max_value() - sample.graph.total_weight
  edges[rng.below(edges.size)].weight += spare
  Sample { ..sample, graph: Graph(weights, edges) }
}

pub fn draw(weights: Weights, count: Int, edit rng: Rng) -> Int {
  match weights {
    :ones => 1
    :small => rng.below(6)
    :skewed => 1 << rng.below(10)
    :huge => Int.max_value() / count - rng.below(3)
  }
}

fn draw_graph(nodes: Int, edges_per_node: Int, edit rng: Rng) -> Graph {
  weights = pick(Weights.all, edit rng)
  node_weights = List.filled_by(nodes, _ => draw(weights, nodes, edit rng))
  Graph(node_weights, draw_edges(nodes, edges_per_node, edit rng))
}

fn draw_edges(nodes: Int, per_node: Int, edit rng: Rng) -> List<Edge> {
  shape = pick(Shape.all, edit rng)
  weights = pick(Weights.all, edit rng)
  List.filled_by(per_node * nodes, at => {
    a = at / per_node
    b = match shape {
      :mesh => (a + if at % 2 == 0 { 1 } else { nodes.isqrt() }) % nodes
      :tangle => rng.below(nodes)
      :hubs => rng.below(min(nodes, 3))
      :islands => a - rng.below(a % 9 + 1)
    }

    Edge { a, b, weight: draw(weights, per_node * nodes, edit rng) }
  })
}

fn draw_start(nodes: Int, parts: Int, edit rng: Rng) -> List<Int> {
  start = pick(Start.all, edit rng)
  List.filled_by(nodes, node => match start {
    :dealt => node % parts
    :stripes => node * parts / nodes
    :lopsided => node * parts / nodes * 2 / 3
    :one_part => parts - 1
  })
}

fn draw_pins(count: Int, part_of: [Int], edit rng: Rng) -> List<Pin> {
  List.filled_by(count, _ => {
    node = rng.below(part_of.size)
    Pin { node, part: part_of[node] }
  })
}

fn pick<T: Plain>(choices: [T], edit rng: Rng) -> T { choices[rng.below(choices.size)] }
