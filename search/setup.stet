// Puts the caller's graph and goal in the search's terms, which are levels, quotas and layouts.

import ../goal { Goal, limit_for, part_limit }
import ../graph { Graph }
import ../report { meets_limits, recount, weight_over_limits }
import ./layout { Layout, overload_of }
import ./level { Level }
import ./multilevel { Quota }
import ./proofs/sums { crossing }

pub fn quotas_for(graph: Graph, goal: Goal) -> List<Quota> {
  share = graph.total_weight.ceil_div(goal.parts)
  List.filled(goal.parts, Quota { share, limit: part_limit(graph, goal) })
}

pub fn layout_of(graph: Graph, goal: Goal, level: Level, part_of: [Int]) -> Layout {
  proved require level.is_placed_by(part_of) and every part in part_of { 0 <= part < goal.parts }

  Layout(level, part_of, List.filled(goal.parts, part_limit(graph, goal)))
}

// What the search claims of a layout is also true in the caller's terms.
pub proof fn the_search_counts_truly(graph: Graph, goal: Goal, level: Level, layout: Layout) {
  require level.weights == graph.node_weights, level.edges == graph.edges, layout.is_split_of(level)
  require layout.limits.size == goal.parts
  require every limit in layout.limits { limit == limit_for(graph, goal) }
  claim crossing(level.edges, layout.part_of) == recount(graph, layout.part_of)
  claim overload_of(layout.rooms) == weight_over_limits(graph, goal, layout.part_of)
  claim (overload_of(layout.rooms) == 0) == meets_limits(graph, goal, layout.part_of)
}
