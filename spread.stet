// How far apart a graph's ordinary costs are, whatever far-off ones it has too. Nothing here
// decides what a listing gives, only how soon.

import ./scale { Unit, distance }
import ./spantrees { Graph }

pub data Spread {
  costs: List<Int>,   // Those that a tree may have or lack, once each and in order.
  chosen: List<Int>,  // Those of a cheapest tree's optional edges.
  // Roughly how many levels a tree's costs span, which suggests how large a penalty has to be.
  usual_span: i128,
}

// Goes by the small gaps around a cheapest tree's costs, since a mean or a range would go by the
// far-off ones. That it's the gap a quarter of the way up is tuned.
pub fn Spread.of(graph: Graph, take optional_costs: List<Int>, unit: Unit, tree: [Int]) -> Spread {
  proved require graph.has_edges(tree)

  costs = each_once(optional_costs)
  chosen = tree.filter(id => graph.edges[id].rule == :optional).map(id => graph.edges[id].cost)
  gaps = chosen.filter_map(cost => gap_at(costs, cost)).sorted()
  usual_span = i128((gaps.get(gaps.size / 4) else unit) / unit) * each_once(chosen).size
  Spread { costs, chosen, usual_span }
}

// How far it is from one of these sorted costs to the nearest other.
fn gap_at(costs: [Int], cost: Int) -> u64? {
  at = costs.partition_point(other => other < cost)
  below = costs.get(at - 1).map(other => distance(cost, other))
  above = costs.get(at + 1).map(other => distance(cost, other)) else return below
  min(above, below else above)
}

// Sorts the costs, and drops the repeats.
pub fn each_once(take costs: List<Int>) -> List<Int> {
  costs.sort()
  costs.dedup()
  costs
}
