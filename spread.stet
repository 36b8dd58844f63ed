// How far apart a graph's ordinary costs are, whatever far-off ones it has too. Nothing here
// decides what a listing gives, only how soon.

import ./scale { Unit, distance, open_costs }
import ./spantrees { Graph }

// A cost is far off if the gap before it is this many times the span of the others.
pub const far_ratio = 16

pub data Spread {
  // Roughly how many units a tree's costs span, which suggests how large a penalty has to be.
  usual_span: i128,
}

// Goes by the small gaps around a cheapest tree's costs, since a mean or a range would go by the
// far-off ones.
pub fn Spread.of(graph: Graph, unit: Unit, tree: [Int]) -> Spread {
  proved require graph.has_edges(tree)

  costs = each_once(open_costs(graph))
  chosen = tree.filter(id => graph.edges[id].rule == :optional).map(id => graph.edges[id].cost)
  gaps = chosen.filter_map(cost => gap_at(costs, cost)).sorted()
  usual_span = i128((gaps.get(gaps.size / 4) else unit) / unit) * each_once(chosen).size
  Spread { usual_span }
}

// How far it is from one of these sorted costs to the nearest other.
fn gap_at(costs: [Int], cost: Int) -> u64? {
  at = costs.partition_point(other => other < cost)
  below = costs.get(at - 1).map(other => distance(cost, other))
  above = costs.get(at + 1).map(other => distance(cost, other)) else return below
  min(above, below else above)
}

// Sorts the costs, and drops the repeats.
pub fn each_once(take costs: List<Int>) -> List<Int> {
  costs.sort()
  costs.dedup()
  costs
}
