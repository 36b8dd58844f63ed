// How far apart a graph's ordinary costs are, whatever far-off ones it has too. Nothing here
// decides what a listing gives, only how soon.

import ./scale { Unit, distance, open_costs }
import ./spantrees { Graph }

// A cost is far off if the gap before it is this many times the span of the others.
pub const far_ratio = 16

pub data Spread {
  // Roughly how many units a tree's costs span, which suggests how large a penalty has to be.
  usual_span: i128,
  // Any edge that costs more than this is a *last resort*.
  dearest_ordinary: Int?,
}

// Goes by the small gaps around a cheapest tree's costs, since a mean or a range would go by the
// far-off ones.
pub fn Spread.of(graph: Graph, unit: Unit, tree: [Int]) -> Spread {
  proved require graph.has_edges(tree)

  costs = each_once(open_costs(graph))
  chosen = tree.filter(id => graph.edges[id].rule == :optional).map(id => graph.edges[id].cost)
  gaps = chosen.filter_map(cost => gap_at(costs, cost)).sorted()
  usual_span = i128((gaps.get(gaps.size / 4) else unit) / unit) * each_once(chosen).size
  dearest = chosen.max() else return Spread { usual_span, dearest_ordinary: none }
  Spread { usual_span, dearest_ordinary: last_before_gap(costs, dearest, unit, usual_span) }
}

pub fn Spread.is_last_resort(self, cost: Int) -> Bool {
  @dearest_ordinary is some(dearest) and cost > dearest
}

// Goes up these sorted costs from the start, until the next is far off.
fn last_before_gap(costs: [Int], start: Int, unit: Unit, usual_span: i128) -> Int? {
  var last = start
  for cost in costs {
    if cost > last and distance(cost, last) / unit / far_ratio > usual_span { return last }
    last = max(last, cost)
  }

  none
}

// How far it is from one of these sorted costs to the nearest other.
fn gap_at(costs: [Int], cost: Int) -> u64? {
  at = costs.partition_point(other => other < cost)
  below = costs.get(at - 1).map(other => distance(cost, other))
  above = costs.get(at + 1).map(other => distance(cost, other)) else return below
  min(above, below else above)
}

// Sorts the costs, and drops the repeats.
pub fn each_once(take costs: List<Int>) -> List<Int> {
  costs.sort()
  costs.dedup()
  costs
}
