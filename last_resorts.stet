// A *last resort* is an edge whose cost is far above the ordinary ones. Nothing here decides what a
// listing gives, only how soon.
//
// There are two tests for one, which differ in what they take as ordinary. `Cutoff` goes by the
// whole graph, once for a search. `without_locally_far` goes by just the costs that it's given, so
// it can drop one that's ordinary in the graph, or keep one that isn't.

import ./scale { Unit, distance }
import ./spread { Spread, each_once }

// A cost is far off if it's over this many times as far as the ordinary ones span. This is tuned.
const far_ratio = 16

// Where a graph's ordinary costs end, if it has any last resorts.
pub type Cutoff { dearest_ordinary: Int? }

// Goes up the graph's costs from the dearest in a cheapest tree, until the next is far off.
pub fn Cutoff.of(spread: Spread, unit: Unit) -> Cutoff {
  var last = spread.chosen.max() else return Cutoff { dearest_ordinary: none }
  for cost in spread.costs {
    if cost > last and distance(cost, last) / unit / far_ratio > spread.usual_span {
      return Cutoff { dearest_ordinary: last }
    }

    last = max(last, cost)
  }

  Cutoff { dearest_ordinary: none }
}

pub fn Cutoff.is_far_in_graph(self, cost: Int) -> Bool {
  @dearest_ordinary is some(dearest) and cost > dearest
}

// Returns each of these costs once, in order, and drops the dearest while it's far from the rest.
pub fn without_locally_far(take all: List<Int>) -> List<Int> {
  var costs = each_once(all)
  while costs is [cheapest, .., next, dearest]
      and distance(dearest, cheapest) > i128(distance(next, cheapest)) * far_ratio {
    decreases costs.size

    _ = costs.pop()
  }

  costs
}
