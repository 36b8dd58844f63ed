// Measures costs in the largest unit that suits them.
//
// Floors are rounded up to a whole unit, and a search among ties can't end without that. Working
// in units also makes it take the same steps whether the costs are in dollars or in cents.

import ./bounds
import ./limits { Limit }
import ./measures { Level, sum_of }
import ./penalties { Penalty, are_for }
import ./regions { Region }
import ./spantrees { Edge, Graph }

pub type Unit = u64 where it >= 1

// The costs that are a whole number of units from an origin.
pub data Grain { origin: Int, unit: Unit }

// Returns the coarsest grain that has all these costs, or none if they don't differ.
pub fn Grain.of(costs: [Int]) -> Grain? {
  origin = try costs.first()
  var unit: u64 = 0
  for cost in costs {
    unit = unit.gcd(distance(cost, origin))
    if unit == 1 { break }
  }

  Grain { origin, unit: try Unit.of(unit) }
}

pub fn distance(a: Int, b: Int) -> u64 { u64((i128(a) - b).abs()) }

// A tree costs at least `base`, plus a unit for each of its edges' levels.
pub data Scale { unit: Unit, levels: List<Level>, base: i128 }

// Divides each cost into a level and a remainder, and finds a floor under the remainders, with
// these penalties. Any grain gives a true scale, and one that has all the open edges' costs gives
// an exact one.
pub fn Scale.new(
  graph: Graph,
  grain: Grain,
  limits: [Limit],
  penalties: [Penalty],
  region: Region,
) -> Scale {
  proved require bounds.is_posed(graph, limits, region) and are_for(penalties, limits.size)
  claim result.levels.size == graph.edges.size
  claim every ids: List<Int> {
    if bounds.is_sought(graph, limits, region, ids) { result.is_under(graph, ids) }
  }

  var levels = List<Level>(), remainders = List<Level>()
  for id, edge in graph.edges {
    // Rounding toward the origin gives favorites low remainders and last resorts high ones, so the
    // floor under the remainders has as many of each as a cheap tree does.
    level = if region.is_open(id) { (i128(edge.cost) - grain.origin) / grain.unit } else { 0 }
    levels.push(level)
    remainders.push(edge.cost - level * grain.unit)
  }

  // A remainder is a level whose unit is 1, so a sum of them is a cost. If no tree is sought, any
  // base is true.
  base = bounds.in_levels(graph, remainders, limits, penalties, region)?.least_levels else 0
  prove every ids: List<Int> {
    if graph.has_edges(ids) {
      graph.cost_of(ids) == sum_of(levels, ids) * grain.unit + sum_of(remainders, ids)
    }
  } by {
    split_adds_up(graph, grain.unit, levels, remainders, ids)
  }

  Scale { unit: grain.unit, levels, base }
}

// Returns a floor under the trees whose levels add up to at least this.
pub fn Scale.cost_of_levels(self, levels: i128) -> i128 {
  claim result == @base + levels * @unit or result == i128.min_value()

  levels.checked_mul(@unit)?.checked_add(@base) else i128.min_value()
}

pub spec fn Scale.is_under(self, graph: Graph, ids: [Int]) -> Bool {
  @base + sum_of(@levels, ids) * @unit <= graph.cost_of(ids)
}

spec fn are_split(edges: [Edge], unit: Int, levels: [Level], remainders: [Level]) -> Bool {
  levels.size == edges.size
    and remainders.size == edges.size
    and every id, edge in edges { edge.cost == levels[id] * unit + remainders[id] }
}

proof fn split_adds_up(graph: Graph, unit: Int, levels: [Level], remainders: [Level], ids: [Int]) {
  require are_split(graph.edges, unit, levels, remainders), graph.has_edges(ids)
  decreases ids.size
  claim graph.cost_of(ids) == sum_of(levels, ids) * unit + sum_of(remainders, ids)

  if not ids.is_empty() {
    split_adds_up(graph, unit, levels, remainders, ids[..ids.size - 1])
  }
}
