// What a search works on: a graph, the limits so far, and what's been measured of its costs.

import ./bounds { Bound }
import ./kruskal
import ./last_resorts { Cutoff }
import ./limits { Limit, all_allow }
import ./parts { Part, Place }
import ./penalties { Penalty, are_for }
import ./regions { Region }
import ./scale { Grain, Scale }
import ./spantrees { Graph }
import ./splits { PartId, Split }
import ./spread { Spread }

// `whole` and `splits` rebuild the parts that the listing had when it got its first limit.
pub data Problem {
  graph: Graph,
  scale: Scale,
  usual_span: i128,  // See `Spread`.
  cutoff: Cutoff,
  whole: Part,
  splits: List<Split>,
  limits: List<Limit>,
}

pub fn Problem.new(graph: Graph, whole: Part, take splits: List<Split>) -> Problem {
  proved require graph.node_count <= kruskal.max_nodes and parts.is_whole(graph, whole.places)
  claim result.graph == graph and result.whole == whole and result.splits == old splits
  claim result.has_true_scale() and result.limits.is_empty()

  costs = optional_costs(graph)
  grain = Grain.of(costs) else Grain { origin: costs.first() else 0, unit: 1 }
  scale = Scale.new(graph, grain, [], [], Region { places: whole.places, lacks_own: false })
  spread = Spread.of(graph, costs, scale.unit, whole.tree())
  cutoff = Cutoff.of(spread, scale.unit)
  Problem { graph, scale, usual_span: spread.usual_span, cutoff, whole, splits, limits: [] }
}

// The costs of the edges that a tree of the graph may have or lack.
fn optional_costs(graph: Graph) -> List<Int> {
  graph.edges.filter(edge => edge.rule == :optional and edge.from != edge.to).map(edge => edge.cost)
}

// Finds a floor under a region's trees that keep the limits, or none if it's plain that none does.
pub fn Problem.bound(self, region: Region, penalties: [Penalty]) -> Bound? {
  proved require @can_bound(region, penalties)
  claim if result is some(bound) { region.has(@graph, bound.tree) }
  claim if result is some(bound) { @has_floor(region, bound.floor) } else { @has_none_in(region) }

  bounds.of_region(@graph, @scale, @limits, penalties, region)
}

pub spec fn Problem.is_valid(self) -> Bool {
  @graph.node_count <= kruskal.max_nodes
    and parts.is_whole(@graph, @whole.places)
    and @has_true_scale()
    and limits.all_fit(@graph, @limits)
    and splits.can_replay(@whole.places, @splits)
}

pub spec fn Problem.has_true_scale(self) -> Bool {
  @scale.levels.size == @graph.edges.size and every ids: List<Int> {
    if @graph.has_tree(ids) { @scale.is_under(@graph, ids) }
  }
}

pub spec fn Problem.can_bound(self, region: Region, penalties: [Penalty]) -> Bool {
  @is_valid() and parts.fixes_rules(@graph, region.places) and are_for(penalties, @limits.size)
}

pub spec fn Problem.has_none_in(self, region: Region) -> Bool {
  every ids: List<Int> { not (@allows(ids) and region.holds(ids)) }
}

// The ids are one of the graph's trees, and keep all the limits.
pub spec fn Problem.allows(self, ids: [Int]) -> Bool {
  @graph.has_tree(ids) and all_allow(@limits, ids)
}

pub spec fn Problem.places_of(self, part: PartId) -> [Place] {
  splits.places_of(@whole.places, @splits, part)
}

// The region keeps the edges' rules, and has no allowed tree that's below the floor.
pub spec fn Problem.has_floor(self, region: Region, floor: Int) -> Bool {
  parts.fixes_rules(@graph, region.places) and every ids: List<Int> {
    if @allows(ids) and region.holds(ids) { floor <= @graph.cost_of(ids) }
  }
}
