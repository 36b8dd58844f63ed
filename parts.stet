// The listing divides a graph's trees into *parts*. A part is all the trees that have some edges
// and lack some others, and it's described by a cheapest tree among them.

import ./measures { Measure }
import ./proofs/exchange { can_replace }
import ./proofs/paths { is_distinct, less }
import ./spantrees { Graph, is_ascending }

// An edge's place in a part: whether the part's cheapest tree has it, and whether all of the part's
// trees agree with that one about it.
pub table Place | is_in_tree: Bool | is_fixed: Bool {
  kept          | true             | true
  chosen        | true             | false
  spare         | false            | false
  excluded      | false            | true
}

// Turns a tree into another, by taking out one edge and putting in one that joins the two halves.
pub data Swap { removed: Int, added: Int }

pub type Part {
  pub readonly places: List<Place>,
  // Each edge that's in the tree or was swapped out of it. With this, listing the tree doesn't have
  // to look at all of a dense graph's edges.
  entered: List<Int>,
}
  claim every id in @entered { 0 <= id < @places.size and @places[id] != :spare }
  claim is_distinct(@entered)
  claim every id, place in @places {
    if place.is_in_tree { @entered.has(id) }
  }

// Returns the part that has all of the graph's trees.
pub fn Part.whole(graph: Graph, take cheapest_tree: List<Int>) -> Part {
  proved require graph.is_spanning(cheapest_tree) and graph.keeps_rules(cheapest_tree)
  claim is_whole(graph, result.places) and is_own_tree(result.places, cheapest_tree)

  proof paths.trees_have_no_cycles(graph, cheapest_tree)
  var places = graph.edges.map(edge => if edge.rule == :banned { Place.excluded } else { :spare })
  for id in cheapest_tree {
    places[id] = if graph.edges[id].rule == :required { :kept } else { :chosen }
  }

  Part { places, entered: cheapest_tree }
}

// Returns the ids of the cheapest tree's edges, in no particular order.
pub fn Part.tree(self) -> List<Int> {
  claim is_distinct(result) and paths.has_same_ids(result, own_tree(@places))

  @entered.filter(id => @places[id].is_in_tree)
}

// Says whether these places mark the part's cheapest tree too.
pub fn Part.marks_same_tree(self, others: [Place]) -> Bool {
  proved require others.size == @places.size
  claim result == is_own_tree(others, own_tree(@places))

  for id, place in @places {
    if place.is_in_tree != others[id].is_in_tree { return false }
  }

  true
}

// Narrows the part to the trees that have this edge of its cheapest tree.
pub fn Part.keep(edit self, id: Int) {
  require @places[id] == :chosen
  claim @places == after_keeping(old @places, id)

  @places[id] = :kept
}

// Narrows the part to the trees that lack the removed edge. The swap has to be the part's best.
pub fn Part.make_swap(edit self, swap: Swap) {
  require @places[swap.added] == :spare, @places[swap.removed] != :spare
  claim @places == after_swapping(old @places, swap)

  @places[swap.removed] = :excluded
  @places[swap.added] = :chosen
  @entered.push(swap.added)
}

pub spec fn after_keeping(places: [Place], id: Int) -> [Place] {
  if 0 <= id < places.size { places.with_item_at(id, :kept) } else { places }
}

pub spec fn after_swapping(places: [Place], swap: Swap) -> [Place] {
  if not (0 <= swap.removed < places.size and 0 <= swap.added < places.size) { return places }
  places.with_item_at(swap.removed, :excluded).with_item_at(swap.added, :chosen)
}

// The edges are those of the part's cheapest tree.
pub spec fn is_own_tree(places: [Place], edges: [Int]) -> Bool {
  every id, place in places { edges.has(id) == place.is_in_tree }
}

// The part's cheapest tree.
pub spec fn own_tree(places: [Place]) -> [Int] {
  opaque

  claim every id in result { 0 <= id < places.size }
  claim is_own_tree(places, result) and is_ascending(result)

  range_list(0, places.size).filter(id => places[id].is_in_tree)
}

// The part keeps the edges' rules, and has a spanning tree that no swap makes cheaper.
pub spec fn is_sound(graph: Graph, measure: Measure, places: [Place]) -> Bool {
  fixes_rules(graph, places)
    and graph.is_spanning(own_tree(places))
    and swaps_add(graph, measure, places, 0)
}

// The swap gives another of the part's trees.
pub spec fn can_swap(graph: Graph, places: [Place], removed: Int, added: Int) -> Bool {
  0 <= removed < places.size
    and 0 <= added < places.size
    and places[removed] == :chosen
    and places[added] == :spare
    and can_replace(graph, own_tree(places), removed, added)
}

// Every swap in the part adds at least this much, by this measure.
pub spec fn swaps_add(graph: Graph, measure: Measure, places: [Place], least: Int) -> Bool {
  every removed in 0..places.size {
    every added in 0..places.size {
      if can_swap(graph, places, removed, added) { measure.rise(graph, removed, added) >= least }
    }
  }
}

pub spec fn is_best_swap(graph: Graph, measure: Measure, places: [Place], swap: Swap) -> Bool {
  can_swap(graph, places, swap.removed, swap.added)
    and swaps_add(graph, measure, places, measure.rise(graph, swap.removed, swap.added))
}

pub spec fn cost_added(graph: Graph, swap: Swap) -> Int {
  Measure.costs.rise(graph, swap.removed, swap.added)
}

pub spec fn cost_after(graph: Graph, places: [Place], swap: Swap) -> Int {
  graph.cost_of(own_tree(places)) + cost_added(graph, swap)
}

pub spec fn has_no_swaps(graph: Graph, places: [Place]) -> Bool {
  every removed in 0..places.size {
    every added in 0..places.size { not can_swap(graph, places, removed, added) }
  }
}

// The part fixes what the edges' rules do, and no more.
pub spec fn is_whole(graph: Graph, places: [Place]) -> Bool {
  fixes_rules(graph, places) and every id, edge in graph.edges {
    if edge.rule == :optional { not places[id].is_fixed }
  }
}

// No swap in the part can take out a required edge or put in a banned one.
pub spec fn fixes_rules(graph: Graph, places: [Place]) -> Bool {
  places.size == graph.edges.size and every id, edge in graph.edges {
    (if edge.rule == :required { places[id] == :kept })
      and (if edge.rule == :banned { places[id] == :excluded })
  }
}

// The edges agree with all that the part fixes, and aren't its cheapest tree.
pub spec fn is_other_tree(places: [Place], edges: [Int]) -> Bool {
  not is_own_tree(places, edges) and every id, place in places {
    if place.is_fixed { edges.has(id) == place.is_in_tree }
  }
}

// A split shares out a part's other trees. None goes two ways, and none is added or lost.
pub proof fn split_shares_out(places: [Place], swap: Swap, edges: [Int]) {
  require 0 <= swap.removed < places.size, places[swap.removed] == :chosen
  require 0 <= swap.added < places.size, places[swap.added] == :spare

  spec kept = after_keeping(places, swap.removed)
  spec swapped = after_swapping(kept, swap)
  claim Int(is_other_tree(kept, edges))
      + Int(is_other_tree(swapped, edges))
      + Int(is_own_tree(swapped, edges))
    == Int(is_other_tree(places, edges))
}
