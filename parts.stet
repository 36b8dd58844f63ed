// The listing divides a graph's trees into *parts*. A part is all the trees that have some edges
// and lack some others, and it's described by a cheapest tree among them.

import ./spantrees { Graph }

// An edge's place in a part: whether the part's cheapest tree has it, and whether all of the part's
// trees agree with that one about it.
pub table Place | is_in_tree: Bool | is_fixed: Bool {
  kept          | true             | true
  chosen        | true             | false
  spare         | false            | false
  excluded      | false            | true
}

// Turns a tree into another, by taking out one edge and putting in one that joins the two halves.
pub data Swap { removed: Int, added: Int }

pub type Part {
  pub readonly places: List<Place>,
  // Each edge that's in the tree or was swapped out of it. With this, listing the tree doesn't have
  // to look at all of a dense graph's edges.
  entered: List<Int>,
}

// Returns the part that has all of the graph's trees.
pub fn Part.whole(graph: Graph, take cheapest_tree: List<Int>) -> Part {
  var places = graph.edges.map(edge => if edge.rule == :banned { Place.excluded } else { :spare })
  for id in cheapest_tree {
    places[id] = if graph.edges[id].rule == :required { :kept } else { :chosen }
  }

  Part { places, entered: cheapest_tree }
}

// Returns the ids of the cheapest tree's edges, in no particular order.
pub fn Part.tree(self) -> List<Int> { @entered.filter(id => @places[id].is_in_tree) }

// Narrows the part to the trees that have this edge of its cheapest tree.
pub fn Part.keep(edit self, id: Int) { @places[id] = :kept }

// Narrows the part to the trees that lack the removed edge. The swap has to be the part's best.
pub fn Part.make_swap(edit self, swap: Swap) {
  @places[swap.removed] = :excluded
  @places[swap.added] = :chosen
  @entered.push(swap.added)
}
