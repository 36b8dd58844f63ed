// Lists trees from the cheapest upward, by Gabow's method.
//
// The trees are divided into parts. In each part the cheapest tree has been listed and no other
// has, so the next tree is the second cheapest of some part, which is one swap away. Listing it
// splits that part in two: the trees that keep the removed edge, whose cheapest is the old tree,
// and those that lack it, whose cheapest is the new one.

import ./kruskal
import ./parts { Part, Swap }
import ./spantrees { Graph, Tree }
import ./swaps

// A part takes as much memory as the graph, so only the splits that led to it are stored. The
// number is a position in the list of splits.
type PartId = whole | keeping(Size) | swapping(Size)

// A part and its best swap.
data Split { part: PartId, swap: Swap }

// A split that's yet to be made, and the cost of the tree that it will give.
data Candidate { cost: i128, split: Split }

fn is_cheaper(a: Candidate, b: Candidate) -> Bool { a.cost < b.cost }

// An iterator over a graph's trees, which only works each one out when it's asked for.
pub type Trees {
  graph: Graph,
  ranked: List<Int>,
  whole: Part?,  // This is none if the graph has no trees.
  has_started: Bool = false,
  splits: List<Split> = [],
  candidates: Heap<Candidate> = Heap(),
}

internal fn Trees.new(take graph: Graph) -> Trees {
  ranked = kruskal.ranked_edges(graph)
  whole = kruskal.cheapest_tree(graph, ranked).map(tree => Part.whole(graph, tree))
  Trees { graph, ranked, whole }
}

pub Trees is Iterator {
  // Returns a cheapest tree among those that it hasn't returned yet, or none if there are no more.
  fn next(edit self) -> Tree? {
    var part = copy try @whole
    if not @has_started {
      @has_started = true
      tree = @graph.tree_of(part.tree().sorted())
      @add_candidate(:whole, part, tree.cost)
      return tree
    }

    Candidate { cost, split } = try @candidates.pop(is_cheaper)
    narrow(edit part, @splits, split.part)
    at = @splits.size
    @splits.push(split)

    part.keep(split.swap.removed)
    @add_candidate(:keeping(at), part, cost - increase(@graph, split.swap))
    part.make_swap(split.swap)
    @add_candidate(:swapping(at), part, cost)
    @graph.tree_of(part.tree().sorted())
  }
}

// Queues the second cheapest tree of a part whose cheapest has this cost, if it has a second.
fn Trees.add_candidate(edit self, id: PartId, part: Part, cost: i128) {
  swap = swaps.best_swap(@graph, @ranked, part) else return
  split = Split { part: id, swap }
  @candidates.push(Candidate { cost: cost + increase(@graph, swap), split }, is_cheaper)
}

fn increase(graph: Graph, swap: Swap) -> i128 {
  i128(graph.edges[swap.added].cost) - graph.edges[swap.removed].cost
}

// Turns the whole into one of its parts. Each split on the way fixes another edge, so there are no
// more of them than edges.
fn narrow(edit part: Part, splits: [Split], target: PartId) {
  var path = List<PartId>(), id = target
  while id is :keeping(at) | :swapping(at) {
    path.push(id)
    id = splits[at].part
  }

  for step in reverse path {
    match step {
      :keeping(at) => part.keep(splits[at].swap.removed)
      :swapping(at) => part.make_swap(splits[at].swap)
      :whole => {}
    }
  }
}
