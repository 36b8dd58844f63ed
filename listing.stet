// Lists trees from the cheapest upward, by Gabow's method.
//
// The trees are divided into parts. In each part the cheapest tree has been listed and no other
// has, so the next tree is the second cheapest of some part, which is one swap away. Listing it
// splits that part in two: the trees that keep the removed edge, whose cheapest is the old tree,
// and those that lack it, whose cheapest is the new one.

import ./kruskal
import ./parts { Part, Place, Swap }
import ./spantrees { Graph, Tree }
import ./swaps

// A part takes as much memory as the graph, so only the splits that led to it are stored. The
// number is a position in the list of splits.
type PartId = whole | keeping(Size) | swapping(Size)

// A part and its best swap. `places` lets the proofs speak of the part as it was when that was
// found.
data Split { part: PartId, swap: Swap, places: ProofOnly<List<Place>> }

// A split that's yet to be made, and the cost of the tree that it will give.
data Candidate { cost: i128, split: Split }

fn is_cheaper(a: Candidate, b: Candidate) -> Bool { a.cost < b.cost }

// The trees that have been drawn. Only the last one's cost is really stored.
type History { last_cost: i128? = none, trees: ProofOnly<List<Tree>> = proof_only([]) }
  claim every tree in @trees { @last_cost is some(last) and tree.cost <= last }

fn History.add(edit self, tree: Tree) {
  claim @trees == old @trees + [tree] and @last_cost is not none
  claim every earlier in old @trees { earlier.cost <= tree.cost }

  if @last_cost is some(last) and tree.cost < last { panic("trees come out in order of cost") }
  @last_cost = tree.cost
  @trees = proof_only(@trees + [tree])
}

// An iterator over a graph's trees, which only works each one out when it's asked for.
pub type Trees {
  pub readonly graph: Graph,
  ranked: List<Int>,
  whole: Part?,  // This is none if the graph has no trees.
  history: History = History {},
  splits: List<Split> = [],
  candidates: Heap<Candidate> = Heap(),
}
  // Every part can be rebuilt from the splits, and keeps the edges' rules.
  claim if @whole is some(whole) {
    parts.fixes_rules(@graph, whole.places)
      and (every split in @splits { is_replayed(whole.places, @splits, split) })
      and every candidate in @candidates.items() {
        is_replayed(whole.places, @splits, candidate.split)
          and parts.fixes_rules(@graph, candidate.split.places)
      }
  }
  claim if @history.last_cost is none { @candidates.items().is_empty() }
  // A tree is waiting in one part, or has been drawn once, but never both.
  claim every edges: List<Int> {
    waiting(@candidates.items(), edges) + @history.trees.count(tree => tree.edges == edges) <= 1
  }

// The trees that `next` has returned so far, in order.
pub spec fn Trees.drawn(self) -> [Tree] { @history.trees }

internal fn Trees.new(take graph: Graph) -> Trees {
  claim result.graph == old graph and result.drawn().is_empty()

  ranked = kruskal.ranked_edges(graph)
  whole = kruskal.cheapest_tree(graph, ranked).map(tree => Part.whole(graph, tree))
  Trees { graph, ranked, whole }
}

pub Trees is Iterator {
  // Returns a cheapest tree among those that it hasn't returned yet, or none if there are no more.
  fn next(edit self) -> Tree? {
    claim @graph == old @graph
    claim if result is some(tree) { @graph.keeps_rules(tree.edges) and @graph.adds_up(tree) }
    claim @drawn() == (old self).drawn() + if result is some(tree) { [tree] } else { [] }
    claim if result is some(tree) {
      every earlier in (old self).drawn() {
        earlier.edges != tree.edges and earlier.cost <= tree.cost
      }
    }

    if @history.last_cost is none { @first_tree() } else { @split_cheapest() }
  }
}

fn Trees.first_tree(edit self) -> Tree? {
  require @history.last_cost is none

  whole = try @whole
  tree = @graph.tree_of(whole.tree())
  enqueue(edit @candidates, candidate_of(@graph, @ranked, :whole, whole, tree.cost))
  @history.add(tree)
  tree
}

fn Trees.split_cheapest(edit self) -> Tree? {
  whole = try @whole
  var part = copy whole
  Candidate { cost, split } = try dequeue(edit @candidates)
  narrow(edit part, @splits, split.part)
  at = @splits.size
  @splits.push(split)
  prove every earlier in @splits { is_replayed(whole.places, @splits, earlier) } by {
    stays_replayed(whole.places, old @splits, split, earlier)
  }

  prove every other in @candidates.items() { is_replayed(whole.places, @splits, other.split) } by {
    stays_replayed(whole.places, old @splits, split, other.split)
  }

  part.keep(split.swap.removed)
  kept_cost = cost - increase(@graph, split.swap)
  enqueue(edit @candidates, candidate_of(@graph, @ranked, :keeping(at), part, kept_cost))

  part.make_swap(split.swap)
  enqueue(edit @candidates, candidate_of(@graph, @ranked, :swapping(at), part, cost))

  tree = @graph.tree_of(part.tree())
  prove parts.is_own_tree(part.places, tree.edges)
  prove every edges: List<Int> {
    waiting(@candidates.items(), edges) + Int(parts.is_own_tree(part.places, edges))
      <= waiting(old @candidates.items(), edges)
  } by {
    parts.split_shares_out(split.places, split.swap, edges)
  }

  @history.add(tree)
  tree
}

fn enqueue(edit candidates: Heap<Candidate>, candidate: Candidate?) {
  claim every item in candidates.items() { item == candidate or (old candidates).items().has(item) }
  claim every edges: List<Int> {
    waiting(candidates.items(), edges)
      == waiting(old candidates.items(), edges)
        + Int(candidate is some(added) and parts.is_other_tree(added.split.places, edges))
  }

  if candidate is some(added) { candidates.push(added, is_cheaper) }
}

fn dequeue(edit candidates: Heap<Candidate>) -> Candidate? {
  claim if result is some(removed) { (old candidates).items().has(removed) }
  claim every item in candidates.items() { (old candidates).items().has(item) }
  claim every edges: List<Int> {
    waiting(old candidates.items(), edges)
      == waiting(candidates.items(), edges)
        + Int(result is some(removed) and parts.is_other_tree(removed.split.places, edges))
  }

  candidates.pop(is_cheaper)
}

// Returns the way to a part's second cheapest tree, if it has one. `cost` is that of its cheapest.
fn candidate_of(graph: Graph, ranked: [Int], id: PartId, part: Part, cost: i128) -> Candidate? {
  claim if result is some(found) { found.split.part == id and found.split.places == part.places }

  swap = try swaps.best_swap(graph, ranked, part)
  split = Split { part: id, swap, places: proof_only(part.places) }
  Candidate { cost: cost + increase(graph, swap), split }
}

fn increase(graph: Graph, swap: Swap) -> i128 {
  i128(graph.edges[swap.added].cost) - graph.edges[swap.removed].cost
}

// Turns the whole into one of its parts. Each split on the way fixes another edge, so there are no
// more of them than edges.
fn narrow(edit part: Part, splits: [Split], target: PartId) {
  proved require every split in splits { is_replayed(part.places, splits, split) }
  proved require is_known(splits, target)
  claim part.places == places_of(old part.places, splits, target)

  var path: List<PartId> = [target]
  while path[path.size - 1] is :keeping(at) | :swapping(at) {
    invariant every i in 1..path.size { path[i] == parent_of(splits, path[i - 1]) }

    path.push(splits[at].part)
  }

  for i, step in reverse path {
    invariant part.places == places_of(old part.places, splits, path[min(i, path.size - 1)])

    match step {
      :whole => {}
      :keeping(at) => part.keep(splits[at].swap.removed)
      :swapping(at) => part.make_swap(splits[at].swap)
    }
  }
}

spec fn is_known(splits: [Split], id: PartId) -> Bool {
  if id is :keeping(at) | :swapping(at) { at < splits.size }
}

spec fn parent_of(splits: [Split], id: PartId) -> PartId {
  if id is :keeping(at) | :swapping(at) and at < splits.size { splits[at].part } else { :whole }
}

spec fn places_of(whole: [Place], splits: [Split], id: PartId) -> [Place] {
  match id {
    :keeping(at) if at < splits.size =>
      parts.after_keeping(splits[at].places, splits[at].swap.removed)
    :swapping(at) if at < splits.size => parts.after_swapping(splits[at].places, splits[at].swap)
    else => whole
  }
}

// Replaying the splits that led to this one's part gives the part that its swap was found in.
spec fn is_replayed(whole: [Place], splits: [Split], split: Split) -> Bool {
  is_known(splits, split.part) and split.places == places_of(whole, splits, split.part)
}

proof fn stays_replayed(whole: [Place], splits: [Split], added: Split, split: Split) {
  require is_replayed(whole, splits, split)
  claim is_replayed(whole, splits + [added], split)
}

// The number of parts that could still give a tree with these edges.
spec fn waiting(candidates: [Candidate], edges: [Int]) -> Int {
  candidates.count(candidate => parts.is_other_tree(candidate.split.places, edges))
}
