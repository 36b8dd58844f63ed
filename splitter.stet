// Lists the trees of a graph with no limits from the cheapest upward, by Gabow's method.
//
// The trees are divided into parts. In each part the cheapest tree has been listed and no other
// has, so the next tree is the second cheapest of some part, which is one swap away. Listing it
// splits that part in two: the trees that keep the removed edge, whose cheapest is the old tree,
// and those that lack it, whose cheapest is the new one.

import ./kruskal
import ./parts { Part, Place, Swap, is_other_tree, own_tree }
import ./pieces { Piece, holders }
import ./problem { Problem }
import ./proofs/paths
import ./proofs/splitting
import ./search { Search }
import ./spantrees { Graph, Tree }
import ./splits { PartId, Split, can_replay, is_allowed, is_replayed, narrow }
import ./swaps

part proofs/splitter

// A split that's yet to be made, and the cost of the tree that it will give.
data Candidate { cost: i128, split: Split }

fn is_cheaper(a: Candidate, b: Candidate) -> Bool { a.cost < b.cost }

pub type Splitter {
  // The listing owns the graph, and passes it to each call.
  pub readonly graph: ProofOnly<Graph>,
  pub readonly least_cost: i128,
  ranked: List<Int>,
  whole: Part,
  has_started: Bool = false,
  splits: List<Split> = [],
  candidates: Heap<Candidate> = Heap(),
}
  claim @graph.node_count <= kruskal.max_nodes and kruskal.is_ranked(@graph, :costs, @ranked)
  claim parts.is_whole(@graph, @whole.places) and parts.is_sound(@graph, :costs, @whole.places)
  claim @least_cost == @graph.cost_of(own_tree(@whole.places))
  // Every part can be rebuilt from the splits.
  claim can_replay(@whole.places, @splits) and every candidate in @candidates.items() {
    is_replayed(@whole.places, @splits, candidate.split)
  }
  claim every candidate in @candidates.items() { is_ready(@graph, candidate) }
  claim is_heap(@candidates.items(), is_cheaper)
  claim @has_started or @candidates.items().is_empty()

// The number of times that the splitter would give this tree.
pub spec fn Splitter.waiting(self, ids: [Int]) -> Int {
  if @has_started { waiting(@candidates.items(), ids) } else { 1 }
}

// A cheapest of the trees that were waiting has been given, and the rest still wait. If none was
// given, then none was waiting.
pub spec fn Splitter.has_given(self, before: Splitter, given: Tree?) -> Bool {
  @graph == before.graph
    and (if given is some(tree) { @graph.has_tree(tree.edges) and @graph.adds_up(tree) })
    and every ids: List<Int> {
      if @graph.has_tree(ids) {
        @waiting(ids) + Int(given is some(tree) and ids == tree.edges) == before.waiting(ids)
          and if before.waiting(ids) > 0 {
            given is some(tree) and tree.cost <= @graph.cost_of(ids)
          }
      }
    }
}

// Returns none if the graph has no trees.
pub fn Splitter.new(graph: Graph) -> Splitter? {
  claim if result is none { graph.has_no_trees() }
  claim if result is some(splitter) {
    splitter.graph == graph and every ids: List<Int> {
      splitter.waiting(ids) == 1
        and (if graph.has_tree(ids) { splitter.least_cost <= graph.cost_of(ids) })
        and (if graph.is_cheapest(ids) { splitter.least_cost == graph.cost_of(ids) })
    }
  }

  ranked = kruskal.ranked_edges(graph, :costs)
  tree = try kruskal.cheapest_tree(graph, proof_only(:costs), ranked)
  spec first = tree
  least_cost = graph.total_cost(tree)
  whole = Part.whole(graph, tree)
  proof splitting.whole_is_sound(graph, :costs, ranked, first, whole.places)
  proof first_floor(graph, first, whole.places)
  Splitter { graph: proof_only(graph), least_cost, ranked, whole }
}

pub fn Splitter.next(edit self, graph: Graph) -> Tree? {
  proved require graph == @graph
  claim @has_given(old self, result)

  if @has_started { @split_cheapest(graph) } else { @first_tree(graph) }
}

fn Splitter.first_tree(edit self, graph: Graph) -> Tree {
  proved require graph == @graph and not @has_started
  claim @has_given(old self, result)

  tree = tree_of(graph, @whole)
  enqueue(edit @candidates, candidate_of(graph, @ranked, :whole, @whole, tree.cost))
  proof others_follow_the_first(graph, @whole.places)
  @has_started = true
  tree
}

fn Splitter.split_cheapest(edit self, graph: Graph) -> Tree? {
  proved require graph == @graph and @has_started
  claim @has_given(old self, result)

  var part = copy @whole
  cheapest = try dequeue(edit @candidates)
  Candidate { cost, split } = cheapest
  proof unfold is_ready(graph, cheapest)
  proof splitting.split_is_sound(graph, split.places, split.swap)
  proof split_is_recorded(@whole.places, @splits, split, @candidates.items())
  narrow(edit part, @splits, split.part)
  at = @splits.size
  @splits.push(split)

  part.keep(split.swap.removed)
  proof paths.cost_fits(graph, own_tree(part.places))
  kept_cost = cost - increase(graph, split.swap)
  enqueue(edit @candidates, candidate_of(graph, @ranked, :keeping(at), part, kept_cost))

  part.make_swap(split.swap)
  enqueue(edit @candidates, candidate_of(graph, @ranked, :swapping(at), part, cost))

  tree = tree_of(graph, part)
  prove every edges: List<Int> {
    if graph.has_tree(edges) {
      waiting(@candidates.items(), edges) + Int(edges == tree.edges)
        == waiting(old @candidates.items(), edges)
    }
  } by {
    parts.split_shares_out(split.places, split.swap, edges)
    splitting.is_the_own_tree(graph, part.places, edges)
  }

  prove every edges: List<Int> {
    if graph.has_tree(edges) and waiting(old @candidates.items(), edges) > 0 {
      tree.cost <= graph.cost_of(edges)
    }
  } by {
    waiting_trees_cost_more(graph, old @candidates.items(), tree.cost, edges)
  }

  tree
}

// A limit can put the next tree many swaps away, so this hands the parts over to a search.
pub fn Splitter.into_search(take self, graph: Graph) -> Search {
  spec before = old self

  proved require graph == @graph
  claim result.problem.graph == graph and result.problem.limits.is_empty()
  claim every ids: List<Int> {
    if graph.has_tree(ids) { result.waiting(ids) == before.waiting(ids) }
  }

  proof others_follow_the_first(graph, @whole.places)
  Splitter { least_cost, whole, has_started, splits, candidates, .. } = take self
  problem = Problem.new(graph, whole, splits)
  left = if has_started {
    pieces_of(proof_only(problem), candidates.unordered())
  } else {
    [pieces.of_part(:whole, proof_only(whole.places), least_cost, lacks_own: false)]
  }

  Search.new(problem, left)
}

fn pieces_of(problem: ProofOnly<Problem>, candidates: [Candidate]) -> List<Piece> {
  proved require every candidate in candidates {
    is_ready(problem.graph, candidate)
      and is_replayed(problem.whole.places, problem.splits, candidate.split)
  }

  claim every piece in result { piece.is_sound(problem) }
  claim every ids: List<Int> { holders(result, ids) == waiting(candidates, ids) }

  var left = List<Piece>()
  for candidate in candidates {
    proof candidate_is_a_floor(problem.graph, candidate)
    left.push(
      pieces.of_part(candidate.split.part, candidate.split.places, candidate.cost, lacks_own: true)
    )
  }

  left
}

// Returns a part's cheapest tree.
fn tree_of(graph: Graph, part: Part) -> Tree {
  proved require parts.is_sound(graph, :costs, part.places)
  claim result.edges == own_tree(part.places)
    and graph.has_tree(result.edges)
    and graph.adds_up(result)

  ids = part.tree()
  proof paths.order_is_ignored(graph, own_tree(part.places), ids)
  tree = graph.tree_of(ids)
  proof own_tree_is_a_tree(graph, part.places, tree.edges)
  tree
}

fn enqueue(edit candidates: Heap<Candidate>, candidate: Candidate?) {
  proved require is_heap(candidates.items(), is_cheaper)
  claim is_heap(candidates.items(), is_cheaper)
  claim every item in candidates.items() { item == candidate or (old candidates).items().has(item) }
  claim every edges: List<Int> {
    waiting(candidates.items(), edges)
      == waiting(old candidates.items(), edges) + Int(holds_tree(candidate, edges))
  }

  if candidate is some(added) { candidates.push(added, is_cheaper) }
}

fn dequeue(edit candidates: Heap<Candidate>) -> Candidate? {
  proved require is_heap(candidates.items(), is_cheaper)
  claim is_heap(candidates.items(), is_cheaper)
  claim if result is none { (old candidates).items().is_empty() }
  claim if result is some(removed) {
    (old candidates).items().has(removed)
      and every item in (old candidates).items() { removed.cost <= item.cost }
  }

  claim every item in candidates.items() { (old candidates).items().has(item) }
  claim every edges: List<Int> {
    waiting(old candidates.items(), edges)
      == waiting(candidates.items(), edges) + Int(holds_tree(result, edges))
  }

  candidates.pop(is_cheaper)
}

// Returns the way to a part's second cheapest tree, if it has one. `cost` is that of its cheapest.
fn candidate_of(graph: Graph, ranked: [Int], id: PartId, part: Part, cost: i128) -> Candidate? {
  proved require kruskal.is_ranked(graph, :costs, ranked)
    and parts.is_sound(graph, :costs, part.places)
  proved require cost == graph.cost_of(own_tree(part.places))
  claim if result is some(found) {
    found.split.part == id and found.split.places == part.places and is_ready(graph, found)
  }

  claim stands_for_others(graph, result, part.places)

  swap = swaps.best_swap(graph, ranked, part) else {
    proof none_stands_for_no_others(graph, part.places)
    return none
  }

  proof paths.cost_fits(graph, own_tree(part.places))
  split = Split { part: id, swap, places: proof_only(part.places) }
  Candidate { cost: cost + increase(graph, swap), split }
}

fn increase(graph: Graph, swap: Swap) -> i128 {
  require 0 <= swap.removed < graph.edges.size, 0 <= swap.added < graph.edges.size

  i128(graph.edges[swap.added].cost) - graph.edges[swap.removed].cost
}
