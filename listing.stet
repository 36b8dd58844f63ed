// Lists trees from the cheapest upward, by Gabow's method.
//
// The trees are divided into parts. In each part the cheapest tree has been listed and no other
// has, so the next tree is the second cheapest of some part, which is one swap away. Listing it
// splits that part in two: the trees that keep the removed edge, whose cheapest is the old tree,
// and those that lack it, whose cheapest is the new one.
//
// A limit can put the next tree many swaps away, so the first one hands the parts over to a search.

import ./kruskal
import ./limits { Limit, all_allow }
import ./parts { Part, Place, Swap, is_other_tree, own_tree }
import ./pieces { Piece, holders }
import ./problem { Problem }
import ./proofs/paths
import ./proofs/splitting
import ./search { Search }
import ./spantrees { Draw, Graph, NegativeMost, Steps, Tree, UnknownEdge, is_among }
import ./splits { PartId, Split, can_replay, is_allowed, is_replayed, narrow }
import ./swaps

part proofs/listing

// A split that's yet to be made, and the cost of the tree that it will give.
data Candidate { cost: i128, split: Split }

fn is_cheaper(a: Candidate, b: Candidate) -> Bool { a.cost < b.cost }

// An iterator over a graph's trees, which only works each one out when it's asked for.
pub type Trees {
  pub readonly graph: Graph,
  ranked: List<Int>,
  whole: Part?,  // This is none if the graph has no trees.
  has_started: Bool = false,
  floor: i128 = 0,  // No tree that's still to come costs less.
  history: ProofOnly<List<Tree>> = proof_only([]),
  splits: List<Split> = [],
  candidates: Heap<Candidate> = Heap(),
  search: Search? = none,  // Once there's a limit, this takes the place of the two fields above.
  // The next tree, if a look has already taken it from the parts or the search.
  shown: Tree? = none,
}
  claim kruskal.is_ranked(@graph, :costs, @ranked)
  claim if @whole is none { @graph.has_no_trees() }
  claim if @whole is some(whole) {
    parts.is_whole(@graph, whole.places) and parts.is_sound(@graph, :costs, whole.places)
  }
  // Every part can be rebuilt from the splits.
  claim if @whole is some(whole) {
    can_replay(whole.places, @splits) and every candidate in @candidates.items() {
      is_replayed(whole.places, @splits, candidate.split)
    }
  }
  claim every candidate in @candidates.items() { is_ready(@graph, candidate) }
  claim is_heap(@candidates.items(), is_cheaper)
  claim if @search is none and not @has_started {
    @candidates.items().is_empty() and @history.is_empty() and @shown is none
  }
  claim if @search is none and @has_started {
    accounts_for_all(@graph, @candidates.items(), @found())
  }
  claim if @search is some(search) {
    search.problem.graph == @graph and search_accounts_for_all(search, @found())
  }
  claim @whole is none or @graph.node_count <= kruskal.max_nodes
  claim @is_floor(@floor) and @is_past(@floor)
  claim if @shown is some(tree) {
    @is_to_come(tree.edges) and @graph.adds_up(tree) and tree.cost == @floor
  }

// The trees that have been drawn so far, in order.
pub spec fn Trees.drawn(self) -> [Tree] { @history }

// The tree that a look has shown, until it's drawn or a limit rules it out.
pub spec fn Trees.shown_tree(self) -> Tree? { @shown }

// The trees that have left the parts or the search, apart from those that a limit ruled out.
spec fn Trees.found(self) -> [Tree] {
  if @shown is some(tree) { @history + [tree] } else { @history }
}

// The highest floor or cost that the listing has given, or at first the cheapest tree's cost.
pub spec fn Trees.last_floor(self) -> Int { @floor }

pub spec fn Trees.has_no_limits(self) -> Bool { @search is none }

// `add_limit` says which trees these are.
pub spec fn Trees.keeps_limits(self, ids: [Int]) -> Bool {
  if @search is some(search) { all_allow(search.problem.limits, ids) } else { true }
}

pub spec fn Trees.is_to_come(self, ids: [Int]) -> Bool {
  @graph.has_tree(ids) and @keeps_limits(ids) and not is_among(ids, @drawn())
}

pub spec fn Trees.has_none_to_come(self) -> Bool {
  every ids: List<Int> { not @is_to_come(ids) }
}

// No tree that's still to come is below this cost.
pub spec fn Trees.is_floor(self, cost: Int) -> Bool {
  every ids: List<Int> {
    if @is_to_come(ids) { cost <= @graph.cost_of(ids) }
  }
}

// This cost isn't below the graph's cheapest tree, or any that's been drawn.
pub spec fn Trees.is_past(self, cost: Int) -> Bool {
  (every earlier in @drawn() { earlier.cost <= cost }) and every ids: List<Int> {
    if @graph.is_cheapest(ids) { @graph.cost_of(ids) <= cost }
  }
}

// A bound on the steps that the listing can still pause after, if no limit is added.
pub spec fn Trees.work(self) -> Int {
  claim result >= 0

  if @search is some(search) { search.work() } else { 0 }
}

// What every draw does, whether it gives a tree or not. A look is like a draw that gives none.
pub spec fn Trees.follows(self, before: Trees, given: Tree?) -> Bool {
  @graph == before.graph
    and @drawn() == before.drawn() + (if given is some(tree) { [tree] } else { [] })
    and @has_no_limits() == before.has_no_limits()
    and (every ids: List<Int> { @keeps_limits(ids) == before.keeps_limits(ids) })
    and before.last_floor() <= @last_floor()
}

// The tree is a cheapest of those that are to come, and isn't below any floor or cost before it.
pub spec fn Trees.has_next(self, tree: Tree) -> Bool {
  @is_to_come(tree.edges)
    and @graph.adds_up(tree)
    and @is_floor(tree.cost)
    and @is_past(tree.cost)
    and @last_floor() <= tree.cost
}

internal fn Trees.new(take graph: Graph) -> Trees {
  claim result.graph == old graph and result.drawn().is_empty() and result.has_no_limits()
  claim result.shown_tree() is none

  ranked = kruskal.ranked_edges(graph, :costs)
  tree = kruskal.cheapest_tree(graph, proof_only(:costs), ranked)
    else return Trees { graph, ranked, whole: none }
  spec first = tree
  floor = graph.total_cost(tree)
  whole = Part.whole(graph, tree)
  proof splitting.whole_is_sound(graph, :costs, ranked, first, whole.places)
  proof first_floor(graph, first, whole.places)
  Trees { graph, ranked, whole, floor }
}

pub Trees is Iterator {
  // Returns a cheapest tree among those that keep the limits and haven't been drawn yet, or none if
  // there are no more. With hard limits, that can take very long, so see `next_within`.
  // proved.stet shows how a caller gets from these claims to a whole listing.
  fn next(edit self) -> Tree? {
    claim never panics
    claim terminates
    claim if result is some(tree) {
      (old self).has_next(tree)
    } else {
      (old self).has_none_to_come()
    }

    claim @follows(old self, result)

    // A tree that a look has shown is the one that's drawn.
    claim if (old self).shown_tree() is some(tree) { result == tree }
    claim @shown_tree() is none

    loop {
      invariant @follows(old self, none) and @shown == old @shown
      decreases @work()

      match take @step() {
        :tree(tree) => return tree
        :none_left => return none
        :not_yet(_) => {}
      }
    }
  }
}

// Like `next`, but it pauses after this many steps, and any later draw carries on from there. A
// step's time and memory depend on the size of the graph and the limits. With no limits, one is
// enough.
pub fn Trees.next_within(edit self, steps: Steps) -> Draw {
  spec before = old self

  claim never panics
  claim terminates
  claim if before.has_no_limits() { result is not :not_yet(_) }
  claim match result {
    :tree(tree) => before.has_next(tree) and @follows(before, tree) and @last_floor() == tree.cost
    :none_left => before.has_none_to_come() and @follows(before, none)
    :not_yet(floor) =>
      floor == @last_floor() and @is_floor(floor) and @is_past(floor) and @follows(before, none)
  }

  // So pauses can't go on for ever, unless limits are added.
  claim if result is :not_yet(_) { 0 <= @work() <= before.work() - steps }

  // A tree that a look has shown is the one that's drawn, however few the steps.
  claim if before.shown_tree() is some(tree) { result == :tree(tree) }
  claim @shown_tree() is none

  for done in 0..steps {
    invariant @follows(before, none) and @work() <= before.work() - done
    invariant done == 0 or (not before.has_no_limits() and before.shown is none)
    invariant @shown == before.shown

    draw = @step()
    if draw is not :not_yet(_) { return draw }
  }

  :not_yet(@floor)
}

// Like `next_within`, but the tree isn't drawn. The next look or draw gives it again, in one step,
// unless it breaks a limit that's added first.
pub fn Trees.peek_within(edit self, steps: Steps) -> Draw {
  spec before = old self

  claim never panics
  claim terminates
  claim if before.has_no_limits() { result is not :not_yet(_) }
  claim @follows(before, none)
  claim match result {
    :tree(tree) => before.has_next(tree) and @shown_tree() == tree and @last_floor() == tree.cost
    :none_left => before.has_none_to_come() and @shown_tree() is none
    :not_yet(floor) =>
      floor == @last_floor() and @is_floor(floor) and @is_past(floor) and @shown_tree() is none
  }

  claim if result is :not_yet(_) { 0 <= @work() <= before.work() - steps }
  claim if before.shown_tree() is some(tree) { result == :tree(tree) }

  // No tree is used up, and none that's been drawn comes back.
  claim every ids: List<Int> { @is_to_come(ids) == before.is_to_come(ids) }

  draw = @next_within(steps)
  if draw is :tree(tree) {
    @shown = tree
    @history = proof_only(before.history)
  }

  draw
}

// From now on, the listing only gives trees that have at most this many of these edges. An edge
// that's named twice counts once. If the limit is refused, the listing stays as it was.
pub fn Trees.add_limit(edit self, edges: [Int], most: Int) fails UnknownEdge | NegativeMost {
  spec before = old self

  claim never panics
  claim terminates
  claim succeeds == (before.graph.has_edges(edges) and most >= 0)
  claim if fails { identical(self, before) }
  claim if fails UnknownEdge { edge } { edges.has(edge) and not 0 <= edge < @graph.edges.size }
  claim if fails NegativeMost { most: given } { given == most and most < 0 }
  claim @graph == before.graph
    and @drawn() == before.drawn()
    and @last_floor() == before.last_floor()
  claim if succeeds {
    every ids: List<Int> {
      if @graph.has_tree(ids) {
        @keeps_limits(ids) == (before.keeps_limits(ids) and ids.count(id => edges.has(id)) <= most)
      }
    }
  }

  // A tree that a look has shown stays the next one, unless it's ruled out.
  claim @shown_tree()
    == if before.shown_tree() is some(tree) and @keeps_limits(tree.edges) {
      before.shown_tree()
    } else {
      none
    }

  limit = Limit.of(@graph, edges, most) else return
  if @search is none { @start_search() }
  if @shown is some(tree) and not limit.is_kept_by(tree) { @shown = none }
  if edit @search is some(search) { search.add_limit(limit) }
}

// Hands the parts over to a search, unless the graph has no trees.
fn Trees.start_search(edit self) {
  require @search is none
  claim @graph == old @graph and @history == old @history and @floor == old @floor
  claim @shown == old @shown
  claim if @search is some(search) {
    search.problem.limits.is_empty()
  } else {
    @graph.has_no_trees()
  }

  whole = @whole else return
  problem = Problem.new(@graph, whole, replace(edit @splits, []))
  left = if @has_started {
    pieces_of(proof_only(problem), @candidates.unordered())
  } else {
    [pieces.of_part(:whole, proof_only(whole.places), @floor, lacks_own: false)]
  }

  prove every ids: List<Int> {
    if @graph.has_tree(ids) { holders(left, ids) + times_drawn(@found(), ids) == 1 }
  }

  @search = Search.new(problem, left)
  @candidates = Heap()
}

fn pieces_of(problem: ProofOnly<Problem>, candidates: [Candidate]) -> List<Piece> {
  proved require every candidate in candidates {
    is_ready(problem.graph, candidate)
      and is_replayed(problem.whole.places, problem.splits, candidate.split)
  }

  claim every piece in result { piece.is_sound(problem) }
  claim every ids: List<Int> { holders(result, ids) == waiting(candidates, ids) }

  var left = List<Piece>()
  for candidate in candidates {
    proof candidate_is_a_floor(problem.graph, candidate)
    left.push(
      pieces.of_part(candidate.split.part, candidate.split.places, candidate.cost, lacks_own: true)
    )
  }

  left
}

fn Trees.step(edit self) -> Draw {
  spec before = old self

  claim match result {
    :tree(tree) => before.has_next(tree) and @follows(before, tree) and @last_floor() == tree.cost
    :none_left => before.has_none_to_come() and @follows(before, none)
    :not_yet(_) => not before.has_no_limits() and @work() < before.work() and @follows(before, none)
  }

  claim if before.shown is some(tree) { result == :tree(tree) }
  claim @shown is none

  if @shown.take() is some(tree) {
    @history = proof_only(@history + [tree])
    return :tree(tree)
  }

  if edit @search is some(search) {
    spec searched = search
    proof waiting_is_to_come(search, @history)
    if search.step() is some(tree) {
      prove searched.waiting(tree.edges) > 0 and before.is_to_come(tree.edges)
      @floor = tree.cost
      @history = proof_only(@history + [tree])
      return :tree(tree)
    }

    @floor = max(@floor, search.floor() else return :none_left)
    return :not_yet(@floor)
  }

  drawn = if @has_started { @split_cheapest() } else { @first_tree() }
  :tree(drawn else return :none_left)
}

fn Trees.first_tree(edit self) -> Tree? {
  require not @has_started, @search is none, @shown is none
  claim @shown is none
  claim @search is none and old @floor <= @floor and if result is some(tree) { @floor == tree.cost }
  claim @graph == old @graph and is_next_draw(@graph, old @history, result, @history)

  whole = try @whole
  tree = tree_of(@graph, whole)
  enqueue(edit @candidates, candidate_of(@graph, @ranked, :whole, whole, tree.cost))
  proof first_draw(@graph, whole.places, @candidates.items(), tree)
  @has_started = true
  @floor = tree.cost
  @history = proof_only([tree])
  tree
}

fn Trees.split_cheapest(edit self) -> Tree? {
  require @has_started, @search is none, @shown is none
  claim @shown is none
  claim @search is none and old @floor <= @floor and if result is some(tree) { @floor == tree.cost }
  claim @graph == old @graph and is_next_draw(@graph, old @history, result, @history)

  whole = try @whole
  var part = copy whole
  cheapest = try dequeue(edit @candidates)
  Candidate { cost, split } = cheapest
  proof unfold is_ready(@graph, cheapest)
  proof splitting.split_is_sound(@graph, split.places, split.swap)
  proof split_is_recorded(whole.places, @splits, split, @candidates.items())
  narrow(edit part, @splits, split.part)
  at = @splits.size
  @splits.push(split)

  part.keep(split.swap.removed)
  proof paths.cost_fits(@graph, own_tree(part.places))
  kept_cost = cost - increase(@graph, split.swap)
  enqueue(edit @candidates, candidate_of(@graph, @ranked, :keeping(at), part, kept_cost))

  part.make_swap(split.swap)
  enqueue(edit @candidates, candidate_of(@graph, @ranked, :swapping(at), part, cost))

  tree = tree_of(@graph, part)
  prove every edges: List<Int> {
    if @graph.has_tree(edges) {
      waiting(@candidates.items(), edges) + Int(edges == tree.edges)
        == waiting(old @candidates.items(), edges)
    }
  } by {
    parts.split_shares_out(split.places, split.swap, edges)
    splitting.is_the_own_tree(@graph, part.places, edges)
  }

  proof later_draw(@graph, old @candidates.items(), @candidates.items(), @history, old @floor, tree)
  @floor = tree.cost
  @history = proof_only(@history + [tree])
  tree
}

// Returns a part's cheapest tree.
pub fn tree_of(graph: Graph, part: Part) -> Tree {
  proved require parts.is_sound(graph, :costs, part.places)
  claim result.edges == own_tree(part.places)
    and graph.has_tree(result.edges)
    and graph.adds_up(result)

  ids = part.tree()
  proof paths.order_is_ignored(graph, own_tree(part.places), ids)
  tree = graph.tree_of(ids)
  proof own_tree_is_a_tree(graph, part.places, tree.edges)
  tree
}

fn enqueue(edit candidates: Heap<Candidate>, candidate: Candidate?) {
  proved require is_heap(candidates.items(), is_cheaper)
  claim is_heap(candidates.items(), is_cheaper)
  claim every item in candidates.items() { item == candidate or (old candidates).items().has(item) }
  claim every edges: List<Int> {
    waiting(candidates.items(), edges)
      == waiting(old candidates.items(), edges) + Int(holds_tree(candidate, edges))
  }

  if candidate is some(added) { candidates.push(added, is_cheaper) }
}

fn dequeue(edit candidates: Heap<Candidate>) -> Candidate? {
  proved require is_heap(candidates.items(), is_cheaper)
  claim is_heap(candidates.items(), is_cheaper)
  claim if result is none { (old candidates).items().is_empty() }
  claim if result is some(removed) {
    (old candidates).items().has(removed)
      and every item in (old candidates).items() { removed.cost <= item.cost }
  }

  claim every item in candidates.items() { (old candidates).items().has(item) }
  claim every edges: List<Int> {
    waiting(old candidates.items(), edges)
      == waiting(candidates.items(), edges) + Int(holds_tree(result, edges))
  }

  candidates.pop(is_cheaper)
}

// Returns the way to a part's second cheapest tree, if it has one. `cost` is that of its cheapest.
fn candidate_of(graph: Graph, ranked: [Int], id: PartId, part: Part, cost: i128) -> Candidate? {
  proved require kruskal.is_ranked(graph, :costs, ranked)
    and parts.is_sound(graph, :costs, part.places)
  proved require cost == graph.cost_of(own_tree(part.places))
  claim if result is some(found) {
    found.split.part == id and found.split.places == part.places and is_ready(graph, found)
  }

  claim stands_for_others(graph, result, part.places)

  swap = swaps.best_swap(graph, ranked, part) else {
    proof none_stands_for_no_others(graph, part.places)
    return none
  }

  proof paths.cost_fits(graph, own_tree(part.places))
  split = Split { part: id, swap, places: proof_only(part.places) }
  Candidate { cost: cost + increase(graph, swap), split }
}

fn increase(graph: Graph, swap: Swap) -> i128 {
  require 0 <= swap.removed < graph.edges.size, 0 <= swap.added < graph.edges.size

  i128(graph.edges[swap.added].cost) - graph.edges[swap.removed].cost
}
