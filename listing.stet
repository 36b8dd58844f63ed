// A listing's public calls, and what they promise.
//
// The trees come from a splitter, until the first limit hands those that are left over to a search.
// This module keeps what's the same for both: the floor, and the tree that a look has shown.

import ./limits { Limit, all_allow }
import ./search { Search }
import ./spantrees { Draw, Graph, NegativeMost, Steps, Tree, UnknownEdge, is_among }
import ./splitter { Splitter }

part proofs/listing

type Source = no_trees | splitter(Splitter) | search(Search)

// An iterator over a graph's trees, which only works each one out when it's asked for.
pub type Trees {
  pub readonly graph: Graph,
  source: Source,
  floor: i128 = 0,  // No tree that's still to come costs less.
  history: ProofOnly<List<Tree>> = proof_only([]),
  // The next tree, if a look has already taken it from the source.
  shown: Tree? = none,
}
  claim @source.is_for(@graph) and accounts_for_all(@graph, @source, @found())
  claim @is_floor(@floor) and @is_past(@floor)
  claim if @shown is some(tree) {
    @is_to_come(tree.edges) and @graph.adds_up(tree) and tree.cost == @floor
  }

// The trees that have been drawn so far, in order.
pub spec fn Trees.drawn(self) -> [Tree] { @history }

// The tree that a look has shown, until it's drawn or a limit rules it out.
pub spec fn Trees.shown_tree(self) -> Tree? { @shown }

// The trees that have left the source, apart from those that a limit ruled out.
spec fn Trees.found(self) -> [Tree] {
  if @shown is some(tree) { @history + [tree] } else { @history }
}

// The highest floor or cost that the listing has given, or at first the cheapest tree's cost.
pub spec fn Trees.last_floor(self) -> Int { @floor }

pub spec fn Trees.has_no_limits(self) -> Bool { @source is not :search(_) }

// `add_limit` says which trees these are.
pub spec fn Trees.keeps_limits(self, ids: [Int]) -> Bool { @source.keeps_limits(ids) }

pub spec fn Trees.is_to_come(self, ids: [Int]) -> Bool {
  @graph.has_tree(ids) and @keeps_limits(ids) and not is_among(ids, @drawn())
}

pub spec fn Trees.has_none_to_come(self) -> Bool {
  every ids: List<Int> { not @is_to_come(ids) }
}

// No tree that's still to come is below this cost.
pub spec fn Trees.is_floor(self, cost: Int) -> Bool {
  every ids: List<Int> {
    if @is_to_come(ids) { cost <= @graph.cost_of(ids) }
  }
}

// This cost isn't below the graph's cheapest tree, or any that's been drawn.
pub spec fn Trees.is_past(self, cost: Int) -> Bool {
  (every earlier in @drawn() { earlier.cost <= cost }) and every ids: List<Int> {
    if @graph.is_cheapest(ids) { @graph.cost_of(ids) <= cost }
  }
}

// A bound on the steps that the listing can still pause after, if no limit is added.
pub spec fn Trees.work(self) -> Int {
  claim result >= 0

  if @source is :search(search) { search.work() } else { 0 }
}

// What every draw does, whether it gives a tree or not. A look is like a draw that gives none.
pub spec fn Trees.follows(self, before: Trees, given: Tree?) -> Bool {
  @graph == before.graph
    and @drawn() == before.drawn() + (if given is some(tree) { [tree] } else { [] })
    and @has_no_limits() == before.has_no_limits()
    and (every ids: List<Int> { @keeps_limits(ids) == before.keeps_limits(ids) })
    and before.last_floor() <= @last_floor()
}

// The tree is a cheapest of those that are to come, and isn't below any floor or cost before it.
pub spec fn Trees.has_next(self, tree: Tree) -> Bool {
  @is_to_come(tree.edges)
    and @graph.adds_up(tree)
    and @is_floor(tree.cost)
    and @is_past(tree.cost)
    and @last_floor() <= tree.cost
}

internal fn Trees.new(take graph: Graph) -> Trees {
  claim result.graph == old graph and result.drawn().is_empty() and result.has_no_limits()
  claim result.shown_tree() is none

  splitter = Splitter.new(graph) else return Trees { graph, source: :no_trees }
  Trees { graph, floor: splitter.least_cost, source: :splitter(splitter) }
}

pub Trees is Iterator {
  // Returns a cheapest tree among those that keep the limits and haven't been drawn yet, or none if
  // there are no more. With hard limits, that can take very long, so see `next_within`.
  // proved.stet shows how a caller gets from these claims to a whole listing.
  fn next(edit self) -> Tree? {
    claim never panics
    claim terminates
    claim if result is some(tree) {
      (old self).has_next(tree)
    } else {
      (old self).has_none_to_come()
    }

    claim @follows(old self, result)

    // A tree that a look has shown is the one that's drawn.
    claim if (old self).shown_tree() is some(tree) { result == tree }
    claim @shown_tree() is none

    loop {
      invariant @follows(old self, none) and @shown == old @shown
      decreases @work()

      match take @step() {
        :tree(tree) => return tree
        :none_left => return none
        :not_yet(_) => {}
      }
    }
  }
}

// Like `next`, but it pauses after this many steps, and any later draw carries on from there. A
// step's time and memory depend on the size of the graph and the limits. With no limits, one is
// enough.
pub fn Trees.next_within(edit self, steps: Steps) -> Draw {
  spec before = old self

  claim never panics
  claim terminates
  claim if before.has_no_limits() { result is not :not_yet(_) }
  claim match result {
    :tree(tree) => before.has_next(tree) and @follows(before, tree) and @last_floor() == tree.cost
    :none_left => before.has_none_to_come() and @follows(before, none)
    :not_yet(floor) =>
      floor == @last_floor() and @is_floor(floor) and @is_past(floor) and @follows(before, none)
  }

  // So pauses can't go on for ever, unless limits are added.
  claim if result is :not_yet(_) { 0 <= @work() <= before.work() - steps }

  // A tree that a look has shown is the one that's drawn, however few the steps.
  claim if before.shown_tree() is some(tree) { result == :tree(tree) }
  claim @shown_tree() is none

  for done in 0..steps {
    invariant @follows(before, none) and @work() <= before.work() - done
    invariant done == 0 or (not before.has_no_limits() and before.shown is none)
    invariant @shown == before.shown

    draw = @step()
    if draw is not :not_yet(_) { return draw }
  }

  :not_yet(@floor)
}

// Like `next_within`, but the tree isn't drawn. The next look or draw gives it again, in one step,
// unless it breaks a limit that's added first.
pub fn Trees.peek_within(edit self, steps: Steps) -> Draw {
  spec before = old self

  claim never panics
  claim terminates
  claim if before.has_no_limits() { result is not :not_yet(_) }
  claim @follows(before, none)
  claim match result {
    :tree(tree) => before.has_next(tree) and @shown_tree() == tree and @last_floor() == tree.cost
    :none_left => before.has_none_to_come() and @shown_tree() is none
    :not_yet(floor) =>
      floor == @last_floor() and @is_floor(floor) and @is_past(floor) and @shown_tree() is none
  }

  claim if result is :not_yet(_) { 0 <= @work() <= before.work() - steps }
  claim if before.shown_tree() is some(tree) { result == :tree(tree) }

  // No tree is used up, and none that's been drawn comes back.
  claim every ids: List<Int> { @is_to_come(ids) == before.is_to_come(ids) }

  draw = @next_within(steps)
  if draw is :tree(tree) {
    @shown = tree
    @history = proof_only(before.history)
  }

  draw
}

// From now on, the listing only gives trees that have at most this many of these edges. An edge
// that's named twice counts once. If the limit is refused, the listing stays as it was.
pub fn Trees.add_limit(edit self, edges: [Int], most: Int) fails UnknownEdge | NegativeMost {
  spec before = old self

  claim never panics
  claim terminates
  claim succeeds == (before.graph.has_edges(edges) and most >= 0)
  claim if fails { identical(self, before) }
  claim if fails UnknownEdge { edge } { edges.has(edge) and not 0 <= edge < @graph.edges.size }
  claim if fails NegativeMost { most: given } { given == most and most < 0 }
  claim @graph == before.graph
    and @drawn() == before.drawn()
    and @last_floor() == before.last_floor()
  claim if succeeds {
    every ids: List<Int> {
      if @graph.has_tree(ids) {
        @keeps_limits(ids) == (before.keeps_limits(ids) and ids.count(id => edges.has(id)) <= most)
      }
    }
  }

  // A tree that a look has shown stays the next one, unless it's ruled out.
  claim @shown_tree()
    == if before.shown_tree() is some(tree) and @keeps_limits(tree.edges) {
      before.shown_tree()
    } else {
      none
    }

  limit = Limit.of(@graph, edges, most) else return
  @start_search()
  if @shown is some(tree) and not limit.is_kept_by(tree) { @shown = none }
  if edit @source is :search(search) { search.add_limit(limit) }
}

// Hands the trees that are left over to a search, if a splitter still has them.
fn Trees.start_search(edit self) {
  claim identical(self, Trees { ..old self, source: @source }) and @source is not :splitter(_)
  claim every ids: List<Int> { @keeps_limits(ids) == (old self).keeps_limits(ids) }

  if @source is not :splitter(_) { return }
  if replace(edit @source, :no_trees) is :splitter(splitter) {
    @source = :search(splitter.into_search(@graph))
  }
}

fn Trees.step(edit self) -> Draw {
  spec before = old self

  claim match result {
    :tree(tree) => before.has_next(tree) and @follows(before, tree) and @last_floor() == tree.cost
    :none_left => before.has_none_to_come() and @follows(before, none)
    :not_yet(_) => not before.has_no_limits() and @work() < before.work() and @follows(before, none)
  }

  claim if before.shown is some(tree) { result == :tree(tree) }
  claim @shown is none

  proof waiting_is_to_come(@graph, @source, @found())
  tree = @shown.take() else match edit @source {
    :no_trees => return :none_left
    :splitter(splitter) => splitter.next(@graph) else return :none_left
    :search(search) => search.step() else {
      @floor = max(@floor, search.floor() else return :none_left)
      return :not_yet(@floor)
    }
  }

  prove before.is_to_come(tree.edges)
  @floor = tree.cost
  @history = proof_only(@history + [tree])
  :tree(tree)
}
