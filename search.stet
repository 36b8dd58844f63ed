// Lists the trees that keep some limits, by branch and bound.
//
// The trees that are still to come wait in a queue, in pieces that each have a floor. A step takes
// the piece with the lowest floor. If that's a single tree, it's the next one. Otherwise it's
// refined into pieces that are smaller, or have higher floors. After a new limit, the first steps
// go to a guide that all the pieces share.
//
// Which of several ties comes first depends on how the pieces were cut, and so on the limits that
// there were at the time. To keep a pause from changing the order, a new limit undoes any steps
// since the last tree, as if it had been added before them.

import ./guide { Guide }
import ./limits { Limit, all_allow }
import ./pieces { Piece, holders }
import ./problem { Problem }
import ./queue { Queue }
import ./spantrees { Tree }

pub type Search {
  pub readonly problem: Problem,
  known: Set<Limit> = Set(),
  queue: Queue,  // This is committed at each tree.
  // The guide as it was when the last tree was given, and the one for any limits since then.
  settled: Guide = Guide.new(),
  draft: Guide? = none,
}
  claim @problem.is_valid() and @queue.is_sound(@problem)
  claim every limit in @known { @problem.limits.has(limit) }
  claim @settled.is_sound(@problem) and if @draft is some(draft) { draft.is_for(@problem) }
  // An undo neither loses a tree nor brings one back.
  claim every ids: List<Int> {
    if @problem.allows(ids) { @queue.waiting(ids) == @queue.committed(ids) }
  }

// The number of times that the search would give this tree, if the limits allow it.
pub spec fn Search.waiting(self, ids: [Int]) -> Int { @queue.waiting(ids) }

// A bound on the steps that are left, if no limit is added.
pub spec fn Search.work(self) -> Int {
  claim result >= 0

  if @queue.lowest_floor() is none { return 0 }
  limit_count = @problem.limits.size
  @queue.work(limit_count)
    + if @draft is some(draft) { draft.work() } else { @settled.work_to_extend(limit_count) }
}

pub spec fn Search.is_floor(self, cost: Int) -> Bool {
  every ids: List<Int> {
    if @problem.allows(ids) and @waiting(ids) > 0 { cost <= @problem.graph.cost_of(ids) }
  }
}

// Takes over from a listing with no limits. The pieces have the trees that it hasn't given.
pub fn Search.new(take problem: Problem, left: [Piece]) -> Search {
  proved require problem.is_valid() and every piece in left { piece.is_sound(problem) }
  claim result.problem == old problem
  claim every ids: List<Int> { result.waiting(ids) == holders(left, ids) }

  var filled = Queue.new()
  filled.push_all(left)
  filled.commit()
  Search { problem, queue: filled }
}

// The pieces needn't change, since a floor holds all the more for fewer trees.
pub fn Search.add_limit(edit self, take limit: Limit) {
  spec before = old self

  proved require limit.fits(@problem.graph)
  claim @problem.graph == before.problem.graph
  claim every ids: List<Int> {
    all_allow(@problem.limits, ids)
      == (all_allow(before.problem.limits, ids) and (old limit).allows(ids))
  }

  claim every ids: List<Int> {
    if before.problem.allows(ids) { @waiting(ids) == before.waiting(ids) }
  }

  // Otherwise, a user who repeated a limit at every pause would never get any further.
  if not @known.add(limit) { return }

  // A search that has ended stays that way.
  if @queue.has_changed() and @queue.floor() is not none { @queue.undo() }
  @draft = none
  @problem.limits.push(limit)
  proof queue.another_limit_is_harmless(@queue, before.problem, @problem)
}

// The least that a tree in the queue might cost, or none if the queue is empty.
pub fn Search.floor(self) -> i128? {
  claim if result is some(floor) { @is_floor(floor) and @work() > 0 }
  claim if result is none {
    every ids: List<Int> { not @problem.allows(ids) or @waiting(ids) == 0 }
  }

  @queue.floor()
}

// Works on the guide, or once that's ready on one piece, which it returns if it's the next tree.
pub fn Search.step(edit self) -> Tree? {
  spec before = old self

  claim @problem == before.problem
  claim result is not none or @work() < before.work() or @work() == 0
  claim if result is some(tree) {
    @problem.allows(tree.edges) and @problem.graph.adds_up(tree) and before.is_floor(tree.cost)
  }

  claim every ids: List<Int> {
    if @problem.allows(ids) {
      @waiting(ids) + Int(result is some(tree) and ids == tree.edges) == before.waiting(ids)
    }
  }

  if @queue.floor() is none { return none }
  if @draft is none and @settled.tuning.limit_count < @problem.limits.size {
    @draft = @settled.extended(@problem)
  }

  if edit @draft is some(draft) and not draft.is_ready() {
    if draft.step(@problem) == :impossible { @queue = Queue.new() }
    return none
  }

  proof queue.floor_is_true(@queue, @problem)
  piece = try @queue.pop()
  match piece.trees {
    // A limit may have been added since this was found.
    :one(tree) => if limits.are_kept(@problem.graph, @problem.limits, tree) {
      @queue.commit()
      if @draft.take() is some(draft) { @settled = draft }
      return tree
    }
    :many(stored) =>
      @queue.push_all(pieces.refine(@problem, @draft else @settled, piece.floor, stored))
  }

  none
}
