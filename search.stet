// Lists the trees that keep some limits, by branch and bound.
//
// The trees that are still to come wait in a queue, in pieces that each have a floor. A step takes
// the piece with the lowest floor. If that's a single tree, it's the next one. Otherwise it's
// refined into pieces that are smaller, or have higher floors.
//
// Which of several ties comes first depends on how the pieces were cut, and so on the limits that
// there were at the time. To keep a pause from changing the order, a new limit undoes any steps
// since the last tree, as if it had been added before them.

import ./limits { Limit }
import ./penalties { Tuning }
import ./pieces { Piece, Problem }
import ./queue { Queue }
import ./spantrees { Tree }

pub type Search {
  problem: Problem,
  known: Set<Limit> = Set(),
  queue: Queue,  // This is committed at each tree.
  // The last tuning to be finished, and what that was when the last tree was given.
  latest: Tuning = Tuning.new(),
  settled: Tuning = Tuning.new(),
}

// Takes over from a listing with no limits. The pieces have the trees that it hasn't given.
pub fn Search.new(take problem: Problem, take left: List<Piece>) -> Search {
  var queue = Queue.new()
  queue.push_all(left)
  queue.commit()
  Search { problem, queue }
}

// The pieces needn't change, since a floor holds all the more for fewer trees.
pub fn Search.add_limit(edit self, take limit: Limit) {
  // Otherwise, a user who repeated a limit at every pause would never get any further.
  if not @known.add(limit) { return }

  // A search that has ended stays that way.
  if @queue.has_changed() and @queue.floor() is not none {
    @queue.undo()
    @latest = @settled
  }

  @problem.limits.push(limit)
}

// The least that a tree in the queue might cost, or none if the queue is empty.
pub fn Search.floor(self) -> i128? { @queue.floor() }

// Works on one piece, and returns it if it's the next tree.
pub fn Search.step(edit self) -> Tree? {
  piece = try @queue.pop()
  match piece.trees {
    // A limit may have been added since this was found.
    :one(tree) => if limits.are_kept(@problem.graph, @problem.limits, tree) {
      @queue.commit()
      @settled = @latest
      return tree
    }
    :many(stored) => @queue.push_all(pieces.refine(@problem, piece.floor, stored, edit @latest))
  }

  none
}
