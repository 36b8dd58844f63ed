// Lists the trees that keep some limits, by branch and bound.
//
// The trees that are still to come wait in a queue, in pieces that each have a floor. A step takes
// the piece with the lowest floor. If that's a single tree, it's the next one. Otherwise it's
// refined into pieces that are smaller, or have higher floors.
//
// Which of several ties comes first depends on how the pieces were cut, and so on the limits that
// there were at the time. To keep a pause from changing the order, a new limit undoes any steps
// since the last tree, as if it had been added before them.

import ./bounds { Scale }
import ./limits { Limit }
import ./listing { Split }
import ./parts { Part }
import ./penalties { Tuning }
import ./pieces { Piece, Problem }
import ./spantrees { Graph, Tree }

data Entry {
  piece: Piece,
  serial: u64,     // This only breaks ties, so it's harmless if it wraps.
  made_for: Size,  // The number of the draw that made it, counting from 1.
}

// Among equal floors the newest piece goes first, so that a search through many ties goes down to a
// tree, and doesn't spread out.
fn goes_first(a: Entry, b: Entry) -> Bool {
  a.piece.floor < b.piece.floor or (a.piece.floor == b.piece.floor and a.serial > b.serial)
}

pub type Search {
  problem: Problem,
  known: Set<Limit> = Set(),
  queue: Heap<Entry> = Heap(),
  serial: u64 = 0,
  // The cost of each tree that's been given. Unlike a count of them, this can't overflow.
  costs: List<i128> = [],
  // The entries that were in the queue after the last tree, and have left it since.
  taken: List<Entry> = [],
  // The last tuning to be finished, and what that was when the last tree was given.
  latest: Tuning = Tuning.new(),
  settled: Tuning = Tuning.new(),
}

// Takes over from a listing with no limits. The pieces have the trees that it hasn't given.
pub fn Search.new(
  graph: Graph,
  whole: Part,
  take splits: List<Split>,
  take left: List<Piece>,
) -> Search {
  var search = Search {
    problem: Problem { graph, scale: Scale.of_graph(graph), whole, splits, limits: [] },
  }

  search.enqueue(left, made_for: 0)
  search
}

// The pieces needn't change, since a floor holds all the more for fewer trees.
pub fn Search.add_limit(edit self, take limit: Limit) {
  // Otherwise, a user who repeated a limit at every pause would never get any further.
  if not @known.add(limit) { return }

  // A search that has ended stays that way.
  if not @taken.is_empty() and not @queue.is_empty() {
    @queue.retain(entry => entry.made_for <= @costs.size, goes_first)
    while @taken.pop() is some(entry) { @queue.push(entry, goes_first) }
    @latest = @settled
  }

  @problem.limits.push(limit)
}

// The least that a tree in the queue might cost, or none if the queue is empty.
pub fn Search.floor(self) -> i128? { @queue.peek()?.piece.floor }

// Works on one piece, and returns it if it's the next tree.
pub fn Search.step(edit self) -> Tree? {
  entry = try @queue.pop(goes_first)
  match entry.piece.trees {
    // A limit may have been added since this was found.
    :one(tree) => if limits.are_kept(@problem.graph, @problem.limits, tree) {
      @costs.push(tree.cost)
      @taken.clear()
      @settled = @latest
      return tree
    }
    :many(region) =>
      @enqueue(pieces.refine(@problem, entry.piece.floor, region, edit @latest), @costs.size + 1)
  }

  if entry.made_for <= @costs.size { @taken.push(entry) }
  none
}

fn Search.enqueue(edit self, take added: List<Piece>, made_for: Size) {
  for piece in take added {
    @serial = @serial +% 1
    @queue.push(Entry { piece, serial: @serial, made_for }, goes_first)
  }
}
