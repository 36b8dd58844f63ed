// Lists the trees that keep some limits, by branch and bound.
//
// The trees that are still to come wait in a queue, in pieces that each have a floor. A step takes
// the piece with the lowest floor. If that's a single tree, it's the next one. Otherwise it's
// refined into pieces that are smaller, or have higher floors.

import ./limits { Limit }
import ./listing { Split }
import ./parts { Part }
import ./pieces { Piece, Problem }
import ./spantrees { Graph, Tree }

// The serial number only breaks ties, so it's harmless if it wraps.
data Entry { piece: Piece, serial: u64 }

// Among equal floors the newest piece goes first, so that a search through many ties goes down to a
// tree, and doesn't spread out.
fn goes_first(a: Entry, b: Entry) -> Bool {
  a.piece.floor < b.piece.floor or (a.piece.floor == b.piece.floor and a.serial > b.serial)
}

pub type Search { problem: Problem, queue: Heap<Entry> = Heap(), serial: u64 = 0 }

// Takes over from a listing with no limits. The pieces have the trees that it hasn't given.
pub fn Search.new(
  graph: Graph,
  whole: Part,
  take splits: List<Split>,
  take left: List<Piece>,
) -> Search {
  var search = Search { problem: Problem { graph, whole, splits, limits: [] } }
  search.enqueue(left)
  search
}

// No piece changes, since its floor holds all the more for fewer trees.
pub fn Search.add_limit(edit self, take limit: Limit) { @problem.limits.push(limit) }

// The least that a tree in the queue might cost, or none if the queue is empty.
pub fn Search.floor(self) -> i128? { @queue.peek()?.piece.floor }

// Works on one piece, and returns it if it's the next tree.
pub fn Search.step(edit self) -> Tree? {
  Entry { piece, .. } = try @queue.pop(goes_first)
  match piece.trees {
    // A limit may have been added since this was found.
    :one(tree) => if limits.are_kept(@problem.graph, @problem.limits, tree) { return tree }
    :many(region) => @enqueue(pieces.refine(@problem, piece.floor, region))
  }

  none
}

fn Search.enqueue(edit self, take added: List<Piece>) {
  for piece in take added {
    @serial = @serial +% 1
    @queue.push(Entry { piece, serial: @serial }, goes_first)
  }
}
