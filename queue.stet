// A priority queue of pieces, whose changes since the last commit can be undone.

import ./pieces { Piece, holders, total_work }
import ./problem { Problem }

data Entry {
  piece: Piece,
  serial: u64,   // This only breaks ties, so it's harmless if it wraps.
  commit: Size,  // The number of commits that came before it.
}

// Among equal floors the newest piece goes first, so that a search through many ties goes down to a
// tree, and doesn't spread out.
fn goes_first(a: Entry, b: Entry) -> Bool {
  a.piece.floor < b.piece.floor or (a.piece.floor == b.piece.floor and a.serial > b.serial)
}

pub type Queue {
  entries: Heap<Entry> = Heap(),
  serial: u64 = 0,
  // A byte for each commit. Unlike a counter, it can't overflow before the memory runs out.
  commits: List<u8> = [],
  // The entries that were here at the last commit, and have left since.
  taken: List<Entry> = [],
}
  claim is_heap(@entries.items(), goes_first)
  claim every entry in @entries.items() { entry.commit <= @commits.size }
  claim every entry in @taken { entry.commit < @commits.size }

pub fn Queue.new() -> Queue {
  claim every problem: Problem { result.is_sound(problem) }
  claim every ids: List<Int> { result.waiting(ids) == 0 }

  Queue {}
}

// The lowest floor, or none if the queue is empty.
pub fn Queue.floor(self) -> i128? {
  claim result == @lowest_floor()

  @entries.peek()?.piece.floor
}

// Says whether any piece has left since the last commit.
pub fn Queue.has_changed(self) -> Bool { not @taken.is_empty() }

pub fn Queue.push_all(edit self, added: [Piece]) {
  claim @is_after_adding(old self, added)

  for at, piece in added {
    invariant @is_after_adding(old self, added[..at])

    @push(piece)
  }
}

fn Queue.push(edit self, take piece: Piece) {
  claim @is_after_adding(old self, [old piece])

  @serial = @serial +% 1
  @entries.push(Entry { piece, serial: @serial, commit: @commits.size }, goes_first)
}

pub fn Queue.pop(edit self) -> Piece? {
  claim result?.floor == (old self).lowest_floor()
  claim if result is none { identical(self, old self) }
  claim if result is some(piece) {
    every problem: Problem {
      if (old self).is_sound(problem) { @is_sound(problem) and piece.is_sound(problem) }
    }
  }

  claim if result is some(piece) {
    every ids: List<Int> {
      @waiting(ids) + Int(piece.holds(ids)) == (old self).waiting(ids)
        and @committed(ids) == (old self).committed(ids)
    }
  }

  claim if result is some(piece) {
    every limit_count: Int {
      @work(limit_count) + piece.work(limit_count) == (old self).work(limit_count)
    }
  }

  entry = try @entries.pop(goes_first)
  if entry.commit < @commits.size { @taken.push(entry) }
  entry.piece
}

pub fn Queue.commit(edit self) {
  claim @is_as_sound_as(old self)
  claim every ids: List<Int> { @waiting(ids) == (old self).waiting(ids) == @committed(ids) }

  @commits.push(0)
  @taken.clear()
}

// Goes back to the last commit.
pub fn Queue.undo(edit self) {
  claim @is_as_sound_as(old self)
  claim every ids: List<Int> {
    @waiting(ids) == (old self).committed(ids) == @committed(ids)
  }

  @entries.retain(entry => entry.commit < @commits.size, goes_first)
  while @taken.pop() is some(entry) {
    invariant every kept in @entries.items() { kept.commit < @commits.size }
    invariant @is_as_sound_as(old self)
    invariant every ids: List<Int> { @committed(ids) == (old self).committed(ids) }

    @entries.push(entry, goes_first)
  }
}

// The number of pieces that hold the tree.
pub spec fn Queue.waiting(self, ids: [Int]) -> Int {
  @entries.items().count(entry => entry.piece.holds(ids))
}

// What that number was at the last commit.
pub spec fn Queue.committed(self, ids: [Int]) -> Int {
  @entries.items().count(entry => entry.commit < @commits.size and entry.piece.holds(ids))
    + @taken.count(entry => entry.piece.holds(ids))
}

pub spec fn Queue.work(self, limit_count: Int) -> Int {
  claim result >= 0

  @entries.items().sum(entry => entry.piece.work(limit_count))
}

pub spec fn Queue.lowest_floor(self) -> i128? { @entries.items().first()?.piece.floor }

// That covers the pieces that an undo would bring back.
pub spec fn Queue.is_sound(self, problem: Problem) -> Bool {
  (every entry in @entries.items() { entry.piece.is_sound(problem) })
    and every entry in @taken { entry.piece.is_sound(problem) }
}

pub spec fn Queue.is_as_sound_as(self, other: Queue) -> Bool {
  every problem: Problem {
    if other.is_sound(problem) { @is_sound(problem) }
  }
}

pub spec fn Queue.is_after_adding(self, before: Queue, added: [Piece]) -> Bool {
  (every problem: Problem {
    if before.is_sound(problem) and (every piece in added { piece.is_sound(problem) }) {
      @is_sound(problem)
    }
  })
    and (every ids: List<Int> {
      @waiting(ids) == before.waiting(ids) + holders(added, ids)
        and @committed(ids) == before.committed(ids)
    })
    and every limit_count: Int {
      @work(limit_count) == before.work(limit_count) + total_work(added, limit_count)
    }
}

// No tree that's allowed and waiting is below the lowest floor.
pub proof fn floor_is_true(queue: Queue, problem: Problem) {
  require queue.is_sound(problem)
  claim every ids: List<Int> {
    if problem.allows(ids) and queue.waiting(ids) > 0 {
      queue.lowest_floor() is some(floor) and floor <= problem.graph.cost_of(ids)
    }
  }
}

// A floor holds all the more for fewer trees.
pub proof fn another_limit_is_harmless(queue: Queue, problem: Problem, limited: Problem) {
  require queue.is_sound(problem), problem.limits.is_prefix_of(limited.limits)
  require identical(limited, Problem { ..problem, limits: limited.limits })
  claim queue.is_sound(limited)

  prove every ids: List<Int> {
    if limited.allows(ids) { problem.allows(ids) }
  }
}
