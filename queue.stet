// A priority queue of pieces, whose changes since the last commit can be undone.

import ./pieces { Piece }

data Entry {
  piece: Piece,
  serial: u64,   // This only breaks ties, so it's harmless if it wraps.
  commit: Size,  // The number of commits that came before it.
}

// Among equal floors the newest piece goes first, so that a search through many ties goes down to a
// tree, and doesn't spread out.
fn goes_first(a: Entry, b: Entry) -> Bool {
  a.piece.floor < b.piece.floor or (a.piece.floor == b.piece.floor and a.serial > b.serial)
}

pub type Queue {
  entries: Heap<Entry> = Heap(),
  serial: u64 = 0,
  // A byte for each commit. Unlike a counter, it can't overflow before the memory runs out.
  commits: List<u8> = [],
  // The entries that were here at the last commit, and have left since.
  taken: List<Entry> = [],
}

pub fn Queue.new() -> Queue { Queue {} }

// The lowest floor, or none if the queue is empty.
pub fn Queue.floor(self) -> i128? { @entries.peek()?.piece.floor }

// Says whether any piece has left since the last commit.
pub fn Queue.has_changed(self) -> Bool { not @taken.is_empty() }

pub fn Queue.push_all(edit self, take added: List<Piece>) {
  for piece in take added {
    @serial = @serial +% 1
    @entries.push(Entry { piece, serial: @serial, commit: @commits.size }, goes_first)
  }
}

pub fn Queue.pop(edit self) -> Piece? {
  entry = try @entries.pop(goes_first)
  if entry.commit < @commits.size { @taken.push(entry) }
  entry.piece
}

pub fn Queue.commit(edit self) {
  @commits.push(0)
  @taken.clear()
}

// Goes back to the last commit.
pub fn Queue.undo(edit self) {
  @entries.retain(entry => entry.commit < @commits.size, goes_first)
  while @taken.pop() is some(entry) { @entries.push(entry, goes_first) }
}
