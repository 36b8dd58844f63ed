// The record of how a listing has split its trees into parts, from which any part can be rebuilt.

import ./parts { Part, Place, Swap }

// A part takes as much memory as the graph, so only the splits that led to it are stored. The
// number is a position in the list of splits.
pub type PartId = whole | keeping(Size) | swapping(Size)

// A part and its best swap. `places` lets the proofs speak of the part as it was when that was
// found.
pub data Split { part: PartId, swap: Swap, places: ProofOnly<List<Place>> }

// Turns the whole into one of its parts. Each split on the way fixes another edge, so there are no
// more of them than edges.
pub fn narrow(edit part: Part, splits: [Split], target: PartId) {
  proved require can_replay(part.places, splits)
  proved require is_known(splits, target)
  claim part.places == places_of(old part.places, splits, target)

  var path: List<PartId> = [target]
  while path[path.size - 1] is :keeping(at) | :swapping(at) {
    invariant every i in 1..path.size { path[i] == parent_of(splits, path[i - 1]) }
    decreases number_of(path[path.size - 1])

    path.push(splits[at].part)
  }

  for i, step in reverse path {
    invariant part.places == places_of(old part.places, splits, path[min(i, path.size - 1)])

    match step {
      :whole => {}
      :keeping(at) => part.keep(splits[at].swap.removed)
      :swapping(at) => part.make_swap(splits[at].swap)
    }
  }
}

pub spec fn is_known(splits: [Split], id: PartId) -> Bool { number_of(id) <= splits.size }

// A part's number is more than that of the part that it was split from.
spec fn number_of(id: PartId) -> Int {
  if id is :keeping(at) | :swapping(at) { at + 1 } else { 0 }
}

spec fn parent_of(splits: [Split], id: PartId) -> PartId {
  if id is :keeping(at) | :swapping(at) and at < splits.size { splits[at].part } else { :whole }
}

pub spec fn places_of(whole: [Place], splits: [Split], id: PartId) -> [Place] {
  match id {
    :keeping(at) if at < splits.size =>
      parts.after_keeping(splits[at].places, splits[at].swap.removed)
    :swapping(at) if at < splits.size => parts.after_swapping(splits[at].places, splits[at].swap)
    else => whole
  }
}

// Replaying the splits that led to this one's part gives the part that its swap was found in.
pub spec fn is_replayed(whole: [Place], splits: [Split], split: Split) -> Bool {
  is_known(splits, split.part) and split.places == places_of(whole, splits, split.part)
}

// Each split can be made again, after the earlier ones that led to it.
pub spec fn can_replay(whole: [Place], splits: [Split]) -> Bool {
  every at, split in splits {
    number_of(split.part) <= at and is_replayed(whole, splits, split) and is_allowed(split)
  }
}

pub spec fn is_allowed(split: Split) -> Bool {
  split.places.get(split.swap.removed) == :chosen and split.places.get(split.swap.added) == :spare
}
