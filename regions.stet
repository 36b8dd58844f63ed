// A *region* is all the trees that have some edges and lack some others, apart from at most one
// that has been taken out of it. Unlike a part, it doesn't know its cheapest tree.

import ./parts { Place }
import ./spantrees { Tree }

// The places fix edges as a part's do. If `lacks_own`, the tree that they mark has been taken out.
// Otherwise, it means nothing whether an edge is chosen or spare.
pub data Region { places: List<Place>, lacks_own: Bool }

// Says whether this is an edge that the region doesn't fix.
pub fn Region.is_open(self, id: Int) -> Bool {
  @places.get(id) is some(place) and not place.is_fixed
}

// Divides a region into the trees that lack an edge and those that have it.
pub fn Region.split(self, id: Int) -> List<Region> { [@fixing(id, :excluded), @fixing(id, :kept)] }

fn Region.fixing(self, id: Int, place: Place) -> Region {
  var places = copy @places
  places[id] = place
  Region { places, lacks_own: @lacks_own and @places[id].is_in_tree == place.is_in_tree }
}

// Returns regions that have all of this one's trees but one. A region can only lack one tree, so if
// it does already, it's split by an edge that tells the two apart.
pub fn Region.without(self, tree: Tree) -> List<Region> {
  owning = @owning(tree)
  if not @lacks_own { return [owning] }

  for id, place in @places {
    if place != owning.places[id] { return [@around_own(id), owning.around_own(id)] }
  }

  panic("the region has the tree, so it isn't the one that it lacks")
}

// Narrows the region to the trees that agree with the marked one about an edge.
fn Region.around_own(self, id: Int) -> Region {
  @fixing(id, if @places[id].is_in_tree { :kept } else { :excluded })
}

fn Region.owning(self, tree: Tree) -> Region {
  var places = @places.map(place => if place == :chosen { Place.spare } else { place })
  for id in tree.edges {
    if places[id] == :spare { places[id] = :chosen }
  }

  Region { places, lacks_own: true }
}

// A region as it's stored, which is by how its places differ from those of a part.
pub data Packed { changes: List<(Int, Place)>, lacks_own: Bool }

pub fn Region.pack(self, base: [Place]) -> Packed {
  var changes = List<(Int, Place)>()
  for id, place in @places {
    if place != base[id] { changes.push((id, place)) }
  }

  Packed { changes, lacks_own: @lacks_own }
}

pub fn Packed.unpack(self, base: [Place]) -> Region {
  var places = copy base
  for (id, place) in @changes { places[id] = place }
  Region { places, lacks_own: @lacks_own }
}
