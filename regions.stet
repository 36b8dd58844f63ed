// A *region* is all the trees that have some edges and lack some others, apart from at most one
// that has been taken out of it. Unlike a part, it doesn't know its cheapest tree.

import ./parts { Place, is_own_tree }
import ./spantrees { Graph, Tree }

// The places fix edges as a part's do. If `lacks_own`, the tree that they mark has been taken out.
// Otherwise, it means nothing whether an edge is chosen or spare.
pub data Region { places: List<Place>, lacks_own: Bool }

// Says whether this is an edge that the region doesn't fix.
pub fn Region.is_open(self, id: Int) -> Bool {
  @places.get(id) is some(place) and not place.is_fixed
}

// Says whether this is an edge of the tree that the places mark.
pub fn Region.marks(self, id: Int) -> Bool { @places.get(id) is some(place) and place.is_in_tree }

// Divides a region into the trees that lack an edge and those that have it.
pub fn Region.split(self, id: Int) -> List<Region> {
  proved require @is_open(id)
  claim result.size <= 2 and every smaller in result { smaller.is_within(self) }
  claim every ids: List<Int> { times_held(result, ids) == Int(@holds(ids)) }

  [@fixing(id, :excluded), @fixing(id, :kept)]
}

fn Region.fixing(self, id: Int, place: Place) -> Region {
  proved require @is_open(id) and place.is_fixed
  claim result.is_within(self)
  claim every ids: List<Int> {
    result.holds(ids) == (@holds(ids) and ids.has(id) == place.is_in_tree)
  }

  var places = copy @places
  places[id] = place
  Region { places, lacks_own: @lacks_own and @places[id].is_in_tree == place.is_in_tree }
}

// Returns regions that have all of this one's trees but one. A region can only lack one tree, so if
// it does already, it's split by an edge that tells the two apart.
pub fn Region.without(self, tree: Tree) -> List<Region> {
  proved require @holds(tree.edges) and every id in tree.edges { 0 <= id < @places.size }
  claim never panics
  claim result.size <= 2 and every smaller in result { smaller.is_within(self) }
  claim every ids: List<Int> {
    times_held(result, ids) + Int(is_alike(@places.size, ids, tree.edges)) == Int(@holds(ids))
  }

  owning = @owning(tree)
  if not @lacks_own { return [owning] }

  for id, place in @places {
    if place != owning.places[id] { return [@around_own(id), owning.around_own(id)] }
  }

  panic("the region has the tree, so it isn't the one that it lacks")
}

// Narrows the region to the trees that agree with the marked one about an edge.
fn Region.around_own(self, id: Int) -> Region {
  proved require @is_open(id)

  @fixing(id, if @places[id].is_in_tree { :kept } else { :excluded })
}

fn Region.owning(self, tree: Tree) -> Region {
  proved require agrees(@places, tree.edges) and every id in tree.edges { 0 <= id < @places.size }
  claim result.lacks_own and is_own_tree(result.places, tree.edges)
  claim fixes_the_same(result.places, @places)

  var places = @places.map(place => if place == :chosen { Place.spare } else { place })
  for at, id in tree.edges {
    invariant fixes_the_same(places, @places)
    invariant every other, place in places {
      place.is_fixed or place.is_in_tree == tree.edges[..at].has(other)
    }

    if places[id] == :spare { places[id] = :chosen }
  }

  Region { places, lacks_own: true }
}

// A region as it's stored, which is by how its places differ from those of a part.
pub data Packed { changes: List<(Int, Place)>, lacks_own: Bool, region: ProofOnly<Region> }

pub fn Region.pack(self, base: [Place]) -> Packed {
  proved require base.size == @places.size
  claim result.region == self and result.is_from(base)

  var changes = List<(Int, Place)>()
  for id, place in @places {
    if place != base[id] { changes.push((id, place)) }
  }

  Packed { changes, lacks_own: @lacks_own, region: proof_only(self) }
}

pub fn Packed.unpack(self, base: [Place]) -> Region {
  proved require @is_from(base)
  claim result == @region

  var places = copy base
  for (id, place) in @changes { places[id] = place }
  Region { places, lacks_own: @lacks_own }
}

pub spec fn Packed.is_from(self, base: [Place]) -> Bool {
  @lacks_own == @region.lacks_own
    and base.size == @region.places.size
    and (every change in @changes { @region.places.get(change.0) == change.1 })
    and every id, place in @region.places { place == base[id] or @changes.has((id, place)) }
}

pub spec fn Region.holds(self, ids: [Int]) -> Bool { agrees(@places, ids) and not @lacks(ids) }

// The tree is one of the region's, and has its true cost.
pub spec fn Region.has(self, graph: Graph, tree: Tree) -> Bool {
  graph.has_tree(tree.edges) and graph.adds_up(tree) and @holds(tree.edges)
}

pub spec fn Region.lacks(self, ids: [Int]) -> Bool { @lacks_own and is_own_tree(@places, ids) }

pub spec fn times_held(regions: [Region], ids: [Int]) -> Int {
  regions.count(region => region.holds(ids))
}

// The ids agree with all that the places fix.
pub spec fn agrees(places: [Place], ids: [Int]) -> Bool {
  every id, place in places {
    if place.is_fixed { ids.has(id) == place.is_in_tree }
  }
}

// The lists have the same ids, of those that are below this count.
pub spec fn is_alike(count: Int, ids: [Int], others: [Int]) -> Bool {
  every id in 0..count { ids.has(id) == others.has(id) }
}

// A bound on how many more times the region can be split, or have a tree taken out.
pub spec fn Region.depth(self) -> Int { 2 * open_count(@places) + Int(not @lacks_own) }

pub spec fn open_count(places: [Place]) -> Int { places.count(place => not place.is_fixed) }

// This fixes all that the other does, and is nearer to the end of the search.
pub spec fn Region.is_within(self, other: Region) -> Bool {
  @depth() < other.depth()
    and @places.size == other.places.size
    and every id, place in other.places {
      if place.is_fixed { @places[id] == place }
    }
}

spec fn fixes_the_same(places: [Place], others: [Place]) -> Bool {
  places.size == others.size
    and open_count(places) == open_count(others)
    and every id, place in places {
      if place.is_fixed or others[id].is_fixed { place == others[id] }
    }
}
