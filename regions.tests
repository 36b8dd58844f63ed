const tree_of_two = Tree { cost: 0, edges: [0, 2] }

test "a split leaves the missing tree on its own side" {
  region = Region { places: [:kept, :chosen, :spare], lacks_own: true }
  expect region.split(1) == [
    Region { places: [:kept, :excluded, :spare], lacks_own: false },
    Region { places: [:kept, :kept, :spare], lacks_own: true },
  ]
}

test "taking out a first tree marks it" {
  expect Region { places: [:kept, :chosen, :spare], lacks_own: false }.without(tree_of_two)
    == [Region { places: [:kept, :spare, :chosen], lacks_own: true }]
}

test "taking out a second tree splits the region between the two" {
  expect Region { places: [:kept, :chosen, :spare], lacks_own: true }.without(tree_of_two) == [
    Region { places: [:kept, :kept, :spare], lacks_own: true },
    Region { places: [:kept, :excluded, :chosen], lacks_own: true },
  ]
}

test "packing loses nothing, and stores only what differs" (both: List<(Place, Place)>) {
  base = both.map(pair => pair.0)
  region = Region { places: both.map(pair => pair.1), lacks_own: each(false, true) }
  expect region.pack(base).unpack(base) == region
  expect region.pack(base).changes.size == both.count(pair => pair.0 != pair.1)
}
