import ./spantrees { Edge }

// Edges 0 to 2 are a triangle, and edge 3 doubles edge 0.
fn triangle() -> Graph {
  Graph.new(3, [
    Edge { from: 0, to: 1, cost: 1 },
    Edge { from: 1, to: 2, cost: 2 },
    Edge { from: 2, to: 0, cost: 4 },
    Edge { from: 0, to: 1, cost: 8 },
  ])
}

fn floor_of(limits: [Limit], places: List<Place>, lacks_own: Bool = false) -> i128? {
  of_region(triangle(), limits, Region { places, lacks_own })?.floor
}

test "a region's floor is the cost of its cheapest tree" {
  expect floor_of([], [:chosen, :chosen, :spare, :spare]) == 3
  expect floor_of([], [:chosen, :chosen, :spare, :spare], lacks_own: true) == 5
  expect floor_of([], [:excluded, :spare, :spare, :kept]) == 10
  expect floor_of([], [:kept, :kept, :spare, :spare], lacks_own: true) is none
}

test "a limit that a region fills bans its other edges, and one that it overfills leaves nothing" {
  limits = [Limit.new(triangle(), [1, 0, 1], 1)]
  expect floor_of(limits, [:spare, :spare, :spare, :spare]) == 3
  expect floor_of(limits, [:kept, :spare, :spare, :spare]) == 5
  expect floor_of(limits, [:kept, :kept, :spare, :spare]) is none
}
