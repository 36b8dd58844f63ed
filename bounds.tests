import ./spantrees { Edge }

// Edges 0 to 2 are a triangle, and edge 3 doubles edge 0.
fn triangle() -> Graph {
  Graph.new(3, [
    Edge { from: 0, to: 1, cost: 1 },
    Edge { from: 1, to: 2, cost: 2 },
    Edge { from: 2, to: 0, cost: 4 },
    Edge { from: 0, to: 1, cost: 8 },
  ])
}

fn floor_of(limits: [Limit], places: List<Place>, lacks_own: Bool = false) -> i128? {
  of_region(triangle(), Scale.of_graph(triangle()), limits, [], Region { places, lacks_own })?.floor
}

test "a region's floor is the cost of its cheapest tree" {
  expect floor_of([], [:chosen, :chosen, :spare, :spare]) == 3
  expect floor_of([], [:chosen, :chosen, :spare, :spare], lacks_own: true) == 5
  expect floor_of([], [:excluded, :spare, :spare, :kept]) == 10
  expect floor_of([], [:kept, :kept, :spare, :spare], lacks_own: true) is none
}

test "a limit that a region fills bans its other edges, and one that it overfills leaves nothing" {
  limits = [Limit { edges: [0, 1], most: 1 }]
  expect floor_of(limits, [:spare, :spare, :spare, :spare]) == 3
  expect floor_of(limits, [:kept, :spare, :spare, :spare]) == 5
  expect floor_of(limits, [:kept, :kept, :spare, :spare]) is none
}

// The cheapest tree with at most one of edges 0 and 1 costs 5.
fn penalized_floor(weight: u64) -> i128? {
  limits = [Limit { edges: [0, 1], most: 1 }]
  region = Region { places: List.filled(4, :spare), lacks_own: false }
  scale = Scale { least_cost: 1, most_cost: 8, fractions: 4 }
  of_region(triangle(), scale, limits, [Penalty { limit: 0, weight }], region)?.floor
}

test "a penalty raises the floor, which is rounded up, but never past a tree that's allowed" {
  expect [0, 1, 4, 5, 8].map(weight => penalized_floor(u64(weight))) == [3, 4, 4, 5, 5]
  expect penalized_floor(each(12, 100, u64.max_value())) is some(floor) and floor <= 5
}

test "a floor that's above every tree shows that none is allowed" {
  limits = [Limit { edges: [0, 1, 2, 3], most: 1 }]
  region = Region { places: List.filled(4, :spare), lacks_own: false }
  penalties = [Penalty { limit: 0, weight: 1 << 30 }]
  expect of_region(triangle(), Scale.of_graph(triangle()), limits, penalties, region) is none
}
