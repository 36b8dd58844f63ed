import ./spantrees { Edge }

// Edges 0 to 2 are a triangle, and edge 3 doubles edge 0.
fn triangle() -> Graph {
  Graph.new(3, [
    Edge { from: 0, to: 1, cost: 1 },
    Edge { from: 1, to: 2, cost: 2 },
    Edge { from: 2, to: 0, cost: 4 },
    Edge { from: 0, to: 1, cost: 8 },
  ])
}

// On a scale whose unit is 1, these are the costs, and a bound in levels is a floor.
const levels: List<Level> = [1, 2, 4, 8]

fn floor_of(limits: [Limit], places: List<Place>, lacks_own: Bool = false) -> i128? {
  in_levels(triangle(), levels, limits, [], Region { places, lacks_own })?.least_levels
}

test "a region's floor is the cost of its cheapest tree" {
  expect floor_of([], [:chosen, :chosen, :spare, :spare]) == 3
  expect floor_of([], [:chosen, :chosen, :spare, :spare], lacks_own: true) == 5
  expect floor_of([], [:excluded, :spare, :spare, :kept]) == 10
  expect floor_of([], [:kept, :kept, :spare, :spare], lacks_own: true) is none
}

test "a limit that a region fills bans its other edges, and one that it overfills leaves nothing" {
  limits = [Limit { edges: [0, 1], most: 1 }]
  expect floor_of(limits, [:spare, :spare, :spare, :spare]) == 3
  expect floor_of(limits, [:kept, :spare, :spare, :spare]) == 5
  expect floor_of(limits, [:kept, :kept, :spare, :spare]) is none
}

// The cheapest tree with at most one of edges 0 and 1 costs 5.
fn penalized_floor(weight: Weight) -> i128? {
  limits = [Limit { edges: [0, 1], most: 1 }]
  region = Region { places: List.filled(4, :spare), lacks_own: false }
  in_levels(triangle(), levels, limits, [Penalty { limit: 0, weight }], region)?.least_levels
}

test "a penalty raises the floor, which is rounded up, but never past a tree that's allowed" {
  expect [0, 1, 4, 5, 8].map(quarters => penalized_floor(quarters * fractions / 4))
    == [3, 4, 4, 5, 5]
  expect penalized_floor(each(3 * fractions, 25 * fractions, 1 << 88)) is some(floor) and floor <= 5
}

test "a penalty that every tree pays too often shows that none is allowed, whatever its weight" {
  region = Region { places: List.filled(4, :spare), lacks_own: false }
  penalties = [Penalty { limit: 0, weight: each(1, 1 << 30, 1 << 88) }]
  expect rules_out(triangle(), [Limit { edges: [0, 1, 2, 3], most: 1 }], penalties, region)
  expect not rules_out(triangle(), [Limit { edges: [0, 1, 2, 3], most: 2 }], penalties, region)
}
