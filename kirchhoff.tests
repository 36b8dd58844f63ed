import ./blocks { Block, Link }

// Five nodes on a rim, each with a spoke to node 5. It has 121 spanning trees.
fn wheel() -> Multigraph {
  rim = List.filled_by(5, id => Link { from: id, to: (id + 1) % 5, id })
  spokes = List.filled_by(5, from => Link { from, to: 5, id: 5 + from })
  Multigraph.of(Block { node_count: 6, links: rim + spokes })
}

test "a wheel's trees are counted" { expect count_trees(wheel()) == Nat.from_u64(121) }

test "a modulus that divides a pivot is passed over" {
  stars = plan(wheel())
  expect determinant(stars, 3) is none and determinant(stars, 101) == 20
  expect modular.rebuild(7, modulus => determinant(stars, modulus), 2) == Nat.from_u64(121)
}

test "the hub is left for last, so that a star never has more than three neighbors" {
  expect plan(wheel()).all(star => star.neighbors.size <= 3)
}
