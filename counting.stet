// Counts the ways to choose a spanning tree from each of some blocks.

import big { Nat }
import ./blocks { Block, are_sound }
import ./kirchhoff
import ./multigraph { Multigraph }

pub fn big_count(blocks: [Block]) -> Nat {
  proved require are_sound(blocks)

  var factors = Deque<Nat>()
  for block in blocks {
    if block.links.size > 1 {
      factors.push_back(kirchhoff.count_trees(Multigraph.of(block)))
    }
  }

  // Multiplying in rounds keeps the factors of similar size, where a running product of many blocks
  // would take quadratic time.
  loop {
    first = factors.pop_front() else return Nat.from_u64(1)
    second = factors.pop_front() else return first
    factors.push_back(first.mul(second))
  }
}

// Returns none if the count doesn't fit in an Int. It doesn't work out a count that's far too
// large.
pub fn int_count(blocks: [Block]) -> Int? {
  proved require are_sound(blocks)

  var product = 1
  for block in blocks {
    if block.links.size == 1 { continue }
    graph = Multigraph.of(block)
    _ = try graph.fewest_trees()
    product = try product.checked_mul(try kirchhoff.count_trees(graph).to_integer().to_int())
  }

  product
}
