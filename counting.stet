// Counts the ways to choose a spanning tree from each of some blocks.

import big { Nat }
import ./blocks { Block, are_sound }
import ./kirchhoff
import ./multigraph { Multigraph }

pub fn big_count(blocks: [Block]) -> Nat {
  proved require are_sound(blocks)
  claim result.value() == product_of(blocks)

  var factors = Deque<Nat>()
  for at, block in blocks {
    invariant product_of_nats(factors.items()) == product_of(blocks[..at])

    if block.links.size > 1 { factors.push_back(trees_in(block) else never) }
  }

  // Multiplying in rounds keeps the factors of similar size, where a running product of many blocks
  // would take quadratic time.
  loop {
    invariant product_of_nats(factors.items()) == product_of(blocks)

    spec before = factors.items()
    first = factors.pop_front() else return Nat.from_u64(1)
    second = factors.pop_front() else return first
    proof first_factor_comes_out(before)
    proof first_factor_comes_out(before[1..])
    factors.push_back(first.mul(second))
  }
}

// Returns none if the count doesn't fit in an Int. It doesn't work out the count of a block that
// has many cycles.
pub fn int_count(blocks: [Block]) -> Int? {
  proved require are_sound(blocks)
  claim if result is some(count) { count == product_of(blocks) }

  var product = 1
  for at, block in blocks {
    invariant product == product_of(blocks[..at])

    if block.links.size <= 1 { continue }
    graph = Multigraph.of(block)
    _ = try graph.fewest_trees()
    product = try product.checked_mul(try kirchhoff.count_trees(graph).to_integer().to_int())
  }

  product
}

// The product of the blocks' determinants. That those count the trees is only tested.
pub spec fn product_of(blocks: [Block]) -> Int {
  last = blocks.last() else return 1
  factor = if last.links.size > 1 and are_sound([last]) {
    trees_in(last)?.value() else 0
  } else {
    1
  }

  product_of(blocks[..blocks.size - 1]) * factor
}

// This is never none. It's optional so that a proof can speak of it without knowing that it
// returns.
fn trees_in(block: Block) -> Nat? {
  proved require are_sound([block])

  kirchhoff.count_trees(Multigraph.of(block))
}

spec fn product_of_nats(factors: [Nat]) -> Int {
  last = factors.last() else return 1
  product_of_nats(factors[..factors.size - 1]) * last.value()
}

proof fn first_factor_comes_out(factors: [Nat]) {
  require factors.size > 0
  decreases factors.size
  claim product_of_nats(factors) == factors[0].value() * product_of_nats(factors[1..])

  if factors.size > 1 { first_factor_comes_out(factors[..factors.size - 1]) }
}
