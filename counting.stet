// Counts the ways to choose a spanning tree from each of some blocks.

import big { Nat }
import ./blocks { Block }
import ./kirchhoff
import ./multigraph { Multigraph }

pub fn exact_count(blocks: [Block]) -> Nat {
  var factors = Deque<Nat>()
  for block in blocks {
    if block.links.size > 1 {
      factors.push_back(kirchhoff.count_trees(Multigraph.of(block)))
    }
  }

  // Multiplying in rounds keeps the factors of similar size, where a running product of many blocks
  // would take quadratic time.
  loop {
    first = factors.pop_front() else return Nat.from_u64(1)
    second = factors.pop_front() else return first
    factors.push_back(first.mul(second))
  }
}
