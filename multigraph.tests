import ./choices
import ./tests/model
import ./tests/shapes

// A count that's below one modulus comes out right whatever the bounds say, so they're tested here.
test "each block's bounds hold, by the model's count" (seed: u64) {
  for graph in model.small_graphs(seed) {
    for block in choices.of_all_trees(graph) else continue {
      alone = shapes.graph_of(block.node_count, block.links.map(link => (link.from, link.to)))
      count = model.all_trees(alone).size
      multigraph = Multigraph.of(block)
      expect multigraph.fewest_trees() is some(fewest) and 1 <= fewest <= count
      expect count <= 1 << multigraph.most_bits()
    }
  }
}

fn ring_with(extra: [(Int, Int)]) -> Multigraph {
  ring = List.filled_by(1000, node => (node, (node + 1) % 1000))
  blocks = choices.of_all_trees(shapes.graph_of(1000, ring + extra)) else panic("a ring has trees")
  Multigraph.of(blocks[0])
}

test "a long cycle needs few bits, even with many parallel links" {
  expect ring_with([]).most_bits() == 10
  expect ring_with(List.filled(999, (0, 1))).most_bits() == 20
}

test "a wheel is seen to overflow, though most orders of its nodes wouldn't show that" {
  expect ring_with(List.filled_by(999, node => (node, 999))).fewest_trees() is none
}
