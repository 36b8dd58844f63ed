fn links_of(ends: [(Int, Int)]) -> List<Link> {
  List.filled_by(ends.size, id => Link { from: ends[id].0, to: ends[id].1, id })
}

// Each block's number of nodes and its links' ids.
fn outline(blocks: [Block]) -> List<(Int, List<Int>)> {
  blocks.map(block => (Int(block.node_count), block.links.map(link => link.id))).sorted()
}

test "cycles that only share a node are different blocks, and a bridge is a block by itself" {
  bowtie_with_tail = links_of([(0, 1), (1, 2), (2, 0), (2, 3), (3, 4), (4, 2), (4, 5)])
  expect outline(split(6, bowtie_with_tail)) == [(2, [6]), (3, [0, 1, 2]), (3, [3, 4, 5])]
}

test "parallel links are one block, and a node with no links is in none" {
  expect outline(split(5, links_of([(0, 1), (1, 0), (3, 4)]))) == [(2, [0, 1]), (2, [2])]
}

test "a long cycle is one block" {
  ring = List.filled_by(100_000, id => Link { from: id, to: (id + 1) % 100_000, id })
  expect split(100_000, ring).map(block => block.node_count) == [100_000]
}
