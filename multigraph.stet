// A block as each node's neighbors, and bounds on its number of spanning trees that are much
// quicker to find than the number itself.

import ./blocks { Block }

// A block's links fit in a list, and each has two ends.
const max_ends = 1 << 49

// For each node, the number of links to each of its neighbors. The graph is connected.
pub type Multigraph { pub readonly neighbors: List<Map<Int, Int>> }
  claim @neighbors.size > 0 and @neighbors.sum(around => around.size) <= max_ends
  claim every around in @neighbors {
    around.values().sum() <= max_ends
      and every neighbor, links in around { 0 <= neighbor < @neighbors.size and links > 0 }
  }

pub fn Multigraph.of(block: Block) -> Multigraph {
  proved require block.node_count > 0 and blocks.are_within(block.links, block.node_count)

  var neighbors = List.filled(block.node_count, Map<Int, Int>())
  for at, link in block.links {
    invariant neighbors.size == block.node_count and neighbors.sum(around => around.size) <= 2 * at
    invariant every around in neighbors {
      around.values().sum() <= 2 * at and every neighbor, links in around {
        0 <= neighbor < neighbors.size and 0 < links <= 2 * at
      }
    }

    neighbors[link.from].increment(link.to)
    neighbors[link.to].increment(link.from)
  }

  Multigraph { neighbors }
}

// Returns a number of bits such that there are at most 2^bits trees. It's the better of two bounds,
// one of which is close for dense graphs, and the other for graphs with few cycles.
pub fn Multigraph.most_bits(self) -> Size {
  var by_parents = 0, by_parallels = 0, pairs = 0
  for node, around in @neighbors {
    invariant 0 <= by_parents <= 64 * node and 0 <= by_parallels <= 64 * pairs
    invariant 0 <= pairs <= @neighbors[..node].sum(earlier => earlier.size)

    spec most_pairs = @neighbors[..node + 1].sum(earlier => earlier.size)
    prove most_pairs <= max_ends
    var degree = 0
    for neighbor, links in around {
      invariant 0 <= by_parallels <= 64 * pairs and pairs + _rest.size() <= most_pairs
      invariant degree >= 0
      invariant degree + _rest.entry_list().sum(entry => entry.value) == around.values().sum()

      degree += links
      if neighbor < node {
        pairs += 1
        by_parallels += bits_to_choose(links)
      }
    }

    // A tree is known by each node's link toward node 0.
    if node > 0 { by_parents += bits_to_choose(degree) }
  }

  // It's also known by the pairs of neighbors that it leaves out, and its link for each other pair.
  left_out = Size.of(pairs - (@neighbors.size - 1)) else panic("a block is connected")
  min(by_parents, left_out * bits_to_choose(pairs) + by_parallels)
}

fn bits_to_choose(options: Int) -> Int {
  claim 0 <= result <= 64

  if options <= 1 { 0 } else { (options - 1).bit_width() }
}

// Returns a number that the count of trees is at least, or none if the count can't fit in an Int.
//
// Take the nodes one by one. Each way to give every node one link to an earlier node is a different
// tree. Always taking the node with the most such links makes their product grow so fast that only
// a graph with few cycles keeps it small, and such a graph is quick to count exactly.
pub fn Multigraph.fewest_trees(self) -> Int? {
  claim never panics
  claim terminates

  var links_to_taken = List.filled(@neighbors.size, 0)
  var is_taken = List.filled(@neighbors.size, false)
  var product = 1, queue = Heap<(Int, Int)>()
  queue.push((1, 0), is_greater)
  while queue.pop(is_greater) is some((options, node)) {
    invariant every entry in queue.items() { 0 <= entry.1 < @neighbors.size }
    decreases (is_taken.count(taken => not taken), queue.size)

    if is_taken[node] { continue }
    is_taken[node] = true
    product = try product.checked_mul(options)
    for neighbor, links in @neighbors[node] {
      if is_taken[neighbor] { continue }
      links_to_taken[neighbor] = try links_to_taken[neighbor].checked_add(links)
      queue.push((links_to_taken[neighbor], neighbor), is_greater)
    }
  }

  product
}

fn is_greater(a: (Int, Int), b: (Int, Int)) -> Bool { a > b }
