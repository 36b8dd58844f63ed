// A block as each node's neighbors, and bounds on its number of spanning trees that are much
// quicker to find than the number itself.

import ./blocks { Block }

// For each node, the number of links to each of its neighbors. The graph is connected.
pub data Multigraph { neighbors: List<Map<Int, Int>> }

pub fn Multigraph.of(block: Block) -> Multigraph {
  var neighbors = List.filled(block.node_count, Map<Int, Int>())
  for link in block.links {
    neighbors[link.from].increment(link.to)
    neighbors[link.to].increment(link.from)
  }

  Multigraph { neighbors }
}

// Returns a number of bits such that there are at most 2^bits trees. It's the better of two bounds,
// one of which is close for dense graphs, and the other for graphs with few cycles.
pub fn Multigraph.most_bits(self) -> Int {
  var by_parents = 0, by_parallels = 0, pairs = 0
  for node, around in @neighbors {
    var degree = 0
    for neighbor, links in around {
      degree += links
      if neighbor < node {
        pairs += 1
        by_parallels += bits_to_choose(links)
      }
    }

    // A tree is known by each node's link toward node 0.
    if node > 0 { by_parents += bits_to_choose(degree) }
  }

  // It's also known by the pairs of neighbors that it leaves out, and its link for each other pair.
  left_out = pairs - (@neighbors.size - 1)
  min(by_parents, left_out * bits_to_choose(pairs) + by_parallels)
}

fn bits_to_choose(options: Int) -> Int { (options - 1).bit_width() }

// Returns a number that the count of trees is at least, or none if the count can't fit in an Int.
//
// Take the nodes one by one. Each way to give every node one link to an earlier node is a different
// tree. Always taking the node with the most such links makes their product grow so fast that only
// a graph with few cycles keeps it small, and such a graph is quick to count exactly.
pub fn Multigraph.fewest_trees(self) -> Int? {
  var links_to_taken = List.filled(@neighbors.size, 0)
  var is_taken = List.filled(@neighbors.size, false)
  var product = 1, queue = Heap<(Int, Int)>()
  queue.push((1, 0), is_greater)
  while queue.pop(is_greater) is some((options, node)) {
    if is_taken[node] { continue }
    is_taken[node] = true
    product = try product.checked_mul(options)
    for neighbor, links in @neighbors[node] {
      if is_taken[neighbor] { continue }
      links_to_taken[neighbor] += links
      queue.push((links_to_taken[neighbor], neighbor), is_greater)
    }
  }

  product
}

fn is_greater(a: (Int, Int), b: (Int, Int)) -> Bool { a > b }
