// Counts a connected graph's spanning trees by Kirchhoff's theorem: the count is the determinant of
// its Laplacian matrix, less one node's row and column.
//
// The determinant is the product of the pivots in Gaussian elimination. On a Laplacian, a step of
// that is the star-mesh transform. It removes a node, whose pivot is the total weight of its links,
// and adds a * b / pivot to the weight between each two neighbors whose links weighed a and b. The
// order of the steps is planned once, to keep the graph sparse, and then run for each modulus.

import big { Nat }
import ./modular { Factor, Modulus }
import ./multigraph { Multigraph }

// A node as it is when it's removed. Nodes are numbered here by the order of their removal.
type Star {
  // The neighbors that it has by then, in ascending order.
  neighbors: List<Int>,
  // How many of the graph's own links go to each of those.
  links: List<u64>,
  // The earlier stars that had this node as a neighbor, and so add to its weights.
  sources: List<Source> = [],
}

type Source { star: Int, position: Int }

// Each index in a star is in range, and its sources come before it.
spec fn are_planned(stars: [Star]) -> Bool {
  every at, star in stars {
    star.links.size == star.neighbors.size
      and (every neighbor in star.neighbors { 0 <= neighbor <= stars.size })
      and every source in star.sources {
        0 <= source.star < at and 0 <= source.position < stars[source.star].neighbors.size
      }
  }
}

pub fn count_trees(graph: Multigraph) -> Nat {
  stars = plan(graph)
  modular.rebuild(graph.most_bits(), modulus => determinant(stars, modulus))
}

// Returns a star for every node but the last.
fn plan(graph: Multigraph) -> List<Star> {
  claim are_planned(result)

  removals = removal_order(graph)
  var turns = List.filled(graph.neighbors.size, 0)
  for turn, removal in removals {
    invariant turns.size == graph.neighbors.size
      and turns.all(each_turn => 0 <= each_turn < removals.size)

    turns[removal.node] = turn
  }

  var stars = List<Star>()
  for at, removal in removals[..removals.size - 1] {
    invariant stars.size == at and every star in stars {
      star.links.size == star.neighbors.size
        and star.sources.is_empty()
        and every neighbor in star.neighbors { 0 <= neighbor < removals.size }
    }

    neighbors = removal.neighbors.map(node => turns[node]).sorted()
    own = graph.neighbors[removal.node]
    links = neighbors.map(turn => u64(own.get(removals[turn].node) else 0))
    stars.push(Star { neighbors, links })
  }

  for star in 0..stars.size {
    invariant are_planned(stars)

    spec neighbors = stars[star].neighbors
    for position, neighbor in copy stars[star].neighbors {
      invariant are_planned(stars) and stars.size == removals.size - 1
      invariant stars[star].neighbors == neighbors

      if neighbor <= star { panic("a node's neighbors are removed after it") }
      if neighbor < stars.size { stars[neighbor].sources.push(Source { star, position }) }
    }
  }

  stars
}

type Removal { node: Int, neighbors: List<Int> }

spec fn names_nodes(removals: [Removal], node_count: Int) -> Bool {
  every removal in removals {
    0 <= removal.node < node_count and every node in removal.neighbors { 0 <= node < node_count }
  }
}

spec fn are_nodes(around: [Set<Int>], queue: [(Size, Int)]) -> Bool {
  (every entry in queue { 0 <= entry.1 < around.size }) and every neighbors in around {
    every node in neighbors { 0 <= node < around.size }
  }
}

// Always removes a node with the fewest neighbors, since they all become neighbors of each other.
fn removal_order(graph: Multigraph) -> List<Removal> {
  claim not result.is_empty() and names_nodes(result, graph.neighbors.size)

  var around = graph.neighbors.map(links => Set.of(links.keys()))
  var queue = Heap.of(List.filled_by(around.size, node => (around[node].size, node)), is_less)
  var removals = List<Removal>()
  while queue.pop(is_less) is some((degree, node)) {
    invariant are_nodes(around, queue.items()) and names_nodes(removals, around.size)
    invariant if removals.is_empty() {
      queue.size > 0 and every entry in queue.items() { entry.0 == around[entry.1].size }
    }

    decreases (around.size - removals.size, queue.size)

    if degree != around[node].size { continue }  // This entry is out of date.
    neighbors = replace(edit around[node], Set()).keys()
    if removals.size + degree + 1 >= around.size {
      // All the nodes that are left are neighbors, so any order will do.
      rest = neighbors + [node]
      for at, each_node in rest {
        removals.push(Removal { node: each_node, neighbors: rest[at + 1..] })
      }

      break
    }

    for neighbor in neighbors {
      invariant around.size == graph.neighbors.size and are_nodes(around, queue.items())

      _ = around[neighbor].swap_remove(node)
      for other in neighbors {
        if other != neighbor { around[neighbor].add(other) }
      }

      queue.push((around[neighbor].size, neighbor), is_less)
    }

    removals.push(Removal { node, neighbors })
  }

  removals
}

fn is_less(a: (Size, Int), b: (Size, Int)) -> Bool { a < b }

// Returns the determinant's remainder, or none if a pivot can't be divided by. Each true pivot is a
// ratio of two positive minors, so that only happens for the few primes that divide one.
fn determinant(stars: [Star], modulus: Modulus) -> u64? {
  proved require are_planned(stars)
  claim never panics

  var weights = List<List<u64>>(), inverse_pivots = List<u64>(), product: u64 = 1
  var row = List.filled(stars.size + 1, u64(0))
  for star in stars {
    invariant are_reduced(inverse_pivots, modulus) and every at, earlier in weights {
      earlier.size == stars[at].neighbors.size and are_reduced(earlier, modulus)
    }

    for at, neighbor in star.neighbors { row[neighbor] = star.links[at] % modulus }

    for Source { star: source, position } in star.sources {
      share = modular.multiply(weights[source][position], inverse_pivots[source], modulus)
      later = stars[source].neighbors[position + 1..]
      add_scaled(edit row, later, weights[source][position + 1..], share, modulus)
    }

    var pivot: u64 = 0
    for neighbor in star.neighbors { pivot = modular.add(pivot, row[neighbor], modulus) }
    weights.push(star.neighbors.map(neighbor => row[neighbor]))
    inverse_pivots.push(try modular.inverse(pivot, modulus))
    product = modular.multiply(product, pivot, modulus)
  }

  product
}

// Adds each weight, times the share, to its node's entry in the row. Most of the time is spent
// here.
fn add_scaled(edit row: [u64], nodes: [Int], weights: [u64], share: u64, modulus: Modulus) {
  require nodes.size == weights.size
  proved require share < modulus and are_reduced(row, modulus)
  proved require every node in nodes { 0 <= node < row.size }
  claim are_reduced(row, modulus)

  factor = Factor.new(share, modulus)
  for at, node in nodes {
    invariant are_reduced(row, modulus)

    row[node] = modular.add(row[node], factor.times(weights[at]), modulus)
  }
}

spec fn are_reduced(numbers: [u64], modulus: Modulus) -> Bool {
  every number in numbers { number < modulus }
}
