// Runs each call on large graphs of awkward shapes, checks the answers, and prints how long it
// took.

import big { Nat }
import random
import spantrees { Edge, Graph }

data WrongAnswer { job: Text }

fn run<E>(job: Str, is_right: fn() -> Bool fails E) fails E | WrongAnswer {
  start = Clock.monotonic()
  if not is_right() { fail WrongAnswer { job } }
  Console.print("{(Clock.monotonic() - start).ms()} ms: {job}")
}

// Gives each edge a random cost that's below `spread`, so that with a spread of 1 they all tie.
fn graph_of(node_count: Size, ends: [(Int, Int)], spread: Int) -> Graph {
  var rng = random.new(1), edges = List<Edge>()
  for (from, to) in ends { edges.push(Edge { from, to, cost: rng.below(spread) }) }
  Graph.new(node_count, edges)
}

fn complete(node_count: Size, spread: Int) -> Graph {
  var ends = List<(Int, Int)>()
  for to in 0..node_count {
    for from in 0..to { ends.push((from, to)) }
  }

  graph_of(node_count, ends, spread)
}

fn grid(side: Size, spread: Int) -> Graph {
  var ends = List<(Int, Int)>()
  for node in 0..side * side {
    if node % side > 0 { ends.push((node - 1, node)) }
    if node >= side { ends.push((node - side, node)) }
  }

  graph_of(side * side, ends, spread)
}

fn ring(node_count: Size) -> Graph {
  graph_of(node_count, List.filled_by(node_count, node => (node, (node + 1) % node_count)), 1)
}

// Triangles that all share node 0.
fn windmill(blades: Size) -> Graph {
  var ends = List<(Int, Int)>()
  for tip in 1..2 * blades by 2 { ends.extend([(0, tip), (tip, tip + 1), (tip + 1, 0)]) }
  graph_of(2 * blades + 1, ends, 1)
}

// Draws up to `limit` trees, and returns how many it drew, or none if they were out of order.
fn draw(graph: Graph, limit: Int) -> Int? {
  var drawn = 0, last_cost = i128.min_value()
  for tree in graph.trees() {
    if tree.cost < last_cost or tree.edges.size != graph.node_count - 1 { return none }
    last_cost = tree.cost
    drawn += 1
    if drawn == limit { break }
  }

  drawn
}

fn overflows(graph: Graph) -> Bool {
  _ = graph.count() catch _ { return true }
  false
}

fn roles_fit_a_cheapest_tree(graph: Graph) -> Bool {
  roles = graph.edge_roles() else return false
  tree = graph.cheapest_tree() else return false
  tree.edges.all(id => roles[id] != :in_none)
    and tree.edges.count(id => roles[id] == :in_all) == roles.count(role => role == :in_all)
}

fn main() {
  dense = complete(1000, 1_000_000_000)
  sparse = grid(1000, 3)
  long = ring(1_000_000)

  run("list all trees of a complete graph of 8", () => draw(complete(8, 50), 1 << 40) == 262_144)
  run("list 100,000 of a complete graph of 50", () => draw(complete(50, 1000), 100_000) == 100_000)
  run("list 1,000 of a complete graph of 1,000", () => draw(dense, 1000) == 1000)
  run("list 1,000 of the same, all tied", () => draw(complete(1000, 1), 1000) == 1000)
  run("list 10 of a grid of a million", () => draw(sparse, 10) == 10)
  run("list 10 of a ring of a million", () => draw(long, 10) == 10)

  run("roles in a grid of a million", () => roles_fit_a_cheapest_tree(sparse))
  run("roles in a ring of a million", () => long.edge_roles() == List.filled(1_000_000, :in_some))

  run("count a ring of a million", () => long.count() == 1_000_000)
  run("overflow in a grid of a million", () => overflows(sparse))
  run("overflow in a complete graph of 1,000", () => overflows(dense))
  run("count ties in a complete graph of 1,000", () => dense.cheapest_count() == 1)
  run("big count of a complete graph of 300", () => {
    complete(300, 1).big_count() == Nat.from_u64(300).pow(298)
  })

  run("big count of 300,000 triangles", () => {
    windmill(300_000).big_count() == Nat.from_u64(3).pow(300_000)
  })

  // By the product of the Laplacian's eigenvalues, the count is about 2^5902.45.
  run("big count of a grid of 60 by 60", () => grid(60, 1).big_count().bit_length() == 5903)
}
