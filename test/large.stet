// Runs each call on large graphs of awkward shapes, checks the answers, and prints how long it
// took.

import big { Nat }
import graph { UnionFind }
import random
import spantrees { Edge, Graph, Role, Tree }

data WrongAnswer { job: Text }

fn run<E>(job: Str, is_right: fn() -> Bool fails E) fails E | WrongAnswer {
  start = Clock.monotonic()
  if not is_right() { fail WrongAnswer { job } }
  Console.print("{(Clock.monotonic() - start).ms()} ms: {job}")
}

// Gives each edge a random cost that's below `spread`, so that with a spread of 1 they all tie.
fn graph_of(node_count: Size, ends: [(Int, Int)], spread: Int) -> Graph {
  var rng = random.new(1), edges = List<Edge>()
  for (from, to) in ends { edges.push(Edge { from, to, cost: rng.below(spread) }) }
  Graph.new(node_count, edges)
}

fn complete(node_count: Size, spread: Int) -> Graph {
  var ends = List<(Int, Int)>()
  for to in 0..node_count {
    for from in 0..to { ends.push((from, to)) }
  }

  graph_of(node_count, ends, spread)
}

fn grid(side: Size, spread: Int) -> Graph {
  var ends = List<(Int, Int)>()
  for node in 0..side * side {
    if node % side > 0 { ends.push((node - 1, node)) }
    if node >= side { ends.push((node - side, node)) }
  }

  graph_of(side * side, ends, spread)
}

fn ring(node_count: Size) -> Graph {
  graph_of(node_count, List.filled_by(node_count, node => (node, (node + 1) % node_count)), 1)
}

// Triangles that all share node 0.
fn windmill(blades: Size, spread: Int) -> Graph {
  var ends = List<(Int, Int)>()
  for tip in 1..2 * blades by 2 { ends.extend([(0, tip), (tip, tip + 1), (tip + 1, 0)]) }
  graph_of(2 * blades + 1, ends, spread)
}

fn bipartite(left: Size, right: Size, spread: Int) -> Graph {
  ends = List.filled_by(left * right, at => (at % left, left + at / left))
  graph_of(left + right, ends, spread)
}

// Groups of nodes, with edges that cost 1 between all in a group, and 2 between all the others.
fn clusters(count: Size, size: Size) -> Graph {
  var edges = copy complete(count * size, 1).edges
  for edit edge in edges {
    edge.cost = if edge.from / size == edge.to / size { 1 } else { 2 }
  }

  Graph.new(count * size, edges)
}

// Draws up to `limit` trees, and returns how many it drew, or none if they were out of order.
fn draw(graph: Graph, limit: Int) -> Int? {
  var drawn = 0, last_cost = i128.min_value()
  for tree in graph.trees() {
    if tree.cost < last_cost or tree.edges.size != graph.node_count - 1 { return none }
    last_cost = tree.cost
    drawn += 1
    if drawn == limit { break }
  }

  drawn
}

// Returns the costs of up to `limit` trees, or none if one is repeated or isn't a spanning tree.
fn checked_costs(graph: Graph, limit: Int) -> List<i128>? {
  var drawn = Set<List<Int>>(), costs = List<i128>()
  for tree in graph.trees() {
    if not is_spanning_tree(graph, tree) or drawn.has(tree.edges) { return none }
    drawn.add(tree.edges)
    costs.push(tree.cost)
    if costs.size == limit { break }
  }

  costs
}

fn is_spanning_tree(graph: Graph, tree: Tree) -> Bool {
  var groups = UnionFind.new(), cost: i128 = 0
  for id in tree.edges {
    if not groups.union(graph.edges[id].from, graph.edges[id].to) { return false }
    cost += graph.edges[id].cost
  }

  tree.edges.size == graph.node_count - 1 and tree.edges.is_sorted() and tree.cost == cost
}

// If as many different trees are listed as the graph has, then none was skipped.
fn lists_all(graph: Graph, count: Int) -> Bool {
  checked_costs(graph, count + 1) is some(costs) and costs.size == count and costs.is_sorted()
}

// A windmill's tree leaves out one edge of each blade, so its least costs are found blade by blade.
fn least_windmill_costs(graph: Graph, limit: Int) -> List<i128> {
  var costs: List<i128> = [0]
  for blade in graph.edges.chunks(3) {
    whole = blade.sum(edge => edge.cost)
    costs = blade.flat_map(left_out => costs.map(cost => cost + whole - left_out.cost)).sorted()
    costs.truncate(limit)
  }

  costs
}

fn lists_least_of_windmill(graph: Graph, limit: Int) -> Bool {
  checked_costs(graph, limit) == least_windmill_costs(graph, limit)
}

// An edge of a blade is left out of a cheapest tree only if it's one of that blade's dearest.
fn windmill_roles(graph: Graph) -> List<Role> {
  graph.edges.chunks(3).list().flat_map(blade => blade.map(edge => {
    if blade.any(other => other.cost > edge.cost) { return Role.in_all }
    if blade.count(other => other.cost == edge.cost) > 1 { :in_some } else { :in_none }
  }))
}

fn edges_by_node(graph: Graph) -> List<List<Int>> {
  var ids = List.filled(graph.node_count, List<Int>())
  for id, edge in graph.edges {
    ids[edge.from].push(id)
    ids[edge.to].push(id)
  }

  ids
}

// Draws `before` trees, limits each node's edges, and checks the next `after` trees.
fn keeps_degrees(graph: Graph, most: Int, before: Int, after: Int) -> Bool {
  var trees = graph.trees(), last_cost = i128.min_value(), drawn = Set<List<Int>>()
  for _ in 0..before { last_cost = trees.next()?.cost else return false }
  for ids in edges_by_node(graph) { trees.add_limit(ids, most) }
  for _ in 0..after {
    tree = trees.next() else return false
    if not is_spanning_tree(graph, tree) or tree.cost < last_cost { return false }
    if greatest_degree(graph, tree) > most or not drawn.add(tree.edges) { return false }
    last_cost = tree.cost
  }

  true
}

fn greatest_degree(graph: Graph, tree: Tree) -> Int {
  var degrees = List.filled(graph.node_count, 0)
  for id in tree.edges {
    degrees[graph.edges[id].from] += 1
    degrees[graph.edges[id].to] += 1
  }

  degrees.max() else 0
}

// Each edge of a grid comes in two cables, and there's only enough of the cheap one for half.
fn splits_two_cables(side: Size, count: Int) -> Bool {
  edges = grid(side, 1).edges.flat_map(edge => [Edge { ..edge, cost: 1 }, Edge { ..edge, cost: 2 }])
  most = side * side / 2
  var trees = Graph.new(side * side, edges).trees()
  trees.add_limit(List.filled_by(edges.size / 2, at => 2 * at), most)
  for _ in 0..count {
    if trees.next()?.cost != most + 2 * (side * side - 1 - most) { return false }
  }

  true
}

// Draws `before` trees, and then allows one edge fewer than a tree has.
fn ends_at_once(graph: Graph, before: Int) -> Bool {
  var trees = graph.trees()
  for _ in 0..before { _ = trees.next() }
  trees.add_limit(List.filled_by(graph.edges.size, id => id), graph.node_count - 2)
  trees.next_within(1) == :none_left
}

fn pauses(graph: Graph, most: Int, steps: Int) -> Bool {
  var trees = graph.trees()
  for ids in edges_by_node(graph) { trees.add_limit(ids, most) }
  trees.next_within(steps) is :not_yet(floor) and floor >= (graph.cheapest_tree()?.cost else 0)
}

// Looks twice before each draw.
fn draws_what_is_shown(graph: Graph, count: Int) -> Bool {
  var trees = graph.trees()
  for _ in 0..count {
    :tree(tree) = trees.peek_within(1) else return false
    if trees.peek_within(1) != :tree(tree) or trees.next() != tree { return false }
  }

  true
}

// Each limit is checked against the shown tree, and would be broken by one more of its edges.
fn shown_outlasts_limits(graph: Graph) -> Bool {
  var trees = graph.trees()
  :tree(tree) = trees.peek_within(1) else return false
  in_tree = Set.of(tree.edges)
  for ids in edges_by_node(graph) { trees.add_limit(ids, ids.count(id => in_tree.has(id))) }
  trees.next_within(1) == :tree(tree)
}

fn overflows(graph: Graph) -> Bool {
  _ = graph.count() catch _ { return true }
  false
}

fn roles_fit_a_cheapest_tree(graph: Graph) -> Bool {
  roles = graph.edge_roles() else return false
  tree = graph.cheapest_tree() else return false
  tree.edges.all(id => roles[id] != :in_none)
    and tree.edges.count(id => roles[id] == :in_all) == roles.count(role => role == :in_all)
}

fn main() {
  dense = complete(1000, 1_000_000_000)
  sparse = grid(1000, 3)
  long = ring(1_000_000)

  run("list all trees of a complete graph of 8", () => draw(complete(8, 50), 1 << 40) == 262_144)
  run("list 100,000 of a complete graph of 50", () => draw(complete(50, 1000), 100_000) == 100_000)
  run("list 1,000 of a complete graph of 1,000", () => draw(dense, 1000) == 1000)
  run("list 1,000 of the same, all tied", () => draw(complete(1000, 1), 1000) == 1000)
  run("list 10 of a grid of a million", () => draw(sparse, 10) == 10)
  run("list 10 of a ring of a million", () => draw(long, 10) == 10)

  // These check every tree, which takes longer than drawing it.
  run("check all trees of a complete graph of 8", () => lists_all(complete(8, 50), 262_144))
  run("check all trees that join 5 nodes to 5", () => lists_all(bipartite(5, 5, 9), 390_625))
  run("check 20,000 of 100 triangles", () => lists_least_of_windmill(windmill(100, 1000), 20_000))
  run("check 50 of 20,000 triangles", () => lists_least_of_windmill(windmill(20_000, 1 << 40), 50))
  run("check 10 of a grid of a million", () => checked_costs(sparse, 10)?.size == 10)

  run("limit a complete graph of 1,000 to 4 a node", () => keeps_degrees(dense, 4, 0, 1))
  run("limit a grid of 100 by 100 to 3 a node", () => keeps_degrees(grid(100, 1 << 30), 3, 0, 1))
  run("limit a complete graph of 50 to a path", () => keeps_degrees(complete(50, 1000), 2, 0, 1))
  run("limit the same to 3 a node, after 20,000 trees, and list 2,000", () => {
    keeps_degrees(complete(50, 1000), 3, 20_000, 2000)
  })

  run("list 20 with one limit, in a grid of 200 with two cables", () => splits_two_cables(200, 20))
  run("list 1 of the same in a grid of a million", () => splits_two_cables(1000, 1))
  run(
    "end a complete graph of 50 after 200,000 trees",
    () => ends_at_once(complete(50, 1000), 200_000),
  )
  run("end a grid of a million by one limit", () => ends_at_once(sparse, 1))

  run("take 20,000 steps toward a path that joins 20 nodes to 22", () => {
    pauses(bipartite(20, 22, 1), 2, 20_000)
  })

  run("take 3 steps in a grid of a million, with a limit at each node", () => pauses(sparse, 3, 3))

  run(
    "look at 100,000 of a complete graph of 50",
    () => draws_what_is_shown(complete(50, 1000), 100_000),
  )
  run("look in a grid of a million, and then limit each node", () => shown_outlasts_limits(sparse))

  run("roles in 300,000 triangles", () => {
    graph = windmill(300_000, 3)
    graph.edge_roles() == windmill_roles(graph)
  })

  run("roles in a grid of a million", () => roles_fit_a_cheapest_tree(sparse))
  run("roles in a ring of a million", () => long.edge_roles() == List.filled(1_000_000, :in_some))

  run("count a ring of a million", () => long.count() == 1_000_000)
  run("overflow in a grid of a million", () => overflows(sparse))
  run("overflow in a complete graph of 1,000", () => overflows(dense))
  run("count ties in a complete graph of 1,000", () => dense.cheapest_count() == 1)

  // Cayley's formula counts each group's trees, and the trees of groups, whose 29 links each have
  // 20 * 20 edges to choose from.
  run("big count of ties in 30 groups of 20", () => {
    within = Nat.from_u64(20).pow(18 * 30)
    between = Nat.from_u64(30).pow(28).mul(Nat.from_u64(20 * 20).pow(29))
    clusters(30, 20).big_cheapest_count() == within.mul(between)
  })

  run("big count of a complete graph of 300", () => {
    complete(300, 1).big_count() == Nat.from_u64(300).pow(298)
  })

  run("big count of 300,000 triangles", () => {
    windmill(300_000, 1).big_count() == Nat.from_u64(3).pow(300_000)
  })

  // By the product of the Laplacian's eigenvalues, the count is about 2^5902.45.
  run("big count of a grid of 60 by 60", () => grid(60, 1).big_count().bit_length() == 5903)
}
