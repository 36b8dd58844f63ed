// Plain answers for graphs that are too large for the model. They use other methods than the
// package does, and call none of its algorithms.

import big { Integer, Nat }
import random
import spantrees { Edge, Graph, Role, Rule }

// Returns the cost of a cheapest tree, by Prim's method, with the required edges always preferred.
pub fn least_cost(node_count: Size, edges: [Edge]) -> i128? {
  var is_reached = List.filled_by(node_count, node => node == 0), cost: i128 = 0
  var missing = edges.count(edge => edge.rule == :required)
  for _ in 1..node_count {
    leaving =
      edges.filter(edge => edge.rule != :banned and is_reached[edge.from] != is_reached[edge.to])
    edge = try leaving.min_by(edge => (edge.rule != :required, edge.cost))
    is_reached[edge.from] = true
    is_reached[edge.to] = true
    cost += edge.cost
    if edge.rule == :required { missing -= 1 }
  }

  if missing == 0 { cost } else { none }
}

// Finds each edge's role by seeing whether it costs more to ban the edge, or to require it.
pub fn roles(graph: Graph) -> List<Role>? {
  least = try least_cost(graph.node_count, graph.edges)
  List.filled_by(graph.edges.size, id => {
    if graph.edges[id].rule == :required or least_cost_with(graph, id, :banned) != least {
      :in_all
    } else if graph.edges[id].rule == :banned or least_cost_with(graph, id, :required) != least {
      :in_none
    } else {
      :in_some
    }
  })
}

fn least_cost_with(graph: Graph, id: Int, rule: Rule) -> i128? {
  var edges = copy graph.edges
  edges[id].rule = rule
  least_cost(graph.node_count, edges)
}

// Returns each cost that some tree has, with the number of such trees, from the cheapest upward.
// The costs of the optional edges have to be small, and not negative.
//
// If each edge weighs base^cost, Kirchhoff's determinant is the sum of base^cost over the trees.
// The base is more than any count, so each digit of that sum is the count at one cost.
pub fn counts_by_cost(graph: Graph) -> List<(i128, Nat)> {
  // The ends of each required edge become one node.
  var merged = List.filled_by(graph.node_count, node => node), required_cost: i128 = 0
  for edge in graph.edges.filter(edge => edge.rule == :required) {
    (kept, lost) = (merged[edge.from], merged[edge.to])
    if kept == lost { return [] }
    merged = merged.map(node => if node == lost { kept } else { node })
    required_cost += edge.cost
  }

  nodes = Set.of(merged).keys()
  rows = merged.map(node => nodes.find(node) else panic("it's listed"))
  digit_bits = graph.edges.size + 1
  var laplacian = List.filled(nodes.size, List.filled(nodes.size, Integer.from_int(0)))
  for edge in graph.edges.filter(edge => edge.rule == :optional) {
    weight = Nat.from_u64(1).shl(edge.cost * digit_bits).to_integer()
    for (a, b) in [(rows[edge.from], rows[edge.to]), (rows[edge.to], rows[edge.from])] {
      laplacian[a][a] = laplacian[a][a].add(weight)
      laplacian[a][b] = laplacian[a][b].sub(weight)
    }
  }

  sum = last_minor(laplacian)
  var counts = List<(i128, Nat)>()
  for cost in 0..sum.bit_length().ceil_div(digit_bits) {
    count = sum.shr(cost * digit_bits).low_bits(digit_bits)
    if not count.is_zero() { counts.push((required_cost + cost, count)) }
  }

  counts
}

// The determinant of a Laplacian without its last row and column, by Bareiss's method.
pub fn last_minor(take rows: List<List<Integer>>) -> Nat {
  var minor = Integer.from_int(1)
  for k in 0..rows.size - 1 {
    if rows[k][k].magnitude.is_zero() { return Nat.zero() }  // The graph isn't connected.
    for i in k + 1..rows.size {
      for j in k + 1..rows.size {
        cross = rows[i][j].mul(rows[k][k]).sub(rows[i][k].mul(rows[k][j]))
        rows[i][j] = (cross.div_rem_floor(minor) else panic("a minor is positive")).quotient
      }
    }

    minor = rows[k][k]
  }

  minor.magnitude
}

// Returns a graph whose edges are shuffled, and cost less than `spread`. It has loops, parallel
// edges and a few rules, and always has trees. Each edge spans at most `reach` nodes, so a
// short reach makes a long, thin graph with many blocks.
pub fn random_graph(edit rng: random.Rng, node_count: Size, spread: Int) -> Graph {
  reach = [2, 5, node_count][rng.below(3)]
  var edges = List<Edge>()
  for from in 1..node_count {
    rule: Rule = if rng.below(10) == 0 { :required } else { :optional }
    edges.push(Edge { from, to: max(from - 1 - rng.below(reach), 0), cost: 0, rule })
  }

  for _ in 0..rng.below(2 * node_count) {
    rule: Rule = if rng.below(10) == 0 { :banned } else { :optional }
    from = rng.below(node_count)
    edges.push(Edge { from, to: min(from + rng.below(reach + 1), node_count - 1), cost: 0, rule })
  }

  var names = List.filled_by(node_count, node => node)
  rng.shuffle(edit names)
  rng.shuffle(edit edges)
  for edit edge in edges {
    edge = Edge { ..edge, from: names[edge.from], to: names[edge.to], cost: rng.below(spread) }
  }

  Graph.new(node_count, edges) catch _ { panic("the edges end at the graph's nodes") }
}
