// Counts of single blocks that are built from their answers. Random graphs almost never reach the
// cases here: a count at the edge of an Int or of a bound, or a modulus that has to be passed over.

import big { Nat }
import spantrees { Graph }
import ./shapes

// The first modulus that a count tries.
const prime: u64 = (1 << 61) - 1

fn nat(number: Int) -> Nat { Nat.from_u64(u64(number)) }

// Every edge costs the same, so all four counts have this answer.
fn expect_count(graph: Graph, expected: Nat) {
  expect graph.big_count() == expected and graph.big_cheapest_count() == expected
  expect (some(graph.count()) catch _ { none }) == expected.to_integer().to_int()
  expect (some(graph.cheapest_count()) catch _ { none }) == expected.to_integer().to_int()
}

// A network that has node 0 at one end, and its last node at the other.
data Network { last: Size, ends: List<(Int, Int)> }

// Returns a network with this many trees, and this many *cuts*, which are forests of two trees that
// each have one of its ends. The two numbers must have no common factor.
//
// One edge has one of each. Another edge between the ends adds the cuts to the trees, and one that
// extends an end adds the trees to the cuts. So Euclid's algorithm gives the steps.
fn network_with(trees: u64, cuts: u64) -> Network {
  if trees == cuts { return Network { last: 1, ends: [(0, 1)] } }
  if trees > cuts {
    Network { last, ends } = network_with(trees - cuts, cuts)
    Network { last, ends: ends + [(0, last)] }
  } else {
    Network { last, ends } = network_with(trees, cuts - trees)
    Network { last: last + 1, ends: ends + [(last, last + 1)] }
  }
}

// Returns a smaller number with no factor in common. The golden ratio keeps Euclid's steps few.
fn partner_of(number: u64) -> u64 {
  var partner = u64(i128(number) * 618_033_988_749_894_848 / 1_000_000_000_000_000_000)
  while number.gcd(partner) > 1 { partner += 1 }
  partner
}

test "a block's count is exact around a modulus and around the largest Int" {
  count = each(prime, 2 * prime, 4 * prime, 8 * prime, 1 << 63) + each(0, 1, 2) - 1
  network = network_with(count, partner_of(count))
  expect_count(shapes.graph_of(network.last + 1, network.ends), Nat.from_u64(count))
}

// The network's inner nodes are removed first, and their pivots multiply to its number of cuts. Its
// ends are two nodes of a complete graph of four, which has 16 trees and 8 cuts.
test "a count is exact when a modulus divides a pivot but not the count" {
  cuts = each(prime, 3 * prime)
  trees = partner_of(cuts)
  Network { last, ends } = network_with(trees, cuts)
  corners = [0, last, last + 1, last + 2]
  frame = shapes.complete(4).edges.map(edge => (corners[edge.from], corners[edge.to]))
  expected = Nat.from_u64(trees).mul(nat(8)).add(Nat.from_u64(cuts).mul(nat(16)))
  expect_count(shapes.graph_of(last + 3, ends + frame), expected)
}

fn ring_with(node_count: Size, extra: [(Int, Int)]) -> Graph {
  ring = List.filled_by(node_count, node => (node, (node + 1) % node_count))
  shapes.graph_of(node_count, ring + extra)
}

// A tree leaves out one whole step, and takes either edge of each other step that's doubled.
test "a count that's within a bit of its upper bound gets enough moduli" {
  doubled = each(1..128)
  graph = ring_with(128, List.filled_by(doubled, node => (node, node + 1)))
  expect_count(graph, nat(2 * (128 - doubled) + doubled).shl(doubled - 1))
}

// A tree breaks the ring at a plain edge, or at a triangle in one of two ways, and takes any two
// edges of each other triangle.
test "a count that fits isn't taken for an overflow, however far off its upper bound is" {
  triangles = each(1..40)
  graph = ring_with(1000, List.filled_by(triangles, at => (2 * at, 2 * at + 2)))
  breaks = 3 * (1000 - 2 * triangles) + 2 * triangles
  expect_count(graph, nat(3).pow(triangles - 1).mul(nat(breaks)))
}
