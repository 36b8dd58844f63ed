# spantrees
Lists a graph's spanning trees from the cheapest upward, counts them exactly, and says which edges are in all, some or none of the cheapest. Use it when the cheapest way to connect everything may fail a test that's hard to express as a cost: draw trees until one suits.

Add it to a Stet program with `stet add PATH/TO/THIS/FOLDER local/spantrees`.

```stet
import local/spantrees { Edge, Graph }

fn main() {
  graph = Graph.new(4, [
    Edge { from: 0, to: 1, cost: 5, rule: :required },  // This is edge 0.
    Edge { from: 1, to: 2, cost: 2 },
    Edge { from: 0, to: 2, cost: 2 },
    Edge { from: 2, to: 3, cost: 1, rule: :banned },
    Edge { from: 2, to: 3, cost: 3 },
    Edge { from: 0, to: 3, cost: 4 },
  ])

  Console.print("{graph.count()} trees, and {graph.cheapest_count()} tie for cheapest")
  for tree in graph.trees() {
    Console.print("{tree.cost}: {tree.edges}")
    if not tree.edges.has(4) { break }  // Your own test goes here.
  }
}
```
```text
5 trees, and 2 tie for cheapest
10: [0, 1, 4]
10: [0, 2, 4]
11: [0, 1, 5]
```
demo/main.stet is a longer example, which plans cables between islands.

## The calls
Nodes are numbered from 0. An edge has no direction, and is known by its position in your list, so parallel edges are different choices. A cost is any Int, so scale fractions up to whole numbers. A tree's cost is an i128, which no sum overflows.

| Call | What it gives |
|-|-|
| `Graph.new(node_count, edges)` | A graph. It fails with `UnknownNode` if an edge ends outside it. |
| `graph.trees()` | An iterator over the trees, cheapest first, for `for`, `next()` or `first_where(test)`. Each has its `cost`, and its `edges` in ascending order. |
| `graph.cheapest_tree()` | The first of those, or none. |
| `graph.count()` | How many trees the listing has. It fails with `TooManyTrees` if that overflows an Int. |
| `graph.cheapest_count()` | How many tie for cheapest. It fails in the same way. |
| `graph.big_count()`, `graph.big_cheapest_count()` | The same counts as a `big.Nat`, which never overflows. |
| `graph.edge_roles()` | For each edge, whether it's `:in_all`, `:in_some` or `:in_none` of the cheapest trees. It's none if there are no trees. |

Every call keeps to the required and banned edges. If that can't be done, or the graph isn't connected, the listing is empty and the counts are 0.

## Speed
Drawing a tree takes time that's close to linear in the graph's size, at worst, and the listing grows by a small, fixed amount of memory for each. The big counts need a determinant, which is slow for a large graph with many cycles. `count` and `cheapest_count` see that such a count overflows without working it out. These times are from test/large.stet, on one core:

| Job | Time |
|-|-|
| Draw 100,000 trees of a complete graph of 50 nodes | 0.4 s |
| Draw 1,000 trees of a complete graph of 1,000 nodes | 0.1 s |
| Draw 10 trees of a grid of a million nodes | 1 s |
| Find the edges' roles in that grid, or that its count overflows | under 1 s |
| Big count of a complete graph of 300 nodes, or of a grid of 60 by 60 | 0.4 s |

A graph that has enough edges to connect more than 2^32 nodes isn't supported, and causes a panic.

## What's proved, checked and tested
**Proved,** for calls that return:
- `Graph.new` accepts exactly the edges that end at the graph's nodes.
- Each tree that's returned has every required edge and no banned one, and its cost is the sum of its edges' costs.
- A listing never returns the same list of edges twice.

**Checked at run time,** for each tree that a listing returns, so that a bug would panic and not give a wrong tree:
- The tree connects all the nodes with no cycle.
- It's no cheaper than the one before.
- The swap that made it was allowed in its part of the search. The listing's proofs above rely on this check.

**Only tested:** that those checks never fail, that a tree's edges are in ascending order, that `cheapest_tree` and the start of a listing give a cheapest spanning tree, that a listing leaves none out, and that the counts, overflows and edge roles are right. They're compared with a model that tries every set of edges in small graphs. Larger counts are compared with known formulas and a plain determinant. Of the counting, only modular addition and multiplication are proved.

## How it works
| File | Its job |
|-|-|
| spantrees.stet | The public calls |
| kruskal.stet | Finds the first tree |
| listing.stet, parts.stet, swaps.stet | Split the remaining trees around each one that's drawn, and find each part's best edge swap |
| choices.stet, blocks.stet | Break a tree into independent choices, which give the edges' roles and the counts' factors |
| counting.stet, multigraph.stet, kirchhoff.stet, modular.stet | Bound and count each choice's trees, by a sparse determinant modulo several primes |
