# spantrees
This Stet package lists a graph's spanning trees from the cheapest upward. Use it when the cheapest way to connect everything may fail a test that's hard to express as a cost, so that you want to draw trees until one suits. It also counts the trees exactly, and says which edges are in all, some or none of the cheapest.

## Drawing trees
Add the package to your program with `stet add PATH/TO/THIS/FOLDER local/spantrees`, which takes about a minute the first time. Put this in your main file, and run it with `stet run`:

```stet
import local/spantrees { Edge, Graph }

fn main() {
  graph = Graph.new(4, [
    Edge { from: 0, to: 1, cost: 5, rule: :required },  // This is edge 0.
    Edge { from: 1, to: 2, cost: 2 },
    Edge { from: 0, to: 2, cost: 2 },
    Edge { from: 2, to: 3, cost: 1, rule: :banned },
    Edge { from: 2, to: 3, cost: 3 },
    Edge { from: 0, to: 3, cost: 4 },
  ])

  Console.print("{graph.count()} trees, and {graph.cheapest_count()} tie for cheapest")
  var trees = graph.trees()
  while trees.next() is some(tree) {
    Console.print("{tree.cost}: {tree.edges}")
    if not tree.edges.has(4) { break }  // Your own test goes here.
  }
}
```
```text
5 trees, and 2 tie for cheapest
10: [0, 1, 4]
10: [0, 2, 4]
11: [0, 1, 5]
```

Nodes are numbered from 0. An edge has no direction, and is known by its position in your list, so parallel edges are different choices. A cost is any Int, in any unit, and you can mark a favorite or a last resort with a far-off one. Every tree has all the required edges and no banned one. If there's no such tree, the listing is empty and the counts are 0.

You can also write `for tree in graph.trees()` or `graph.trees().first_where(test)`, but **`for` and `first_where` use the listing up.** To carry on afterward, keep it in a `var` and loop over `next()`, as above. The next call then gives the tree after the one that you stopped at.

| Call | What it gives |
|-|-|
| `Graph.new(node_count, edges)` | A graph. It fails with `UnknownNode` if an edge ends outside it. |
| `graph.trees()` | A listing. Each tree has its `cost`, as an i128, and its `edges` in ascending order. |
| `graph.cheapest_tree()` | The first tree of a listing, or none. |
| `graph.count()`, `graph.cheapest_count()` | How many trees there are, and how many tie for cheapest. They fail with `TooManyTrees` if that overflows an Int. |
| `graph.big_count()`, `graph.big_cheapest_count()` | The same counts as a `big.Nat`, which never overflows. |
| `graph.edge_roles()` | For each edge, whether it's `:in_all`, `:in_some` or `:in_none` of the cheapest trees. It's none if there are no trees. |

## Limits, pauses and looking ahead
If you know why a tree failed, add a *limit*, and the listing passes over all the trees with that flaw. This example allows at most two cables at a town, and gives up if nothing is within the budget. demo/main.stet is a longer one.

```stet
import local/spantrees { Edge, Graph }

fn main() {
  graph = Graph.new(4, [
    Edge { from: 0, to: 1, cost: 1 },
    Edge { from: 0, to: 2, cost: 2 },
    Edge { from: 0, to: 3, cost: 4 },
    Edge { from: 1, to: 2, cost: 8 },
    Edge { from: 1, to: 3, cost: 16 },
    Edge { from: 2, to: 3, cost: 32 },
  ])

  cables_by_town: List<List<Int>> = [[0, 1, 2], [0, 3, 4], [1, 3, 5], [2, 4, 5]]
  budget = 20
  var trees = graph.trees()
  loop {
    match trees.next_within(100) {
      :tree(tree) => {
        if tree.cost > budget { break }
        Console.print("{tree.cost}: {tree.edges}")
        crowded = cables_by_town.first_where(ids => ids.count(id => tree.edges.has(id)) > 2)
        trees.add_limit(crowded else break, 2)
      }
      :not_yet(floor) => if floor > budget { break }  // Or check the clock, or ask the user.
      :none_left => break
    }
  }
}
```
```text
7: [0, 1, 2]
13: [0, 2, 3]
```

**`trees.add_limit(edges, most)`** makes this listing give only trees that have at most `most` of these edges. You can add limits at any time, and they may overlap. A required edge counts, and one that's named twice counts once. The call fails with `UnknownEdge` or `NegativeMost`, and then changes nothing.

**`trees.next_within(steps)`** draws a tree as `next` does, but pauses after that many steps of work, which must be 1 or more. It then gives a *floor*, a cost that no tree still to come is below, and any later look or draw carries on from there. With no limits, one step is always enough. A pause doesn't change the trees or their order. To keep that so, a new limit during a pause takes the search back to the last tree that was drawn or shown, though repeating a limit changes nothing.

**`trees.peek_within(steps)`** answers in the same way, but only shows the tree. The next look or draw gives that tree again, in one step, unless a new limit rules it out. Ties may come in another order if you add a limit between seeing a tree and drawing it.

## What can be slow
With no limits, a draw takes time that's close to linear in the graph's size, and a small, fixed amount of memory. 100,000 trees of a complete graph of 50 nodes take 0.4 s, and 10 trees of a grid of a million take 1 s.

With limits, a step's time and memory are close to linear in the size of the graph and the limits. It takes 0.3 s in that grid, or two to three times that if costs are over 10^14 units apart. A search often needs few steps. Allowing at most 3 edges at each of 1,000 towns takes 24 steps and 6 ms. One limit alone takes up to about a hundred steps a tree, whether or not costs tie, which is seconds at most for 40,000 nodes.

**Add a limit as soon as you know it.** A late one that can be met usually takes about one more step for each tree that was drawn before it, but that isn't a bound. Hard limits often take 2 to 10 steps for each, and the worst that's been found took 100. Limiting the 1,000 towns after 200,000 draws takes 310,000 steps and 60 s. A limit that no tree keeps ends the listing in one step, whatever the costs and however late it comes, or in at most one more for each limit that you add after it before drawing.

**With hard limits, `next`, `for` and `first_where` can run for longer than you'd ever wait,** since the problem is NP-hard. Use `next_within` if your limits may be like these:
- **Tight limits overlap all over the graph.** At most 2 edges at every node asks for a path. For the 1,000 towns, none was found in 200 s and 170 MB.
- **They can't be met, for a reason that takes many of them to see,** such as a path through 20 nodes that are joined only to 22 others. If all the costs tie, the floor won't rise either, so limit the steps too.
- **Several quotas can't be met together, among tied costs,** even if they share no edges. Six that allow 398 edges, in a grid that needs 399, may never end.
- **There are many small, separate conflicts.** Each group of three edges, of which no two may be used together, can triple the work. One limit of 1 on each group allows the same trees, and is quick.
- **Thousands all bite at once,** or hundreds among many tied costs. At most 3 edges at each node of a grid of 300 by 300 takes from 40 s to several minutes. With just three costs, a grid of 100 by 100 takes 17 s.
- **Several force a choice of three or more among dozens of last resorts.** About one such random search in 500 stalled.
- **The graph is large and dense.** In a complete graph of 1,000, even a limit that rules nothing out makes 1,000 trees take a minute, and not 0.1 s.

**A big count can take minutes** if thousands of nodes are on shared cycles, or for `big_cheapest_count`, if their edges also tie. A complete graph of 1,000 takes 70 s, and a ladder of 100,000 rungs takes 6 minutes. `count` and `cheapest_count` are quick to overflow on those. But with up to about 200 cycles they may have to work the count out, which has taken 13 s for a million nodes.

A graph that has enough edges to connect more than 2^32 nodes isn't supported, and causes a panic.

## What's proved, and what's only tested
**These are proved** for every graph, however far apart its costs are, and whenever you add limits, pause or look ahead:
- Each tree that you get connects all the nodes with no cycle, and has every required edge and no banned one. Its edges are in ascending order, and its cost is the sum of theirs.
- You never draw a tree twice, or one that breaks a limit. Each draw is a cheapest of the trees that are left and keep the limits, and the listing only ends when there are none. So with no limits, it gives every tree.
- `Graph.new` and `add_limit` fail just on the bad input that's described above, and name it. A limit rules out just the trees that have too many of its edges, and a refused one changes nothing.
- No tree comes below an earlier floor. A floor never falls, and is never below the graph's cheapest tree or one that's been drawn.
- A look uses up no tree, and shows a cheapest of those that are left. That tree stays next until it's drawn or ruled out.
- With no limits, nothing pauses. With them, pauses can't go on for ever unless you keep calling `add_limit`.
- `cheapest_tree` gives a cheapest tree, and `edge_roles` gives each edge its true role. Each is none only if there's no tree.
- The counts are 0 if there's no tree, and a count that's an Int is the same as the big one, so it never wraps.
- Every call ends. Apart from the counts, none panics on a graph of up to 2^32 nodes, but your own code panics at the call if it passes fewer than 1 step or a negative number of nodes.

The proofs don't say how soon anything ends. They also take Stet's own libraries as correct, and don't cover running out of memory. `stet add` still reports a few counters that would overflow after 2^63 steps, and loops that the claims show to end.

**These are only tested:**
- A count is the number of trees, and `TooManyTrees` only comes when that's too large. The proofs alone would allow a wrong count for any graph that has a tree. The tests compare counts with a model that tries every set of edges, a plain determinant and known formulas. A count also checks a few of its own steps as it runs, and would panic on a bug there.
- A look or a draw pauses once its steps are used up, and the speeds are as given above. Some of those times were taken by hand.
- Looking ahead, or repeating a limit, adds no steps to a search.
- Multiplying every cost by one positive number, adding one number to them all or changing a banned edge's cost changes neither a search's trees nor its steps.
- Trees of equal cost come in the same order on every run, and the first is the one that `cheapest_tree` gives.

## Where things are
| Files | Their job |
|-|-|
| spantrees.stet, listing.stet | They hold the public calls and their claims. |
| splitter.stet, splits.stet, parts.stet, swaps.stet, kruskal.stet | With no limits, they split the remaining trees around each one that's drawn, and find each part's best edge swap. |
| search.stet, problem.stet, limits.stet, queue.stet, pieces.stet, regions.stet, pivots.stet | With limits, they search by branch and bound. |
| guide.stet, rounds.stet, bounds.stet, penalties.stet, planes.stet | They find a floor by putting a penalty on each limit's edges, and tune the penalties. |
| ties.stet, rounding.stet, runners_up.stet | They close the gap that tuning leaves. |
| measures.stet, scale.stet, spread.stet, last_resorts.stet | They define costs, levels and prices, and find which costs are ordinary. |
| choices.stet, blocks.stet, counting.stet, multigraph.stet, kirchhoff.stet, modular.stet | They break a tree into independent choices, which give the edges' roles, and count each by a determinant. |
| definitions.stet, proofs/, proved.stet | They say what the claims mean, prove them, and show what a caller can prove from them. |

To read the code without its proofs, run `stet doc FILE --code`.
