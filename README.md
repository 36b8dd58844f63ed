# spantrees
Lists a graph's spanning trees from the cheapest upward, counts them exactly, and says which edges are in all, some or none of the cheapest. Use it when the cheapest way to connect everything may fail a test that's hard to express as a cost: draw trees until one suits. If you know why one failed, add a limit, and the listing passes over all the trees with that flaw.

Add it to a Stet program with `stet add PATH/TO/THIS/FOLDER local/spantrees`.

```stet
import local/spantrees { Edge, Graph }

fn main() {
  graph = Graph.new(4, [
    Edge { from: 0, to: 1, cost: 5, rule: :required },  // This is edge 0.
    Edge { from: 1, to: 2, cost: 2 },
    Edge { from: 0, to: 2, cost: 2 },
    Edge { from: 2, to: 3, cost: 1, rule: :banned },
    Edge { from: 2, to: 3, cost: 3 },
    Edge { from: 0, to: 3, cost: 4 },
  ])

  Console.print("{graph.count()} trees, and {graph.cheapest_count()} tie for cheapest")
  for tree in graph.trees() {
    Console.print("{tree.cost}: {tree.edges}")
    if not tree.edges.has(4) { break }  // Your own test goes here.
  }
}
```
```text
5 trees, and 2 tie for cheapest
10: [0, 1, 4]
10: [0, 2, 4]
11: [0, 1, 5]
```

## Limits and pauses
A *limit* is a set of edges, and the most of them that a tree may have. This adds one whenever a tree has more than two cables at a town, and gives up if nothing is within the budget:

```stet
import local/spantrees { Edge, Graph }

fn main() {
  graph = Graph.new(4, [
    Edge { from: 0, to: 1, cost: 1 },
    Edge { from: 0, to: 2, cost: 2 },
    Edge { from: 0, to: 3, cost: 4 },
    Edge { from: 1, to: 2, cost: 8 },
    Edge { from: 1, to: 3, cost: 16 },
    Edge { from: 2, to: 3, cost: 32 },
  ])

  cables_by_town: List<List<Int>> = [[0, 1, 2], [0, 3, 4], [1, 3, 5], [2, 4, 5]]
  budget = 20
  var trees = graph.trees()
  loop {
    match trees.next_within(100) {
      :tree(tree) => {
        if tree.cost > budget { break }
        Console.print("{tree.cost}: {tree.edges}")
        crowded = cables_by_town.first_where(ids => ids.count(id => tree.edges.has(id)) > 2)
        trees.add_limit(crowded else break, 2)
      }
      :not_yet(floor) => if floor > budget { break }  // Or check the clock, or ask the user.
      :none_left => break
    }
  }
}
```
```text
7: [0, 1, 2]
13: [0, 2, 3]
```
demo/main.stet is a longer example, which plans cables between islands.

- Add limits at any time. They all hold together, and may overlap. The listing goes on with the trees that keep them and that it hasn't given, or just ends if there are none.
- An edge that's named twice counts once. A required edge counts. A banned edge, or one from a node to itself, counts for nothing.
- **Give costs in any unit.** Multiplying them all by a positive number, or adding a number to them all, doesn't change a search's steps. You can mark a favorite or a last resort with a far-off cost.
- A limit belongs to its listing. The graph's other calls and listings ignore it.
- **With hard limits, `next` and `for` can run for longer than you'd ever wait.** `next_within` pauses instead, with a *floor*: a cost that no tree still to come is below. The floor never falls, and is never below the graph's cheapest tree or the last one drawn.
- A pause doesn't change which trees come, or their order. To keep that so, a new limit that's added during a pause takes the search back to the last tree that was drawn or shown, though the floor stays. Repeating a limit changes nothing.

## Looking ahead
`peek_within` answers as `next_within` does, but only shows the tree, and doesn't draw it. Here the first tree that's over the budget is still there when the budget is raised:

```stet
import local/spantrees { Edge, Graph }

fn main() {
  graph = Graph.new(3, [
    Edge { from: 0, to: 1, cost: 1 },
    Edge { from: 0, to: 2, cost: 2 },
    Edge { from: 1, to: 2, cost: 4 },
  ])

  var trees = graph.trees()
  for budget in [4, 6] {
    Console.print("With a budget of {budget}:")
    // With no limits, one step is always enough. With them, handle `:not_yet` too.
    while trees.peek_within(1) is :tree(tree) and tree.cost <= budget {
      _ = trees.next()  // This draws the tree that was shown.
      Console.print("{tree.cost}: {tree.edges}")
    }
  }
}
```
```text
With a budget of 4:
3: [0, 1]
With a budget of 6:
5: [0, 2]
6: [1, 2]
```

- Once a tree has been shown, the next look, draw or loop gives that same tree, in one step and with no more searching. After a look that pauses, the next look or draw carries on from there.
- **A new limit applies to the shown tree too.** If the tree breaks it, the listing goes on without that tree. If not, it's still the next one.
- Looking doesn't change the order of the trees, except that ties may come in another order if you add a limit between seeing a tree and drawing it.

## The calls
Nodes are numbered from 0. An edge has no direction, and is known by its position in your list, so parallel edges are different choices. A cost is any Int, so scale fractions up to whole numbers. A tree's cost is an i128, which no sum overflows.

| Call | What it gives |
|-|-|
| `Graph.new(node_count, edges)` | A graph. It fails with `UnknownNode` if an edge ends outside it. |
| `graph.trees()` | An iterator over the trees, cheapest first, for `for`, `next()` or `first_where(test)`. Each has its `cost`, and its `edges` in ascending order. |
| `trees.add_limit(edges, most)` | From now on, only trees that have at most `most` of these edges. It fails with `UnknownEdge` or `NegativeMost`, and then changes nothing. |
| `trees.next_within(steps)` | `:tree(tree)`, `:none_left` or `:not_yet(floor)`, after at most that many steps, which must be 1 or more. With no limits, one is always enough. You can mix it with `next()`. |
| `trees.peek_within(steps)` | The same answers, but the tree isn't drawn, so the next look or draw gives it again. |
| `graph.cheapest_tree()` | The first tree of a listing with no limits, or none. |
| `graph.count()` | How many trees a listing with no limits has. It fails with `TooManyTrees` if that overflows an Int. |
| `graph.cheapest_count()` | How many tie for cheapest. It fails in the same way. |
| `graph.big_count()`, `graph.big_cheapest_count()` | The same counts as a `big.Nat`, which never overflows. |
| `graph.edge_roles()` | For each edge, whether it's `:in_all`, `:in_some` or `:in_none` of the cheapest trees. It's none if there are no trees. |

Every call keeps to the required and banned edges. If that can't be done, or the graph isn't connected, the listing is empty and the counts are 0.

## Speed
With no limits, drawing a tree takes time that's close to linear in the graph's size, at worst, and the listing grows by a small, fixed amount of memory for each. These times are from test/large.stet, on one core:

| Job | Time |
|-|-|
| Draw 100,000 trees of a complete graph of 50 nodes | 0.4 s |
| Draw 1,000 trees of a complete graph of 1,000 nodes | 0.1 s |
| Draw 10 trees of a grid of a million nodes | 1 s |
| Find the edges' roles in that grid, or that its count overflows | under 1 s |
| Big count of a complete graph of 300 nodes, or of a grid of 60 by 60 | 0.4 s |

**With limits,** a step finds one cheapest tree at adjusted costs, or now and then up to about ten. So its time and memory are close to linear in the size of the graph and the limits, apart from now and then growing or freeing the listing's lists. It takes 0.2 ms for 1,000 towns with 5,326 edges, and 0.3 s for a grid of a million nodes, or two to three times that if costs are over 10^14 units apart. How many steps a tree takes depends on the limits. These were timed by hand:

| Job | Steps | Time |
|-|-|-|
| At most 2 edges at the cheap hub of a complete graph of 30 | 12 | under 1 ms |
| At most 3 edges at each of the 1,000 towns | 24 | 6 ms |
| The same, adding one town's limit each time that a tree fails | 126 | 25 ms |
| The first 10,000 trees with those limits | 37,000 | 9 s |
| At most 2 edges at each of 150 towns, all joined | 1,100 | 0.5 s |
| Two trees with only so much of the cheaper of two cables, in a grid of 200 by 200 | 15 | 0.2 s |

**One limit alone isn't hard.** Each tree takes from a few steps to about a hundred, whether or not costs tie. A limit that no tree keeps ends the listing in one step, whatever the costs and however late it comes, or in at most one more for each limit that you add after it before drawing.

**A late limit that can be met** takes what it would on a new listing, and usually about one more step for each tree that was drawn before it. That isn't a bound. Limits that are hard anyway, such as those for a path, often take 2 to 10 steps for each, and the worst that's been found took 100. Limiting the 1,000 towns after 200,000 draws takes 310,000 steps and 60 s, so add a limit as soon as you know it.

**These limits can be slow,** since finding a tree that keeps limits is NP-hard:
- **Tight ones that overlap all over the graph.** At most 2 edges at every node asks for a path through them all. For the 1,000 towns, that wasn't found in 200 s, by when the search held 170 MB.
- **Ones that can't be met, for a reason that takes many of them to see,** such as a path through 20 nodes that are joined only to 22 others. The listing may not end in any time that you'd wait, and if all the costs tie, the floor won't rise either. So limit the steps too.
- **Several quotas that can't be met together, among tied costs,** even if they share no edges. Six that allow 398 edges in all, in a grid of 20 by 20 that needs 399, may never end.
- **Many small, separate conflicts.** Each group of three edges, of which no two may be used together, can triple the work. Ten such groups take 1 s, and twenty take longer than you'd wait. One limit of 1 on each group allows the same trees, and is quick.
- **Thousands that all bite at once,** or hundreds among many tied costs. At most 3 edges at each node takes from 40 s to several minutes in a grid of 300 by 300, 17 s in a grid of 100 by 100 with just three costs, and 6 s in a complete graph of 300 with just one.
- **Several that force a choice among dozens of last resorts.** Finding the fewest that will do is hard in itself. Of random searches that needed three or more out of 30, about one in 500 stalled.
- **Any at all on a large, dense graph,** since each step looks at every edge. In a complete graph of 1,000, even a limit that rules nothing out makes 1,000 trees take a minute, and not 0.1 s.

**A big count can take minutes,** since it needs a determinant for every 61 bits that the answer might have. That matters if thousands of nodes are on shared cycles, or for `big_cheapest_count`, if their edges also tie. These were timed by hand:

| Big count of | Time |
|-|-|
| A grid of 100 by 100 | 7 s |
| A complete graph of 1,000 nodes | 70 s |
| A random graph of 5,000 nodes and 10,000 edges | 90 s |
| A ring of a million nodes with 1,000 more edges across it | 65 s |
| A ladder of 10,000 rungs, and of 100,000 | 4 s, and 6 minutes |

`count` and `cheapest_count` are quick on those, because a graph with many cycles is seen to overflow without a determinant. With up to about 200 cycles, they may have to work the count out, even if it then overflows. The slowest case that's been found is a ring of a million nodes in which 20 are all joined to each other, which takes 13 s.

A graph that has enough edges to connect more than 2^32 nodes isn't supported, and causes a panic.

## What's proved, checked and tested
The claims are on the calls in spantrees.stet, and on `next`, `next_within`, `peek_within` and `add_limit` in listing.stet. definitions.stet and the top of listing.stet say what their words mean. A *tree* here is a set of edges that connects all the nodes, is one fewer than the nodes, and has every required edge and no banned one.

**Proved,** for every graph:
- `Graph.new` succeeds exactly when every edge ends at the graph's nodes. If it fails, it names an edge and that edge's missing node.
- Each tree that's returned is such a tree, and has no cycle. Its edges are in ascending order, and its cost is the sum of theirs.
- You never draw a tree twice, or one that breaks a limit that you've added. Each draw is a cheapest of the trees that are left and keep the limits, and the listing only ends when there are none. So with no limits, it gives every tree. All this holds however far apart the costs are, and whenever you add limits, pause or look ahead.
- `add_limit` succeeds exactly when the edges are the graph's and `most` isn't negative. It then rules out just the trees that have more than `most` of those edges. If it fails, it names the bad edge or number, and changes nothing.
- No tree that's drawn is below an earlier floor. A floor never falls, and is never below the graph's cheapest tree or one that's been drawn.
- A look uses up no tree. It shows a cheapest of those that are still to come, and only says that none is left if that's so. Every look or draw then gives that tree, even with one step, until it's drawn or a new limit rules it out.
- With no limits, a look or a draw never pauses. With them, it can't keep pausing for ever, so long as you don't call `add_limit` in between.
- `cheapest_tree` gives a cheapest tree, and `edge_roles` gives each edge its true role. Each is none only if there's no tree.
- All four counts are 0 if there's no tree. If `count` or `cheapest_count` returns a number, it's the same as the big count, so it never wraps. That the number is right is only tested.
- Apart from the counts, no call panics, unless the graph has more than 2^32 nodes. But your own code panics at the call if it passes fewer than 1 step, or a negative number of nodes.
- Every call ends. No index or sum in the package's code goes out of range, apart from a few counters that would need 2^63 steps.

**The proofs don't say how soon anything ends.** They'd allow a search that went through the ruled-out trees one at a time, which could take longer than you'd ever wait. They also take Stet's own libraries as correct, and don't cover running out of memory.

**Only tested:**
- **That a count is the number of trees,** and that `TooManyTrees` only comes when it's too large. Some of the arithmetic is proved, but the determinant and the bounds on it aren't, nor that a graph's count is the product of its blocks'. So the proofs alone would allow a wrong count, even 0, for any graph that has a tree. The tests compare counts with:
  - a model that tries every set of edges, for up to 7 nodes
  - a plain determinant, which gives the ties too, for up to 28 nodes
  - known formulas for larger graphs, and graphs that are built to have a count at the edge of an Int, a modulus or a bound.
- **That a look or a draw pauses once its steps are used up.** What a step costs, how soon a floor rises and all other speeds are only tested too.
- That the unit of the costs doesn't change a search's steps, and that far-off costs, a single limit and late limits take the steps that "Speed" gives.
- That repeating a limit during a pause doesn't set the search back, and that looking adds no steps to it.
- That trees of equal cost come in the same order on every run, with or without pauses and looks, and that the first is the one that `cheapest_tree` gives. "Looking ahead" has the one exception.

**Checked at run time,** as a count is worked out, so that a bug there would panic: that a block has enough links to be connected, that the determinant removes each node before the neighbors that it then has, and that the primes don't run out. Only the counts rely on such checks.

`stet add` proves the package's guards again, which takes about a minute the first time. It still reports a few guards and loops, which are those counters, and loops that the claims show to end.

## How it works
| File | Its job |
|-|-|
| spantrees.stet | The public calls |
| kruskal.stet | Finds the first tree |
| listing.stet, parts.stet, swaps.stet | Split the remaining trees around each one that's drawn, and find each part's best edge swap |
| limits.stet, search.stet, queue.stet, pieces.stet, regions.stet | Once there's a limit, search the remaining trees by branch and bound |
| rounds.stet, bounds.stet, penalties.stet, planes.stet | Find a floor under some trees, by putting a penalty on each limit's edges, and tune the penalties |
| guide.stet | Tunes new limits on the whole graph first, and finds those that no tree keeps |
| scale.stet, spread.stet | Find the costs' unit, and how far apart the ordinary ones are |
| ties.stet, rounding.stet, runners_up.stet | Close the gap that tuning leaves, by choosing among ties or raising the floor |
| choices.stet, blocks.stet | Break a tree into independent choices, which give the edges' roles and the counts' factors |
| counting.stet, multigraph.stet, kirchhoff.stet, modular.stet | Bound and count each choice's trees, by a sparse determinant modulo several primes |
| definitions.stet, proofs/ | What the claims mean, and the lemmas that prove them. None of it is run |

To read the code without its proofs, run `stet doc FILE --code`.
