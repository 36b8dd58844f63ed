import ./kruskal
import ./spantrees { Edge }
import ./tests/model

// A square 0-1-2-3 with a diagonal. Its cheapest tree is the first three edges.
fn square() -> Graph {
  Graph.new(4, [
    Edge { from: 0, to: 1, cost: 1 },
    Edge { from: 1, to: 2, cost: 2 },
    Edge { from: 2, to: 3, cost: 6 },
    Edge { from: 0, to: 2, cost: 5 },
    Edge { from: 3, to: 0, cost: 7 },
  ])
}

test "the best swap needn't add the cheapest spare edge, and never removes a kept one" {
  graph = square()
  ranked = kruskal.ranked_edges(graph, :costs)
  var part = Part.whole(graph, [0, 1, 2])
  expect best_swap(graph, ranked, part) == Swap { removed: 2, added: 4 }
  part.keep(2)
  expect best_swap(graph, ranked, part) == Swap { removed: 1, added: 3 }
  part.keep(1)
  part.keep(0)
  expect best_swap(graph, ranked, part) is none
}

test "an edge that was swapped out never comes back" {
  graph = square()
  var part = Part.whole(graph, [0, 1, 2])
  part.make_swap(Swap { removed: 2, added: 4 })
  expect best_swap(graph, kruskal.ranked_edges(graph, :costs), part)
    == Swap { removed: 1, added: 3 }
}

test "the best swap gives the model's second cheapest tree" (seed: u64) {
  for graph in model.small_graphs(seed) {
    ranked = kruskal.ranked_edges(graph, :costs)
    var part =
      Part.whole(graph, kruskal.cheapest_tree(graph, proof_only(:costs), ranked) else continue)
    trees = model.all_trees(graph).sorted_by(tree => tree.cost)
    match best_swap(graph, ranked, part) {
      some(best) => {
        part.make_swap(best)
        second = graph.tree_of(part.tree())
        expect trees.has(second) and second.cost == trees[1].cost
      }
      none => expect trees.size == 1
    }
  }
}
