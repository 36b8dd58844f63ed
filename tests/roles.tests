import spantrees { Edge, Graph, Role, Tree }
import ./model

test "an edge's role depends on its ties and on its rule" {
  graph = Graph.new(5, [
    Edge { from: 0, to: 1, cost: 1 },
    Edge { from: 0, to: 2, cost: 2 },  // These two tie for joining node 2 to the first pair.
    Edge { from: 1, to: 2, cost: 2 },
    Edge { from: 2, to: 3, cost: 2 },  // This has the same cost, but no rival.
    Edge { from: 0, to: 3, cost: 3 },
    Edge { from: 3, to: 4, cost: 9, rule: :required },
    Edge { from: 3, to: 4, cost: 9 },
    Edge { from: 0, to: 4, cost: 0, rule: :banned },
    Edge { from: 4, to: 4, cost: -5 },
  ])

  expect graph.edge_roles()
    == [:in_all, :in_some, :in_some, :in_all, :in_none, :in_all, :in_none, :in_none, :in_none]
}

fn role_among(trees: [Tree], id: Int) -> Role {
  if trees.all(tree => tree.edges.has(id)) { return :in_all }
  if trees.any(tree => tree.edges.has(id)) { :in_some } else { :in_none }
}

test "the roles are those in the model's cheapest trees" (seed: u64) {
  for graph in model.small_graphs(seed) {
    cheapest = model.cheapest_trees(graph)
    if cheapest.is_empty() {
      expect graph.edge_roles() is none
    } else {
      expect graph.edge_roles() == List.filled_by(graph.edges.size, id => role_among(cheapest, id))
    }
  }
}
