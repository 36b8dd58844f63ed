// Plans cables between six islands. No island's exchange can take more than two cables, which is
// hard to express as a cost, so this draws plans from the cheapest upward until one suits.

import spantrees { Edge, Graph, Tree }

const islands: List<Text> = ["Main", "Gull", "Seal", "Tern", "Holm", "Skerry"]

fn possible_cables() -> Graph {
  Graph.new(islands.size, [
    Edge { from: 0, to: 1, cost: 4, rule: :required },  // This one has been paid for.
    Edge { from: 0, to: 2, cost: 3 },
    Edge { from: 0, to: 3, cost: 3 },
    Edge { from: 2, to: 3, cost: 3 },
    Edge { from: 0, to: 4, cost: 2 },
    Edge { from: 1, to: 4, cost: 5 },
    Edge { from: 3, to: 4, cost: 6 },
    Edge { from: 2, to: 5, cost: 1, rule: :banned },  // This one would cross a reef.
    Edge { from: 2, to: 5, cost: 7 },                 // This goes around it.
    Edge { from: 4, to: 5, cost: 8 },
  ])
}

fn suits(graph: Graph, plan: Tree) -> Bool {
  var cables_at = List.filled(graph.node_count, 0)
  for id in plan.edges {
    cables_at[graph.edges[id].from] += 1
    cables_at[graph.edges[id].to] += 1
  }

  cables_at.all(cables => cables <= 2)
}

fn name_of(cable: Edge) -> Text { "{islands[cable.from]}-{islands[cable.to]}" }

fn main() {
  graph = possible_cables()
  Console.print("There are {graph.count()} plans, and {graph.cheapest_count()} tie for cheapest.")

  if graph.edge_roles() is some(roles) {
    for id, cable in graph.edges {
      Console.print("  {name_of(cable)} at {cable.cost}: {roles[id].name.replace("_", " ")}")
    }
  }

  match graph.trees().first_where(plan => suits(graph, plan)) {
    some(plan) => {
      cables = plan.edges.map(id => name_of(graph.edges[id])).join(", ")
      Console.print("The cheapest that suits costs {plan.cost}: {cables}")
    }
    none => Console.print("No plan suits.")
  }
}
