// Plans cables between six islands. No island's exchange can take more than two cables, which is
// hard to express as a cost, so this draws plans from the cheapest upward. When one overloads an
// island, it tells the listing, which then passes over all the plans with that flaw.

import spantrees { Edge, Graph, Tree }

const islands: List<Text> = ["Main", "Gull", "Seal", "Tern", "Holm", "Skerry"]

fn possible_cables() -> Graph {
  Graph.new(islands.size, [
    Edge { from: 0, to: 1, cost: 4, rule: :required },  // This one has been paid for.
    Edge { from: 0, to: 2, cost: 3 },
    Edge { from: 0, to: 3, cost: 3 },
    Edge { from: 2, to: 3, cost: 3 },
    Edge { from: 0, to: 4, cost: 2 },
    Edge { from: 1, to: 4, cost: 5 },
    Edge { from: 3, to: 4, cost: 6 },
    Edge { from: 2, to: 5, cost: 1, rule: :banned },  // This one would cross a reef.
    Edge { from: 2, to: 5, cost: 7 },                 // This goes around it.
    Edge { from: 4, to: 5, cost: 8 },
  ])
}

const max_cables = 2

fn cables_at(graph: Graph, island: Int) -> List<Int> {
  List
    .filled_by(graph.edges.size, id => id)
    .filter(id => graph.edges[id].from == island or graph.edges[id].to == island)
}

fn overloaded_island(graph: Graph, plan: Tree) -> Int? {
  for island in 0..graph.node_count {
    if cables_at(graph, island).count(id => plan.edges.has(id)) > max_cables { return island }
  }

  none
}

// Gives up if no plan is within the budget, which the floor can show long before a plan is found.
fn cheapest_that_suits(graph: Graph, budget: Int) -> Tree? {
  var plans = graph.trees()
  loop {
    match plans.next_within(100) {
      :tree(plan) => {
        if plan.cost > budget { return none }
        island = overloaded_island(graph, plan) else return plan
        Console.print("A plan at {plan.cost} overloads {islands[island]}.")
        plans.add_limit(cables_at(graph, island), max_cables)
      }
      :not_yet(floor) => if floor > budget { return none }
      :none_left => return none
    }
  }
}

fn name_of(cable: Edge) -> Text { "{islands[cable.from]}-{islands[cable.to]}" }

fn main() {
  graph = possible_cables()
  Console.print("There are {graph.count()} plans, and {graph.cheapest_count()} tie for cheapest.")

  if graph.edge_roles() is some(roles) {
    for id, cable in graph.edges {
      Console.print("  {name_of(cable)} at {cable.cost}: {roles[id].name.replace("_", " ")}")
    }
  }

  match cheapest_that_suits(graph, budget: 30) {
    some(plan) => {
      cables = plan.edges.map(id => name_of(graph.edges[id])).join(", ")
      Console.print("The cheapest that suits costs {plan.cost}: {cables}")
    }
    none => Console.print("No plan within the budget suits.")
  }
}
