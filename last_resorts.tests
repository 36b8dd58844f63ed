fn cutoff_for(costs: List<Int>) -> Cutoff {
  Cutoff.of(Spread { costs, chosen: [1, 2], usual_span: 2 }, 1)
}

test "in a graph, the last resorts are all that come after the first far gap" {
  costs: List<Int> = [1, 2, 40, 80, 1000, 1001]
  expect costs.filter(cost => cutoff_for(costs).is_far_in_graph(cost)) == [1000, 1001]
  expect not cutoff_for([1, 2, 40, 80]).is_far_in_graph(80)
}

test "the local test can drop a cost that's ordinary in the graph, or keep one that isn't" {
  expect without_locally_far([40, 2, 1, 2]) == [1, 2]
  expect without_locally_far([1, 2, 1000, 1001]) == [1, 2, 1000, 1001]
}
