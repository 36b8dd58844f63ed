// What a search's numbers are measured in.
//
// - A *cost* is in the user's own unit. A *floor* is always a cost.
// - A *level* is a cost in the coarser unit of a scale, which turns a sum of them back into a cost.
// - A *price* is a level with penalties added, in fractions of a level. So are weights and totals.
// - A *key* only stands for a price's place in their order, so it means nothing to add keys up.

import ./spantrees { Graph }

pub type Level = i128 where -(1 << 64) <= it <= 1 << 64

// A level has this many fractions, since the best weights may not be whole.
pub const fractions = 1 << 16

// Costs at both ends of an Int's range leave room for penalties, and a tree's price fits an i128.
pub const max_price: i128 = 1 << 90

pub type Price = i128 where -max_price <= it <= max_price

// This has to be far more than the gap between any two levels, in fractions.
pub const max_weight: i128 = 1 << 88

// What a penalty adds to the price of each of its limit's edges.
pub type Weight = i128 where 0 <= it <= max_weight

// A tree's price, less the penalties that the limits allow it. Higher totals give higher floors.
pub type Total = i128 where -(1 << 124) <= it <= 1 << 124

// Returns keys to sort by, which are in the same order as the prices, and tie where they do.
pub fn keys_of(prices: [Price]) -> List<Int> {
  claim result.size == prices.size and every id, key in result {
    every other in 0..prices.size {
      if key <= result[other] { prices[id] <= prices[other] }
    }
  }

  if prices.all(price => Int.min_value() <= price <= Int.max_value()) {
    return prices.map(price => Int(price))
  }

  sorted = prices.sorted()
  prices.map(price => sorted.partition_point(other => other < price))
}

// What trees are compared by.
pub type Measure = costs | prices([Price])

// The edge's cost or its price. A cost is within a price's range too.
pub inline fn Measure.of_edge(self, graph: Graph, id: Int) -> Price {
  proved require 0 <= id < graph.edges.size and @fits(graph)
  claim result == @value(graph, id)

  match self {
    :costs => graph.edges[id].cost
    :prices(prices) => prices[id]
  }
}

pub spec fn Measure.fits(self, graph: Graph) -> Bool {
  if self is :prices(prices) { prices.size == graph.edges.size }
}

pub spec fn Measure.value(self, graph: Graph, id: Int) -> Int {
  match self {
    :costs => graph.edge(id).cost
    :prices(prices) => value_in(prices, id)
  }
}

pub spec fn Measure.sum(self, graph: Graph, ids: [Int]) -> Int {
  match self {
    :costs => graph.cost_of(ids)
    :prices(prices) => sum_of(prices, ids)
  }
}

// What a swap adds to a tree's sum.
pub spec fn Measure.rise(self, graph: Graph, removed: Int, added: Int) -> Int {
  @value(graph, added) - @value(graph, removed)
}

// No tree of the graph has a smaller sum.
pub spec fn Measure.is_least(self, graph: Graph, ids: [Int]) -> Bool {
  every other: List<Int> {
    if graph.has_tree(other) { @sum(graph, ids) <= @sum(graph, other) }
  }
}

pub spec fn value_in(values: [i128], id: Int) -> Int { values.get(id) else 0 }

pub spec fn sum_of(values: [i128], ids: [Int]) -> Int { ids.sum(id => value_in(values, id)) }
