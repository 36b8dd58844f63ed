# Notes

## Open questions about the spec
- **May a search be slow if several limits force it to use three or more out of dozens of last resorts?** Rule 11 says that a far-off cost mustn't slow a search, but finding the fewest that will do is hard in itself. A few such searches stall, and README.md warns of them.

## Rules that must always hold
1. Every tree that I draw connects all my nodes with no cycle, and its cost is what its edges add up to.
2. Every tree has all the edges that I required, and none that I banned.
3. I never draw a tree that's cheaper than one that I drew before.
4. I never draw the same tree twice, and if I keep drawing, I get all that keep my limits. Parallel edges are different choices.
5. A count is exactly the number of trees that I could draw with no limits, or I'm told that it overflowed.
6. An edge is said to be in all, some or none of the cheapest trees only if that's so.
7. Once I add a limit, I never draw a tree that breaks it.
8. Whenever I add limits or pause, no tree comes twice or after a dearer one, and none that keeps my limits is passed over.
9. No tree that I draw is cheaper than a floor that I was given.
10. Looking ahead never uses up a tree, and never makes one come twice.
11. Neither the unit of my costs, nor a far-off cost on an edge that's banned or in no limit, turns a quick search into a slow one.
12. However far apart my costs are, I get every tree that keeps my limits, once, cheapest first, and none below a floor that I was given.

## Other rules
- An edge from a node to itself is accepted, and is in no tree.
- Rules that can't be met, such as required edges that form a cycle, aren't an error. The graph just has no trees.
- Trees of equal cost come in an order that's unspecified, but is the same on every run. For that order, "the same limits" are those added in the same order and between the same trees, during a pause or not.
- A tree that a look has shown is the one that the next look or draw gives, in one step, unless a new limit rules it out.
- A limit that's added after a look drops the shown tree if that breaks it, and else leaves it next. Ties may then come in another order.
- Passing fewer than one step is the caller's mistake.
- A look that pauses is like a draw that pauses, and the next look or draw carries on from there.
- A single limit that no tree keeps ends the listing promptly, whatever the costs and however many trees were drawn before it.
- One limit alone takes seconds on a graph of 40,000 nodes, whether or not costs tie.
- Many small separate conflicts, several quotas that can't be met together among tied costs, and any limit on a large dense graph may be slow, so long as README.md warns of them.
- Multiplying every cost by one positive number, adding one number to them all or changing a banned edge's cost changes neither a search's trees nor its steps.
- Ties are counted only at the cheapest cost.
- A graph with no nodes has one tree, with no edges.
