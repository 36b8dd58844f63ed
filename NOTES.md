# Notes

## Open questions about the spec
There are none.

## Rules that must always hold
These hold however far apart my costs are, and whenever I add limits, pause or look ahead.

1. Every tree that I draw connects all my nodes with no cycle, and its cost is what its edges add up to.
2. Every tree that I draw has all the edges that I required and none that I banned, and keeps every limit that I've added.
3. I never draw a tree that's cheaper than one that I drew before, or than a floor that I was given.
4. I never draw the same tree twice, and if I keep drawing, I get all that keep my limits. Parallel edges are different choices, and looking ahead uses up no tree.
5. A count is exactly the number of trees that I could draw with no limits, or I'm told that it overflowed.
6. An edge is said to be in all, some or none of the cheapest trees only if that's so.
7. Neither the unit of my costs, nor a far-off cost on an edge that's banned or in no limit, turns a quick search into a slow one. The one exception is that a search may be slow if several limits force a choice of three or more among dozens of last resorts, so long as README.md warns of it.

## Other rules
- An edge from a node to itself is accepted, and is in no tree.
- A graph with no nodes has one tree, with no edges.
- The order of trees of equal cost is unspecified. It's the same for the same limits, which are those added in the same order and between the same trees, during a pause or not.
- Many small separate conflicts, several quotas that can't be met together among tied costs, and any limit on a large dense graph may be slow, so long as README.md warns of them.
