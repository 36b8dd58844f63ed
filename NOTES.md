# Notes

## Open questions about the spec
- **What are "the same limits", for the order of ties?** They're taken to be the same limits, added in the same order and between the same trees. Whether one was added during a pause makes no difference. The price is that adding a new limit during a pause gives up the steps since the last tree, though not the floor.

## Rules that must always hold
1. Every tree that I draw connects all my nodes with no cycle, and its cost is what its edges add up to.
2. Every tree has all the edges that I required, and none that I banned.
3. I never draw a tree that's cheaper than one that I drew before.
4. I never draw the same tree twice, and if I keep drawing, I get all that keep my limits. Parallel edges are different choices.
5. A count is exactly the number of trees that I could draw with no limits, or I'm told that it overflowed.
6. An edge is said to be in all, some or none of the cheapest trees only if that's so.
7. Once I add a limit, I never draw a tree that breaks it.
8. Whenever I add limits or pause, no tree comes twice or after a dearer one, and none that keeps my limits is passed over.
9. No tree that I draw is cheaper than a floor that I was given.

## Other rules
- An edge from a node to itself is accepted, and is in no tree.
- Rules that can't be met, such as required edges that form a cycle, aren't an error. The graph just has no trees.
- Trees of equal cost come in an order that's unspecified, but is the same on every run.
- Ties are counted only at the cheapest cost.
- A graph with no nodes has one tree, with no edges.
