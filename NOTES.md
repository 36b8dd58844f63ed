# Notes

## Open questions about the spec
- **Which ties are counted?** The spec counts trees "so the user knows how many ties there are", and also says that the count equals the number that the listing yields. Those are two numbers, so the package gives both: all the trees, and those that tie for cheapest. Ties at a dearer cost aren't counted, except by listing them, since just deciding whether some tree has a given cost is NP-hard.
- **How fast must a count be that doesn't fit in an Int?** The spec only asks that overflow is reported, which takes seconds at a million nodes. The big counts go further, and can take minutes from a few thousand nodes (README.md, Speed). Merging series and parallel edges before the determinant should bring rings and ladders down to seconds, but not dense or random graphs, and it would be more code whose answers are only tested.
- **What is a cost?** It's taken to be a whole number, which may be negative, so that ties are exact.
- **Does a graph with no nodes have a tree?** It's taken to have one, with no edges, as a graph with one node does.

## Rules that must always hold
1. Every tree that I draw connects all my nodes with no cycle, and its cost is what its edges add up to.
2. Every tree has all the edges that I required, and none that I banned.
3. I never draw a tree that's cheaper than one that I drew before.
4. I never draw the same tree twice, and if I keep drawing, I get them all. Parallel edges are different choices.
5. A count is exactly the number of trees that I could draw, or I'm told that it overflowed.
6. An edge is said to be in all, some or none of the cheapest trees only if that's so.

## Other rules
- An edge from a node to itself is accepted, and is in no tree.
- Rules that can't be met, such as required edges that form a cycle, aren't an error. The graph just has no trees.
- Trees of equal cost come in an order that's unspecified, but is the same on every run.
