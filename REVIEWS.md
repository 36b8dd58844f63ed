# Reviews

## 2027-01-09, of commit 2d39c09
I found no wrong tree, count, role or floor. I found three bugs of speed, where a listing with limits takes minutes or more. None is among the slow limits that README.md warns of.

**What I tried,** through an optimized caller that isn't committed, against models in Python:
- 5,000 graphs of up to 7 nodes, against every set of edges, with looks, draws and limits mixed at random. They had loops, parallel edges, rules, ties and the extreme Ints as costs.
- 2,000 listings with limits added during pauses, which kept the order of their ties when replayed.
- 3,000 graphs of up to 60 nodes, against an exact determinant, which also gave the ties up to 30 nodes.
- About 400 timed searches, many of which differed in just one cost, size or limit.
- A ring of a million nodes, 100,000 parallel edges, 2^40 nodes with one edge, refused limits, README.md's three examples and `stet add`.

### Bugs, worst first
Below, *the grid of w* has nodes 0 to w² − 1. Its edges are first (v − 1, v) for each v that isn't a multiple of w, and then (v − w, v) for each v from w on, both in ascending order. The limits are added to a new listing, which is then drawn with `next_within(1)` until it answers.

**1. One edge whose cost is far from the rest stalls an easy search, even if that edge is banned or is in every tree.**
- Input: the grid of 20, where edge i costs 1 + (i² mod 997), and each of its 400 nodes is limited to 3 of its 760 edges. By itself, that gives a tree at 114,653 in 26 steps, under 1 ms. Now add a node 400, joined only by an edge from node 0 that costs 10^12 and is in no limit.
- Right answer: 1,000,000,114,653, about as quickly, since every tree has that edge. If it costs 1, the search still takes 26 steps.
- What it did: no tree after 180 s and 5.7 million steps, at 400 MB, with a floor of 1,000,000,114,565.
- The same happens if the extra edge is instead a *banned* one from 0 to 1 that costs −10^9. The answer is still 114,653, but there was none after 180 s. At a cost of 1, that edge changes nothing.
- The 1,000 towns of tests/hard_limits.tests, at 3 edges each, go from 22 steps to 13,785 with a required edge from 0 to 999 at 10^12. A user gets such costs by marking a last resort with a huge number, or a favorite with a very negative one.

**2. A single limit, such as "at most so many of the cheap cable", takes minutes on a graph of 40,000 nodes.**
- Input: the grid of 200, with each edge given twice in a row, at cost 1 and then at cost 2. One limit allows at most 20,000 of the edges that cost 1.
- Right answer: 59,998, in seconds at most. Any spanning tree will do, with 20,000 of its 39,999 edges at 1 and the rest at 2. One limit isn't NP-hard, and README.md only warns of hundreds or thousands.
- What it did: gave that cost after 153 s and 60,003 steps. With limits of 1,250 and 5,000, the grids of 50 and 100 take 0.6 s and 11 s, so the time is quadratic.
- It also happens with varied costs. Take the plain grid of 200, where edge i costs 1 + (i² mod 997), and allow at most 10,000 of edges 0 to 39,799, which are those that run across. The answer is 12,833,399, by about 20 runs of Kruskal's algorithm with a penalty on those edges. There was no tree after 200 s and 77,000 steps, at 290 MB.

**3. With a cost near the end of an Int's range, one limit that plainly can't be met doesn't end the listing.**
- Input: a complete graph of 12 nodes, with its 66 edges at cost 1, and a banned edge from 0 to 1 at `Int.max_value()`. One limit allows at most 10 of the 66.
- Right answer: `:none_left` at once, since a tree needs 11. If the banned edge costs 10^6, that takes 30 steps. README.md says that a cost is any Int.
- What it did: still `:not_yet(18446744073709551626)` after 180 s and 137 million steps, so `next` or `for` would hang.
- A cost of 10^18 is enough too. Take a complete graph of 30 at costs of 1 or 2, allow at most 27 of its 435 edges, and add one optional edge at 10^18. That hadn't ended after 10 s, though with 10^17 it takes 63 steps.

### For the owner to decide
- **Do a few limits with no edges in common count among the accepted slow ones?** Take the grid of 20 at cost 1, and six limits, on the edges whose ids are 0 to 5 mod 6, of at most 66, 66, 66, 66, 67 and 67. They allow 398 edges, and a tree needs 399. The listing hadn't ended after 180 s, and its floor stayed at 399. That may be "a reason that takes many of them to see", so I haven't called it a bug, but a user with a quota for each supplier could meet it.
- **Should a look or a draw of 0 steps panic?** It does, in the caller, as does a negative number of nodes. The types rule them out, but a user who passes the steps that are left of a budget could get there.
- **The slow cases that README.md names are real.** The paths through 20 and 22 nodes and through the 1,000 towns had no answer after 30 s, and limiting the towns after 50,000 draws took 11 s. Slow limits are already accepted. The big count of a complete graph of 1,000 took 32 s, and a count can't be paused.

## 2027-01-09, second review, of commit 4012647
I found no wrong tree, count or order. I found three more bugs of speed with limits. They need no outlying cost, and the first two need only a small graph. The code hasn't changed since the review above, so its three bugs are still open.

**What I tried,** through an optimized caller that isn't committed:
- 60,000 random searches of up to 225 nodes and 24 limits, for their speed: quotas, overlapping sets, limits at a node and pairs of edges, with costs in several units. All but one gave 30 trees or ended within 2 s. That one is in bug 1.
- 5,000 of those with the limits added after 2,000 draws, against the steps on a new listing. Also README.md's way of adding a limit when a tree fails, on grids and complete graphs.
- 4,000 of those replayed with looks, pauses and repeated limits whose edges were shuffled. The trees and their order were the same.
- All four counts against formulas, on graphs of up to a million nodes: a wheel, a hypercube, complete graphs around the edge of an Int, and ones with parallel, required or subdivided edges.
- `for` and `first_where` on a listing that's used again. The compiler refuses both without `take` or `copy`, so no tree comes twice by accident.

### Bugs, worst first
Each search was drawn with `next_within(1)` until it answered.

**1. Giving the same costs in a smaller unit, such as cents for dollars, stalls an easy search with three limits.**
- Input: a complete graph of 40 nodes. The 39 edges at node 0 cost 100, and the rest cost 200. Add three limits to a new listing, one for each r of 0, 1 and 2: at most 7 of the edges (0, v) where v mod 3 isn't r.
- Right answer: 6,800, at once. Each cheap edge is in two of the limits, so a tree can have 10 of them and no more. With costs of 1 and 2, the trees are in the same order, and the program gives 68 in 51 steps, under 1 ms.
- What it did: no tree after 170 s and 12 million steps, at 1.5 GB, with the floor stuck at 6,750. Costs of 2 and 4 do the same, with a floor of 135.
- It also came up by chance, in a grid of 225 nodes with four random limits. That took 21 steps at costs of 1 and 2, and 958,487 steps and 15 s at 100 and 200.
- Round prices are ordinary input, and README.md tells users to scale their costs up. None of its slow limits is like this one.

**2. Small conflicts that have nothing to do with each other multiply the time, so 61 nodes take minutes and gigabytes.**
- Input: a path of 3k + 1 nodes, where edges 2v and 2v + 1 both join v to v + 1, at costs 1 and 2. For each g below k, add three limits of at most 1, on the edges [6g, 6g + 2], [6g + 2, 6g + 4] and [6g, 6g + 4]. So in each run of three links, no two may both be cheap.
- Right answer: 5k, at once, since each run costs 1 + 2 + 2 whatever the others do. With one limit of at most 1 on each run's three cheap edges, the same trees are allowed, and k = 20 gives 100 in 67 steps.
- What it did: k = 5 takes 548 steps, k = 10 takes 131,232, and k = 12 takes 1,181,029, so each run triples the work. With k = 20 there was no tree after 170 s, at 5.5 GB, with a floor of 97.
- These are 60 limits of two edges each, and none overlaps one outside its run, so they aren't the "tight ones that overlap all over the graph". A user gets them by adding "not both of these" each time that a tree fails. Random pairs in a grid were quick, even 900 of them.

**3. A late limit can cost 17 or more steps for each tree that was drawn, where README.md says "a step or two".**
- Input: a complete graph of 50, with edges (a, b) for each a < b, ordered by b and then a, where edge i costs 1 + (i² mod 997). Draw 200,000 trees, which takes 0.9 s. Then allow at most 48 of the 1,225 edges.
- Right answer: `:none_left`, since a tree needs 49. That takes 18 steps on a new listing, and by README.md should take about 400,000 here at most.
- What it did: ended after 3,400,000 steps and 123 s. The 1,000 towns of tests/hard_limits.tests, limited to 998 of their edges after 50,000 draws, hadn't ended after 180 s, against 3 ms on a new listing.
- It's worst when the limits can't be met, at up to 34 steps a tree in the random searches. But limits that can be met do it too. In that complete graph, at most 2 edges at each node takes 215 steps on a new listing, and 116,441 after 10,000 draws. Late limits are accepted as slow, but a user who sizes a budget of steps by README.md's figure gives up too soon.

### For the owner to decide
- **May a limit that rules nothing out slow a dense graph's listing 700 times?** In a complete graph of 1,000 with random costs, 1,000 trees take 0.1 s. After a limit of 0 on just the dearest edge, the same costs come in 82 s. That follows from what README.md says a step costs, so I haven't called it a bug, but it isn't in the list of slow limits.
- **Should `first_where` be able to carry on?** README.md offers it beside `next()`, but it uses the listing up. A user who wants the next tree that suits, or to add a limit afterward, has to write a loop of `next()`.
- **The slow big counts that README.md names include simple shapes.** A wheel of 100,000 spokes took 88 s, and a ring of 100,000 with each edge doubled took 31 s.
