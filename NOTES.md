# Notes

## What must always hold

1. The paths and loops add up to exactly the total that I gave for each edge.
2. I never get more paths and loops than I have edges that carry flow.
3. Every node that doesn't balance is reported with its gap. Nothing is invented to hide it, and totals that balance aren't refused.
4. Every route could really be traveled. A path leads from a source to a sink, a loop comes back to its start, and each carries something.
5. Once the loops are out, each path is the widest one that's left.
6. When I'm told how much must travel a stretch, no explanation sends less along it, and some explanation sends just that much. That holds whether I gave its edges or its nodes' names, or found it in the list, so those amounts agree where each step has just one edge. In a flow with no loops, every explanation is by paths alone.
7. The certain stretches are all of those that have no edge twice and that every explanation contains, each as long as it can be. Whatever is certain is part of a listed stretch, reading a listed loop as a ring, and no loop is listed twice.
8. The names that I'm given for some edges are always a trip along just those edges.
9. The same edges, sources and sinks always give the same explanation.

## Other rules

These are the ones that neither SPEC.md nor README.md gives.

The totals:
- The caller names the sources and the sinks, and every other node is interior. They aren't guessed from the edges, since a dead end that lost its parcels would then pass for a sink.
- There may be any number of each, or none. A source or a sink may be listed twice, or be on no edge.
- Names are compared exactly, byte for byte.
- A gap is the inflow less the outflow. Gaps are listed in the order in which the edges first name their nodes.

The routes:
- Paths start at a source for just what it sends beyond what it receives, and end at a sink for just what it keeps.
- Traffic both ways between two nodes is a loop, and so is a way back from a sink to a source. An edge that carries nothing makes no loop, and is in no route.
- Each loop carries all that its narrowest edge has left. It leaves each node by the edge with most left, of those from which a loop can still be reached. So if the totals are made only of loops that share no edge and differ in weight, they're just the ones that come back.
- Beyond that, a caller can't rely on which loops are taken, on their order, or on the edge that each begins with. They needn't be the fewest, the shortest or the widest.
- The loops, and which of equally wide paths is taken, may change if the edges are listed in another order, or in a later version. The later paths, their weights and their number may then change too.

The stretches:
- An explanation's trips and round trips have whole, positive weights.
- A stretch may be a single edge, pass a node twice, or end where it began.
- Before anything else, `must_travel` refuses no edges, then an unknown edge, and then edges that don't join.
- `edges_along` names the first step that has no edge or several, and counts an edge that carries nothing.
- Part of a listed loop is listed too if it can't be made longer. That happens when it runs across the loop's listed start, and isn't part of a whole way round that's certain.
- Certain stretches with equal amounts are in the order of their edges' indexes.
- For `nodes_along`, no edges give no names, and an edge that carries nothing still joins.
