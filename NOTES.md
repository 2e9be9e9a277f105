# Notes

## Open questions about the spec

**Should short loops that share edges come back short too?** They don't always. Following the edge with most left suits loops that keep to their own edges, in any order. But where short loops overlap along a line and their totals steadily rise or fall, it gives loops whose lengths add up to the square of the flow's size, although following the edges as listed would keep those short. README.md measures it, under Speed. The ticket lets some shapes give long loops, so it's left. Running both searches side by side, and keeping the first to finish, could mend it, but would cost every flow with loops more time.

## What must always hold

1. The paths and loops add up to exactly the total that I gave for each edge.
2. I never get more paths and loops than I have edges that carry flow.
3. Every node that doesn't balance is reported with its gap. Nothing is invented to hide it, and totals that balance aren't refused.
4. Every route could really be traveled. A path leads from a source to a sink, a loop comes back to its start, and each carries something.
5. Once the loops are out, each path is the widest one that's left.
6. With loops or without, when I'm told how much must travel a stretch, whether I gave its edges or its nodes' names, no explanation sends less along it, and some explanation sends just that much.
7. The certain stretches are all of those that have no edge twice and that every explanation contains, each as long as it can be. Every listed amount is what must travel that stretch. Whatever is certain is part of a listed stretch, reading a listed loop as a ring, and no loop is listed twice.
8. The names that I'm given for some edges are always a trip along just those edges.
9. The same edges, sources and sinks always give the same explanation.
10. For a flow with no loops, the answers about stretches are those that paths alone would give. Allowing for loops changes none of them.
11. Where each step has just one edge, asking by names gives the same amount as asking about those edges.

## Other rules

- The caller names the sources and the sinks, any number of each, and every other node is interior. They aren't guessed from the edges, since a dead end that lost its parcels would then pass for a sink.
- Flow may pass through a source or a sink. Paths start at a source for just what it sends beyond what it receives, and end at a sink for just what it keeps. A source that receives more than it sends, or a sink that sends more than it receives, is reported with its gap.
- A node that's both a source and a sink is refused, since the totals wouldn't say how much ends there and how much only passes through. Give its arrivals and its departures different names.
- Two edges between the same nodes are different links, such as road and rail. Only `must_travel_through` adds them together.
- Names are compared exactly, byte for byte.
- A source or a sink may be listed twice, or be on no edge. A flow that only circulates needs neither.
- A negative total is reported before a node that's both a source and a sink, and that before any gaps. Only the first of either is named.
- A gap is the inflow less the outflow. Gaps are listed in the order in which the edges first name their nodes.
- All the loops come out before any path. Each carries all that its narrowest edge has left, and leaves each of its nodes by the edge with most left, of those from which a loop can still be reached.
- So if the totals are made only of loops that share no edge, then each edge comes back in just one loop, in whatever order the edges are listed. If those loops also differ in weight, they're just the ones that come back.
- Beyond that, a caller can't rely on which loops are taken, on their order, or on the edge that each begins with. They needn't be the fewest, the shortest or the widest, and they may change if the edges are listed in another order, or in a later version.
- Traffic both ways between two nodes is a loop, and so is a way back from a sink to a source.
- In a tie, a caller can rely on getting one of the widest paths, and the same one on every call and every run. Which one isn't promised. It may change if the edges are listed in another order, or in a later version, and then the later paths, their weights and their number may change too.
- An edge that carries nothing is in no route and makes no loop. Nothing must travel a stretch that has one.
- For the questions about stretches, an explanation is any set of trips and round trips, with whole positive weights, that adds up to every total. A trip leads from a source to a sink. A round trip ends where it began, needn't meet any trip, and has no start, so a stretch may run across any point of it. Both may repeat nodes and edges, and amounts count passes.
- A stretch may pass a node twice, end where it began, or be an edge from a node to itself. `must_travel` first refuses no edges, an unknown edge and edges that don't join. Then it answers 0 if an edge carries nothing. Only then does it refuse a stretch that has an edge twice, naming the first edge to be met a second time.
- `must_travel_through` first refuses fewer than two names, and the first step that has no edge. Then it answers 0 if all the edges of some step carry nothing. Only then does it refuse a step that comes twice, however many edges it has, naming the first step to be met a second time.
- A loop that's certain the whole way round from several starts is listed from the one with the largest amount, and in a tie, from the one whose edge has the lowest index. Loops that use different parallel edges are different loops.
- Part of a listed loop is listed too if it can't be made longer. That happens when it runs across the loop's listed start, and isn't part of a whole way round that's certain.
- A certain stretch may be a single edge. Stretches with equal amounts are in the order of their edges' indexes.
- Passing `nodes_along` an index that isn't an edge's, or an edge that doesn't start where the one before it ended, is the caller's bug, and panics. `must_travel` fails instead. For `nodes_along`, no edges give no names, and an edge that carries nothing still joins.
