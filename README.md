# unravel

Sometimes only the totals on each link are known, such as parcels moved or visitors passed along. This Stet package breaks those totals into a short list of weighted paths and loops. Many such explanations may fit, so it also says how much must travel a *stretch*, which is some links in a row, whichever explanation is true.

## Getting started

These commands make a new program, and add the package to it. A program that you already have needs only the last.

```sh
stet new parcels tool empty
cd parcels
stet add PATH/TO/THIS/FOLDER flows/unravel
```

Put this in src/main.stet, and run it with `stet run`. It gives the total on each link, which is called an *edge*, and names the *sources* where routes start and the *sinks* where they end. The comments show what it prints.

```stet
import flows/unravel { Edge, Flow }

fn main() {
  edges = [
    Edge { from: "port", to: "hub", total: 70 },
    Edge { from: "airport", to: "hub", total: 30 },
    Edge { from: "hub", to: "north", total: 40 },
    Edge { from: "hub", to: "south", total: 60 },
  ]

  flow = Flow.new(edges, sources: ["port", "airport"], sinks: ["north", "south"])

  // 60: port > hub > south
  // 30: airport > hub > north
  // 10: port > hub > north
  explanation = flow.explain()
  for route in explanation.paths + explanation.loops {
    Console.print("{route.weight}: {flow.nodes_along(route.edges).join(" > ")}")
  }

  // 30, since at most 30 of the 60 that went south can have come from the airport.
  Console.print("{flow.must_travel(flow.edges_along(["port", "hub", "south"]))}")
}
```

If only 55 had gone south, `Flow.new` would fail with `the totals don't balance: node "hub" receives 100 and sends 95, a gap of 5`. When two or more nodes are wrong, the message begins with how many, as in `the totals don't balance at 100 nodes: `, and then lists them all.

demo/main.stet is a longer example. In this folder, build it with `stet build demo/main.stet -o tmp/demo`, and run `tmp/demo`.

## The calls

| Call | What it does |
|-|-|
| `Flow.new(edges, sources, sinks)` | It checks the totals. It refuses the first negative total, or else the first source that's also a sink. Otherwise, if the totals don't balance, it fails with `:unbalanced(report)`, which lists each such node with its inflow, outflow and gap. |
| `flow.explain()` | It takes out the loops, following the edge with most left at each node, and then the widest path again and again. The result is short, but may not be the shortest. Which of equally wide paths it takes isn't promised, but the same input always gives the same answer. |
| `flow.must_travel(edges)` | It gives the least that any explanation sends along those edges in a row. It fails if they don't join. It's 0 if one of them carries nothing, and otherwise it fails with `:repeated_edge` if one is there twice. |
| `flow.must_travel_through(nodes)` | It gives the least that any explanation sends through those named nodes in a row, by whichever edges. It's an `i128`, since it may not fit in an Int. |
| `flow.certain_stretches()` | It lists the stretches that every explanation contains, each as long as it can be, with the largest amounts first. None has an edge twice, and a whole loop is listed from only one start. |
| `flow.nodes_along(edges)` | It gives the names of the nodes that a route or a stretch passes. It panics if an index isn't an edge's, or the edges don't join. |
| `flow.edges_along(nodes)` | It gives the edges through those nodes. It fails if there's no edge between two of them, or more than one. |

To balance, a source has to send at least what it receives, a sink at most that, and any other node just that.

Routes and stretches refer to edges by their indexes in your list. Edges may be parallel, lead from a node to itself, or carry nothing. A total may be any Int from 0 up, even if a node's sum doesn't fit in one. Paths may pass through other sources and sinks.

## Before you trust an answer

**If one link is listed several times, say once for each day, add those totals up first.** Two edges between the same nodes count as different links, such as road and rail, so less is certain of each than of their sum. Above, if port > hub were listed twice with 35 each, nothing would have to travel either of those edges and then hub > south, although 30 must travel port > hub > south, as `must_travel_through` would still say. `edges_along` would also refuse port, hub, since it couldn't tell which edge you meant.

**A depot that both sends and receives needs two names,** such as the sink "depot in" and the source "depot out". Otherwise its deliveries will look like traffic passing through. If 10 parcels go from the port to the depot and stay there, and the depot sends 10 of its own to a shop, the totals balance under one name, and you'll be told that 10 must travel port > depot > shop.

**Returns need a name of their own too,** because whatever comes back to a source is taken to leave it again. Say that the source "warehouse" sends 10 to the sink "shop", and the shop sends 3 back. You'll get one path of weight 7 and one loop of weight 3, and be told that 3 must travel shop > warehouse > shop. That's wrong if the returns stayed at the warehouse. So send them to a second sink, "returns", in place of the warehouse. Then there are no loops, and the paths are 7 along warehouse > shop, and 3 along warehouse > shop > returns.

## By road or by rail

`must_travel_through` takes two or more names. A *step* is the move from one name to the next, and where a step has several edges, they all count.

```stet
import flows/unravel { Edge, Flow }

fn main() {
  edges = [
    Edge { from: "port", to: "hub", total: 30 },  // By road.
    Edge { from: "port", to: "hub", total: 20 },  // By rail.
    Edge { from: "hub", to: "south", total: 50 },
  ]

  flow = Flow.new(edges, sources: ["port"], sinks: ["south"])

  // 50, by road or by rail.
  Console.print("{flow.must_travel_through(["port", "hub", "south"])}")

  // 30, by road.
  Console.print("{flow.must_travel([0, 2])}")
}
```

**The answer can be more than you'd get by adding up each way.** Say that 40 came by road and 30 by rail, and the hub sent 60 south and 10 north. Those 10 may have come either way, so only 30 must go south by road, and only 20 by rail. But they can't all have come both ways, and 60 must travel port > hub > south.

The names are checked in this order:
1. Fewer than two fail with `:too_short`, and the first step that has no edge fails with `:no_edge_between`, as for `edges_along`.
2. If all the edges of some step carry nothing, the answer is 0.
3. If a step comes twice, however many edges it has, the call fails with `:repeated_step`, which names the first step to be met a second time.

## Traffic with loops

Visitors go back a page, and parcels are returned. So for `must_travel`, `must_travel_through` and `certain_stretches`, an explanation is any set of these that adds up to the totals:
- Trips from a source to a sink, which may pass any node or edge more than once.
- Round trips, which end where they began and may also repeat nodes and edges. They needn't meet any trip, and a stretch may run across any point of one.

```stet
import flows/unravel { Edge, Flow }

fn main() {
  edges = [
    Edge { from: "ad", to: "home", total: 1 },
    Edge { from: "home", to: "item", total: 4 },
    Edge { from: "item", to: "home", total: 3 },
    Edge { from: "item", to: "paid", total: 1 },
  ]

  flow = Flow.new(edges, sources: ["ad"], sinks: ["paid"])

  // 3: home > item > home
  // 1: ad > home > item
  // 1: home > item > paid
  for stretch in flow.certain_stretches() {
    Console.print("{stretch.amount}: {flow.nodes_along(stretch.edges).join(" > ")}")
  }

  // 0, although `explain` gives just this path, and one loop.
  Console.print("{flow.must_travel(flow.edges_along(["ad", "home", "item", "paid"]))}")
}
```

**Amounts count passes, and not people,** as the totals do. Here 3 must travel home > item > home, and that may be one visitor going back three times. A trip of weight 2 that travels a stretch three times counts 6 there.

**A path from `explain` may not be certain,** even if it's the only one. `explain` takes the loops out first, so its paths never go back. But the one visitor may have gone back from the item before paying, and then nobody traveled ad > home > item > paid in a row.

A loop may be certain the whole way round from several starts, and not always for the same amount. It's listed once, from the start with the largest amount, or in a tie from its lowest edge index. So read a listed loop as a ring: item > home > item is certain too. Loops that use different parallel edges are different loops.

## Speed

`Flow.new` takes up to about a second for a million edges. `certain_stretches` takes time in proportion to the number of edges plus the length of its answer, apart from sorting it, and 0.4 s for a million short stretches. That's so with loops too, however large their totals are, and a loop of a million edges takes 0.2 s. `must_travel`, `must_travel_through` and `edges_along` only look at the edges or nodes that you give them. Asking about 100,000 names takes 0.02 s, however many edges join them.

**The list of certain stretches can grow with the square of the flow.** Take a line of 30,000 edges that each carry 15,000, where 1 gets on and 1 gets off at each stop between its ends. That's 89,998 edges, and the stretches have 225 million between them, which takes about 2 s and 3.6 GB. If you only need a few amounts, ask `must_travel` for those.

Each time for `explain` below is for the worst of four orders of the edges: as made, reversed, sorted by the name that each leaves, and shuffled.

`explain` is quick at a busy hub, whichever way its traffic goes, and its time there grows about in proportion to the edges. It takes 0.2 s for 10,000 suppliers and 100,000 customers, and 0.5 s for twice as many. That holds between two hubs too, if each consignment leaves the second at the size that it came into the first. 200,000 of those take about a second, and 400,000 about 2 s.

Finding the loops costs about the flow's size plus the loops' lengths. If the totals were made only of loops that share no edge, each edge comes back in just one loop. So 100,000 visits from home to a page, to the next and home again take 0.1 s, and two-way traffic between 300,000 pairs of nodes takes 0.4 s.

Where loops share edges, they needn't come back short, and can be far longer than they were. These shapes are known to give long loops:
- **Short loops that overlap along a line, with totals that steadily rise or fall.** Say that i visitors go from home to page i, to the next page and home, and i more go straight home from page i. With 20,000 pages, that's 60,001 edges. It gives 40,000 loops with 200 million edges in them, in 13 s and 1.6 GB, and that grows with the square of the pages. If instead each visit is to three pages in a row, and the totals fall, the loops have 23 million edges, and take a second and 0.2 GB. With random totals, both are quick.
- **Trips that cross at random.** 300,000 trips that each pass six of 300,000 nodes make 1.9 million edges. That gives a million paths, and 480,000 loops with 173 million edges in them, in 81 s and 2.5 GB.
- **Many loops that share a long way.** Each lists all its edges, so 10,000 loops of 10,000 edges take 5 s and 0.8 GB.

One path can cost a search of much of the network. These shapes are known to be slow:
- **A large mesh, where paths keep crossing.** With 20 layers, it takes about a second for 100,000 edges, and 21 s for a million. With 200,000 edges, a square grid takes 11 s, and 2,000 narrow layers take 8 s.
- **Two hubs with many wide links between them,** if the totals into the first differ from those out of the second, and the two sides keep taking turns to have the largest. With 100,000 suppliers, 10,000 links and 100,000 customers, that can take a minute.
- **Many paths that share a long way.** Each path lists all its edges, so 10,000 paths of 10,000 edges take 6 s and 0.8 GB.

## How sure you can be

The answers are proved right for every input. Just the totals that balance are accepted. The routes add up to them exactly, and there are no more routes than edges that carry flow. Each amount that must travel is exact, and nothing that's certain is missing from the list.

Speed is only tested. So are which loops come back, the order of the gaps and the stretches, and the wording of failures. Nothing proves that the routes are short.

### What's proved

meaning.stet defines the terms, and proved.stet has the laws about every explanation. Run `stet prove --thorough` to check them.

- **Every call but `nodes_along`** always ends, and never panics. `nodes_along` checks on every call that its edges exist and join, and panics only if they don't. Its names are always a trip along just those edges.
- **`Flow.new`** accepts exactly the totals that balance, have none that's negative, and have no node that's both a source and a sink. It keeps them unchanged. A refusal names the first negative total, or else the first source that's also a sink, or else all the nodes that don't balance and no others, each once and with its true gap.
- **`explain`** gives paths and loops that add up to exactly each edge's total, and no more of them than edges that carry flow. Each path leads from a source to a sink, each loop closes, neither passes a node twice, and each carries something. The paths make no loop between them, and each is the widest that the loops and the earlier paths leave room for. Every call also checks that each route is a real path or loop, and that no flow is left over.
- **`must_travel`** is exact, with loops or without. No explanation sends less along the stretch, and some explanation sends just that much. It refuses edges that join only if they all carry flow and one is there twice, and then it names the first to be met a second time.
- **`must_travel_through`** is exact in the same way, counting each pass through the nodes whichever edges it takes. It checks the names in the order given above, refuses nothing else, and names the right step. Where each step has just one edge, and `must_travel` gives an amount for those edges, it gives the same.
- **`certain_stretches`** lists only stretches that every explanation contains, with the amounts that `must_travel` gives. None is listed twice or has an edge twice, and none would still be certain with a new edge at either end. A loop is listed only from the start that's described above. Whatever has no edge twice and is in every explanation is part of a listed stretch, reading a listed loop as a ring. If it can't be made longer, it's listed itself, unless it's a listed loop from another start.
- **`edges_along`** succeeds just when it's given two or more nodes with exactly one edge from each to the next, and returns those edges.

In a flow with no loops, every trip is a path that passes no node twice, and there are no round trips. What's said of `must_travel` and `certain_stretches` then holds for explanations by such paths alone, and `must_travel` answers for any edges that join.

The proofs have limits. "Every explanation" means those whose trips start only at sources and end only at sinks, which is why depots and returns need names of their own. The proofs limit how many routes `explain` gives, but in some flows its loops are thousands of times longer than they need to be (see Speed). They say nothing of how long a call takes, and suppose that memory doesn't run out. They take Stet's standard library as given, including some code of it that isn't proved.

`stet add` doesn't use these proofs, so it still lists some possible panics, and loops in the code that may not end.

### What's only tested

Run `stet test --thorough --scripts` for all of these.

- **Which loops come back** is compared with a plain search, on random flows of up to 41 nodes. Other random flows, in four orders, test that loops which share no edge come back with each edge in just one loop. They also test that a way back adds at most one route to a line whose groups differ in size and share no edge.
- **The same input gives the same explanation** on random flows, even where paths tie. The compiler also checks that `Flow.new` and `explain` use no clock, random numbers or anything else outside their arguments.
- **The order** of the certain stretches is tested on random flows, and that of the gaps on examples.
- **The wording of failures** is tested on examples. So is which `StretchError` is given and what it names, where that isn't proved above.
- **The work** is measured on many shapes of flow. That of `certain_stretches` is in proportion to the flow and the answer. So is that of `explain`, in four orders, when it finds loops, at busy hubs, and for consignments between two hubs. `edges_along`, `must_travel` and `must_travel_through` don't slow down in a large flow, and the last doesn't with the number of ways to make the trip.

The tests also compare small random flows with a model that tries every path, trip and round trip and every explanation. test/large.stet runs flows of up to two million edges, and test/orders.stet runs large ones as given, reversed, sorted by name and shuffled.
