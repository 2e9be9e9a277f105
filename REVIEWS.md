# Reviews

## 2027-01-07, at e153c9b

I found one bug, of time and memory, and no wrong amount, route or refusal.

### Bug: `explain` takes gigabytes, and up to a minute or more, on traffic made of short loops

**Input.** Visitors go from the home page to a page, on to the next page, and back home. Each page gets one visitor fewer from home than the page before. There are no sources or sinks.

```stet
var edges = List<Edge>()
for i in 0..n {
  edges.push(Edge { from: "home", to: "p{i}", total: n - i })
  edges.push(Edge { from: "p{i}", to: "p{i + 1}", total: n - i })
}

for i in 0..n { edges.push(Edge { from: "p{i + 1}", to: "home", total: n - i }) }
explanation = Flow.new(edges, [], []).explain()
```

**Right answer.** Any valid explanation, in seconds and in ordinary memory. The totals were made from n loops of three edges, and SPEC.md asks for a short list. If the edges back home are listed first, `explain` itself gives n loops of three edges, in 0.01 s or less at each size below.

**What it did,** in a program made by `stet build`:

| n | Edges | Time | Memory | Loops | Edges in those loops |
|-|-|-|-|-|-|
| 10,000 | 30,000 | 0.9 s | 0.4 GB | 19,999 | 50 million |
| 20,000 | 60,000 | 3.8 s | 1.6 GB | 39,999 | 200 million |
| 50,000 | 150,000 | 27 s | 10 GB | 99,999 | 1,250 million |
| 100,000 | 300,000 | I stopped it at 35 s | 12 GB by then | No answer | |

At that rate, the last needs about 40 GB.

**Random traffic shows it too.** Both of these have 300,000 nodes, and random weights from 1 to a million.
- A million random pairs of nodes each send the same amount both ways, which makes 2 million edges. With the edges shuffled, it took 67 s and 5.9 GB, for 1.55 million loops of 410 edges on average. With each pair's edges side by side, it took 0.8 s, for a million loops.
- 300,000 trips each lead from one source through six random nodes to one sink, which makes 1.9 million edges. It took 56 s and 4.7 GB, for 1.4 million routes or more, with the edges in the trips' order or sorted by their nodes.

NOTES.md says that loops are taken as they're met, and README.md that this costs "the flow's size plus the loops' lengths". Both hold here, and so would the limit in tests/speed.tests, since it grows with the answer. But nothing limits those lengths, and README.md's list of slow shapes speaks only of paths.

### For the owner to decide

README.md or NOTES.md names each of these, so I don't count them as bugs. Each could still hurt a user.
1. **Returns are taken to be sent out again.** Take port > shop 100 and shop > port 30, with port as the source and shop as the sink. I'm told that 30 must travel shop, port, shop, which is false if the returns stayed at the port. It's the gap that README.md warns of for a depot, but it applies to sources and sinks too.
2. **Asking by names can give more than the ticket's sum.** NOTES.md's open question gives 30 by road, 20 by rail and 60 by names, where the ticket's sentence says 50. Every explanation does send 60, so I'd keep it.
3. **`certain_stretches` leaves out what's certain only by names.** In README.md's first flow, list port > hub twice with 35 each. 30 must travel port, hub, south, but the list has only single edges, so a user has to guess which names to ask about.
4. **A large grid takes over a minute.** `explain` took 8 s on a square grid of 200,000 edges, as README.md says, and 82 s on one of a million.

### What I tried

All of it went through a separate project that added the package with `stet add`.
- 13,773 small random flows, against a model of my own that tries every explanation, and 18,253 flows of up to 30 nodes, against a plain search. They had ties, loops, parallel and empty edges, flow through sources and sinks, totals up to the largest Int, and odd names, such as empty ones and two spellings of é. I checked both kinds of amount, the certain stretches and their order, the lookups, and the refusals' order and wording. For `explain`, I checked the routes, their sums and number, that each path is the widest left, and that a second run gives the same.
- 1,747 sets of totals that have to be refused, comparing each whole message.
- README.md's three programs, the ticket's case 8, an empty flow, unknown edges, and edges that don't join.
- The times of flows of up to two million edges, many in several orders: visits to a site, two-way streets, hubs in a row, rings, parallel edges and long names. `certain_stretches` kept in proportion to the flow and its answer wherever I timed it.
- Each thing that README.md calls proved, against its claims. None says more than they do, but it left out what the proofs take "balance" and "explanation" to mean, and that they allow very long loops.
