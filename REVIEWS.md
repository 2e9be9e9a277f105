# Reviews

## 2027-01-07, at e153c9b

I found one bug, of time and memory, and no wrong amount, route or refusal.

### Bug: `explain` takes gigabytes, and up to a minute or more, on traffic made of short loops

**Input.** Visitors go from the home page to a page, on to the next page, and back home. Each page gets one visitor fewer from home than the page before. There are no sources or sinks.

```stet
var edges = List<Edge>()
for i in 0..n {
  edges.push(Edge { from: "home", to: "p{i}", total: n - i })
  edges.push(Edge { from: "p{i}", to: "p{i + 1}", total: n - i })
}

for i in 0..n { edges.push(Edge { from: "p{i + 1}", to: "home", total: n - i }) }
explanation = Flow.new(edges, [], []).explain()
```

**Right answer.** Any valid explanation, in seconds and in ordinary memory. The totals were made from n loops of three edges, and SPEC.md asks for a short list. If the edges back home are listed first, `explain` itself gives n loops of three edges, in 0.01 s or less at each size below.

**What it did,** in a program made by `stet build`:

| n | Edges | Time | Memory | Loops | Edges in those loops |
|-|-|-|-|-|-|
| 10,000 | 30,000 | 0.9 s | 0.4 GB | 19,999 | 50 million |
| 20,000 | 60,000 | 3.8 s | 1.6 GB | 39,999 | 200 million |
| 50,000 | 150,000 | 27 s | 10 GB | 99,999 | 1,250 million |
| 100,000 | 300,000 | I stopped it at 35 s | 12 GB by then | No answer | |

At that rate, the last needs about 40 GB.

**Random traffic shows it too.** Both of these have 300,000 nodes, and random weights from 1 to a million.
- A million random pairs of nodes each send the same amount both ways, which makes 2 million edges. With the edges shuffled, it took 67 s and 5.9 GB, for 1.55 million loops of 410 edges on average. With each pair's edges side by side, it took 0.8 s, for a million loops.
- 300,000 trips each lead from one source through six random nodes to one sink, which makes 1.9 million edges. It took 56 s and 4.7 GB, for 1.4 million routes or more, with the edges in the trips' order or sorted by their nodes.

NOTES.md says that loops are taken as they're met, and README.md that this costs "the flow's size plus the loops' lengths". Both hold here, and so would the limit in tests/speed.tests, since it grows with the answer. But nothing limits those lengths, and README.md's list of slow shapes speaks only of paths.

### For the owner to decide

README.md or NOTES.md names each of these, so I don't count them as bugs. Each could still hurt a user.
1. **Returns are taken to be sent out again.** Take port > shop 100 and shop > port 30, with port as the source and shop as the sink. I'm told that 30 must travel shop, port, shop, which is false if the returns stayed at the port. It's the gap that README.md warns of for a depot, but it applies to sources and sinks too.
2. **Asking by names can give more than the ticket's sum.** NOTES.md's open question gives 30 by road, 20 by rail and 60 by names, where the ticket's sentence says 50. Every explanation does send 60, so I'd keep it.
3. **`certain_stretches` leaves out what's certain only by names.** In README.md's first flow, list port > hub twice with 35 each. 30 must travel port, hub, south, but the list has only single edges, so a user has to guess which names to ask about.
4. **A large grid takes over a minute.** `explain` took 8 s on a square grid of 200,000 edges, as README.md says, and 82 s on one of a million.

### What I tried

All of it went through a separate project that added the package with `stet add`.
- 13,773 small random flows, against a model of my own that tries every explanation, and 18,253 flows of up to 30 nodes, against a plain search. They had ties, loops, parallel and empty edges, flow through sources and sinks, totals up to the largest Int, and odd names, such as empty ones and two spellings of é. I checked both kinds of amount, the certain stretches and their order, the lookups, and the refusals' order and wording. For `explain`, I checked the routes, their sums and number, that each path is the widest left, and that a second run gives the same.
- 1,747 sets of totals that have to be refused, comparing each whole message.
- README.md's three programs, the ticket's case 8, an empty flow, unknown edges, and edges that don't join.
- The times of flows of up to two million edges, many in several orders: visits to a site, two-way streets, hubs in a row, rings, parallel edges and long names. `certain_stretches` kept in proportion to the flow and its answer wherever I timed it.
- Each thing that README.md calls proved, against its claims. None says more than they do, but it left out what the proofs take "balance" and "explanation" to mean, and that they allow very long loops.

## 2027-01-07, at aabfc29

I looked where the review above didn't. I found one more bug, of time, and no wrong amount, route or refusal. The code hasn't changed, so the bug above is still open.

### Bug: `explain` takes ten minutes between two hubs once the edges are sorted by name

**Input.** Each of n suppliers sends one consignment to a customer of its own, by way of the port, a depot and the hub. Each depot handles ten. There are no loops. The suppliers are the sources, and the customers are the sinks.

```stet
var edges = List<Edge>(), loads = List.filled(n / 10, 0)
for i in 0..n {
  total = 1 + i * 7919 % 1_000_000
  supplier: Text = if i % 2 == 0 { "a{i}" } else { "z{i}" }
  edges.push(Edge { from: supplier, to: "port", total })
  edges.push(Edge { from: "hub", to: "c{i}", total })
  loads[i / 10] += total
}

for j, total in loads {
  edges.push(Edge { from: "port", to: "d{j}", total })
  edges.push(Edge { from: "d{j}", to: "hub", total })
}

edges.sort_by(edge => edge.from[..])
```

**Right answer.** About n paths of four edges each, in seconds. `explain` itself does that for the same edges if the last line is left out, and a table of totals is often sorted by name.

**What it did,** in a program made by `stet build`, on a machine that was running my other trials for some of the time:

| n | Edges | Unsorted | Sorted | Paths, when sorted |
|-|-|-|-|-|
| 100,000 | 220,000 | 0.3 s | 14 s | 109,555 |
| 200,000 | 440,000 | 0.6 s | 88 s | 219,286 |
| 400,000 | 880,000 | 1.5 s | 610 s | 439,153 |

Shuffling the edges does the same. With 100,000 consignments, random depots and random sizes, it took 14 s for sizes up to a million, 7 s for sizes up to 10,000, and 1.4 s for sizes up to 100. Unlike the bug above, the answer is small.

README.md does list two hubs as slow, at "about 5 s", if their totals "keep taking turns to be the largest". I still count this as a bug. It takes only that each consignment leaves at the size that it came in, and README.md doesn't warn that the order of the edges matters, or that twice as many take six times as long.

### For the owner to decide

1. **With loops, the list of routes can be a thousand times longer than it needs to be.** The review above measured how long the loops are, and this is how many there are. Join each of n0 to n999 to the next node by 100 links that carry 1³, 2³, and so on to 100³, and shuffle the edges. `explain` gives the 100 paths from n0 to n1000. Add n1000 > n0 25,502,500, so that it all comes back. Now 100 loops would do, and it gives 96,824, in 0.8 GB. If only a tenth comes back, it gives 9,201 routes. SPEC.md asks for a short list, but NOTES.md says that loops aren't taken widest first, and the ticket on busy hubs said that they stay as they are. I'd settle this along with the bug above.
2. **The list of certain stretches can take gigabytes.** Take a line of 30,000 edges that each carry 15,000, where 1 gets on and 1 gets off at each stop between its ends. That's 89,998 edges, and the list has 225 million, which takes 1.7 s and 3.6 GB. It grows with the square of the size. The rules call for that list, but README.md warns of large answers only for `explain`, and a caller can't ask for just the first few.
3. **An uncaught refusal shows only the first gaps.** With 100 or a million nodes that don't balance, a `main` that fails, as README.md's would, logs 20 whole gaps, part of the next and "...". That's how Stet logs a failure, and the message that a caller catches has them all. But the log doesn't say how many there are.

### What I tried

All but the demo went through separate projects that added the package with `stet add`.
- Other ways to build. 3,000 flows gave the same routes, stretches, amounts and refusals, byte for byte, in a native build, a `--dev` build, JavaScript and Wasm. They had totals around 2^31, 2^53 and 2^63, names such as `__proto__` or with a NUL or an emoji, and one loop of 200,001 edges.
- `stet release` of README.md's first program, `stet prove deps`, and the demo.
- 16 tasks that ask about one Flow, after its caller has changed the list that it was made from.
- The times and numbers of routes for 17 kinds of flow made from known trips, each in order, shuffled and reversed: hubs, tiers, trees, a warehouse by day and a bus line. Only the bug's shape took over 3 s. Hubs with returns, and crossing trips on a street grid, were quick too.
- The times for a hub whose totals are all the largest Int, totals that halve 62 times, rings with uneven crossings, and names that might hash alike.
- A refusal with a million gaps, and one whose name has quotes, a newline and an escape code. The message has the name as it was given, and the log escapes its control characters.
