// Runs large flows of awkward shapes through the built package, and prints how long each call
// takes. It fails if `explain`, `certain_stretches` or `must_travel_through` takes far longer than
// it should.

import random
import tasks
import unravel { Edge, Explanation, Flow, Stretch }
import ./common/checks { Wrong, check, explained, patience }
import ./common/edges { link, turned_around }

// One path, much longer than a stack is deep.
fn chain(length: Int) -> List<Edge> {
  List.filled_by(length, at => {
    link(if at == 0 { "s" } else { "{at}" }, if at == length - 1 { "t" } else { "{at + 1}" }, 7)
  })
}

// Many short paths that all pass one hub.
fn hub(spokes: Int) -> List<Edge> {
  var edges = List<Edge>()
  for at in 1..=spokes {
    edges.extend([link("s", "hub", at), link("hub", "t", spokes + 1 - at)])
  }

  edges
}

// A hub with wide ways in, and many narrow ways out that all differ in size.
fn funnel(ways_in: Int, ways_out: Int) -> List<Edge> {
  var edges = List.filled_by(ways_out, at => link("hub", "t", (at + 1) * ways_in))
  for _ in 0..ways_in { edges.push(link("s", "hub", ways_out * (ways_out + 1) / 2)) }
  edges
}

// A heavy trunk, with a little joining and leaving at each node.
fn trunk(length: Int) -> List<Edge> {
  var edges: List<Edge> = [link("s", "0", 1 << 40), link("{length}", "t", 1 << 40)]
  for at in 0..length {
    edges.extend([link("s", "{at}", 1), link("{at}", "t", 1), link("{at}", "{at + 1}", 1 << 40)])
  }

  edges
}

// Many ways onto a line that keeps forking. Its stretches are short, but any explanation has as
// many paths as ways on, and each is as long as the line.
fn forks(count: Int) -> List<Edge> {
  var edges = List.filled_by(count, _ => link("s", "0", 3))
  for at in 0..count {
    next = if at == count - 1 { "t" } else { "{at + 1}" }
    edges.extend([link("{at}", next, count), link("{at}", next, 2 * count)])
  }

  edges
}

// The totals of random trips through layers of nodes, or of random round trips.
fn layers(depth: Int, breadth: Int, trips: Int, is_circular: Bool) -> List<Edge> {
  var rng = random.new(1), totals = Map<(Text, Text), Int>()
  for _ in 0..trips {
    weight = 1 + rng.below(1_000_000)
    var place = rng.below(breadth)
    start = if is_circular { "0/{place}" } else { "s" }
    var node = copy start
    for layer in 1..=depth {
      place = (place + rng.below(5)) % breadth
      next = "{layer}/{place}"
      totals.get_or_insert((node, next), 0) += weight
      node = next
    }

    totals.get_or_insert((node, if is_circular { start } else { "t" }), 0) += weight
  }

  totals.map(((from, to), total) => link(from, to, total))
}

// Pairs of nodes that each send the other 1.
fn pairs(count: Int) -> List<Edge> {
  var edges = List<Edge>()
  for at in 0..count {
    edges.extend([link("a{at}", "b{at}", 1), link("b{at}", "a{at}", 1)])
  }

  edges
}

// Edges, with their own sources and sinks.
data Totals { edges: List<Edge>, sources: List<Text>, sinks: List<Text> }

// A few suppliers send the same to a hub, which sends different amounts to many customers. Every
// name begins with `area`.
fn deliveries(area: Str) -> Totals {
  sources = List.filled_by(10_000, at => "{area}s{at}")
  sinks = List.filled_by(100_000, at => "{area}c{at}")
  var edges = sources.map(name => link(name, "{area}hub", 4_999_215))
  for at, name in sinks {
    edges.push(link("{area}hub", name, 1 + at * 7919 % 1_000_000))
  }

  Totals { edges, sources, sinks }
}

fn Totals.reversed(self) -> Totals {
  Totals { edges: turned_around(@edges), sources: @sinks, sinks: @sources }
}

fn Totals.beside(self, other: Totals) -> Totals {
  Totals {
    edges: @edges + other.edges,
    sources: @sources + other.sources,
    sinks: @sinks + other.sinks,
  }
}

fn run(
  name: Str,
  edges: [Edge],
  sources: [Text] = ["s"],
  sinks: [Text] = ["t"],
) -> ignorable Explanation {
  started = Clock.monotonic()
  flow = Flow.new(edges, sources, sinks)
  Console.print("{name}: {edges.size} edges checked in {Clock.monotonic() - started}")
  explanation = explained(name, flow)
  run_stretches(name, flow)
  explanation
}

fn run_pairs() {
  Explanation { paths, loops } = run("pairs", pairs(100_000), sources: [], sinks: [])
  check(paths.is_empty() and loops.size == 100_000, "the pairs should make one loop each")
  check(loops.all(route => route.weight == 1), "each pair's loop should carry 1")
}

// The first paths should be those of the busiest customers, in any order.
fn run_hubs(name: Str, totals: Totals, busiest: [Text]) {
  Explanation { paths, loops } = run(name, totals.edges, totals.sources, totals.sinks)
  first = paths[..busiest.size]
  ends = first.flat_map(path => {
    [copy totals.edges[path.edges[0]].from, copy totals.edges[path.edges[path.edges.size - 1]].to]
  })

  check(loops.is_empty(), "{name} should have no loop")
  check(first.all(path => path.weight == 999_950), "{name} should begin with its largest orders")
  check(busiest.all(each => ends.has(each)), "{name} should begin with its busiest customers")
}

fn run_stretches(name: Str, flow: Flow) -> ignorable List<Stretch> {
  started = Clock.monotonic()
  stretches = tasks.isolated(patience, () => flow.certain_stretches()) catch report {
    fail Wrong { what: "{name} has no list of stretches: {report}" }
  }

  Console.print("  {stretches.size} stretches in {Clock.monotonic() - started}")

  var is_covered = List.filled(flow.edges.size, false)
  for stretch in stretches {
    check(flow.must_travel(stretch.edges) == stretch.amount, "a stretch should have one amount")
    for step in stretch.edges { is_covered[step] = true }
  }

  check(not is_covered.has(false), "each edge of {name} should be in a stretch")
  stretches
}

// A long way, and one traveler who goes back to its start.
fn run_way_back(length: Int) {
  Console.print("a way back after {length} edges:")
  edges =
    List.filled_by(length, at => link("n{at}", "n{at + 1}", 10)) + [link("n{length}", "n0", 1)]
  flow = Flow.new(edges, ["n0"], ["n{length}"])
  all = List.filled_by(edges.size, at => at)
  check(flow.must_travel(all[..length]) == 10, "10 must go the long way")
  check(
    run_stretches("a way back", flow) == [Stretch { edges: all, amount: 1 }],
    "the way back should make one loop, from edge 0",
  )
}

// From each page of a site, one visitor goes back home and two leave.
fn run_pages(count: Int) {
  Console.print("{count} pages:")
  var edges: List<Edge> = [link("s", "home", 2 * count)]
  for at in 0..count {
    edges.extend([link("home", "p{at}", 3), link("p{at}", "home", 1), link("p{at}", "t", 2)])
  }

  expected = [Stretch { edges: [0], amount: 2 * count }]
    + List.filled_by(count, at => Stretch { edges: [3 * at + 1, 3 * at + 3], amount: 2 })
    + List.filled_by(count, at => Stretch { edges: [3 * at + 1, 3 * at + 2], amount: 1 })
  check(
    run_stretches("pages", Flow.new(edges, ["s"], ["t"])) == expected,
    "each page should have a way out and a way back",
  )
}

// A long way, where each step has a road that carries nothing and a railway that carries 5.
fn run_by_names(length: Int) {
  names = List.filled_by(length + 1, at => "n{at}")
  edges = List.filled_by(2 * length, at => link(names[at / 2], names[at / 2 + 1], at % 2 * 5))
  flow = Flow.new(edges, [names[0]], [names[length]])
  started = Clock.monotonic()
  amount = tasks.isolated(patience, () => flow.must_travel_through(names))
  Console.print("{names.size} names answered in {Clock.monotonic() - started}")
  check(amount == 5, "5 must go through all the names")
}

fn main() {
  run("chain", chain(1_000_000))
  run("hub", hub(100_000))
  run("funnel", funnel(300, 30_000))
  run("large funnel", funnel(100_000, 900_000))
  run("trunk", trunk(100_000))
  run("wide layers", layers(20, 1000, 50_000, false))
  run("deep layers", layers(200, 20, 2000, false))
  run("round trips", layers(20, 1000, 50_000, true))
  run_pairs()
  run_hubs("deliveries", deliveries(""), ["c98371"])
  run_hubs("collections", deliveries("").reversed(), ["c98371"])
  run_hubs("both", deliveries("").beside(deliveries("far ").reversed()), ["c98371", "far c98371"])

  for length in [100_000, 1_000_000] { run_way_back(length) }
  for count in [100_000, 333_333] { run_pages(count) }
  for length in [100_000, 1_000_000] { run_by_names(length) }

  // This is beyond `explain`, which listing the stretches mustn't depend on.
  Console.print("forks:")
  run_stretches("forks", Flow.new(forks(300_000), ["s"], ["t"]))
}
