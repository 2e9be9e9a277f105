// Asking about a stretch by its nodes' names, whichever edges join them.

import random
import unravel { Edge, Flow }
import ./model
import ./samples {
  Shape, edges_of, flow_of, parcel_flow, parcels, random_flow, small_flow_with_loops,
}

// The amount, or the refusal, for names that have spaces between them.
fn answer(flow: Flow, names: Str) -> Text {
  "{flow.must_travel_through(names.words().map(name => "{name}"))}" catch e { "{e}" }
}

fn road_and_rail() -> Flow {
  Flow.new(edges_of("port>hub=30 port>hub=20 hub>south=50"), ["port"], ["south"])
}

test "road and rail both count, and are still different links for the other questions" {
  flow = road_and_rail()
  expect answer(flow, "port hub south") == "50" and answer(flow, "port hub") == "50"
  expect flow.edges_along(["port", "hub"]) fails :several_edges_between("port", "hub")
  expect flow.must_travel([0, 2]) == 30
}

fn refusal(names: Str) -> Text { answer(road_and_rail(), names) }

test refusal {
  ""               => "a stretch needs at least one edge"
  "port"           => "a stretch needs at least one edge"
  "moon"           => "a stretch needs at least one edge"
  "port hub moon"  => `no edge leads from "hub" to "moon"`
  "south hub port" => `no edge leads from "south" to "hub"`
}

fn with_empty_edges(names: Str) -> Text {
  answer(parcel_flow("{parcels} port>hub=0 north>hub=0"), names)
}

test with_empty_edges {
  "port hub south"      => "30"
  "airport hub south"   => "0"
  "hub north hub north" => "0"
  "north hub moon"      => `no edge leads from "hub" to "moon"`
}

test "a parallel edge that carries nothing stops `edges_along`, and not this" {
  flow = flow_of("s>a=4 s>a=0 a>t=4")
  expect answer(flow, "s a t") == "4"
  expect answer(flow, "s a moon") == `no edge leads from "a" to "moon"`
  expect flow.edges_along(["s", "a", each("t", "moon")]) fails :several_edges_between("s", "a")
}

test "all the edges of a step in the middle count" {
  expect answer(flow_of("s>a=50 a>b=10 a>b=15 a>b=25 b>t=50"), "s a b t") == "50"
}

fn by_shuttles(names: Str) -> Text {
  answer(Flow.new(edges_of("a>b=3 a>b=2 b>a=5"), [], []), names)
}

test by_shuttles {
  "a b a"     => "5"
  "b a b"     => "5"
  "a b a b"   => `the step from "a" to "b" is in the stretch more than once`
  "b a b a b" => `the step from "b" to "a" is in the stretch more than once`
  "a b a b c" => `no edge leads from "b" to "c"`
}

fn with_reloads(names: Str) -> Text { answer(flow_of("s>a=5 a>a=2 a>a=1 a>t=5"), names) }

test with_reloads {
  "a a"   => "3"
  "s a t" => "2"
  "a a a" => `the step from "a" to "a" is in the stretch more than once`
}

test "the first step to be met a second time is named, unless a later one carries nothing" {
  flow = flow_of("a>b=1 b>b=1 b>a=1 b>c=0 b>c=0")
  expect flow.must_travel_through(["a", "b", "b", "b", "a", "b"]) fails :repeated_step("b", "b")
  expect answer(flow, "a b b b a b c") == "0"
}

test "more can be certain of the nodes than of all the ways through them added up" {
  // The 10 that go north could all have come by road, or all by rail, but not both.
  flow = parcel_flow("port>hub=40 port>hub=30 hub>south=60 hub>north=10")
  expect flow.must_travel([0, 2]) == 30 and flow.must_travel([1, 2]) == 20
  expect answer(flow, "port hub south") == "60"

  // Here no one way is certain at all.
  expect answer(flow_of("s>m=1 s>m=1 m>t=1 m>t=1"), "s m t") == "2"
}

test "an amount can be more than fits in an Int" {
  huge = 9_000_000_000_000_000_000
  expect answer(flow_of("s>t={huge} s>t={huge}"), "s t") == "18000000000000000000"

  flow = flow_of("s>a={huge} a>t={huge} ".repeat(3) + "s>a=7 a>b=7 b>t=7")
  expect answer(flow, "s a t") == "27000000000000000000" and answer(flow, "s a b t") == "7"
}

// The same traffic, with some edges' totals shared out among parallel edges.
fn split_up(flow: Flow, edit rng: random.Rng) -> Flow {
  var edges = copy flow.edges
  for _ in 0..flow.edges.size {
    at = rng.below(edges.size)
    share = rng.below(edges[at].total + 1)
    edges[at].total -= share
    edges.push(Edge { ..edges[at], total: share })
  }

  rng.shuffle(edit edges)
  Flow.new(edges, flow.sources, flow.sinks)
}

test "the amount is the fewest passes that any explanation makes through the nodes" (seed: u64) {
  var rng = random.new(seed)
  flow = split_up(small_flow_with_loops(seed), edit rng)
  for names, least in model.least_passes_through(flow.edges) {
    expect flow.must_travel_through(names) == least
  }
}

// The same traffic, with no more than one edge from one node to another.
fn added_up(flow: Flow) -> Flow {
  var totals = Map<(Text, Text), Int>()
  for edge in flow.edges { totals.get_or_insert((edge.from, edge.to), 0) += edge.total }
  Flow.new(totals.map(((from, to), total) => Edge { from, to, total }), flow.sources, flow.sinks)
}

test "names give what single edges do, however those are then split up" (seed: u64) {
  var rng = random.new(seed)
  single = added_up(random_flow(edit rng, Shape {
    nodes: 2 + rng.below(20),
    paths: rng.below(8),
    loops: each(0, 1 + rng.below(6)),
    max_weight: [2, 1000, 1_000_000_000_000][rng.below(3)],
  }))

  flow = if each(false, true) { split_up(single, edit rng) } else { single }
  indexes = List.filled_by(single.edges.size, at => at)
  var steps = List<Int>(), onward = indexes
  while steps.size < 8 and rng.choice(onward) is some(step) {
    steps.push(step)
    names = single.nodes_along(steps)
    amount = single.must_travel(steps) catch :repeated_edge(edge) {
      Edge { from, to, .. } = single.edges[edge]
      expect answer(flow, names.join(" "))
        == "the step from \"{from}\" to \"{to}\" is in the stretch more than once"
      return
    }

    expect flow.must_travel_through(names) == amount
    onward = indexes.filter(next => single.edges[next].from == single.edges[step].to)
  }
}
