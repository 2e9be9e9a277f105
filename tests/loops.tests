// Stretches in flows that have loops.

import unravel { Flow }
import ./model
import ./samples { edges_of, flow_of, listed, named, parcel_flow, parcels, small_flow_with_loops }

// One visitor in a thousand goes back a page.
fn shop() -> Flow {
  edges = edges_of(
    "ad>home=701 home>item=701 item>cart=700 cart>paid=700 search>item=200 item>left=200 "
      + "search>home=100 home>left=101 item>home=1"
  )
  Flow.new(edges, ["ad", "search"], ["paid", "left"])
}

const going_back = "s>a=1 a>b=4 b>a=3 b>t=1"
const reloading = "s>a=5 a>a=2 a>t=5"
const roundabout = "a>b=4 b>c=4 c>a=4 s>b=1 b>t=1"

fn shuttles() -> Flow { Flow.new(edges_of("a>b=3 a>b=2 b>a=5"), [], []) }

test "one visitor who goes back leaves most of the answer standing" {
  flow = shop()
  expect flow.must_travel(flow.edges_along(["home", "item", "cart", "paid"])) == 500
  expect flow.must_travel(flow.edges_along(["home", "item", "home"])) == 0
}

fn must_travel(edges: Str, nodes: Str) -> Int {
  flow = flow_of(edges)
  flow.must_travel(flow.edges_along(named(nodes)))
}

test must_travel {
  going_back, "aba"  => 3
  going_back, "bab"  => 3
  going_back, "saba" => 0
  reloading, "saa"   => 0
  reloading, "aa"    => 2
  roundabout, "bcab" => 4
  roundabout, "abca" => 3
  roundabout, "cabc" => 3
}

test "a path of the explanation needn't be certain, even if it's the only one" {
  flow = flow_of(going_back)
  expect flow.explain().paths.map(path => copy path.edges) == [[0, 1, 3]]
  expect flow.must_travel([0, 1, 3]) == 0
}

test "a flow that only circulates has stretches too" {
  expect shuttles().must_travel([2, 0]) == 3 and shuttles().must_travel([0, 2, 1]) == 0
}

test "a stretch with an edge twice is refused, naming the first to be met a second time" {
  expect flow_of(going_back).must_travel([1, 2, 1]) fails :repeated_edge(1)
  expect flow_of(going_back).must_travel([0, 1, 2, 1, 2]) fails :repeated_edge(1)
  expect flow_of(reloading).must_travel([1, 1]) fails :repeated_edge(1)
  expect shuttles().must_travel([0, 2, 1, 2, 0]) fails :repeated_edge(2)
}

test "the other refusals, and an edge that carries nothing, come before a repeated edge" {
  expect flow_of(going_back).must_travel([]) fails :too_short
  expect flow_of(going_back).must_travel([1, 2, 1, 4]) fails :unknown_edge(4)
  expect flow_of(going_back).must_travel([1, 1]) fails :not_joined(1, 1)
  expect flow_of("{going_back} b>t=0").must_travel([1, 2, 1, 4, 0]) fails :not_joined(4, 0)
  expect flow_of("{going_back} b>t=0").must_travel([1, 2, 1, 4]) == 0

  flow = parcel_flow("{parcels} north>hub=0")
  expect flow.must_travel([0, 3]) == 30 and flow.must_travel([2, 4, 2]) == 0
}

test "the visitor who goes back is a stretch of their own" {
  expect listed(shop()) == "399 [0, 1, 2, 3], 200 [4], 200 [5], 101 [7], 100 [6], 1 [8]"
}

test "a loop is listed once, from its first edge if the starts tie" {
  expect listed(flow_of(going_back)) == "3 [1, 2], 1 [0, 1], 1 [1, 3]"
}

test "a loop with huge totals isn't followed round and round" {
  flow = flow_of("s>a=1 a>b=1000000000000000000 b>a=999999999999999999 b>t=1")
  expect listed(flow) == "999999999999999999 [1, 2], 1 [0, 1], 1 [1, 3]"

  most = Int.max_value()
  expect listed(flow_of("a>b={most} b>a={most} b>b={most}")) == "{most} [1, 0], {most} [2]"
}

test "an edge from a node to itself is a loop" {
  expect listed(flow_of(reloading)) == "3 [0, 2], 2 [1]"
}

test "a loop is listed from the start that has the largest amount" {
  expect listed(flow_of(roundabout)) == "4 [1, 2, 0], 1 [3], 1 [4]"
}

test "loops that use different parallel edges are different loops" {
  expect listed(shuttles()) == "3 [0, 2], 2 [1, 2]"
}

test "a part of a listed loop is listed too, if it can't be made longer" {
  flow = flow_of("a>b=5 b>c=5 c>d=5 d>a=5 s>a=3 a>t=3 s>b=2 b>t=2 s>d=2 d>t=2")
  expect listed(flow) == "3 [4], 3 [5], 2 [3, 0], 2 [6], 2 [7], 2 [8], 2 [9], 1 [0, 1, 2, 3]"
}

test "a depot with one name looks like traffic passing through, and with two it doesn't" {
  one = Flow.new(edges_of("port>depot=10 depot>shop=10"), ["port"], ["shop"])
  expect listed(one) == "10 [0, 1]"

  two = Flow.new(edges_of("port>in=10 out>shop=10"), ["port", "out"], ["in", "shop"])
  expect listed(two) == "10 [0], 10 [1]"
}

test "what must travel a stretch is the fewest passes that any explanation makes" (seed: u64) {
  flow = small_flow_with_loops(seed)
  for steps, least in model.least_passes(flow.edges) { expect flow.must_travel(steps) == least }
}

test "the list has just the longest stretches that every explanation passes" (seed: u64) {
  flow = small_flow_with_loops(seed)
  longest = model.longest_certain(model.least_passes(flow.edges))
  expect flow.certain_stretches() == model.as_listed(flow.edges, longest)
}
