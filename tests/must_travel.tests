// How much must travel a stretch that's given by its edges.

import unravel { Flow }
import ./model
import ./samples {
  crossing, edges_of, flow_of, going_back, named, parcel_flow, parcels, reloading, roundabout, shop,
  shuttles, small_flow, small_flow_with_loops,
}

fn through_crossing(nodes: Str) -> Int {
  flow = flow_of(crossing)
  flow.must_travel(flow.edges_along(named(nodes)))
}

test through_crossing {
  "sa"    => 7
  "sam"   => 7
  "amd"   => 3
  "samdt" => 3
  "amc"   => 1
  "bmd"   => 0
  "bmc"   => 0
  "sbct"  => 0
}

test "what starts or ends in the middle of a stretch needn't travel it" {
  flow = Flow.new(edges_of("s>r=8 r>t=10 t>u=4"), ["s", "r"], ["t", "u"])
  expect flow.must_travel([0, 1]) == 8 and flow.must_travel([1, 2]) == 4
  expect flow.must_travel([0, 1, 2]) == 2
}

test "an amount is exact where a node passes more than fits in an Int" {
  most = Int.max_value()
  flow = flow_of("s>a={most} s>a=5 a>t={most} a>t=5")
  expect flow.must_travel([0, 2]) == most - 5 and flow.must_travel([1, 3]) == 0
}

test "a link that's listed twice is two links, and less is certain than of their sum" {
  twice = parcel_flow("port>hub=35 port>hub=35 airport>hub=30 hub>north=40 hub>south=60")
  expect twice.must_travel([0, 4]) == 0 and twice.must_travel([1, 4]) == 0
  expect twice.edges_along(["port", "hub"]) fails :several_edges_between("port", "hub")

  summed = parcel_flow()
  expect summed.must_travel(summed.edges_along(["port", "hub", "south"])) == 30
}

test "what must travel a stretch is the least that any explanation sends along it" (seed: u64) {
  flow = small_flow(seed)
  for steps, least in model.least_sent(flow.edges) { expect flow.must_travel(steps) == least }
}

test "a loop changes nothing if it's elsewhere in the flow, or carries nothing" {
  expect flow_of("s>t=5 a>b=1 b>a=1").must_travel([0]) == 5
  expect flow_of("s>t=5 t>s=0").must_travel([0]) == 5
  expect flow_of("s>t=5 t>s=0").must_travel([0, 1, 0]) == 0
}

test "one visitor who goes back leaves most of the answer standing" {
  flow = shop()
  expect flow.must_travel(flow.edges_along(["home", "item", "cart", "paid"])) == 500
  expect flow.must_travel(flow.edges_along(["home", "item", "home"])) == 0
}

fn must_travel(edges: Str, nodes: Str) -> Int {
  flow = flow_of(edges)
  flow.must_travel(flow.edges_along(named(nodes)))
}

test must_travel {
  going_back, "aba"  => 3
  going_back, "bab"  => 3
  going_back, "saba" => 0
  reloading, "saa"   => 0
  reloading, "aa"    => 2
  roundabout, "bcab" => 4
  roundabout, "abca" => 3
  roundabout, "cabc" => 3
}

test "a path of the explanation needn't be certain, even if it's the only one" {
  flow = flow_of(going_back)
  expect flow.explain().paths.map(path => copy path.edges) == [[0, 1, 3]]
  expect flow.must_travel([0, 1, 3]) == 0
}

test "a flow that only circulates has stretches too" {
  expect shuttles().must_travel([2, 0]) == 3 and shuttles().must_travel([0, 2, 1]) == 0
}

test "what must travel a stretch is the fewest passes that any explanation makes" (seed: u64) {
  flow = small_flow_with_loops(seed)
  for steps, least in model.least_passes(flow.edges) { expect flow.must_travel(steps) == least }
}

fn refusal(edges: Str, steps: [Int]) -> Text {
  "{flow_of(edges).must_travel(steps)}" catch e { "{e}" }
}

test refusal {
  "s>t=1", []              => "a stretch needs at least one edge"
  "s>t=1", [1]             => "there's no edge 1"
  "s>t=1", [0, -1]         => "there's no edge -1"
  "s>a=1 a>t=1", [1, 0]    => "edge 0 doesn't start where edge 1 ends"
  "a>b=1 b>a=1", [0, 1, 0] => "edge 0 is in the stretch more than once"
}

test "a stretch with an edge twice is refused, naming the first to be met a second time" {
  expect flow_of(going_back).must_travel([1, 2, 1]) fails :repeated_edge(1)
  expect flow_of(going_back).must_travel([0, 1, 2, 1, 2]) fails :repeated_edge(1)
  expect flow_of(reloading).must_travel([1, 1]) fails :repeated_edge(1)
  expect shuttles().must_travel([0, 2, 1, 2, 0]) fails :repeated_edge(2)
}

test "the other refusals, and an edge that carries nothing, come before a repeated edge" {
  expect flow_of(going_back).must_travel([]) fails :too_short
  expect flow_of(going_back).must_travel([1, 2, 1, 4]) fails :unknown_edge(4)
  expect flow_of(going_back).must_travel([1, 1]) fails :not_joined(1, 1)
  expect flow_of("{going_back} b>t=0").must_travel([1, 2, 1, 4, 0]) fails :not_joined(4, 0)
  expect flow_of("{going_back} b>t=0").must_travel([1, 2, 1, 4]) == 0

  flow = parcel_flow("{parcels} north>hub=0")
  expect flow.must_travel([0, 3]) == 30 and flow.must_travel([2, 4, 2]) == 0
}
