// Which loops `explain` gives. Totals that are made from known routes should come back as about
// that many, and about as short, however the edges are listed.

import random
import unravel { Edge, Explanation, Flow, Route }
import /test/common/edges { Order, in_order }
import ./model
import ./samples { edges_of, flow_of, larger_flow, listed, routes_of }

test "a loop may be one edge, a way back from the sink, or in the middle of a path" {
  expect routes_of(flow_of("a>a=3")) == "aa=3"
  expect routes_of(flow_of("s>t=5 t>s=2")) == "st=3 sts=2"
  expect routes_of(flow_of("s>a=2 a>b=5 b>a=3 b>t=2")) == "sabt=2 aba=3"
}

test "a visitor who may have gone back makes one path and one loop" {
  flow = Flow.new(edges_of("ad>home=1 home>item=4 item>home=3 item>paid=1"), ["ad"], ["paid"])
  expect routes_of(flow) == "adhomeitempaid=1 homeitemhome=3"
  expect listed(flow) == "3 [1, 2], 1 [0, 1], 1 [1, 3]"
}

test "returns make a loop, unless they end under a name of their own" {
  one = Flow.new(edges_of("warehouse>shop=10 shop>warehouse=3"), ["warehouse"], ["shop"])
  expect routes_of(one) == "warehouseshop=7 warehouseshopwarehouse=3"
  expect one.explain().loops.size == 1
  expect one.must_travel_through(["shop", "warehouse", "shop"]) == 3

  two = Flow.new(edges_of("warehouse>shop=10 shop>returns=3"), ["warehouse"], ["shop", "returns"])
  expect routes_of(two) == "warehouseshop=7 warehouseshopreturns=3"
  expect two.explain().loops.is_empty()
}

test "loops are found where the edge with most left leads to none" {
  flow = flow_of("s>a=9 a>t=9 a>b=5 a>c=4 b>a=3 b>c=2 c>a=6")
  Explanation { paths, loops } = flow.explain()
  expect paths == [Route { edges: [0, 1], weight: 9 }]
  expect loops.map(route => (route.weight, route.edges.sorted())).sorted()
    == [(2, [2, 5, 6]), (3, [2, 4]), (4, [3, 6])]
  expect listed(flow) == "9 [0], 9 [1], 4 [3, 6], 3 [2, 4], 2 [2, 5, 6]"
}

test "loops at one node may each carry the largest Int" {
  most = Int.max_value()
  flow = Flow.new(edges_of("a>b={most} b>a={most} b>b={most}"), [], [])
  Explanation { paths, loops } = flow.explain()
  expect paths.is_empty() and loops.map(route => route.weight) == [most, most]
  expect flow.must_travel_through(["a", "b", "a"]) == 0
}

test "a plain search finds the same loops, and no more" (seed: u64) {
  flow = larger_flow(seed)
  var left = copy flow.edges
  for route in flow.explain().loops {
    expect model.first_loop(left) == route
    left = model.without(left, route)
  }

  expect model.first_loop(left) is none
}

// A loop through a few of that many nodes, along edges of its own.
fn random_loop(edit rng: random.Rng, nodes: Int, total: Int) -> List<Edge> {
  stops = Set.of(List.filled_by(1 + rng.below(6), _ => "{rng.below(nodes)}")).keys()
  List.filled_by(stops.size, at => Edge {
    from: stops[at],
    to: stops[(at + 1) % stops.size],
    total,
  })
}

test "where loops share no edge, each edge comes back in just one loop" (seed: u64) {
  var rng = random.new(seed), edges = List<Edge>()
  nodes = 1 + rng.below(30)
  most = [1, 4, 1_000_000][rng.below(3)]
  for _ in 0..rng.below(40) {
    edges.extend(random_loop(edit rng, nodes, 1 + rng.below(most)))
  }

  for order in Order.all {
    loops = Flow.new(in_order(edges, order), [], []).explain().loops
    expect loops.flat_map(route => copy route.edges).sorted()
      == List.filled_by(edges.size, at => at)
  }
}

test "loops that share no edge and differ in weight come back just as they were" (seed: u64) {
  var rng = random.new(seed), totals = List.filled_by(rng.below(40), at => 1 + at)
  rng.shuffle(edit totals)
  nodes = 1 + rng.below(30)
  made = totals.map(total => random_loop(edit rng, nodes, total))

  for order in Order.all {
    loops = Flow.new(in_order(made.join([]), order), [], []).explain().loops
    expect loops.map(route => (route.weight, route.edges.size)).sorted()
      == made.map(edges => (edges[0].total, edges.size)).sorted()
  }
}

// Each group goes from "0" to the last stop along edges of its own, by some of the stops between.
fn random_line(edit rng: random.Rng, last: Int, groups: [Int]) -> List<Edge> {
  var edges = List<Edge>()
  for total in groups {
    var reached = 0
    for stop in 1..=last {
      if stop < last and rng.chance(0.2) { continue }
      edges.push(Edge { from: "{reached}", to: "{stop}", total })
      reached = stop
    }
  }

  edges
}

test "a way back costs at most one more route, however much of the traffic takes it" (seed: u64) {
  var rng = random.new(seed)
  last = 1 + rng.below(20)
  groups = Set.of(List.filled_by(1 + rng.below(20), _ => 1 + rng.below(1000))).keys()
  back = if rng.chance(0.3) { groups.sum() } else { rng.below(groups.sum()) }
  edges = random_line(edit rng, last, groups) + [Edge { from: "{last}", to: "0", total: back }]

  for order in Order.all {
    Explanation { paths, loops } = Flow.new(in_order(edges, order), ["0"], ["{last}"]).explain()
    expect loops.sum(route => route.weight) == back
    expect paths.size + loops.size <= groups.size + 1
  }
}
