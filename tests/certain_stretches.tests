// The list of stretches that every explanation contains.

import random
import unravel { Flow }
import ./model
import ./samples {
  Shape, crossing, edges_of, flow_of, going_back, listed, random_flow, random_ring, reloading,
  roundabout, shop, shuttles, small_flow, small_flow_with_loops,
}

fn certain(edges: Str) -> Text { listed(flow_of(edges)) }

test certain {
  ""                        => ""
  "s>t=0"                   => ""
  "s>a=4 a>b=4 b>t=4"       => "4 [0, 1, 2]"
  crossing                  => "3 [0, 2, 5, 7], 3 [1, 3], 1 [0, 2, 4, 6]"
  "s>m=1 s>m=1 m>t=1 m>t=1" => "1 [0], 1 [1], 1 [2], 1 [3]"
}

test "a loop at a sink takes nothing from the way there" {
  expect certain("s>t=5 t>t=1") == "5 [0], 1 [1]"
}

test "the visitor who goes back is a stretch of their own" {
  expect listed(shop()) == "399 [0, 1, 2, 3], 200 [4], 200 [5], 101 [7], 100 [6], 1 [8]"
}

test "a loop is listed once, from its first edge if the starts tie" {
  expect listed(flow_of(going_back)) == "3 [1, 2], 1 [0, 1], 1 [1, 3]"
}

test "a loop with huge totals isn't followed round and round" {
  flow = flow_of("s>a=1 a>b=1000000000000000000 b>a=999999999999999999 b>t=1")
  expect listed(flow) == "999999999999999999 [1, 2], 1 [0, 1], 1 [1, 3]"

  most = Int.max_value()
  expect listed(flow_of("a>b={most} b>a={most} b>b={most}")) == "{most} [1, 0], {most} [2]"
}

test "an edge from a node to itself is a loop" {
  expect listed(flow_of(reloading)) == "3 [0, 2], 2 [1]"
}

test "a loop is listed from the start that has the largest amount" {
  expect listed(flow_of(roundabout)) == "4 [1, 2, 0], 1 [3], 1 [4]"
}

test "loops that use different parallel edges are different loops" {
  expect listed(shuttles()) == "3 [0, 2], 2 [1, 2]"
}

test "a part of a listed loop is listed too, if it can't be made longer" {
  flow = flow_of("a>b=5 b>c=5 c>d=5 d>a=5 s>a=3 a>t=3 s>b=2 b>t=2 s>d=2 d>t=2")
  expect listed(flow) == "3 [4], 3 [5], 2 [3, 0], 2 [6], 2 [7], 2 [8], 2 [9], 1 [0, 1, 2, 3]"
}

test "a depot with one name looks like traffic passing through, and with two it doesn't" {
  one = Flow.new(edges_of("port>depot=10 depot>shop=10"), ["port"], ["shop"])
  expect listed(one) == "10 [0, 1]"

  two = Flow.new(edges_of("port>in=10 out>shop=10"), ["port", "out"], ["in", "shop"])
  expect listed(two) == "10 [0], 10 [1]"
}

test "the list has just the longest stretches that every explanation passes" (seed: u64) {
  flow = small_flow_with_loops(seed)
  longest = model.longest_certain(model.least_passes(flow.edges))
  expect flow.certain_stretches() == model.as_listed(flow.edges, longest)
}

test "the certain stretches are just the longest that every explanation contains" (seed: u64) {
  flow = small_flow(seed)
  longest = model.longest_certain(model.least_sent(flow.edges))
  stretches = flow.certain_stretches()
  expect stretches.size == longest.size
  expect Map.of(stretches, each => (copy each.edges, each.amount)) == longest
  expect stretches.map(each => (-each.amount, copy each.edges)).is_sorted()
}

// The longest walks that something must travel, found by growing each one an edge at a time.
fn grown_stretches(flow: Flow) -> Map<List<Int>, Int> {
  edges = flow.edges
  var waiting = List<List<Int>>(), longest = Map<List<Int>, Int>()
  for step, edge in edges {
    if edge.total > 0 { waiting.push([step]) }
  }

  while waiting.pop() is some(steps) {
    var can_grow = false
    for step, edge in edges {
      if steps.has(step) { continue }
      if edge.to == model.start_of(edges, steps) and flow.must_travel([step] + steps) > 0 {
        can_grow = true
      }

      if edge.from == model.end_of(edges, steps) and flow.must_travel(steps + [step]) > 0 {
        can_grow = true
        waiting.push(steps + [step])
      }
    }

    if not can_grow { longest[steps] = flow.must_travel(steps) }
  }

  longest
}

test "larger flows list just the stretches that can't be grown, in order" (seed: u64) {
  var rng = random.new(seed)
  flow = random_flow(edit rng, Shape {
    nodes: 2 + rng.below(40),
    paths: rng.below(20),
    loops: each(0, 1 + rng.below(12)),
    max_weight: [2, 1000, 1_000_000_000_000][rng.below(3)],
  })

  expect flow.certain_stretches() == model.as_listed(flow.edges, grown_stretches(flow))
}

// Long loops that are certain from some starts, and not from others, are rare in those flows.
test "a ring with ways on, off and across lists just the stretches that can't be grown" (
  seed: u64,
) {
  var rng = random.new(seed)
  flow = random_ring(edit rng)
  expect flow.certain_stretches() == model.as_listed(flow.edges, grown_stretches(flow))
}
