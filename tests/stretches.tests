import random
import unravel { Flow }
import ./model
import ./samples { Shape, edges_of, flow_of, listed, named, parcel_flow, random_flow, random_ring }

// Two streams meet at m, and part again.
const crossing = "s>a=7 s>b=3 a>m=7 b>m=3 m>c=4 m>d=6 c>t=4 d>t=6 b>c=0"

fn through_crossing(nodes: Str) -> Int {
  flow = flow_of(crossing)
  flow.must_travel(flow.edges_along(named(nodes)))
}

test through_crossing {
  "sa"    => 7
  "sam"   => 7
  "amd"   => 3
  "samdt" => 3
  "amc"   => 1
  "bmd"   => 0
  "bmc"   => 0
  "sbct"  => 0
}

test "what starts or ends in the middle of a stretch needn't travel it" {
  flow = Flow.new(edges_of("s>r=8 r>t=10 t>u=4"), ["s", "r"], ["t", "u"])
  expect flow.must_travel([0, 1]) == 8 and flow.must_travel([1, 2]) == 4
  expect flow.must_travel([0, 1, 2]) == 2
}

test "an amount is exact where a node passes more than fits in an Int" {
  most = Int.max_value()
  flow = flow_of("s>a={most} s>a=5 a>t={most} a>t=5")
  expect flow.must_travel([0, 2]) == most - 5 and flow.must_travel([1, 3]) == 0
}

test "a loop changes nothing if it's elsewhere in the flow, or carries nothing" {
  expect flow_of("s>t=5 a>b=1 b>a=1").must_travel([0]) == 5
  expect flow_of("s>t=5 t>s=0").must_travel([0]) == 5
  expect flow_of("s>t=5 t>s=0").must_travel([0, 1, 0]) == 0
}

fn refusal(edges: Str, steps: [Int]) -> Text {
  "{flow_of(edges).must_travel(steps)}" catch e { "{e}" }
}

test refusal {
  "s>t=1", []              => "a stretch needs at least one edge"
  "s>t=1", [1]             => "there's no edge 1"
  "s>t=1", [0, -1]         => "there's no edge -1"
  "s>a=1 a>t=1", [1, 0]    => "edge 0 doesn't start where edge 1 ends"
  "a>b=1 b>a=1", [0, 1, 0] => "edge 0 is in the stretch more than once"
}

fn looked_up(nodes: Str) -> Text {
  "{flow_of("s>a=2 a>b=2 b>t=1 b>t=1").edges_along(named(nodes))}" catch e { "{e}" }
}

test looked_up {
  "sab" => "[0, 1]"
  "s"   => "a stretch needs at least one edge"
  "as"  => `no edge leads from "a" to "s"`
  "sax" => `no edge leads from "a" to "x"`
  "xa"  => `no edge leads from "x" to "a"`
  "abt" => `more than one edge leads from "b" to "t"`
}

test "a link that's listed twice is two links, and less is certain than of their sum" {
  twice = parcel_flow("port>hub=35 port>hub=35 airport>hub=30 hub>north=40 hub>south=60")
  expect twice.must_travel([0, 4]) == 0 and twice.must_travel([1, 4]) == 0
  expect twice.edges_along(["port", "hub"]) fails :several_edges_between("port", "hub")

  summed = parcel_flow()
  expect summed.must_travel(summed.edges_along(["port", "hub", "south"])) == 30
}

fn small_flow(seed: u64) -> Flow {
  var rng = random.new(seed)
  random_flow(edit rng, Shape {
    nodes: 2 + rng.below(6),
    paths: rng.below(5),
    loops: 0,
    max_weight: 3,
  })
}

test "what must travel a stretch is the least that any explanation sends along it" (seed: u64) {
  flow = small_flow(seed)
  for steps, least in model.least_sent(flow.edges) { expect flow.must_travel(steps) == least }
}

fn certain(edges: Str) -> Text { listed(flow_of(edges)) }

test certain {
  ""                        => ""
  "s>t=0"                   => ""
  "s>a=4 a>b=4 b>t=4"       => "4 [0, 1, 2]"
  crossing                  => "3 [0, 2, 5, 7], 3 [1, 3], 1 [0, 2, 4, 6]"
  "s>m=1 s>m=1 m>t=1 m>t=1" => "1 [0], 1 [1], 1 [2], 1 [3]"
}

test "a loop at a sink takes nothing from the way there" {
  expect certain("s>t=5 t>t=1") == "5 [0], 1 [1]"
}

test "the certain stretches are just the longest that every explanation contains" (seed: u64) {
  flow = small_flow(seed)
  longest = model.longest_certain(model.least_sent(flow.edges))
  stretches = flow.certain_stretches()
  expect stretches.size == longest.size
  expect Map.of(stretches, each => (copy each.edges, each.amount)) == longest
  expect stretches.map(each => (-each.amount, copy each.edges)).is_sorted()
}

// The longest walks that something must travel, found by growing each one an edge at a time.
fn grown_stretches(flow: Flow) -> Map<List<Int>, Int> {
  edges = flow.edges
  var waiting = List<List<Int>>(), longest = Map<List<Int>, Int>()
  for step, edge in edges {
    if edge.total > 0 { waiting.push([step]) }
  }

  while waiting.pop() is some(steps) {
    var can_grow = false
    for step, edge in edges {
      if steps.has(step) { continue }
      if edge.to == model.start_of(edges, steps) and flow.must_travel([step] + steps) > 0 {
        can_grow = true
      }

      if edge.from == model.end_of(edges, steps) and flow.must_travel(steps + [step]) > 0 {
        can_grow = true
        waiting.push(steps + [step])
      }
    }

    if not can_grow { longest[steps] = flow.must_travel(steps) }
  }

  longest
}

test "larger flows list just the stretches that can't be grown, in order" (seed: u64) {
  var rng = random.new(seed)
  flow = random_flow(edit rng, Shape {
    nodes: 2 + rng.below(40),
    paths: rng.below(20),
    loops: each(0, 1 + rng.below(12)),
    max_weight: [2, 1000, 1_000_000_000_000][rng.below(3)],
  })

  expect flow.certain_stretches() == model.as_listed(flow.edges, grown_stretches(flow))
}

// Long loops that are certain from some starts, and not from others, are rare in those flows.
test "a ring with ways on, off and across lists just the stretches that can't be grown" (
  seed: u64,
) {
  var rng = random.new(seed)
  flow = random_ring(edit rng)
  expect flow.certain_stretches() == model.as_listed(flow.edges, grown_stretches(flow))
}
