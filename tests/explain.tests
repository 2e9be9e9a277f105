import unravel { Flow, Route }
import ./samples { edges_of, flow_of }

// Writes the paths and then the loops, as in "sat=5 aba=2".
fn routes_of(flow: Flow) -> Text {
  explanation = flow.explain()
  (explanation.paths + explanation.loops)
    .map(route => "{flow.nodes_along(route.edges).join("")}={route.weight}")
    .join(" ")
}

fn explained(edges: Str) -> Text { routes_of(flow_of(edges)) }

test explained {
  ""                        => ""
  "s>t=0"                   => ""
  "s>t=7"                   => "st=7"
  "a>a=3"                   => "aa=3"
  "s>t=5 t>s=2"             => "st=3 sts=2"
  "s>a=2 a>b=5 b>a=3 b>t=2" => "sabt=2 aba=3"
  "s>a=7 s>b=3 a>m=7 b>m=3 m>c=4 m>d=6 c>t=4 d>t=6" => "samdt=6 sbmct=3 samct=1"
}

test "the widest path needn't begin with the heaviest edge" {
  expect explained("s>a=6 a>t=3 a>b=3 b>t=3 s>c=4 c>t=4") == "sct=4 sat=3 sabt=3"
}

test "a tie goes to the edge that was given first" {
  expect explained("s>b=2 s>a=2 a>t=2 b>t=2") == "sbt=2 sat=2"
}

test "edges between the same nodes are kept apart" {
  expect flow_of("s>t=2 s>t=0 s>t=5").explain().paths
    == [Route { edges: [2], weight: 5 }, Route { edges: [0], weight: 2 }]
}

test "paths may pass through other sources and sinks" {
  flow = Flow.new(edges_of("s>r=3 r>t=10 t>u=4"), ["s", "r"], ["t", "u"])
  expect routes_of(flow) == "rt=6 srtu=3 rtu=1"
}

test "a node may pass more than fits in an Int" {
  most = Int.max_value()
  expect explained("s>a={most} s>a={most} a>t={most} a>t={most - 1} a>t=1")
    == "sat={most} sat={most - 1} sat=1"
}
