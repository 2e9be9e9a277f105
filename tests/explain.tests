// The paths that `explain` gives, and what holds of any explanation. loops.tests has its loops.

import random
import unravel { Edge, Explanation, Flow, Route }
import ./model
import ./samples { Shape, edges_of, flow_of, larger_flow, parcel_flow, random_flow, routes_of }

fn explained(edges: Str) -> Text { routes_of(flow_of(edges)) }

test explained {
  ""      => ""
  "s>t=0" => ""
  "s>t=7" => "st=7"
  "s>a=7 s>b=3 a>m=7 b>m=3 m>c=4 m>d=6 c>t=4 d>t=6" => "samdt=6 sbmct=3 samct=1"
}

test "the README's flow has the README's paths" {
  expect routes_of(parcel_flow()) == "porthubsouth=60 airporthubnorth=30 porthubnorth=10"
}

test "the widest path needn't begin with the heaviest edge" {
  expect explained("s>a=6 a>t=3 a>b=3 b>t=3 s>c=4 c>t=4") == "sct=4 sabt=3 sat=3"
}

test "of two paths that tie, the same one comes first every time" {
  edges = "s>b=2 s>a=2 a>t=2 b>t=2"
  flow = flow_of(edges)
  expect routes_of(flow) == "sat=2 sbt=2"
  expect flow.explain() == flow.explain() and flow.explain() == flow_of(edges).explain()
}

test "a path that ends at a sink may tie with one that goes on" {
  flow = Flow.new(edges_of("s>t=4 t>u=2"), ["s"], ["u", "t"])
  expect routes_of(flow) == "st=2 stu=2"
}

test "paths from different sources may tie" {
  flow = Flow.new(edges_of("x>b=0 a>t=2 c>t=2 b>t=2"), ["c", "a", "b"], ["t"])
  expect routes_of(flow) == "at=2 bt=2 ct=2"
}

test "paths may tie though one has a wider way on" {
  expect explained("s>m=2 s>m=2 s>m=1 m>a=2 m>b=3 a>t=2 b>t=3") == "smat=2 smbt=2 smbt=1"
}

test "edges between the same nodes are kept apart" {
  expect flow_of("s>t=2 s>t=0 s>t=5").explain().paths
    == [Route { edges: [2], weight: 5 }, Route { edges: [0], weight: 2 }]
}

test "paths may pass through other sources and sinks" {
  flow = Flow.new(edges_of("s>r=3 r>t=10 t>u=4"), ["s", "r"], ["t", "u"])
  expect routes_of(flow) == "rt=6 srtu=3 rtu=1"
}

test "a node may pass more than fits in an Int" {
  most = Int.max_value()
  expect explained("s>a={most} s>a={most} a>t={most} a>t={most - 1} a>t=1")
    == "sat={most} sat={most - 1} sat=1"
}

// The nodes that a route passes, having checked that its edges join.
fn nodes_of(edges: [Edge], route: Route) -> List<Text> {
  var nodes: List<Text> = [edges[route.edges[0]].from]
  for step in route.edges {
    expect nodes.last() == edges[step].from
    nodes.push(edges[step].to)
  }

  nodes
}

test "a few real routes add up to the totals, and each path is the widest left" (seed: u64) {
  var rng = random.new(seed)
  flow = random_flow(edit rng, Shape {
    nodes: 2 + rng.below(6),
    paths: rng.below(8),
    loops: rng.below(4),
    max_weight: [1, 4, 1000][rng.below(3)],
  })

  Explanation { paths, loops } = flow.explain()
  expect paths.size + loops.size <= flow.edges.count(edge => edge.total > 0)

  var left = copy flow.edges
  for route in loops {
    nodes = nodes_of(left, route)
    expect route.weight > 0 and nodes.last() == nodes[0] and Set.of(nodes).size == nodes.size - 1
    left = model.without(left, route)
  }

  expect model.walks(left).all(walk => model.start_of(left, walk) != model.end_of(left, walk))

  for path in paths {
    nodes = nodes_of(left, path)
    expect flow.nodes_along(path.edges) == nodes and Set.of(nodes).size == nodes.size
    expect flow.sources.has(nodes[0]) and flow.sinks.has(nodes[nodes.size - 1])
    expect path.weight > 0
      and model.walks(left).map(walk => model.width(left, walk)).max() == path.weight
    left = model.without(left, path)
  }

  expect left.all(edge => edge.total == 0)
}

test "a plain search finds paths just as wide, in larger flows too" (seed: u64) {
  flow = larger_flow(seed)
  Explanation { paths, loops } = flow.explain()
  var left = copy flow.edges
  for route in loops { left = model.without(left, route) }

  for path in paths {
    expect nodes_of(left, path).size == path.edges.size + 1
    expect path.weight == model.width(left, path.edges) and path.weight == model.widest(left)
    left = model.without(left, path)
  }

  expect left.all(edge => edge.total == 0)
}

test "the same input gives the same explanation, however many paths tie" (seed: u64) {
  var rng = random.new(seed)
  flow = random_flow(edit rng, Shape { nodes: 12, paths: 30, loops: rng.below(4), max_weight: 2 })
  expect Flow.new(flow.edges, flow.sources, flow.sinks).explain() == flow.explain()
}
