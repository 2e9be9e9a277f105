// Ways to make edges and flows for the other tests, and to write their answers.

import random
import unravel { Edge, Explanation, Flow, Route }

// Reads edges that are written as in "s>a=5 a>t=5".
pub fn edges_of(text: Str) -> List<Edge> {
  text.words().map(word => {
    (from, rest) = word.cut('>')
    (to, total) = (rest else panic("an edge has a >")).cut('=')
    Edge { from, to, total: total?.to_int() else panic("an edge ends with its total") }
  })
}

// A flow from "s" to "t".
pub fn flow_of(text: Str) -> Flow { Flow.new(edges_of(text), ["s"], ["t"]) }

// The flow in README.md, whose edges are also here to make variations from.
pub const parcels = "port>hub=70 airport>hub=30 hub>north=40 hub>south=60"

pub fn parcel_flow(text: Str = parcels) -> Flow {
  Flow.new(edges_of(text), ["port", "airport"], ["north", "south"])
}

// Two streams meet at m, and part again.
pub const crossing = "s>a=7 s>b=3 a>m=7 b>m=3 m>c=4 m>d=6 c>t=4 d>t=6 b>c=0"

// One visitor in a thousand goes back a page.
pub fn shop() -> Flow {
  edges = edges_of(
    "ad>home=701 home>item=701 item>cart=700 cart>paid=700 search>item=200 item>left=200 "
      + "search>home=100 home>left=101 item>home=1"
  )
  Flow.new(edges, ["ad", "search"], ["paid", "left"])
}

pub const going_back = "s>a=1 a>b=4 b>a=3 b>t=1"
pub const reloading = "s>a=5 a>a=2 a>t=5"
pub const roundabout = "a>b=4 b>c=4 c>a=4 s>b=1 b>t=1"

pub fn shuttles() -> Flow { Flow.new(edges_of("a>b=3 a>b=2 b>a=5"), [], []) }

// Each letter is a node.
pub fn named(nodes: Str) -> List<Text> { nodes.char_list().map(letter => "{letter}") }

fn written(flow: Flow, routes: [Route]) -> List<Text> {
  routes.map(route => "{flow.nodes_along(route.edges).join("")}={route.weight}")
}

// Writes the paths and then the loops, as in "sat=5 aba=2". Paths that tie may come in any order,
// so they're written alphabetically.
pub fn routes_of(flow: Flow) -> Text {
  Explanation { paths, loops } = flow.explain()
  ties = paths.chunks_by(path => path.weight)
  (ties.flat_map(tied => written(flow, tied).sorted()) + written(flow, loops)).join(" ")
}

// Writes the certain stretches as their amounts and edges, as in "3 [1, 2], 1 [0, 1]".
pub fn listed(flow: Flow) -> Text {
  flow.certain_stretches().map(each => "{each.amount} {each.edges}").join(", ")
}

pub data Shape { nodes: Int, paths: Int, loops: Int, max_weight: Int }

// Adds up random routes, so the totals balance. Paths only go up in their nodes' numbers, so
// there's no loop unless the shape asks for one. Some edges are parallel, and some carry nothing.
pub fn random_flow(edit rng: random.Rng, shape: Shape) -> Flow {
  last = shape.nodes - 1
  var sources: List<Int> = [0], sinks: List<Int> = [last]
  for node in 1..last {
    if rng.chance(0.15) { sources.push(node) } else if rng.chance(0.15) { sinks.push(node) }
  }

  var edges = List<Edge>()
  for _ in 0..shape.paths {
    source = sources[rng.below(sources.size)]
    ahead = sinks.filter(sink => sink > source)
    sink = ahead[rng.below(ahead.size)]
    var nodes: List<Int> = [source]
    for node in source + 1..=sink {
      if node == sink or rng.chance(0.65) { nodes.push(node) }
    }

    travel(edit edges, edit rng, nodes, 1 + rng.below(shape.max_weight))
  }

  for _ in 0..shape.loops {
    nodes = List.filled_by(1 + rng.below(4), _ => rng.below(shape.nodes))
    travel(edit edges, edit rng, nodes + [nodes[0]], 1 + rng.below(shape.max_weight))
  }

  travel(edit edges, edit rng, [rng.below(shape.nodes), rng.below(shape.nodes)], 0)
  rng.shuffle(edit edges)
  Flow.new(edges, sources.map(node => "{node}"), sinks.map(node => "{node}"))
}

// Too large for the model to try every explanation, but not for its plain searches.
pub fn larger_flow(seed: u64) -> Flow {
  var rng = random.new(seed)
  random_flow(edit rng, Shape {
    nodes: 2 + rng.below([6, 40][rng.below(2)]),
    paths: rng.below(30),
    loops: rng.below(8),
    max_weight: [1, 4, 1_000_000_000_000][rng.below(3)],
  })
}

// The model tries every explanation, so there can't be many.
pub fn small_flow(seed: u64) -> Flow {
  var rng = random.new(seed)
  random_flow(edit rng, Shape {
    nodes: 2 + rng.below(6),
    paths: rng.below(5),
    loops: 0,
    max_weight: 3,
  })
}

// The model tries every order in which the traffic could pass, so there can't be much of it.
pub fn small_flow_with_loops(seed: u64) -> Flow {
  var rng = random.new(seed)
  loop {
    flow = random_flow(edit rng, Shape {
      nodes: 2 + rng.below(5),
      paths: rng.below(3),
      loops: 1 + rng.below(2),
      max_weight: 3,
    })

    if flow.edges.sum(edge => edge.total) <= 11 { return flow }
  }
}

// A ring, and a few trips that join it and leave it. Some of those go back to where they joined.
pub fn random_ring(edit rng: random.Rng) -> Flow {
  size = 1 + rng.below(10)
  (source, sink) = (size, size + 1)
  var edges = List<Edge>()
  travel(edit edges, edit rng, List.filled_by(size + 1, at => at % size), 1 + rng.below(30))
  for _ in 0..rng.below(7) {
    start = rng.below(size)
    nodes = List.filled_by(1 + rng.below(size + 1), at => (start + at) % size)
    route = if rng.chance(0.3) { nodes + [start] } else { [source] + nodes + [sink] }
    travel(edit edges, edit rng, route, 1 + rng.below(1 << rng.below(7)))
  }

  rng.shuffle(edit edges)
  Flow.new(edges, ["{source}"], ["{sink}"])
}

fn travel(edit edges: List<Edge>, edit rng: random.Rng, nodes: [Int], weight: Int) {
  for at in 1..nodes.size {
    (from, to) = ("{nodes[at - 1]}", "{nodes[at]}")
    if edges.find_where(edge => edge.from == from and edge.to == to) is some(index)
        and rng.chance(0.9) {
      edges[index].total += weight
    } else {
      edges.push(Edge { from, to, total: weight })
    }
  }
}
