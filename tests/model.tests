// Slow and obvious answers, for small flows. They're written from the spec's words, and call
// nothing of the package's.

import unravel { Edge, Route }

// The edges, with the route's weight taken off each time that it travels one.
pub fn without(edges: [Edge], route: Route) -> List<Edge> {
  var rest = copy edges
  for step in route.edges { rest[step].total -= route.weight }
  rest
}

// How much more leaves the node than enters it.
pub fn surplus(edges: [Edge], node: Text) -> Int {
  edges.sum(edge => edge.total * (Int(edge.from == node) - Int(edge.to == node)))
}

// Every run of joined edges that all carry flow, and that has no edge twice.
pub fn walks(edges: [Edge]) -> List<List<Int>> {
  var found = List<List<Int>>(), done = 0
  for index, edge in edges {
    if edge.total > 0 { found.push([index]) }
  }

  while done < found.size {
    walk = copy found[done]
    done += 1
    for index, edge in edges {
      if edge.total > 0 and edge.from == end_of(edges, walk) and not walk.has(index) {
        found.push(walk + [index])
      }
    }
  }

  found
}

pub fn start_of(edges: [Edge], walk: [Int]) -> Text { edges[walk[0]].from }
pub fn end_of(edges: [Edge], walk: [Int]) -> Text { edges[walk[walk.size - 1]].to }

// The most that a path could carry along the walk, and still leave totals that balance.
pub fn width(edges: [Edge], walk: [Int]) -> Int {
  var most = min(surplus(edges, start_of(edges, walk)), -surplus(edges, end_of(edges, walk)))
  for step in walk { most = min(most, edges[step].total) }
  most
}
