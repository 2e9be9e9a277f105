// Slow and obvious answers, for small flows. They're written from the spec's words, and call
// nothing of the package's.

import unravel { Edge, Route, Stretch }

// The edges, with the route's weight taken off each time that it travels one.
pub fn without(edges: [Edge], route: Route) -> List<Edge> {
  var rest = copy edges
  for step in route.edges { rest[step].total -= route.weight }
  rest
}

// How much more leaves the node than enters it.
pub fn surplus(edges: [Edge], node: Text) -> Int {
  edges.sum(edge => edge.total * (Int(edge.from == node) - Int(edge.to == node)))
}

// Every run of joined edges that all carry flow, and that has no edge twice.
pub fn walks(edges: [Edge]) -> List<List<Int>> {
  var found = List<List<Int>>(), done = 0
  for index, edge in edges {
    if edge.total > 0 { found.push([index]) }
  }

  while done < found.size {
    walk = copy found[done]
    done += 1
    for index, edge in edges {
      if edge.total > 0 and edge.from == end_of(edges, walk) and not walk.has(index) {
        found.push(walk + [index])
      }
    }
  }

  found
}

pub fn start_of(edges: [Edge], walk: [Int]) -> Text { edges[walk[0]].from }
pub fn end_of(edges: [Edge], walk: [Int]) -> Text { edges[walk[walk.size - 1]].to }

// The most that a path could carry along the walk, and still leave totals that balance.
pub fn width(edges: [Edge], walk: [Int]) -> Int {
  var most = min(surplus(edges, start_of(edges, walk)), -surplus(edges, end_of(edges, walk)))
  for step in walk { most = min(most, edges[step].total) }
  most
}

// The nodes, in the order in which the edges first name them.
fn node_names(edges: [Edge]) -> List<Text> {
  var names = Set<Text>()
  for edge in edges { names.extend([edge.from, edge.to]) }
  names.keys()
}

// The loop that's met first, by following the edge with most left of those from which a loop can
// still be reached, or the first of them in a tie.
pub fn first_loop(edges: [Edge]) -> Route? {
  var live = List.filled_by(edges.size, step => step).filter(step => edges[step].total > 0)
  loop {
    starts = Set.of(live.map(step => edges[step].from))
    if live.all(step => starts.has(edges[step].to)) { break }
    live.retain(step => starts.has(edges[step].to))
  }

  var node =
    copy try node_names(edges).first_where(name => live.any(step => edges[step].from == name))
  var trail = List<Int>()
  loop {
    if trail.find_where(step => edges[step].from == node) is some(at) {
      return Route {
        edges: trail[at..],
        weight: try trail[at..].map(step => edges[step].total).min(),
      }
    }

    exits = live.filter(step => edges[step].from == node)
    step = try exits.min_by(step => (-edges[step].total, step))
    trail.push(step)
    node = edges[step].to
  }
}

// The weight of the widest path of a flow with no loops.
pub fn widest(edges: [Edge]) -> Int {
  var known = Map<Text, Int>(), best = 0
  for node in node_names(edges) {
    best = max(best, min(surplus(edges, node), widest_from(edges, node, edit known)))
  }

  best
}

fn widest_from(edges: [Edge], node: Text, edit known: Map<Text, Int>) -> Int {
  if known.get(node) is some(answer) { return answer }

  var best = max(-surplus(edges, node), 0)
  for edge in edges {
    if edge.from != node or edge.total == 0 { continue }
    best = max(best, min(edge.total, widest_from(edges, edge.to, edit known)))
  }

  known[node] = best
  best
}

pub fn contains(walk: [Int], stretch: [Int]) -> Bool {
  for at in 0..=walk.size - stretch.size {
    if walk[at..at + stretch.size] == stretch { return true }
  }

  false
}

// For each walk of a flow with no loops, the least that any explanation sends along it. This tries
// every way to split the totals into paths of weight 1.
pub fn least_sent(edges: [Edge]) -> Map<List<Int>, Int> {
  all = walks(edges)
  var known = Map<List<Int>, List<Int>>()
  least = least_sent_along(edges, all, edit known)
  Map.of_pairs(List.filled_by(all.size, at => (copy all[at], least[at])))
}

fn least_sent_along(
  left: [Edge],
  all: [List<Int>],
  edit known: Map<List<Int>, List<Int>>,
) -> List<Int> {
  totals = left.map(edge => edge.total)
  if known.get(totals) is some(answer) { return answer }

  // Some path of any explanation travels this edge, so it's enough to try those that do.
  needed = totals.find_where(total => total > 0) else return List.filled(all.size, 0)
  var least = List.filled(all.size, Int.max_value())
  for path in all {
    if not path.has(needed) or width(left, path) <= 0 { continue }
    rest = least_sent_along(without(left, Route { edges: path, weight: 1 }), all, edit known)
    for at, stretch in all {
      least[at] = min(least[at], rest[at] + Int(contains(path, stretch)))
    }
  }

  known[totals] = least
  least
}

// A trip or a round trip of weight 1, by how often it passes each edge and each stretch.
data Passes { edges: List<Int>, stretches: List<Int> }

// Like `least_sent`, for any flow. This tries every way to split the totals into trips and round
// trips of weight 1, which may repeat nodes and edges, and it counts passes.
pub fn least_passes(edges: [Edge]) -> Map<List<Int>, Int> {
  all = walks(edges)
  var routes = Set<Passes>(), known = Map<List<Int>, List<Int>?>()
  add_routes(edges, [], all, edit routes)
  least = least_passes_along(edges, routes.keys(), all.size, edit known)
    else panic("totals that balance have an explanation")
  Map.of_pairs(List.filled_by(all.size, at => (copy all[at], least[at])))
}

// Like `least_passes`, for each run of names that has no step twice. A pass counts whichever edges
// it takes.
pub fn least_passes_through(edges: [Edge]) -> Map<List<Text>, Int> {
  all = walks(edges)
  var ways = Map<List<Text>, List<Int>>()
  for at, walk in all {
    if Set.of(walk.map(step => (copy edges[step].from, copy edges[step].to))).size == walk.size {
      ways.get_or_insert([start_of(edges, walk)] + walk.map(step => copy edges[step].to), [])
        .push(at)
    }
  }

  var routes = Set<Passes>(), known = Map<List<Int>, List<Int>?>()
  add_routes(edges, [], all, edit routes)
  by_names = Set.of(routes.map(route => {
    Passes { ..route, stretches: ways.map((_, each) => each.sum(at => route.stretches[at])) }
  }))

  least = least_passes_along(edges, by_names.keys(), ways.size, edit known)
    else panic("totals that balance have an explanation")
  names = ways.keys()
  Map.of_pairs(List.filled_by(names.size, at => (copy names[at], least[at])))
}

// Adds each trip and round trip that begins with the walk, and that the totals have room for.
fn add_routes(edges: [Edge], walk: [Int], all: [List<Int>], edit routes: Set<Passes>) {
  for step, edge in edges {
    if walk.count(each => each == step) == edge.total { continue }
    if not walk.is_empty() and edge.from != end_of(edges, walk) { continue }

    longer = walk + [step]
    start = start_of(edges, longer)
    is_round = start == edge.to
    if is_round or (surplus(edges, start) > 0 and surplus(edges, edge.to) < 0) {
      routes.add(Passes {
        edges: List.filled_by(edges.size, each => passes(longer, is_round, [each])),
        stretches: all.map(stretch => passes(longer, is_round, stretch)),
      })
    }

    add_routes(edges, longer, all, edit routes)
  }
}

// How many times the route travels the stretch, which may run across any point of a round trip.
fn passes(route: [Int], is_round: Bool, stretch: [Int]) -> Int {
  var count = 0
  for start in 0..route.size {
    if not is_round and start + stretch.size > route.size { break }
    count += Int(every at, step in stretch { route[(start + at) % route.size] == step })
  }

  count
}

// It's none if no routes add up to what's left.
fn least_passes_along(
  left: [Edge],
  routes: [Passes],
  stretch_count: Int,
  edit known: Map<List<Int>, List<Int>?>,
) -> List<Int>? {
  totals = left.map(edge => edge.total)
  if known.get(totals) is some(answer) { return answer }

  needed = totals.find_where(total => total > 0) else return List.filled(stretch_count, 0)
  var least: List<Int>? = none
  for route in routes {
    if route.edges[needed] == 0 or any step, total in totals { route.edges[step] > total } {
      continue
    }

    after =
      List.filled_by(left.size, at => Edge { ..left[at], total: totals[at] - route.edges[at] })
    rest = least_passes_along(after, routes, stretch_count, edit known) else continue
    least = List.filled_by(stretch_count, at => {
      sent = rest[at] + route.stretches[at]
      if least is some(others) { min(others[at], sent) } else { sent }
    })
  }

  known[totals] = least
  least
}

// Of the walks that every explanation sends something along, those that aren't part of another.
pub fn longest_certain(least: Map<List<Int>, Int>) -> Map<List<Int>, Int> {
  always = least.filter((_, amount) => amount > 0)
  always.filter(
    (steps, _) => not always.any((other, _) => other != steps and contains(other, steps))
  )
}

// The stretches in order, without any loop that has already come up from another start.
pub fn as_listed(edges: [Edge], amounts: Map<List<Int>, Int>) -> List<Stretch> {
  var listed = List<Stretch>()
  for (_, steps) in amounts.map((steps, amount) => (-amount, copy steps)).sorted() {
    is_repeat = start_of(edges, steps) == end_of(edges, steps) and listed.any(each => {
      each.edges.size == steps.size and contains(steps + steps, each.edges)
    })

    if not is_repeat {
      listed.push(Stretch { edges: steps, amount: amounts[steps] })
    }
  }

  listed
}
