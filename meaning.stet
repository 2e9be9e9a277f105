// The terms that the package's claims are written in. None of this is compiled, and none of it
// calls the code that it judges.

part of unravel

pub spec fn inflow(edges: [Edge], node: Text) -> Int {
  edges.sum(edge => if edge.to == node { edge.total } else { 0 })
}

pub spec fn outflow(edges: [Edge], node: Text) -> Int {
  edges.sum(edge => if edge.from == node { edge.total } else { 0 })
}

pub spec fn role_of(node: Text, sources: [Text], sinks: [Text]) -> Role {
  if sources.has(node) { :source } else if sinks.has(node) { :sink } else { :interior }
}

// Flow appears only at a source, and vanishes only at a sink.
pub spec fn balances_at(node: Text, edges: [Edge], sources: [Text], sinks: [Text]) -> Bool {
  (outflow(edges, node) <= inflow(edges, node) or sources.has(node))
    and (inflow(edges, node) <= outflow(edges, node) or sinks.has(node))
}

pub spec fn is_well_formed(edges: [Edge], sources: [Text], sinks: [Text]) -> Bool {
  (every edge in edges { edge.total >= 0 }) and every node in sources { not sinks.has(node) }
}

pub spec fn is_flow(edges: [Edge], sources: [Text], sinks: [Text]) -> Bool {
  is_well_formed(edges, sources, sinks) and every edge in edges {
    balances_at(edge.from, edges, sources, sinks) and balances_at(edge.to, edges, sources, sinks)
  }
}

pub spec fn is_first_negative(index: Int, edges: [Edge]) -> Bool {
  0 <= index < edges.size
    and edges[index].total < 0
    and every earlier in 0..index { edges[earlier].total >= 0 }
}

pub spec fn is_first_also_a_sink(node: Text, sources: [Text], sinks: [Text]) -> Bool {
  sinks.has(node) and any at in 0..sources.size {
    sources[at] == node and every earlier in 0..at { not sinks.has(sources[earlier]) }
  }
}

// The report names all the nodes that don't balance and no others, each once and with its true
// totals.
pub spec fn is_full_report(
  report: [Imbalance],
  edges: [Edge],
  sources: [Text],
  sinks: [Text],
) -> Bool {
  report.all_distinct(each => each.node)
    and (every each in report {
      not balances_at(each.node, edges, sources, sinks)
        and each.role == role_of(each.node, sources, sinks)
        and each.inflow == inflow(edges, each.node)
        and each.outflow == outflow(edges, each.node)
        and each.gap == each.inflow - each.outflow
    })
    and every edge in edges {
      (balances_at(edge.from, edges, sources, sinks)
          or any each in report { each.node == edge.from })
        and (balances_at(edge.to, edges, sources, sinks)
          or any each in report { each.node == edge.to })
    }
}

// There's at least one step, each is an edge's index, and each starts where the one before it ends.
pub spec fn Flow.is_walk(self, steps: [Int]) -> Bool {
  steps.size > 0
    and (every step in steps { 0 <= step < @edges.size })
    and every at in 1..steps.size { @edges[steps[at - 1]].to == @edges[steps[at]].from }
}

pub spec fn Flow.carries_flow(self, steps: [Int]) -> Bool {
  @is_walk(steps) and every step in steps { @edges[step].total > 0 }
}

// A walk that has no edge twice.
pub spec fn Flow.is_stretch(self, steps: [Int]) -> Bool {
  @is_walk(steps) and steps.all_distinct(step => step)
}

// It's the first edge to be met a second time.
pub spec fn is_first_repeat(edge: Int, steps: [Int]) -> Bool {
  any at, step in steps {
    step == edge and steps[..at].has(edge) and steps[..at].all_distinct(each => each)
  }
}

// A walk from a source to a sink. It may repeat nodes and edges.
pub spec fn Flow.is_trip(self, steps: [Int]) -> Bool {
  @is_walk(steps)
    and @sources.has(@edges[steps[0]].from)
    and @sinks.has(@edges[steps[steps.size - 1]].to)
}

// A walk that ends where it began. It may repeat nodes and edges.
pub spec fn Flow.is_round_trip(self, steps: [Int]) -> Bool {
  @is_walk(steps) and @edges[steps[steps.size - 1]].to == @edges[steps[0]].from
}

// A walk that never leaves the same node twice.
pub spec fn Flow.is_simple_walk(self, steps: [Int]) -> Bool {
  @is_walk(steps) and every at in 0..steps.size {
    every earlier in 0..at { @edges[steps[earlier]].from != @edges[steps[at]].from }
  }
}

pub spec fn Flow.is_path(self, steps: [Int]) -> Bool {
  @is_simple_walk(steps)
    and @sources.has(@edges[steps[0]].from)
    and @sinks.has(@edges[steps[steps.size - 1]].to)
    and every step in steps { @edges[step].from != @edges[steps[steps.size - 1]].to }
}

pub spec fn Flow.is_loop(self, steps: [Int]) -> Bool {
  @is_simple_walk(steps) and @edges[steps[steps.size - 1]].to == @edges[steps[0]].from
}

// A loop whose edges all carry flow.
pub spec fn Flow.circulates(self, steps: [Int]) -> Bool {
  @is_loop(steps) and every step in steps { @edges[step].total > 0 }
}

pub spec fn Flow.has_loop(self) -> Bool {
  any steps: List<Int> { @circulates(steps) }
}

// Each edge leads from one of those nodes to the next.
pub spec fn Flow.leads_through(self, steps: [Int], nodes: [Text]) -> Bool {
  nodes.size == steps.size + 1 and every at, step in steps {
    0 <= step < @edges.size and @edges[step].from == nodes[at] and @edges[step].to == nodes[at + 1]
  }
}

// The earlier name of `leads_through`. It's only here because a program that imports the package
// may have it in a claim.
pub spec fn Flow.passes(self, steps: [Int], nodes: [Text]) -> Bool { @leads_through(steps, nodes) }

// Whether there's just one edge that leads directly from one node to the other.
pub spec fn Flow.has_one_edge(self, from: Text, to: Text) -> Bool {
  any index, edge in @edges {
    edge.from == from
      and edge.to == to
      and every other, each in @edges { other == index or each.from != from or each.to != to }
  }
}

pub spec fn Flow.has_edge(self, from: Text, to: Text) -> Bool {
  any edge in @edges { edge.from == from and edge.to == to }
}

// What all the edges from one node to the other carry.
pub spec fn total_between(edges: [Edge], from: Text, to: Text) -> Int {
  edges.sum(edge => if edge.from == from and edge.to == to { edge.total } else { 0 })
}

// Each step, which is the move from one name to the next, has an edge.
pub spec fn Flow.has_every_step(self, nodes: [Text]) -> Bool {
  every at in 1..nodes.size { @has_edge(nodes[at - 1], nodes[at]) }
}

pub spec fn Flow.is_first_missing_step(self, from: Text, to: Text, nodes: [Text]) -> Bool {
  not @has_edge(from, to) and any at in 1..nodes.size {
    nodes[at - 1] == from and nodes[at] == to and @has_every_step(nodes[..at])
  }
}

pub spec fn Flow.has_empty_step(self, nodes: [Text]) -> Bool {
  any at in 1..nodes.size { total_between(@edges, nodes[at - 1], nodes[at]) == 0 }
}

// Whether the step that ends at that position has been made before.
pub spec fn repeats_at(nodes: [Text], at: Int) -> Bool {
  at < nodes.size and any earlier in 1..at {
    nodes[earlier - 1] == nodes[at - 1] and nodes[earlier] == nodes[at]
  }
}

pub spec fn has_repeated_step(nodes: [Text]) -> Bool {
  any at in 1..nodes.size { repeats_at(nodes, at) }
}

pub spec fn is_first_repeated_step(from: Text, to: Text, nodes: [Text]) -> Bool {
  any at in 1..nodes.size {
    nodes[at - 1] == from
      and nodes[at] == to
      and repeats_at(nodes, at)
      and every earlier in 1..at { not repeats_at(nodes, earlier) }
  }
}

// The names that `must_travel_through` answers for.
pub spec fn Flow.can_ask_about(self, nodes: [Text]) -> Bool {
  nodes.size >= 2
    and @has_every_step(nodes)
    and (@has_empty_step(nodes) or not has_repeated_step(nodes))
}

// How much the routes send along an edge. No path or loop has an edge twice.
pub spec fn carried(routes: [Route], edge: Int) -> Int {
  routes.sum(route => if route.edges.has(edge) { route.weight } else { 0 })
}

// Each route can be traveled and carries something, and together they make up every edge's total.
pub spec fn Flow.is_explained_by(self, paths: [Route], loops: [Route]) -> Bool {
  (every path in paths { path.weight > 0 and @is_path(path.edges) })
    and (every route in loops { route.weight > 0 and @is_loop(route.edges) })
    and every index, edge in @edges { carried(paths, index) + carried(loops, index) == edge.total }
}

// The paths don't make a loop between them, so all that circulates is in the explanation's loops.
pub spec fn Flow.has_no_loop_among(self, paths: [Route]) -> Bool {
  every steps: List<Int> {
    not @is_loop(steps) or any step in steps { carried(paths, step) == 0 }
  }
}

// How much of each edge's total those routes don't carry.
pub spec fn Flow.left_by(self, paths: [Route], loops: [Route]) -> [Int] {
  range_list(0, @edges.size)
    .map(edge => @edges[edge].total - carried(paths, edge) - carried(loops, edge))
}

// How much more is left to leave the node than to enter it.
pub spec fn Flow.unsent(self, left: [Int], node: Text) -> Int {
  range_list(0, min(@edges.size, left.size)).sum(edge => {
    (if @edges[edge].from == node { left[edge] } else { 0 })
      - if @edges[edge].to == node { left[edge] } else { 0 }
  })
}

// The path could be taken out of what's left, and the rest would still balance.
pub spec fn Flow.has_room_for(self, left: [Int], path: Route) -> Bool {
  steps = path.edges
  left.size == @edges.size
    and @is_path(steps)
    and path.weight > 0
    and (every step in steps { left[step] >= path.weight })
    and @unsent(left, @edges[steps[0]].from) >= path.weight
    and @unsent(left, @edges[steps[steps.size - 1]].to) <= -path.weight
}

pub spec fn Flow.is_widest(self, left: [Int], path: Route) -> Bool {
  @has_room_for(left, path) and every other: Route {
    not @has_room_for(left, other) or other.weight <= path.weight
  }
}

// Each path is the widest that the loops and the paths before it leave.
pub spec fn Flow.is_widest_first(self, paths: [Route], loops: [Route]) -> Bool {
  every at, path in paths { @is_widest(@left_by(paths[..at], loops), path) }
}

// What enters a walk by its first edge, less all that could leave it on the way.
pub spec fn Flow.excess(self, steps: [Int]) -> Int {
  last = steps.last() else return 0
  edge = @edges.get(last) else return 0
  if steps.size == 1 { return edge.total }

  throughput = max(inflow(@edges, edge.from), outflow(@edges, edge.from))
  @excess(steps[..steps.size - 1]) - (throughput - edge.total)
}

// What makes the first step, less all that could turn off before the last name.
pub spec fn Flow.excess_through(self, nodes: [Text]) -> Int {
  if nodes.size < 2 { return 0 }

  from = nodes[nodes.size - 2]
  total = total_between(@edges, from, nodes[nodes.size - 1])
  if nodes.size == 2 { return total }

  throughput = max(inflow(@edges, from), outflow(@edges, from))
  @excess_through(nodes[..nodes.size - 1]) - (throughput - total)
}

pub spec fn Flow.has_excess(self, steps: [Int]) -> Bool {
  @is_stretch(steps) and @excess(steps) > 0
}

pub spec fn Flow.is_certain(self, steps: [Int], amount: Int) -> Bool {
  @has_excess(steps) and amount == @excess(steps)
}

// It's certain, and no edge can be added at either end that leaves it so.
pub spec fn Flow.is_longest_certain(self, steps: [Int]) -> Bool {
  @has_excess(steps) and every edge in 0..@edges.size {
    not @has_excess([edge] + steps) and not @has_excess(steps + [edge])
  }
}

// The same loop, starting from another of its edges.
pub spec fn turned(steps: [Int], start: Int) -> [Int] {
  require 0 <= start <= steps.size

  steps[start..] + steps[..start]
}

// The loop has a larger amount from this start than from any other, or a lower edge in a tie.
pub spec fn Flow.is_from_best_start(self, steps: [Int]) -> Bool {
  every start in 1..steps.size {
    other = @excess(turned(steps, start))
    @excess(steps) > other or (@excess(steps) == other and steps[0] < steps[start])
  }
}

pub spec fn Flow.belongs_in_list(self, steps: [Int]) -> Bool {
  @is_longest_certain(steps) and (not @is_round_trip(steps) or @is_from_best_start(steps))
}

// Whether the route has those steps, one right after another.
pub spec fn travels(route: [Int], steps: [Int]) -> Bool {
  any at in 0..route.size { has_at(route, steps, at) }
}

pub spec fn has_at(route: [Int], steps: [Int], at: Int) -> Bool {
  0 <= at <= route.size - steps.size and every k in 0..steps.size { route[at + k] == steps[k] }
}

// Whether the steps are part of a listed stretch, which is read as a ring if it's a loop.
pub spec fn Flow.covers(self, listed: [Int], steps: [Int]) -> Bool {
  travels(if @is_round_trip(listed) { listed + listed } else { listed }, steps)
}

// How much the paths send along the whole of a stretch.
pub spec fn sent_along(paths: [Route], steps: [Int]) -> Int {
  paths.sum(path => if travels(path.edges, steps) { path.weight } else { 0 })
}

// Any number of paths, which may be more than a List can hold.
pub spec data Paths { paths: List<Route> }

// Like a Route, but of any length, since it may go round a loop as often as the totals allow.
pub spec data Trip { edges: List<Int>, weight: Int }

// What an explanation is, for the questions about stretches.
pub spec data Traffic { trips: List<Trip>, round_trips: List<Trip> }

// How much the trips send along an edge, counting each pass.
pub spec fn load_on(trips: [Trip], edge: Int) -> Int {
  trips.sum(trip => trip.weight * trip.edges.count(step => step == edge))
}

// Each trip can be traveled and carries something, and together they make up every edge's total.
pub spec fn Flow.is_made_up_of(self, traffic: Traffic) -> Bool {
  (every trip in traffic.trips { trip.weight > 0 and @is_trip(trip.edges) })
    and (every trip in traffic.round_trips { trip.weight > 0 and @is_round_trip(trip.edges) })
    and every index, edge in @edges {
      load_on(traffic.trips, index) + load_on(traffic.round_trips, index) == edge.total
    }
}

// How many passes of the stretch begin on the route's first `count` edges.
pub spec fn passes_in(route: [Int], steps: [Int], count: Int) -> Int {
  range_list(0, count).count(at => has_at(route, steps, at))
}

// How much the traffic sends along the whole of a stretch, counting each pass. A pass may begin
// anywhere on a round trip, and run on into the next turn. It would take an edge twice to run
// further.
pub spec fn passes_along(traffic: Traffic, steps: [Int]) -> Int {
  traffic.trips.sum(trip => trip.weight * passes_in(trip.edges, steps, trip.edges.size))
    + traffic.round_trips.sum(
      trip => trip.weight * passes_in(trip.edges + trip.edges, steps, trip.edges.size)
    )
}

// Whether the route leads through the nodes from that position on, by whichever edges.
pub spec fn Flow.has_nodes_at(self, route: [Int], nodes: [Text], at: Int) -> Bool {
  0 <= at <= route.size - (nodes.size - 1) and every k in 0..nodes.size - 1 {
    @edges.get(route[at + k]) is some(edge) and edge.from == nodes[k] and edge.to == nodes[k + 1]
  }
}

// How many passes through the nodes begin on the route's first `count` edges.
pub spec fn Flow.times_through(self, route: [Int], nodes: [Text], count: Int) -> Int {
  range_list(0, count).count(at => @has_nodes_at(route, nodes, at))
}

// Like `passes_along`, for some nodes in a row.
pub spec fn Flow.passes_through(self, traffic: Traffic, nodes: [Text]) -> Int {
  traffic.trips.sum(trip => trip.weight * @times_through(trip.edges, nodes, trip.edges.size))
    + traffic.round_trips.sum(
      trip => trip.weight * @times_through(trip.edges + trip.edges, nodes, trip.edges.size)
    )
}
