// Why no explanation sends less along a stretch than its excess.
//
// Each pass of the stretch's first edge, and each pass of the rest of it, is a visit to the node
// between them. A visit that's both is a pass of the whole stretch, and there are only so many
// visits.

part of unravel

spec fn Flow.leaves(self, edge: Int, node: Text) -> Bool {
  0 <= edge < @edges.size and @edges[edge].from == node
}

spec fn Flow.enters(self, edge: Int, node: Text) -> Bool {
  0 <= edge < @edges.size and @edges[edge].to == node
}

spec fn Flow.exits_in(self, route: [Int], node: Text) -> Int {
  route.count(step => @leaves(step, node))
}

spec fn Flow.entries_in(self, route: [Int], node: Text) -> Int {
  route.count(step => @enters(step, node))
}

// A walk leaves a node as often as it enters it, except at its two ends.
proof fn walk_balances(flow: Flow, route: [Int], node: Text) {
  require flow.is_walk(route)
  claim flow.exits_in(route, node) - flow.entries_in(route, node)
    == Int(flow.leaves(route[0], node)) - Int(flow.enters(route[route.size - 1], node))

  if route.size > 1 { walk_balances(flow, route[..route.size - 1], node) }
}

// An edge that a trip takes has some load.
proof fn taken_edge_is_loaded(trips: [Trip], edge: Int) {
  require every trip in trips { trip.weight > 0 }
  claim load_on(trips, edge) >= 0
  claim every trip in trips { load_on(trips, edge) > 0 or not trip.edges.has(edge) }

  if trips.size > 0 { taken_edge_is_loaded(trips[..trips.size - 1], edge) }
}

// Some edges' loads can be added up trip by trip, or edge by edge.
proof fn loads_add_up(trips: [Trip], is_counted: fn(Int) -> Bool, count: Int) {
  require count >= 0
  claim trips.sum(
    trip => trip.weight * trip.edges.count(step => 0 <= step < count and is_counted(step))
  ) == range_list(0, count).sum(edge => if is_counted(edge) { load_on(trips, edge) } else { 0 })

  if count > 0 {
    loads_add_up(trips, is_counted, count - 1)
    prove every trip in trips {
      trip.edges.count(step => 0 <= step < count and is_counted(step))
        == trip.edges.count(step => 0 <= step < count - 1 and is_counted(step))
          + if is_counted(count - 1) { trip.edges.count(step => step == count - 1) } else { 0 }
    }
  }
}

// Trips that make up the totals pass a node as often as the totals say.
proof fn visits_add_up(flow: Flow, totals: [Int], trips: [Trip], node: Text) {
  require flow.could_carry(totals), every index, total in totals { load_on(trips, index) == total }
  claim trips.sum(trip => trip.weight * flow.exits_in(trip.edges, node))
    == outflow(flow.edges, node)
  claim trips.sum(trip => trip.weight * flow.entries_in(trip.edges, node))
    == inflow(flow.edges, node)

  // Proved together, the two take a long search, which doesn't always succeed.
  exits_add_up(flow, totals, trips, node)
  entries_add_up(flow, totals, trips, node)
}

proof fn exits_add_up(flow: Flow, totals: [Int], trips: [Trip], node: Text) {
  require totals.size == flow.edges.size,
    every index, total in totals { load_on(trips, index) == total }
  claim trips.sum(trip => trip.weight * flow.exits_in(trip.edges, node))
    == flow.leaving(totals, node)

  spec count = flow.edges.size
  loads_add_up(trips, step => flow.leaves(step, node), count)
  prove every trip in trips {
    flow.exits_in(trip.edges, node)
      == trip.edges.count(step => 0 <= step < count and flow.leaves(step, node))
  }

  prove trips.sum(trip => trip.weight * flow.exits_in(trip.edges, node)) == trips.sum(
    trip => trip.weight * trip.edges.count(step => 0 <= step < count and flow.leaves(step, node))
  )
  prove range_list(0, count)
      .sum(edge => if flow.leaves(edge, node) { load_on(trips, edge) } else { 0 })
    == flow.leaving(totals, node)
}

proof fn entries_add_up(flow: Flow, totals: [Int], trips: [Trip], node: Text) {
  require totals.size == flow.edges.size,
    every index, total in totals { load_on(trips, index) == total }
  claim trips.sum(trip => trip.weight * flow.entries_in(trip.edges, node))
    == flow.entering(totals, node)

  spec count = flow.edges.size
  loads_add_up(trips, step => flow.enters(step, node), count)
  prove every trip in trips {
    flow.entries_in(trip.edges, node)
      == trip.edges.count(step => 0 <= step < count and flow.enters(step, node))
  }

  prove trips.sum(trip => trip.weight * flow.entries_in(trip.edges, node)) == trips.sum(
    trip => trip.weight * trip.edges.count(step => 0 <= step < count and flow.enters(step, node))
  )
  prove range_list(0, count)
      .sum(edge => if flow.enters(edge, node) { load_on(trips, edge) } else { 0 })
    == flow.entering(totals, node)
}

proof fn passes_of_one_edge(route: [Int], edge: Int, count: Int) {
  require 0 <= count <= route.size
  claim passes_in(route, [edge], count) == route[..count].count(step => step == edge)

  if count > 0 { passes_of_one_edge(route, edge, count - 1) }
}

// Each visit to the node is counted by the edge that it came in on.
proof fn passes_overlap(flow: Flow, route: [Int], steps: [Int], count: Int) {
  require flow.is_walk(route), flow.is_walk(steps), steps.size > 1, 0 <= count <= route.size

  spec node = flow.edges[steps[0]].to
  spec rest = steps[1..]
  claim passes_in(route, [steps[0]], count)
      + passes_in(route, rest, count)
      - Int(has_at(route, rest, 0))
      + Int(has_at(route, rest, count))
    <= passes_in(route, steps, count) + flow.entries_in(route[..count], node)

  if count > 0 {
    passes_overlap(flow, route, steps, count - 1)
    prove has_at(route, [steps[0]], count - 1) == (route[count - 1] == steps[0])
    prove if has_at(route, rest, count) {
      route[count] == steps[1] and flow.enters(route[count - 1], node)
    }

    prove if has_at(route, rest, count) and route[count - 1] == steps[0] {
      has_at(route, steps, count - 1)
    }
  }
}

// Every visit to a source leaves it, and every visit to any other node enters it.
spec fn Flow.visits(self, route: [Int], node: Text) -> Int {
  if @sources.has(node) { @exits_in(route, node) } else { @entries_in(route, node) }
}

proof fn passes_of_trip(flow: Flow, route: [Int], steps: [Int]) {
  require flow.is_trip(route), flow.is_walk(steps), steps.size > 1

  spec node = flow.edges[steps[0]].to
  claim route.count(step => step == steps[0]) + passes_in(route, steps[1..], route.size)
    <= passes_in(route, steps, route.size) + flow.visits(route, node)

  passes_of_one_edge(route, steps[0], route.size)
  passes_overlap(flow, route, steps, route.size)
  walk_balances(flow, route, node)
}

proof fn passes_of_round_trip(flow: Flow, route: [Int], steps: [Int]) {
  require flow.is_round_trip(route), flow.is_stretch(steps), steps.size > 1

  spec node = flow.edges[steps[0]].to
  spec twice = route + route
  spec rest = steps[1..]
  claim route.count(step => step == steps[0]) + passes_in(twice, rest, route.size)
    <= passes_in(twice, steps, route.size) + flow.visits(route, node)

  passes_of_one_edge(twice, steps[0], route.size)
  passes_overlap(flow, twice, steps, route.size)
  walk_balances(flow, route, node)
}

proof fn stretch_is_passed(flow: Flow, totals: [Int], traffic: Traffic, steps: [Int]) {
  require flow.could_carry(totals), flow.adds_up_to(totals, traffic), flow.is_stretch(steps)
  decreases steps.size
  claim passes_along(traffic, steps) >= flow.excess_in(totals, steps)

  spec first = steps[0]
  spec trips = traffic.trips
  spec rounds = traffic.round_trips
  prove load_on(trips, first) + load_on(rounds, first) == totals[first]
  if steps.size == 1 {
    prove every trip in trips {
      passes_in(trip.edges, steps, trip.edges.size) == trip.edges.count(step => step == first)
    }
  } else {
    spec node = flow.edges[first].to
    stretch_is_passed(flow, totals, traffic, steps[1..])
    excess_in_the_rest(flow, totals, steps)
    visits_are_limited(flow, totals, traffic, node)
    passes_of_trips(flow, trips, steps)
    passes_of_round_trips(flow, rounds, steps)
  }
}

spec fn Flow.visiting(self, trips: [Trip], node: Text) -> Int {
  trips.sum(trip => trip.weight * @visits(trip.edges, node))
}

proof fn visits_are_limited(flow: Flow, totals: [Int], traffic: Traffic, node: Text) {
  require flow.could_carry(totals), flow.adds_up_to(totals, traffic)
  claim flow.visiting(traffic.trips, node) + flow.visiting(traffic.round_trips, node)
    <= max(inflow(flow.edges, node), outflow(flow.edges, node))

  spec all = traffic.trips + traffic.round_trips
  visits_add_up(flow, totals, all, node)
}

proof fn passes_of_trips(flow: Flow, trips: [Trip], steps: [Int]) {
  require every trip in trips { trip.weight > 0 and flow.is_trip(trip.edges) }
  require flow.is_walk(steps), steps.size > 1
  claim load_on(trips, steps[0])
      + trips.sum(trip => trip.weight * passes_in(trip.edges, steps[1..], trip.edges.size))
    <= trips.sum(trip => trip.weight * passes_in(trip.edges, steps, trip.edges.size))
      + flow.visiting(trips, flow.edges[steps[0]].to)

  if trips.last() is some(trip) {
    passes_of_trips(flow, trips[..trips.size - 1], steps)
    passes_of_trip(flow, trip.edges, steps)
  }
}

proof fn passes_of_round_trips(flow: Flow, trips: [Trip], steps: [Int]) {
  require every trip in trips { trip.weight > 0 and flow.is_round_trip(trip.edges) }
  require flow.is_stretch(steps), steps.size > 1
  claim load_on(trips, steps[0]) + trips.sum(
    trip => trip.weight * passes_in(trip.edges + trip.edges, steps[1..], trip.edges.size)
  )
    <= trips.sum(trip => trip.weight * passes_in(trip.edges + trip.edges, steps, trip.edges.size))
      + flow.visiting(trips, flow.edges[steps[0]].to)

  if trips.last() is some(trip) {
    passes_of_round_trips(flow, trips[..trips.size - 1], steps)
    passes_of_round_trip(flow, trip.edges, steps)
  }
}

internal proof fn excess_is_passed(flow: Flow, traffic: Traffic, steps: [Int]) {
  require flow.is_made_up_of(traffic), flow.is_walk(steps)
  require flow.is_stretch(steps) or not flow.carries_flow(steps)
  claim passes_along(traffic, steps) >= max(flow.excess(steps), 0)

  if flow.is_stretch(steps) {
    carries_its_own(flow)
    own_excess(flow, steps)
    stretch_is_passed(flow, flow.own_totals(), traffic, steps)
  } else if steps.find_where(step => flow.edges[step].total <= 0) is some(at) {
    excess_of_part(flow, steps, at, at + 1)
  }
}
