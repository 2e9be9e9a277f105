// Traffic can be moved from an edge to a parallel one, and it still passes through the same nodes.

part of unravel

spec fn moved(totals: [Int], from: Int, to: Int, amount: Int) -> [Int] {
  require 0 <= from < totals.size, 0 <= to < totals.size

  less = totals.with_item_at(from, totals[from] - amount)
  less.with_item_at(to, less[to] + amount)
}

proof fn one_total_changes(flow: Flow, totals: [Int], edge: Int, total: Int, node: Text) {
  require 0 <= edge < totals.size

  spec after = totals.with_item_at(edge, total)
  spec change = total - totals[edge]
  claim flow.leaving(after, node)
    == flow.leaving(totals, node) + if flow.leaves(edge, node) { change } else { 0 }
  claim flow.entering(after, node)
    == flow.entering(totals, node) + if flow.enters(edge, node) { change } else { 0 }
}

proof fn could_carry_moved(flow: Flow, totals: [Int], from: Int, to: Int, amount: Int) {
  require flow.could_carry(totals), flow.are_parallel(from, to), 0 <= amount <= totals[from]

  spec after = moved(totals, from, to, amount)
  claim flow.could_carry(after)

  spec less = totals.with_item_at(from, totals[from] - amount)
  prove every node: Text {
    flow.leaving(after, node) == flow.leaving(totals, node)
      and flow.entering(after, node) == flow.entering(totals, node)
  } by {
    one_total_changes(flow, totals, from, totals[from] - amount, node)
    one_total_changes(flow, less, to, less[to] + amount, node)
  }
}

spec fn Flow.runs_beside(self, route: [Int], other: [Int]) -> Bool {
  route.size == other.size and every at in 0..route.size { @are_parallel(route[at], other[at]) }
}

// They're the same trips, apart from which of some parallel edges they take.
spec fn Flow.are_alike(self, trips: [Trip], others: [Trip]) -> Bool {
  trips.size == others.size and every at in 0..trips.size {
    trips[at].weight == others[at].weight and @runs_beside(trips[at].edges, others[at].edges)
  }
}

proof fn passes_beside(flow: Flow, route: [Int], other: [Int], nodes: [Text], count: Int) {
  require flow.runs_beside(route, other)
  claim flow.times_through(route, nodes, count) == flow.times_through(other, nodes, count)
}

proof fn walks_beside(flow: Flow, route: [Int], other: [Int]) {
  require flow.runs_beside(route, other), flow.is_walk(route)
  claim flow.is_trip(other) == flow.is_trip(route),
    flow.is_round_trip(other) == flow.is_round_trip(route)
}

proof fn alike_trips_pass_alike(flow: Flow, trips: [Trip], others: [Trip], nodes: [Text]) {
  require flow.are_alike(trips, others)
  claim flow.passes_through(Traffic { trips, round_trips: [] }, nodes)
    == flow.passes_through(Traffic { trips: others, round_trips: [] }, nodes)
  claim flow.passes_through(Traffic { trips: [], round_trips: trips }, nodes)
    == flow.passes_through(Traffic { trips: [], round_trips: others }, nodes)

  if trips.size > 0 {
    spec last = trips.size - 1
    spec route = trips[last].edges
    spec other = others[last].edges
    alike_trips_pass_alike(flow, trips[..last], others[..last], nodes)
    passes_beside(flow, route, other, nodes, route.size)
    passes_beside(flow, route + route, other + other, nodes, route.size)
  }
}

spec fn load_of(traffic: Traffic, edge: Int) -> Int {
  load_on(traffic.trips, edge) + load_on(traffic.round_trips, edge)
}

proof fn alike_traffic_passes_alike(
  flow: Flow,
  totals: [Int],
  traffic: Traffic,
  other: Traffic,
  nodes: [Text],
) {
  require flow.adds_up_to(totals, traffic)
  require flow.are_alike(traffic.trips, other.trips),
    flow.are_alike(traffic.round_trips, other.round_trips)
  claim every at, trip in other.trips { trip.weight > 0 and flow.is_trip(trip.edges) } by {
    walks_beside(flow, traffic.trips[at].edges, trip.edges)
  }

  claim every at, trip in other.round_trips {
    trip.weight > 0 and flow.is_round_trip(trip.edges)
  } by {
    walks_beside(flow, traffic.round_trips[at].edges, trip.edges)
  }

  claim flow.passes_through(other, nodes) == flow.passes_through(traffic, nodes)

  alike_trips_pass_alike(flow, traffic.trips, other.trips, nodes)
  alike_trips_pass_alike(flow, traffic.round_trips, other.round_trips, nodes)
}

// What an edge gains when that amount is moved.
spec fn gain(edge: Int, from: Int, to: Int, amount: Int) -> Int {
  (if edge == to { amount } else { 0 }) - if edge == from { amount } else { 0 }
}

spec fn replaced(route: [Int], from: Int, to: Int) -> [Int] {
  route.map(step => if step == from { to } else { step })
}

proof fn count_replaced(route: [Int], from: Int, to: Int, edge: Int) {
  claim replaced(route, from, to).count(step => step == edge)
    == route.count(step => step == edge) + gain(edge, from, to, route.count(step => step == from))

  if route.size > 0 { count_replaced(route[..route.size - 1], from, to, edge) }
}

spec fn Flow.with_all_moved(self, trips: [Trip], from: Int, to: Int) -> [Trip] {
  require @are_parallel(from, to), every trip in trips { @is_walk(trip.edges) }
  claim @are_alike(trips, result)
  claim every edge in 0..@edges.size {
    load_on(result, edge) == load_on(trips, edge) + gain(edge, from, to, load_on(trips, from))
  }

  trip = trips.last() else return []
  after = Trip { ..trip, edges: replaced(trip.edges, from, to) }
  prove every edge in 0..@edges.size {
    load_on([after], edge) == load_on([trip], edge) + gain(edge, from, to, load_on([trip], from))
  } by {
    count_replaced(trip.edges, from, to, edge)
  }

  rest = trips[..trips.size - 1]
  done = @with_all_moved(rest, from, to)
  prove every edge in 0..@edges.size {
    load_on(trips, edge) == load_on(rest, edge) + load_on([trip], edge)
      and load_on(done + [after], edge) == load_on(done, edge) + load_on([after], edge)
  }

  done + [after]
}

spec fn Flow.with_one_moved(self, trips: [Trip], from: Int, to: Int) -> [Trip] {
  require @are_parallel(from, to), load_on(trips, from) > 0
  require every trip in trips { trip.weight == 1 and @is_walk(trip.edges) }
  claim @are_alike(trips, result)
  claim every edge in 0..@edges.size {
    load_on(result, edge) == load_on(trips, edge) + gain(edge, from, to, 1)
  }

  trip = trips[trips.size - 1]
  rest = trips[..trips.size - 1]
  at = trip.edges.find_where(step => step == from)
    else return @with_one_moved(rest, from, to) + [trip]
  rest + [Trip { ..trip, edges: trip.edges.with_item_at(at, to) }]
}

// Moves all of an edge's traffic.
spec fn Flow.emptying(
  self,
  totals: [Int],
  traffic: Traffic,
  from: Int,
  to: Int,
  nodes: [Text],
) -> Traffic {
  require totals.size == @edges.size, @adds_up_to(totals, traffic), @are_parallel(from, to)
  claim @adds_up_to(moved(totals, from, to, totals[from]), result)
  claim @passes_through(result, nodes) == @passes_through(traffic, nodes)

  after = Traffic {
    trips: @with_all_moved(traffic.trips, from, to),
    round_trips: @with_all_moved(traffic.round_trips, from, to),
  }

  proof alike_traffic_passes_alike(self, totals, traffic, after, nodes)
  after
}

// Moves some of it, a unit at a time.
spec fn Flow.moving(
  self,
  totals: [Int],
  traffic: Traffic,
  from: Int,
  to: Int,
  amount: Int,
  nodes: [Text],
) -> Traffic {
  require totals.size == @edges.size, @adds_up_to(totals, traffic), is_in_units(traffic)
  require @are_parallel(from, to), 0 <= amount <= totals[from]
  claim @adds_up_to(moved(totals, from, to, amount), result), is_in_units(result)
  claim @passes_through(result, nodes) == @passes_through(traffic, nodes)

  if amount == 0 { return traffic }

  before = @moving(totals, traffic, from, to, amount - 1, nodes)
  prove load_of(before, from) == moved(totals, from, to, amount - 1)[from]
  after = if load_on(before.trips, from) > 0 {
    Traffic { ..before, trips: @with_one_moved(before.trips, from, to) }
  } else {
    Traffic { ..before, round_trips: @with_one_moved(before.round_trips, from, to) }
  }

  proof alike_traffic_passes_alike(self, moved(totals, from, to, amount - 1), before, after, nodes)
  prove every edge in 0..@edges.size {
    load_of(before, edge) == moved(totals, from, to, amount - 1)[edge]
  }

  prove every edge in 0..@edges.size {
    load_of(after, edge) == load_of(before, edge) + gain(edge, from, to, 1)
  }

  after
}

spec fn is_in_units(traffic: Traffic) -> Bool {
  (every trip in traffic.trips { trip.weight == 1 })
    and every trip in traffic.round_trips { trip.weight == 1 }
}
