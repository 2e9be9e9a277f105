// Why allowing for loops changes no answer for a flow that has none. Its trips are all paths, and
// it has no round trips.

part of unravel

// A route that has no edge twice passes a stretch at most once.
proof fn passes_once(route: [Int], steps: [Int], count: Int) {
  require route.all_distinct(step => step), steps.size > 0, count >= 0
  claim passes_in(route, steps, count) == Int(any at in 0..count { has_at(route, steps, at) })

  if count > 0 { passes_once(route, steps, count - 1) }
}

spec fn trips_of(paths: [Route]) -> [Trip] {
  paths.map(path => Trip { edges: path.edges, weight: path.weight })
}

// Paths count the same when they're read as trips.
proof fn paths_are_trips(flow: Flow, paths: [Route], steps: [Int]) {
  require every path in paths { flow.is_path(path.edges) }, steps.size > 0
  claim passes_along(Traffic { trips: trips_of(paths), round_trips: [] }, steps)
    == sent_along(paths, steps)
  claim every edge in 0..flow.edges.size { load_on(trips_of(paths), edge) == carried(paths, edge) }

  if paths.last() is some(path) {
    spec rest = paths[..paths.size - 1]
    paths_are_trips(flow, rest, steps)
    passes_once(path.edges, steps, path.edges.size)
    prove every edge in 0..flow.edges.size {
      load_on(trips_of(paths), edge) == carried(paths, edge)
    } by {
      counts_once(path.edges, edge)
    }
  }
}

// Whatever paths explain the flow, they send at least a walk's excess along it.
internal proof fn excess_is_sent(flow: Flow, paths: [Route], steps: [Int]) {
  require flow.is_explained_by(paths, [])
  require flow.is_stretch(steps) or (flow.is_walk(steps) and not flow.carries_flow(steps))
  claim sent_along(paths, steps) >= max(flow.excess(steps), 0)

  paths_are_trips(flow, paths, steps)
  excess_is_passed(flow, Traffic { trips: trips_of(paths), round_trips: [] }, steps)
}

internal proof fn trip_is_path(flow: Flow, traffic: Traffic, trip: Trip) {
  require not flow.has_loop(), flow.is_made_up_of(traffic)
  require traffic.trips.has(trip) or traffic.round_trips.has(trip)
  claim not flow.is_round_trip(trip.edges),
    flow.is_path(trip.edges),
    trip.edges.size <= flow.edges.size

  prove every step in trip.edges { flow.edges[step].total > 0 } by {
    taken_edge_is_loaded(traffic.trips, step)
    taken_edge_is_loaded(traffic.round_trips, step)
  }

  loop_is_known(flow)
  repeats_need_a_loop(flow, trip.edges)
  spec links = flow.network.links
  spec nodes = flow.network.nodes
  spec path = trip.edges
  prove every step in path {
    0 <= step < flow.edges.size
      and flow.edges[step].from == nodes[links[step].from].name
      and flow.edges[step].to == nodes[links[step].to].name
  }

  prove every at in 0..path.size {
    every earlier in 0..at { links[path[earlier]].from != links[path[at]].from }
  }

  prove every step in path { links[step].from != links[path[path.size - 1]].to }
  prove not flow.is_round_trip(path)
}

spec fn Flow.paths_of(self, trips: [Trip]) -> [Route] {
  require every trip in trips {
    trip.weight == 1 and @is_path(trip.edges) and trip.edges.size <= @edges.size
  }

  claim trips_of(result) == trips, every path in result { path.weight > 0 and @is_path(path.edges) }

  trip = trips.last() else return []
  @paths_of(trips[..trips.size - 1]) + [Route { edges: trip.edges, weight: 1 }]
}

internal proof fn excess_is_enough(flow: Flow, steps: [Int]) {
  require not flow.has_loop(), flow.is_walk(steps)
  claim any found: Paths {
    flow.is_explained_by(found.paths, [])
      and sent_along(found.paths, steps) == max(flow.excess(steps), 0)
  }

  repeats_need_a_loop(flow, steps)
  own_excess(flow, steps)
  spec traffic = flow.sparing_traffic(flow.own_totals(), steps)
  if traffic.round_trips.first() is some(trip) { trip_is_path(flow, traffic, trip) }
  prove every trip in traffic.trips {
    flow.is_path(trip.edges) and trip.edges.size <= flow.edges.size
  } by {
    trip_is_path(flow, traffic, trip)
  }

  spec found = Paths { paths: flow.paths_of(traffic.trips) }
  paths_are_trips(flow, found.paths, steps)
  excess_is_sent(flow, found.paths, steps)
}

// With no loop, any walk that has an excess is a stretch, and none comes back to its start.
internal proof fn certain_walk_is_a_path(flow: Flow, steps: [Int]) {
  require not flow.has_loop(), flow.is_walk(steps)
  claim if flow.excess(steps) > 0 { flow.is_stretch(steps) and not flow.is_round_trip(steps) }

  if flow.excess(steps) > 0 {
    prove every at, step in steps { flow.edges[step].total > 0 } by {
      excess_of_part(flow, steps, at, at + 1)
    }

    loop_is_known(flow)
    repeats_need_a_loop(flow, steps)
  }
}
