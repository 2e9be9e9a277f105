// What the package promises about every explanation of a flow, and not just the one that it finds.
// This file is only here for its proofs.

import ./unravel {
  Flow, Paths, Route, Stretch, Traffic, certain_walk_is_a_path, excess_is_all_that_passes,
  excess_is_all_that_passes_through, excess_is_enough, excess_is_passed, excess_is_sent,
  excess_passes_through, grows_to_a_longest, has_one_best_start, longer_has_no_excess,
  only_edges_are_like_names, passes_along, sent_along, travels, trip_is_path, turned,
}

// These laws are about any flow, and any explanation of it by trips and round trips.

pub proof fn no_traffic_makes_fewer_passes(flow: Flow, traffic: Traffic, steps: [Int]) {
  require flow.is_made_up_of(traffic)
  claim if flow.must_travel(steps) returns amount { passes_along(traffic, steps) >= amount }

  if flow.is_stretch(steps) or (flow.is_walk(steps) and not flow.carries_flow(steps)) {
    excess_is_passed(flow, traffic, steps)
  }
}

pub proof fn some_traffic_makes_no_more_passes(flow: Flow, steps: [Int]) {
  claim if flow.must_travel(steps) returns amount {
    any traffic: Traffic {
      flow.is_made_up_of(traffic) and passes_along(traffic, steps) == amount
    }
  }

  if flow.is_stretch(steps) or (flow.is_walk(steps) and not flow.carries_flow(steps)) {
    excess_is_all_that_passes(flow, steps)
  }
}

pub proof fn no_traffic_makes_fewer_passes_through(flow: Flow, traffic: Traffic, nodes: [Text]) {
  require flow.is_made_up_of(traffic)
  claim if flow.must_travel_through(nodes) returns amount {
    flow.passes_through(traffic, nodes) >= amount
  }

  if flow.can_ask_about(nodes) { excess_passes_through(flow, traffic, nodes) }
}

pub proof fn some_traffic_makes_no_more_passes_through(flow: Flow, nodes: [Text]) {
  claim if flow.must_travel_through(nodes) returns amount {
    any traffic: Traffic {
      flow.is_made_up_of(traffic) and flow.passes_through(traffic, nodes) == amount
    }
  }

  if flow.can_ask_about(nodes) { excess_is_all_that_passes_through(flow, nodes) }
}

// `edges_along` answers just where each step has one edge.
pub proof fn names_give_what_their_only_edges_do(flow: Flow, nodes: [Text], steps: [Int]) {
  claim if flow.edges_along(nodes) returns found {
    if found == steps {
      if flow.must_travel(steps) returns amount { flow.must_travel_through(nodes) == amount }
    }
  }

  only_edges_are_like_names(flow, steps, nodes)
}

pub proof fn a_listed_amount_is_what_must_travel(flow: Flow, stretch: Stretch) {
  claim if flow.certain_stretches() returns listed {
    if listed.has(stretch) { flow.must_travel(stretch.edges) == stretch.amount }
  }
}

pub proof fn all_traffic_passes_a_certain_stretch(flow: Flow, traffic: Traffic, stretch: Stretch) {
  require flow.is_made_up_of(traffic)
  claim if flow.certain_stretches() returns listed {
    if listed.has(stretch) { passes_along(traffic, stretch.edges) >= stretch.amount > 0 }
  }

  if flow.is_stretch(stretch.edges) { excess_is_passed(flow, traffic, stretch.edges) }
}

// Whatever is certain is part of a listed stretch, reading a listed loop as a ring.
pub proof fn what_all_traffic_passes_is_listed(flow: Flow, steps: [Int]) {
  require flow.is_stretch(steps)
  require every traffic: Traffic {
    not flow.is_made_up_of(traffic) or passes_along(traffic, steps) > 0
  }

  claim if flow.certain_stretches() returns listed {
    any stretch in listed { flow.covers(stretch.edges, steps) }
  }

  excess_is_all_that_passes(flow, steps)
  grows_to_a_longest(flow, steps, steps, 0)
}

// Some explanation does without any longer stretch that has a listed one in it.
pub proof fn some_traffic_passes_nothing_longer(flow: Flow, stretch: Stretch, longer: [Int]) {
  require flow.is_stretch(longer), longer.size > stretch.edges.size, travels(longer, stretch.edges)
  claim if flow.certain_stretches() returns listed {
    if listed.has(stretch) {
      any traffic: Traffic {
        flow.is_made_up_of(traffic) and passes_along(traffic, longer) == 0
      }
    }
  }

  if flow.is_longest_certain(stretch.edges) {
    longer_has_no_excess(flow, stretch.edges, longer)
    excess_is_all_that_passes(flow, longer)
  }
}

pub proof fn no_loop_is_listed_from_two_starts(flow: Flow, stretch: Stretch, start: Int) {
  require flow.is_round_trip(stretch.edges), 0 < start < stretch.edges.size
  claim if flow.certain_stretches() returns listed {
    if listed.has(stretch) {
      every other in listed { other.edges != turned(stretch.edges, start) }
    }
  }

  if flow.belongs_in_list(stretch.edges) { has_one_best_start(flow, stretch.edges, start) }
}

// The rest are about explanations by paths alone, which is all that a flow with no loops has.

pub proof fn without_loops_traffic_is_just_paths(flow: Flow, traffic: Traffic) {
  require not flow.has_loop(), flow.is_made_up_of(traffic)
  claim every trip in traffic.trips { flow.is_path(trip.edges) } by {
    trip_is_path(flow, traffic, trip)
  }

  claim traffic.round_trips.is_empty()

  if traffic.round_trips.first() is some(trip) { trip_is_path(flow, traffic, trip) }
}

pub proof fn no_explanation_by_paths_sends_less(flow: Flow, paths: [Route], steps: [Int]) {
  require flow.is_explained_by(paths, [])
  claim if flow.must_travel(steps) returns amount { sent_along(paths, steps) >= amount }

  if flow.is_stretch(steps) or (flow.is_walk(steps) and not flow.carries_flow(steps)) {
    excess_is_sent(flow, paths, steps)
  }
}

pub proof fn some_explanation_by_paths_sends_no_more(flow: Flow, steps: [Int]) {
  require not flow.has_loop()
  claim if flow.must_travel(steps) returns amount {
    any found: Paths {
      flow.is_explained_by(found.paths, []) and sent_along(found.paths, steps) == amount
    }
  }

  if flow.is_walk(steps) { excess_is_enough(flow, steps) }
}

pub proof fn every_explanation_by_paths_has_a_certain_stretch(
  flow: Flow,
  paths: [Route],
  stretch: Stretch,
) {
  require flow.is_explained_by(paths, [])
  claim if flow.certain_stretches() returns listed {
    if listed.has(stretch) { sent_along(paths, stretch.edges) >= stretch.amount > 0 }
  }

  if flow.is_stretch(stretch.edges) { excess_is_sent(flow, paths, stretch.edges) }
}

// Whatever every explanation by paths contains is in the list, or is part of something that is.
pub proof fn what_every_explanation_by_paths_has_is_listed(flow: Flow, steps: [Int]) {
  require not flow.has_loop(), flow.is_walk(steps)
  require every found: Paths {
    not flow.is_explained_by(found.paths, []) or sent_along(found.paths, steps) > 0
  }

  claim if flow.certain_stretches() returns listed {
    any stretch in listed { travels(stretch.edges, steps) }
  }

  excess_is_enough(flow, steps)
  certain_walk_is_a_path(flow, steps)
  grows_to_a_longest(flow, steps, steps, 0)
}

// Some explanation by paths does without any longer stretch that has a listed one in it.
pub proof fn some_explanation_by_paths_has_nothing_longer(
  flow: Flow,
  stretch: Stretch,
  longer: [Int],
) {
  require not flow.has_loop()
  require flow.is_walk(longer), longer.size > stretch.edges.size, travels(longer, stretch.edges)
  claim if flow.certain_stretches() returns listed {
    if listed.has(stretch) {
      any found: Paths {
        flow.is_explained_by(found.paths, []) and sent_along(found.paths, longer) == 0
      }
    }
  }

  if flow.is_longest_certain(stretch.edges) {
    longer_has_no_excess(flow, stretch.edges, longer)
    certain_walk_is_a_path(flow, longer)
    excess_is_enough(flow, longer)
  }
}
