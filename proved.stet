// What the package promises about every explanation of a flow, and not just the one that it finds.
// This file is only here for its proofs.

import ./unravel {
  Flow, Paths, Route, Stretch, Traffic, excess_is_passed, excess_is_all_that_passes, passes_along,
  excess_is_enough, excess_is_sent, grows_to_a_longest, longer_has_no_excess, sent_along, travels,
}

pub proof fn no_traffic_makes_fewer_passes(flow: Flow, traffic: Traffic, steps: [Int]) {
  require flow.is_made_up_of(traffic)
  claim if flow.must_travel(steps) returns amount { passes_along(traffic, steps) >= amount }

  if flow.is_walk(steps) and (flow.is_stretch(steps) or not flow.carries_flow(steps)) {
    excess_is_passed(flow, traffic, steps)
  }
}

pub proof fn some_traffic_makes_no_more_passes(flow: Flow, steps: [Int]) {
  claim if flow.must_travel(steps) returns amount {
    any traffic: Traffic {
      flow.is_made_up_of(traffic) and passes_along(traffic, steps) == amount
    }
  }

  if flow.is_stretch(steps) or (flow.is_walk(steps) and not flow.carries_flow(steps)) {
    excess_is_all_that_passes(flow, steps)
  }
}

pub proof fn no_explanation_sends_less(flow: Flow, paths: [Route], steps: [Int]) {
  require flow.is_explained_by(paths, [])
  claim if flow.must_travel(steps) returns amount { sent_along(paths, steps) >= amount }

  if flow.is_stretch(steps) or (flow.is_walk(steps) and not flow.carries_flow(steps)) {
    excess_is_sent(flow, paths, steps)
  }
}

pub proof fn some_explanation_sends_no_more(flow: Flow, steps: [Int]) {
  require not flow.has_loop()
  claim if flow.must_travel(steps) returns amount {
    any found: Paths {
      flow.is_explained_by(found.paths, []) and sent_along(found.paths, steps) == amount
    }
  }

  if flow.is_walk(steps) { excess_is_enough(flow, steps) }
}

pub proof fn every_explanation_has_a_certain_stretch(flow: Flow, paths: [Route], stretch: Stretch) {
  require flow.is_explained_by(paths, [])
  claim if flow.certain_stretches() returns listed {
    if listed.has(stretch) { sent_along(paths, stretch.edges) >= stretch.amount > 0 }
  }

  if flow.is_stretch(stretch.edges) { excess_is_sent(flow, paths, stretch.edges) }
}

// Whatever every explanation contains is in the list, or is part of something that is.
pub proof fn what_every_explanation_has_is_listed(flow: Flow, steps: [Int]) {
  require flow.is_walk(steps)
  require every found: Paths {
    not flow.is_explained_by(found.paths, []) or sent_along(found.paths, steps) > 0
  }

  claim if flow.certain_stretches() returns listed {
    any stretch in listed { travels(stretch.edges, steps) }
  }

  if not flow.has_loop() {
    excess_is_enough(flow, steps)
    grows_to_a_longest(flow, steps, steps, 0)
  }
}

// Some explanation does without any longer stretch that has a listed one in it.
pub proof fn no_listed_stretch_could_be_longer(flow: Flow, stretch: Stretch, longer: [Int]) {
  require flow.is_walk(longer), longer.size > stretch.edges.size, travels(longer, stretch.edges)
  claim if flow.certain_stretches() returns listed {
    if listed.has(stretch) {
      any found: Paths {
        flow.is_explained_by(found.paths, []) and sent_along(found.paths, longer) == 0
      }
    }
  }

  if not flow.has_loop() and flow.is_longest_certain(stretch.edges) {
    longer_has_no_excess(flow, stretch.edges, longer)
    excess_is_enough(flow, longer)
  }
}

pub proof fn a_listed_amount_is_what_must_travel(flow: Flow, stretch: Stretch) {
  claim if flow.certain_stretches() returns listed {
    if listed.has(stretch) { flow.must_travel(stretch.edges) == stretch.amount }
  }
}
