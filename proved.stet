// What the package promises about every explanation of a flow, and not just the one that it finds.
// This file is only here for its proofs.

import ./unravel { Flow, Paths, Route, Stretch, excess_is_enough, excess_is_sent, sent_along }

pub proof fn no_explanation_sends_less(flow: Flow, paths: [Route], steps: [Int]) {
  require flow.is_explained_by(paths, [])
  claim if flow.must_travel(steps) returns amount { sent_along(paths, steps) >= amount }

  if flow.is_walk(steps) { excess_is_sent(flow, paths, steps) }
}

pub proof fn some_explanation_sends_no_more(flow: Flow, steps: [Int]) {
  claim if flow.must_travel(steps) returns amount {
    any found: Paths {
      flow.is_explained_by(found.paths, []) and sent_along(found.paths, steps) == amount
    }
  }

  if not flow.has_loop() and flow.is_walk(steps) { excess_is_enough(flow, steps) }
}

pub proof fn every_explanation_has_a_certain_stretch(flow: Flow, paths: [Route], stretch: Stretch) {
  require flow.is_explained_by(paths, [])
  claim if flow.certain_stretches() returns listed {
    if listed.has(stretch) { sent_along(paths, stretch.edges) >= stretch.amount > 0 }
  }

  if flow.is_walk(stretch.edges) { excess_is_sent(flow, paths, stretch.edges) }
}
