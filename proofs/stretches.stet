// Lemmas about stretches.

part of unravel

// The excess is defined from a walk's end, and this is how it changes at the start.
proof fn excess_without_first(flow: Flow, steps: [Int]) {
  require flow.is_walk(steps), steps.size > 1

  spec first = flow.edges[steps[0]]
  claim flow.excess(steps[1..])
    == flow.excess(steps)
      + max(inflow(flow.edges, first.to), outflow(flow.edges, first.to))
      - first.total

  if steps.size > 2 {
    excess_without_first(flow, steps[..steps.size - 1])
    prove steps[..steps.size - 1][1..] == steps[1..][..steps.size - 2]
  }
}
