// How a walk's excess compares with its parts', and why a certain stretch meets no node twice.

part of unravel

// `excess_in_the_rest`, for the flow's own totals.
proof fn excess_without_first(flow: Flow, steps: [Int]) {
  require flow.is_walk(steps), steps.size > 1

  spec first = flow.edges[steps[0]]
  claim flow.excess(steps[1..])
    == flow.excess(steps)
      + max(inflow(flow.edges, first.to), outflow(flow.edges, first.to))
      - first.total

  own_excess(flow, steps)
  own_excess(flow, steps[1..])                        // So both excesses are cases of `excess_in`.
  excess_in_the_rest(flow, flow.own_totals(), steps)  // That has the induction.
}

// `excess_in_part`, for the flow's own totals.
proof fn excess_of_part(flow: Flow, steps: [Int], start: Int, end: Int) {
  require flow.is_walk(steps), 0 <= start < end <= steps.size
  claim flow.is_walk(steps[start..end]), flow.excess(steps[start..end]) >= flow.excess(steps)

  own_excess(flow, steps)
  excess_in_part(flow, flow.own_totals(), steps, start, end)
}

// Of two visits to one node by different edges, each bypasses the other.
proof fn visits_bypass_each_other(flow: Flow, totals: [Int], steps: [Int]) {
  require flow.could_carry(totals), flow.has_excess_in(totals, steps), steps.size > 1

  spec first = steps[0]
  spec last = steps[steps.size - 1]
  claim flow.edges[first].from != flow.edges[last].from, flow.edges[first].to != flow.edges[last].to

  spec one = min(first, last)
  spec other = max(first, last)
  two_are_within_throughput(flow, totals, one, other, flow.edges[first].from)
  two_are_within_throughput(flow, totals, one, other, flow.edges[first].to)
  excess_in_the_rest(flow, totals, steps)
  excess_in_part(flow, totals, steps[..steps.size - 1], 0, 1)
  excess_in_part(flow, totals, steps[1..], steps.size - 2, steps.size - 1)
}

// So a certain stretch is a path or a loop, with no node twice.
proof fn meets_no_node_twice(flow: Flow, totals: [Int], steps: [Int]) {
  require flow.could_carry(totals), flow.has_excess_in(totals, steps)
  claim every at in 0..steps.size {
    every earlier in 0..at {
      flow.edges[steps[earlier]].from != flow.edges[steps[at]].from
        and flow.edges[steps[earlier]].to != flow.edges[steps[at]].to
    }
  } by {
    excess_in_part(flow, totals, steps, earlier, at + 1)
    visits_bypass_each_other(flow, totals, steps[earlier..=at])
  }
}
