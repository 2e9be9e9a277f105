// Lemmas about stretches.

part of unravel

// `excess_in_the_rest`, for the flow's own totals.
proof fn excess_without_first(flow: Flow, steps: [Int]) {
  require flow.is_walk(steps), steps.size > 1

  spec first = flow.edges[steps[0]]
  claim flow.excess(steps[1..])
    == flow.excess(steps)
      + max(inflow(flow.edges, first.to), outflow(flow.edges, first.to))
      - first.total

  own_excess(flow, steps)
  own_excess(flow, steps[1..])
  excess_in_the_rest(flow, flow.own_totals(), steps)
}

// Of two visits to one node by different edges, each bypasses the other.
proof fn visits_bypass_each_other(flow: Flow, totals: [Int], steps: [Int]) {
  require flow.could_carry(totals), flow.has_excess_in(totals, steps), steps.size > 1

  spec first = steps[0]
  spec last = steps[steps.size - 1]
  claim flow.edges[first].from != flow.edges[last].from, flow.edges[first].to != flow.edges[last].to

  spec one = min(first, last)
  spec other = max(first, last)
  two_are_within_throughput(flow, totals, one, other, flow.edges[first].from)
  two_are_within_throughput(flow, totals, one, other, flow.edges[first].to)
  excess_in_the_rest(flow, totals, steps)
  excess_in_part(flow, totals, steps[..steps.size - 1], 0, 1)
  excess_in_part(flow, totals, steps[1..], steps.size - 2, steps.size - 1)
}

// So a certain stretch is a path or a loop, with no node twice.
proof fn meets_no_node_twice(flow: Flow, totals: [Int], steps: [Int]) {
  require flow.could_carry(totals), flow.has_excess_in(totals, steps)
  claim every at in 0..steps.size {
    every earlier in 0..at {
      flow.edges[steps[earlier]].from != flow.edges[steps[at]].from
        and flow.edges[steps[earlier]].to != flow.edges[steps[at]].to
    }
  } by {
    excess_in_part(flow, totals, steps, earlier, at + 1)
    visits_bypass_each_other(flow, totals, steps[earlier..=at])
  }
}

// The search that Flow.new ran missed no loop, and made none up.
proof fn loop_is_known(flow: Flow) {
  claim flow.has_loop() == (flow.ranks is none)

  if flow.ranks is some(ranks) {
    prove every steps: List<Int> {
      if flow.circulates(steps) { false }
    } by {
      only_descends(flow.network.links, flow.edges.map(edge => edge.total), ranks, steps)
    }
  }
}

// With no loop, a walk along edges that carry flow never comes back to a node.
proof fn repeats_need_a_loop(flow: Flow, steps: [Int]) {
  claim if flow.ranks is not none and flow.carries_flow(steps) {
    flow.is_stretch(steps)
      and never_returns(flow.network.links, steps)
      and steps.size <= flow.edges.size
  }

  if flow.ranks is some(ranks) and flow.carries_flow(steps) {
    only_descends(flow.network.links, flow.edges.map(edge => edge.total), ranks, steps)
  }
}

proof fn joins_by_number(flow: Flow, steps: [Int], at: Int) {
  require flow.is_walk(steps), 0 < at < steps.size

  spec end = flow.network.links[steps[at - 1]].to
  spec start = flow.network.links[steps[at]].from
  claim start == end

  prove flow.edges[steps[at - 1]].to == flow.network.nodes[end].name
  prove flow.edges[steps[at]].from == flow.network.nodes[start].name
}

proof fn closes_by_number(flow: Flow, steps: [Int]) {
  require flow.is_walk(steps)

  spec start = flow.network.links[steps[0]].from
  spec end = flow.network.links[steps[steps.size - 1]].to
  claim flow.is_round_trip(steps) == (start == end)

  prove flow.edges[steps[0]].from == flow.network.nodes[start].name
  prove flow.edges[steps[steps.size - 1]].to == flow.network.nodes[end].name
}

// An edge's total is part of the throughput at both its ends.
proof fn is_within_throughput(flow: Flow, edge: Int) {
  require 0 <= edge < flow.edges.size

  spec link = flow.network.links[edge]
  claim 0 <= link.total <= flow.network.nodes[link.from].outflow
  claim link.total <= flow.network.nodes[link.to].inflow
}
