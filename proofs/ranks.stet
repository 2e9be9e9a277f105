// A flow has ranks just when it has no loop, and then nothing that carries flow can come twice.

part of unravel

// The search that Flow.new ran missed no loop, and made none up.
proof fn loop_is_known(flow: Flow) {
  claim flow.has_loop() == (flow.ranks is none)

  if flow.ranks is some(ranks) {
    prove every steps: List<Int> {
      if flow.circulates(steps) { false }
    } by {
      only_descends(flow.network.links, flow.edges.map(edge => edge.total), ranks, steps)
    }
  }
}

// With no loop, a walk along edges that carry flow never comes back to a node.
proof fn repeats_need_a_loop(flow: Flow, steps: [Int]) {
  claim if flow.ranks is not none and flow.carries_flow(steps) {
    flow.is_stretch(steps)
      and never_returns(flow.network.links, steps)
      and steps.size <= flow.edges.size
  }

  if flow.ranks is some(ranks) and flow.carries_flow(steps) {
    only_descends(flow.network.links, flow.edges.map(edge => edge.total), ranks, steps)
  }
}

// With no loop, each step that carries flow leads to a lower rank, so none comes twice.
proof fn repeated_steps_need_a_loop(flow: Flow, steps: [Int], nodes: [Text]) {
  require flow.are_first_edges(steps, nodes), steps.size > 0
  claim flow.ranks is none or flow.has_empty_step(nodes) or steps.all_distinct(step => step)

  if flow.ranks is some(ranks) and not flow.has_empty_step(nodes) {
    spec totals = flow.edges.map(edge => total_between(flow.edges, edge.from, edge.to))
    prove every index, link in flow.network.links {
      totals[index] <= 0 or ranks[link.to] < ranks[link.from]
    } by {
      step_descends(flow, ranks, index, flow.edges.size)
    }

    prove every at in 1..steps.size {
      flow.network.links[steps[at - 1]].to == flow.network.links[steps[at]].from
    } by {
      joins_by_number(flow, steps, at)
    }

    only_descends(flow.network.links, totals, ranks, steps)
  }
}

proof fn step_descends(flow: Flow, ranks: [Int], edge: Int, count: Int) {
  require flow.ranks == ranks, 0 <= edge < flow.edges.size, 0 <= count <= flow.edges.size

  spec link = flow.network.links[edge]
  claim total_between(flow.edges[..count], flow.edges[edge].from, flow.edges[edge].to) <= 0
    or ranks[link.to] < ranks[link.from]

  if count > 0 { step_descends(flow, ranks, edge, count - 1) }
}
