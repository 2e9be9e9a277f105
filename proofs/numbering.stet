// The claims know nodes by their names, and the code by their numbers. These lemmas join the two.

part of unravel

proof fn joins_by_name(flow: Flow, from: Text, to: Text) {
  claim every index, edge in flow.edges {
    flow.network.joins(index, from, to) == (edge.from == from and edge.to == to)
  }
}

proof fn joins_by_number(flow: Flow, steps: [Int], at: Int) {
  require flow.is_walk(steps), 0 < at < steps.size

  spec end = flow.network.links[steps[at - 1]].to
  spec start = flow.network.links[steps[at]].from
  claim start == end
}

proof fn closes_by_number(flow: Flow, steps: [Int]) {
  require flow.is_walk(steps)

  spec start = flow.network.links[steps[0]].from
  spec end = flow.network.links[steps[steps.size - 1]].to
  claim flow.is_round_trip(steps) == (start == end)

  prove flow.edges[steps[0]].from == flow.network.nodes[start].name
  prove flow.edges[steps[steps.size - 1]].to == flow.network.nodes[end].name
}

// An edge's total is part of the throughput at both its ends.
proof fn is_within_throughput(flow: Flow, edge: Int) {
  require 0 <= edge < flow.edges.size

  spec link = flow.network.links[edge]
  claim 0 <= link.total <= flow.network.nodes[link.from].outflow
  claim link.total <= flow.network.nodes[link.to].inflow
}
