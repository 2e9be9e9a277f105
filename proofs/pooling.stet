// Why each step's first edge can stand for all of its edges.

part of unravel

spec fn Flow.are_parallel(self, edge: Int, other: Int) -> Bool {
  0 <= edge < @edges.size
    and 0 <= other < @edges.size
    and @edges[edge].from == @edges[other].from
    and @edges[edge].to == @edges[other].to
}

spec fn Flow.is_first_edge(self, edge: Int) -> Bool {
  0 <= edge < @edges.size and every other in 0..edge { not @are_parallel(other, edge) }
}

spec fn Flow.are_first_edges(self, steps: [Int], nodes: [Text]) -> Bool {
  @leads_through(steps, nodes) and every step in steps { @is_first_edge(step) }
}

proof fn step_is_within_throughput(edges: [Edge], from: Text, to: Text) {
  require every edge in edges { edge.total >= 0 }
  claim 0 <= total_between(edges, from, to) <= outflow(edges, from)
}

proof fn first_edge_is_pooled(flow: Flow, edge: Int) {
  require flow.is_first_edge(edge)

  spec ends = flow.edges[edge]
  claim is_first_link(flow.network.links, edge)
    and flow.network.step_total(edge) == total_between(flow.edges, ends.from, ends.to)

  spec links = flow.network.links
  prove every index, link in links {
    (link.from == links[edge].from and link.to == links[edge].to) == flow.are_parallel(index, edge)
      and link.total == flow.edges[index].total
  }
}

// The network's numbers for those edges are the totals of the steps and of the nodes.
proof fn pooled_by_name(flow: Flow, steps: [Int], nodes: [Text]) {
  require flow.are_first_edges(steps, nodes)

  claim every at, step in steps {
    node = flow.network.nodes[flow.network.links[step].from]
    is_first_link(flow.network.links, step)
      and flow.network.step_total(step) == total_between(flow.edges, nodes[at], nodes[at + 1])
      and node.name == nodes[at]
      and 0 <= flow.network.step_total(step) <= node.outflow
  } by {
    first_edge_is_pooled(flow, step)
  }

  claim flow.has_empty_step(nodes) == any step in steps { flow.network.step_total(step) == 0 }
}

proof fn steps_repeat_with_edges(flow: Flow, steps: [Int], nodes: [Text]) {
  require flow.are_first_edges(steps, nodes)
  claim has_repeated_step(nodes) == not steps.all_distinct(step => step)
  claim every edge in 0..flow.edges.size {
    if is_first_repeat(edge, steps) {
      is_first_repeated_step(flow.edges[edge].from, flow.edges[edge].to, nodes)
    }
  }

  prove every at, step in steps { repeats_at(nodes, at + 1) == steps[..at].has(step) }
}
