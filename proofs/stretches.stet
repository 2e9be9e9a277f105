// Lemmas about stretches.

part of unravel

// The excess is defined from a walk's end, and this is how it changes at the start.
proof fn excess_without_first(flow: Flow, steps: [Int]) {
  require flow.is_walk(steps), steps.size > 1

  spec first = flow.edges[steps[0]]
  claim flow.excess(steps[1..])
    == flow.excess(steps)
      + max(inflow(flow.edges, first.to), outflow(flow.edges, first.to))
      - first.total

  if steps.size > 2 { excess_without_first(flow, steps[..steps.size - 1]) }
}

// Whatever paths explain the flow, they send at least a walk's excess along it.
internal proof fn excess_is_sent(flow: Flow, paths: [Route], steps: [Int]) {
  require flow.is_explained_by(paths, []), flow.is_walk(steps)
  claim sent_along(paths, steps) >= max(flow.excess(steps), 0)

  spec last = steps[steps.size - 1]
  prove carried(paths, last) == flow.edges[last].total
  if steps.size > 1 {
    spec before = steps[..steps.size - 1]
    spec node = flow.edges[last].from
    excess_is_sent(flow, paths, before)
    visiting_is_limited(flow, paths, node, flow.edges.size)
    prove every path in paths {
      Int(travels(path.edges, before)) + Int(path.edges.has(last))
        <= Int(travels(path.edges, steps)) + Int(visits(flow, path.edges, node, flow.edges.size))
    } by {
      goes_on_or_bypasses(flow, path.edges, steps)
    }

    prove sent_along(paths, before) + carried(paths, last)
      <= sent_along(paths, steps) + visiting(flow, paths, node, flow.edges.size)
  }
}

// A path that travels all but a walk's last edge, or travels that edge, visits the node between
// them. It only does so once, so if it travels both, it travels the whole walk.
proof fn goes_on_or_bypasses(flow: Flow, path: [Int], steps: [Int]) {
  require flow.is_path(path), flow.is_walk(steps), steps.size > 1

  spec before = steps[..steps.size - 1]
  spec last = steps[steps.size - 1]
  claim if travels(path, before) or path.has(last) {
    visits(flow, path, flow.edges[last].from, flow.edges.size)
  }

  claim if travels(path, before) and path.has(last) { travels(path, steps) }

  prove every at in 0..path.size {
    if has_at(path, before, at) {
      visits(flow, path, flow.edges[last].from, flow.edges.size)
        and (not path.has(last) or has_at(path, steps, at))
    }
  } by {
    spec end = at + before.size - 1
    prove path[end] == before[before.size - 1]
  }
}

// Every path that visits a sink enters it, and every path that visits any other node leaves it.
spec fn counts_visit(flow: Flow, edge: Edge, node: Text) -> Bool {
  if flow.sinks.has(node) { edge.to == node } else { edge.from == node }
}

// Whether one of the flow's first `count` edges shows that the path visits the node.
spec fn visits(flow: Flow, path: [Int], node: Text, count: Int) -> Bool {
  any step in path {
    0 <= step < min(count, flow.edges.size) and counts_visit(flow, flow.edges[step], node)
  }
}

spec fn visiting(flow: Flow, paths: [Route], node: Text, count: Int) -> Int {
  paths.sum(path => if visits(flow, path.edges, node, count) { path.weight } else { 0 })
}

proof fn visiting_is_limited(flow: Flow, paths: [Route], node: Text, count: Int) {
  require flow.is_explained_by(paths, []), 0 <= count <= flow.edges.size
  claim visiting(flow, paths, node, count)
    <= if flow.sinks.has(node) {
      inflow(flow.edges[..count], node)
    } else {
      outflow(flow.edges[..count], node)
    }

  if count > 0 {
    visiting_is_limited(flow, paths, node, count - 1)
    spec edge = flow.edges[count - 1]
    prove visiting(flow, paths, node, count)
      <= visiting(flow, paths, node, count - 1)
        + if counts_visit(flow, edge, node) { carried(paths, count - 1) } else { 0 }
  }
}

// The search that Flow.new ran missed no loop, and made none up.
proof fn loop_is_known(flow: Flow) {
  claim flow.has_loop() == (flow.first_loop is not none)

  if flow.first_loop is none {
    prove every steps: List<Int> {
      if flow.circulates(steps) { false }
    } by {
      only_descends(flow.network.links, flow.edges.map(edge => edge.total), flow.ranks, steps)
    }
  }
}

// With no loop, a walk along edges that carry flow never comes back to a node.
proof fn repeats_need_a_loop(flow: Flow, steps: [Int]) {
  claim if flow.first_loop is none and flow.carries_flow(steps) {
    flow.is_stretch(steps)
      and never_returns(flow.network.links, steps)
      and steps.size <= flow.edges.size
  }

  if flow.first_loop is none and flow.carries_flow(steps) {
    only_descends(flow.network.links, flow.edges.map(edge => edge.total), flow.ranks, steps)
  }
}

// An edge's total is part of the traffic at both its ends.
proof fn is_within_traffic(flow: Flow, edge: Int) {
  require 0 <= edge < flow.edges.size

  spec link = flow.network.links[edge]
  claim 0 <= link.total <= flow.network.nodes[link.from].outflow
  claim link.total <= flow.network.nodes[link.to].inflow
}
