// Why `certain_stretches` lists just the longest stretches that are certain.

part of unravel

spec fn Flow.are_longest(self, amounts: Map<List<Int>, Int>) -> Bool {
  every steps, amount in amounts { @is_certain(steps, amount) and @is_longest_certain(steps) }
}

spec fn Flow.has_longest_ending(self, path: [Int], end: Int, amounts: Map<List<Int>, Int>) -> Bool {
  end <= path.size and every start in 0..end {
    not @is_longest_certain(path[start..end]) or amounts.has(path[start..end])
  }
}

spec fn Flow.has_longest_within(self, path: [Int], amounts: Map<List<Int>, Int>) -> Bool {
  every end in 1..=path.size { @has_longest_ending(path, end, amounts) }
}

// Making a walk longer never adds to its excess.
proof fn excess_of_part(flow: Flow, steps: [Int], start: Int, end: Int) {
  require flow.is_walk(steps), 0 <= start < end <= steps.size
  decreases steps.size
  claim flow.is_walk(steps[start..end]), flow.excess(steps[start..end]) >= flow.excess(steps)

  if end < steps.size {
    excess_of_part(flow, steps[..steps.size - 1], start, end)
  } else if start > 0 {
    excess_of_part(flow, steps[1..], start - 1, end - 1)
  }
}

proof fn excess_with_one_more(flow: Flow, steps: [Int], edge: Int) {
  require flow.is_walk(steps), 0 <= edge < flow.edges.size

  spec links = flow.network.links
  claim if links[edge].to == links[steps[0]].from {
    flow.is_walk([edge] + steps)
      and flow.excess([edge] + steps) == flow.excess(steps) - flow.network.merging(edge)
  }

  claim if links[edge].from == links[steps[steps.size - 1]].to {
    flow.is_walk(steps + [edge])
      and flow.excess(steps + [edge]) == flow.excess(steps) - flow.network.bypassing(edge)
  }

  if links[edge].to == links[steps[0]].from { excess_without_first(flow, [edge] + steps) }
}

proof fn with_one_more(flow: Flow, steps: [Int], edge: Int) {
  require flow.is_walk(steps), 0 <= edge < flow.edges.size

  spec links = flow.network.links
  spec link = links[edge]
  claim flow.has_excess([edge] + steps)
    == (link.to == links[steps[0]].from
      and flow.excess(steps) > flow.network.traffic(link.to) - link.total)
  claim flow.has_excess(steps + [edge])
    == (link.from == links[steps[steps.size - 1]].to
      and flow.excess(steps) > flow.network.traffic(link.from) - link.total)

  prove ([edge] + steps)[1..] == steps, (steps + [edge])[..steps.size] == steps
  prove flow.is_walk([edge] + steps) == (link.to == links[steps[0]].from)
  prove flow.is_walk(steps + [edge]) == (link.from == links[steps[steps.size - 1]].to)
  if flow.is_walk([edge] + steps) { excess_without_first(flow, [edge] + steps) }
}

// If any edge can be added at one end of a certain stretch, the widest can.
proof fn grows_by_the_widest_way(flow: Flow, widest: [Widest], steps: [Int]) {
  require flow.has_excess(steps), are_widest(widest, flow.network, flow.edges.size)

  claim flow.excess(steps) <= flow.edges[steps[0]].total
  claim flow.is_longest_certain(steps)
    == (flow.stops_before(steps, widest) and flow.stops_after(steps, widest))

  excess_of_part(flow, steps, 0, 1)
  excess_of_part(flow, steps, steps.size - 1, steps.size)
  is_within_traffic(flow, steps[0])
  is_within_traffic(flow, steps[steps.size - 1])
  if flow.way_before(steps[0], widest) is some(edge) { with_one_more(flow, steps, edge) }
  if flow.way_after(steps[steps.size - 1], widest) is some(edge) {
    with_one_more(flow, steps, edge)
  }

  if flow.stops_before(steps, widest) and flow.stops_after(steps, widest) {
    prove every edge in 0..flow.edges.size {
      not flow.has_excess([edge] + steps) and not flow.has_excess(steps + [edge])
    } by {
      with_one_more(flow, steps, edge)
    }
  }
}

// A stretch that starts before the window isn't certain, and one that starts inside it can grow.
proof fn only_the_window_is_longest(flow: Flow, path: [Int], first: Int, end: Int) {
  require flow.is_walk(path), 0 <= first < end <= path.size, flow.excess(path[first..end]) > 0
  require first == 0 or flow.excess(path[first - 1..end]) <= 0
  claim flow.is_walk(path[first..end])
  claim every start in 0..end {
    start == first or not flow.is_longest_certain(path[start..end])
  } by {
    if start < first {
      excess_of_part(flow, path[start..end], first - 1 - start, end - start)
      prove path[start..end][first - 1 - start..end - start] == path[first - 1..end]
    } else if start > first {
      excess_of_part(flow, path[first..end], start - 1 - first, end - first)
      prove path[first..end][start - 1 - first..end - first] == [path[start - 1]] + path[start..end]
    }
  }
}

proof fn is_listed_if_within(flow: Flow, path: [Int], steps: [Int], amounts: Map<List<Int>, Int>) {
  require flow.is_longest_certain(steps),
    travels(path, steps),
    flow.has_longest_within(path, amounts)
  claim amounts.has(steps)

  prove every at in 0..path.size {
    if has_at(path, steps, at) { amounts.has(steps) }
  } by {
    prove path[at..at + steps.size] == steps
    prove flow.has_longest_ending(path, at + steps.size, amounts)
  }
}

proof fn carried_walk_is_short(flow: Flow, steps: [Int]) {
  require flow.first_loop is none, flow.carries_flow(steps)
  claim steps.size <= flow.edges.size

  only_descends(flow.network.links, flow.edges.map(edge => edge.total), flow.ranks, steps)
}

// A walk that something must travel has flow on every edge, so it can't go on for ever.
proof fn certain_walk_is_short(flow: Flow, steps: [Int]) {
  require not flow.has_loop(), flow.has_excess(steps)
  claim steps.size <= flow.edges.size

  prove every at, step in steps { flow.edges[step].total > 0 } by {
    excess_of_part(flow, steps, at, at + 1)
  }

  carried_walk_is_short(flow, steps)
}

// The steps are at position `at` of a walk that has grown from them.
internal proof fn grows_to_a_longest(flow: Flow, steps: [Int], grown: [Int], at: Int) {
  require not flow.has_loop(), flow.has_excess(grown), steps.size > 0, has_at(grown, steps, at)
  decreases flow.edges.size - grown.size
  claim any longest: List<Int> { flow.is_longest_certain(longest) and travels(longest, steps) }

  spec edges = range_list(0, flow.edges.size)
  certain_walk_is_short(flow, grown)
  if edges.find_where(edge => flow.has_excess([edge] + grown)) is some(edge) {
    grows_to_a_longest(flow, steps, [edge] + grown, at + 1)
  } else if edges.find_where(edge => flow.has_excess(grown + [edge])) is some(edge) {
    grows_to_a_longest(flow, steps, grown + [edge], at)
  } else {
    prove every edge in 0..flow.edges.size {
      edges[edge] == edge
        and not flow.has_excess([edge] + grown)
        and not flow.has_excess(grown + [edge])
    }
  }
}

internal proof fn longer_has_no_excess(flow: Flow, steps: [Int], longer: [Int]) {
  require flow.is_longest_certain(steps),
    flow.is_walk(longer),
    longer.size > steps.size,
    travels(longer, steps)
  claim flow.excess(longer) <= 0

  prove every at in 0..longer.size {
    if has_at(longer, steps, at) { flow.excess(longer) <= 0 }
  } by {
    spec end = at + steps.size
    if at > 0 {
      excess_of_part(flow, longer, at - 1, end)
      prove longer[at - 1..end] == [longer[at - 1]] + steps
    } else {
      excess_of_part(flow, longer, at, end + 1)
      prove longer[at..end + 1] == steps + [longer[end]]
    }
  }
}
