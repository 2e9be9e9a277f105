// Why `certain_stretches` lists just the longest stretches that are certain.

part of unravel

spec fn Flow.are_longest(self, amounts: Map<List<Int>, Int>) -> Bool {
  every steps, amount in amounts { @is_certain(steps, amount) and @belongs_in_list(steps) }
}

spec fn Flow.has_longest_ending(self, line: [Int], end: Int, amounts: Map<List<Int>, Int>) -> Bool {
  end <= line.size and every start in 0..end {
    not @belongs_in_list(line[start..end]) or amounts.has(line[start..end])
  }
}

spec fn Flow.has_longest_within(self, line: [Int], amounts: Map<List<Int>, Int>) -> Bool {
  every end in 1..=line.size { @has_longest_ending(line, end, amounts) }
}

// The window is certain, and reaches as far back as it can.
spec fn Flow.is_window_on(self, line: [Int], window: Window) -> Bool {
  @is_walk(line)
    and 0 <= window.start < window.end <= line.size
    and @is_certain(line[window.start..window.end], window.staying)
    and (window.start == 0 or not @has_excess(line[window.start - 1..window.end]))
}

// The window's edges before that position are all worse starts for a loop than the one there.
spec fn Flow.are_beaten(self, line: [Int], window: Window, before: Int) -> Bool {
  require @is_window_on(line, window)

  before < window.end
    and every at in window.start..before { @is_better_start(line[before], line[at]) }
}

proof fn part_has_excess(flow: Flow, steps: [Int], start: Int, end: Int) {
  require flow.has_excess(steps), 0 <= start < end <= steps.size
  claim flow.has_excess(steps[start..end]), flow.excess(steps[start..end]) >= flow.excess(steps)

  // A loop is never just a part of a certain stretch.
  claim if flow.is_round_trip(steps[start..end]) { start == 0 and end == steps.size }

  excess_of_part(flow, steps, start, end)
  own_excess(flow, steps)
  meets_no_node_twice(flow, flow.own_totals(), steps)
}

// An edge that joins a certain stretch can't be in it already, unless it's going round again.
proof fn only_a_loop_repeats(flow: Flow, steps: [Int], edge: Int) {
  require flow.has_excess(steps), 0 <= edge < flow.edges.size

  spec last = steps[steps.size - 1]
  claim if flow.edges[edge].to == flow.edges[steps[0]].from and steps.has(edge) { edge == last }
  claim if flow.edges[edge].from == flow.edges[last].to and steps.has(edge) { edge == steps[0] }

  if steps.find_where(step => step == edge) is some(at) {
    part_has_excess(flow, steps, 0, at + 1)
    part_has_excess(flow, steps, at, steps.size)
  }
}

proof fn excess_with_one_more(flow: Flow, steps: [Int], edge: Int) {
  require flow.is_walk(steps), 0 <= edge < flow.edges.size

  spec links = flow.network.links
  claim if links[edge].to == links[steps[0]].from {
    flow.is_walk([edge] + steps)
      and flow.excess([edge] + steps) == flow.excess(steps) - flow.network.merging(edge)
  }

  claim if links[edge].from == links[steps[steps.size - 1]].to {
    flow.is_walk(steps + [edge])
      and flow.excess(steps + [edge]) == flow.excess(steps) - flow.network.bypassing(edge)
  }
}

proof fn with_one_more(flow: Flow, steps: [Int], edge: Int) {
  require flow.has_excess(steps), 0 <= edge < flow.edges.size

  spec links = flow.network.links
  spec link = links[edge]
  claim flow.has_excess([edge] + steps)
    == (link.to == links[steps[0]].from
      and not flow.is_round_trip(steps)
      and flow.excess(steps) > flow.network.throughput(link.to) - link.total)
  claim flow.has_excess(steps + [edge])
    == (link.from == links[steps[steps.size - 1]].to
      and not flow.is_round_trip(steps)
      and flow.excess(steps) > flow.network.throughput(link.from) - link.total)

  prove ([edge] + steps)[1..steps.size + 1] == steps, (steps + [edge])[0..steps.size] == steps
  prove flow.is_walk([edge] + steps) == (link.to == links[steps[0]].from) by {
    prove ([edge] + steps)[0] == edge, ([edge] + steps)[1] == steps[0]
  }

  prove flow.is_walk(steps + [edge]) == (link.from == links[steps[steps.size - 1]].to) by {
    prove (steps + [edge])[steps.size] == edge,
      (steps + [edge])[steps.size - 1] == steps[steps.size - 1]
  }

  excess_with_one_more(flow, steps, edge)
  only_a_loop_repeats(flow, steps, edge)
  if flow.has_excess([edge] + steps) { part_has_excess(flow, [edge] + steps, 1, steps.size + 1) }
  if flow.has_excess(steps + [edge]) { part_has_excess(flow, steps + [edge], 0, steps.size) }
  if not steps.has(edge) {
    prove ([edge] + steps).all_distinct(step => step), (steps + [edge]).all_distinct(step => step)
  }
}

proof fn loop_is_longest(flow: Flow, steps: [Int]) {
  require flow.has_excess(steps), flow.is_round_trip(steps)
  claim flow.is_longest_certain(steps)

  prove every edge in 0..flow.edges.size {
    not flow.has_excess([edge] + steps) and not flow.has_excess(steps + [edge])
  } by {
    with_one_more(flow, steps, edge)
  }
}

// If any edge can be added at one end of a certain stretch, the widest can.
proof fn grows_by_the_widest_way(flow: Flow, widest: [Widest], steps: [Int]) {
  require flow.has_excess(steps), are_widest(widest, flow.network, flow.edges.size)

  claim flow.excess(steps) <= flow.edges[steps[0]].total
  claim flow.is_longest_certain(steps)
    == (flow.stops_before(steps, widest) and flow.stops_after(steps, widest))

  excess_of_part(flow, steps, 0, 1)
  excess_of_part(flow, steps, steps.size - 1, steps.size)
  is_within_throughput(flow, steps[0])
  is_within_throughput(flow, steps[steps.size - 1])
  if flow.way_before(steps[0], widest) is some(edge) { with_one_more(flow, steps, edge) }
  if flow.way_after(steps[steps.size - 1], widest) is some(edge) {
    with_one_more(flow, steps, edge)
  }

  if flow.stops_before(steps, widest) and flow.stops_after(steps, widest) {
    prove every edge in 0..flow.edges.size {
      not flow.has_excess([edge] + steps) and not flow.has_excess(steps + [edge])
    } by {
      with_one_more(flow, steps, edge)
    }
  }
}

proof fn window_cant_reach_back(flow: Flow, line: [Int], first: Int, last: Int) {
  require 0 <= first <= last < line.size, first == 0 or not flow.has_excess(line[first - 1..last])
  claim first == 0 or not flow.has_excess(line[first - 1..=last])
}

// The window's first edge is the only one that a new last edge could repeat.
proof fn window_has_excess(flow: Flow, line: [Int], first: Int, last: Int) {
  require flow.is_walk(line), 0 <= first <= last < line.size
  require first == last or flow.has_excess(line[first..last])
  claim flow.has_excess(line[first..=last])
    == (flow.excess(line[first..=last]) > 0 and (first == last or line[first] != line[last]))
  claim first + 1 >= last or flow.has_excess(line[first + 1..last])

  if first < last { only_a_loop_repeats(flow, line[first..last], line[last]) }

  if first + 1 < last { part_has_excess(flow, line[first..last], 1, last - first) }
}

// A stretch that starts before the window isn't certain, and one that starts inside it can grow.
proof fn only_the_window_is_longest(flow: Flow, line: [Int], first: Int, end: Int) {
  require flow.is_walk(line), 0 <= first < end <= line.size, flow.has_excess(line[first..end])
  require first == 0 or not flow.has_excess(line[first - 1..end])
  claim every start in 0..end {
    start == first or not flow.is_longest_certain(line[start..end])
  } by {
    if start < first and flow.has_excess(line[start..end]) {
      part_has_excess(flow, line[start..end], first - 1 - start, end - start)
      prove line[start..end][first - 1 - start..end - start] == line[first - 1..end]
    } else if start > first {
      part_has_excess(flow, line[first..end], start - 1 - first, end - first)
      prove line[first..end][start - 1 - first..end - first] == [line[start - 1]] + line[start..end]
    }
  }
}

proof fn is_listed_if_within(flow: Flow, line: [Int], steps: [Int], amounts: Map<List<Int>, Int>) {
  require flow.belongs_in_list(steps), travels(line, steps), flow.has_longest_within(line, amounts)
  claim amounts.has(steps)

  prove every at in 0..line.size {
    if has_at(line, steps, at) { amounts.has(steps) }
  } by {
    prove line[at..at + steps.size] == steps
  }
}

// A stretch has no edge twice, so it can't go on for ever.
proof fn stretch_is_short(flow: Flow, steps: [Int]) {
  require flow.is_stretch(steps)
  claim steps.size <= flow.edges.size

  pigeonhole_in_range(steps, step => step, 0, flow.edges.size)
}

// The steps are at position `at` of a walk that has grown from them.
internal proof fn grows_to_a_longest(flow: Flow, steps: [Int], grown: [Int], at: Int) {
  require flow.has_excess(grown), steps.size > 0, has_at(grown, steps, at)
  decreases flow.edges.size - grown.size
  claim any listed: List<Int> { flow.belongs_in_list(listed) and flow.covers(listed, steps) }

  spec edges = range_list(0, flow.edges.size)
  stretch_is_short(flow, grown)
  if edges.find_where(edge => flow.has_excess([edge] + grown)) is some(edge) {
    grows_to_a_longest(flow, steps, [edge] + grown, at + 1)
  } else if edges.find_where(edge => flow.has_excess(grown + [edge])) is some(edge) {
    grows_to_a_longest(flow, steps, grown + [edge], at)
  } else {
    is_covered_by_the_list(flow, grown, steps)
  }
}

internal proof fn longer_has_no_excess(flow: Flow, steps: [Int], longer: [Int]) {
  require flow.is_longest_certain(steps), longer.size > steps.size, travels(longer, steps)
  claim not flow.has_excess(longer)

  prove every at in 0..longer.size {
    if has_at(longer, steps, at) and flow.has_excess(longer) { false }
  } by {
    spec end = at + steps.size
    if at > 0 {
      part_has_excess(flow, longer, at - 1, end)
      prove longer[at - 1..end] == [longer[at - 1]] + steps
    } else {
      part_has_excess(flow, longer, at, end + 1)
      prove not flow.has_excess(steps + [longer[end]])
    }
  }
}
