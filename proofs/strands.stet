// Why every certain stretch is on the line of some strand.

part of unravel

// They're the widest among the first `count` edges.
spec fn are_widest(widest: [Widest], numbered: Network, count: Int) -> Bool {
  links = numbered.links
  widest.size == numbered.nodes.size
    and count <= links.size
    and (every node, ways in widest {
      (if ways.entry is some(edge) {
        0 <= edge < count and links[edge].to == node and links[edge].total > 0
      })
        and (if ways.exit is some(edge) {
          0 <= edge < count and links[edge].from == node and links[edge].total > 0
        })
    })
    and every edge in 0..count {
      link = links[edge]
      link.total <= total_of(widest[link.to].entry, links)
        and link.total <= total_of(widest[link.from].exit, links)
    }
}

// The walk wouldn't be certain with the widest way into its start.
spec fn Flow.stops_before(self, steps: [Int], widest: [Widest]) -> Bool {
  require @is_walk(steps), are_widest(widest, @network, @edges.size)

  if @is_round_trip(steps) { return true }
  node = @network.links[steps[0]].from
  edge = widest[node].entry else return true
  @excess(steps) <= @network.throughput(node) - @network.links[edge].total
}

// It wouldn't be certain with the widest way out of its end.
spec fn Flow.stops_after(self, steps: [Int], widest: [Widest]) -> Bool {
  require @is_walk(steps), are_widest(widest, @network, @edges.size)

  if @is_round_trip(steps) { return true }
  node = @network.links[steps[steps.size - 1]].to
  edge = widest[node].exit else return true
  @excess(steps) <= @network.throughput(node) - @network.links[edge].total
}

// What all of the argument supposes.
spec fn Flow.has_strands(self, widest: [Widest]) -> Bool {
  are_widest(widest, @network, @edges.size)
}

spec fn Flow.comes_by_widest(self, steps: [Int], widest: [Widest]) -> Bool {
  require @is_walk(steps), @has_strands(widest)

  every at in 1..steps.size { @way_before(steps[at], widest) == steps[at - 1] }
}

spec fn Flow.goes_by_widest(self, steps: [Int], widest: [Widest]) -> Bool {
  require @is_walk(steps), @has_strands(widest)

  every at in 1..steps.size { @way_after(steps[at - 1], widest) == steps[at] }
}

spec fn Flow.is_strand(self, steps: [Int], widest: [Widest]) -> Bool {
  require @has_strands(widest)

  @carries_flow(steps) and @comes_by_widest(steps, widest) and @goes_by_widest(steps, widest)
}

spec fn Flow.is_lead_in(self, steps: [Int], widest: [Widest]) -> Bool {
  require @has_strands(widest)

  @carries_flow(steps) and @comes_by_widest(steps, widest) and @stops_before(steps, widest)
}

spec fn Flow.is_lead_out(self, steps: [Int], widest: [Widest]) -> Bool {
  require @has_strands(widest)

  @carries_flow(steps) and @goes_by_widest(steps, widest) and @stops_after(steps, widest)
}

// The line's strand is `line[start..end]`.
spec fn Flow.is_line(self, line: [Int], start: Int, end: Int, widest: [Widest]) -> Bool {
  @has_strands(widest)
    and @carries_flow(line)
    and 0 <= start < end <= line.size
    and (every at in 1..end { @way_before(line[at], widest) == line[at - 1] })
    and (every at in start + 1..line.size { @way_after(line[at - 1], widest) == line[at] })
    and @stops_before(line[..=start], widest)
    and @stops_after(line[end - 1..], widest)
}

// Where the walk's narrowest edge is.
spec fn Flow.narrowest_at(self, steps: [Int]) -> Int {
  require @is_walk(steps)
  claim 0 <= result < steps.size,
    every step in steps { @edges[steps[result]].total <= @edges[step].total }

  if steps.size == 1 { return 0 }
  at = @narrowest_at(steps[..steps.size - 1])
  if @edges[steps[at]].total <= @edges[steps[steps.size - 1]].total { at } else { steps.size - 1 }
}

// The stretch's narrowest edge, or -1 if it isn't certain.
spec fn Flow.narrowest_of(self, steps: [Int]) -> Int {
  claim if @has_excess(steps) {
    0 <= result < @edges.size and @edges[result].total > 0
  } else {
    result == -1
  }

  if not @has_excess(steps) { return -1 }
  at = @narrowest_at(steps)
  proof excess_of_part(self, steps, at, at + 1)
  steps[at]
}

// Each stretch has been found if its narrowest edge has been traced.
spec fn Flow.has_traced(self, is_traced: [Bool], amounts: Map<List<Int>, Int>) -> Bool {
  is_traced.size == @edges.size and @are_longest(amounts) and every steps: List<Int> {
    not @belongs_in_list(steps) or not is_traced[@narrowest_of(steps)] or amounts.has(steps)
  }
}

// An edge that carries most of a node's throughput is the widest there.
proof fn most_is_widest(flow: Flow, widest: [Widest], edge: Int) {
  require flow.has_strands(widest), 0 <= edge < flow.edges.size

  spec link = flow.network.links[edge]
  claim if flow.network.bypassing(edge) < link.total { widest[link.from].exit == edge }
  claim if flow.network.merging(edge) < link.total { widest[link.to].entry == edge }
}

// The stretch's narrowest edge is `steps[at]`, which is `line[place]`.
proof fn lines_up(
  flow: Flow,
  widest: [Widest],
  line: [Int],
  start: Int,
  end: Int,
  place: Int,
  steps: [Int],
  at: Int,
) {
  require flow.is_line(line, start, end, widest), start <= place < end
  require flow.has_excess(steps), 0 <= at < steps.size, steps[at] == line[place]
  require every step in steps { flow.edges[steps[at]].total <= flow.edges[step].total }
  decreases steps.size
  claim has_at(line, steps, place - at)

  spec size = steps.size
  if at < size - 1 {
    spec rest = steps[..size - 1]
    part_has_excess(flow, steps, 0, size - 1)
    excess_of_part(flow, rest, at, at + 1)
    lines_up(flow, widest, line, start, end, place, rest, at)
    prove flow.network.bypassing(steps[size - 1]) < flow.edges[steps[at]].total
    most_is_widest(flow, widest, steps[size - 1])
    prove line[place - at + size - 2] == steps[size - 2]
    joins_by_number(flow, steps, size - 1)  // This saves a long search.
    prove flow.way_after(steps[size - 2], widest) == steps[size - 1]
    if place - at + size > line.size {
      // The line wouldn't have stopped short of this edge.
      spec shared = end - 1 - place + at
      prove rest[shared..] == line[end - 1..]
      excess_of_part(flow, rest, shared, size - 1)
      part_has_excess(flow, steps, shared, size - 1)
      prove false
    }
  } else if at > 0 {
    spec rest = steps[1..]
    excess_without_first(flow, steps)
    excess_of_part(flow, rest, at - 1, at)
    lines_up(flow, widest, line, start, end, place, rest, at - 1)
    prove flow.network.merging(steps[0]) < flow.edges[steps[at]].total
    most_is_widest(flow, widest, steps[0])
    prove line[place - at + 1] == steps[1]
    joins_by_number(flow, steps, 1)  // This saves a long search.
    prove flow.way_before(steps[1], widest) == steps[0]
    if place < at {
      // The line would have gone back as far as this edge.
      prove rest[..start + 1] == line[..=start]
      excess_of_part(flow, rest, 0, start + 1)
      part_has_excess(flow, steps, 1, start + 2)
      prove false
    }
  }
}

proof fn is_on_its_line(
  flow: Flow,
  widest: [Widest],
  line: [Int],
  start: Int,
  end: Int,
  steps: [Int],
) {
  require flow.is_line(line, start, end, widest), line[start..end].has(flow.narrowest_of(steps))
  claim travels(line, steps)

  spec at = flow.narrowest_at(steps)
  spec place = start + (line[start..end].find_where(edge => edge == steps[at]) else 0)
  lines_up(flow, widest, line, start, end, place, steps, at)
}

proof fn parts_make_a_line(
  flow: Flow,
  widest: [Widest],
  before: [Int],
  strand: [Int],
  after: [Int],
) {
  require flow.has_strands(widest), flow.is_strand(strand, widest)
  require flow.is_lead_in(before + [strand[0]], widest),
    flow.is_lead_out([strand[strand.size - 1]] + after, widest)
  claim flow.is_line(before + strand + after, before.size, before.size + strand.size, widest)
}
