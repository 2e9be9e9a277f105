// The bound on a stretch is proved for any *totals* that the flow's edges could carry with just as
// much entering and leaving each node. The flow's own are one case, and through.stet makes another.

part of unravel

spec fn Flow.leaving(self, totals: [Int], node: Text) -> Int {
  range_list(0, totals.size).sum(edge => if @leaves(edge, node) { totals[edge] } else { 0 })
}

spec fn Flow.entering(self, totals: [Int], node: Text) -> Int {
  range_list(0, totals.size).sum(edge => if @enters(edge, node) { totals[edge] } else { 0 })
}

spec fn Flow.could_carry(self, totals: [Int]) -> Bool {
  totals.size == @edges.size and (every total in totals { total >= 0 }) and every node: Text {
    @leaving(totals, node) == outflow(@edges, node)
      and @entering(totals, node) == inflow(@edges, node)
  }
}

// Like `is_made_up_of`, for those totals.
spec fn Flow.adds_up_to(self, totals: [Int], traffic: Traffic) -> Bool {
  (every trip in traffic.trips { trip.weight > 0 and @is_trip(trip.edges) })
    and (every trip in traffic.round_trips { trip.weight > 0 and @is_round_trip(trip.edges) })
    and every index, total in totals {
      load_on(traffic.trips, index) + load_on(traffic.round_trips, index) == total
    }
}

// Like `excess`, for those totals.
spec fn Flow.excess_in(self, totals: [Int], steps: [Int]) -> Int {
  last = steps.last() else return 0
  edge = @edges.get(last) else return 0
  total = totals.get(last) else return 0
  if steps.size == 1 { return total }

  throughput = max(inflow(@edges, edge.from), outflow(@edges, edge.from))
  @excess_in(totals, steps[..steps.size - 1]) - (throughput - total)
}

spec fn Flow.has_excess_in(self, totals: [Int], steps: [Int]) -> Bool {
  @is_stretch(steps) and @excess_in(totals, steps) > 0
}

spec fn Flow.own_totals(self) -> [Int] { @edges.map(edge => edge.total) }

proof fn carries_its_own(flow: Flow) { claim flow.could_carry(flow.own_totals()) }

proof fn own_excess(flow: Flow, steps: [Int]) {
  claim flow.excess_in(flow.own_totals(), steps) == flow.excess(steps)

  if steps.size > 1 { own_excess(flow, steps[..steps.size - 1]) }
}

proof fn total_is_within_throughput(flow: Flow, totals: [Int], edge: Int) {
  require flow.could_carry(totals), 0 <= edge < totals.size
  claim totals[edge] <= outflow(flow.edges, flow.edges[edge].from)
  claim totals[edge] <= inflow(flow.edges, flow.edges[edge].to)

  prove totals[edge] <= flow.leaving(totals, flow.edges[edge].from)
  prove totals[edge] <= flow.entering(totals, flow.edges[edge].to)
}

// Two edges at a node carry no more than its totals between them.
proof fn two_are_within_throughput(flow: Flow, totals: [Int], one: Int, other: Int, node: Text) {
  require every total in totals { total >= 0 }, 0 <= one < other < totals.size

  spec both = totals[one] + totals[other]
  claim if flow.leaves(one, node) and flow.leaves(other, node) {
    both <= flow.leaving(totals, node)
  }

  claim if flow.enters(one, node) and flow.enters(other, node) {
    both <= flow.entering(totals, node)
  }
}

// The excess is defined from a walk's end, and this is how it changes at the start.
proof fn excess_in_the_rest(flow: Flow, totals: [Int], steps: [Int]) {
  require totals.size == flow.edges.size, flow.is_walk(steps), steps.size > 1

  spec node = flow.edges[steps[0]].to
  claim flow.excess_in(totals, steps[1..])
    == flow.excess_in(totals, steps)
      + max(inflow(flow.edges, node), outflow(flow.edges, node))
      - totals[steps[0]]

  if steps.size > 2 { excess_in_the_rest(flow, totals, steps[..steps.size - 1]) }
}

// Making a walk longer never adds to its excess.
proof fn excess_in_part(flow: Flow, totals: [Int], steps: [Int], start: Int, end: Int) {
  require flow.could_carry(totals), flow.is_walk(steps), 0 <= start < end <= steps.size
  decreases steps.size
  claim flow.is_walk(steps[start..end])
  claim flow.excess_in(totals, steps[start..end]) >= flow.excess_in(totals, steps)

  if end < steps.size {
    total_is_within_throughput(flow, totals, steps[steps.size - 1])
    excess_in_part(flow, totals, steps[..steps.size - 1], start, end)
  } else if start > 0 {
    total_is_within_throughput(flow, totals, steps[0])
    excess_in_the_rest(flow, totals, steps)
    excess_in_part(flow, totals, steps[1..], start - 1, end - 1)
  }
}
