// Why `must_travel_through` is exact.
//
// *Pool* the totals, by moving each edge's to the first edge between the same nodes. Any
// explanation can be rerouted to fit the pooled totals, and one of theirs can be rerouted back,
// without changing the nodes that it passes. Once pooled, each step has just one edge in use, so
// the bound on a stretch of edges applies.

part of unravel

spec fn Flow.first_beside(self, edge: Int) -> Int {
  require 0 <= edge < @edges.size
  claim @is_first_edge(result), @are_parallel(edge, result)

  @edges.find_where(each => each.from == @edges[edge].from and each.to == @edges[edge].to) else edge
}

spec fn Flow.first_edges(self, nodes: [Text]) -> [Int] {
  require nodes.size > 0, @has_every_step(nodes)
  claim @are_first_edges(result, nodes)

  last = nodes.size - 1
  if last == 0 { return [] }

  prove @has_edge(nodes[last - 1], nodes[last])
  step = @edges.find_where(edge => edge.from == nodes[last - 1] and edge.to == nodes[last]) else 0
  prove @is_first_edge(step)
  @first_edges(nodes[..last]) + [step]
}

// The totals, once the first `count` edges have been pooled.
spec fn Flow.pooled_totals(self, count: Int) -> [Int] {
  require 0 <= count <= @edges.size
  claim @could_carry(result)
  claim every index, edge in @edges {
    result[index]
      == (if index >= count { edge.total } else { 0 })
        + if @is_first_edge(index) { total_between(@edges[..count], edge.from, edge.to) } else { 0 }
  }

  if count == 0 {
    proof carries_its_own(self)
    return @own_totals()
  }

  last = count - 1
  before = @pooled_totals(last)
  first = @first_beside(last)
  proof step_is_within_throughput(@edges[..last], @edges[last].from, @edges[last].to)
  proof could_carry_moved(self, before, last, first, @edges[last].total)
  prove every index in 0..@edges.size {
    (@is_first_edge(index) and @are_parallel(index, last)) == (index == first)
  }

  moved(before, last, first, @edges[last].total)
}

spec fn Flow.pooled_traffic(self, traffic: Traffic, count: Int, nodes: [Text]) -> Traffic {
  require @is_made_up_of(traffic), 0 <= count <= @edges.size
  claim @adds_up_to(@pooled_totals(count), result)
  claim @passes_through(result, nodes) == @passes_through(traffic, nodes)

  if count == 0 { return traffic }

  last = count - 1
  before = @pooled_traffic(traffic, last, nodes)
  if @is_first_edge(last) {
    prove @first_beside(last) == last, @pooled_totals(count) == @pooled_totals(last)
    return before
  }

  prove @pooled_totals(last)[last] == @edges[last].total
  @emptying(@pooled_totals(last), before, last, @first_beside(last), nodes)
}

spec fn Flow.unpooled_traffic(self, traffic: Traffic, count: Int, nodes: [Text]) -> Traffic {
  require 0 <= count <= @edges.size,
    @adds_up_to(@pooled_totals(count), traffic),
    is_in_units(traffic)
  decreases count
  claim @is_made_up_of(result)
  claim @passes_through(result, nodes) == @passes_through(traffic, nodes)

  if count == 0 { return traffic }

  last = count - 1
  first = @first_beside(last)
  totals = @pooled_totals(count)
  amount = @edges[last].total
  prove totals == moved(@pooled_totals(last), last, first, amount)
  if first == last {
    prove totals == @pooled_totals(last)
    return @unpooled_traffic(traffic, last, nodes)
  }

  prove moved(totals, first, last, amount) == @pooled_totals(last)
  @unpooled_traffic(@moving(totals, traffic, first, last, amount, nodes), last, nodes)
}

proof fn pooled_excess(flow: Flow, steps: [Int], nodes: [Text]) {
  require flow.are_first_edges(steps, nodes)
  claim flow.excess_in(flow.pooled_totals(flow.edges.size), steps) == flow.excess_through(nodes)

  if steps.size > 1 {
    pooled_excess(flow, steps[..steps.size - 1], nodes[..nodes.size - 1])
  }
}

proof fn first_edges_pass_alike(flow: Flow, route: [Int], steps: [Int], nodes: [Text], count: Int) {
  require flow.are_first_edges(steps, nodes), every step in route { flow.is_first_edge(step) }
  claim flow.times_through(route, nodes, count) == passes_in(route, steps, count)
}

// Pooled traffic can only pass through the nodes by each step's first edge.
proof fn pooled_passes(flow: Flow, traffic: Traffic, steps: [Int], nodes: [Text]) {
  require flow.adds_up_to(flow.pooled_totals(flow.edges.size), traffic),
    flow.are_first_edges(steps, nodes)
  claim flow.passes_through(traffic, nodes) == passes_along(traffic, steps)

  spec all = traffic.trips + traffic.round_trips
  prove every trip in all {
    every step in trip.edges { flow.is_first_edge(step) }
  } by {
    taken_edge_is_loaded(all, step)
  }

  prove every at, trip in traffic.trips {
    flow.times_through(trip.edges, nodes, trip.edges.size)
      == passes_in(trip.edges, steps, trip.edges.size)
  } by {
    first_edges_pass_alike(flow, all[at].edges, steps, nodes, trip.edges.size)
  }

  prove every at, trip in traffic.round_trips {
    flow.times_through(trip.edges + trip.edges, nodes, trip.edges.size)
      == passes_in(trip.edges + trip.edges, steps, trip.edges.size)
  } by {
    prove all[traffic.trips.size + at] == trip
  }
}

// The first edges of the steps make a stretch, whose pooled excess is that of the nodes.
proof fn names_make_a_stretch(flow: Flow, nodes: [Text]) {
  require flow.can_ask_about(nodes)

  spec steps = flow.first_edges(nodes)
  spec totals = flow.pooled_totals(flow.edges.size)
  claim flow.is_walk(steps), flow.excess_in(totals, steps) == flow.excess_through(nodes)
  claim if flow.has_empty_step(nodes) {
    flow.excess_through(nodes) <= 0 and any step in steps { totals[step] == 0 }
  } else {
    flow.is_stretch(steps)
  }

  pooled_excess(flow, steps, nodes)
  steps_repeat_with_edges(flow, steps, nodes)
  prove every at in 1..nodes.size {
    flow.excess_through(nodes)
      <= totals[steps[at - 1]]
      == total_between(flow.edges, nodes[at - 1], nodes[at])
  } by {
    excess_in_part(flow, totals, steps, at - 1, at)
  }
}

internal proof fn excess_passes_through(flow: Flow, traffic: Traffic, nodes: [Text]) {
  require flow.is_made_up_of(traffic), flow.can_ask_about(nodes)
  claim flow.passes_through(traffic, nodes) >= max(flow.excess_through(nodes), 0)

  spec steps = flow.first_edges(nodes)
  spec pooled = flow.pooled_traffic(traffic, flow.edges.size, nodes)
  names_make_a_stretch(flow, nodes)
  pooled_passes(flow, pooled, steps, nodes)
  if flow.is_stretch(steps) {
    stretch_is_passed(flow, flow.pooled_totals(flow.edges.size), pooled, steps)
  }
}

internal proof fn excess_is_all_that_passes_through(flow: Flow, nodes: [Text]) {
  require flow.can_ask_about(nodes)
  claim any traffic: Traffic {
    flow.is_made_up_of(traffic)
      and flow.passes_through(traffic, nodes) == max(flow.excess_through(nodes), 0)
  }

  names_make_a_stretch(flow, nodes)
  spec steps = flow.first_edges(nodes)
  spec pooled = flow.sparing_traffic(flow.pooled_totals(flow.edges.size), steps)
  pooled_passes(flow, pooled, steps, nodes)
  excess_passes_through(flow, flow.unpooled_traffic(pooled, flow.edges.size, nodes), nodes)
}

spec fn Flow.are_only_edges(self, steps: [Int], nodes: [Text]) -> Bool {
  @leads_through(steps, nodes)
    and every at in 1..nodes.size { @has_one_edge(nodes[at - 1], nodes[at]) }
}

proof fn excess_of_only_edges(flow: Flow, steps: [Int], nodes: [Text]) {
  require flow.are_only_edges(steps, nodes)
  claim flow.excess_through(nodes) == flow.excess(steps)

  if steps.last() is some(last) {
    excess_of_only_edges(flow, steps[..steps.size - 1], nodes[..steps.size])
  }
}

internal proof fn only_edges_are_like_names(flow: Flow, steps: [Int], nodes: [Text]) {
  claim if flow.are_only_edges(steps, nodes) and flow.is_walk(steps) {
    flow.excess_through(nodes) == flow.excess(steps)
      and flow.can_ask_about(nodes) == (flow.is_stretch(steps) or not flow.carries_flow(steps))
  }

  if flow.are_only_edges(steps, nodes) and flow.is_walk(steps) {
    excess_of_only_edges(flow, steps, nodes)
    prove every at, step in steps {
      flow.is_first_edge(step)
        and flow.edges[step].total == total_between(flow.edges, nodes[at], nodes[at + 1])
    }

    steps_repeat_with_edges(flow, steps, nodes)
    pooled_by_name(flow, steps, nodes)
  }
}
