// Why each loop that's certain is listed from just one start.

part of unravel

proof fn excess_of_two(flow: Flow, before: [Int], after: [Int]) {
  require flow.is_walk(before), flow.is_walk(after)

  spec node = flow.edges[after[0]].from
  claim flow.excess(before + after)
    == flow.excess(before)
      + flow.excess(after)
      - max(inflow(flow.edges, node), outflow(flow.edges, node))

  if after.size > 1 { excess_of_two(flow, before, after[..after.size - 1]) }
}

// The amounts from two starts differ just as the throughput there does.
proof fn excess_when_turned(flow: Flow, steps: [Int], start: Int) {
  require flow.is_round_trip(steps), 0 <= start < steps.size

  spec links = flow.network.links
  claim flow.excess(turned(steps, start)) - flow.network.throughput(links[steps[start]].from)
    == flow.excess(steps) - flow.network.throughput(links[steps[0]].from)

  if start > 0 {
    excess_of_two(flow, steps[..start], steps[start..])
    excess_of_two(flow, steps[start..], steps[..start])
  }
}

proof fn best_start_is_busiest(flow: Flow, steps: [Int]) {
  claim if flow.is_round_trip(steps) {
    flow.is_from_best_start(steps)
      == every start in 1..steps.size { flow.is_better_start(steps[0], steps[start]) }
  }

  if not flow.is_round_trip(steps) { return }
  prove every start in 1..steps.size {
    flow.is_better_start(steps[0], steps[start])
      == (flow.excess(steps) > flow.excess(turned(steps, start))
        or (flow.excess(steps) == flow.excess(turned(steps, start)) and steps[0] < steps[start]))
  } by {
    excess_when_turned(flow, steps, start)
  }
}

proof fn is_within_turned(steps: [Int], start: Int, inner: [Int]) {
  require 0 <= start < steps.size, travels(steps, inner)

  spec twice = turned(steps, start) + turned(steps, start)
  claim travels(twice, inner)

  prove twice == steps[start..] + steps + steps[..start]
}

proof fn best_turn_is_listed(flow: Flow, steps: [Int], best: Int) {
  require flow.has_excess(steps), flow.is_round_trip(steps), 0 <= best < steps.size
  require every at, step in steps { at == best or flow.is_better_start(steps[best], step) }
  claim flow.belongs_in_list(turned(steps, best)), flow.is_round_trip(turned(steps, best))

  excess_when_turned(flow, steps, best)
  loop_is_longest(flow, turned(steps, best))
  best_start_is_busiest(flow, turned(steps, best))
}

proof fn is_covered_by_the_list(flow: Flow, longest: [Int], steps: [Int]) {
  require flow.is_longest_certain(longest), travels(longest, steps)
  claim any listed: List<Int> { flow.belongs_in_list(listed) and flow.covers(listed, steps) }

  stretch_is_short(flow, longest)
  if flow.is_round_trip(longest) {
    spec best = flow.best_start(longest)
    best_turn_is_listed(flow, longest, best)
    is_within_turned(longest, best, steps)
  }
}

internal proof fn has_one_best_start(flow: Flow, steps: [Int], start: Int) {
  require flow.belongs_in_list(steps), flow.is_round_trip(steps), 0 < start < steps.size
  claim not flow.belongs_in_list(turned(steps, start))

  best_start_is_busiest(flow, turned(steps, start))
}
