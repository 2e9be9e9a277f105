// A path that spares a stretch as much as any can. Taking such paths out one after another explains
// a flow, and sends no more along the stretch than has to go. None of this is compiled.
//
// The path enters the stretch by its first edge, and drops out at the first node where it can. If
// it meets the stretch again, it stays on it, so as to leave the other ways out for later paths.

import ./network { Link }
import ./surplus { ends_there, is_peeled, moves_surplus, starts_there, surplus_at }
import ./walks {
  are_joined, extended, has_no_entry, has_no_exit, is_open_walk, is_ranked, never_returns,
  only_descends,
}

// Whether the two are different edges that leave the same node.
pub spec fn is_other_exit(links: [Link], edge: Int, step: Int) -> Bool {
  0 <= edge < links.size
    and 0 <= step < links.size
    and edge != step
    and links[edge].from == links[step].from
}

pub spec fn other_exits(links: [Link], left: [Int], step: Int) -> Int {
  range_list(0, links.size)
    .sum(edge => if is_other_exit(links, edge, step) { left.get(edge) else 0 } else { 0 })
}

// How much of what's left visits the node where an edge starts, and doesn't go on along that edge.
pub spec fn bypassing(links: [Link], left: [Int], step: Int) -> Int {
  link = links.get(step) else return 0
  other_exits(links, left, step) + max(-surplus_at(links, left, link.from), 0)
}

// The stretch's excess in what's left.
pub spec fn staying(links: [Link], left: [Int], steps: [Int]) -> Int {
  last = steps.last() else return 0
  if steps.size == 1 { return left.get(last) else 0 }
  staying(links, left, steps[..steps.size - 1]) - bypassing(links, left, last)
}

pub spec fn unavoidable(links: [Link], left: [Int], steps: [Int]) -> Int {
  if is_open_walk(links, left, steps) { max(staying(links, left, steps), 0) } else { 0 }
}

// How many of the stretch's edges the path travels before it drops out.
pub spec fn drop_at(links: [Link], left: [Int], steps: [Int]) -> Int {
  require steps.size > 0
  claim 1 <= result <= steps.size
  claim result == steps.size or bypassing(links, left, steps[result]) > 0
  claim every at in 1..result { bypassing(links, left, steps[at]) <= 0 }

  at = steps[1..].find_where(step => bypassing(links, left, step) > 0) else return steps.size
  at + 1
}

spec fn is_barred(links: [Link], steps: [Int], drop: Int, edge: Int) -> Bool {
  any at in 0..steps.size {
    if at == drop { edge == steps[at] } else { is_other_exit(links, edge, steps[at]) }
  }
}

// What's left on the edges that the path may use.
spec fn allowed(links: [Link], left: [Int], steps: [Int], drop: Int) -> [Int] {
  claim result.size == left.size
  claim every edge, amount in result {
    amount == if is_barred(links, steps, drop, edge) { 0 } else { left[edge] }
  }

  range_list(0, left.size)
    .map(edge => if is_barred(links, steps, drop, edge) { 0 } else { left[edge] })
}

// Some flow is left, and it has no loop.
pub spec fn can_go_on(links: [Link], left: [Int], ranks: [Int]) -> Bool {
  is_ranked(links, left, ranks)
    and (every amount in left { amount >= 0 })
    and any amount in left { amount > 0 }
}

// A walk from a node that has more to send to one that has more to receive.
pub spec fn is_whole_path(links: [Link], left: [Int], path: [Int]) -> Bool {
  is_open_walk(links, left, path)
    and never_returns(links, path)
    and path.size <= links.size
    and surplus_at(links, left, links[path[0]].from) > 0
    and surplus_at(links, left, links[path[path.size - 1]].to) < 0
}

pub spec fn spares(links: [Link], path: [Int], steps: [Int], drop: Int) -> Bool {
  require path.size > 0, steps.size > 0
  require every step in path { 0 <= step < links.size },
    every step in steps { 0 <= step < links.size }

  path.has(steps[0])
    and (every edge in path { not is_barred(links, steps, drop, edge) })
    and every at, step in steps {
      at == drop or links[step].from != links[path[path.size - 1]].to
    }
}

pub spec fn sparing_path(links: [Link], left: [Int], ranks: [Int], steps: [Int]) -> [Int] {
  require can_go_on(links, left, ranks)
  claim is_whole_path(links, left, result)
  claim if is_open_walk(links, left, steps) {
    spares(links, result, steps, drop_at(links, left, steps))
  }

  if not is_open_walk(links, left, steps) {
    // One of the stretch's edges is used up, so any path will do.
    edge = left.find_where(amount => amount > 0) else 0
    path = extended(links, left, ranks, [edge])
    proof only_descends(links, left, ranks, path)
    proof starts_there(links, left, path[0])
    proof ends_there(links, left, path[path.size - 1])
    return path
  }

  drop = drop_at(links, left, steps)
  proof only_descends(links, left, ranks, steps)
  path = extended(links, allowed(links, left, steps, drop), ranks, [steps[0]])
  proof only_descends(links, left, ranks, path)
  proof starts_at_a_source(links, left, ranks, steps, path)
  proof ends_at_a_sink(links, left, ranks, steps, path[path.size - 1])
  path
}

// Nothing that comes before the stretch is barred.
proof fn starts_at_a_source(links: [Link], left: [Int], ranks: [Int], steps: [Int], path: [Int]) {
  require can_go_on(links, left, ranks), is_open_walk(links, left, steps)
  require is_open_walk(links, left, path), path.has(steps[0])
  require has_no_entry(
    links,
    allowed(links, left, steps, drop_at(links, left, steps)),
    links[path[0]].from,
  )
  claim surplus_at(links, left, links[path[0]].from) > 0

  only_descends(links, left, ranks, steps)
  only_descends(links, left, ranks, path)
  starts_there(links, left, path[0])
}

proof fn ends_at_a_sink(links: [Link], left: [Int], ranks: [Int], steps: [Int], last: Int) {
  require can_go_on(links, left, ranks), is_open_walk(links, left, steps)
  require 0 <= last < left.size, left[last] > 0

  spec drop = drop_at(links, left, steps)
  spec end = links[last].to

  require has_no_exit(links, allowed(links, left, steps, drop), end)

  claim surplus_at(links, left, end) < 0
  claim every at, step in steps { at == drop or links[step].from != end }

  only_descends(links, left, ranks, steps)
  prove every at in 0..steps.size {
    every other in 0..steps.size {
      at == other or links[steps[at]].from != links[steps[other]].from
    }
  }

  prove every at, step in steps { at == drop or not is_barred(links, steps, drop, step) }
  prove every at, step in steps { at == drop or links[step].from != end }
  if drop < steps.size and links[steps[drop]].from == end {
    prove every edge in 0..links.size {
      not is_other_exit(links, edge, steps[drop]) or not is_barred(links, steps, drop, edge)
    }

    prove other_exits(links, left, steps[drop]) <= 0
  } else {
    prove every edge, link in links { link.from != end or not is_barred(links, steps, drop, edge) }
    ends_there(links, left, last)
  }
}

// A path takes at most 1 from what bypasses an edge, and only if it does so itself.
proof fn bypassing_after(links: [Link], before: [Int], after: [Int], path: [Int], step: Int) {
  require is_whole_path(links, before, path),
    is_peeled(links, before, after, path, 1),
    0 <= step < links.size

  spec node = links[step].from
  spec does_bypass = links[path[path.size - 1]].to == node
    or any edge in path { is_other_exit(links, edge, step) }
  claim bypassing(links, after, step) >= bypassing(links, before, step) - Int(does_bypass)

  moves_surplus(links, before, after, path, 1, node)
  if path.find_where(edge => is_other_exit(links, edge, step)) is some(at) {
    sum_differs_at(
      range_list(0, links.size),
      path[at],
      edge => if is_other_exit(links, edge, step) { after.get(edge) else 0 } else { 0 },
      edge => if is_other_exit(links, edge, step) { before.get(edge) else 0 } else { 0 },
    )
  } else {
    prove other_exits(links, after, step) == other_exits(links, before, step)
  }
}

proof fn staying_after(
  links: [Link],
  before: [Int],
  after: [Int],
  path: [Int],
  steps: [Int],
  count: Int,
) {
  require is_whole_path(links, before, path), is_peeled(links, before, after, path, 1)
  require is_open_walk(links, before, steps), 1 <= count <= steps.size

  spec drop = drop_at(links, before, steps)

  require spares(links, path, steps, drop)

  claim staying(links, after, steps[..count])
    <= staying(links, before, steps[..count]) - Int(count <= drop)
  claim count > drop or staying(links, before, steps[..count]) > 0

  if count > 1 {
    staying_after(links, before, after, path, steps, count - 1)
    bypassing_after(links, before, after, path, steps[count - 1])
  }
}

// The path only has all of the stretch's edges if that leaves 1 less that must.
pub proof fn sparing_path_spares(
  links: [Link],
  before: [Int],
  after: [Int],
  ranks: [Int],
  steps: [Int],
) {
  require can_go_on(links, before, ranks), steps.size > 0, are_joined(links, steps)

  spec path = sparing_path(links, before, ranks, steps)

  require is_peeled(links, before, after, path, 1)

  claim unavoidable(links, after, steps) + Int(every step in steps { path.has(step) })
    <= unavoidable(links, before, steps)

  if is_open_walk(links, before, steps) {
    staying_after(links, before, after, path, steps, steps.size)
  }
}
