// Terms and lemmas for a node's *surplus*, which is how much more is left to leave it than to enter
// it. None of this is compiled.

import ../unravel { Flow }
import ./network { Link }
import ./walks { has_no_entry, has_no_exit }

pub spec fn is_subtracted(before: [Int], after: [Int], steps: [Int], weight: Int) -> Bool {
  after.size == before.size and every edge, amount in after {
    amount == before[edge] - if steps.has(edge) { weight } else { 0 }
  }
}

pub spec fn leaves(links: [Link], edge: Int, node: Int) -> Bool {
  0 <= edge < links.size and links[edge].from == node
}

pub spec fn enters(links: [Link], edge: Int, node: Int) -> Bool {
  0 <= edge < links.size and links[edge].to == node
}

// What one edge adds to a node's surplus.
pub spec fn share(links: [Link], left: [Int], edge: Int, node: Int) -> Int {
  amount = left.get(edge) else 0
  (if leaves(links, edge, node) { amount } else { 0 })
    - if enters(links, edge, node) { amount } else { 0 }
}

pub spec fn surplus_at(links: [Link], left: [Int], node: Int) -> Int {
  range_list(0, links.size).sum(edge => share(links, left, edge, node))
}

pub spec fn is_surplus_of(surplus: [i128], links: [Link], left: [Int]) -> Bool {
  every node, amount in surplus { amount == surplus_at(links, left, node) }
}

// The weight has been taken off each edge of a walk, and none has gone below 0.
pub spec fn is_peeled(
  links: [Link],
  before: [Int],
  after: [Int],
  steps: [Int],
  weight: Int,
) -> Bool {
  before.size == links.size
    and is_subtracted(before, after, steps, weight)
    and weight > 0
    and (every amount in after { amount >= 0 })
    and steps.size > 0
    and steps.all_distinct(step => step)
    and (every step in steps { 0 <= step < links.size })
    and every at in 1..steps.size { links[steps[at - 1]].to == links[steps[at]].from }
}

pub proof fn starts_with_its_surplus(flow: Flow) {
  spec links = flow.network.links
  claim every node, each in flow.network.nodes {
    each.outflow - each.inflow == surplus_at(links, links.map(link => link.total), node)
  } by {
    first_shares(flow, node, links.size)
  }
}

proof fn first_shares(flow: Flow, node: Int, count: Int) {
  require 0 <= node < flow.network.nodes.size, 0 <= count <= flow.edges.size

  spec links = flow.network.links
  spec name = flow.network.nodes[node].name
  claim range_list(0, count).sum(edge => share(links, links.map(link => link.total), edge, node))
    == unravel.outflow(flow.edges[..count], name) - unravel.inflow(flow.edges[..count], name)

  if count > 0 { first_shares(flow, node, count - 1) }
}

// Peeling a walk only changes the surplus at its two ends.
pub proof fn moves_surplus(
  links: [Link],
  before: [Int],
  after: [Int],
  steps: [Int],
  weight: Int,
  node: Int,
) {
  require is_peeled(links, before, after, steps, weight)
  decreases steps.size

  spec last = steps[steps.size - 1]
  claim surplus_at(links, after, node)
    == surplus_at(links, before, node)
      - (if leaves(links, steps[0], node) { weight } else { 0 })
      + if enters(links, last, node) { weight } else { 0 }

  spec partway = after.with_item_at(last, before[last])
  sum_differs_at(
    range_list(0, links.size),
    last,
    edge => share(links, after, edge, node),
    edge => share(links, partway, edge, node),
  )
  if steps.size > 1 {
    moves_surplus(links, before, partway, steps[..steps.size - 1], weight, node)
  } else {
    prove partway == before
  }
}

// If no term grows and one falls, so does their sum.
pub proof fn sum_falls(count: Int, at: Int, after: fn(Int) -> Int, before: fn(Int) -> Int) {
  require 0 <= at < count,
    after(at) < before(at),
    every each in 0..count { after(each) <= before(each) }
  claim range_list(0, count).sum(after) < range_list(0, count).sum(before)

  if at < count - 1 { sum_falls(count - 1, at, after, before) }
}

// What enters a node that has no way out ends there.
pub proof fn ends_there(links: [Link], left: [Int], entry: Int) {
  require left.size == links.size, every amount in left { amount >= 0 }
  require 0 <= entry < left.size, left[entry] > 0, has_no_exit(links, left, links[entry].to)
  claim surplus_at(links, left, links[entry].to) < 0

  sum_falls(links.size, entry, edge => share(links, left, edge, links[entry].to), _ => 0)
}

// What leaves a node that has no way in starts there.
pub proof fn starts_there(links: [Link], left: [Int], exit: Int) {
  require left.size == links.size, every amount in left { amount >= 0 }
  require 0 <= exit < left.size, left[exit] > 0, has_no_entry(links, left, links[exit].from)
  claim surplus_at(links, left, links[exit].from) > 0

  sum_falls(links.size, exit, _ => 0, edge => share(links, left, edge, links[exit].from))
}
