// Why `must_travel` is exact: here is an explanation that sends no more than it says.

part of unravel

// What could be left of a flow with no loops, once some paths are out.
spec fn is_remainder(flow: Flow, left: [Int]) -> Bool {
  links = flow.network.links
  is_ranked(links, left, flow.ranks)
    and (every amount in left { amount >= 0 })
    and every node, each in flow.network.nodes {
      (surplus_at(links, left, node) <= 0 or each.role is :source)
        and (surplus_at(links, left, node) >= 0 or each.role is :sink)
    }
}

spec fn without_one(flow: Flow, left: [Int], path: [Int]) -> [Int] {
  require is_remainder(flow, left), is_whole_path(flow.network.links, left, path)
  claim is_peeled(flow.network.links, left, result, path, 1), is_remainder(flow, result)
  claim 0 <= result.sum() < left.sum()

  links = flow.network.links
  after = range_list(0, left.size).map(edge => left[edge] - Int(path.has(edge)))
  proof only_descends(links, left, flow.ranks, path)
  prove is_peeled(links, left, after, path, 1)
  prove every node, each in flow.network.nodes {
    (surplus_at(links, after, node) <= 0 or each.role is :source)
      and (surplus_at(links, after, node) >= 0 or each.role is :sink)
  } by {
    moves_surplus(links, left, after, path, 1, node)
  }

  prove after[path[0]] < left[path[0]]
  after
}

// Paths of weight 1 that make up what's left.
spec fn sparing_paths(flow: Flow, left: [Int], steps: [Int]) -> [Route] {
  require is_remainder(flow, left), flow.is_walk(steps)
  decreases left.sum()
  claim every path in result { path.weight > 0 and flow.is_path(path.edges) }
  claim every edge, amount in left { carried(result, edge) == amount }
  claim sent_along(result, steps) <= unavoidable(flow.network.links, left, steps)

  links = flow.network.links
  if left.all(amount => amount == 0) { return [] }

  path = sparing_path(links, left, flow.ranks, steps)
  after = without_one(flow, left, path)
  proof joins_by_number(flow, steps)  // Without this, the search takes half a minute.
  proof sparing_path_spares(links, left, after, flow.ranks, steps)
  proof whole_path_is_path(flow, left, path)
  proof has_what_it_travels(path, steps)
  sparing_paths(flow, after, steps) + [Route { edges: path, weight: 1 }]
}

proof fn whole_path_is_path(flow: Flow, left: [Int], path: [Int]) {
  require is_remainder(flow, left), is_whole_path(flow.network.links, left, path)
  claim flow.is_path(path)

  spec links = flow.network.links
  spec nodes = flow.network.nodes
  prove every step in path {
    0 <= step < flow.edges.size
      and flow.edges[step].from == nodes[links[step].from].name
      and flow.edges[step].to == nodes[links[step].to].name
  }

  prove flow.is_walk(path)
  prove every at in 0..path.size {
    every earlier in 0..at { links[path[earlier]].from != links[path[at]].from }
  }

  prove every step in path { links[step].from != links[path[path.size - 1]].to }
}

proof fn joins_by_number(flow: Flow, steps: [Int]) {
  require flow.is_walk(steps)
  claim are_joined(flow.network.links, steps)
}

proof fn has_what_it_travels(path: [Int], steps: [Int]) {
  claim if travels(path, steps) {
    every step in steps { path.has(step) }
  }
}

proof fn other_exits_of_first(flow: Flow, step: Int, count: Int) {
  require 0 <= step < flow.edges.size, 0 <= count <= flow.edges.size

  spec links = flow.network.links
  spec totals = links.map(link => link.total)
  claim range_list(0, count)
      .sum(edge => if is_other_exit(links, edge, step) { totals.get(edge) else 0 } else { 0 })
    == outflow(flow.edges[..count], flow.edges[step].from)
      - if step < count { flow.edges[step].total } else { 0 }

  if count > 0 { other_exits_of_first(flow, step, count - 1) }
}

proof fn staying_is_excess(flow: Flow, steps: [Int]) {
  require flow.is_walk(steps)

  spec links = flow.network.links
  claim staying(links, links.map(link => link.total), steps) == flow.excess(steps)

  if steps.size > 1 {
    staying_is_excess(flow, steps[..steps.size - 1])
    starts_with_its_surplus(flow)
    other_exits_of_first(flow, steps[steps.size - 1], links.size)
  }
}

internal proof fn excess_is_enough(flow: Flow, steps: [Int]) {
  require not flow.has_loop(), flow.is_walk(steps)
  claim any found: Paths {
    flow.is_explained_by(found.paths, [])
      and sent_along(found.paths, steps) == max(flow.excess(steps), 0)
  }

  starts_with_its_surplus(flow)
  staying_is_excess(flow, steps)
  spec found = Paths {
    paths: sparing_paths(flow, flow.network.links.map(link => link.total), steps),
  }

  excess_is_sent(flow, found.paths, steps)
}
