// Why there are never more routes than edges that carry flow.
//
// A loop always empties an edge. A path may only empty its source or its sink, so paths are counted
// another way: each node allows one path for each exit that has flow left, less one if the node has
// no surplus either way. That's no more than the edges, and every path lowers it at some node.

part of ledger

spec fn is_open_exit(links: [Link], left: [Int], edge: Int, node: Int) -> Bool {
  leaves(links, edge, node) and edge < left.size and left[edge] > 0
}

spec fn open_exits(links: [Link], left: [Int], node: Int) -> Int {
  range_list(0, links.size).count(edge => is_open_exit(links, left, edge, node))
}

spec fn allowed_at(links: [Link], left: [Int], surplus: [i128], node: Int) -> Int {
  claim 0 <= result <= open_exits(links, left, node)

  exits = open_exits(links, left, node)
  if 0 <= node < surplus.size and surplus[node] != 0 { exits } else { max(exits - 1, 0) }
}

spec fn paths_to_go(links: [Link], left: [Int], surplus: [i128]) -> Int {
  claim result >= 0

  range_list(0, surplus.size).sum(node => allowed_at(links, left, surplus, node))
}

proof fn loop_uses_budget(
  links: [Link],
  before: [Int],
  after: [Int],
  surplus: [i128],
  steps: [Int],
  weight: Int,
) {
  require is_peeled(links, before, after, steps, weight), is_surplus_of(surplus, links, before)
  require links[steps[steps.size - 1]].to == links[steps[0]].from
  require any step in steps { after[step] == 0 }
  claim is_surplus_of(surplus, links, after)
  claim after.count(amount => amount > 0) < before.count(amount => amount > 0)

  prove every node, amount in surplus { amount == surplus_at(links, after, node) } by {
    moves_surplus(links, before, after, steps, weight, node)
  }
}

proof fn path_uses_budget(
  links: [Link],
  before: [Int],
  after: [Int],
  surplus_before: [i128],
  surplus_after: [i128],
  steps: [Int],
  weight: Int,
) {
  require is_peeled(links, before, after, steps, weight),
    is_surplus_of(surplus_before, links, before)
  require every link in links {
    link.from < surplus_before.size and link.to < surplus_before.size
  }

  spec source = links[steps[0]].from
  spec sink = links[steps[steps.size - 1]].to

  require surplus_before[source] >= weight, -surplus_before[sink] >= weight
  require surplus_after.size == surplus_before.size,
    every node, amount in surplus_after {
      amount
        == surplus_before[node]
          - (if node == source { weight } else { 0 })
          + if node == sink { weight } else { 0 }
    }

  require surplus_after[source] == 0
    or surplus_after[sink] == 0
    or any step in steps { after[step] == 0 }

  claim is_surplus_of(surplus_after, links, after)
  claim paths_to_go(links, after, surplus_after) < paths_to_go(links, before, surplus_before)
  claim paths_to_go(links, before, surplus_before) <= before.count(amount => amount > 0)

  prove every node, amount in surplus_after { amount == surplus_at(links, after, node) } by {
    moves_surplus(links, before, after, steps, weight, node)
  }

  prove every node in 0..surplus_after.size {
    open_exits(links, after, node) <= open_exits(links, before, node)
  }

  // The count falls where the path first runs dry.
  spec dry = steps.find_where(step => after[step] == 0) else steps.size
  spec node = if surplus_after[source] == 0 {
    source
  } else if dry < steps.size {
    links[steps[dry]].from
  } else {
    sink
  }

  prove allowed_at(links, after, surplus_after, node)
      < allowed_at(links, before, surplus_before, node) by {
    if surplus_after[source] == 0 {
      has_open_exit(links, before, steps[0], node)
    } else {
      if dry < steps.size { closes_an_exit(links, before, after, steps[dry], node) }
      if surplus_after[node] == 0 { flows_on(links, after, steps[dry - 1], node) }
    }
  }

  sum_falls(
    surplus_after.size,
    node,
    each => allowed_at(links, after, surplus_after, each),
    each => allowed_at(links, before, surplus_before, each),
  )
  no_more_than_edges(links, before, surplus_before)
}

proof fn has_open_exit(links: [Link], left: [Int], edge: Int, node: Int) {
  require is_open_exit(links, left, edge, node)
  claim open_exits(links, left, node) > 0

  prove range_list(0, links.size)[edge] == edge
}

proof fn closes_an_exit(links: [Link], before: [Int], after: [Int], closed: Int, node: Int) {
  require after.size == before.size, every edge, amount in after { amount <= before[edge] }
  require is_open_exit(links, before, closed, node), after[closed] == 0
  claim open_exits(links, after, node) < open_exits(links, before, node)

  sum_falls(
    links.size,
    closed,
    edge => Int(is_open_exit(links, after, edge, node)),
    edge => Int(is_open_exit(links, before, edge, node)),
  )
}

// What enters a node that has no surplus also leaves it.
proof fn flows_on(links: [Link], left: [Int], entry: Int, node: Int) {
  require left.size == links.size, every amount in left { amount >= 0 }
  require enters(links, entry, node), left[entry] > 0, surplus_at(links, left, node) == 0
  claim open_exits(links, left, node) > 0

  if open_exits(links, left, node) == 0 {
    prove every edge in 0..links.size { not is_open_exit(links, left, edge, node) }

    sum_falls(links.size, entry, edge => share(links, left, edge, node), _ => 0)
  }
}

proof fn no_more_than_edges(links: [Link], left: [Int], surplus: [i128]) {
  require left.size == links.size
  claim paths_to_go(links, left, surplus) <= left.count(amount => amount > 0)

  exits_of_first_nodes(links, left, surplus.size)
}

proof fn exits_of_first_nodes(links: [Link], left: [Int], count: Int) {
  require left.size == links.size, count >= 0
  claim range_list(0, count).sum(node => open_exits(links, left, node))
    == range_list(0, links.size).count(edge => left[edge] > 0 and links[edge].from < count)

  if count > 0 { exits_of_first_nodes(links, left, count - 1) }
}
