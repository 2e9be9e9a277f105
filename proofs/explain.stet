// Lemmas that turn what the searches know, of numbered nodes, into what `explain` claims.

part of unravel

spec fn has_none_wider(books: Ledger, weight: Int) -> Bool {
  every other: Route {
    not books.can_carry(other.edges, other.weight) or other.weight <= weight
  }
}

proof fn all_loops_are_out(flow: Flow, left: [Int], ranks: [Int], paths: [Route], loops: [Route]) {
  require flow.is_explained_by(paths, loops), is_ranked(flow.network.links, left, ranks)
  require every edge, amount in left { amount == carried(paths, edge) }
  claim flow.has_no_loop_among(paths), loops.is_empty() == not flow.has_loop()

  prove every steps: List<Int> {
    if flow.is_loop(steps) and every step in steps { carried(paths, step) != 0 } { false }
  } by {
    only_descends(flow.network.links, left, ranks, steps)
  }

  if not loops.is_empty() { prove flow.circulates(loops[0].edges) }
}

proof fn took_the_widest(before: Ledger, after: Ledger) {
  require after.follows(before), after.loops == before.loops
  require after.paths.size == before.paths.size + 1, before.paths.is_prefix_of(after.paths)

  spec flow = before.flow
  spec path = after.paths[before.paths.size]

  require before.can_carry(path.edges, path.weight), has_none_wider(before, path.weight)
  require flow.is_widest_first(before.paths, before.loops)

  claim flow.is_widest_first(after.paths, after.loops), has_none_wider(after, path.weight)

  prove flow.left_by(before.paths, before.loops) == before.left
  prove every other: Route {
    if flow.has_room_for(before.left, other) { other.weight <= path.weight }
  } by {
    has_room_as_the_ledger_sees_it(before, other)
  }

  has_room_as_the_ledger_sees_it(before, path)
  prove flow.is_widest(before.left, path)
  prove after.paths[..before.paths.size] == before.paths
  prove every at in 0..before.paths.size { after.paths[..at] == before.paths[..at] }
}

proof fn has_room_as_the_ledger_sees_it(books: Ledger, path: Route) {
  require books.flow.is_path(path.edges)
  claim books.flow.has_room_for(books.left, path) == books.can_carry(path.edges, path.weight)

  spec links = books.flow.network.links
  unsent_is_surplus(books.flow, books.left, links[path.edges[0]].from)
  unsent_is_surplus(books.flow, books.left, links[path.edges[path.edges.size - 1]].to)
}

proof fn unsent_is_surplus(flow: Flow, left: [Int], node: Int) {
  require left.size == flow.edges.size, 0 <= node < flow.network.nodes.size
  claim flow.unsent(left, flow.network.nodes[node].name)
    == surplus_at(flow.network.links, left, node)
}
