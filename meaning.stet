// The terms that the package's claims are written in. None of this is compiled, and none of it
// calls the code that it judges.

part of unravel

pub spec fn inflow(edges: [Edge], node: Text) -> Int {
  edges.sum(edge => if edge.to == node { edge.total } else { 0 })
}

pub spec fn outflow(edges: [Edge], node: Text) -> Int {
  edges.sum(edge => if edge.from == node { edge.total } else { 0 })
}

pub spec fn role_of(node: Text, sources: [Text], sinks: [Text]) -> Role {
  if sources.has(node) { :source } else if sinks.has(node) { :sink } else { :interior }
}

// Flow appears only at a source, and vanishes only at a sink.
pub spec fn balances_at(node: Text, edges: [Edge], sources: [Text], sinks: [Text]) -> Bool {
  (outflow(edges, node) <= inflow(edges, node) or sources.has(node))
    and (inflow(edges, node) <= outflow(edges, node) or sinks.has(node))
}

pub spec fn is_well_formed(edges: [Edge], sources: [Text], sinks: [Text]) -> Bool {
  (every edge in edges { edge.total >= 0 }) and every node in sources { not sinks.has(node) }
}

pub spec fn is_flow(edges: [Edge], sources: [Text], sinks: [Text]) -> Bool {
  is_well_formed(edges, sources, sinks) and every edge in edges {
    balances_at(edge.from, edges, sources, sinks) and balances_at(edge.to, edges, sources, sinks)
  }
}

// The report names all the nodes that don't balance and no others, each with its true totals.
pub spec fn is_full_report(
  report: [Imbalance],
  edges: [Edge],
  sources: [Text],
  sinks: [Text],
) -> Bool {
  (every each in report {
    not balances_at(each.node, edges, sources, sinks)
      and each.role == role_of(each.node, sources, sinks)
      and each.inflow == inflow(edges, each.node)
      and each.outflow == outflow(edges, each.node)
      and each.gap == each.inflow - each.outflow
  })
    and every edge in edges {
      (balances_at(edge.from, edges, sources, sinks)
          or any each in report { each.node == edge.from })
        and (balances_at(edge.to, edges, sources, sinks)
          or any each in report { each.node == edge.to })
    }
}
