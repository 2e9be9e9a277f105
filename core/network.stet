// The caller's edges with their nodes numbered from 0, which is the form that the searches work on.

import ../unravel { Edge, Role }

// An Edge between numbered nodes. It has the same index as the Edge that it stands for.
pub data Link { from: Size, to: Size, total: Int }

pub data Node { name: Text, role: Role, inflow: i128, outflow: i128 }

// Which edge leads directly from one node to another.
pub type Direct = only(Int) | several

pub type Network {
  pub readonly nodes: List<Node>,
  pub readonly links: List<Link>,
  // The edges that leave each node, in the order that they were given.
  pub readonly exits: List<List<Int>>,
  // A node's number is the position of its name.
  numbers: Map<Text, ()>,
  // It has each pair of nodes that an edge joins. A hub has too many exits to search on each
  // lookup.
  direct: Map<(Size, Size), Direct>,
}
  claim every link in @links { link.from < @nodes.size and link.to < @nodes.size }
  claim @exits.size == @nodes.size, are_exits_of(@exits, @links)
  claim @numbers.keys() == @nodes.map(node => node.name)
  claim is_index_of(@direct, @links)

// Numbers the nodes in the order in which the edges first name them.
pub fn Network.new(edges: [Edge], sources: [Text], sinks: [Text]) -> Network {
  claim result.describes(edges, sources, sinks)

  (numbers, links) = number_nodes(edges)
  names = numbers.keys()
  var inflows = List.filled(names.size, i128(0)), outflows = List.filled(names.size, i128(0))
  for index, link in links {
    invariant inflows.size == names.size, outflows.size == names.size
    invariant every node in 0..names.size {
      inflows[node].abs() <= index << 63 and outflows[node].abs() <= index << 63
    }

    invariant every node, name in names {
      inflows[node] == unravel.inflow(edges[..index], name)
        and outflows[node] == unravel.outflow(edges[..index], name)
    }

    outflows[link.from] += link.total
    inflows[link.to] += link.total
  }

  source_set = Set.of(sources)
  sink_set = Set.of(sinks)
  nodes = List.filled_by(names.size, node => {
    name = names[node]
    role: Role = if source_set.has(name) {
      :source
    } else if sink_set.has(name) {
      :sink
    } else {
      :interior
    }

    Node { name, role, inflow: inflows[node], outflow: outflows[node] }
  })

  Network {
    nodes,
    links,
    exits: exits_by_node(links, names.size),
    numbers,
    direct: index_by_ends(links),
  }
}

// Which edge leads directly from one named node to another, or none if no edge does.
pub fn Network.edges_between(self, from: Str, to: Str) -> Direct? {
  claim never panics
  claim match result {
    none => every edge in 0..@links.size { not @joins(edge, from, to) }
    some(:only(edge)) => @joins(edge, from, to)
      and every other in 0..@links.size { other == edge or not @joins(other, from, to) }
    some(:several) => any edge in 0..@links.size {
      @joins(edge, from, to) and any other in 0..edge { @joins(other, from, to) }
    }
  }

  @direct.get((try @numbers.position(from), try @numbers.position(to)))
}

// How much visits a node, counting what starts or ends there.
pub fn Network.traffic(self, node: Size) -> i128 { max(@nodes[node].inflow, @nodes[node].outflow) }

// How much visits the node where an edge starts, and doesn't go on along that edge.
pub fn Network.bypassing(self, edge: Int) -> i128 {
  @traffic(@links[edge].from) - @links[edge].total
}

// How much visits the node where an edge ends, and didn't come along that edge.
pub fn Network.merging(self, edge: Int) -> i128 { @traffic(@links[edge].to) - @links[edge].total }

fn exits_by_node(links: [Link], node_count: Size) -> List<List<Int>> {
  proved require every link in links { link.from < node_count }
  claim result.size == node_count, are_exits_of(result, links)

  var exits = List.filled(node_count, List<Int>())
  for edge, link in links { exits[link.from].push(edge) }

  exits
}

fn index_by_ends(links: [Link]) -> Map<(Size, Size), Direct> {
  claim is_index_of(result, links)

  var direct = Map<(Size, Size), Direct>()
  for edge, link in links {
    invariant is_index_of(direct, links[..edge])

    ends = (link.from, link.to)
    direct[ends] = if direct.has(ends) { :several } else { :only(edge) }
  }

  direct
}

fn number_nodes(edges: [Edge]) -> (Map<Text, ()>, List<Link>) {
  claim stand_for(result.1, edges, result.0.keys())

  var numbers = Map<Text, ()>(), links = List<Link>()
  for index, edge in edges {
    invariant stand_for(links, edges[..index], numbers.keys())

    from = numbers.position_or_insert(edge.from, ())
    to = numbers.position_or_insert(edge.to, ())
    links.push(Link { from, to, total: edge.total })
  }

  (numbers, links)
}

// Whether this is the numbered form of those edges.
pub spec fn Network.describes(self, edges: [Edge], sources: [Text], sinks: [Text]) -> Bool {
  @nodes.all_distinct(node => node.name)
    and stand_for(@links, edges, @nodes.map(node => node.name))
    and every node in @nodes {
      node.role == unravel.role_of(node.name, sources, sinks)
        and node.inflow == unravel.inflow(edges, node.name)
        and node.outflow == unravel.outflow(edges, node.name)
    }
}

pub spec fn stand_for(links: [Link], edges: [Edge], names: [Text]) -> Bool {
  links.size == edges.size and every index, link in links {
    link.from < names.size
      and names[link.from] == edges[index].from
      and link.to < names.size
      and names[link.to] == edges[index].to
      and link.total == edges[index].total
  }
}

// Each node's list has all the edges that leave it, each once, and no others.
pub spec fn are_exits_of(exits: [List<Int>], links: [Link]) -> Bool {
  (every node, edges in exits {
    edges.all_distinct(edge => edge)
      and every edge in edges { 0 <= edge < links.size and links[edge].from == node }
  }) and every edge, link in links { link.from < exits.size and exits[link.from].has(edge) }
}

pub spec fn Network.joins(self, edge: Int, from: Str, to: Str) -> Bool {
  link = @links.get(edge) else return false
  @nodes[link.from].name == from and @nodes[link.to].name == to
}

spec fn has_ends(links: [Link], edge: Int, ends: (Size, Size)) -> Bool {
  0 <= edge < links.size and links[edge].from == ends.0 and links[edge].to == ends.1
}

// Each pair of nodes that's joined has its one edge, or is marked as having several.
spec fn is_index_of(direct: Map<(Size, Size), Direct>, links: [Link]) -> Bool {
  (every edge, link in links {
    direct.get((link.from, link.to)) is some(found) and (found is :several or found == :only(edge))
  })
    and every ends, found in direct {
      match found {
        :only(edge) => has_ends(links, edge, ends)
        :several => any edge in 0..links.size {
          has_ends(links, edge, ends) and any other in 0..edge { has_ends(links, other, ends) }
        }
      }
    }
}
