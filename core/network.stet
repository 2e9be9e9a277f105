// The caller's edges with their nodes numbered from 0, which is the form that the searches work on.

import ../unravel { Edge, Role }

// An Edge between numbered nodes. It has the same index as the Edge that it stands for.
pub data Link { from: Size, to: Size, total: Int }

pub data Node { name: Text, role: Role, inflow: i128, outflow: i128 }

// Which edge leads directly from one node to another. If several do, it holds the first of them.
pub type Direct = only(Int) | several(Int)

pub fn Direct.first(self) -> Int {
  match self {
    :only(edge) | :several(edge) => edge
  }
}

pub type Network {
  pub readonly nodes: List<Node>,
  pub readonly links: List<Link>,
  // The edges that leave each node, in the order that they were given.
  pub readonly exits: List<List<Int>>,
  // For the first edge from one node to another, what it and its parallel edges carry in all.
  pooled: List<i128>,
  // A node's number is the position of its name.
  numbers: Map<Text, ()>,
  // It has each pair of nodes that an edge joins. A hub has too many exits to search on each
  // lookup.
  direct: Map<(Size, Size), Direct>,
}
  claim every link in @links { link.from < @nodes.size and link.to < @nodes.size }
  claim @exits.size == @nodes.size, are_exits_of(@exits, @links)
  claim @numbers.keys() == @nodes.map(node => node.name)
  claim is_index_of(@direct, @links)
  claim @pooled.size == @links.size, are_pooled(@pooled, @links)

// Numbers the nodes in the order in which the edges first name them.
pub fn Network.new(edges: [Edge], sources: [Text], sinks: [Text]) -> Network {
  claim result.describes(edges, sources, sinks)

  (numbers, links) = number_nodes(edges)
  names = numbers.keys()
  var inflows = List.filled(names.size, i128(0)), outflows = List.filled(names.size, i128(0))
  for index, link in links {
    invariant inflows.size == names.size, outflows.size == names.size
    invariant every node in 0..names.size {
      inflows[node].abs() <= index << 63 and outflows[node].abs() <= index << 63
    }

    invariant every node, name in names {
      inflows[node] == unravel.inflow(edges[..index], name)
        and outflows[node] == unravel.outflow(edges[..index], name)
    }

    outflows[link.from] += link.total
    inflows[link.to] += link.total
  }

  source_set = Set.of(sources)
  sink_set = Set.of(sinks)
  nodes = List.filled_by(names.size, node => {
    name = names[node]
    role: Role = if source_set.has(name) {
      :source
    } else if sink_set.has(name) {
      :sink
    } else {
      :interior
    }

    Node { name, role, inflow: inflows[node], outflow: outflows[node] }
  })

  (direct, pooled) = index_by_ends(links)
  Network { nodes, links, exits: exits_by_node(links, names.size), pooled, numbers, direct }
}

// Which edge leads directly from one named node to another, or none if no edge does.
pub fn Network.edges_between(self, from: Str, to: Str) -> Direct? {
  claim never panics
  claim match result {
    none => every edge in 0..@links.size { not @joins(edge, from, to) }
    some(:only(edge)) => @joins(edge, from, to)
      and every other in 0..@links.size { other == edge or not @joins(other, from, to) }
    some(:several(edge)) => @joins(edge, from, to)
      and (every other in 0..edge { not @joins(other, from, to) })
      and any other in edge + 1..@links.size { @joins(other, from, to) }
  }

  @direct.get((try @numbers.position(from), try @numbers.position(to)))
}

// How much visits a node, counting what starts or ends there.
pub fn Network.throughput(self, node: Size) -> i128 {
  max(@nodes[node].inflow, @nodes[node].outflow)
}

// How much visits the node where an edge starts, and doesn't go on along that edge.
pub fn Network.bypassing(self, edge: Int) -> i128 {
  @throughput(@links[edge].from) - @links[edge].total
}

// How much visits the node where an edge ends, and didn't come along that edge.
pub fn Network.merging(self, edge: Int) -> i128 {
  @throughput(@links[edge].to) - @links[edge].total
}

// What all the edges from one node to another carry. That *step* is given by its first edge.
pub fn Network.step_total(self, first: Int) -> i128 {
  proved require is_first_link(@links, first)
  claim result == carried_between(@links, @links[first].from, @links[first].to)

  @pooled[first]
}

// Like `bypassing`, for all the edges of a step.
pub fn Network.bypassing_step(self, first: Int) -> i128 {
  proved require is_first_link(@links, first)

  @throughput(@links[first].from) - @step_total(first)
}

fn exits_by_node(links: [Link], node_count: Size) -> List<List<Int>> {
  proved require every link in links { link.from < node_count }
  claim result.size == node_count, are_exits_of(result, links)

  var exits = List.filled(node_count, List<Int>())
  for edge, link in links { exits[link.from].push(edge) }

  exits
}

fn index_by_ends(links: [Link]) -> (Map<(Size, Size), Direct>, List<i128>) {
  claim is_index_of(result.0, links), result.1.size == links.size, are_pooled(result.1, links)

  var direct = Map<(Size, Size), Direct>(), pooled = links.map(link => i128(link.total))
  for edge, link in links {
    invariant is_index_of(direct, links[..edge])
    invariant pooled.size == links.size, are_pooled(pooled, links[..edge])
    invariant every later in edge..links.size { pooled[later] == links[later].total }
    invariant every total in pooled { total.abs() <= (edge + 1) << 63 }

    ends = (link.from, link.to)
    if direct.get(ends)?.first() is some(first) {
      direct[ends] = :several(first)
      pooled[first] += link.total
    } else {
      direct[ends] = :only(edge)
    }
  }

  (direct, pooled)
}

fn number_nodes(edges: [Edge]) -> (Map<Text, ()>, List<Link>) {
  claim stand_for(result.1, edges, result.0.keys())

  var numbers = Map<Text, ()>(), links = List<Link>()
  for index, edge in edges {
    invariant stand_for(links, edges[..index], numbers.keys())

    from = numbers.position_or_insert(edge.from, ())
    to = numbers.position_or_insert(edge.to, ())
    links.push(Link { from, to, total: edge.total })
  }

  (numbers, links)
}

// Whether this is the numbered form of those edges.
pub spec fn Network.describes(self, edges: [Edge], sources: [Text], sinks: [Text]) -> Bool {
  @nodes.all_distinct(node => node.name)
    and stand_for(@links, edges, @nodes.map(node => node.name))
    and every node in @nodes {
      node.role == unravel.role_of(node.name, sources, sinks)
        and node.inflow == unravel.inflow(edges, node.name)
        and node.outflow == unravel.outflow(edges, node.name)
    }
}

pub spec fn stand_for(links: [Link], edges: [Edge], names: [Text]) -> Bool {
  links.size == edges.size and every index, link in links {
    link.from < names.size
      and names[link.from] == edges[index].from
      and link.to < names.size
      and names[link.to] == edges[index].to
      and link.total == edges[index].total
  }
}

// Each node's list has all the edges that leave it, each once, and no others.
pub spec fn are_exits_of(exits: [List<Int>], links: [Link]) -> Bool {
  (every node, edges in exits {
    edges.all_distinct(edge => edge)
      and every edge in edges { 0 <= edge < links.size and links[edge].from == node }
  }) and every edge, link in links { link.from < exits.size and exits[link.from].has(edge) }
}

pub spec fn Network.joins(self, edge: Int, from: Str, to: Str) -> Bool {
  link = @links.get(edge) else return false
  @nodes[link.from].name == from and @nodes[link.to].name == to
}

spec fn has_ends(links: [Link], edge: Int, ends: (Size, Size)) -> Bool {
  0 <= edge < links.size and links[edge].from == ends.0 and links[edge].to == ends.1
}

pub spec fn is_first_link(links: [Link], edge: Int) -> Bool {
  0 <= edge < links.size and every other in 0..edge {
    not has_ends(links, other, (links[edge].from, links[edge].to))
  }
}

spec fn are_pooled(pooled: [i128], links: [Link]) -> Bool {
  links.size <= pooled.size and every edge, link in links {
    not is_first_link(links, edge) or pooled[edge] == carried_between(links, link.from, link.to)
  }
}

pub spec fn carried_between(links: [Link], from: Int, to: Int) -> Int {
  links.sum(link => if link.from == from and link.to == to { link.total } else { 0 })
}

// Each pair of nodes that's joined has its first edge, and is marked if it has several.
spec fn is_index_of(direct: Map<(Size, Size), Direct>, links: [Link]) -> Bool {
  (every edge, link in links {
    direct.get((link.from, link.to)) is some(found)
      and (found is :several(_) or found == :only(edge))
  })
    and every ends, found in direct {
      match found {
        :only(edge) => has_ends(links, edge, ends)
        :several(edge) => has_ends(links, edge, ends)
          and is_first_link(links, edge)
          and any other in edge + 1..links.size { has_ends(links, other, ends) }
      }
    }
}
