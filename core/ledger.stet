// Keeps the books while a flow is taken apart. The searches only propose routes. The ledger checks
// each one, decides its weight and subtracts it. The searches are proved to pass those checks,
// which stay so that a build made without its proofs would panic, and not give a wrong sum.

part route_count

import ../unravel { Explanation, Flow, Route, carried }
import ./network { Link }
import ./surplus {
  ends_there, enters, is_peeled, is_subtracted, is_surplus_of, leaves, moves_surplus, share,
  starts_there, starts_with_its_surplus, sum_falls, surplus_at,
}
import ./walks { can_carry, extended, is_open_loop, is_ranked, never_returns, only_descends }

pub type Ledger {
  pub readonly flow: read Flow,
  // How much of each edge's total no route carries yet.
  pub readonly left: List<Int>,
  // How much more is left to leave each node than to enter it. That's positive at a source that has
  // more to send, and negative at a sink that has more to receive.
  pub readonly surplus: List<i128>,
  pub readonly paths: List<Route>,
  pub readonly loops: List<Route>,
}
  claim @left.size == @flow.edges.size, @surplus.size == @flow.network.nodes.size
  claim every path in @paths { path.weight > 0 and @flow.is_path(path.edges) }
  claim every route in @loops { route.weight > 0 and @flow.is_loop(route.edges) }
  claim every edge, amount in @left {
    amount >= 0
      and amount + carried(@paths, edge) + carried(@loops, edge) == @flow.edges[edge].total
  }
  claim is_surplus_of(@surplus, @flow.network.links, @left)

  // A surplus only shrinks, so it's never at a node that isn't a source or a sink.
  claim every node, each in @flow.network.nodes {
    min(each.outflow - each.inflow, 0) <= @surplus[node] <= max(each.outflow - each.inflow, 0)
  }

  // Each route uses up one of a budget that starts as the number of edges that carry flow.
  claim @paths.size
      + @loops.size
      + (if @paths.is_empty() {
        @left.count(amount => amount > 0)
      } else {
        paths_to_go(@flow.network.links, @left, @surplus)
      })
    <= @flow.edges.count(edge => edge.total > 0)

pub fn Ledger.new(flow: Flow) -> Ledger {
  claim never panics
  claim identical(result.flow, flow) and result.paths.is_empty() and result.loops.is_empty()

  proof starts_with_its_surplus(flow)

  Ledger {
    flow,
    left: flow.network.links.map(link => link.total),
    surplus: flow.network.nodes.map(node => node.outflow - node.inflow),
    paths: [],
    loops: [],
  }
}

// Records a loop, with all the weight that's left for it. Loops have to come before paths.
pub fn Ledger.peel_loop(edit self, take steps: List<Int>) {
  proved require @paths.is_empty(), is_open_loop(@flow.network.links, @left, steps)
  claim never panics
  claim identical(@flow, old @flow) and @paths.is_empty()
  claim every edge, amount in @left {
    amount == (old @left)[edge] or (amount < (old @left)[edge] and (old steps).has(edge))
  }

  claim @left.count(amount => amount > 0) < (old @left).count(amount => amount > 0)

  if not is_loop(@flow, steps) { panic("the search proposes only loops") }
  weight = narrowest(@left, steps)
  if weight == 0 { panic("the search proposes only loops that have flow left") }

  subtract(edit @left, steps, weight)
  proof loop_uses_budget(@flow.network.links, old @left, @left, @surplus, steps, weight)
  @loops.push(Route { edges: steps, weight })
}

// Records a path, with all the weight that's left for it. That can be less than its edges allow,
// where other paths pass through its source or its sink.
pub fn Ledger.peel_path(edit self, take steps: List<Int>) {
  proved require @can_carry(steps, 1), never_returns(@flow.network.links, steps)
  claim never panics
  claim identical(@flow, old @flow), @loops == old @loops, @follows(old self)
  claim @differs_only_along(old steps, old self)

  // It gets all the weight that it can carry.
  claim @paths.size == old @paths.size + 1, (old @paths).is_prefix_of(@paths)
  claim @paths[@paths.size - 1].edges == old steps,
    (old self).can_carry(old steps, @paths[@paths.size - 1].weight)
  claim every weight: Int {
    not (old self).can_carry(old steps, weight) or weight <= @paths[@paths.size - 1].weight
  }

  if not is_path(@flow, steps) { panic("the search proposes only paths") }
  source = @flow.network.links[steps[0]].from
  sink = @flow.network.links[steps[steps.size - 1]].to
  width = min(i128(narrowest(@left, steps)), min(@surplus[source], -@surplus[sink]))
  if width <= 0 { panic("the search proposes only paths that have flow left") }

  weight = Int(width)
  subtract(edit @left, steps, weight)
  @surplus[source] -= weight
  @surplus[sink] += weight
  proof path_uses_budget(
    @flow.network.links,
    old @left,
    @left,
    old @surplus,
    @surplus,
    steps,
    weight,
  )
  @paths.push(Route { edges: steps, weight })
}

pub spec fn Ledger.can_carry(self, steps: [Int], weight: Int) -> Bool {
  can_carry(@flow.network.links, @left, @surplus, steps, weight)
}

// No edge has more left than it had, and no surplus has moved away from 0.
pub spec fn Ledger.follows(self, earlier: Ledger) -> Bool {
  identical(@flow, earlier.flow)
    and (every edge, amount in @left { amount <= earlier.left[edge] })
    and every node, amount in @surplus {
      min(earlier.surplus[node], 0) <= amount <= max(earlier.surplus[node], 0)
    }
}

// Only the path's edges, and the surpluses at its two ends, may have changed.
pub spec fn Ledger.differs_only_along(self, steps: [Int], earlier: Ledger) -> Bool {
  links = @flow.network.links
  (every edge, amount in @left { steps.has(edge) or earlier.left.get(edge) == amount })
    and every node, amount in @surplus {
      leaves(links, steps.first() else -1, node)
        or enters(links, steps.last() else -1, node)
        or earlier.surplus.get(node) == amount
    }
}

pub fn Ledger.finish(take self) -> Explanation {
  proved require every amount in @left { amount == 0 }
  claim never panics
  claim result.paths == old @paths, result.loops == old @loops
  claim (old @flow).is_explained_by(result.paths, result.loops)
  claim result.paths.size + result.loops.size <= (old @flow).edges.count(edge => edge.total > 0)

  if @left.any(amount => amount > 0) { panic("totals that balance are used up by loops and paths") }
  Explanation { paths: @paths, loops: @loops }
}

// In a flow with no loops, whatever is left on an edge is on some path.
pub proof fn no_flow_is_stranded(books: Ledger, ranks: [Int]) {
  spec links = books.flow.network.links

  require is_ranked(links, books.left, ranks), ranks.size == books.surplus.size
  require every route: Route { not books.can_carry(route.edges, route.weight) }

  claim every amount in books.left { amount == 0 }

  if books.left.find_where(amount => amount > 0) is some(edge) {
    spec steps = extended(links, books.left, ranks, [edge])
    only_descends(links, books.left, ranks, steps)
    starts_there(links, books.left, steps[0])
    ends_there(links, books.left, steps[steps.size - 1])
    spec route = Route { edges: steps, weight: 1 }
    prove books.can_carry(route.edges, route.weight)
  }
}

fn narrowest(left: [Int], steps: [Int]) -> Int {
  proved require steps.size > 0, every step in steps { 0 <= step < left.size }
  claim never panics
  claim (every step in steps { result <= left[step] })
    and any step in steps { result == left[step] }

  steps.map(step => left[step]).min() else panic("a route has an edge")
}

fn subtract(edit left: List<Int>, steps: [Int], weight: Int) {
  proved require steps.all_distinct(step => step)
  proved require every step in steps { 0 <= step < left.size and 0 <= weight <= left[step] }
  claim never panics
  claim is_subtracted(old left, left, steps, weight)

  for step in steps { left[step] -= weight }
}

fn is_path(flow: Flow, steps: [Int]) -> Bool {
  claim result == flow.is_path(steps)

  nodes = flow.network.nodes
  links = flow.network.links
  if not is_simple_walk(flow, steps) { return false }

  end = links[steps[steps.size - 1]].to
  nodes[links[steps[0]].from].role is :source
    and nodes[end].role is :sink
    and steps.all(step => links[step].from != end)
}

fn is_loop(flow: Flow, steps: [Int]) -> Bool {
  claim result == flow.is_loop(steps)

  links = flow.network.links
  is_simple_walk(flow, steps) and links[steps[steps.size - 1]].to == links[steps[0]].from
}

fn is_simple_walk(flow: Flow, steps: [Int]) -> Bool {
  claim result == flow.is_simple_walk(steps)

  links = flow.network.links
  if steps.is_empty() or steps.any(step => not 0 <= step < links.size) { return false }
  for at in 1..steps.size {
    if links[steps[at - 1]].to != links[steps[at]].from { return false }
  }

  starts = steps.map(step => links[step].from)

  // Two edges start at the same number just when they start at the same name.
  prove every at in 0..steps.size {
    every earlier in 0..at {
      (starts[earlier] == starts[at])
        == (flow.edges[steps[earlier]].from == flow.edges[steps[at]].from)
    }
  }

  Set.of(starts).size == steps.size
}
