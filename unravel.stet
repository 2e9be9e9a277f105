// Breaks the totals on a network's edges into a short list of weighted paths and loops, and finds
// the stretches that every possible explanation must contain.

pub module

part meaning, listing, stretches
part proofs/exact, proofs/excess, proofs/explain, proofs/longest, proofs/no_loops, proofs/numbering
part proofs/passes, proofs/pooling, proofs/ranks, proofs/rerouting, proofs/splicing, proofs/strands
part proofs/through, proofs/totals, proofs/turns

import ./core/ledger { Ledger, no_flow_is_stranded }
import ./core/loops { LoopSearch }
import ./core/network { Link, Network, Node, carried_between, is_first_link }
import ./core/surplus { surplus_at }
import ./core/walks { is_ranked, never_returns, only_descends }
import ./core/widest { WidestSearch, outlasts_a_path }

// How much went directly from one node to another. Everything else refers to an edge by its index
// in the list that the Flow was made from, so two edges may join the same nodes.
pub data Edge { from: Text, to: Text, total: Int }

pub type Role = source | sink | interior

// A node whose totals can't be right. The gap is its inflow less its outflow, so it's positive
// where flow vanishes and negative where flow appears. A sum of Ints may not fit in an Int.
pub data Imbalance { node: Text, role: Role, inflow: i128, outflow: i128, gap: i128 }

// Why some totals aren't a flow.
pub type FlowError =
  | negative_total(Int)  // It holds the edge's index.
  | both_source_and_sink(Text)
  | unbalanced(List<Imbalance>)

// A path or a loop, as the indexes of its edges in the order that they're traveled.
pub data Route { edges: List<Int>, weight: Int }

// Routes that add up to a flow's totals.
pub data Explanation { paths: List<Route>, loops: List<Route> }

// Edge totals that are known to balance.
pub type Flow {
  pub readonly edges: List<Edge>,
  pub readonly sources: List<Text>,
  pub readonly sinks: List<Text>,
  internal readonly network: Network,
  // It's none if the flow has a loop. Otherwise each node has a rank, and all the flow leads from
  // higher ranks to lower. The ranks also decide which of equally wide paths `explain` takes, and
  // so how quick it is between two hubs (see core/widest.stet).
  ranks: List<Int>?,
}
  claim @network.describes(@edges, @sources, @sinks)
  claim is_flow(@edges, @sources, @sinks)
  claim every node in @network.nodes {
    is_balanced(node) and node.inflow >= 0 and node.outflow >= 0
  }
  claim if @ranks is some(ranks) {
    ranks.size == @network.nodes.size
      and is_ranked(@network.links, @edges.map(edge => edge.total), ranks)
  } else {
    @has_loop()
  }

// Checks that the totals balance. Routes may start only at `sources` and end only at `sinks`, and
// every other node has to send just what it receives. All the nodes that don't balance are reported
// together, in the order in which the edges first name them.
pub fn Flow.new(edges: [Edge], sources: [Text], sinks: [Text]) -> Flow fails FlowError
    uses nothing {
  claim never panics
  claim terminates
  claim succeeds == is_flow(edges, sources, sinks)
  claim if succeeds {
    result.edges == edges and result.sources == sources and result.sinks == sinks
  }

  claim if fails :unbalanced(report) { is_full_report(report, edges, sources, sinks) }
  claim if fails :negative_total(index) { is_first_negative(index, edges) }
  claim if fails :both_source_and_sink(node) { is_first_also_a_sink(node, sources, sinks) }

  // Which refusal wins, when there's more than one fault.
  claim (fails :negative_total(_)) == any edge in edges { edge.total < 0 }
  claim is_well_formed(edges, sources, sinks) == (succeeds or fails :unbalanced(_))

  if edges.find_where(edge => edge.total < 0) is some(index) { fail :negative_total(index) }

  // At such a node, the totals wouldn't say how much ends there and how much passes through.
  sink_set = Set.of(sinks)
  if sources.first_where(name => sink_set.has(name)) is some(name) {
    fail :both_source_and_sink(name)
  }

  numbered = Network.new(edges, sources, sinks)
  imbalances = numbered.nodes.filter(node => not is_balanced(node)).map(imbalance_at)
  if not imbalances.is_empty() { fail :unbalanced(imbalances) }

  var search = LoopSearch.new(numbered)
  first_loop = search.next(edges.map(edge => edge.total))
  prove if first_loop is some(steps) {
    every step in steps {
      0 <= step < edges.size
        and edges[step].total > 0
        and edges[step].from == numbered.nodes[numbered.links[step].from].name
        and edges[step].to == numbered.nodes[numbered.links[step].to].name
    }
  }

  ranks: List<Int>? = if first_loop is none { search.ranks } else { none }
  Flow { edges, sources, sinks, network: numbered, ranks }
}

// Takes out loops until there are none, and then the widest path that's left until nothing is. So
// the paths come widest first. This is one explanation of what may be many, and there may be a
// shorter one. Which of equally wide paths is taken isn't promised, but it's the same on every
// call.
pub fn Flow.explain(self) -> Explanation uses nothing {
  claim never panics
  claim terminates
  claim @is_explained_by(result.paths, result.loops)
  claim result.paths.size + result.loops.size <= @edges.count(edge => edge.total > 0)
  claim @has_no_loop_among(result.paths), result.loops.is_empty() == not @has_loop()
  claim @is_widest_first(result.paths, result.loops)
  claim every at in 1..result.paths.size { result.paths[at - 1].weight >= result.paths[at].weight }

  var books = Ledger.new(self)
  ranks = @ranks else peel_loops(edit books, @network)
  spec without_loops = books
  peel_paths(edit books, ranks)
  proof all_loops_are_out(self, without_loops.left, ranks, books.paths, books.loops)
  books.finish()
}

// Takes out loops until there are none. It returns a rank for each node, such that whatever is left
// leads from higher ranks to lower.
fn peel_loops(edit books: Ledger, numbered: Network) -> List<Int> {
  proved require books.paths.is_empty(), identical(numbered, books.flow.network)
  claim never panics
  claim terminates
  claim identical(books.flow, old books.flow), books.paths.is_empty()
  claim result.size == numbered.nodes.size, is_ranked(numbered.links, books.left, result)

  var search = LoopSearch.new(numbered)
  while search.next(books.left) is some(steps) {
    // Peeling a loop changes no edge of the trail, so the search can carry on from where it was.
    invariant search.has_sound_trail(), search.agrees_with(books.left)
    decreases books.left.count(amount => amount > 0)

    books.peel_loop(steps)
  }

  search.ranks
}

// Takes out the widest path until there are none.
fn peel_paths(edit books: Ledger, ranks: [Int]) {
  proved require books.paths.is_empty(), ranks.size == books.surplus.size
  proved require is_ranked(books.flow.network.links, books.left, ranks)
  claim never panics
  claim terminates
  claim identical(books.flow, old books.flow)
  claim every amount in books.left { amount == 0 }
  claim books.loops == old books.loops, books.flow.is_widest_first(books.paths, books.loops)
  claim every at in 1..books.paths.size { books.paths[at - 1].weight >= books.paths[at].weight }

  var search = WidestSearch.new(books, ranks)
  while search.next(books) is some(steps) {
    // The search is up to date, and no path is left that's wider than the last.
    invariant identical(books.flow, old books.flow), search.agrees_with(books)
    invariant if books.paths.last() is some(last) { has_none_wider(books, last.weight) }
    invariant books.paths.size <= books.left.size
    decreases books.left.size - books.paths.size

    spec before = books
    books.peel_path(steps)
    proof outlasts_a_path(search, before, books, books.paths[before.paths.size].edges)
    proof took_the_widest(before, books)
  }

  proof no_flow_is_stranded(books, search.ranks)
}

// The names of the nodes that a route passes, in order. A loop ends with the name that it began
// with. It panics unless each step is an edge's index, and starts where the one before it ends.
pub fn Flow.nodes_along(self, steps: [Int]) -> List<Text> {
  require steps.all(step => 0 <= step < @edges.size)
  require every at in 1..steps.size { @edges[steps[at - 1]].to == @edges[steps[at]].from }
  claim never panics
  claim if steps.is_empty() { result.is_empty() } else { @leads_through(steps, result) }

  first = steps.first() else return []
  var nodes: List<Text> = [@edges[first].from]
  for step in steps { nodes.push(@edges[step].to) }
  nodes
}

fn is_balanced(node: Node) -> Bool {
  match node.role {
    :source => node.inflow <= node.outflow
    :sink => node.inflow >= node.outflow
    :interior => node.inflow == node.outflow
  }
}

fn imbalance_at(node: Node) -> Imbalance {
  Imbalance {
    node: node.name,
    role: node.role,
    inflow: node.inflow,
    outflow: node.outflow,
    gap: node.inflow - node.outflow,
  }
}

Imbalance is Shown {
  fn text(self) -> Text {
    kind = if @role is :interior { "node" } else { @role.name }
    "{kind} \"{@node}\" receives {@inflow} and sends {@outflow}, a gap of {@gap}"
  }
}

FlowError is Shown {
  fn text(self) -> Text {
    match self {
      :negative_total(index) => "edge {index} has a negative total"
      :both_source_and_sink(name) => "node \"{name}\" is both a source and a sink"
      :unbalanced(imbalances) => {
        // The count comes first, since a log may cut the list short.
        count = if imbalances.size > 1 { " at {imbalances.size} nodes" } else { "" }
        "the totals don't balance{count}: {imbalances.map(each => "{each}").join("; ")}"
      }
    }
  }
}
