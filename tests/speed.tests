// How much work the calls take. A test measures CPU time by counting steps, so these limits mean
// the same on every machine. Work that grows with the square of a flow's size goes far over them.

import random
import tasks { Limits }
import unravel { Edge, Flow }
import /test/common/edges { Order, in_order, link, turned_around }

const quickly = Limits { cpu: :total(100ms) }

test "every customer of a busy hub can be looked up by name" {
  customers = List.filled_by(20_000, at => "c{at}")
  flow = Flow.new(customers.map(name => link("hub", name, 1)), ["hub"], customers)
  found = tasks.isolated(quickly, () => customers.flat_map(name => flow.edges_along(["hub", name])))
  expect found == List.filled_by(customers.size, at => at)
}

// The sections of a journey from "s" to "t", which all of the travelers make.
type Journey { edges: List<Edge> = [], reached: Text = "s", rng: random.Rng }

const travelers = 1_000_000_000

// Adds stages one after another. In each, the travelers split unevenly among that many lanes.
fn Journey.add_stages(edit self, stages: Int, lanes: Int) {
  for _ in 0..stages {
    next = "{@edges.size}"
    cuts = [0] + List.filled_by(lanes - 1, _ => @rng.below(travelers)).sorted() + [travelers]
    for lane in 0..lanes {
      @edges.push(link(@reached, next, cuts[lane + 1] - cuts[lane]))
    }

    @reached = next
  }
}

fn Journey.flow(self) -> Flow {
  Flow.new(@edges + [link(@reached, "t", travelers)], ["s"], ["t"])
}

test "the stretches of a hub with wide ways in and narrow ways out are found quickly" {
  var journey = Journey { rng: random.new(1) }
  journey.add_stages(1, lanes: 1000)
  journey.add_stages(1, lanes: 10_000)
  flow = journey.flow()
  expect tasks.isolated(quickly, () => flow.certain_stretches().size) == 11_000
}

test "a few short stretches are found quickly, though an explanation has many long paths" {
  var journey = Journey { rng: random.new(1) }
  journey.add_stages(1, lanes: 2000)
  journey.add_stages(2000, lanes: 2)
  flow = journey.flow()
  stretches = tasks.isolated(quickly, () => flow.certain_stretches())
  expect Set.of(stretches.flat_map(stretch => copy stretch.edges)).size == flow.edges.size
}

// Adds a line of stops. At each, a few more get on from "s", and as many get off for "t".
fn Journey.add_stops(edit self, stops: Int) {
  for _ in 0..stops {
    @add_stages(1, lanes: 1)
    changing = 1 + @rng.below(travelers / 10)
    @edges.extend([link("s", @reached, changing), link(@reached, "t", changing)])
  }
}

type Section = trunk | forks | hubs | wide_lanes | narrow_lanes | stops

fn Journey.add(edit self, section: Section) {
  match section {
    :trunk => @add_stages(500, lanes: 1)
    :forks => @add_stages(500, lanes: 2)
    :hubs => @add_stages(30, lanes: 30)
    :wide_lanes => @add_stages(1, lanes: 300)
    :narrow_lanes => @add_stages(1, lanes: 1500)
    :stops => @add_stops(500)
  }
}

// Lists the stretches again, and may only take a fixed time for each edge of the flow and the
// answer.
fn expect_quick_list(flow: Flow) {
  stretches = flow.certain_stretches()
  size = flow.edges.size + stretches.sum(stretch => stretch.edges.size)
  expect tasks.isolated(Limits { cpu: :total(2us * size) }, () => flow.certain_stretches())
    == stretches
}

test "the work of listing stretches is in proportion to the flow's size plus the answer's" {
  var journey = Journey { rng: random.new(1) }
  for _ in 0..3 { journey.add(each(Section.all)) }
  expect_quick_list(journey.flow())
}

test "the work of listing stretches stays in proportion when the traffic goes back to the start" {
  var journey = Journey { rng: random.new(1) }
  for _ in 0..2 { journey.add(each(Section.all)) }
  back = link(journey.reached, "s", each(1, travelers / 2, travelers))
  expect_quick_list(
    Flow.new(
      journey.edges + [back, link(journey.reached, "t", travelers - back.total)],
      ["s"],
      ["t"],
    )
  )
}

// How much joins a ring at each of its nodes, and leaves it again there.
type Crossing = nothing | same | rising | falling | at_every_other

// A ring that carries so much more than crosses it that it's certain the whole way round. That's so
// from every start, or else from just those that something crosses.
fn busy_ring(size: Int, crossing: Crossing, is_certain_from_all: Bool) -> List<Edge> {
  amounts = List.filled_by(size, at => match crossing {
    :nothing => 0
    :same => 1
    :rising => 1 + at
    :falling => size - at
    :at_every_other => at % 2
  })

  total = if is_certain_from_all { 1 << 62 } else { max(amounts.sum(), 1) }
  var edges = List<Edge>()
  for at, amount in amounts {
    edges.push(link("{at}", "{(at + 1) % size}", total))
    edges.extend([link("s", "{at}", amount), link("{at}", "t", amount)])
  }

  edges
}

test "a long loop that's certain from many starts costs no more than one" {
  var edges = busy_ring(4000, each(Crossing.all), is_certain_from_all: each(false, true))
  if each(false, true) { edges.reverse() }
  flow = Flow.new(edges, ["s"], ["t"])
  expect_quick_list(flow)
  expect flow.certain_stretches().count(stretch => stretch.edges.size == 4000) == 1
}

test "asking about one edge takes a fixed amount of work, whatever is around it" {
  var journey = Journey { rng: random.new(1) }
  for _ in 0..2 { journey.add(each(Section.all)) }
  flow = journey.flow()

  var counts = Map<(Text, Text), Int>()
  for edge in flow.edges { counts.increment((edge.from, edge.to)) }

  amounts = tasks.isolated(Limits { cpu: :total(1us * flow.edges.size) }, () => {
    flow.edges.map(edge => {
      flow.must_travel(flow.edges_along([edge.from, edge.to])) catch :several_edges_between(_, _) {
        -1
      }
    })
  })

  expect amounts
    == flow.edges.map(edge => if counts[(edge.from, edge.to)] == 1 { edge.total } else { -1 })
}

test "asking by names takes a fixed amount of work for each name, however many edges a step has" {
  var journey = Journey { rng: random.new(1) }
  for _ in 0..2 { journey.add(each(Section.all)) }
  flow = journey.flow()

  var sums = Map<(Text, Text), Int>()
  for edge in flow.edges { sums.get_or_insert((edge.from, edge.to), 0) += edge.total }

  amounts = tasks.isolated(Limits { cpu: :total(1us * flow.edges.size) }, () => {
    flow.edges.map(edge => flow.must_travel_through([edge.from, edge.to]))
  })

  expect amounts == flow.edges.map(edge => i128(sums[(edge.from, edge.to)]))
}

test "asking by names doesn't slow down with the number of ways to make the trip" {
  var journey = Journey { rng: random.new(1) }
  journey.add_stages(1000, lanes: each(1, 2, 30))
  flow = journey.flow()

  names = Set.of(flow.edges.map(edge => edge.from)).keys() + ["t"]
  limits = Limits { cpu: :total(1us * names.size) }
  expect tasks.isolated(limits, () => flow.must_travel_through(names)) == travelers
}

// However the edges are listed, explaining them may only take a fixed time for each edge of the
// flow and the answer.
fn expect_quick_explanation(given: Flow, per_edge: Duration) {
  flow = Flow.new(in_order(given.edges, each(Order.all)), given.sources, given.sinks)
  explanation = flow.explain()
  size = flow.edges.size + (explanation.paths + explanation.loops).sum(route => route.edges.size)
  expect tasks.isolated(Limits { cpu: :total(per_edge * size) }, () => flow.explain())
    == explanation
}

// What a search for loops could be tempted to go over again after each one that it finds.
type Circling = far_apart | at_one_node | along_the_way | after_a_trunk | round_a_ring

fn Journey.add_loops(edit self, circling: Circling, count: Int) {
  if circling is :round_a_ring {
    ring = "r{@edges.size}/"
    for at in 0..count {
      @edges.push(link("{ring}{at}", "{ring}{(at + 1) % count}", 1))
    }

    return
  }

  if circling is :after_a_trunk { @add_stages(count, lanes: 1) }
  for _ in 0..count {
    if circling is :along_the_way { @add_stages(1, lanes: 1) }
    start = if circling is :far_apart { "a{@edges.size}" } else { copy @reached }
    turn = "b{@edges.size}"
    @edges.extend([link(start, turn, 1), link(turn, start, 1)])
  }
}

test "the work of finding loops is in proportion to the flow's size plus the loops' lengths" {
  var journey = Journey { rng: random.new(1) }
  for _ in 0..2 { journey.add_loops(each(Circling.all), 2000) }
  expect_quick_explanation(journey.flow(), per_edge: 1us)
}

test "the work of listing stretches stays in proportion among many loops" {
  var journey = Journey { rng: random.new(1) }
  for _ in 0..2 { journey.add_loops(each(Circling.all), 2000) }
  expect_quick_list(journey.flow())
}

test "asking about a stretch takes work in proportion to its length, among many loops" {
  var journey = Journey { rng: random.new(1) }
  for _ in 0..2 { journey.add_loops(each(Circling.all), 2000) }
  flow = journey.flow()

  stretches = flow.certain_stretches()
  limits = Limits { cpu: :total(1us * stretches.sum(stretch => stretch.edges.size)) }
  expect tasks.isolated(limits, () => stretches.map(stretch => flow.must_travel(stretch.edges)))
    == stretches.map(stretch => stretch.amount)
}

// How a hub is joined to its suppliers, or to its customers.
type Spokes = direct | by_own_depots | by_shared_depots | in_parallel

// Edges that lead from "hub" to places that receive those amounts, whose names begin with `side`.
fn spokes_for(amounts: [Int], spokes: Spokes, side: Str) -> List<Edge> {
  var edges = List<Edge>()
  for group in amounts.chunks(if spokes is :by_shared_depots { 5 } else { 1 }) {
    var from: Text = "hub"
    if spokes is :by_own_depots | :by_shared_depots {
      from = "{side} depot {edges.size}"
      edges.push(link("hub", from, group.sum()))
    }

    for amount in group {
      edges.push(
        link(from, if spokes is :in_parallel { side } else { "{side} {edges.size}" }, amount)
      )
    }
  }

  edges
}

// A hub whose suppliers all send about the same. Each customer gets up to `most`.
fn busy_hub(
  inward: Spokes,
  outward: Spokes,
  suppliers: Int,
  customers: Int,
  most: Int,
) -> List<Edge> {
  var rng = random.new(1)
  orders = List.filled_by(customers, _ => 1 + rng.below(most))
  whole = orders.sum()
  supplies = List.filled_by(suppliers, at => (whole + at) / suppliers)
  turned_around(spokes_for(supplies, inward, "supplier")) + spokes_for(orders, outward, "customer")
}

// Routes start at the nodes that no edge enters, and end at those that none leaves.
fn end_to_end(edges: [Edge]) -> Flow {
  starts = Set.of(edges.map(edge => edge.from))
  ends = Set.of(edges.map(edge => edge.to))
  Flow.new(edges, starts.difference(ends).keys(), ends.difference(starts).keys())
}

// Both ways round, so that it's no use for a search to pick the better direction.
fn with_mirror_image(edges: [Edge]) -> List<Edge> {
  edges + edges.map(edge => link("far {edge.to}", "far {edge.from}", edge.total))
}

test "the work at a busy hub is in proportion to its edges, however its spokes are joined" {
  edges =
    busy_hub(each(Spokes.all), each(Spokes.all), suppliers: 500, customers: 3000, most: 1_000_000)
  expect_quick_explanation(end_to_end(with_mirror_image(edges)), per_edge: 2us)
}

test "the work at a busy hub is in proportion to its edges, whatever their number and totals" {
  customers = each(2000, 8000)
  suppliers = customers / each(1, 10, 100)
  edges = busy_hub(:direct, :direct, suppliers, customers, most: each(1, 1000, 1_000_000_000_000))
  expect_quick_explanation(end_to_end(with_mirror_image(edges)), per_edge: 2us)
}

test "the work at several hubs in a row is in proportion to the flow's size plus the answer's" {
  var journey = Journey { rng: random.new(1) }
  for _ in 0..3 { journey.add_stages(1, lanes: each(300, 3000)) }
  expect_quick_explanation(journey.flow(), per_edge: 2us)
}

// Consignments that each come into the port and leave the hub at the same size. Each link from the
// port to the hub carries a few of them, either directly or by a depot of its own.
fn two_hubs(count: Int, most: Int, spokes: Spokes, has_depots: Bool) -> List<Edge> {
  var rng = random.new(1)
  sizes = List.filled_by(count, _ => 1 + rng.below(most))
  var edges = spokes_for(sizes, spokes, "customer")
  for edge in spokes_for(sizes, spokes, "supplier") {
    edges.push(link(edge.to, if edge.from == "hub" { "port" } else { edge.from }, edge.total))
  }

  for group in sizes.chunks(10) {
    next = if has_depots { "depot {edges.size}" } else { "hub" }
    edges.push(link("port", next, group.sum()))
    if has_depots { edges.push(link(next, "hub", group.sum())) }
  }

  edges
}

test "the work between two hubs is in proportion to their edges, however they're joined" {
  edges = two_hubs(8000, most: 1_000_000, spokes: each(Spokes.all), has_depots: each(false, true))
  expect_quick_explanation(end_to_end(with_mirror_image(edges)), per_edge: 2us)
}

test "the work between two hubs is in proportion to their edges, whatever their number and totals" {
  most = each(1, 100, 10_000, 1_000_000_000_000)
  edges = two_hubs(each(2000, 8000), most, spokes: :direct, has_depots: true)
  expect_quick_explanation(end_to_end(with_mirror_image(edges)), per_edge: 2us)
}
