// Large flows for speed.tests, in shapes that could tempt a search to do its work over again:
// journeys, rings and hubs.

import random
import unravel { Edge, Flow }
import /test/common/edges { link, turned_around }

pub const travelers = 1_000_000_000

// The sections of a journey from "s" to "t", which all of the travelers make.
pub data Journey { edges: List<Edge> = [], reached: Text = "s", rng: random.Rng }

// Adds stages one after another. In each, the travelers split unevenly among that many lanes.
pub fn Journey.add_stages(edit self, stages: Int, lanes: Int) {
  for _ in 0..stages {
    next = "{@edges.size}"
    cuts = [0] + List.filled_by(lanes - 1, _ => @rng.below(travelers)).sorted() + [travelers]
    for lane in 0..lanes {
      @edges.push(link(@reached, next, cuts[lane + 1] - cuts[lane]))
    }

    @reached = next
  }
}

// Adds a line of stops. At each, a few more get on from "s", and as many get off for "t".
fn Journey.add_stops(edit self, stops: Int) {
  for _ in 0..stops {
    @add_stages(1, lanes: 1)
    changing = 1 + @rng.below(travelers / 10)
    @edges.extend([link("s", @reached, changing), link(@reached, "t", changing)])
  }
}

pub type Section = trunk | forks | hubs | wide_lanes | narrow_lanes | stops

pub fn Journey.add(edit self, section: Section) {
  match section {
    :trunk => @add_stages(500, lanes: 1)
    :forks => @add_stages(500, lanes: 2)
    :hubs => @add_stages(30, lanes: 30)
    :wide_lanes => @add_stages(1, lanes: 300)
    :narrow_lanes => @add_stages(1, lanes: 1500)
    :stops => @add_stops(500)
  }
}

// What a search for loops could be tempted to go over again after each one that it finds.
pub type Circling = far_apart | at_one_node | along_the_way | after_a_trunk | round_a_ring

pub fn Journey.add_loops(edit self, circling: Circling, count: Int) {
  if circling is :round_a_ring {
    ring = "r{@edges.size}/"
    for at in 0..count {
      @edges.push(link("{ring}{at}", "{ring}{(at + 1) % count}", 1))
    }

    return
  }

  if circling is :after_a_trunk { @add_stages(count, lanes: 1) }
  for _ in 0..count {
    if circling is :along_the_way { @add_stages(1, lanes: 1) }
    start = if circling is :far_apart { "a{@edges.size}" } else { copy @reached }
    turn = "b{@edges.size}"
    @edges.extend([link(start, turn, 1), link(turn, start, 1)])
  }
}

pub fn Journey.flow(self) -> Flow {
  Flow.new(@edges + [link(@reached, "t", travelers)], ["s"], ["t"])
}

// How much joins a ring at each of its nodes, and leaves it again there.
pub type Crossing = nothing | same | rising | falling | at_every_other

// A ring that carries so much more than crosses it that it's certain the whole way round. That's so
// from every start, or else from just those that something crosses.
pub fn busy_ring(size: Int, crossing: Crossing, is_certain_from_all: Bool) -> List<Edge> {
  amounts = List.filled_by(size, at => match crossing {
    :nothing => 0
    :same => 1
    :rising => 1 + at
    :falling => size - at
    :at_every_other => at % 2
  })

  total = if is_certain_from_all { 1 << 62 } else { max(amounts.sum(), 1) }
  var edges = List<Edge>()
  for at, amount in amounts {
    edges.push(link("{at}", "{(at + 1) % size}", total))
    edges.extend([link("s", "{at}", amount), link("{at}", "t", amount)])
  }

  edges
}

// How a hub is joined to its suppliers, or to its customers.
pub type Spokes = direct | by_own_depots | by_shared_depots | in_parallel

// Edges that lead from "hub" to places that receive those amounts, whose names begin with `side`.
fn spokes_for(amounts: [Int], spokes: Spokes, side: Str) -> List<Edge> {
  var edges = List<Edge>()
  for group in amounts.chunks(if spokes is :by_shared_depots { 5 } else { 1 }) {
    var from: Text = "hub"
    if spokes is :by_own_depots | :by_shared_depots {
      from = "{side} depot {edges.size}"
      edges.push(link("hub", from, group.sum()))
    }

    for amount in group {
      edges.push(
        link(from, if spokes is :in_parallel { side } else { "{side} {edges.size}" }, amount)
      )
    }
  }

  edges
}

// A hub whose suppliers all send about the same. Each customer gets up to `most`.
pub fn busy_hub(
  inward: Spokes,
  outward: Spokes,
  suppliers: Int,
  customers: Int,
  most: Int,
) -> List<Edge> {
  var rng = random.new(1)
  orders = List.filled_by(customers, _ => 1 + rng.below(most))
  whole = orders.sum()
  supplies = List.filled_by(suppliers, at => (whole + at) / suppliers)
  turned_around(spokes_for(supplies, inward, "supplier")) + spokes_for(orders, outward, "customer")
}

// Consignments that each come into the port and leave the hub at the same size. Each link from the
// port to the hub carries a few of them, either directly or by a depot of its own.
pub fn two_hubs(count: Int, most: Int, spokes: Spokes, has_depots: Bool) -> List<Edge> {
  var rng = random.new(1)
  sizes = List.filled_by(count, _ => 1 + rng.below(most))
  var edges = spokes_for(sizes, spokes, "customer")
  for edge in spokes_for(sizes, spokes, "supplier") {
    edges.push(link(edge.to, if edge.from == "hub" { "port" } else { edge.from }, edge.total))
  }

  for group in sizes.chunks(10) {
    next = if has_depots { "depot {edges.size}" } else { "hub" }
    edges.push(link("port", next, group.sum()))
    if has_depots { edges.push(link(next, "hub", group.sum())) }
  }

  edges
}

// Both ways round, so that it's no use for a search to pick the better direction.
pub fn with_mirror_image(edges: [Edge]) -> List<Edge> {
  edges + edges.map(edge => link("far {edge.to}", "far {edge.from}", edge.total))
}

// Routes start at the nodes that no edge enters, and end at those that none leaves.
pub fn end_to_end(edges: [Edge]) -> Flow {
  starts = Set.of(edges.map(edge => edge.from))
  ends = Set.of(edges.map(edge => edge.to))
  Flow.new(edges, starts.difference(ends).keys(), ends.difference(starts).keys())
}
