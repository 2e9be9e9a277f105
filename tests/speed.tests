// How much work the calls take. A test measures CPU time by counting steps, so these limits mean
// the same on every machine. Work that grows with the square of a flow's size goes far over them.

import random
import tasks { Limits }
import unravel { Flow }
import /test/common/edges { Order, in_order, link }
import ./shapes {
  Circling, Crossing, Journey, Section, Spokes, busy_hub, busy_ring, end_to_end, travelers,
  two_hubs, with_mirror_image,
}

const quickly = Limits { cpu: :total(100ms) }

// `explain`

// However the edges are listed, explaining them may only take a fixed time for each edge of the
// flow and the answer.
fn expect_quick_explanation(given: Flow, per_edge: Duration) {
  flow = Flow.new(in_order(given.edges, each(Order.all)), given.sources, given.sinks)
  explanation = flow.explain()
  size = flow.edges.size + (explanation.paths + explanation.loops).sum(route => route.edges.size)
  expect tasks.isolated(Limits { cpu: :total(per_edge * size) }, () => flow.explain())
    == explanation
}

test "the work of finding loops is in proportion to the flow's size plus the loops' lengths" {
  var journey = Journey { rng: random.new(1) }
  for _ in 0..2 { journey.add_loops(each(Circling.all), 2000) }
  expect_quick_explanation(journey.flow(), per_edge: 1us)
}

test "the work at a busy hub is in proportion to its edges, however its spokes are joined" {
  edges =
    busy_hub(each(Spokes.all), each(Spokes.all), suppliers: 500, customers: 3000, most: 1_000_000)
  expect_quick_explanation(end_to_end(with_mirror_image(edges)), per_edge: 2us)
}

test "the work at a busy hub is in proportion to its edges, whatever their number and totals" {
  customers = each(2000, 8000)
  suppliers = customers / each(1, 10, 100)
  edges = busy_hub(:direct, :direct, suppliers, customers, most: each(1, 1000, 1_000_000_000_000))
  expect_quick_explanation(end_to_end(with_mirror_image(edges)), per_edge: 2us)
}

test "the work at several hubs in a row is in proportion to the flow's size plus the answer's" {
  var journey = Journey { rng: random.new(1) }
  for _ in 0..3 { journey.add_stages(1, lanes: each(300, 3000)) }
  expect_quick_explanation(journey.flow(), per_edge: 2us)
}

test "the work between two hubs is in proportion to their edges, however they're joined" {
  edges = two_hubs(8000, most: 1_000_000, spokes: each(Spokes.all), has_depots: each(false, true))
  expect_quick_explanation(end_to_end(with_mirror_image(edges)), per_edge: 2us)
}

test "the work between two hubs is in proportion to their edges, whatever their number and totals" {
  most = each(1, 100, 10_000, 1_000_000_000_000)
  edges = two_hubs(each(2000, 8000), most, spokes: :direct, has_depots: true)
  expect_quick_explanation(end_to_end(with_mirror_image(edges)), per_edge: 2us)
}

// `certain_stretches`

test "the stretches of a hub with wide ways in and narrow ways out are found quickly" {
  var journey = Journey { rng: random.new(1) }
  journey.add_stages(1, lanes: 1000)
  journey.add_stages(1, lanes: 10_000)
  flow = journey.flow()
  expect tasks.isolated(quickly, () => flow.certain_stretches().size) == 11_000
}

test "a few short stretches are found quickly, though an explanation has many long paths" {
  var journey = Journey { rng: random.new(1) }
  journey.add_stages(1, lanes: 2000)
  journey.add_stages(2000, lanes: 2)
  flow = journey.flow()
  stretches = tasks.isolated(quickly, () => flow.certain_stretches())
  expect Set.of(stretches.flat_map(stretch => copy stretch.edges)).size == flow.edges.size
}

// Lists the stretches again, and may only take a fixed time for each edge of the flow and the
// answer.
fn expect_quick_list(flow: Flow) {
  stretches = flow.certain_stretches()
  size = flow.edges.size + stretches.sum(stretch => stretch.edges.size)
  expect tasks.isolated(Limits { cpu: :total(2us * size) }, () => flow.certain_stretches())
    == stretches
}

test "the work of listing stretches is in proportion to the flow's size plus the answer's" {
  var journey = Journey { rng: random.new(1) }
  for _ in 0..3 { journey.add(each(Section.all)) }
  expect_quick_list(journey.flow())
}

test "the work of listing stretches stays in proportion when the traffic goes back to the start" {
  var journey = Journey { rng: random.new(1) }
  for _ in 0..2 { journey.add(each(Section.all)) }
  back = link(journey.reached, "s", each(1, travelers / 2, travelers))
  expect_quick_list(
    Flow.new(
      journey.edges + [back, link(journey.reached, "t", travelers - back.total)],
      ["s"],
      ["t"],
    )
  )
}

test "the work of listing stretches stays in proportion among many loops" {
  var journey = Journey { rng: random.new(1) }
  for _ in 0..2 { journey.add_loops(each(Circling.all), 2000) }
  expect_quick_list(journey.flow())
}

test "a long loop that's certain from many starts costs no more than one" {
  var edges = busy_ring(4000, each(Crossing.all), is_certain_from_all: each(false, true))
  if each(false, true) { edges.reverse() }
  flow = Flow.new(edges, ["s"], ["t"])
  expect_quick_list(flow)
  expect flow.certain_stretches().count(stretch => stretch.edges.size == 4000) == 1
}

// `edges_along` and `must_travel`

test "every customer of a busy hub can be looked up by name" {
  customers = List.filled_by(20_000, at => "c{at}")
  flow = Flow.new(customers.map(name => link("hub", name, 1)), ["hub"], customers)
  found = tasks.isolated(quickly, () => customers.flat_map(name => flow.edges_along(["hub", name])))
  expect found == List.filled_by(customers.size, at => at)
}

test "asking about one edge takes a fixed amount of work, whatever is around it" {
  var journey = Journey { rng: random.new(1) }
  for _ in 0..2 { journey.add(each(Section.all)) }
  flow = journey.flow()

  var counts = Map<(Text, Text), Int>()
  for edge in flow.edges { counts.increment((edge.from, edge.to)) }

  amounts = tasks.isolated(Limits { cpu: :total(1us * flow.edges.size) }, () => {
    flow.edges.map(edge => {
      flow.must_travel(flow.edges_along([edge.from, edge.to])) catch :several_edges_between(_, _) {
        -1
      }
    })
  })

  expect amounts
    == flow.edges.map(edge => if counts[(edge.from, edge.to)] == 1 { edge.total } else { -1 })
}

test "asking about a stretch takes work in proportion to its length, among many loops" {
  var journey = Journey { rng: random.new(1) }
  for _ in 0..2 { journey.add_loops(each(Circling.all), 2000) }
  flow = journey.flow()

  stretches = flow.certain_stretches()
  limits = Limits { cpu: :total(1us * stretches.sum(stretch => stretch.edges.size)) }
  expect tasks.isolated(limits, () => stretches.map(stretch => flow.must_travel(stretch.edges)))
    == stretches.map(stretch => stretch.amount)
}

// `must_travel_through`

test "asking by names takes a fixed amount of work for each name, however many edges a step has" {
  var journey = Journey { rng: random.new(1) }
  for _ in 0..2 { journey.add(each(Section.all)) }
  flow = journey.flow()

  var sums = Map<(Text, Text), Int>()
  for edge in flow.edges { sums.get_or_insert((edge.from, edge.to), 0) += edge.total }

  amounts = tasks.isolated(Limits { cpu: :total(1us * flow.edges.size) }, () => {
    flow.edges.map(edge => flow.must_travel_through([edge.from, edge.to]))
  })

  expect amounts == flow.edges.map(edge => i128(sums[(edge.from, edge.to)]))
}

test "asking by names doesn't slow down with the number of ways to make the trip" {
  var journey = Journey { rng: random.new(1) }
  journey.add_stages(1000, lanes: each(1, 2, 30))
  flow = journey.flow()

  names = Set.of(flow.edges.map(edge => edge.from)).keys() + ["t"]
  limits = Limits { cpu: :total(1us * names.size) }
  expect tasks.isolated(limits, () => flow.must_travel_through(names)) == travelers
}
