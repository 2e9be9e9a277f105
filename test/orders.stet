// Explains large flows with their edges in several orders, and prints how long each takes. It fails
// if some order gives far more routes than the totals were made from, or far longer ones, or takes
// far more time or memory than it should.

import random
import unravel { Edge, Explanation, Flow, Route }
import ./common/checks { check, explained, length }
import ./common/edges { Order, in_order, link }

fn weight(routes: [Route]) -> Int { routes.sum(route => route.weight) }

fn scattered(at: Int) -> Int { 1 + at * 7919 % 1_000_000 }

// Visitors go from home to a page, to the next page, and home again.
fn run_visits(name: Str, visitors: [Int], order: Order) {
  var edges = List<Edge>()
  for at, total in visitors {
    edges.extend([link("home", "p{at}", total), link("p{at}", "p{at + 1}", total)])
  }

  for at, total in visitors { edges.push(link("p{at + 1}", "home", total)) }

  flow = Flow.new(in_order(edges, order), [], [])
  loops = explained("{visitors.size} {name} visits, {order.name}", flow).loops
  check(loops.size <= 2 * visitors.size, "there should be at most two loops for each page")
  check(
    length(loops) <= 10 * visitors.size,
    "the loops should have at most ten edges for each page",
  )
}

// Pairs of nodes that each send the other the same.
fn run_two_way(order: Order) {
  var rng = random.new(1), edges = List<Edge>()
  for _ in 0..300_000 {
    here = rng.below(90_000)
    there = (here + 1 + rng.below(89_999)) % 90_000
    total = 1 + rng.below(1_000_000)
    edges.extend([link("{here}", "{there}", total), link("{there}", "{here}", total)])
  }

  flow = Flow.new(in_order(edges, order), [], [])
  loops = explained("two-way traffic, {order.name}", flow).loops
  check(loops.size <= 360_000, "there should be at most 360,000 loops")
  check(length(loops) <= 3_000_000, "the loops should have at most 3 million edges")
}

// A line with 100 links at each step, which carry 25,502,500 in all. `back` returns to its start.
fn explained_line(back: Int, order: Order) -> Explanation {
  var edges = List<Edge>()
  for at in 0..1000 {
    for lane in 1..=100 { edges.push(link("n{at}", "n{at + 1}", lane.pow(3))) }
  }

  if back > 0 { edges.push(link("n1000", "n0", back)) }
  flow = Flow.new(in_order(edges, order), ["n0"], ["n1000"])
  explained("a line with {back} back, {order.name}", flow)
}

fn run_lines(order: Order) {
  one_way = explained_line(0, order)
  check(one_way.paths.size == 100 and one_way.loops.is_empty(), "there should be just 100 paths")

  all_back = explained_line(25_502_500, order)
  check(all_back.paths.is_empty() and all_back.loops.size <= 200, "200 loops should be enough")

  Explanation { paths, loops } = explained_line(2_550_250, order)
  check(weight(loops) == 2_550_250 and weight(paths) == 22_952_250, "a tenth should go round")
  check(paths.size + loops.size <= 300, "300 routes should be enough")
}

// Each consignment goes from its supplier by the port, a depot and the hub to its customer.
fn run_consignments(count: Int, order: Order) {
  suppliers = List.filled_by(count, at => if at % 2 == 0 { "a{at}" } else { "z{at}" })
  customers = List.filled_by(count, at => "c{at}")
  sizes = List.filled_by(count, scattered)
  var edges = List<Edge>()
  for at, size in sizes {
    edges.extend([link(suppliers[at], "port", size), link("hub", customers[at], size)])
  }

  for depot in 0..count / 10 {
    load = sizes[10 * depot..10 * depot + 10].sum()
    edges.extend([link("port", "d{depot}", load), link("d{depot}", "hub", load)])
  }

  flow = Flow.new(in_order(edges, order), suppliers, customers)
  Explanation { paths, loops } = explained("{count} consignments, {order.name}", flow)
  check(loops.is_empty() and paths.size <= count * 6 / 5, "there should be about a path for each")
  if count == 200_000 {
    nodes = flow.nodes_along(paths[0].edges)
    check(paths[0].weight == 999_955, "the first path should have the largest consignment")
    check(nodes.first() == "a186766" and nodes.last() == "c186766", "it should go to its customer")
  }
}

fn main() {
  for order in Order.all {
    run_lines(order)
    run_two_way(order)
    for count in [200_000, 400_000] { run_consignments(count, order) }
    for count in [50_000, 100_000] {
      run_visits("falling", List.filled_by(count, at => count - at), order)
      run_visits("rising", List.filled_by(count, at => at + 1), order)
      run_visits("scattered", List.filled_by(count, scattered), order)
    }
  }
}
