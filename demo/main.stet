// A courier knows how many parcels went along each road, and wants to know how they got there.

import unravel { Edge, Flow }

fn road(from: Str, to: Str, parcels: Int) -> Edge { Edge { from, to, total: parcels } }

fn morning() -> List<Edge> {
  [
    road("port", "hub", 70),
    road("airport", "hub", 30),
    road("hub", "north", 40),
    road("hub", "south", 60),
    road("north", "shops", 40),
    road("south", "shops", 60),
  ]
}

fn with_customs(sent: Int, returned: Int) -> List<Edge> {
  morning() + [road("hub", "customs", sent), road("customs", "hub", returned)]
}

fn flow_of(roads: [Edge]) -> Flow { Flow.new(roads, ["port", "airport"], ["shops"]) }

fn print_route(flow: Flow, parcels: Int, edges: [Int]) {
  Console.print("{"{parcels}".pad_start(5)}  {flow.nodes_along(edges).join(" > ")}")
}

fn print_explanation(flow: Flow) {
  explanation = flow.explain()
  for route in explanation.paths + explanation.loops {
    print_route(flow, route.weight, route.edges)
  }
}

fn main() {
  flow = flow_of(morning())
  Console.print("One way to explain the morning:")
  print_explanation(flow)

  Console.print("Whatever really happened, at least:")
  for stretch in flow.certain_stretches() { print_route(flow, stretch.amount, stretch.edges) }

  amount = flow.must_travel(flow.edges_along(["airport", "hub", "north"]))
  Console.print("Parcels that must have gone from the airport to the north: {amount}")

  Console.print("If 5 had gone round in a circle:")
  print_explanation(flow_of(with_customs(5, 5)))

  Console.print("If only 2 of those had come back:")
  _ = flow_of(with_customs(5, 2)) catch :unbalanced(report) {
    for imbalance in report { Console.print("  {imbalance}") }
    return
  }
}
