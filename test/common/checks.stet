// How the scripts check and time the package's answers.

import tasks { Limits }
import unravel { Explanation, Flow, Route }

pub data Wrong { what: Text }

// Each call should take a few seconds at most, so this leaves room for a slow machine.
pub const patience = Limits { cpu: :total(15s), memory: 1_000_000_000 }

pub fn check(holds: Bool, what: Str) {
  if not holds { fail Wrong { what } }
}

pub fn length(routes: [Route]) -> Int { routes.sum(route => route.edges.size) }

// Explains the flow, prints how long that took, and checks what's true of any answer.
pub fn explained(name: Str, flow: Flow) -> Explanation {
  started = Clock.monotonic()
  explanation = tasks.isolated(patience, () => flow.explain()) catch report {
    fail Wrong { what: "{name} wasn't explained: {report}" }
  }

  took = Clock.monotonic() - started
  routes = explanation.paths + explanation.loops
  Console.print("{name}: {routes.size} routes of {length(routes)} edges in {took}")

  var sums = List.filled(flow.edges.size, 0)
  for route in routes {
    for step in route.edges { sums[step] += route.weight }
  }

  check(sums == flow.edges.map(edge => edge.total), "the routes should add up to the totals")
  check(routes.size <= flow.edges.size, "there should be no more routes than edges")
  check(explanation.paths.map(path => -path.weight).is_sorted(), "wider paths should come first")
  explanation
}
