// The names that `nodes_along` gives for some edges.

import sim
import tasks
import unravel { Flow, Route }
import /test/common/edges { link }
import ./samples { flow_of, parcel_flow, parcels }

// It's none if the call panics. A test that calls this has to allow panics.
fn names_along(flow: Flow, steps: [Int]) -> List<Text>? {
  tasks.isolated(() => flow.nodes_along(steps)) catch tasks.StopReport { reason: :panic, .. } {
    return none
  }
}

test "edges that join give the nodes that they pass, and no edges give no names" {
  expect parcel_flow().nodes_along([0, 2]) == ["port", "hub", "north"]
  expect parcel_flow().nodes_along([]).is_empty()
}

test "an edge that carries nothing still joins" {
  expect parcel_flow("{parcels} north>hub=0").nodes_along([2, 4]) == ["hub", "north", "hub"]
}

test "a name may be empty, or have spaces" {
  flow = Flow.new([link("", "a b", 2), link("a b", " ", 2)], [""], [" "])
  expect flow.explain().paths == [Route { edges: [0, 1], weight: 2 }]
  expect flow.nodes_along([0, 1]) == ["", "a b", " "]
  expect flow.must_travel_through(["", "a b", " "]) == 2
}

test "edges that don't join panic, as an unknown index does" {
  wrong: List<List<Int>> = [[4], [-1], [2, 0], [0, 0], [0, 2, 3]]
  sim.allow_panics(wrong.size)
  for steps in wrong { expect names_along(parcel_flow(), steps) is none }
}

// It has parallel edges, a loop, an edge from a node to itself, and edges that carry nothing.
const tangle = "s>a=1 s>a=1 a>b=3 b>a=1 b>b=0 b>t=2 t>s=0"

test "any list of edges gives a trip along just those edges, or panics if there's none" {
  sim.allow_panics(1)
  flow = flow_of(tangle)
  steps = List.filled_by(each(1..=3), _ => each(0..flow.edges.size))

  starts = steps.map(step => copy flow.edges[step].from)
  ends = steps.map(step => copy flow.edges[step].to)
  if names_along(flow, steps) is some(names) {
    expect names[..steps.size] == starts and names[1..] == ends
  } else {
    expect starts[1..] != ends[..steps.size - 1]
  }
}
