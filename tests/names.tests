// The names that `nodes_along` gives for some edges.

import sim
import tasks
import unravel { Flow }
import ./samples { parcel_flow, parcels }

// It's none if the call panics. A test that calls this has to allow panics.
fn names_along(flow: Flow, steps: [Int]) -> List<Text>? {
  tasks.isolated(() => flow.nodes_along(steps)) catch tasks.StopReport { reason: :panic, .. } {
    return none
  }
}

test "edges that join give the nodes that they pass, and no edges give no names" {
  expect parcel_flow().nodes_along([0, 2]) == ["port", "hub", "north"]
  expect parcel_flow().nodes_along([]).is_empty()
}

test "an edge that carries nothing still joins" {
  expect parcel_flow("{parcels} north>hub=0").nodes_along([2, 4]) == ["hub", "north", "hub"]
}

test "edges that don't join panic, as an unknown index does" {
  wrong: List<List<Int>> = [[4], [-1], [2, 0], [0, 0], [0, 2, 3]]
  sim.allow_panics(wrong.size)
  for steps in wrong { expect names_along(parcel_flow(), steps) is none }
}
