// How much work the calls take. A test measures CPU time by counting steps, so these limits mean
// the same on every machine. Work that grows with the square of a flow's size goes far over them.

import tasks { Limits }
import unravel { Edge, Flow }

const quickly = Limits { cpu: :total(100ms) }

fn link(from: Str, to: Str, total: Int) -> Edge { Edge { from, to, total } }

test "every customer of a busy hub can be looked up by name" {
  customers = List.filled_by(20_000, at => "c{at}")
  flow = Flow.new(customers.map(name => link("hub", name, 1)), ["hub"], customers)
  found = tasks.isolated(quickly, () => customers.flat_map(name => flow.edges_along(["hub", name])))
  expect found == List.filled_by(customers.size, at => at)
}
