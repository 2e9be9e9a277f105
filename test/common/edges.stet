// Ways to make and order edges. The tests in tests/ use these too, but a script can't import a
// .tests file.

import random
import unravel { Edge }

pub fn link(from: Str, to: Str, total: Int) -> Edge { Edge { from, to, total } }

// The same edges, each leading the other way.
pub fn turned_around(edges: [Edge]) -> List<Edge> {
  edges.map(edge => link(edge.to, edge.from, edge.total))
}

// How a caller might list the edges.
pub type Order = given | reversed | by_name | shuffled

pub fn in_order(take edges: List<Edge>, order: Order) -> List<Edge> {
  var ordered = edges, rng = random.new(1)
  match order {
    :given => {}
    :reversed => ordered.reverse()
    :by_name => ordered.sort_by(edge => edge.from[..])
    :shuffled => rng.shuffle(edit ordered)
  }

  ordered
}
