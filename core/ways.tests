import random

// Arcs lead to lower numbers, and the goal is node 0.
fn search_of(arcs: [Arc], nodes: Size) -> WaySearch {
  WaySearch.new(arcs, nodes, goal: 0, ranks: proof_only(range_list(0, nodes)))
}

fn has_way(search: WaySearch, node: Size) -> Bool {
  var is_reached = List.filled_by(node + 1, each => each == 0)
  for from in 1..=node {
    for arc, ends in search.arcs {
      if search.is_open[arc] and ends.from == from and is_reached[ends.to] {
        is_reached[from] = true
      }
    }
  }

  is_reached[node]
}

test "an arc that was parked at a dead end is used once that has a way on" {
  var search = search_of([Arc { from: 2, to: 1 }, Arc { from: 1, to: 0 }], nodes: 3)
  search.open(0)
  expect search.is_dead_end(2)
  search.open(1)
  expect search.way_from(2) == [0, 1]
  search.close(1)
  expect search.way_from(2) is none
  search.open(1)
  expect search.way_from(2) == [0, 1]
}

test "a way is found just when there is one, as arcs open and close" (seed: u64) {
  var rng = random.new(seed)
  arcs = List.filled_by(16, _ => {
    to = rng.below(7)
    Arc { from: to + 1 + rng.below(7 - to), to }
  })

  var search = search_of(arcs, nodes: 8)
  for _ in 0..100 {
    changed = rng.below(arcs.size)
    if search.is_open[changed] { search.close(changed) } else { search.open(changed) }

    var node = rng.below(8)
    way = search.way_from(node)
    expect (way is not none) == has_way(search, node)
    for arc in way else continue {
      expect search.is_open[arc] and arcs[arc].from == node
      node = arcs[arc].to
    }

    expect node == 0
  }
}
