// Finds a way from a node to one goal, in a graph that has no loops, while its arcs open and close.
//
// Closing an arc does no work until a search meets it. A node that turns out to have no way on is a
// *dead end*, and an arc that's found to lead there is parked until the node has an exit again. So
// a change at a hub only costs a look at the arcs that were opened or tried since the last one.

pub data Arc { from: Size, to: Size }

pub type WaySearch {
  pub readonly arcs: List<Arc>,
  pub readonly goal: Size,
  pub readonly is_open: List<Bool>,
  // The arcs out of each node that may lead to the goal. The last is tried first.
  exits: List<List<Size>>,
  // The arcs into each dead end that are waiting for it to have an exit.
  parked: List<List<Size>>,
  // An order of the nodes that shows that the open arcs make no loop.
  pub readonly ranks: ProofOnly<List<Int>>,
}

// All the arcs begin closed.
pub fn WaySearch.new(
  take arcs: List<Arc>,
  nodes: Size,
  goal: Size,
  ranks: ProofOnly<List<Int>>,
) -> WaySearch {
  proved require ranks.size == nodes, every rank in ranks { rank >= 0 }
  proved require goal < nodes, every arc in arcs { arc.from < nodes and arc.to < nodes }
  claim never panics
  claim result.is_sound(), result.arcs == old arcs, result.goal == goal, result.ranks == ranks
  claim every is_open in result.is_open { not is_open }

  is_open = List.filled(arcs.size, false)
  exits = List.filled(nodes, List<Size>())
  parked = List.filled(nodes, List<Size>())
  WaySearch { arcs, goal, is_open, exits, parked, ranks }
}

// Whether the node is known to have no way to the goal. If it isn't, it still may have none.
pub fn WaySearch.is_dead_end(self, node: Size) -> Bool { node != @goal and @exits[node].is_empty() }

pub fn WaySearch.close(edit self, arc: Size) {
  proved require @is_sound(), arc < @arcs.size
  claim never panics
  claim @is_sound(), @has_graph_of(old self), @is_open == (old @is_open).with_item_at(arc, false)

  @is_open[arc] = false
}

pub fn WaySearch.open(edit self, arc: Size) {
  proved require @is_sound(), @descends(arc)
  claim never panics
  claim terminates
  claim @is_sound(), @has_graph_of(old self), @is_open == (old @is_open).with_item_at(arc, true)

  @is_open[arc] = true
  if @is_dead_end(@arcs[arc].to) {
    @parked[@arcs[arc].to].push(arc)
    return
  }

  var waking: List<Size> = [arc]
  while waking.pop() is some(next) {
    invariant @is_sound_but_for(waking)
    decreases (@exits.count(exits => exits.is_empty()), waking.size)

    if not @is_open[next] { continue }
    from = @arcs[next].from
    if @is_dead_end(from) {
      waking.extend(@parked[from])
      @parked[from].clear()
    }

    @exits[from].push(next)
  }
}

// Returns the open arcs of a way from that node to the goal, if there is one. The search is depth
// first, and keeps its stack in a list, since a way may be longer than recursion allows.
pub fn WaySearch.way_from(edit self, start: Size) -> List<Size>? {
  proved require @is_sound(), start < @ranks.size
  claim never panics
  claim terminates
  claim @is_sound(), @has_graph_of(old self), @is_open == old @is_open
  claim if result is some(way) { @leads(start, way, @goal) } else { @is_stuck(start) }

  var way = List<Size>(), node = start
  while node != @goal {
    invariant @is_sound(), @has_graph_of(old self), @is_open == old @is_open
    invariant node < @ranks.size, @leads(start, way, node)
    decreases (
      @exits.sum(exits => exits.size),
      if @is_stuck(node) { way.size + 1 } else { 0 },
      @ranks[node],
    )

    arc = @exits[node].last() else {
      node = @arcs[try way.pop()].from
      continue
    }

    to = @arcs[arc].to
    if @is_open[arc] and not @is_dead_end(to) {
      way.push(arc)
      node = to
    } else {
      @exits[node].pop()
      if @is_open[arc] { @parked[to].push(arc) }
    }
  }

  way
}

// What `is_dead_end` says, for any number.
pub spec fn WaySearch.is_stuck(self, node: Int) -> Bool {
  node != @goal and 0 <= node < @exits.size and @exits[node].is_empty()
}

pub spec fn WaySearch.has_graph_of(self, other: WaySearch) -> Bool {
  @arcs == other.arcs and @goal == other.goal and @ranks == other.ranks
}

pub spec fn WaySearch.descends(self, arc: Int) -> Bool {
  0 <= arc < @arcs.size
    and (@ranks.get(@arcs[arc].to) else 0) < (@ranks.get(@arcs[arc].from) else 0)
}

// The arcs are open, and lead in a row from one node to the other.
pub spec fn WaySearch.leads(self, from: Int, way: [Size], to: Int) -> Bool {
  (every arc in way { arc < @arcs.size and arc < @is_open.size and @is_open[arc] })
    and (every at in 1..way.size { @arcs[way[at - 1]].to == @arcs[way[at]].from })
    and if way.is_empty() {
      from == to
    } else {
      @arcs[way[0]].from == from and @arcs[way[way.size - 1]].to == to
    }
}

pub spec fn WaySearch.is_sound(self) -> Bool { @is_sound_but_for([]) }

// Each open arc is among its node's exits, or is parked at a dead end, or is being woken. So with
// none being woken, an open arc from a dead end can only lead to another.
spec fn WaySearch.is_sound_but_for(self, waking: [Size]) -> Bool {
  nodes = @ranks.size
  @is_open.size == @arcs.size
    and @exits.size == nodes
    and @parked.size == nodes
    and @goal < nodes
    and (every rank in @ranks { rank >= 0 })
    and (every arc in @arcs { arc.from < nodes and arc.to < nodes })
    and (every arc in waking { arc < @arcs.size })
    and (every parked in @parked {
      every arc in parked { arc < @arcs.size }
    })
    and (every node, exits in @exits {
      every arc in exits { arc < @arcs.size and @arcs[arc].from == node }
    })
    and every arc, ends in @arcs {
      if @is_open[arc] {
        @descends(arc)
          and (@exits[ends.from].has(arc)
            or (@parked[ends.to].has(arc) and @is_stuck(ends.to))
            or waking.has(arc))
      }
    }
}
