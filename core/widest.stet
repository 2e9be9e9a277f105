// Finds the widest path again and again, in a flow that has no loops.
//
// Each edge is an *arc*. So is each source's way in from an imagined start, and each sink's way out
// to an imagined finish, which have room for what the node has left to send or to receive. The arcs
// are opened one at a time, widest first. The first that would complete a way from the start to the
// finish is the narrowest arc of a widest path. Peeling that path only narrows its own arcs, so
// they're the only ones that may have to close and wait for another turn.
//
// The search works outward from that narrowest arc, back to the start and onward to the finish. At
// a hub, it needs just one way in or out that's wide enough, and doesn't compare them all.
//
// Equally wide arcs have their turns from upstream to downstream, so a consignment's way in is open
// before a search goes back to look for it. Otherwise, that search could try every link between two
// hubs in vain, and do so again for the next consignment.

part widest_cut

import ../unravel { Route }
import ./ledger { Ledger }
import ./walks { is_ranked, never_returns, only_descends }
import ./ways { Arc, WaySearch }

// `rank` is that of the node where the arc ends.
type Candidate { room: Int, rank: Int, arc: Size }

// An edge's arc has the edge's index. Then comes an arc for each node, in order.
pub type WidestSearch {
  // The arcs that have room, and are waiting to be opened.
  closed: Heap<Candidate>,
  // The room on the arc whose turn came last. No open arc is narrower.
  width: Int = Int.max_value(),
  // These have the same arcs open. The second has them reversed, and its goal is the start.
  onward: WaySearch,
  back: WaySearch,
  // The arcs of the last path, which its caller may have narrowed since.
  proposed: List<Size> = [],
  // Which nodes are on the start's side of a line that no open arc crosses to the finish's side.
  cut: ProofOnly<List<Bool>>,
  // Whatever is left leads from nodes of higher rank to lower, which shows that there's no loop.
  // They also order equally wide arcs. So other ranks could change which of equally wide paths is
  // taken, and with them how quick two hubs are.
  pub readonly ranks: List<Int>,
}

pub fn WidestSearch.new(books: Ledger, ranks: [Int]) -> WidestSearch {
  proved require ranks.size == books.surplus.size,
    is_ranked(books.flow.network.links, books.left, ranks)
  claim never panics
  claim result.agrees_with(books)

  start = books.surplus.size
  finish = start + 1
  nodes = start + 2
  arcs = arcs_of(books)
  reversed = arcs.map(arc => Arc { from: arc.to, to: arc.from })
  all = List.filled_by(arcs.size, arc => Candidate.new(arc, room_on(arc, books), arcs, ranks))
  WidestSearch {
    closed: Heap.of(all.filter(candidate => candidate.room > 0), is_better),
    onward: WaySearch.new(
      arcs,
      nodes,
      finish,
      proof_only(ranks.map(rank => rank + 1) + [finish, 0]),
    ),
    back: WaySearch.new(
      reversed,
      nodes,
      start,
      proof_only(ranks.map(rank => start - rank) + [0, finish]),
    ),
    cut: proof_only(ranks.map(_ => false) + [true, false]),
    ranks,
  }
}

// The start and the finish are numbered after the real nodes.
fn arcs_of(books: Ledger) -> List<Arc> {
  claim never panics
  claim are_arcs_of(result, books)

  start = books.surplus.size
  ends = List.filled_by(start, node => {
    if books.surplus[node] > 0 {
      Arc { from: start, to: node }
    } else {
      Arc { from: node, to: start + 1 }
    }
  })

  books.flow.network.links.map(link => Arc { from: link.from, to: link.to }) + ends
}

// Returns the widest path that's left in the ledger, or none if no source has more to send. Between
// calls, the ledger may change only by peeling that path.
pub fn WidestSearch.next(edit self, books: Ledger) -> List<Int>? {
  proved require @agrees_with(books)
  claim never panics
  claim terminates
  claim @agrees_with(books), @ranks == old @ranks
  claim if result is some(steps) {
    books.can_carry(steps, 1)
      and never_returns(books.flow.network.links, steps)
      and @has_proposed(steps, books)
  }

  claim every other: Route {
    if books.can_carry(other.edges, other.weight) {
      result is some(steps) and books.can_carry(steps, other.weight)
    }
  }

  @close_narrowed(books)
  while @take_turn(books) is some(arc) {
    decreases @closed.size

    if @way_through(arc, books) is some(way) {
      proof is_a_path(self, books, arc, way)
      steps = way[1..way.size - 1].map(step => Int(step))
      @proposed = way
      return steps
    }

    @open(arc, books)
  }

  none
}

// Makes the arcs of the last path wait for another turn, unless they're still wider than it was.
fn WidestSearch.close_narrowed(edit self, books: Ledger) {
  proved require @agrees_with(books)
  claim never panics
  claim terminates
  claim @keeps_track(books, []), @proposed.is_empty(), @ranks == old @ranks

  proposed = replace(edit @proposed, [])
  for at, arc in proposed {
    invariant @keeps_track(books, proposed[at..]), @proposed.is_empty(), @ranks == old @ranks

    room = room_on(arc, books)
    if room > @width { continue }
    @onward.close(arc)
    @back.close(arc)
    if room > 0 {
      @closed.push(Candidate.new(arc, room, @onward.arcs, @ranks), is_better)
    }
  }
}

// Takes the widest arc that's waiting. No path is wider than that.
fn WidestSearch.take_turn(edit self, books: Ledger) -> Size? {
  proved require @keeps_track(books, [])
  claim never panics
  claim @proposed == old @proposed, @ranks == old @ranks
  claim if result is some(arc) {
    @is_turn_of(arc, books) and @closed.size < old @closed.size
  } else {
    @keeps_track(books, [])
  }

  claim every other: Route {
    if books.can_carry(other.edges, other.weight) { result is not none and other.weight <= @width }
  }

  prove every other: Route {
    if books.can_carry(other.edges, other.weight) { @has_waiting(other.weight) }
  } by {
    crosses_the_cut(self, books, other.edges, other.weight)
  }

  Candidate { room, arc, .. } = try @closed.pop(is_better)
  @width = room
  arc
}

// Returns a way from the start to the finish by that arc, whose other arcs are all open.
fn WidestSearch.way_through(edit self, arc: Size, books: Ledger) -> List<Size>? {
  proved require @is_turn_of(arc, books)
  claim never panics
  claim terminates
  claim @is_turn_of(arc, books),
    identical(self, WidestSearch { ..old self, onward: @onward, back: @back })
  claim if result is some(way) { @is_way_through(arc, way) } else { @is_cut_off(arc) }

  Arc { from, to } = @onward.arcs[arc]
  if @back.is_dead_end(from) { return none }
  after = try @onward.way_from(to)
  before = try @back.way_from(from)
  before.reversed() + [arc] + after
}

fn WidestSearch.open(edit self, arc: Size, books: Ledger) {
  proved require @is_turn_of(arc, books), @is_cut_off(arc)
  claim never panics
  claim terminates
  claim @keeps_track(books, []), @closed.size == old @closed.size
  claim @proposed == old @proposed, @ranks == old @ranks

  @cut = proof_only(@cut_with(arc))
  @onward.open(arc)
  @back.open(arc)
}

// No path is wider than an Int, since it has an edge.
fn room_on(arc: Size, books: Ledger) -> Int {
  proved require arc < books.left.size + books.surplus.size
  claim never panics
  claim result == room(arc, books)

  if arc < books.left.size { return books.left[arc] }
  Int(min(books.surplus[arc - books.left.size].abs(), i128(Int.max_value())))
}

// The finish has no rank of its own, and is below every node.
fn Candidate.new(arc: Size, room: Int, arcs: [Arc], ranks: [Int]) -> Candidate {
  Candidate { room, rank: ranks.get(arcs[arc].to) else -1, arc }
}

// No two arcs tie, so the answer doesn't depend on how the heap works.
fn is_better(a: Candidate, b: Candidate) -> Bool {
  if a.room != b.room { return a.room > b.room }
  a.rank > b.rank or (a.rank == b.rank and a.arc < b.arc)
}
