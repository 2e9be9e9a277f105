// Makes an explanation out of *pieces* of trips, by joining them end to end until none can be.
//
// A piece may have an edge that it *avoids*, and mustn't be followed by. That works out so long as
// no more pieces avoid an edge than have another way to go, and only one edge is avoided at each
// node.

part of unravel

// A walk of weight 1. If it can be followed by any edge, it avoids -1.
spec data Piece { edges: List<Int>, avoids: Int }

spec fn Piece.first(self) -> Int { @edges.first() else -1 }

spec fn Piece.last(self) -> Int { @edges.last() else -1 }

spec fn Flow.is_piece(self, piece: Piece) -> Bool {
  @is_walk(piece.edges) and (piece.avoids == -1 or @leaves(piece.avoids, @edges[piece.last()].to))
}

spec fn Flow.can_follow(self, piece: Piece, next: Piece) -> Bool {
  0 <= piece.last() < @edges.size
    and @leaves(next.first(), @edges[piece.last()].to)
    and next.first() != piece.avoids
}

spec fn Flow.starting(self, pieces: [Piece], node: Text) -> Int {
  pieces.count(piece => @leaves(piece.first(), node))
}

spec fn Flow.ending(self, pieces: [Piece], node: Text) -> Int {
  pieces.count(piece => @enters(piece.last(), node))
}

spec fn avoiding(pieces: [Piece], edge: Int) -> Int { pieces.count(piece => piece.avoids == edge) }

// Whether the two are different edges that leave the same node.
spec fn Flow.is_other_exit(self, other: Int, edge: Int) -> Bool {
  0 <= edge < @edges.size and other != edge and @leaves(other, @edges[edge].from)
}

spec fn Flow.starting_beside(self, pieces: [Piece], edge: Int) -> Int {
  pieces.count(piece => @is_other_exit(piece.first(), edge))
}

spec fn Flow.gap_at(self, node: Text) -> Int { inflow(@edges, node) - outflow(@edges, node) }

spec fn Flow.pieces_balance(self, pieces: [Piece], node: Text) -> Bool {
  @ending(pieces, node) - @starting(pieces, node) == @gap_at(node)
}

// The pieces that avoid the edge can all go on by another, or else end there.
spec fn Flow.can_avoid(self, pieces: [Piece], edge: Int) -> Bool {
  require 0 <= edge < @edges.size

  avoiding(pieces, edge) <= @starting_beside(pieces, edge) + max(@gap_at(@edges[edge].from), 0)
}

spec fn Flow.avoid_one_exit(self, pieces: [Piece]) -> Bool {
  every piece in pieces {
    every other in pieces { not @is_other_exit(other.avoids, piece.avoids) }
  }
}

spec fn Flow.can_splice(self, pieces: [Piece]) -> Bool {
  (every piece in pieces { @is_piece(piece) })
    and (every edge in @edges {
      @pieces_balance(pieces, edge.from) and @pieces_balance(pieces, edge.to)
    })
    and (every edge in 0..@edges.size { @can_avoid(pieces, edge) })
    and @avoid_one_exit(pieces)
}

// Whether a pass of the stretch could begin there, once the piece has been joined to others.
spec fn Piece.could_pass(self, steps: [Int], at: Int) -> Bool {
  0 <= at < @edges.size
    and (every k in 0..min(steps.size, @edges.size - at) { @edges[at + k] == steps[k] })
    and (at + steps.size <= @edges.size or steps[@edges.size - at] != @avoids)
}

spec fn Piece.chances_in(self, steps: [Int], count: Int) -> Int {
  range_list(0, count).count(at => @could_pass(steps, at))
}

// The most passes of the stretch that the pieces could end up making.
spec fn chances(pieces: [Piece], steps: [Int]) -> Int {
  pieces.sum(piece => piece.chances_in(steps, piece.edges.size))
}

spec fn uses(pieces: [Piece], edge: Int) -> Int {
  pieces.sum(piece => piece.edges.count(step => step == edge))
}

spec fn joined(piece: Piece, next: Piece) -> Piece {
  Piece { edges: piece.edges + next.edges, avoids: next.avoids }
}

// Joins two of the pieces. A piece that's joined to itself is a round trip, and so is taken out.
spec fn spliced(pieces: [Piece], at: Int, next: Int) -> [Piece] {
  require 0 <= at < pieces.size, 0 <= next < pieces.size
  claim result.size == pieces.size - 1

  pieces.with_item_at(at, joined(pieces[at], pieces[next])).without(next)
}

// The second piece can follow the first, and no piece that avoids an edge has a better right to it.
spec fn Flow.is_next_splice(self, pieces: [Piece], at: Int, next: Int) -> Bool {
  0 <= at < pieces.size
    and 0 <= next < pieces.size
    and @can_follow(pieces[at], pieces[next])
    and (pieces[at].avoids != -1
      or every piece in pieces { piece.avoids == -1 or not @can_follow(piece, pieces[next]) })
}

proof fn splice_keeps_balance(flow: Flow, pieces: [Piece], at: Int, next: Int, node: Text) {
  require flow.is_next_splice(pieces, at, next), flow.pieces_balance(pieces, node)
  claim flow.pieces_balance(spliced(pieces, at, next), node)
}

proof fn splice_keeps_a_way(flow: Flow, pieces: [Piece], at: Int, next: Int, edge: Int) {
  require flow.is_next_splice(pieces, at, next), 0 <= edge < flow.edges.size
  require every piece in pieces { flow.is_piece(piece) }
  require flow.avoid_one_exit(pieces), flow.can_avoid(pieces, edge)
  claim flow.can_avoid(spliced(pieces, at, next), edge)

  // If the splice uses up another way out, it's for a piece that avoids the edge, while any does.
  if flow.is_other_exit(pieces[next].first(), edge)
      and pieces.first_where(each => each.avoids == edge) is some(piece) {
    prove flow.can_follow(piece, pieces[next]), pieces[at].avoids == edge
  }
}

proof fn splice_can_go_on(flow: Flow, pieces: [Piece], at: Int, next: Int) {
  require flow.can_splice(pieces), flow.is_next_splice(pieces, at, next)
  claim flow.can_splice(spliced(pieces, at, next))

  spec after = spliced(pieces, at, next)
  prove every edge in flow.edges {
    flow.pieces_balance(after, edge.from) and flow.pieces_balance(after, edge.to)
  } by {
    splice_keeps_balance(flow, pieces, at, next, edge.from)
  }

  prove every edge in 0..flow.edges.size { flow.can_avoid(after, edge) } by {
    splice_keeps_a_way(flow, pieces, at, next, edge)
  }
}

proof fn joining_adds_no_chance(piece: Piece, next: Piece, steps: [Int], count: Int) {
  require next.edges.size > 0, next.first() != piece.avoids
  require 0 <= count <= piece.edges.size + next.edges.size

  spec size = piece.edges.size
  claim joined(piece, next).chances_in(steps, count)
    <= piece.chances_in(steps, min(count, size)) + next.chances_in(steps, max(count - size, 0))

  if count > 0 {
    joining_adds_no_chance(piece, next, steps, count - 1)
    if count > size and joined(piece, next).could_pass(steps, count - 1) {
      prove next.could_pass(steps, count - 1 - size)
    }
  }
}

// Whether it's left as a trip or closed into a round trip, a piece only passes where it had a
// chance to.
proof fn passes_were_chances(piece: Piece, steps: [Int]) {
  spec size = piece.edges.size
  claim passes_in(piece.edges, steps, size) <= piece.chances_in(steps, size)
  claim if piece.first() != piece.avoids {
    passes_in(piece.edges + piece.edges, steps, size) <= piece.chances_in(steps, size)
  }
}

// When no more can be joined, each piece is a whole trip.
proof fn is_whole_trip(flow: Flow, pieces: [Piece], at: Int) {
  require flow.can_splice(pieces), 0 <= at < pieces.size
  require every next in pieces {
    every piece in pieces { not flow.can_follow(piece, next) }
  }

  claim flow.is_trip(pieces[at].edges)

  spec piece = pieces[at]
  spec start = flow.edges[piece.first()].from
  spec end = flow.edges[piece.last()].to
  prove flow.pieces_balance(pieces, start), flow.pieces_balance(pieces, end)
  prove flow.can_avoid(pieces, piece.first())
  prove every other in pieces {
    if flow.enters(other.last(), start) { other.avoids == piece.first() }
  }

  prove flow.ending(pieces, start) <= avoiding(pieces, piece.first())
  prove flow.starting_beside(pieces, piece.first()) < flow.starting(pieces, start)
  prove flow.gap_at(start) < 0
  if piece.avoids == -1 {
    prove flow.starting(pieces, end) == 0
  } else {
    prove flow.can_avoid(pieces, piece.avoids)
    prove flow.starting_beside(pieces, piece.avoids) == 0
  }

  prove flow.gap_at(end) > 0
}

spec fn as_trips(pieces: [Piece]) -> [Trip] {
  pieces.map(piece => Trip { edges: piece.edges, weight: 1 })
}

// The traffic is made of just those pieces, and passes the stretch only where they had a chance to.
spec fn Flow.is_made_from(self, traffic: Traffic, pieces: [Piece], steps: [Int]) -> Bool {
  (every trip in traffic.trips { trip.weight == 1 and @is_trip(trip.edges) })
    and (every trip in traffic.round_trips { trip.weight == 1 and @is_round_trip(trip.edges) })
    and (every edge in 0..@edges.size {
      load_on(traffic.trips, edge) + load_on(traffic.round_trips, edge) == uses(pieces, edge)
    })
    and passes_along(traffic, steps) <= chances(pieces, steps)
}

proof fn all_are_trips(flow: Flow, pieces: [Piece], steps: [Int]) {
  require flow.can_splice(pieces)
  require every next in pieces {
    every piece in pieces { not flow.can_follow(piece, next) }
  }

  claim flow.is_made_from(Traffic { trips: as_trips(pieces), round_trips: [] }, pieces, steps)

  prove every at in 0..pieces.size { flow.is_trip(pieces[at].edges) } by {
    is_whole_trip(flow, pieces, at)
  }

  prove every piece in pieces {
    passes_in(piece.edges, steps, piece.edges.size) <= piece.chances_in(steps, piece.edges.size)
  }
}

proof fn undo_joining(
  flow: Flow,
  traffic: Traffic,
  pieces: [Piece],
  at: Int,
  next: Int,
  steps: [Int],
) {
  require flow.is_next_splice(pieces, at, next), at != next
  require flow.is_made_from(traffic, spliced(pieces, at, next), steps)
  claim flow.is_made_from(traffic, pieces, steps)

  joining_adds_no_chance(
    pieces[at],
    pieces[next],
    steps,
    pieces[at].edges.size + pieces[next].edges.size,
  )
}

spec fn with_round_trip(traffic: Traffic, piece: Piece) -> Traffic {
  Traffic { ..traffic, round_trips: traffic.round_trips + [Trip { edges: piece.edges, weight: 1 }] }
}

proof fn undo_closing(flow: Flow, traffic: Traffic, pieces: [Piece], at: Int, steps: [Int]) {
  require flow.is_next_splice(pieces, at, at), flow.is_piece(pieces[at])
  require flow.is_made_from(traffic, spliced(pieces, at, at), steps)
  claim flow.is_made_from(with_round_trip(traffic, pieces[at]), pieces, steps)

  spec piece = pieces[at]
  passes_were_chances(piece, steps)
  prove chances(spliced(pieces, at, at), steps) + piece.chances_in(steps, piece.edges.size)
    == chances(pieces, steps)
  prove every edge in 0..flow.edges.size {
    uses(spliced(pieces, at, at), edge) + piece.edges.count(step => step == edge)
      == uses(pieces, edge)
  }
}

spec fn Flow.traffic_from(self, pieces: [Piece], steps: [Int]) -> Traffic {
  require @can_splice(pieces)
  decreases pieces.size
  claim @is_made_from(result, pieces, steps)

  next = pieces.find_where(later => pieces.any(piece => @can_follow(piece, later))) else {
    proof all_are_trips(self, pieces, steps)
    return Traffic { trips: as_trips(pieces), round_trips: [] }
  }

  at = pieces.find_where(piece => piece.avoids != -1 and @can_follow(piece, pieces[next]))
    else pieces.find_where(piece => @can_follow(piece, pieces[next]))
    else 0
  prove @is_next_splice(pieces, at, next)
  proof splice_can_go_on(self, pieces, at, next)
  rest = @traffic_from(spliced(pieces, at, next), steps)
  if at == next {
    proof undo_closing(self, rest, pieces, at, steps)
    return with_round_trip(rest, pieces[at])
  }

  proof undo_joining(self, rest, pieces, at, next, steps)
  rest
}
