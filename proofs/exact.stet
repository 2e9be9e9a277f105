// Why `must_travel` is exact: here is an explanation that sends no more than it says.
//
// Number the units on the stretch's first edge from 0. Each follows the stretch for as long as the
// excess so far is above its number, and then avoids the next edge. Those pieces are the *fronts*.
// Every other unit of the flow is a piece of one edge, and splicing.stet joins them all up.

part of unravel

// How many of the stretch's edges a unit travels.
spec fn Flow.reach(self, totals: [Int], steps: [Int], unit: Int) -> Int {
  require @could_carry(totals), @is_walk(steps), unit < totals[steps[0]]
  claim 1 <= result <= steps.size
  claim every count in 1..=steps.size {
    (@excess_in(totals, steps[..count]) > unit) == (count <= result)
  }

  if @excess_in(totals, steps) > unit {
    prove every count in 1..=steps.size { @excess_in(totals, steps[..count]) > unit } by {
      excess_in_part(self, totals, steps, 0, count)
    }

    return steps.size
  }

  @reach(totals, steps[..steps.size - 1], unit)
}

spec fn Flow.is_front(self, totals: [Int], piece: Piece, steps: [Int]) -> Bool {
  piece.edges.size <= steps.size
    and piece.edges == steps[..piece.edges.size]
    and @has_excess_in(totals, piece.edges)
    and piece.avoids == (steps.get(piece.edges.size) else -1)
}

spec fn Flow.front(self, totals: [Int], steps: [Int], unit: Int) -> Piece {
  require @could_carry(totals), @is_stretch(steps), 0 <= unit < totals[steps[0]]
  claim @is_front(totals, result, steps), @is_piece(result)
  claim result.edges.count(step => step == steps[0]) == 1
  claim every edge in 0..@edges.size {
    result.edges.count(step => step == edge) <= Int(unit < totals[edge])
  }

  claim every at in 1..steps.size {
    result.avoids != steps[at]
      or @excess_in(totals, steps[..=at]) <= unit < @excess_in(totals, steps[..at])
  }

  claim result.chances_in(steps, result.edges.size) <= Int(unit < @excess_in(totals, steps))

  reach = @reach(totals, steps, unit)
  piece = Piece { edges: steps[..reach], avoids: steps.get(reach) else -1 }
  prove @excess_in(totals, piece.edges) > unit
  prove every at, step in piece.edges { totals[step] > unit } by {
    excess_in_part(self, totals, piece.edges, at, at + 1)
  }

  prove every edge in 0..@edges.size {
    piece.edges.count(step => step == edge) == Int(piece.edges.has(edge))
  } by {
    counts_once(piece.edges, edge)
  }

  prove every at in 0..reach {
    if piece.could_pass(steps, at) { at == 0 and reach == steps.size }
  } by {
    prove piece.edges[at + 0] == steps[0]
  }

  proof one_chance_at_most(piece, steps, reach, unit < @excess_in(totals, steps))
  piece
}

proof fn counts_once(steps: [Int], edge: Int) {
  require steps.all_distinct(step => step)
  claim steps.count(step => step == edge) == Int(steps.has(edge))

  if steps.size > 0 { counts_once(steps[..steps.size - 1], edge) }
}

proof fn one_chance_at_most(piece: Piece, steps: [Int], count: Int, is_whole: Bool) {
  require count >= 1,
    every at in 0..count { not piece.could_pass(steps, at) or (at == 0 and is_whole) }
  claim piece.chances_in(steps, count) <= Int(is_whole)

  if count > 1 { one_chance_at_most(piece, steps, count - 1, is_whole) }
}

// The fronts of the first `count` units.
spec fn Flow.fronts(self, totals: [Int], steps: [Int], count: Int) -> [Piece] {
  require @could_carry(totals), @is_stretch(steps), 0 <= count <= totals[steps[0]]
  claim every piece in result { @is_front(totals, piece, steps) and @is_piece(piece) }
  claim uses(result, steps[0]) == count
  claim every edge in 0..@edges.size { uses(result, edge) <= min(count, totals[edge]) }
  claim every at in 1..steps.size {
    avoiding(result, steps[at])
      <= max(min(@excess_in(totals, steps[..at]), count) - @excess_in(totals, steps[..=at]), 0)
  }

  claim chances(result, steps) <= min(count, max(@excess_in(totals, steps), 0))

  if count == 0 {
    []
  } else {
    @fronts(totals, steps, count - 1) + [@front(totals, steps, count - 1)]
  }
}

spec fn is_single(piece: Piece) -> Bool { piece.edges.size == 1 and piece.avoids == -1 }

// Adds single edges until the pieces make up every total. The edges before `edge` are done.
spec fn Flow.filled_up(self, totals: [Int], pieces: [Piece], steps: [Int], edge: Int) -> [Piece] {
  require @could_carry(totals), @is_stretch(steps), 0 <= edge <= @edges.size
  require every piece in pieces {
    @is_piece(piece) and (is_single(piece) or @is_front(totals, piece, steps))
  }

  require every index, total in totals {
    uses(pieces, index) <= total
      and (uses(pieces, index) == total or (index >= edge and index != steps[0]))
  }

  decreases (
    @edges.size - edge,
    if edge < @edges.size { totals[edge] - uses(pieces, edge) } else { 0 },
  )
  claim every piece in result {
    @is_piece(piece) and (is_single(piece) or @is_front(totals, piece, steps))
  }

  claim every index, total in totals { uses(result, index) == total }
  claim every index in 0..@edges.size { avoiding(result, index) == avoiding(pieces, index) }
  claim chances(result, steps) == chances(pieces, steps)

  if edge == @edges.size { return pieces }
  if uses(pieces, edge) == totals[edge] { return @filled_up(totals, pieces, steps, edge + 1) }

  single = Piece { edges: [edge], avoids: -1 }
  prove single.edges[0 + 0] != steps[0],
    not single.could_pass(steps, 0),
    single.chances_in(steps, 1) == 0
  prove every index in 0..@edges.size {
    uses(pieces + [single], index) == uses(pieces, index) + Int(index == edge)
  }

  @filled_up(totals, pieces + [single], steps, edge)
}

// Pieces that make up the totals pass a node as often as the totals say.
proof fn pieces_add_up(flow: Flow, totals: [Int], pieces: [Piece], node: Text) {
  require flow.could_carry(totals), every piece in pieces { flow.is_piece(piece) }
  require every index, total in totals { uses(pieces, index) == total }
  claim pieces.sum(piece => flow.exits_in(piece.edges, node)) == outflow(flow.edges, node)
  claim flow.pieces_balance(pieces, node)

  visits_add_up(flow, totals, as_trips(pieces), node)
  prove pieces.sum(piece => flow.entries_in(piece.edges, node)) == inflow(flow.edges, node)
  prove every piece in pieces {
    flow.exits_in(piece.edges, node) + Int(flow.enters(piece.last(), node))
      == flow.entries_in(piece.edges, node) + Int(flow.leaves(piece.first(), node))
  } by {
    walk_balances(flow, piece.edges, node)
  }
}

// Wherever a front is at the node where another has ended, it has come just as far.
proof fn fronts_agree(flow: Flow, totals: [Int], steps: [Int], piece: Piece, other: Piece) {
  require flow.could_carry(totals),
    flow.is_front(totals, piece, steps),
    flow.is_front(totals, other, steps)
  claim every at, step in other.edges {
    flow.edges[step].to != flow.edges[piece.last()].to or at == piece.edges.size - 1
  }

  meets_no_node_twice(flow, totals, piece.edges)
  meets_no_node_twice(flow, totals, other.edges)
}

proof fn only_starts_beside(flow: Flow, route: [Int], edge: Int) {
  require route.size > 0, 0 <= edge < flow.edges.size
  require every at in 1..route.size { not flow.is_other_exit(route[at], edge) }
  claim flow.exits_in(route, flow.edges[edge].from)
    == route.count(step => step == edge) + Int(flow.is_other_exit(route[0], edge))

  if route.size > 1 { only_starts_beside(flow, route[..route.size - 1], edge) }
}

// No front uses up another way out of a node where some front avoids an edge.
proof fn other_ways_are_free(
  flow: Flow,
  totals: [Int],
  pieces: [Piece],
  steps: [Int],
  front: Piece,
) {
  require flow.could_carry(totals),
    flow.is_front(totals, front, steps),
    flow.is_piece(front),
    front.avoids != -1
  require every piece in pieces {
    flow.is_piece(piece) and (is_single(piece) or flow.is_front(totals, piece, steps))
  }

  require every index, total in totals { uses(pieces, index) == total }

  spec edge = front.avoids
  spec node = flow.edges[edge].from
  claim flow.starting_beside(pieces, edge) == outflow(flow.edges, node) - totals[edge]

  pieces_add_up(flow, totals, pieces, node)
  prove every piece in pieces {
    flow.exits_in(piece.edges, node)
      == piece.edges.count(step => step == edge) + Int(flow.is_other_exit(piece.first(), edge))
  } by {
    if not is_single(piece) { fronts_agree(flow, totals, steps, front, piece) }
    only_starts_beside(flow, piece.edges, edge)
  }
}

spec fn Flow.sparing_pieces(self, totals: [Int], steps: [Int]) -> [Piece] {
  require @could_carry(totals), @is_stretch(steps)
  claim @can_splice(result), chances(result, steps) <= max(@excess_in(totals, steps), 0)
  claim every index, total in totals { uses(result, index) == total }

  fronts = @fronts(totals, steps, totals[steps[0]])
  pieces = @filled_up(totals, fronts, steps, 0)
  prove every edge in @edges {
    @pieces_balance(pieces, edge.from) and @pieces_balance(pieces, edge.to)
  } by {
    pieces_add_up(self, totals, pieces, edge.from)
    pieces_add_up(self, totals, pieces, edge.to)
  }

  prove every edge in 0..@edges.size { @can_avoid(pieces, edge) } by {
    if pieces.first_where(piece => piece.avoids == edge) is some(front) {
      spec at = front.edges.size
      other_ways_are_free(self, totals, pieces, steps, front)
      total_is_within_throughput(self, totals, edge)
      prove steps[at] == edge, steps[..=at][..at] == steps[..at]
      prove avoiding(fronts, steps[at])
        <= max(@excess_in(totals, steps[..at]) - @excess_in(totals, steps[..=at]), 0)
    } else {
      prove avoiding(pieces, edge) == 0
    }
  }

  prove every piece in pieces {
    every other in pieces { not @is_other_exit(other.avoids, piece.avoids) }
  } by {
    if piece.avoids != -1 and other.avoids != -1 { fronts_agree(self, totals, steps, piece, other) }
  }

  pieces
}

// Nothing passes a stretch if one of its edges carries nothing.
proof fn empty_edge_is_not_passed(trips: [Trip], steps: [Int], at: Int) {
  require 0 <= at < steps.size, every trip in trips { trip.weight > 0 }
  claim load_on(trips, steps[at]) >= 0
  claim if load_on(trips, steps[at]) == 0 {
    trips.sum(trip => trip.weight * passes_in(trip.edges, steps, trip.edges.size)) == 0
      and trips.sum(
        trip => trip.weight * passes_in(trip.edges + trip.edges, steps, trip.edges.size)
      ) == 0
  }

  if trips.last() is some(trip) {
    empty_edge_is_not_passed(trips[..trips.size - 1], steps, at)
    if trip.edges.count(step => step == steps[at]) == 0 {
      prove every start in 0..trip.edges.size {
        not has_at(trip.edges, steps, start) and not has_at(trip.edges + trip.edges, steps, start)
      }

      prove passes_in(trip.edges, steps, trip.edges.size) == 0,
        passes_in(trip.edges + trip.edges, steps, trip.edges.size) == 0
    }
  }
}

spec fn Flow.sparing_traffic(self, totals: [Int], steps: [Int]) -> Traffic {
  require @could_carry(totals), @is_walk(steps)
  require @is_stretch(steps) or any step in steps { totals[step] == 0 }
  claim @adds_up_to(totals, result), is_in_units(result)
  claim passes_along(result, steps) <= max(@excess_in(totals, steps), 0)

  at = steps.find_where(step => totals[step] == 0)
    else return @traffic_from(@sparing_pieces(totals, steps), steps)

  // Any explanation will do.
  traffic = @traffic_from(@sparing_pieces(totals, [steps[at]]), [steps[at]])
  proof empty_edge_is_not_passed(traffic.trips, steps, at)
  proof empty_edge_is_not_passed(traffic.round_trips, steps, at)
  traffic
}

internal proof fn excess_is_all_that_passes(flow: Flow, steps: [Int]) {
  require flow.is_stretch(steps) or (flow.is_walk(steps) and not flow.carries_flow(steps))
  claim any traffic: Traffic {
    flow.is_made_up_of(traffic) and passes_along(traffic, steps) == max(flow.excess(steps), 0)
  }

  own_excess(flow, steps)
  excess_is_passed(flow, flow.sparing_traffic(flow.own_totals(), steps), steps)
}
