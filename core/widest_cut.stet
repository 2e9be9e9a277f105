// Why the search finds the widest path.
//
// An arc is only opened if it would complete no way, so there's always a *cut*: a set of nodes that
// has the start and not the finish, and that no open arc leaves. Every path has to leave it, by an
// arc that's still waiting. So none is wider than the arc whose turn it is, and a way through that
// arc, along open ones, is just that wide.

part of widest

spec fn room(arc: Int, books: Ledger) -> Int {
  if 0 <= arc < books.left.size { return books.left[arc] }
  surplus = books.surplus.get(arc - books.left.size) else return 0
  min(max(surplus, -surplus), Int.max_value())
}

spec fn are_arcs_of(arcs: [Arc], books: Ledger) -> Bool {
  links = books.flow.network.links
  start = books.surplus.size
  arcs.size == links.size + start and every arc, ends in arcs {
    if arc < links.size {
      ends.from == links[arc].from and ends.to == links[arc].to
    } else {
      (ends.from == start and ends.to == arc - links.size and books.surplus[arc - links.size] >= 0)
        or (ends.from == arc - links.size
          and ends.to == start + 1
          and books.surplus[arc - links.size] <= 0)
    }
  }
}

// Both searches have the ledger's arcs, and the same ones are open.
spec fn WidestSearch.mirrors(self, books: Ledger) -> Bool {
  start = books.surplus.size
  @onward.is_sound()
    and @back.is_sound()
    and @onward.ranks.size == start + 2
    and @back.ranks.size == start + 2
    and @onward.goal == start + 1
    and @back.goal == start
    and @back.is_open == @onward.is_open
    and are_arcs_of(@onward.arcs, books)
    and @back.arcs.size == @onward.arcs.size
    and (every arc, ends in @onward.arcs {
      @back.arcs[arc].from == ends.to and @back.arcs[arc].to == ends.from
    })
    and (every arc in 0..@onward.arcs.size {
      room(arc, books) <= 0 or (@onward.descends(arc) and @back.descends(arc))
    })
    and @ranks.size == start
    and is_ranked(books.flow.network.links, books.left, @ranks)
}

spec fn WidestSearch.is_open(self, arc: Int) -> Bool { @onward.is_open.get(arc) else false }

spec fn WidestSearch.is_inside(self, node: Int) -> Bool { @cut.get(node) else false }

spec fn WidestSearch.has_cut(self) -> Bool {
  @is_inside(@back.goal) and not @is_inside(@onward.goal) and every arc, ends in @onward.arcs {
    if @is_open(arc) and @is_inside(ends.from) { @is_inside(ends.to) }
  }
}

// Every arc that has room is either open and wide enough, or waits just once with its true room.
// The arcs in `aside` may be neither for now.
spec fn WidestSearch.keeps_track(self, books: Ledger, aside: [Size]) -> Bool {
  @mirrors(books)
    and @has_cut()
    and @width > 0
    and is_heap(@closed.items(), is_better)
    and @closed.items().all_distinct(candidate => candidate.arc)
    and (every candidate in @closed.items() {
      candidate.arc < @onward.arcs.size
        and candidate.room == room(candidate.arc, books)
        and 0 < candidate.room <= @width
        and not @is_open(candidate.arc)
        and not aside.has(candidate.arc)
    })
    and aside.all_distinct(arc => arc)
    and (every arc in aside {
      arc < @onward.arcs.size and (@is_open(arc) or room(arc, books) <= @width)
    })
    and every arc in 0..@onward.arcs.size {
      aside.has(arc)
        or if @is_open(arc) {
          room(arc, books) >= @width
        } else {
          room(arc, books) <= 0 or any candidate in @closed.items() { candidate.arc == arc }
        }
    }
}

// What the search has learned so far is true of what's left in the ledger.
pub spec fn WidestSearch.agrees_with(self, books: Ledger) -> Bool { @keeps_track(books, @proposed) }

spec fn WidestSearch.is_turn_of(self, arc: Size, books: Ledger) -> Bool {
  @keeps_track(books, [arc]) and room(arc, books) == @width
}

spec fn WidestSearch.has_waiting(self, width: Int) -> Bool {
  any candidate in @closed.items() { candidate.room >= width }
}

spec fn WidestSearch.is_cut_off(self, arc: Int) -> Bool {
  ends = @onward.arcs.get(arc) else return false
  @back.is_stuck(ends.from) or @onward.is_stuck(ends.to)
}

// A cut that the arc doesn't leave. Either the nodes that the start can't reach are taken out, or
// those that can't reach the finish are put in.
spec fn WidestSearch.cut_with(self, arc: Int) -> [Bool] {
  is_unreached = @back.is_stuck(@onward.arcs.get(arc)?.from else 0)
  range_list(0, @onward.ranks.size).map(node => {
    if is_unreached {
      @is_inside(node) and not @back.is_stuck(node)
    } else {
      @is_inside(node) or @onward.is_stuck(node)
    }
  })
}

spec fn WidestSearch.is_way_through(self, arc: Size, way: [Size]) -> Bool {
  arcs = @onward.arcs
  way.has(arc)
    and (every each in way { each < arcs.size and (each == arc or @is_open(each)) })
    and (every at in 1..way.size { arcs[way[at - 1]].to == arcs[way[at]].from })
    and arcs[way[0]].from == @back.goal
    and arcs[way[way.size - 1]].to == @onward.goal
}

// The path's edges and its two ends are among the proposed arcs.
pub spec fn WidestSearch.has_proposed(self, steps: [Int], books: Ledger) -> Bool {
  covers(@proposed, steps, books)
}

spec fn covers(way: [Size], steps: [Int], books: Ledger) -> Bool {
  links = books.flow.network.links
  steps.size > 0
    and (every step in steps { 0 <= step < links.size and way.has(step) })
    and way.has(links.size + links[steps[0]].from)
    and way.has(links.size + links[steps[steps.size - 1]].to)
}

proof fn is_a_path(search: WidestSearch, books: Ledger, arc: Size, way: [Size]) {
  require search.is_turn_of(arc, books), search.is_way_through(arc, way)

  spec links = books.flow.network.links
  claim way.size >= 3

  spec steps = way[1..way.size - 1].map(step => Int(step))
  claim books.can_carry(steps, search.width), never_returns(links, steps), covers(way, steps, books)
  claim search.keeps_track(books, way)

  prove way.size >= 3
  prove every each in way { room(each, books) >= search.width }
  prove every at in 1..way.size - 1 { way[at] < links.size }
  prove way[0] == links.size + links[way[1]].from
  prove way[way.size - 1] == links.size + links[way[way.size - 2]].to
  prove books.can_carry(steps, search.width)
  only_descends(links, books.left, search.ranks, steps)
  prove every at in 1..way.size - 1 { way[at] == steps[at - 1] }
  prove way.all_distinct(each => each)
}

// Peeling the proposed path changes the room on no other arc.
pub proof fn outlasts_a_path(search: WidestSearch, before: Ledger, after: Ledger, steps: [Int]) {
  require search.agrees_with(before), search.has_proposed(steps, before)
  require after.follows(before), after.differs_only_along(steps, before)
  claim search.agrees_with(after)

  prove every arc in 0..search.onward.arcs.size {
    room(arc, after) <= room(arc, before)
      and (search.proposed.has(arc) or room(arc, after) == room(arc, before))
  }

  prove search.mirrors(after)
}

// If none of a path's arcs were waiting, the finish would be inside the cut. They're its source's
// arc, its edges and its sink's arc.
proof fn crosses_the_cut(search: WidestSearch, books: Ledger, steps: [Int], weight: Int) {
  require search.keeps_track(books, []), books.can_carry(steps, weight)
  claim search.has_waiting(weight)

  stays_inside(search, books, steps, weight, steps.size - 1)
}

proof fn stays_inside(search: WidestSearch, books: Ledger, steps: [Int], weight: Int, at: Int) {
  require search.keeps_track(books, []), books.can_carry(steps, weight), 0 <= at < steps.size
  decreases at

  spec links = books.flow.network.links
  claim search.has_waiting(weight) or search.is_inside(links[steps[at]].to)

  if at > 0 { stays_inside(search, books, steps, weight, at - 1) }

  is_open_or_waiting(search, books, steps[at], weight)
}

proof fn is_open_or_waiting(search: WidestSearch, books: Ledger, arc: Int, weight: Int) {
  require search.keeps_track(books, []), 0 <= arc < search.onward.arcs.size
  require 0 < weight <= room(arc, books)

  spec ends = search.onward.arcs[arc]
  claim search.has_waiting(weight) or not search.is_inside(ends.from) or search.is_inside(ends.to)
}
