// Why the search finds the widest path.
//
// Every move that could carry something is in its node's heap, with a bound that's at least what
// the bounds further on allow. So no path is wider than the root's top bound. Once the root is
// settled, the top choices make a path that's just that wide.

part of widest

spec fn is_move(move: Move, node: Int, books: Ledger) -> Bool {
  root = books.surplus.size
  match move {
    :start_at(source) => node == root and source < root
    :follow(edge) => edge < books.left.size and books.flow.network.links[edge].from == node
    :stop => 0 <= node < root
  }
}

// What `room_for` works out, or 0 if that isn't a move from that node.
spec fn room(move: Move, node: Int, books: Ledger) -> Int {
  if not is_move(move, node, books) { return 0 }
  match move {
    :start_at(source) => books.surplus[source]
    :follow(edge) => books.left[edge]
    :stop => -books.surplus[node]
  }
}

spec fn offers(heap: Heap<Choice>, move: Move, bound: Int) -> Bool {
  bound <= 0 or any choice in heap.items() { choice.move == move and choice.bound >= bound }
}

spec fn all_bounds(heap: Heap<Choice>) -> Int { heap.items().sum(choice => choice.bound) }

spec fn top_bound(heap: Heap<Choice>) -> Int {
  if heap.items().is_empty() { 0 } else { heap.items()[0].bound }
}

spec fn is_sound(heap: Heap<Choice>, node: Int, books: Ledger) -> Bool {
  is_heap(heap.items(), is_better) and every choice in heap.items() {
    choice.bound > 0 and is_move(choice.move, node, books) and room(choice.move, node, books) >= 0
  }
}

spec fn has_every_move(heap: Heap<Choice>, node: Int, books: Ledger) -> Bool {
  is_sound(heap, node, books) and every move: Move {
    room(move, node, books) <= 0 or offers(heap, move, Int.max_value())
  }
}

// The top choice now has that bound, or is gone if it's 0. The others are as they were.
spec fn is_lowered(before: Heap<Choice>, after: Heap<Choice>, bound: Int) -> Bool {
  top = before.items().first() else return false
  is_heap(after.items(), is_better)
    and top_bound(after) <= top.bound
    and offers(after, top.move, bound)
    and (every choice in before.items() { choice == top or after.items().has(choice) })
    and every choice in after.items() {
      choice.bound > 0 and (choice.move == top.move or before.items().has(choice))
    }
}

spec fn WidestSearch.width(self, node: Int) -> Int {
  if 0 <= node < @choices.size { top_bound(@choices[node]) } else { 0 }
}

// The most that a move could carry, going by the bounds of the node that it leads to.
spec fn WidestSearch.worth(self, move: Move, node: Int, books: Ledger) -> Int {
  if not is_move(move, node, books) { return 0 }
  min(
    room(move, node, books),
    if destination(move, books) is some(to) { @width(to) } else { Int.max_value() },
  )
}

// The root is above every node.
spec fn WidestSearch.rank(self, node: Int) -> Int { @ranks.get(node) else @ranks.size }

// What the search has learned so far is true of what's left in the ledger.
pub spec fn WidestSearch.agrees_with(self, books: Ledger) -> Bool {
  @choices.size == books.surplus.size + 1
    and @settled_in.size == @choices.size
    and @ranks.size == books.surplus.size
    and is_ranked(books.flow.network.links, books.left, @ranks)
    and (every round in @settled_in { round <= @round })
    and (every node, heap in @choices { is_sound(heap, node, books) })
    and every node, heap in @choices {
      every move: Move { offers(heap, move, @worth(move, node, books)) }
    }
}

// The top choice of a settled node is worth all its bound, and leads to another settled node.
spec fn WidestSearch.keeps_settled(self, books: Ledger) -> Bool {
  @settled_in.size == @choices.size and every node, heap in @choices {
    if @settled_in[node] == @round and heap.items().first() is some(top) {
      is_move(top.move, node, books)
        and top.bound <= @worth(top.move, node, books)
        and if destination(top.move, books) is some(to) { @settled_in.get(to) == @round }
    }
  }
}

// The steps so far can bring that much from a source to the node.
spec fn leads_to(node: Int, steps: [Int], width: Int, books: Ledger) -> Bool {
  links = books.flow.network.links
  if steps.is_empty() { return (books.surplus.get(node) else 0) >= width }

  is_open_walk(links, books.left, steps)
    and (every step in steps { books.left[step] >= width })
    and books.surplus[links[steps[0]].from] >= width
    and links[steps[steps.size - 1]].to == node
}

proof fn still_agrees(
  before: WidestSearch,
  after: WidestSearch,
  books: Ledger,
  node: Int,
  bound: Int,
) {
  require before.agrees_with(books), before.keeps_settled(books)
  require 0 <= node < before.choices.size, before.settled_in[node] != before.round
  require after.round == before.round,
    after.ranks == before.ranks,
    after.settled_in == before.settled_in
  require after.choices.size == before.choices.size
  require every each, heap in after.choices {
    each == node or identical(heap, before.choices[each])
  }

  require is_lowered(before.choices[node], after.choices[node], bound)
  require bound == before.worth(before.choices[node].items()[0].move, node, books)
  claim after.agrees_with(books), after.keeps_settled(books)

  // No width grows, so no move is worth more than it was.
  prove every each in 0..after.choices.size { after.width(each) <= before.width(each) }
  prove every each, heap in after.choices {
    every move: Move { offers(heap, move, after.worth(move, each, books)) }
  } by {
    prove offers(before.choices[each], move, before.worth(move, each, books))
  }
}

// Peeling a path leaves every bound true.
pub proof fn outlasts_a_path(search: WidestSearch, before: Ledger, after: Ledger) {
  require search.agrees_with(before), after.follows(before)
  claim search.agrees_with(after)

  prove every node, heap in search.choices {
    every move: Move { offers(heap, move, search.worth(move, node, after)) }
  } by {
    prove offers(heap, move, search.worth(move, node, before))
  }
}

proof fn is_within_width(search: WidestSearch, books: Ledger, steps: [Int], weight: Int) {
  require search.agrees_with(books), books.can_carry(steps, weight)
  claim weight <= search.width(books.surplus.size)

  rest_is_within_width(search, books, steps, weight, 0)
  top_is_best(search, books, :start_at(books.flow.network.links[steps[0]].from), books.surplus.size)
}

proof fn rest_is_within_width(
  search: WidestSearch,
  books: Ledger,
  steps: [Int],
  weight: Int,
  at: Int,
) {
  require search.agrees_with(books), books.can_carry(steps, weight), 0 <= at < steps.size
  decreases steps.size - at

  spec link = books.flow.network.links[steps[at]]
  claim weight <= search.width(link.from)

  if at + 1 < steps.size {
    rest_is_within_width(search, books, steps, weight, at + 1)
  } else {
    top_is_best(search, books, :stop, link.to)
  }

  top_is_best(search, books, :follow(steps[at]), link.from)
}

proof fn top_is_best(search: WidestSearch, books: Ledger, move: Move, node: Int) {
  require search.agrees_with(books), 0 <= node < search.choices.size
  claim search.worth(move, node, books) <= search.width(node)
}
