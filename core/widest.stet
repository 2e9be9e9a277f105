// Finds the widest path again and again, in a flow that has no loops.
//
// A node's *width* is the most that one path could still carry from it to a sink. Peeling a path
// never makes a width greater, so one that was worked out earlier is still an upper bound. Each
// node keeps its choices in a heap by those bounds, and a search only brings a choice up to date
// when it's on top. At worst that's every edge, but usually it's a small part of the network.

part widest_bounds

import ../unravel { Route }
import ./ledger { Ledger }
import ./walks { is_open_walk, is_ranked, never_returns, only_descends }

// One way to go on from a node.
type Move =
  | start_at(Size)  // Only the root has these, one for each source.
  | follow(Size)
  | stop

type Choice { bound: Int, move: Move }

pub type WidestSearch {
  // There's a heap for each node, and then one for the root, where every search begins.
  choices: List<Heap<Choice>>,
  // A node's top choice is exact in the round in which it was settled.
  settled_in: List<Int>,
  pub readonly round: Int = 0,
  // An order of the nodes that shows that there's no loop.
  pub readonly ranks: ProofOnly<List<Int>>,
}

pub fn WidestSearch.new(books: Ledger, ranks: ProofOnly<List<Int>>) -> WidestSearch {
  proved require ranks.size == books.surplus.size,
    is_ranked(books.flow.network.links, books.left, ranks)
  claim never panics
  claim result.agrees_with(books), result.round == 0

  network = books.flow.network
  var choices = List<Heap<Choice>>(), starts = List<Move>()
  for node, exits in network.exits {
    invariant choices.size == node
    invariant every each, heap in choices { has_every_move(heap, each, books) }
    invariant every move in starts {
      move is :start_at(source) and source < node and books.surplus[source] > 0
    }

    invariant every source in 0..node {
      books.surplus[source] <= 0 or starts.has(:start_at(source))
    }

    var moves = exits.map(edge => Move.follow(edge))
    if books.surplus[node] < 0 { moves.push(:stop) }
    if books.surplus[node] > 0 { starts.push(:start_at(node)) }
    choices.push(unexplored(moves))
  }

  choices.push(unexplored(starts))
  WidestSearch { choices, settled_in: List.filled(choices.size, 0), ranks }
}

// No path is wider than an Int, since it has an edge.
fn unexplored(moves: [Move]) -> Heap<Choice> {
  claim is_heap(result.items(), is_better)
  claim every choice in result.items() {
    choice.bound == Int.max_value() and moves.has(choice.move)
  }

  claim every move in moves { offers(result, move, Int.max_value()) }

  Heap.of(moves.map(move => Choice { bound: Int.max_value(), move }), is_better)
}

// Returns the widest path that's left in the ledger, or none if no source has more to send.
pub fn WidestSearch.next(edit self, books: Ledger) -> List<Int>? {
  proved require @agrees_with(books), @round < Int.max_value()
  claim never panics
  claim terminates
  claim @agrees_with(books), @round == old @round + 1, @ranks == old @ranks
  claim if result is some(steps) {
    books.can_carry(steps, 1) and never_returns(books.flow.network.links, steps)
  }

  claim every other: Route {
    if books.can_carry(other.edges, other.weight) {
      result is some(steps) and books.can_carry(steps, other.weight)
    }
  }

  root = @choices.size - 1
  @round += 1
  @settle(root, books)
  prove every other: Route {
    if books.can_carry(other.edges, other.weight) { other.weight <= @width(root) }
  } by {
    is_within_width(self, books, other.edges, other.weight)
  }

  @follow_tops(books)
}

// The path that the top choices make, once the root is settled.
fn WidestSearch.follow_tops(self, books: Ledger) -> List<Int>? {
  spec links = books.flow.network.links
  spec width = @width(books.surplus.size)

  proved require @agrees_with(books),
    @keeps_settled(books),
    @settled_in[books.surplus.size] == @round
  claim never panics
  claim terminates
  claim if result is some(steps) {
    books.can_carry(steps, width) and never_returns(links, steps)
  } else {
    width == 0
  }

  root = @choices.size - 1
  var steps = List<Int>(), node = root
  loop {
    invariant 0 <= node <= root, @settled_in[node] == @round, @width(node) >= width
    invariant if node == root {
      steps.is_empty()
    } else {
      width > 0 and leads_to(node, steps, width, books)
    }

    decreases @rank(node)

    proof if not steps.is_empty() { only_descends(links, books.left, @ranks, steps) }
    move = (try @choices[node].peek()).move
    if move is :follow(edge) { steps.push(edge) }
    node = destination(move, books) else return steps
  }
}

// Makes the node's top choice exact, and so those of the nodes that it leads through. The stack is
// a list, since a path may be longer than recursion allows.
fn WidestSearch.settle(edit self, first: Size, books: Ledger) {
  proved require @agrees_with(books),
    first < @choices.size,
    every round in @settled_in { round < @round }
  claim never panics
  claim terminates
  claim @agrees_with(books), @keeps_settled(books), @round == old @round, @ranks == old @ranks
  claim @settled_in[first] == @round

  var waiting: List<Size> = [first]
  while waiting.last() is some(node) {
    invariant @round == old @round, @ranks == old @ranks, @agrees_with(books), @keeps_settled(books)
    invariant every each in waiting { each < @choices.size and @settled_in[each] != @round }
    invariant every at in 0..waiting.size {
      every earlier in 0..at { @rank(waiting[at]) < @rank(waiting[earlier]) }
    }

    invariant if waiting.is_empty() { @settled_in[first] == @round } else { waiting[0] == first }
    decreases (
      @settled_in.count(round => round != @round),
      @choices.sum(heap => all_bounds(heap)),
      @rank(waiting.last() else 0),
    )

    if @choices[node].peek() is some(top) {
      move = top.move
      next = destination(move, books)
      onward = if next is some(to) { @bound_of(to) } else { Int.max_value() }
      bound = Int(min(room_for(move, node, books), i128(onward)))
      if bound < top.bound {
        spec before = self
        lower_top(edit @choices[node], Choice { bound, move })
        proof still_agrees(before, self, books, node, bound)
        continue
      }

      if next is some(to) and @settled_in[to] != @round {
        waiting.push(to)
        continue
      }
    }

    @settled_in[node] = @round
    waiting.pop()
  }
}

// Gives the top choice a lower bound, and drops it if that's 0.
fn lower_top(edit heap: Heap<Choice>, lowered: Choice) {
  proved require is_heap(heap.items(), is_better),
    heap.size > 0,
    every choice in heap.items() { choice.bound > 0 }
  proved require lowered.move == heap.items()[0].move, 0 <= lowered.bound < heap.items()[0].bound
  claim never panics
  claim is_lowered(old heap, heap, lowered.bound), all_bounds(heap) < all_bounds(old heap)

  if lowered.bound == 0 { heap.pop(is_better) } else { heap.replace_first(lowered, is_better) }
}

fn WidestSearch.bound_of(self, node: Size) -> Int { @choices[node].peek()?.bound else 0 }

fn destination(move: Move, books: Ledger) -> Size? {
  match move {
    :start_at(source) => source
    :follow(edge) => books.flow.network.links[edge].to
    :stop => none
  }
}

// How much more can make this move from this node.
fn room_for(move: Move, node: Size, books: Ledger) -> i128 {
  match move {
    :start_at(source) => books.surplus[source]
    :follow(edge) => books.left[edge]
    :stop => -books.surplus[node]
  }
}

// Ties are broken by a fixed order, so that the answer doesn't depend on how the heap works.
fn is_better(a: Choice, b: Choice) -> Bool {
  a.bound > b.bound or (a.bound == b.bound and tie_order(a.move) < tie_order(b.move))
}

fn tie_order(move: Move) -> Int {
  match move {
    :stop => -1
    :start_at(number) | :follow(number) => number
  }
}
