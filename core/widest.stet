// Finds the widest path again and again, in a flow that has no loops.
//
// A node's *width* is the most that one path could still carry from it to a sink. Peeling a path
// never makes a width greater, so one that was worked out earlier is still an upper bound. Each
// node keeps its choices in a heap by those bounds, and a search only brings a choice up to date
// when it's on top. At worst that's every edge, but usually it's a small part of the network.

import ./ledger { Ledger }

// One way to go on from a node.
type Move =
  | start_at(Size)  // Only the root has these, one for each source.
  | follow(Size)
  | stop

type Choice { bound: Int, move: Move }

pub type WidestSearch {
  // There's a heap for each node, and then one for the root, where every search begins.
  choices: List<Heap<Choice>>,
  // A node's top choice is exact in the round in which it was settled.
  settled_in: List<Int>,
  round: Int = 0,
}

pub fn WidestSearch.new(books: Ledger) -> WidestSearch {
  network = books.flow.network
  var choices = List<Heap<Choice>>(), starts = List<Move>()
  for node, exits in network.exits {
    var moves = exits.map(edge => Move.follow(edge))
    if books.surplus[node] < 0 { moves.push(:stop) }
    if books.surplus[node] > 0 { starts.push(:start_at(node)) }
    choices.push(unexplored(moves))
  }

  choices.push(unexplored(starts))
  WidestSearch { choices, settled_in: List.filled(choices.size, 0) }
}

// No path is wider than an Int, since it has an edge.
fn unexplored(moves: [Move]) -> Heap<Choice> {
  Heap.of(moves.map(move => Choice { bound: Int.max_value(), move }), is_better)
}

// Returns the widest path that's left in the ledger, or none if no source has more to send.
pub fn WidestSearch.next(edit self, books: Ledger) -> List<Int>? {
  root = @choices.size - 1
  @round += 1
  @settle(root, books)

  var steps = List<Int>(), node = root
  loop {
    move = (try @choices[node].peek()).move
    if move is :follow(edge) { steps.push(edge) }
    node = destination(move, books) else return steps
  }
}

// Makes the node's top choice exact, and so those of the nodes that it leads through. The stack is
// a list, since a path may be longer than recursion allows.
fn WidestSearch.settle(edit self, first: Size, books: Ledger) {
  var waiting: List<Size> = [first]
  while waiting.last() is some(node) {
    if @choices[node].peek() is some(top) {
      move = top.move
      next = destination(move, books)
      onward = if next is some(to) { @bound_of(to) } else { Int.max_value() }
      bound = Int(min(room_for(move, node, books), i128(onward)))
      if bound < top.bound {
        if bound == 0 {
          @choices[node].pop(is_better)
        } else {
          @choices[node].replace_first(Choice { bound, move }, is_better)
        }

        continue
      }

      if next is some(to) and @settled_in[to] != @round {
        waiting.push(to)
        continue
      }
    }

    @settled_in[node] = @round
    waiting.pop()
  }
}

fn WidestSearch.bound_of(self, node: Size) -> Int { @choices[node].peek()?.bound else 0 }

fn destination(move: Move, books: Ledger) -> Size? {
  match move {
    :start_at(source) => source
    :follow(edge) => books.flow.network.links[edge].to
    :stop => none
  }
}

// How much more can make this move from this node.
fn room_for(move: Move, node: Size, books: Ledger) -> i128 {
  match move {
    :start_at(source) => books.surplus[source]
    :follow(edge) => books.left[edge]
    :stop => -books.surplus[node]
  }
}

// Ties are broken by a fixed order, so that the answer doesn't depend on how the heap works.
fn is_better(a: Choice, b: Choice) -> Bool {
  a.bound > b.bound or (a.bound == b.bound and tie_order(a.move) < tie_order(b.move))
}

fn tie_order(move: Move) -> Int {
  match move {
    :stop => -1
    :start_at(number) | :follow(number) => number
  }
}
