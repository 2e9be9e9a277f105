// What's true of a flow whichever explanation is the real one. A stretch is one or more edges that
// a route could travel one right after another.
//
// All that's on a stretch's first edge enters the stretch. At each later edge, the most that can
// drop out is what bypasses that edge, and the rest has nowhere else to go. Some explanation does
// lose that much at every edge, so the bound is exact. Khan, Kortelainen, Cáceres, Williams and
// Tomescu call it the excess flow, in "Safety and Completeness in Flow Decompositions for RNA
// Assembly".

part of unravel

// Stretches are only worked out for a flow that has no loops. These are the nodes of one that it
// has.
pub data HasLoop { nodes: List<Text> }

// Why some edges or nodes don't make a stretch.
pub type StretchError =
  | too_short
  | unknown_edge(Int)
  | not_joined(Int, Int)
  | no_edge_between(Text, Text)
  | several_edges_between(Text, Text)  // Give such a stretch by its edges, to say which is meant.

// The edges that lead through two or more named nodes in turn.
pub fn Flow.edges_along(self, nodes: [Text]) -> List<Int> fails StretchError {
  if nodes.size < 2 { fail :too_short }

  var steps = List<Int>()
  for at in 1..nodes.size {
    match @network.edges_between(nodes[at - 1], nodes[at]) {
      [] => fail :no_edge_between(nodes[at - 1], nodes[at])
      [only] => steps.push(only)
      else => fail :several_edges_between(nodes[at - 1], nodes[at])
    }
  }

  steps
}

// How much must travel the whole stretch, whichever explanation is true. It's 0 if some explanation
// does without the stretch.
pub fn Flow.must_travel(self, steps: [Int]) -> Int fails HasLoop | StretchError {
  claim succeeds == (@first_loop is none and @is_walk(steps))
  claim if succeeds { result == max(@excess(steps), 0) }

  @refuse_loops()
  if steps.is_empty() { fail StretchError.too_short }
  if steps.first_where(step => not 0 <= step < @edges.size) is some(step) {
    fail StretchError.unknown_edge(step)
  }

  for at in 1..steps.size {
    if @edges[steps[at - 1]].to != @edges[steps[at]].from {
      fail StretchError.not_joined(steps[at - 1], steps[at])
    }
  }

  var staying = i128(@edges[steps[0]].total)
  for at in 1..steps.size {
    invariant staying == @excess(steps[..at])

    staying -= @network.bypassing(steps[at])
  }

  Int(max(staying, 0))
}

fn Flow.refuse_loops(self) fails HasLoop {
  if @first_loop is some(steps) { fail HasLoop { nodes: @nodes_along(steps) } }
}

HasLoop is Shown {
  fn text(self) -> Text {
    "stretches need a flow with no loops, and this one has {@nodes.join(" > ")}"
  }
}

StretchError is Shown {
  fn text(self) -> Text {
    match self {
      :too_short => "a stretch needs at least one edge"
      :unknown_edge(index) => "there's no edge {index}"
      :not_joined(first, second) => "edge {second} doesn't start where edge {first} ends"
      :no_edge_between(from, to) => "no edge leads from \"{from}\" to \"{to}\""
      :several_edges_between(from, to) => "more than one edge leads from \"{from}\" to \"{to}\""
    }
  }
}
