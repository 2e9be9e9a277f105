// Answers questions about one stretch, whichever explanation is the real one. A stretch is one or
// more edges that a route could travel one right after another.
//
// All that's on a stretch's first edge enters the stretch. At each later edge, the most that can
// drop out is what bypasses that edge, and the rest has nowhere else to go. Some explanation does
// lose that much at every edge, so the bound is exact. Khan, Kortelainen, Cáceres, Williams and
// Tomescu call it the excess flow, in "Safety and Completeness in Flow Decompositions for RNA
// Assembly".
//
// That holds with loops too, if no edge is in the stretch twice. A stretch that leaves a node
// twice, or enters one twice, has no excess, since each visit bypasses the other. So a certain
// stretch is a path that meets no node twice, or just one whole turn of a loop.

part of unravel

// Why some edges or nodes don't make a stretch.
pub type StretchError =
  | too_short
  | unknown_edge(Int)
  | not_joined(Int, Int)
  | repeated_edge(Int)  // It holds the first edge to be met a second time.
  | no_edge_between(Text, Text)
  | several_edges_between(Text, Text)  // Give such a stretch by its edges, to say which is meant.
  | repeated_step(Text, Text)          // It holds the first step to be met a second time.

// The edges that lead through two or more named nodes in turn.
pub fn Flow.edges_along(self, nodes: [Text]) -> List<Int> fails StretchError {
  claim never panics
  claim terminates
  claim succeeds
    == (nodes.size >= 2 and every at in 1..nodes.size { @has_one_edge(nodes[at - 1], nodes[at]) })
  claim if succeeds { @leads_through(result, nodes) }

  if nodes.size < 2 { fail :too_short }

  var steps = List<Int>()
  for at in 1..nodes.size {
    invariant @leads_through(steps, nodes[..at]),
      every done in 1..at { @has_one_edge(nodes[done - 1], nodes[done]) }

    match @network.edges_between(nodes[at - 1], nodes[at]) {
      none => fail :no_edge_between(nodes[at - 1], nodes[at])
      some(:only(edge)) => steps.push(edge)
      some(:several(_)) => fail :several_edges_between(nodes[at - 1], nodes[at])
    }
  }

  steps
}

// How much must travel the whole stretch, whichever explanation is true. It's 0 if some explanation
// does without the stretch. It counts passes, so one traveler who comes by three times counts 3. A
// stretch can't have an edge twice, unless one of its edges carries nothing.
pub fn Flow.must_travel(self, steps: [Int]) -> Int fails StretchError {
  claim never panics
  claim terminates
  claim succeeds == (@is_stretch(steps) or (@is_walk(steps) and not @carries_flow(steps)))
  claim if not @has_loop() { succeeds == @is_walk(steps) }
  claim (fails :repeated_edge(_)) == (@carries_flow(steps) and not @is_stretch(steps))
  claim if fails :repeated_edge(edge) { is_first_repeat(edge, steps) }
  claim if succeeds { result == max(@excess(steps), 0) }

  if steps.is_empty() { fail StretchError.too_short }
  if steps.first_where(step => not 0 <= step < @edges.size) is some(step) {
    fail StretchError.unknown_edge(step)
  }

  links = @network.links
  for at in 1..steps.size {
    invariant @is_walk(steps[..at])

    if links[steps[at - 1]].to != links[steps[at]].from {
      fail StretchError.not_joined(steps[at - 1], steps[at])
    }
  }

  prove @is_walk(steps)
  proof repeats_need_a_loop(self, steps)
  prove every at, step in steps { @excess(steps) <= @edges[step].total } by {
    excess_of_part(self, steps, at, at + 1)
  }

  match @flaw_in(steps, step => links[step].total == 0) {
    some(:empty) => return 0
    some(:repeat(edge)) => fail StretchError.repeated_edge(edge)
    none => {}
  }

  var staying = links[steps[0]].total
  for at in 1..steps.size {
    invariant staying == max(@excess(steps[..at]), 0)

    proof is_within_throughput(self, steps[at])
    staying = Int(max(staying - @network.bypassing(steps[at]), 0))
  }

  staying
}

// How much must travel through two or more named nodes in a row, whichever explanation is true, and
// by whichever edges. It counts passes. That can be more than the sum of what must travel each way,
// and more than fits in an Int. A step from one name to the next can't come twice, unless some step
// carries nothing.
pub fn Flow.must_travel_through(self, nodes: [Text]) -> i128 fails StretchError {
  claim never panics
  claim terminates
  claim succeeds == @can_ask_about(nodes)
  claim (fails :too_short) == (nodes.size < 2)
  claim (fails :no_edge_between(_, _)) == not @has_every_step(nodes)
  claim if fails :no_edge_between(from, to) { @is_first_missing_step(from, to, nodes) }
  claim (fails :repeated_step(_, _))
    == (@has_every_step(nodes) and not @has_empty_step(nodes) and has_repeated_step(nodes))
  claim if fails :repeated_step(from, to) { is_first_repeated_step(from, to, nodes) }
  claim if succeeds { result == max(@excess_through(nodes), 0) }
  claim if succeeds and @has_empty_step(nodes) { result == 0 }

  if nodes.size < 2 { fail :too_short }

  // Each step's first edge stands for all of its edges, as if it carried their sum.
  var steps = List<Int>()
  for at in 1..nodes.size {
    invariant @are_first_edges(steps, nodes[..at]), @has_every_step(nodes[..at])

    proof joins_by_name(self, nodes[at - 1], nodes[at])
    found = @network.edges_between(nodes[at - 1], nodes[at])
      else fail :no_edge_between(nodes[at - 1], nodes[at])
    steps.push(found.first())
  }

  proof pooled_by_name(self, steps, nodes)
  proof steps_repeat_with_edges(self, steps, nodes)
  prove if @has_empty_step(nodes) { @excess_through(nodes) <= 0 } by {
    names_make_a_stretch(self, nodes)
  }

  proof repeated_steps_need_a_loop(self, steps, nodes)
  match @flaw_in(steps, step => @network.step_total(step) == 0) {
    some(:empty) => return 0
    some(:repeat(step)) => fail :repeated_step(@edges[step].from, @edges[step].to)
    none => {}
  }

  var staying = @network.step_total(steps[0])
  for at in 1..steps.size {
    invariant staying == max(@excess_through(nodes[..=at]), 0)

    staying = max(staying - @network.bypassing_step(steps[at]), 0)
  }

  staying
}

// What settles a question before any amount is worked out. `repeat` holds the first step to be met
// a second time.
type Flaw = empty | repeat(Int)

// A step that carries nothing wins over one that comes twice.
fn Flow.flaw_in(self, steps: [Int], is_empty: fn(Int) -> Bool) -> Flaw? {
  if steps.any(is_empty) { return :empty }

  // It takes a loop to come back to a step, if they all carry flow.
  if @ranks is not none { return none }
  :repeat(try first_repeat(steps))
}

fn first_repeat(steps: [Int]) -> Int? {
  claim (result is none) == steps.all_distinct(step => step)
  claim if result is some(edge) { is_first_repeat(edge, steps) }

  var met = Set<Int>()
  for at, step in steps {
    invariant steps[..at].all_distinct(each => each), met.keys() == steps[..at]

    if not met.add(step) { return step }
  }

  none
}

StretchError is Shown {
  fn text(self) -> Text {
    match self {
      :too_short => "a stretch needs at least one edge"
      :unknown_edge(index) => "there's no edge {index}"
      :not_joined(first, second) => "edge {second} doesn't start where edge {first} ends"
      :repeated_edge(index) => "edge {index} is in the stretch more than once"
      :no_edge_between(from, to) => "no edge leads from \"{from}\" to \"{to}\""
      :several_edges_between(from, to) => "more than one edge leads from \"{from}\" to \"{to}\""
      :repeated_step(from, to) => {
        "the step from \"{from}\" to \"{to}\" is in the stretch more than once"
      }
    }
  }
}
