// What's true of a flow whichever explanation is the real one. A stretch is one or more edges that
// a route could travel one right after another.
//
// All that's on a stretch's first edge enters the stretch. At each later edge, the most that can
// drop out is what bypasses that edge, and the rest has nowhere else to go. Some explanation does
// lose that much at every edge, so the bound is exact. Khan, Kortelainen, Cáceres, Williams and
// Tomescu call it the excess flow, in "Safety and Completeness in Flow Decompositions for RNA
// Assembly".

part of unravel

// Some edges in a row, and how much must travel all of them.
pub data Stretch { edges: List<Int>, amount: Int }

// Stretches are only worked out for a flow that has no loops. These are the nodes of one that it
// has.
pub data HasLoop { nodes: List<Text> }

// Why some edges or nodes don't make a stretch.
pub type StretchError =
  | too_short
  | unknown_edge(Int)
  | not_joined(Int, Int)
  | repeated_edge(Int)  // It holds the first edge to be met a second time.
  | no_edge_between(Text, Text)
  | several_edges_between(Text, Text)  // Give such a stretch by its edges, to say which is meant.

// The edges that lead through two or more named nodes in turn.
pub fn Flow.edges_along(self, nodes: [Text]) -> List<Int> fails StretchError {
  claim never panics
  claim terminates
  claim succeeds
    == (nodes.size >= 2 and every at in 1..nodes.size { @has_one_edge(nodes[at - 1], nodes[at]) })
  claim if succeeds { @passes(result, nodes) }

  if nodes.size < 2 { fail :too_short }

  var steps = List<Int>()
  for at in 1..nodes.size {
    invariant @passes(steps, nodes[..at]),
      every done in 1..at { @has_one_edge(nodes[done - 1], nodes[done]) }

    match @network.edges_between(nodes[at - 1], nodes[at]) {
      none => fail :no_edge_between(nodes[at - 1], nodes[at])
      some(:only(edge)) => steps.push(edge)
      some(:several) => fail :several_edges_between(nodes[at - 1], nodes[at])
    }
  }

  steps
}

// How much must travel the whole stretch, whichever explanation is true. It's 0 if some explanation
// does without the stretch. It counts passes, so one traveler who comes by three times counts 3. A
// stretch can't have an edge twice, unless one of its edges carries nothing.
pub fn Flow.must_travel(self, steps: [Int]) -> Int fails StretchError {
  claim never panics
  claim terminates
  claim succeeds == (@is_stretch(steps) or (@is_walk(steps) and not @carries_flow(steps)))
  claim if not @has_loop() { succeeds == @is_walk(steps) }
  claim (fails :repeated_edge(_)) == (@carries_flow(steps) and not @is_stretch(steps))
  claim if fails :repeated_edge(edge) { is_first_repeat(edge, steps) }
  claim if succeeds { result == max(@excess(steps), 0) }

  if steps.is_empty() { fail StretchError.too_short }
  if steps.first_where(step => not 0 <= step < @edges.size) is some(step) {
    fail StretchError.unknown_edge(step)
  }

  for at in 1..steps.size {
    if @edges[steps[at - 1]].to != @edges[steps[at]].from {
      fail StretchError.not_joined(steps[at - 1], steps[at])
    }
  }

  // It takes a loop to come back to an edge, if they all carry flow.
  if @first_loop is not none and steps.all(step => @edges[step].total > 0) {
    if first_repeat(steps) is some(edge) { fail StretchError.repeated_edge(edge) }
  }

  var staying = @edges[steps[0]].total
  for at in 1..steps.size {
    invariant staying == max(@excess(steps[..at]), 0)

    proof is_within_traffic(self, steps[at])
    staying = Int(max(staying - @network.bypassing(steps[at]), 0))
  }

  staying
}

fn first_repeat(steps: [Int]) -> Int? {
  var met = Set<Int>()
  for step in steps {
    if met.has(step) { return step }
    met.add(step)
  }

  none
}

// The stretches that every explanation contains, and that can't be made longer at either end. Those
// with the largest amounts come first, and ties are in the order of their edges' indexes.
pub fn Flow.certain_stretches(self) -> List<Stretch> fails HasLoop {
  claim never panics
  claim terminates
  claim succeeds == not @has_loop()
  claim if fails HasLoop(found) { @has_loop_through(found.nodes) }
  claim if succeeds {
    every stretch in result {
      @is_certain(stretch.edges, stretch.amount) and @is_longest_certain(stretch.edges)
    }
  }

  // None is missed or repeated.
  claim if succeeds {
    every steps: List<Int> {
      not @is_longest_certain(steps) or any stretch in result { stretch.edges == steps }
    }
  }

  claim if succeeds { result.all_distinct(stretch => stretch.edges) }

  @refuse_loops()

  widest = widest_ways(@network)
  var amounts = Map<List<Int>, Int>()
  for head in 0..@edges.size {
    invariant @are_longest(amounts),
      every steps: List<Int> {
        not @is_longest_certain(steps) or @head_for(steps, widest) >= head or amounts.has(steps)
      }

    if not @starts_a_strand(head, widest) { continue }
    line = @line_from(head, widest)
    @add_longest_within(line, widest, edit amounts)
    prove every steps: List<Int> {
      if @is_longest_certain(steps) and travels(line, steps) { amounts.has(steps) }
    } by {
      is_listed_if_within(self, line, steps, amounts)
    }
  }

  var stretches = amounts.map((edges, amount) => Stretch { edges, amount })
  stretches.sort_by(stretch => (-stretch.amount, stretch.edges[..]))
  stretches
}

// Slides a window along the path. For each last edge, it reaches as far back as is still certain.
fn Flow.add_longest_within(self, path: [Int], widest: [Widest], edit amounts: Map<List<Int>, Int>) {
  proved require @is_walk(path), every step in path { @edges[step].total > 0 }
  proved require @are_longest(amounts), are_widest(widest, @network, @edges.size)
  claim never panics
  claim terminates
  claim @are_longest(amounts), @has_longest_within(path, amounts)
  claim every steps, _ in old amounts { amounts.has(steps) }

  links = @network.links
  var first = 0, staying = i128(links[path[0]].total)
  for last, edge in path {
    invariant 0 <= first < max(last, 1), staying == @excess(path[first..max(last, 1)])
    invariant staying > 0, first == 0 or @excess(path[first - 1..last]) <= 0
    invariant @are_longest(amounts), every steps, _ in old amounts { amounts.has(steps) }
    invariant every end in 1..=last { @has_longest_ending(path, end, amounts) }

    proof is_within_traffic(self, edge)
    if last > 0 { staying -= @network.bypassing(edge) }
    while staying <= 0 {
      invariant 0 <= first <= last, staying == @excess(path[first..=last])
      invariant first == 0 or @excess(path[first - 1..=last]) <= 0
      decreases last - first

      proof is_within_traffic(self, path[first])
      proof excess_without_first(self, path[first..=last])
      staying += @network.merging(path[first])
      first += 1
    }

    can_grow = (@way_before(path[first], widest) is some(earlier)
        and staying > @network.merging(earlier))
      or (@way_after(edge, widest) is some(next) and staying > @network.bypassing(next))
    proof grows_by_the_widest_way(self, widest, path[first..=last])
    proof only_the_window_is_longest(self, path, first, last + 1)
    if not can_grow { amounts[path[first..=last]] = Int(staying) }
    prove @has_longest_ending(path, last + 1, amounts)
  }
}

fn Flow.refuse_loops(self) fails HasLoop {
  claim fails == @has_loop(), fails == (@first_loop is not none)
  claim if fails HasLoop(found) { @has_loop_through(found.nodes) }

  proof loop_is_known(self)
  if @first_loop is some(steps) { fail HasLoop { nodes: @nodes_along(steps) } }
}

HasLoop is Shown {
  fn text(self) -> Text {
    "stretches need a flow with no loops, and this one has {@nodes.join(" > ")}"
  }
}

StretchError is Shown {
  fn text(self) -> Text {
    match self {
      :too_short => "a stretch needs at least one edge"
      :unknown_edge(index) => "there's no edge {index}"
      :not_joined(first, second) => "edge {second} doesn't start where edge {first} ends"
      :repeated_edge(index) => "edge {index} is in the stretch more than once"
      :no_edge_between(from, to) => "no edge leads from \"{from}\" to \"{to}\""
      :several_edges_between(from, to) => "more than one edge leads from \"{from}\" to \"{to}\""
    }
  }
}
