// What's true of a flow whichever explanation is the real one. A stretch is one or more edges that
// a route could travel one right after another.
//
// All that's on a stretch's first edge enters the stretch. At each later edge, the most that can
// drop out is what bypasses that edge, and the rest has nowhere else to go. Some explanation does
// lose that much at every edge, so the bound is exact. Khan, Kortelainen, Cáceres, Williams and
// Tomescu call it the excess flow, in "Safety and Completeness in Flow Decompositions for RNA
// Assembly".
//
// That holds with loops too, if no edge is in the stretch twice. A stretch that leaves a node
// twice, or enters one twice, has no excess, since each visit bypasses the other. So a certain
// stretch is a path that meets no node twice, or just one whole turn of a loop.

part of unravel

// Some edges in a row, and how much must travel all of them.
pub data Stretch { edges: List<Int>, amount: Int }

// Why some edges or nodes don't make a stretch.
pub type StretchError =
  | too_short
  | unknown_edge(Int)
  | not_joined(Int, Int)
  | repeated_edge(Int)  // It holds the first edge to be met a second time.
  | no_edge_between(Text, Text)
  | several_edges_between(Text, Text)  // Give such a stretch by its edges, to say which is meant.
  | repeated_step(Text, Text)          // It holds the first step to be met a second time.

// The edges that lead through two or more named nodes in turn.
pub fn Flow.edges_along(self, nodes: [Text]) -> List<Int> fails StretchError {
  claim never panics
  claim terminates
  claim succeeds
    == (nodes.size >= 2 and every at in 1..nodes.size { @has_one_edge(nodes[at - 1], nodes[at]) })
  claim if succeeds { @passes(result, nodes) }

  if nodes.size < 2 { fail :too_short }

  var steps = List<Int>()
  for at in 1..nodes.size {
    invariant @passes(steps, nodes[..at]),
      every done in 1..at { @has_one_edge(nodes[done - 1], nodes[done]) }

    match @network.edges_between(nodes[at - 1], nodes[at]) {
      none => fail :no_edge_between(nodes[at - 1], nodes[at])
      some(:only(edge)) => steps.push(edge)
      some(:several(_)) => fail :several_edges_between(nodes[at - 1], nodes[at])
    }
  }

  steps
}

// How much must travel the whole stretch, whichever explanation is true. It's 0 if some explanation
// does without the stretch. It counts passes, so one traveler who comes by three times counts 3. A
// stretch can't have an edge twice, unless one of its edges carries nothing.
pub fn Flow.must_travel(self, steps: [Int]) -> Int fails StretchError {
  claim never panics
  claim terminates
  claim succeeds == (@is_stretch(steps) or (@is_walk(steps) and not @carries_flow(steps)))
  claim if not @has_loop() { succeeds == @is_walk(steps) }
  claim (fails :repeated_edge(_)) == (@carries_flow(steps) and not @is_stretch(steps))
  claim if fails :repeated_edge(edge) { is_first_repeat(edge, steps) }
  claim if succeeds { result == max(@excess(steps), 0) }

  if steps.is_empty() { fail StretchError.too_short }
  if steps.first_where(step => not 0 <= step < @edges.size) is some(step) {
    fail StretchError.unknown_edge(step)
  }

  for at in 1..steps.size {
    if @edges[steps[at - 1]].to != @edges[steps[at]].from {
      fail StretchError.not_joined(steps[at - 1], steps[at])
    }
  }

  prove @is_walk(steps)
  proof repeats_need_a_loop(self, steps)

  // It takes a loop to come back to an edge, if they all carry flow.
  if @ranks is none and steps.all(step => @edges[step].total > 0) {
    if first_repeat(steps) is some(edge) { fail StretchError.repeated_edge(edge) }
  }

  var staying = @edges[steps[0]].total
  for at in 1..steps.size {
    invariant staying == max(@excess(steps[..at]), 0)

    proof is_within_traffic(self, steps[at])
    staying = Int(max(staying - @network.bypassing(steps[at]), 0))
  }

  staying
}

// How much must travel through two or more named nodes in a row, whichever explanation is true, and
// by whichever edges. It counts passes. That can be more than the sum of what must travel each way,
// and more than fits in an Int. A step from one name to the next can't come twice, unless some step
// carries nothing.
pub fn Flow.must_travel_through(self, nodes: [Text]) -> i128 fails StretchError {
  claim never panics
  claim terminates
  claim succeeds == @can_ask_about(nodes)
  claim (fails :too_short) == (nodes.size < 2)
  claim (fails :no_edge_between(_, _)) == not @has_every_step(nodes)
  claim if fails :no_edge_between(from, to) { @is_first_missing_step(from, to, nodes) }
  claim (fails :repeated_step(_, _))
    == (@has_every_step(nodes) and not @has_empty_step(nodes) and has_repeated_step(nodes))
  claim if fails :repeated_step(from, to) { is_first_repeated_step(from, to, nodes) }
  claim if succeeds { result == max(@excess_through(nodes), 0) }
  claim if succeeds and @has_empty_step(nodes) { result == 0 }

  if nodes.size < 2 { fail :too_short }

  // Each step's first edge stands for all of its edges, as if it carried their sum.
  var steps = List<Int>()
  for at in 1..nodes.size {
    invariant @are_first_edges(steps, nodes[..at]), @has_every_step(nodes[..at])

    proof joins_by_name(self, nodes[at - 1], nodes[at])
    found = @network.edges_between(nodes[at - 1], nodes[at])
      else fail :no_edge_between(nodes[at - 1], nodes[at])
    steps.push(found.first())
  }

  pooled = @network.pooled
  proof pooled_by_name(self, steps, nodes)
  proof steps_repeat_with_edges(self, steps, nodes)
  prove if @has_empty_step(nodes) { @excess_through(nodes) <= 0 } by {
    names_make_a_stretch(self, nodes)
  }

  if steps.any(step => pooled[step] == 0) { return 0 }
  if first_repeat(steps) is some(step) { fail :repeated_step(@edges[step].from, @edges[step].to) }

  var staying = pooled[steps[0]]
  for at in 1..steps.size {
    invariant staying == max(@excess_through(nodes[..=at]), 0)

    bypassing = @network.traffic(@network.links[steps[at]].from) - pooled[steps[at]]
    staying = max(staying - bypassing, 0)
  }

  staying
}

fn first_repeat(steps: [Int]) -> Int? {
  claim (result is none) == steps.all_distinct(step => step)
  claim if result is some(edge) { is_first_repeat(edge, steps) }

  var met = Set<Int>()
  for at, step in steps {
    invariant steps[..at].all_distinct(each => each), met.keys() == steps[..at]

    if not met.add(step) { return step }
  }

  none
}

// The stretches that every explanation contains, and that can't be made longer at either end. None
// has an edge twice. Those with the largest amounts come first, and ties are in the order of their
// edges' indexes. A whole loop is listed only from the start that would come first in that order.
pub fn Flow.certain_stretches(self) -> List<Stretch> {
  claim never panics
  claim terminates
  claim every stretch in result {
    @is_certain(stretch.edges, stretch.amount) and @belongs_in_list(stretch.edges)
  }

  // None is missed or repeated.
  claim every steps: List<Int> {
    not @belongs_in_list(steps) or any stretch in result { stretch.edges == steps }
  }

  claim result.all_distinct(stretch => stretch.edges)

  widest = widest_ways(@network)
  var amounts = Map<List<Int>, Int>(), is_traced = List.filled(@edges.size, false)
  for head in 0..@edges.size {
    invariant @has_traced(is_traced, amounts)

    if @starts_a_strand(head, widest) { @trace_strand(head, widest, edit is_traced, edit amounts) }
  }

  // Any strand that's left is a ring, so it can start anywhere.
  for head, link in @network.links {
    invariant @has_traced(is_traced, amounts)
    invariant every edge in 0..head { @edges[edge].total <= 0 or is_traced[edge] }

    if link.total > 0 and not is_traced[head] {
      @trace_strand(head, widest, edit is_traced, edit amounts)
    }
  }

  var stretches = amounts.map((edges, amount) => Stretch { edges, amount })
  stretches.sort_by(stretch => (-stretch.amount, stretch.edges[..]))
  stretches
}

// Adds the stretches on the line of the strand that starts with that edge, and marks its edges.
fn Flow.trace_strand(
  self,
  head: Int,
  widest: [Widest],
  edit is_traced: List<Bool>,
  edit amounts: Map<List<Int>, Int>,
) {
  proved require @has_strands(widest), @carries_flow([head]), @has_traced(is_traced, amounts)
  claim never panics
  claim terminates
  claim @has_traced(is_traced, amounts), is_traced[head]
  claim every edge, each in old is_traced { not each or is_traced[edge] }

  strand = @strand_from(head, widest, edit is_traced)
  line = @line_of(strand, widest)
  @add_longest_within(line, widest, edit amounts)
  prove every steps: List<Int> {
    if @belongs_in_list(steps) and travels(line, steps) { amounts.has(steps) }
  } by {
    is_listed_if_within(self, line, steps, amounts)
  }
}

// Slides a window along the path. For each last edge, it reaches as far back as is still certain,
// and has no edge twice.
fn Flow.add_longest_within(self, path: [Int], widest: [Widest], edit amounts: Map<List<Int>, Int>) {
  proved require @is_walk(path), every step in path { @edges[step].total > 0 }
  proved require @are_longest(amounts), are_widest(widest, @network, @edges.size)
  claim never panics
  claim terminates
  claim @are_longest(amounts), @has_longest_within(path, amounts)
  claim every steps, _ in old amounts { amounts.has(steps) }

  links = @network.links
  var first = 0, best = 0, staying = i128(links[path[0]].total)
  for last, edge in path {
    invariant 0 <= first < max(last, 1), staying == @excess(path[first..max(last, 1)])
    invariant @has_excess(path[first..max(last, 1)]), 0 <= best <= last
    invariant @are_longest(amounts), every steps, _ in old amounts { amounts.has(steps) }
    invariant every end in 1..=last { @has_longest_ending(path, end, amounts) }

    // The window reaches as far back as it can.
    invariant first == 0 or not @has_excess(path[first - 1..last])

    proof is_within_traffic(self, edge)
    proof window_cant_reach_back(self, path, first, last)
    if last > 0 { staying -= @network.bypassing(edge) }
    while staying <= 0 or (first < last and path[first] == edge) {
      invariant 0 <= first <= last, staying == @excess(path[first..=last])
      decreases last - first

      proof window_has_excess(self, path, first, last)
      proof is_within_traffic(self, path[first])
      proof excess_without_first(self, path[first..=last])
      proof excess_of_part(self, path[first + 1..=last], 0, 1)
      staying += @network.merging(path[first])
      first += 1
    }

    window = path[first..=last]
    proof window_has_excess(self, path, first, last)
    proof only_the_window_is_longest(self, path, first, last + 1)
    proof best_start_is_busiest(self, window)
    proof closes_by_number(self, window)
    proof excess_of_part(self, window, 0, 1)
    if links[edge].to != links[path[first]].from {
      if not @can_grow(window, staying, widest) { amounts[window] = Int(staying) }
    } else if best <= first or not @is_better_start(path[best], path[first]) {
      // The window is a whole loop. Keeping its best start saves a search from each of the others.
      proof loop_is_longest(self, window)
      best = first + @best_start(window)
      if best == first { amounts[window] = Int(staying) }
    }

    prove @has_longest_ending(path, last + 1, amounts)
  }
}

// Whether some of what stays on a stretch must also travel one more edge, at either end.
fn Flow.can_grow(self, steps: [Int], staying: i128, widest: [Widest]) -> Bool {
  proved require @has_strands(widest),
    @has_excess(steps),
    staying == @excess(steps),
    not @is_round_trip(steps)
  claim never panics
  claim result == not @is_longest_certain(steps)

  proof grows_by_the_widest_way(self, widest, steps)
  (@way_before(steps[0], widest) is some(earlier) and staying > @network.merging(earlier))
    or (@way_after(steps[steps.size - 1], widest) is some(next)
      and staying > @network.bypassing(next))
}

// Where a loop is listed from. Nothing can drop out at the node where a stretch starts and ends, so
// the amount is largest from the busiest node.
fn Flow.best_start(self, steps: [Int]) -> Int {
  proved require @is_stretch(steps)
  claim never panics
  claim 0 <= result < steps.size
  claim every at, step in steps { at == result or @is_better_start(steps[result], step) }

  var best = 0
  for at, step in steps {
    if @is_better_start(step, steps[best]) { best = at }
  }

  best
}

fn Flow.is_better_start(self, edge: Int, other: Int) -> Bool {
  proved require 0 <= edge < @edges.size, 0 <= other < @edges.size
  claim never panics

  traffic = @network.traffic(@network.links[edge].from)
  other_traffic = @network.traffic(@network.links[other].from)
  traffic > other_traffic or (traffic == other_traffic and edge < other)
}

StretchError is Shown {
  fn text(self) -> Text {
    match self {
      :too_short => "a stretch needs at least one edge"
      :unknown_edge(index) => "there's no edge {index}"
      :not_joined(first, second) => "edge {second} doesn't start where edge {first} ends"
      :repeated_edge(index) => "edge {index} is in the stretch more than once"
      :no_edge_between(from, to) => "no edge leads from \"{from}\" to \"{to}\""
      :several_edges_between(from, to) => "more than one edge leads from \"{from}\" to \"{to}\""
      :repeated_step(from, to) => {
        "the step from \"{from}\" to \"{to}\" is in the stretch more than once"
      }
    }
  }
}
