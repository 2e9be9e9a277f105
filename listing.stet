// Lists the certain stretches, by sliding a window along some walks that between them contain all
// of them. It finds those walks without explaining the flow, since an explanation can be far larger
// than the list, and far slower to find. stretches.stet says what makes a stretch certain.
//
// Take a certain stretch's narrowest edge. Less than that edge carries can join or leave the
// stretch, so each edge before it is the widest way into a node, and each edge after it is the
// widest way out of one. The stretch is therefore on that edge's *line*, which goes back by the
// widest ways in, and on by the widest ways out.
//
// A node's widest way in and its widest way out have the same line, so such pairs are joined into
// *strands*, and each strand's line is followed once. It's only followed for as long as some of the
// strand's flow must stay on it, and for no more than one turn of a loop, so the work is in
// proportion to the edges plus the stretches.

part of unravel

// Some edges in a row, and how much must travel all of them.
pub data Stretch { edges: List<Int>, amount: Int }

// The stretches that every explanation contains, and that can't be made longer at either end. None
// has an edge twice. Those with the largest amounts come first, and ties are in the order of their
// edges' indexes. A whole loop is listed only from the start that would come first in that order.
pub fn Flow.certain_stretches(self) -> List<Stretch> {
  claim never panics
  claim terminates
  claim every stretch in result {
    @is_certain(stretch.edges, stretch.amount) and @belongs_in_list(stretch.edges)
  }

  // None is missed or repeated.
  claim every steps: List<Int> {
    not @belongs_in_list(steps) or any stretch in result { stretch.edges == steps }
  }

  claim result.all_distinct(stretch => stretch.edges)

  widest = widest_ways(@network)
  var amounts = Map<List<Int>, Int>(), is_traced = List.filled(@edges.size, false)
  for head in 0..@edges.size {
    invariant @has_traced(is_traced, amounts)

    if @starts_a_strand(head, widest) { @trace_strand(head, widest, edit is_traced, edit amounts) }
  }

  // Any strand that's left is a ring, so it can start anywhere.
  for head, link in @network.links {
    invariant @has_traced(is_traced, amounts)
    invariant every edge in 0..head { @edges[edge].total <= 0 or is_traced[edge] }

    if link.total > 0 and not is_traced[head] {
      @trace_strand(head, widest, edit is_traced, edit amounts)
    }
  }

  var stretches = amounts.map((edges, amount) => Stretch { edges, amount })
  stretches.sort_by(stretch => (-stretch.amount, stretch.edges[..]))
  stretches
}

// Adds the stretches on the line of the strand that starts with that edge, and marks its edges.
fn Flow.trace_strand(
  self,
  head: Int,
  widest: [Widest],
  edit is_traced: List<Bool>,
  edit amounts: Map<List<Int>, Int>,
) {
  proved require @has_strands(widest), @carries_flow([head]), @has_traced(is_traced, amounts)
  claim never panics
  claim terminates
  claim @has_traced(is_traced, amounts), is_traced[head]
  claim every edge, each in old is_traced { not each or is_traced[edge] }

  strand = @strand_from(head, widest, edit is_traced)
  line = @line_of(strand, widest)
  @add_longest_within(line, widest, edit amounts)
  prove every steps: List<Int> {
    if @belongs_in_list(steps) and travels(line, steps) { amounts.has(steps) }
  } by {
    is_listed_if_within(self, line, steps, amounts)
  }
}

// The part of a line that's being looked at, `line[start..end]`, and how much must travel it.
data Window { start: Int, end: Int, staying: i128 }

// Adds each stretch of the line that belongs in the list. The line may go round a loop, and so have
// an edge twice.
fn Flow.add_longest_within(self, line: [Int], widest: [Widest], edit amounts: Map<List<Int>, Int>) {
  proved require @carries_flow(line), @are_longest(amounts), @has_strands(widest)
  claim never panics
  claim terminates
  claim @are_longest(amounts), @has_longest_within(line, amounts)
  claim every steps, _ in old amounts { amounts.has(steps) }

  var window = Window { start: 0, end: 1, staying: @network.links[line[0]].total }
  var beaten_before = 0
  for last in 0..line.size {
    invariant @is_window_on(line, window), window.end == max(last, 1)
    invariant every end in 1..=last { @has_longest_ending(line, end, amounts) }

    // This is why `is_at_best_start` may skip a start.
    invariant @are_beaten(line, window, beaten_before)

    if last > 0 { window = @slide(line, window) }

    steps = line[window.start..window.end]
    proof only_the_window_is_longest(self, line, window.start, window.end)
    proof closes_by_number(self, steps)
    proof excess_of_part(self, steps, 0, 1)
    is_loop = @network.links[line[last]].to == @network.links[steps[0]].from
    is_listed = if is_loop {
      @is_at_best_start(line, window, edit beaten_before)
    } else {
      not @can_grow(steps, window.staying, widest)
    }

    if is_listed { amounts[steps] = Int(window.staying) }
  }
}

// Takes in the line's next edge, and then drops edges from the start until the window is certain
// again, and has no edge twice.
fn Flow.slide(self, line: [Int], window: Window) -> Window {
  proved require @carries_flow(line), @is_window_on(line, window), window.end < line.size
  claim never panics
  claim terminates
  claim @is_window_on(line, result), result.start >= window.start, result.end == window.end + 1

  last = window.end
  proof is_within_throughput(self, line[last])
  proof excess_of_part(self, line[window.start..last], 0, 1)
  proof window_cant_reach_back(self, line, window.start, last)
  var start = window.start, staying = window.staying - @network.bypassing(line[last])
  while staying <= 0 or (start < last and line[start] == line[last]) {
    invariant window.start <= start <= last, staying == @excess(line[start..=last])
    invariant start == last or @has_excess(line[start..last])
    invariant start == 0 or not @has_excess(line[start - 1..=last])
    decreases last - start

    proof window_has_excess(self, line, start, last)
    proof is_within_throughput(self, line[start])
    proof excess_without_first(self, line[start..=last])
    proof excess_of_part(self, line[start + 1..=last], 0, 1)
    staying += @network.merging(line[start])
    start += 1
  }

  proof window_has_excess(self, line, start, last)
  Window { start, end: last + 1, staying }
}

// Whether a window that's a whole loop begins where that loop is listed from.
//
// The window may go on to pass each of the loop's starts, and a search from every one would take
// the square of its length. So `beaten_before` keeps where on the line the last search found the
// best start. Each start before that has lost to it already, and needs no search.
fn Flow.is_at_best_start(self, line: [Int], window: Window, edit beaten_before: Int) -> Bool {
  proved require @is_window_on(line, window), @are_beaten(line, window, beaten_before)
  proved require @is_round_trip(line[window.start..window.end])
  claim never panics
  claim @are_beaten(line, window, beaten_before)
  claim result == @belongs_in_list(line[window.start..window.end])

  steps = line[window.start..window.end]
  proof loop_is_longest(self, steps)
  proof best_start_is_busiest(self, steps)
  if window.start < beaten_before { return false }

  beaten_before = window.start + @best_start(steps)
  beaten_before == window.start
}

// Whether some of what stays on a stretch must also travel one more edge, at either end.
fn Flow.can_grow(self, steps: [Int], staying: i128, widest: [Widest]) -> Bool {
  proved require @has_strands(widest),
    @has_excess(steps),
    staying == @excess(steps),
    not @is_round_trip(steps)
  claim never panics
  claim result == not @is_longest_certain(steps)

  proof grows_by_the_widest_way(self, widest, steps)
  (@way_before(steps[0], widest) is some(earlier) and staying > @network.merging(earlier))
    or (@way_after(steps[steps.size - 1], widest) is some(next)
      and staying > @network.bypassing(next))
}

// Where a loop is listed from. Nothing can drop out at the node where a stretch starts and ends, so
// the amount is largest from the busiest node.
fn Flow.best_start(self, steps: [Int]) -> Int {
  proved require @is_stretch(steps)
  claim never panics
  claim 0 <= result < steps.size
  claim every at, step in steps { at == result or @is_better_start(steps[result], step) }

  var best = 0
  for at, step in steps {
    if @is_better_start(step, steps[best]) { best = at }
  }

  best
}

fn Flow.is_better_start(self, edge: Int, other: Int) -> Bool {
  proved require 0 <= edge < @edges.size, 0 <= other < @edges.size
  claim never panics

  throughput = @network.throughput(@network.links[edge].from)
  other_throughput = @network.throughput(@network.links[other].from)
  throughput > other_throughput or (throughput == other_throughput and edge < other)
}

// A node's widest way in and way out, among the edges that carry flow.
data Widest { entry: Int? = none, exit: Int? = none }

fn widest_ways(numbered: Network) -> List<Widest> {
  claim never panics
  claim are_widest(result, numbered, numbered.links.size)

  links = numbered.links
  var widest = List.filled(numbered.nodes.size, Widest {})
  for edge, link in links {
    invariant are_widest(widest, numbered, edge)

    if link.total > total_of(widest[link.to].entry, links) { widest[link.to].entry = edge }
    if link.total > total_of(widest[link.from].exit, links) { widest[link.from].exit = edge }
  }

  widest
}

fn total_of(way: Int?, links: [Link]) -> Int {
  if way is some(edge) { links[edge].total } else { 0 }
}

// The widest way into the node where an edge starts.
fn Flow.way_before(self, edge: Int, widest: [Widest]) -> Int? {
  widest[@network.links[edge].from].entry
}

// The widest way out of the node where an edge ends.
fn Flow.way_after(self, edge: Int, widest: [Widest]) -> Int? {
  widest[@network.links[edge].to].exit
}

fn Flow.starts_a_strand(self, edge: Int, widest: [Widest]) -> Bool {
  proved require @has_strands(widest), 0 <= edge < @edges.size
  claim never panics

  node = widest[@network.links[edge].from]
  @network.links[edge].total > 0 and (node.entry is none or node.exit != edge)
}

// As much of the strand's line as a certain stretch could use.
fn Flow.line_of(self, take strand: List<Int>, widest: [Widest]) -> List<Int> {
  proved require @has_strands(widest), @is_strand(strand, widest)
  claim never panics
  claim terminates
  claim @carries_flow(result)
  claim every steps: List<Int> {
    not (old strand).has(@narrowest_of(steps)) or travels(result, steps)
  }

  before = @lead_in(strand[0], widest)
  after = @lead_out(strand[strand.size - 1], widest)
  proof parts_make_a_line(self, widest, before, strand, after)
  spec line = before + strand + after
  prove every steps: List<Int> {
    if strand.has(@narrowest_of(steps)) { travels(line, steps) }
  } by {
    is_on_its_line(self, widest, line, before.size, before.size + strand.size, steps)
  }

  before + strand + after
}

// It marks the strand's edges, and so a ring ends where it began.
fn Flow.strand_from(self, head: Int, widest: [Widest], edit is_traced: List<Bool>) -> List<Int> {
  proved require @has_strands(widest), @carries_flow([head]), is_traced.size == @edges.size
  claim never panics
  claim terminates
  claim @is_strand(result, widest), result[0] == head, is_traced.size == @edges.size
  claim every edge, each in is_traced { each == ((old is_traced)[edge] or result.has(edge)) }

  var strand: List<Int> = [head], last = head
  is_traced[head] = true
  while @way_after(last, widest) is some(next)
      and @way_before(next, widest) == last
      and not is_traced[next] {
    invariant @carries_flow(strand), strand[0] == head, strand[strand.size - 1] == last
    decreases is_traced.count(each => not each)

    is_traced[next] = true
    strand.push(next)
    last = next
  }

  strand
}

// The widest ways before an edge, as far back as some of its flow must have come by them.
fn Flow.lead_in(self, edge: Int, widest: [Widest]) -> List<Int> {
  proved require @has_strands(widest), @carries_flow([edge])
  claim never panics
  claim terminates
  claim @is_lead_in(result + [edge], widest)

  spec var walk: [Int] = [edge]
  var steps = List<Int>(), first = edge, staying = i128(@edges[edge].total)
  while @network.links[first].from != @network.links[edge].to
      and @way_before(first, widest) is some(earlier)
      and staying > @network.merging(earlier) {
    invariant @carries_flow(walk),
      @comes_by_widest(walk, widest),
      walk[0] == first,
      staying == @excess(walk),
      @has_excess(walk)
    invariant walk.size == steps.size + 1,
      walk[steps.size] == edge,
      every at, step in steps { walk[steps.size - 1 - at] == step }
    decreases @edges.size - steps.size

    proof closes_by_number(self, walk)
    proof stretch_is_short(self, walk)
    proof with_one_more(self, walk, earlier)
    proof is_within_throughput(self, earlier)
    proof excess_with_one_more(self, walk, earlier)
    spec walk = [earlier] + walk
    staying -= @network.merging(earlier)
    steps.push(earlier)
    first = earlier
  }

  steps.reverse()
  prove steps + [edge] == walk
  steps
}

// The widest ways after an edge, as far on as some of its flow must go by them.
fn Flow.lead_out(self, edge: Int, widest: [Widest]) -> List<Int> {
  proved require @has_strands(widest), @carries_flow([edge])
  claim never panics
  claim terminates
  claim @is_lead_out([edge] + result, widest)

  var steps = List<Int>(), last = edge, staying = i128(@edges[edge].total)
  while @network.links[last].to != @network.links[edge].from
      and @way_after(last, widest) is some(next)
      and staying > @network.bypassing(next) {
    invariant ([edge] + steps)[steps.size] == last,
      staying == @excess([edge] + steps),
      @has_excess([edge] + steps)
    decreases @edges.size - steps.size

    proof stretch_is_short(self, [edge] + steps)
    proof with_one_more(self, [edge] + steps, next)
    proof is_within_throughput(self, next)
    staying -= @network.bypassing(next)
    steps.push(next)
    last = next
  }

  steps
}
