// Finds walks that between them contain every certain stretch, without explaining the flow. An
// explanation can be far larger than the list of stretches, and far slower to find.
//
// Take a certain stretch's narrowest edge. Less than that edge carries can join or leave the
// stretch, so each edge before it is the widest way into a node, and each edge after it is the
// widest way out of one. The stretch is therefore on that edge's *line*, which goes back by the
// widest ways in, and on by the widest ways out.
//
// A node's widest way in and its widest way out have the same line, so such pairs are joined into
// *strands*, and each strand's line is followed once. It's only followed for as long as some of the
// strand's flow must stay on it, and for no more than one turn of a loop, so the work is in
// proportion to the edges plus the stretches.

part of unravel

// A node's widest way in and way out, among the edges that carry flow.
data Widest { entry: Int? = none, exit: Int? = none }

fn widest_ways(numbered: Network) -> List<Widest> {
  claim never panics
  claim are_widest(result, numbered, numbered.links.size)

  links = numbered.links
  var widest = List.filled(numbered.nodes.size, Widest {})
  for edge, link in links {
    invariant are_widest(widest, numbered, edge)

    if link.total > total_of(widest[link.to].entry, links) { widest[link.to].entry = edge }
    if link.total > total_of(widest[link.from].exit, links) { widest[link.from].exit = edge }
  }

  widest
}

fn total_of(way: Int?, links: [Link]) -> Int {
  if way is some(edge) { links[edge].total } else { 0 }
}

// The widest way into the node where an edge starts.
fn Flow.way_before(self, edge: Int, widest: [Widest]) -> Int? {
  widest[@network.links[edge].from].entry
}

// The widest way out of the node where an edge ends.
fn Flow.way_after(self, edge: Int, widest: [Widest]) -> Int? {
  widest[@network.links[edge].to].exit
}

fn Flow.starts_a_strand(self, edge: Int, widest: [Widest]) -> Bool {
  proved require @has_strands(widest), 0 <= edge < @edges.size
  claim never panics

  node = widest[@network.links[edge].from]
  @network.links[edge].total > 0 and (node.entry is none or node.exit != edge)
}

// As much of the strand's line as a certain stretch could use.
fn Flow.line_of(self, take strand: List<Int>, widest: [Widest]) -> List<Int> {
  proved require @has_strands(widest), @is_strand(strand, widest)
  claim never panics
  claim terminates
  claim @carries_flow(result)
  claim every steps: List<Int> {
    not (old strand).has(@narrowest_of(steps)) or travels(result, steps)
  }

  before = @lead_in(strand[0], widest)
  after = @lead_out(strand[strand.size - 1], widest)
  proof parts_make_a_line(self, widest, before, strand, after)
  spec line = before + strand + after
  prove every steps: List<Int> {
    if strand.has(@narrowest_of(steps)) { travels(line, steps) }
  } by {
    is_on_its_line(self, widest, line, before.size, before.size + strand.size, steps)
  }

  before + strand + after
}

// It marks the strand's edges, and so a ring ends where it began.
fn Flow.strand_from(self, head: Int, widest: [Widest], edit is_traced: List<Bool>) -> List<Int> {
  proved require @has_strands(widest), @carries_flow([head]), is_traced.size == @edges.size
  claim never panics
  claim terminates
  claim @is_strand(result, widest), result[0] == head, is_traced.size == @edges.size
  claim every edge, each in is_traced { each == ((old is_traced)[edge] or result.has(edge)) }

  var strand: List<Int> = [head], last = head
  is_traced[head] = true
  while @way_after(last, widest) is some(next)
      and @way_before(next, widest) == last
      and not is_traced[next] {
    invariant @carries_flow(strand), strand[0] == head, strand[strand.size - 1] == last
    decreases is_traced.count(each => not each)

    is_traced[next] = true
    strand.push(next)
    last = next
  }

  strand
}

// The widest ways before an edge, as far back as some of its flow must have come by them.
fn Flow.lead_in(self, edge: Int, widest: [Widest]) -> List<Int> {
  proved require @has_strands(widest), @carries_flow([edge])
  claim never panics
  claim terminates
  claim @is_lead_in(result + [edge], widest)

  spec var walk: [Int] = [edge]
  var steps = List<Int>(), first = edge, staying = i128(@edges[edge].total)
  while @network.links[first].from != @network.links[edge].to
      and @way_before(first, widest) is some(earlier)
      and staying > @network.merging(earlier) {
    invariant @carries_flow(walk),
      @comes_by_widest(walk, widest),
      walk[0] == first,
      staying == @excess(walk),
      @has_excess(walk)
    invariant walk.size == steps.size + 1,
      walk[steps.size] == edge,
      every at, step in steps { walk[steps.size - 1 - at] == step }
    decreases @edges.size - steps.size

    proof closes_by_number(self, walk)
    proof stretch_is_short(self, walk)
    proof with_one_more(self, walk, earlier)
    proof is_within_traffic(self, earlier)
    proof excess_with_one_more(self, walk, earlier)
    spec walk = [earlier] + walk
    staying -= @network.merging(earlier)
    steps.push(earlier)
    first = earlier
  }

  steps.reverse()
  prove steps + [edge] == walk
  steps
}

// The widest ways after an edge, as far on as some of its flow must go by them.
fn Flow.lead_out(self, edge: Int, widest: [Widest]) -> List<Int> {
  proved require @has_strands(widest), @carries_flow([edge])
  claim never panics
  claim terminates
  claim @is_lead_out([edge] + result, widest)

  var steps = List<Int>(), last = edge, staying = i128(@edges[edge].total)
  while @network.links[last].to != @network.links[edge].from
      and @way_after(last, widest) is some(next)
      and staying > @network.bypassing(next) {
    invariant ([edge] + steps)[steps.size] == last,
      staying == @excess([edge] + steps),
      @has_excess([edge] + steps)
    decreases @edges.size - steps.size

    proof stretch_is_short(self, [edge] + steps)
    proof with_one_more(self, [edge] + steps, next)
    proof is_within_traffic(self, next)
    staying -= @network.bypassing(next)
    steps.push(next)
    last = next
  }

  steps
}
