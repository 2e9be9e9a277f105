// Finds loops one after another, by a depth-first search that carries on from where it stopped. All
// the calls together take time in proportion to the network's size plus the lengths of the loops.

import ./network { Network }
import ./walks { is_open_loop, is_open_walk, is_ranked }

type Mark =
  | open
  | on_trail(Size)  // It holds how many of the trail's edges come before the node.
  | leads_to_no_loop

pub type LoopSearch {
  pub readonly network: read Network,
  marks: List<Mark>,
  // How many of each node's exits are known to be on no loop.
  ruled_out: List<Size>,
  // The search has walked from `start` along the edges of `trail`.
  start: Size = 0,
  pub readonly trail: List<Int> = [],
  // For each node that leads to no loop, how many others were known to before it.
  pub readonly ranks: ProofOnly<List<Int>>,
}

pub fn LoopSearch.new(network: Network) -> LoopSearch {
  claim identical(result.network, network), result.has_sound_trail()
  claim every left: List<Int> { left.size != network.links.size or result.agrees_with(left) }

  count = network.nodes.size
  LoopSearch {
    network,
    marks: List.filled(count, Mark.open),
    ruled_out: List.filled(count, 0),
    ranks: proof_only(network.nodes.map(_ => 0)),
  }
}

// Returns a loop whose edges all have flow left, if there is one. Between calls, `left` may change
// only by going down on the loop that was returned.
pub fn LoopSearch.next(edit self, left: [Int]) -> List<Int>? {
  proved require @has_sound_trail(), @agrees_with(left)
  claim never panics
  claim terminates
  claim identical(@network, old @network), @has_sound_trail(), @agrees_with(left)
  claim if result is some(steps) {
    is_open_loop(@network.links, left, steps) and every step in steps { not @trail.has(step) }
  } else {
    @ranks.size == @network.nodes.size and is_ranked(@network.links, left, @ranks)
  }

  links = @network.links
  while @start < @marks.size {
    invariant identical(@network, old @network), @has_sound_trail(), @agrees_with(left)
    decreases (@marks.size - @start, @marks.size - @finished(), @marks.size - @trail.size)

    proof trail_is_short(self)
    node = if @trail.last() is some(edge) { links[edge].to } else { @start }
    edge = @open_exit(node, left) else {
      @ranks =
        proof_only(if @is_finished(node) { @ranks } else { @ranks.with_item_at(node, @finished()) })
      @marks[node] = :leads_to_no_loop
      if @trail.pop() is none { @start += 1 }
      continue
    }

    @marks[node] = :on_trail(@trail.size)
    @trail.push(edge)
    if @marks[links[edge].to] is :on_trail(depth) {
      steps = @trail.split_off(depth)
      spec marked = @marks
      for at, step in steps {
        invariant @marks.size == marked.size,
          @finished() == marked.count(mark => mark is :leads_to_no_loop)
        invariant every each, mark in marked {
          @marks[each]
            == if mark is :on_trail(place) and depth <= place < depth + at {
              Mark.open
            } else {
              mark
            }
        }

        @marks[links[step].from] = :open
      }

      return steps
    }
  }

  none
}

// The node's first exit that could still lead to a loop.
fn LoopSearch.open_exit(edit self, node: Size, left: [Int]) -> Int? {
  proved require @has_sound_trail(), @agrees_with(left), node < @marks.size
  claim identical(self, LoopSearch { ..old self, ruled_out: @ruled_out })
  claim @has_sound_trail(), @agrees_with(left)
  claim if result is some(edge) {
    0 <= edge < left.size and @network.links[edge].from == node and not @is_dead_end(edge, left)
  } else {
    every edge, link in @network.links { link.from != node or @is_dead_end(edge, left) }
  }

  while @network.exits[node].get(@ruled_out[node]) is some(edge) {
    decreases @network.exits[node].size - @ruled_out[node]

    if left[edge] > 0 and @marks[@network.links[edge].to] is not :leads_to_no_loop { return edge }
    @ruled_out[node] += 1
  }

  none
}

spec fn LoopSearch.is_finished(self, node: Int) -> Bool {
  0 <= node < @marks.size and @marks[node] is :leads_to_no_loop
}

spec fn LoopSearch.finished(self) -> Int { @marks.count(mark => mark is :leads_to_no_loop) }

spec fn LoopSearch.is_dead_end(self, edge: Int, left: [Int]) -> Bool {
  0 <= edge < left.size
    and edge < @network.links.size
    and (left[edge] <= 0 or @is_finished(@network.links[edge].to))
}

// The node that the trail reaches after that many of its edges.
spec fn LoopSearch.node_at(self, depth: Int) -> Int {
  edge = @trail.get(depth - 1) else return @start
  link = @network.links.get(edge) else return @start
  link.to
}

// The trail is a walk from `start`, and the marks say just where it goes.
pub spec fn LoopSearch.has_sound_trail(self) -> Bool {
  links = @network.links
  count = @network.nodes.size
  @marks.size == count
    and @ruled_out.size == count
    and @ranks.size == count
    and @start <= count
    and (every node in 0..@start { @is_finished(node) })
    and (every depth, edge in @trail {
      0 <= edge < links.size
        and links[edge].from != @node_at(@trail.size)
        and links[edge].from == @node_at(depth)
        and @marks[links[edge].from] is :on_trail(place)
        and place == depth
    })
    and (@trail.is_empty() or not @is_finished(@node_at(@trail.size)))
    and (every node, mark in @marks {
      if mark is :on_trail(depth) { depth <= @trail.size and @node_at(depth) == node }
    })
    and every node, rank in @ranks { not @is_finished(node) or 0 <= rank < @finished() }
}

spec fn LoopSearch.rules_out_only_dead_ends(self, left: [Int]) -> Bool {
  @ruled_out.size == @network.exits.size and every node, exits in @network.exits {
    every at, edge in exits { at >= @ruled_out[node] or @is_dead_end(edge, left) }
  }
}

// What the search has learned so far is true of the flow that's left.
pub spec fn LoopSearch.agrees_with(self, left: [Int]) -> Bool {
  left.size == @network.links.size
    and @ranks.size == @network.nodes.size
    and (every edge in @trail { 0 <= edge < left.size and left[edge] > 0 })
    and @rules_out_only_dead_ends(left)
    and every edge, link in @network.links {
      if left[edge] > 0 and @is_finished(link.from) {
        @is_finished(link.to) and @ranks[link.to] < @ranks[link.from]
      }
    }
}

proof fn trail_is_short(search: LoopSearch) {
  require search.has_sound_trail()
  claim search.trail.size <= search.marks.size

  spec links = search.network.links
  pigeonhole_in_range(search.trail, edge => links.get(edge)?.from else 0, 0, search.marks.size)
}
