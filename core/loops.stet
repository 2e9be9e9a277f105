// Finds loops one after another, by a depth-first search that carries on from where it stopped. All
// the calls together take time in proportion to the network's size plus the lengths of the loops.

part loop_marks

import ./network { Network }
import ./walks { is_open_loop, is_open_walk, is_ranked }

type Mark =
  | open
  | on_trail(Size)  // It holds how many of the trail's edges come before the node.
  | leads_to_no_loop

pub type LoopSearch {
  pub readonly network: read Network,
  marks: List<Mark>,
  // How many of each node's exits are known to be on no loop.
  ruled_out: List<Size>,
  // The search has walked from `start` along the edges of `trail`.
  start: Size = 0,
  pub readonly trail: List<Int> = [],
  // For each node that leads to no loop, how many others were known to before it.
  pub readonly ranks: ProofOnly<List<Int>>,
}

pub fn LoopSearch.new(network: Network) -> LoopSearch {
  claim identical(result.network, network), result.has_sound_trail()
  claim every left: List<Int> { left.size != network.links.size or result.agrees_with(left) }

  count = network.nodes.size
  LoopSearch {
    network,
    marks: List.filled(count, Mark.open),
    ruled_out: List.filled(count, 0),
    ranks: proof_only(network.nodes.map(_ => 0)),
  }
}

// Returns a loop whose edges all have flow left, if there is one. Between calls, `left` may change
// only by going down on the loop that was returned.
pub fn LoopSearch.next(edit self, left: [Int]) -> List<Int>? {
  proved require @has_sound_trail(), @agrees_with(left)
  claim never panics
  claim terminates
  claim identical(@network, old @network), @has_sound_trail(), @agrees_with(left)
  claim if result is some(steps) {
    is_open_loop(@network.links, left, steps) and every step in steps { not @trail.has(step) }
  } else {
    @ranks.size == @network.nodes.size and is_ranked(@network.links, left, @ranks)
  }

  links = @network.links
  while @start < @marks.size {
    invariant identical(@network, old @network), @has_sound_trail(), @agrees_with(left)
    decreases (@marks.size - @start, @marks.size - @finished(), @marks.size - @trail.size)

    proof trail_is_short(self)
    node = if @trail.last() is some(edge) { links[edge].to } else { @start }
    edge = @open_exit(node, left) else {
      @ranks =
        proof_only(if @is_finished(node) { @ranks } else { @ranks.with_item_at(node, @finished()) })
      @marks[node] = :leads_to_no_loop
      if @trail.pop() is none { @start += 1 }
      continue
    }

    @marks[node] = :on_trail(@trail.size)
    @trail.push(edge)
    if @marks[links[edge].to] is :on_trail(depth) {
      steps = @trail.split_off(depth)
      spec marked = @marks
      for at, step in steps {
        invariant @marks.size == marked.size,
          @finished() == marked.count(mark => mark is :leads_to_no_loop)
        invariant every each, mark in marked {
          @marks[each]
            == if mark is :on_trail(place) and depth <= place < depth + at {
              Mark.open
            } else {
              mark
            }
        }

        @marks[links[step].from] = :open
      }

      return steps
    }
  }

  none
}

// The node's first exit that could still lead to a loop.
fn LoopSearch.open_exit(edit self, node: Size, left: [Int]) -> Int? {
  proved require @has_sound_trail(), @agrees_with(left), node < @marks.size
  claim identical(self, LoopSearch { ..old self, ruled_out: @ruled_out })
  claim @has_sound_trail(), @agrees_with(left)
  claim if result is some(edge) {
    0 <= edge < left.size and @network.links[edge].from == node and not @is_dead_end(edge, left)
  } else {
    every edge, link in @network.links { link.from != node or @is_dead_end(edge, left) }
  }

  while @network.exits[node].get(@ruled_out[node]) is some(edge) {
    decreases @network.exits[node].size - @ruled_out[node]

    if left[edge] > 0 and @marks[@network.links[edge].to] is not :leads_to_no_loop { return edge }
    @ruled_out[node] += 1
  }

  none
}
