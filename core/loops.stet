// Finds loops one after another, by a depth-first search that carries on from where it stopped. All
// the calls together take a step of a heap for each edge of the network and of the loops.
//
// It leaves each node by the exit that has most left. That keeps traffic of one size together, so a
// loop tends to use up many of its edges at once, and leaves few scraps to make more loops from.

part loop_marks

import ./network { Link, Network }
import ./walks { is_open_loop, is_open_walk, is_ranked }

type Mark =
  | open
  | on_trail(Size)  // It holds how many of the trail's edges come before the node.
  | leads_to_no_loop

// `room` is what the edge had left when it was last looked at. Having `to` here spares the search a
// look far off in memory at every step.
data Exit { room: Int, edge: Int, to: Size }

pub type LoopSearch {
  pub readonly network: read Network,
  marks: List<Mark>,
  // Each node's exits, without those that are known to be on no loop.
  exits: List<Heap<Exit>>,
  // The search has walked from `start` along the edges of `trail`.
  start: Size = 0,
  pub readonly trail: List<Int> = [],
  // For each node that leads to no loop, how many others were known to before it.
  pub readonly ranks: List<Int>,
  next_rank: Int = 0,
}

pub fn LoopSearch.new(network: Network) -> LoopSearch {
  claim identical(result.network, network), result.has_sound_trail()
  claim every left: List<Int> { left.size != network.links.size or result.agrees_with(left) }

  LoopSearch {
    network,
    marks: List.filled(network.nodes.size, Mark.open),
    exits: List.filled_by(network.nodes.size, node => exits_of(network, node)),
    ranks: List.filled(network.nodes.size, 0),
  }
}

fn exits_of(network: Network, node: Size) -> Heap<Exit> {
  proved require node < network.nodes.size
  claim never panics
  claim are_exits_at(result.items(), network.links, node)
  claim every edge, link in network.links { link.from != node or lists(result.items(), edge) }

  exits = network.exits[node].map(edge => {
    Exit { room: network.links[edge].total, edge, to: network.links[edge].to }
  })

  Heap.of(exits, is_wider)
}

// Returns a loop whose edges all have flow left, if there is one. Between calls, `left` may change
// only by going down on the loop that was returned.
pub fn LoopSearch.next(edit self, left: [Int]) -> List<Int>? {
  proved require @has_sound_trail(), @agrees_with(left)
  claim never panics
  claim terminates
  claim identical(@network, old @network), @has_sound_trail(), @agrees_with(left)
  claim if result is some(steps) {
    is_open_loop(@network.links, left, steps) and every step in steps { not @trail.has(step) }
  } else {
    @ranks.size == @network.nodes.size and is_ranked(@network.links, left, @ranks)
  }

  links = @network.links
  var node = @trail_end()
  while @start < @marks.size {
    invariant identical(@network, old @network), @has_sound_trail(), @agrees_with(left)
    invariant node == @node_at(@trail.size)
    decreases (@marks.size - @start, @marks.size - @finished(), @marks.size - @trail.size)

    proof trail_is_short(self)
    exit = @widest_exit(node, left) else {
      if @marks[node] is not :leads_to_no_loop {
        @marks[node] = :leads_to_no_loop
        @ranks[node] = @next_rank
        @next_rank += 1
      }

      if @trail.pop() is none { @start += 1 }
      node = @trail_end()
      continue
    }

    @marks[node] = :on_trail(@trail.size)
    @trail.push(exit.edge)
    node = exit.to
    if @marks[node] is :on_trail(depth) {
      steps = @trail.split_off(depth)
      spec marked = @marks
      for at, step in steps {
        invariant @marks.size == marked.size,
          @finished() == marked.count(mark => mark is :leads_to_no_loop)
        invariant every each, mark in marked {
          @marks[each]
            == if mark is :on_trail(place) and depth <= place < depth + at {
              Mark.open
            } else {
              mark
            }
        }

        @marks[links[step].from] = :open
      }

      return steps
    }
  }

  none
}

fn LoopSearch.trail_end(self) -> Size {
  if @trail.last() is some(edge) { @network.links[edge].to } else { @start }
}

// Of the node's exits that could still lead to a loop, the one that has most left.
fn LoopSearch.widest_exit(edit self, node: Size, left: [Int]) -> Exit? {
  proved require @has_sound_trail(), @agrees_with(left), node < @marks.size
  claim never panics
  claim terminates
  claim identical(self, LoopSearch { ..old self, exits: @exits })
  claim @has_sound_trail(), @agrees_with(left)
  claim if result is some(exit) {
    is_exit_at(exit, @network.links, node) and not @is_dead_end(exit.edge, left)
  } else {
    every edge, link in @network.links { link.from != node or @is_dead_end(edge, left) }
  }

  // A loop only takes a node's first exit, so no other can have narrowed.
  if @exits[node].peek() is some(first) and 0 < left[first.edge] < first.room {
    @exits[node].replace_first(Exit { ..first, room: left[first.edge] }, is_wider)
  }

  while @exits[node].peek() is some(exit) {
    invariant identical(self, LoopSearch { ..old self, exits: @exits })
    invariant @has_sound_trail(), @agrees_with(left)
    decreases @exits[node].size

    if left[exit.edge] > 0 and @marks[exit.to] is not :leads_to_no_loop { return exit }
    @exits[node].pop(is_wider)
  }

  none
}

// Ties are broken by a fixed order, so that the answer doesn't depend on how the heap works.
fn is_wider(a: Exit, b: Exit) -> Bool { a.room > b.room or (a.room == b.room and a.edge < b.edge) }
