// Finds loops one after another, by a depth-first search that carries on from where it stopped. All
// the calls together take time in proportion to the network's size plus the lengths of the loops.

import ./network { Network }

type Mark =
  | open
  | on_trail(Size)  // It holds how many of the trail's edges come before the node.
  | leads_to_no_loop

pub type LoopSearch {
  network: read Network,
  marks: List<Mark>,
  // How many of each node's exits are known to be on no loop.
  ruled_out: List<Size>,
  // The search has walked from `start` along the edges of `trail`.
  start: Size = 0,
  trail: List<Int> = [],
}

pub fn LoopSearch.new(network: Network) -> LoopSearch {
  count = network.nodes.size
  LoopSearch { network, marks: List.filled(count, Mark.open), ruled_out: List.filled(count, 0) }
}

// Returns a loop whose edges all have flow left, if there is one. Between calls, `left` may change
// only by going down on the loop that was returned.
pub fn LoopSearch.next(edit self, left: [Int]) -> List<Int>? {
  links = @network.links
  while @start < @marks.size {
    node = if @trail.last() is some(edge) { links[edge].to } else { @start }
    edge = @open_exit(node, left) else {
      @marks[node] = :leads_to_no_loop
      if @trail.pop() is none { @start += 1 }
      continue
    }

    @marks[node] = :on_trail(@trail.size)
    @trail.push(edge)
    if @marks[links[edge].to] is :on_trail(depth) {
      steps = @trail.split_off(depth)
      for step in steps { @marks[links[step].from] = :open }
      return steps
    }
  }

  none
}

// The node's first exit that could still lead to a loop.
fn LoopSearch.open_exit(edit self, node: Size, left: [Int]) -> Int? {
  while @network.exits[node].get(@ruled_out[node]) is some(edge) {
    if left[edge] > 0 and @marks[@network.links[edge].to] is not :leads_to_no_loop { return edge }
    @ruled_out[node] += 1
  }

  none
}
