// Why the search misses no loop.
//
// A node is *finished* once every exit that has flow left leads to a node that was finished before
// it. So when they all are, the order in which they finished ranks them, and no loop is left.

part of loops

spec fn LoopSearch.is_finished(self, node: Int) -> Bool {
  0 <= node < @marks.size and @marks[node] is :leads_to_no_loop
}

spec fn LoopSearch.finished(self) -> Int { @marks.count(mark => mark is :leads_to_no_loop) }

spec fn LoopSearch.is_dead_end(self, edge: Int, left: [Int]) -> Bool {
  0 <= edge < left.size
    and edge < @network.links.size
    and (left[edge] <= 0 or @is_finished(@network.links[edge].to))
}

// The node that the trail reaches after that many of its edges.
spec fn LoopSearch.node_at(self, depth: Int) -> Int {
  edge = @trail.get(depth - 1) else return @start
  link = @network.links.get(edge) else return @start
  link.to
}

// The trail is a walk from `start`, and the marks say just where it goes.
pub spec fn LoopSearch.has_sound_trail(self) -> Bool {
  links = @network.links
  count = @network.nodes.size
  @marks.size == count
    and @exits.size == count
    and @ranks.size == count
    and @next_rank == @finished()
    and @start <= count
    and (every node in 0..@start { @is_finished(node) })
    and (every depth, edge in @trail {
      0 <= edge < links.size
        and links[edge].from != @node_at(@trail.size)
        and links[edge].from == @node_at(depth)
        and @marks[links[edge].from] is :on_trail(place)
        and place == depth
    })
    and (@trail.is_empty() or not @is_finished(@node_at(@trail.size)))
    and (every node, mark in @marks {
      if mark is :on_trail(depth) { depth <= @trail.size and @node_at(depth) == node }
    })
    and every node, rank in @ranks { not @is_finished(node) or 0 <= rank < @finished() }
}

spec fn is_exit_at(exit: Exit, links: [Link], node: Int) -> Bool {
  0 <= exit.edge < links.size and links[exit.edge].from == node and links[exit.edge].to == exit.to
}

spec fn are_exits_at(exits: [Exit], links: [Link], node: Int) -> Bool {
  every exit in exits { is_exit_at(exit, links, node) }
}

spec fn lists(exits: [Exit], edge: Int) -> Bool {
  any exit in exits { exit.edge == edge }
}

spec fn LoopSearch.rules_out_only_dead_ends(self, left: [Int]) -> Bool {
  @exits.size == @network.nodes.size
    and (every node, exits in @exits { are_exits_at(exits.items(), @network.links, node) })
    and every edge, link in @network.links {
      lists(@exits[link.from].items(), edge) or @is_dead_end(edge, left)
    }
}

// What the search has learned so far is true of the flow that's left.
pub spec fn LoopSearch.agrees_with(self, left: [Int]) -> Bool {
  left.size == @network.links.size
    and @ranks.size == @network.nodes.size
    and (every edge in @trail { 0 <= edge < left.size and left[edge] > 0 })
    and @rules_out_only_dead_ends(left)
    and every edge, link in @network.links {
      if left[edge] > 0 and @is_finished(link.from) {
        @is_finished(link.to) and @ranks[link.to] < @ranks[link.from]
      }
    }
}

proof fn trail_is_short(search: LoopSearch) {
  require search.has_sound_trail()
  claim search.trail.size <= search.marks.size

  spec links = search.network.links
  pigeonhole_in_range(search.trail, edge => links.get(edge)?.from else 0, 0, search.marks.size)
}
