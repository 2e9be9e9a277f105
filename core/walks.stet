// Terms and lemmas for walks along the edges that still have flow left. None of this is compiled.

import ./network { Link }

// One or more edges in a row, which all have flow left.
pub spec fn is_open_walk(links: [Link], left: [Int], steps: [Int]) -> Bool {
  steps.size > 0
    and (every step in steps {
      0 <= step < links.size and step < left.size and left[step] > 0
    })
    and every at in 1..steps.size { links[steps[at - 1]].to == links[steps[at]].from }
}

pub spec fn is_open_loop(links: [Link], left: [Int], steps: [Int]) -> Bool {
  is_open_walk(links, left, steps)
    and links[steps[steps.size - 1]].to == links[steps[0]].from
    and every at in 0..steps.size {
      every earlier in 0..at { links[steps[earlier]].from != links[steps[at]].from }
    }
}

// A path of that weight could be taken along the walk. Its edges have that much left, its first
// node has that much more to send, and its last has that much more to receive.
pub spec fn can_carry(
  links: [Link],
  left: [Int],
  surplus: [i128],
  steps: [Int],
  weight: Int,
) -> Bool {
  weight > 0
    and is_open_walk(links, left, steps)
    and (every step in steps { left[step] >= weight })
    and (surplus.get(links[steps[0]].from) else 0) >= weight
    and (surplus.get(links[steps[steps.size - 1]].to) else 0) <= -weight
}

pub spec fn never_returns(links: [Link], steps: [Int]) -> Bool {
  (every step in steps { 0 <= step < links.size }) and every at in 0..steps.size {
    every earlier in 0..=at { links[steps[earlier]].from != links[steps[at]].to }
  }
}

// Every edge that has flow left leads to a node of lower rank. That's how a proof knows that
// there's no loop, and that a walk comes to an end.
pub spec fn is_ranked(links: [Link], left: [Int], ranks: [Int]) -> Bool {
  left.size == links.size
    and (every rank in ranks { 0 <= rank < ranks.size })
    and every edge, link in links {
      link.from < ranks.size
        and link.to < ranks.size
        and (left[edge] <= 0 or ranks[link.to] < ranks[link.from])
    }
}

// So a walk never comes back to a node.
pub proof fn only_descends(links: [Link], left: [Int], ranks: [Int], steps: [Int]) {
  require is_ranked(links, left, ranks), is_open_walk(links, left, steps)
  claim every at in 0..steps.size {
    every earlier in 0..at {
      ranks[links[steps[at]].from] <= ranks[links[steps[earlier]].to]
    }
  }

  claim never_returns(links, steps), steps.all_distinct(step => step), steps.size <= links.size

  if steps.size > 1 { only_descends(links, left, ranks, steps[..steps.size - 1]) }
  pigeonhole_in_range(steps, step => step, 0, links.size)
}

pub spec fn has_no_exit(links: [Link], left: [Int], node: Int) -> Bool {
  every edge, link in links { link.from != node or (left.get(edge) else 0) <= 0 }
}

pub spec fn has_no_entry(links: [Link], left: [Int], node: Int) -> Bool {
  every edge, link in links { link.to != node or (left.get(edge) else 0) <= 0 }
}

// Makes a walk longer at both ends, for as long as there's an edge with flow left.
pub spec fn extended(links: [Link], left: [Int], ranks: [Int], steps: [Int]) -> [Int] {
  require is_ranked(links, left, ranks), is_open_walk(links, left, steps)
  decreases ranks.size - ranks[links[steps[0]].from] + ranks[links[steps[steps.size - 1]].to]
  claim is_open_walk(links, left, result), every step in steps { result.has(step) }
  claim has_no_entry(links, left, links[result[0]].from)
  claim has_no_exit(links, left, links[result[result.size - 1]].to)

  start = links[steps[0]].from
  end = links[steps[steps.size - 1]].to
  edges = range_list(0, links.size)
  if edges.find_where(edge => left[edge] > 0 and links[edge].from == end) is some(exit) {
    return extended(links, left, ranks, steps + [exit])
  }

  if edges.find_where(edge => left[edge] > 0 and links[edge].to == start) is some(entry) {
    return extended(links, left, ranks, [entry] + steps)
  }

  steps
}
