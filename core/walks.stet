// Terms and lemmas for walks along the edges that still have flow left. None of this is compiled.

import ./network { Link }

// One or more edges in a row, which all have flow left.
pub spec fn is_open_walk(links: [Link], left: [Int], steps: [Int]) -> Bool {
  steps.size > 0
    and (every step in steps {
      0 <= step < links.size and step < left.size and left[step] > 0
    })
    and every at in 1..steps.size { links[steps[at - 1]].to == links[steps[at]].from }
}

pub spec fn is_open_loop(links: [Link], left: [Int], steps: [Int]) -> Bool {
  is_open_walk(links, left, steps)
    and links[steps[steps.size - 1]].to == links[steps[0]].from
    and every at in 0..steps.size {
      every earlier in 0..at { links[steps[earlier]].from != links[steps[at]].from }
    }
}

// A path of that weight could be taken along the walk. Its edges have that much left, its first
// node has that much more to send, and its last has that much more to receive.
pub spec fn can_carry(
  links: [Link],
  left: [Int],
  surplus: [i128],
  steps: [Int],
  weight: Int,
) -> Bool {
  weight > 0
    and is_open_walk(links, left, steps)
    and (every step in steps { left[step] >= weight })
    and (surplus.get(links[steps[0]].from) else 0) >= weight
    and (surplus.get(links[steps[steps.size - 1]].to) else 0) <= -weight
}

pub spec fn never_returns(links: [Link], steps: [Int]) -> Bool {
  (every step in steps { 0 <= step < links.size }) and every at in 0..steps.size {
    every earlier in 0..=at { links[steps[earlier]].from != links[steps[at]].to }
  }
}

// Every edge that has flow left leads to a node of lower rank. That's how a proof knows that
// there's no loop, and that a walk comes to an end.
pub spec fn is_ranked(links: [Link], left: [Int], ranks: [Int]) -> Bool {
  left.size == links.size
    and (every rank in ranks { 0 <= rank < ranks.size })
    and every edge, link in links {
      link.from < ranks.size
        and link.to < ranks.size
        and (left[edge] <= 0 or ranks[link.to] < ranks[link.from])
    }
}

// So a walk never comes back to a node.
pub proof fn only_descends(links: [Link], left: [Int], ranks: [Int], steps: [Int]) {
  require is_ranked(links, left, ranks), is_open_walk(links, left, steps)
  claim every at in 0..steps.size {
    every earlier in 0..at {
      ranks[links[steps[at]].from] <= ranks[links[steps[earlier]].to]
    }
  }

  claim never_returns(links, steps)

  if steps.size > 1 { only_descends(links, left, ranks, steps[..steps.size - 1]) }
}
