// Ways to make edges and flows for the other tests.

import unravel { Edge, Flow }

// Reads edges that are written as in "s>a=5 a>t=5".
pub fn edges_of(text: Str) -> List<Edge> {
  text.words().map(word => {
    (from, rest) = word.cut('>')
    (to, total) = (rest else panic("an edge has a >")).cut('=')
    Edge { from, to, total: total?.to_int() else panic("an edge ends with its total") }
  })
}

// A flow from "s" to "t".
pub fn flow_of(text: Str) -> Flow { Flow.new(edges_of(text), ["s"], ["t"]) }
