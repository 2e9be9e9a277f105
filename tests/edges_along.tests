// The edges that `edges_along` gives for some names.

import ./samples { flow_of, named }

fn looked_up(nodes: Str) -> Text {
  "{flow_of("s>a=2 a>b=2 b>t=1 b>t=1").edges_along(named(nodes))}" catch e { "{e}" }
}

test looked_up {
  "sab" => "[0, 1]"
  "s"   => "a stretch needs at least one edge"
  "as"  => `no edge leads from "a" to "s"`
  "sax" => `no edge leads from "a" to "x"`
  "xa"  => `no edge leads from "x" to "a"`
  "abt" => `more than one edge leads from "b" to "t"`
}
