import random
import unravel { Edge, Flow, Imbalance }
import ./model
import ./samples { edges_of, flow_of }

test "totals that balance are kept as they were given" {
  text = each("", "s>t=0", "s>a=5 a>t=2 a>t=3", "a>b=4 b>a=4 a>a=9", "s>a=5 a>s=1 a>t=4")
  expect flow_of(text).edges == edges_of(text)
}

fn imbalances(edges: Str) -> List<Imbalance> {
  _ = flow_of(edges) catch :unbalanced(report) { return report }
  []
}

test "every interior node that doesn't balance is reported with its gap" {
  expect imbalances("s>a=10 a>b=7 b>c=7 c>t=9") == [
    Imbalance { node: "a", role: :interior, inflow: 10, outflow: 7, gap: 3 },
    Imbalance { node: "c", role: :interior, inflow: 7, outflow: 9, gap: -2 },
  ]
}

test "a dead end isn't taken for a sink" {
  expect imbalances("s>t=5 s>lost=1")
    == [Imbalance { node: "lost", role: :interior, inflow: 1, outflow: 0, gap: 1 }]
}

test "flow can't run from a sink to a source" {
  expect imbalances("t>s=2") == [
    Imbalance { node: "t", role: :sink, inflow: 0, outflow: 2, gap: -2 },
    Imbalance { node: "s", role: :source, inflow: 2, outflow: 0, gap: 2 },
  ]
}

test "a gap that doesn't fit in an Int is exact" {
  most = Int.max_value()
  expect imbalances("s>a={most} s>a={most} s>a=2").map(each => each.gap) == [i128(1 << 64)]
}

test "a negative total is refused, even if it balances" {
  expect flow_of("s>a=1 a>t=2 a>t=-1") fails :negative_total(2)
}

test "a node can't be both a source and a sink" {
  expect Flow.new(edges_of("s>t=1"), ["s", "t"], ["t"]) fails :both_source_and_sink("t")
}

test "only the first fault is named, and negative totals come first" {
  sources: List<Text> = ["s", "b", "a"]
  sinks: List<Text> = ["a", "b", "t"]
  expect Flow.new(edges_of("s>x=1 x>t=-1 x>t=-2"), sources, sinks) fails :negative_total(1)
  expect Flow.new(edges_of("s>x=1"), sources, sinks) fails :both_source_and_sink("b")
}

test "gaps are listed once each, as the edges first name their nodes" {
  expect imbalances("c>a=1 b>a=2 a>d=1 c>b=4").map(each => each.node) == ["c", "a", "b", "d"]
}

test "names are compared exactly" {
  expect imbalances("s>a=1 A>t=1").map(each => each.node) == ["a", "A"]
  expect imbalances("s>caf\u{e9}=1 cafe\u{301}>t=1").map(each => (each.node, each.gap))
    == [("caf\u{e9}", 1), ("cafe\u{301}", -1)]
}

test "a source or a sink may be listed twice, be on no edge, or be left out" {
  flow = Flow.new(edges_of("s>t=2"), ["s", "x", "s"], ["t", "t", "y"])
  expect flow.explain().paths.map(path => path.weight) == [2]
  expect Flow.new(edges_of("a>b=1 b>a=1"), [], []) succeeds
}

fn message(edges: Str, sinks: [Text]) -> Text {
  _ = Flow.new(edges_of(edges), ["s"], sinks) catch e { return "{e}" }
  "accepted"
}

test "a refusal says what's wrong" {
  expect message("s>t=-1", ["t"]) == "edge 0 has a negative total"
  expect message("", ["s"]) == `node "s" is both a source and a sink`
  expect message("a>s=3", [])
    == `the totals don't balance at 2 nodes: `
      + `node "a" receives 0 and sends 3, a gap of -3; source "s" receives 3 and sends 0, a gap of 3`
}

test "a sink that sends more than it receives is named as a sink" {
  expect message("s>t=2 t>u=5", ["t", "u"])
    == `the totals don't balance: sink "t" receives 2 and sends 5, a gap of -3`
}

test "a refusal begins with how many nodes don't balance, unless it's just one" {
  expect message("s>a=5 a>b=3 b>t=4", ["t"])
    == `the totals don't balance at 2 nodes: `
      + `node "a" receives 5 and sends 3, a gap of 2; node "b" receives 3 and sends 4, a gap of -1`
  expect message("s>a=5 a>b=3 b>t=3", ["t"])
    == `the totals don't balance: node "a" receives 5 and sends 3, a gap of 2`
}

test "a refusal counts 100 nodes, and goes on to name them all" {
  gaps = List.filled_by(100, at => "node \"n{at}\" receives 1 and sends 0, a gap of 1")
  expect message(List.filled_by(100, at => "s>n{at}=1").join(" "), [])
    == "the totals don't balance at 100 nodes: {gaps.join("; ")}"
}

test "the start of any refusal tells how many gaps the rest of it lists" (seed: u64) {
  var rng = random.new(seed)
  nodes = 1 + rng.below([3, 300][rng.below(2)])
  edges = List.filled_by(1 + rng.below(nodes), _ => "s>n{rng.below(nodes)}=1").join(" ")
  wrong = Set.of(edges_of(edges).map(edge => edge.to)).size

  (start, rest) = message(edges, []).cut(':')
  expect start.words().filter_map(word => word.to_int()) == if wrong == 1 { [] } else { [wrong] }
  expect rest?.count("a gap of") == wrong
}

type Place = s | t | a | b

test "any totals are either explained or reported" (given: List<(Place, Place, u8)>) {
  edges = given.map(((from, to, total)) => Edge { from: from.name, to: to.name, total: total % 3 })
  var gaps = Map<Text, i128>()
  for place in Place.all {
    gap = -model.surplus(edges, place.name)
    if (gap > 0 and place != :t) or (gap < 0 and place != :s) { gaps[place.name] = gap }
  }

  flow = Flow.new(edges, ["s"], ["t"]) catch :unbalanced(report) {
    expect report.size == gaps.size and Map.of(report, each => (each.node, each.gap)) == gaps
    return
  }

  expect gaps.is_empty()
  expect flow.explain().paths.sum(path => path.weight) == model.surplus(edges, "s")
}
