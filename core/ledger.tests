import ../tests/samples { edges_of, flow_of }

test "a route takes the least that's left on its edges" {
  flow = flow_of("s>a=5 a>t=2 a>t=3 a>b=4 b>a=4")
  var ledger = Ledger.new(flow)
  ledger.peel_loop([3, 4])
  ledger.peel_path([0, 1])
  expect ledger.left == [3, 0, 3, 0, 0]

  ledger.peel_path([0, 2])
  expect ledger.finish() == Explanation {
    paths: [Route { edges: [0, 1], weight: 2 }, Route { edges: [0, 2], weight: 3 }],
    loops: [Route { edges: [3, 4], weight: 4 }],
  }
}

test "a path takes no more than its source adds, or its sink keeps" {
  flow = Flow.new(edges_of("s>r=3 r>t=10 t>u=4"), ["s", "r"], ["t", "u"])
  var ledger = Ledger.new(flow)
  ledger.peel_path([1])
  ledger.peel_path([1, 2])
  expect ledger.paths.map(path => path.weight) == [6, 1]
}

test "the checks turn down what isn't a route" {
  flow = flow_of("s>a=5 a>t=5 a>b=4 b>a=4")
  expect is_path(flow, [0, 1]) and is_loop(flow, [2, 3])
  expect not is_loop(flow, [0, 1]) and not is_path(flow, [2, 3])

  wrong: List<List<Int>> = [[], [0], [1], [0, 4], [-1], [0, 2, 1], [0, 2, 3, 1], [2, 3, 2, 3]]
  for steps in wrong { expect not is_path(flow, steps) and not is_loop(flow, steps) }
}

test "a path can't come back to its sink" { expect not is_path(flow_of("s>t=1 t>t=1"), [0, 1]) }
