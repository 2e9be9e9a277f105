import ./ledger { Ledger }
import ../tests/samples { flow_of }

fn loops_in(edges: Str) -> List<List<Int>> {
  flow = flow_of(edges)
  var books = Ledger.new(flow), search = LoopSearch.new(flow.network), found = List<List<Int>>()
  while search.next(books.left) is some(steps) {
    found.push(steps)
    books.peel_loop(steps)
  }

  found
}

test loops_in {
  ""                              => []
  "s>a=1 s>b=1 a>c=1 b>c=1 c>t=2" => []
  "a>b=0 b>a=0"                   => []
  "a>a=3"                         => [[0]]
  "s>a=2 a>b=5 b>a=3 b>t=2"       => [[1, 2]]
  "s>t=5 t>s=2"                   => [[0, 1]]
  "s>t=1 a>b=1 b>c=1 c>a=1"       => [[1, 2, 3]]
  "a>b=3 b>a=1 b>c=2 c>a=2"       => [[0, 2, 3], [0, 1]]
  "a>b=1 b>c=2 c>b=2 b>a=1"       => [[1, 2], [0, 3]]
  "a>b=2 a>b=1 b>a=1 b>a=2"       => [[0, 3], [1, 2]]
}
