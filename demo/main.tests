import system { FakeLog, FakeStdout }

const expected = """
  One way to explain the morning:
     60  port > hub > south > shops
     30  airport > hub > north > shops
     10  port > hub > north > shops
  Whatever really happened, at least:
     30  port > hub > south > shops
     30  airport > hub
     10  port > hub > north > shops
  Parcels that must have gone from the airport to the north: 0
  If 5 had gone round in a circle:
     60  port > hub > south > shops
     30  airport > hub > north > shops
     10  port > hub > north > shops
      5  hub > customs > hub
  If only 2 of those had come back:
    node "hub" receives 102 and sends 105, a gap of -3
    node "customs" receives 5 and sends 2, a gap of 3
  """

test "the demo explains the morning's parcels" {
  var stdout = FakeStdout.new()
  code = with Console = edit stdout, Log = FakeLog.new() { main() }
  expect code == 0 and stdout.out.utf8_lossy() == expected + "\n"
}
