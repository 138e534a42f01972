import system { FakeLog, FakeStdout }

test "the cheapest way to Cedar isn't the one with the fewest ferries" {
  var stdout = FakeStdout.new()
  code = with Console = edit stdout, Log = FakeLog.new() { main() }
  expect code == 0
  expect stdout.out.utf8_lossy().lines() == [
    "round 0: 6 woke, 1 improved",
    "round 1: 2 woke, 2 improved",
    "round 2: 4 woke, 2 improved",
    "round 3: 4 woke, 1 improved",
    "round 4: 1 woke, 0 improved",
    "Alder: cheapest fare 0, fewest ferries 0",
    "Birch: cheapest fare 2, fewest ferries 1",
    "Cedar: cheapest fare 5, fewest ferries 1",
    "Dune: cheapest fare 6, fewest ferries 2",
    "Elm: cut off, in the group of Elm",
    "Fern: cut off, in the group of Elm",
  ]
}
