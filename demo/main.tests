import system { FakeLog, FakeStdout }

test "the demo finds what Albert and Bernard should say" {
  var stdout = FakeStdout.new()
  code = with Console = edit stdout, Log = FakeLog.new() { main() }
  expect code == 0
  expect stdout.out.utf8_lossy().lines() == [
    "Is it true that Albert knows the date? No.",
    "  Doubt: given July 16, Albert doesn't know the date, as it could be July 14.",
    "Is it true that Albert knows that Bernard doesn't know the date? Yes.",
    "  Doubt: given July 16, Bernard doesn't know the date, as it could be May 16.",
    "Announced: Albert knows that Bernard doesn't know the date.",
    "  That leaves July 14, July 16, August 14, August 15, August 17.",
    "Announced: Bernard knows the date.",
    "  That leaves July 16, August 15, August 17.",
    "Is it true that it's common knowledge among Albert, Bernard that (Albert knows the date and Bernard knows the date)? Yes.",
  ]
}
