import system { FakeStdout }

test "the payment that took the most work is the one that's refused" {
  var stdout = FakeStdout.new()
  _ = with Console = edit stdout { main() }
  expect stdout.out.utf8_lossy() == "Ann has 20\nCy has 140\nDi has 140\nBo has 100\n"
}
