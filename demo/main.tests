import system { FakeLog, FakeStdout }

test "the auditor's sample has the right size and the right share of each region" {
  var stdout = FakeStdout.new()
  code = with Console = edit stdout, Log = FakeLog.new() { main() }
  expect code == 0

  output = stdout.out.utf8_lossy()
  lines = output.lines()
  expect lines[0].starts_with("Chose 100 invoices")
  expect lines[2..5].map(line => line.words().list()[..3].join(" "))
    == ["invoices 2000 0", "north 1000 0", "south 600 0"]
}
