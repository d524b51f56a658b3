import system { FakeLog, FakeStdout }

test "the auditor's sample has the right size, and each branch has its share" {
  var stdout = FakeStdout.new()
  code = with Console = edit stdout, Log = FakeLog.new() { main() }
  expect code == 0

  output = stdout.out.utf8_lossy()
  lines = output.lines().map(line => line.cut(',').0)
  expect lines[0] == "Chose 100 invoices"
  expect lines[1..] == ["Leeds: 34 of 334", "York: 33 of 333", "Hull: 33 of 333"]
    or lines[1..] == ["Leeds: 33 of 334", "York: 34 of 333", "Hull: 33 of 333"]
    or lines[1..] == ["Leeds: 33 of 334", "York: 33 of 333", "Hull: 34 of 333"]
}
