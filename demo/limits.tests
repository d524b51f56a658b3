import system { FakeLog, FakeStdout }

test "the large invoices are made certain, and the sample is then within the limit" {
  var stdout = FakeStdout.new()
  code = with Console = edit stdout, Log = FakeLog.new() { main() }
  expect code == 0

  output = stdout.out.utf8_lossy()
  lines = output.lines()
  expect lines.size == 2 and lines[0] == "The limit needs 3 more invoices to be certain"

  numbers = lines[1].replace(",", "").words().filter_map(word => word.to_float())
  expect numbers.size == 2 and numbers[0].abs() <= numbers[1]
}
