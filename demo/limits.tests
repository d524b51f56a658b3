import system { FakeLog, FakeStdout }

test "the large invoices are made certain, and the sample is then within the limit" {
  var stdout = FakeStdout.new()
  code = with Console = edit stdout, Log = FakeLog.new() { main() }
  expect code == 0

  output = stdout.out.utf8_lossy()
  lines = output.lines()
  expect lines.size == 4
  for i, record in [7, 2007, 4007] {
    expect lines[i] == "Invoice {record} is too large to leave to chance"
  }

  numbers = lines[3].replace(",", "").words().filter_map(word => word.to_float())
  expect numbers.size == 2 and numbers[0].abs() <= numbers[1]
}
