import system { FakeLog, FakeStdout }

test "the large invoices are made certain, and the sample is then within the limit" {
  var stdout = FakeStdout.new()
  code = with Console = edit stdout, Log = FakeLog.new() { main() }
  expect code == 0

  output = stdout.out.utf8_lossy()
  lines = output.lines()
  expect lines.size == 2 and lines[0] == "The limit needs 3 more invoices to be certain"

  numbers = lines[1].replace(",", "").words().filter_map(word => word.to_float())
  expect numbers.size == 2 and numbers[0].abs() <= numbers[1]
}

test "a limit that needs every invoice to be certain isn't followed" {
  ledger = List
    .filled_by(5000, i => F64(100 + i % 400))
    .map(dollars => Invoice { dollars, probability: 50.0 * dollars / 1_477_500.0 })
  var invoices = copy ledger, stdout = FakeStdout.new()
  with Console = edit stdout { audit(edit invoices, limit: 14_775.0) }
  expect invoices == ledger
  expect stdout.out.utf8_lossy()
    == "The limit needs 5000 more invoices to be certain\n"
      + "That's too many to audit, so think again about the limit\n"
}
