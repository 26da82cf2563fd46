import system { FakeLog, FakeStdout }

test "the demo prints its logs, and then what they say" {
  var stdout = FakeStdout.new()
  code = with Console = edit stdout, Log = FakeLog.new() { main() }
  expect code == 0
  printed = stdout.out.utf8_lossy()
  expect printed.lines()[7..] == [
    "bank#2 and shop#1: after",
    "bank#2 and depot#1: concurrent",
    "bank#2 and depot#2: before",
    `proposed cut:      {bank: 1, depot: 1, shop: 2}`,
    `consistent before: {bank: 1, depot: 1, shop: 1}`,
    `consistent after:  {bank: 2, depot: 1, shop: 2}`,
    `rejected: bank#2 is stamped {bank: 2}, but should be {bank: 2, shop: 1}`,
  ]
}
