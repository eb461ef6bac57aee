test "a score runs from bare paper to the machine's attempt" {
  expect Score { error: 50, lowest: 10, untyped: 50 }.percent() == 0
  expect Score { error: 20, lowest: 10, untyped: 50 }.percent() == 75
  expect Score { error: 10, lowest: 10, untyped: 50 }.percent() == 100
}

test "worse than bare paper is 0, and a near miss is 99" {
  expect Score { error: 90, lowest: 10, untyped: 50 }.percent() == 0
  expect Score { error: 11, lowest: 10, untyped: 9000 }.percent() == 99
  expect Score { error: 3, lowest: 0, untyped: 0 }.percent() == 0
}
