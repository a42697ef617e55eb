// Rounds shares that are given in sixths of a cent.
fn round_sixths(lines: [List<Int>]) -> List<List<i128>> {
  to_cents(lines.map(line => line.map(sixths => i128(sixths) * 4620)))
}

test "the odd cent goes to the largest remainder" {
  expect round_sixths([[7, 9, 2]]) == [[1, 2, 0]]
  expect round_sixths([[-7, -9, -2]]) == [[-1, -2, 0]]
}

test "the earlier share wins a tie, and a whole share is left alone" {
  expect round_sixths([[0, 2, 2, 2]]) == [[0, 1, 0, 0]]
  expect round_sixths([[6, -3, 3]]) == [[1, 0, 0]]
}
