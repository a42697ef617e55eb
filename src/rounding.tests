// Rounds shares that are given in sixths of a cent.
fn round_sixths(lines: [List<Int>]) -> List<List<i128>> {
  to_cents(lines.map(line => line.map(sixths => i128(sixths) * 60_060)), lines[0].size)
}

test "the odd cent goes to the largest remainder" {
  expect round_sixths([[7, 9, 2]]) == [[1, 2, 0]]
  expect round_sixths([[-7, -9, -2]]) == [[-1, -2, 0]]
}

test "the earlier share wins a tie, and a whole share is left alone" {
  expect round_sixths([[0, 2, 2, 2]]) == [[0, 1, 0, 0]]
  expect round_sixths([[6, -3, 3]]) == [[1, 0, 0]]
}

test "one step doesn't win the odd cent on every line" {
  rounded = round_sixths(List.filled(100, [3, 3]))
  expect rounded.sum(line => line[0]) == 50 and rounded.sum(line => line[1]) == 50
}

test "gains and losses that cancel across lines make a step of zero" {
  // By itself, each line would round the first share up.
  rounded = round_sixths([[3, 3], [-3, 3]])
  expect rounded.sum(line => line[0]) == 0 and rounded.sum(line => line[1]) == 1
}

test "a cent is passed along a chain, between steps with no line in common" {
  // Line by line, the steps would be 2, 2 and 0 cents. The exact ones are 1, 2 and 1.
  expect round_sixths([[3, 3, 0], [3, 3, 0], [0, 3, 3], [0, 3, 3]])
    == [[0, 1, 0], [1, 0, 0], [0, 0, 1], [0, 1, 0]]
}

type Sixths = Int where -7 <= it <= 7

// The slow model: tries every way to round each share up or down that keeps each line's sum, and
// returns the least sum of the squares of the steps' errors. `errors` are those of earlier lines.
fn least_error(lines: [List<Int>], errors: [Int]) -> Int {
  line = lines.first() else return errors.sum(error => error * error)
  var least = Int.max_value()
  for ups in 0..1 << line.size {
    moves = List.filled_by(line.size, i => 6 * ((ups >> i) & 1) - line[i].floor_mod(6))
    if moves.sum() != 0 or moves.has(6) { continue }
    least =
      min(least, least_error(lines[1..], List.filled_by(line.size, i => errors[i] + moves[i])))
  }

  least
}

test "no other rounding has steps that are closer to the exact ones" (drawn: [[Sixths; 3]; 5]) {
  lines: List<List<Int>> = drawn.map(line => [line[0], line[1], line[2], 6 - line.sum()])
  rounded = round_sixths(lines)
  errors =
    List.filled_by(4, i => Int(rounded.sum(line => line[i])) * 6 - lines.sum(line => line[i]))
  expect errors.all(error => error.abs() < 6)
  expect errors.sum(error => error * error) == least_error(lines, [0, 0, 0, 0])
}
