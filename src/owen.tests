fn orders(count: Int) -> List<List<Int>> {
  if count == 0 { return [[]] }
  orders(count - 1)
    .flat_map(order => List.filled_by(count, at => order[..at] + [count - 1] + order[at..]))
}

fn combination(positions: [Int]) -> Int { positions.sum(at => 1 << at) }

test "a share is the average added effect over every order of the steps and of the members" (
  drawn: [[Int; 8]; 8],
) {
  steps = each(1..=3)
  group = each(0..steps)
  members = each(1..=3)
  prices: List<List<Int>> = drawn[..1 << steps].map(row => copy row[..1 << members])
  var totals = List.filled(members, i128(0)), count = 0
  for step_order in orders(steps) {
    row = prices[combination(step_order[..step_order.find(group) else never])]
    for order in orders(members) {
      count += 1
      for done, member in order {
        totals[member] += i128(row[combination(order[..=done])]) - row[combination(order[..done])]
      }
    }
  }

  expect shares(prices, steps, group, members).map(share => share * count)
    == totals.map(total => total * parts_per_cent)
}

// Rounds shares that are given in sixths of a cent.
fn round_sixths(sixths: [Int], step_cents: Int) -> List<i128> {
  to_cents(sixths.map(share => i128(share) * parts_per_cent / 6), step_cents)
}

test "what's left of the step goes to the largest remainders" {
  expect round_sixths([7, 9, 2], 3) == [1, 2, 0]
  expect round_sixths([-7, -9, -2], -3) == [-1, -2, 0]
}

test "the members follow their step, whichever way it was rounded" {
  expect round_sixths([0, 4, 5], 1) == [0, 0, 1]
  expect round_sixths([0, 4, 5], 2) == [0, 1, 1]
}

test "the earlier member wins a tie, and a whole share is left alone" {
  expect round_sixths([0, 2, 2, 2], 1) == [0, 1, 0, 0]
  expect round_sixths([6, -3, -3], 0) == [1, 0, -1]
}
