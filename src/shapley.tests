// The slow model: applies the players in every order, and adds up what each one added.
fn add_every_order(prices: [Int], count: Int, order: [Int], edit totals: List<i128>) {
  for next in 0..count {
    if not order.has(next) { add_every_order(prices, count, order + [next], edit totals) }
  }

  if order.size < count { return }
  var applied = 0
  for player in order {
    totals[player] += i128(prices[applied + (1 << player)]) - prices[applied]
    applied += 1 << player
  }
}

test "a share is the average added effect over every order" (drawn: [Int; 32]) {
  count = each(0..=5)
  prices = drawn[..1 << count]
  var totals = List.filled(count, i128(0)), orders = 1
  for n in 1..=count { orders *= n }
  add_every_order(prices, count, [], edit totals)
  expect shares(prices, count).map(share => share * orders)
    == totals.map(total => total * parts_per_cent)
}

test "two players share their interaction equally" {
  // Alone they add 10 and 20 cents, and together 36.
  expect shares([100, 110, 120, 136], 2) == [13 * 360_360, 23 * 360_360]
}

test "an effect that needs several players is split evenly among them, at every size" {
  count = each(1..=14)
  needed = each(1..=count)
  all_needed = (1 << needed) - 1
  prices =
    List.filled_by(1 << count, applied => if applied & all_needed == all_needed { 1 } else { 0 })
  for player, share in shares(prices, count) {
    expect share * needed == if player < needed { 360_360 } else { 0 }
  }
}

test "the widest swing in prices doesn't overflow" {
  prices = List.filled_by(1 << 14, applied => if applied % 2 == 0 {
    Int.min_value()
  } else {
    Int.max_value()
  })

  expect shares(prices, 14)[0] == (i128(Int.max_value()) - Int.min_value()) * 360_360
}
