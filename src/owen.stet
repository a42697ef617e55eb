// The exact Owen value: a member's added effect on a price, averaged over every order that keeps
// each group together. In such an order, some of the other steps come first, whole, and then some
// of the member's own group. So it's the member's Shapley value within its group, averaged over the
// steps that could be ahead of the group.
//
// `prices` is indexed by a combination of the other steps, and then by one of the members. The rows
// of combinations that have the group itself aren't read.

import ./shapley { Count, Position, shapley_value }

// An average of averages needs finer parts than a step's share does.
pub const parts_per_cent = shapley.parts_per_cent * shapley.parts_per_cent

pub spec fn owen_value(
  prices: [[Int]],
  steps: Count,
  group: Position,
  members: Count,
  member: Position,
) -> Int {
  range_list(0, 1 << steps).sum(
    ahead => shapley.chance(steps, group, ahead)
      * shapley_value(prices.get(ahead) else [], members, member)
  )
}

pub spec fn is_within_a_cent(cents: Int, parts: Int) -> Bool {
  -parts_per_cent < cents * parts_per_cent - parts < parts_per_cent
}

// Returns each member's share, in parts of a cent.
pub fn shares(prices: [List<Int>], steps: Count, group: Position, members: Count) -> List<i128> {
  require group < steps, prices.size == 1 << steps
  claim result.size == members
  claim every member in 0..members {
    result[member] == owen_value(prices, steps, group, members, member)
  }

  var sums = List.filled(members, i128(0))
  for ahead, row in prices {
    if ahead & (1 << group) != 0 { continue }
    size = u16(ahead).count_ones()
    weight = shapley.weight(size, steps - 1 - size)
    for member, share in shapley.shares(row, members) { sums[member] += share * weight }
  }

  sums
}

// Rounds every share down, and gives what's left of the step, a cent each, to those that lost the
// most. The earlier share wins a tie.
pub fn to_cents(exact: [i128], step_cents: Int) -> List<i128> {
  proved require is_within_a_cent(step_cents, exact.sum())
  claim result.size == exact.size and result.sum() == step_cents
  claim every at, cents in result { is_within_a_cent(cents, exact[at]) }

  var cents = exact.map(share => share.floor_div(parts_per_cent))
  var remainders = exact.map(share => share.floor_mod(parts_per_cent))
  while cents.sum() < step_cents {
    largest = remainders.find_max_by(parts => parts) else panic("no members make a step of zero")
    cents[largest] += 1
    remainders[largest] -= parts_per_cent
  }

  cents
}
