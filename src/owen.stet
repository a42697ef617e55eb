// The exact Owen value: a member's added effect on a price, averaged over every order that keeps
// each group together. In such an order, some of the other steps come first, whole, and then some
// of the member's own group. So it's the member's Shapley value within its group, averaged over the
// steps that could be ahead of the group.
//
// `prices` is indexed by a combination of the other steps, and then by one of the members. The rows
// of combinations that have the group itself aren't read.

part proofs/owen

import ./number { modest_cents }
import ./shapley { Count, Position, chance, shapley_value }

// An average of averages needs finer parts than a step's share does.
pub const parts_per_cent = shapley.parts_per_cent * shapley.parts_per_cent

spec fn row(prices: [[Int]], ahead: Int) -> [Int] { prices.get(ahead) else [] }

spec fn weighted_share(
  prices: [[Int]],
  steps: Count,
  group: Position,
  members: Count,
  member: Int,
  ahead: Int,
) -> Int {
  if not (0 <= member < members) { return 0 }
  chance(steps, group, ahead) * shapley_value(row(prices, ahead), members, member)
}

// The textbook definition, in parts of a cent.
pub spec fn owen_value(
  prices: [[Int]],
  steps: Count,
  group: Position,
  members: Count,
  member: Int,
) -> Int {
  range_list(0, 1 << steps)
    .sum(ahead => weighted_share(prices, steps, group, members, member, ahead))
}

// True if each row that's read has a price for each combination of the members.
pub spec fn is_complete(prices: [[Int]], steps: Count, group: Position, members: Count) -> Bool {
  group < steps and prices.size == 1 << steps and every ahead in 0..prices.size {
    if ahead & (1 << group) == 0 { prices[ahead].size == 1 << members }
  }
}

// True if each row runs from the price without the group to the price with all of it. `whole` has a
// price for each combination of the steps.
pub spec fn spans(prices: [[Int]], whole: [Int], group: Position) -> Bool {
  every ahead in 0..prices.size {
    if ahead & (1 << group) == 0 {
      prices[ahead].size > 0
        and whole.get(ahead) == prices[ahead][0]
        and whole.get(ahead | (1 << group)) == prices[ahead][prices[ahead].size - 1]
    }
  }
}

pub spec fn changes_nothing(prices: [[Int]], member: Int) -> Bool {
  every totals in prices { shapley.changes_nothing(totals, member) }
}

pub spec fn is_within_a_cent(cents: Int, parts: Int) -> Bool {
  -parts_per_cent < cents * parts_per_cent - parts < parts_per_cent
}

// Returns each member's share, in parts of a cent.
pub fn shares(prices: [List<Int>], steps: Count, group: Position, members: Count) -> List<i128> {
  proved require is_complete(prices, steps, group, members)
  claim never panics except ["deep recursion"]
  claim result.size == members
  claim every member in 0..members {
    result[member] == owen_value(prices, steps, group, members, member)
  }

  claim result.sum() == total_effect(prices, steps, group, prices.size) * shapley.parts_per_cent

  var sums = List.filled(members, i128(0))
  for ahead, totals in prices {
    invariant sums.size == members
    invariant sums.sum() == total_effect(prices, steps, group, ahead) * shapley.parts_per_cent
    invariant every member in 0..members {
      -ahead * (1 << 111) <= sums[member] <= ahead * (1 << 111)
    }

    invariant every member in 0..members {
      sums[member]
        == range_list(0, ahead).sum(i => weighted_share(prices, steps, group, members, member, i))
    }

    if ahead & (1 << group) != 0 { continue }
    add_weighted(edit sums, shapley.shares(totals, members), shapley.weight_of(steps, group, ahead))
  }

  sums
}

fn add_weighted(edit sums: List<i128>, shares: [i128], weight: Int) {
  proved require sums.size == shares.size, 0 <= weight <= shapley.parts_per_cent
  proved require every share in shares { shapley.is_share(share) }
  proved require every sum in sums { -(1 << 126) <= sum <= 1 << 126 }
  claim never panics
  claim sums.size == shares.size and sums.sum() == (old sums).sum() + weight * shares.sum()
  claim every at, sum in sums {
    sum == (old sums)[at] + weight * shares[at] and -(1 << 111) <= sum - (old sums)[at] <= 1 << 111
  }

  for at, share in shares { sums[at] += share * weight }
}

// Rounds every share down, and gives what's left of the step, a cent each, to those that lost the
// most. The earlier share wins a tie.
pub fn to_cents(exact: [i128], step_cents: Int) -> List<i128> {
  proved require exact.size <= shapley.max_count, is_within_a_cent(step_cents, exact.sum())
  claim never panics
  claim terminates
  claim result.size == exact.size and result.sum() == step_cents
  claim every at, cents in result { is_within_a_cent(cents, exact[at]) }

  var cents = List<i128>(), remainders = List<i128>(), sum = i128(0)
  for at, share in exact {
    invariant cents.size == at and remainders.size == at
    invariant remainders.sum() >= 0
      and sum == cents.sum()
      and -at * (1 << 92) <= sum <= at * (1 << 92)
    invariant every i in 0..at {
      cents[i] * parts_per_cent + remainders[i] == exact[i] and 0 <= remainders[i] < parts_per_cent
    }

    cents.push(share.floor_div(parts_per_cent))
    remainders.push(share.floor_mod(parts_per_cent))
    sum += cents[at]
  }

  while sum < step_cents {
    invariant sum == cents.sum() and sum <= step_cents

    // So while a cent is left some remainder is positive, and a whole share never gets one.
    invariant sum * parts_per_cent + remainders.sum() == exact.sum()
    invariant every i in 0..exact.size {
      cents[i] * parts_per_cent + remainders[i] == exact[i]
        and -parts_per_cent < remainders[i] < parts_per_cent
    }

    decreases step_cents - sum

    largest = remainders.find_max_by(parts => parts) else panic("no members make a step of zero")
    cents[largest] += 1
    remainders[largest] -= parts_per_cent
    sum += 1
  }

  cents
}
