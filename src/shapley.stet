// The exact Shapley value: each correction's added effect on a price, averaged over every order in
// which the corrections could be applied.
//
// `prices` always has one price for each combination, and is indexed by the combination.

part proofs/shapley

// The most corrections that can share one effect, whether they're steps or a group's members.
pub const max_count = 14

pub type Count = Int where 0 <= it <= max_count
pub type Position = Int where 0 <= it < max_count

// A set of corrections, in which bit i stands for correction i.
pub type Combination = Int where 0 <= it < 1 << max_count

// Shares are counted in parts of a cent. This is the least common multiple of 1 to 14, which makes
// every weight, and so every share, a whole number.
pub const parts_per_cent = 360_360

const factorials: [Int; 15] = [
  1, 1, 2, 6, 24, 120, 720, 5040, 40_320, 362_880, 3_628_800, 39_916_800, 479_001_600,
  6_227_020_800, 87_178_291_200,
]

// The fraction of all orders, out of `parts_per_cent`, in which a correction comes after `ahead`
// particular others and before the other `behind`.
fn weight(ahead: Count, behind: Count) -> Int {
  require ahead + behind < max_count
  claim result == exact_weight(ahead, behind)
  claim 1 <= result <= parts_per_cent
  claim never panics

  parts_per_cent * factorials[ahead] * factorials[behind] / factorials[ahead + behind + 1]
}

// The same, for a correction that comes just after one combination of the others.
pub fn weight_of(count: Count, correction: Position, applied: Combination) -> Int {
  proved require correction < count, applied < 1 << count, applied & (1 << correction) == 0
  claim result == chance(count, correction, applied)
  claim 1 <= result <= parts_per_cent
  claim never panics

  ahead = u16(applied).count_ones()
  weight(ahead, count - 1 - ahead)
}

spec fn factorial(n: Int) -> Int {
  claim result >= 1

  if n <= 0 { 1 } else { n * factorial(n - 1) }
}

spec fn exact_weight(ahead: Int, behind: Int) -> Int {
  opaque

  if ahead < 0 or behind < 0 { return 0 }
  parts_per_cent * factorial(ahead) * factorial(behind) / factorial(ahead + behind + 1)
}

spec fn price_of(prices: [Int], applied: Int) -> Int { prices.get(applied) else 0 }

spec fn size_of(applied: Combination) -> Int { u16(applied).count_ones() }

// The fraction of all orders, out of `parts_per_cent`, in which just this combination is ahead of
// the correction.
pub spec fn chance(count: Count, correction: Position, applied: Int) -> Int {
  if not (0 <= applied < 1 << count) or applied & (1 << correction) != 0 { return 0 }
  exact_weight(size_of(applied), count - 1 - size_of(applied))
}

pub spec fn weighted_effect(
  prices: [Int],
  count: Count,
  correction: Position,
  applied: Int,
) -> Int {
  if not (0 <= applied < 1 << count) { return 0 }
  added = price_of(prices, applied | (1 << correction)) - price_of(prices, applied)
  added * chance(count, correction, applied)
}

// The textbook definition, in parts of a cent: the sum, over each combination S that lacks the
// correction, of |S|! (n - |S| - 1)! / n! times what the correction adds to S.
pub spec fn shapley_value(prices: [Int], count: Count, correction: Position) -> Int {
  range_list(0, 1 << count).sum(applied => weighted_effect(prices, count, correction, applied))
}

// True if adding the correction to any combination leaves the price as it was.
pub spec fn changes_nothing(prices: [Int], correction: Int) -> Bool {
  0 <= correction < max_count and every applied in 0..prices.size {
    prices.get(applied | (1 << correction)) == prices[applied]
  }
}

pub proof fn idle_correction_gets_zero(prices: [Int], count: Count, correction: Position) {
  require prices.size == 1 << count, changes_nothing(prices, correction)
  claim shapley_value(prices, count, correction) == 0
}

pub proof fn values_add(a: [Int], b: [Int], both: [Int], count: Count, correction: Position) {
  require a.size == both.size,
    b.size == both.size,
    every at, price in both { price == a[at] + b[at] }
  claim shapley_value(both, count, correction)
    == shapley_value(a, count, correction) + shapley_value(b, count, correction)

  prove every applied in 0..1 << count {
    weighted_effect(both, count, correction, applied)
      == weighted_effect(a, count, correction, applied)
        + weighted_effect(b, count, correction, applied)
  }
}

// A share is an average of differences between prices, so it's no larger than those can be.
pub proof fn value_is_within_the_swing(
  prices: [Int],
  count: Count,
  correction: Position,
  most: Int,
) {
  require correction < count, most >= 0, every price in prices { -most <= price <= most }
  claim -2 * most * parts_per_cent
    <= shapley_value(prices, count, correction)
    <= 2 * most * parts_per_cent

  effect_is_the_textbook_sum(prices, count, correction, count, 0, 0, 0)
  effect_is_within_the_swing(prices, correction, count, 0, 0, 0, most)
}

// The chances are the effects of a correction that always adds a cent, so they can't come to more
// than its swing.
pub proof fn chances_are_bounded(count: Count, correction: Position) {
  require correction < count

  spec all = range_list(0, 1 << count)
  claim every applied in all { chance(count, correction, applied) >= 0 }
  claim all.sum(applied => chance(count, correction, applied)) <= 2 * parts_per_cent

  prices = all.map(applied => if applied & (1 << correction) == 0 { 0 } else { 1 })
  value_is_within_the_swing(prices, count, correction, 1)
  prove every applied in 0..1 << count {
    weighted_effect(prices, count, correction, applied) == chance(count, correction, applied)
  } by {
    prove 0 <= applied | (1 << correction) < 1 << count
    prove (applied | (1 << correction)) & (1 << correction) != 0
  }
}

// A share of 64-bit prices leaves plenty of room in an i128.
pub spec fn is_share(parts: Int) -> Bool { -(1 << 92) <= parts <= 1 << 92 }

// Returns each correction's share, in parts of a cent.
pub fn shares(prices: [Int], count: Count) -> List<i128> {
  require prices.size == 1 << count
  claim result.size == count and every share in result { is_share(share) }
  claim result.sum() == (prices[prices.size - 1] - prices[0]) * parts_per_cent
  claim every correction in 0..count {
    result[correction] == shapley_value(prices, count, correction)
  }

  var found = List<i128>()
  for correction in 0..count {
    invariant found.size == correction
    invariant found.sum() == total_effect(prices, correction, count, 0, 0, 0)

    proof effect_is_the_textbook_sum(prices, count, correction, count, 0, 0, 0)
    proof value_is_within_the_swing(prices, count, correction, 1 << 63)
    found.push(effect(prices, correction, count, 0, 0, 0))
  }

  proof effects_add_up(prices, count, 0, 0, 0)
  found
}

// Adds up the weighted effects of adding `correction` to each combination that extends `applied`
// with corrections below `undecided`. Of those already decided, `ahead` are applied and `behind`
// aren't.
fn effect(
  prices: [Int],
  correction: Position,
  undecided: Count,
  applied: Combination,
  ahead: Count,
  behind: Count,
) -> i128 {
  proved require applied | (1 << correction) | ((1 << undecided) - 1) < prices.size
  proved require has_weights(correction, undecided, ahead, behind)
  claim result == exact_effect(prices, correction, undecided, applied, ahead, behind)
  claim -(1 << (83 + undecided)) <= result <= 1 << (83 + undecided)
  claim never panics except ["deep recursion"]
  claim terminates
  decreases undecided

  if undecided == 0 {
    added = i128(prices[applied | (1 << correction)]) - prices[applied]
    return added * weight(ahead, behind)
  }

  next = undecided - 1
  if next == correction {
    return effect(prices, correction, next, applied, ahead, behind)
  }

  effect(prices, correction, next, applied, ahead, behind + 1)
    + effect(prices, correction, next, applied | (1 << next), ahead + 1, behind)
}
