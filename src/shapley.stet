// The exact Shapley value: each player's added effect on a price, averaged over every order in
// which the players could be applied. The players are whatever shares one effect: a bill's steps,
// or a group's members.
//
// `prices` always has one price for each combination, and is indexed by the combination.

part proofs/shapley

// The most players that can share one effect.
pub const max_count = 14

pub type Count = Int where 0 <= it <= max_count
pub type Position = Int where 0 <= it < max_count

// A set of players, in which bit i stands for player i.
pub type Combination = Int where 0 <= it < 1 << max_count

// Shares are counted in parts of a cent. This is the least common multiple of 1 to 14, which makes
// every weight, and so every share, a whole number.
pub const parts_per_cent = 360_360

const factorials: [Int; 15] = [
  1, 1, 2, 6, 24, 120, 720, 5040, 40_320, 362_880, 3_628_800, 39_916_800, 479_001_600,
  6_227_020_800, 87_178_291_200,
]

// The fraction of all orders, out of `parts_per_cent`, in which a player comes after `ahead`
// particular others and before the other `behind`.
fn weight(ahead: Count, behind: Count) -> Int {
  require ahead + behind < max_count
  claim result == exact_weight(ahead, behind)
  claim 1 <= result <= parts_per_cent
  claim never panics

  parts_per_cent * factorials[ahead] * factorials[behind] / factorials[ahead + behind + 1]
}

// The same, for a player that comes just after one combination of the others.
pub fn weight_of(count: Count, player: Position, applied: Combination) -> Int {
  proved require player < count, applied < 1 << count, applied & (1 << player) == 0
  claim result == chance(count, player, applied)
  claim 1 <= result <= parts_per_cent
  claim never panics

  ahead = u16(applied).count_ones()
  weight(ahead, count - 1 - ahead)
}

spec fn factorial(n: Int) -> Int {
  claim result >= 1

  if n <= 0 { 1 } else { n * factorial(n - 1) }
}

spec fn exact_weight(ahead: Int, behind: Int) -> Int {
  opaque

  if ahead < 0 or behind < 0 { return 0 }
  parts_per_cent * factorial(ahead) * factorial(behind) / factorial(ahead + behind + 1)
}

spec fn price_of(prices: [Int], applied: Int) -> Int { prices.get(applied) else 0 }

spec fn size_of(applied: Combination) -> Int { u16(applied).count_ones() }

// The fraction of all orders, out of `parts_per_cent`, in which just this combination is ahead of
// the player.
pub spec fn chance(count: Count, player: Position, applied: Int) -> Int {
  if not (0 <= applied < 1 << count) or applied & (1 << player) != 0 { return 0 }
  exact_weight(size_of(applied), count - 1 - size_of(applied))
}

pub spec fn weighted_effect(prices: [Int], count: Count, player: Position, applied: Int) -> Int {
  if not (0 <= applied < 1 << count) { return 0 }
  added = price_of(prices, applied | (1 << player)) - price_of(prices, applied)
  added * chance(count, player, applied)
}

// The textbook definition, in parts of a cent: the sum, over each combination S that lacks the
// player, of |S|! (n - |S| - 1)! / n! times what the player adds to S.
pub spec fn shapley_value(prices: [Int], count: Count, player: Position) -> Int {
  range_list(0, 1 << count).sum(applied => weighted_effect(prices, count, player, applied))
}

// True if adding the player to any combination leaves the price as it was.
pub spec fn changes_nothing(prices: [Int], player: Int) -> Bool {
  0 <= player < max_count
    and every applied in 0..prices.size { prices.get(applied | (1 << player)) == prices[applied] }
}

pub proof fn idle_player_gets_zero(prices: [Int], count: Count, player: Position) {
  require prices.size == 1 << count, changes_nothing(prices, player)
  claim shapley_value(prices, count, player) == 0
}

pub proof fn values_add(a: [Int], b: [Int], both: [Int], count: Count, player: Position) {
  require a.size == both.size,
    b.size == both.size,
    every at, price in both { price == a[at] + b[at] }
  claim shapley_value(both, count, player)
    == shapley_value(a, count, player) + shapley_value(b, count, player)

  prove every applied in 0..1 << count {
    weighted_effect(both, count, player, applied)
      == weighted_effect(a, count, player, applied) + weighted_effect(b, count, player, applied)
  }
}

// A share is an average of differences between prices, so it's no larger than those can be.
pub proof fn value_is_within_the_swing(prices: [Int], count: Count, player: Position, most: Int) {
  require player < count, most >= 0, every price in prices { -most <= price <= most }
  claim -2 * most * parts_per_cent
    <= shapley_value(prices, count, player)
    <= 2 * most * parts_per_cent

  effect_is_the_textbook_sum(prices, count, player, count, 0, 0, 0)
  effect_is_within_the_swing(prices, player, count, 0, 0, 0, most)
}

// The chances are the effects of a player that always adds a cent, so they can't come to more than
// its swing.
pub proof fn chances_are_bounded(count: Count, player: Position) {
  require player < count

  spec all = range_list(0, 1 << count)
  claim every applied in all { chance(count, player, applied) >= 0 }
  claim all.sum(applied => chance(count, player, applied)) <= 2 * parts_per_cent

  prices = all.map(applied => if applied & (1 << player) == 0 { 0 } else { 1 })
  value_is_within_the_swing(prices, count, player, 1)
  prove every applied in 0..1 << count {
    weighted_effect(prices, count, player, applied) == chance(count, player, applied)
  } by {
    prove 0 <= applied | (1 << player) < 1 << count
    prove (applied | (1 << player)) & (1 << player) != 0
  }
}

// A share of 64-bit prices leaves plenty of room in an i128.
pub spec fn is_share(parts: Int) -> Bool { -(1 << 92) <= parts <= 1 << 92 }

// Returns each player's share, in parts of a cent.
pub fn shares(prices: [Int], count: Count) -> List<i128> {
  require prices.size == 1 << count
  claim result.size == count and every share in result { is_share(share) }
  claim result.sum() == (prices[prices.size - 1] - prices[0]) * parts_per_cent
  claim every player in 0..count { result[player] == shapley_value(prices, count, player) }

  var found = List<i128>()
  for player in 0..count {
    invariant found.size == player
    invariant found.sum() == total_effect(prices, player, count, 0, 0, 0)

    proof effect_is_the_textbook_sum(prices, count, player, count, 0, 0, 0)
    proof value_is_within_the_swing(prices, count, player, 1 << 63)
    found.push(effect(prices, player, count, 0, 0, 0))
  }

  proof effects_add_up(prices, count, 0, 0, 0)
  found
}

// Adds up the weighted effects of adding `player` to each combination that extends `applied` with
// players below `undecided`. Of those already decided, `ahead` are applied and `behind` aren't.
fn effect(
  prices: [Int],
  player: Position,
  undecided: Count,
  applied: Combination,
  ahead: Count,
  behind: Count,
) -> i128 {
  proved require applied | (1 << player) | ((1 << undecided) - 1) < prices.size
  proved require has_weights(player, undecided, ahead, behind)
  claim result == exact_effect(prices, player, undecided, applied, ahead, behind)
  claim -(1 << (83 + undecided)) <= result <= 1 << (83 + undecided)
  claim never panics except ["deep recursion"]
  claim terminates
  decreases undecided

  if undecided == 0 {
    added = i128(prices[applied | (1 << player)]) - prices[applied]
    return added * weight(ahead, behind)
  }

  next = undecided - 1
  if next == player { return effect(prices, player, next, applied, ahead, behind) }

  effect(prices, player, next, applied, ahead, behind + 1)
    + effect(prices, player, next, applied | (1 << next), ahead + 1, behind)
}
