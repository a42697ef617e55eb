// Why the shares add up: in the sum of all of them, the price of every combination cancels out,
// apart from those of the empty one and the full one.

part of shapley

// What `effect` returns, with no limit on its size.
spec fn exact_effect(
  prices: [Int],
  player: Position,
  undecided: Count,
  applied: Combination,
  ahead: Int,
  behind: Int,
) -> Int {
  decreases undecided

  if undecided == 0 {
    added = price_of(prices, applied | (1 << player)) - price_of(prices, applied)
    return added * exact_weight(ahead, behind)
  }

  next = undecided - 1
  if next == player {
    return exact_effect(prices, player, next, applied, ahead, behind)
  }

  exact_effect(prices, player, next, applied, ahead, behind + 1)
    + exact_effect(prices, player, next, applied | (1 << next), ahead + 1, behind)
}

// The sum of the effects of the first `count` players.
spec fn total_effect(
  prices: [Int],
  count: Count,
  undecided: Count,
  applied: Combination,
  ahead: Int,
  behind: Int,
) -> Int {
  decreases count

  if count == 0 { return 0 }
  total_effect(prices, count - 1, undecided, applied, ahead, behind)
    + exact_effect(prices, count - 1, undecided, applied, ahead, behind)
}

// The weighted sum of the prices of the combinations that extend `applied`.
spec fn weighted(
  prices: [Int],
  undecided: Count,
  applied: Combination,
  ahead: Int,
  behind: Int,
) -> Int {
  decreases undecided

  if undecided == 0 {
    return price_of(prices, applied) * exact_weight(ahead, behind)
  }

  next = undecided - 1
  weighted(prices, next, applied, ahead, behind + 1)
    + weighted(prices, next, applied | (1 << next), ahead + 1, behind)
}

// A price is added once for each player that's in its combination, and subtracted once for each
// that's not. The weights make those cancel, unless there are none of one kind.
proof fn weights_cancel(ahead: Count, behind: Count) {
  require ahead + behind <= max_count
  claim ahead * exact_weight(ahead - 1, behind) - behind * exact_weight(ahead, behind - 1)
      == (if behind == 0 { parts_per_cent } else { 0 })
        - (if ahead == 0 { parts_per_cent } else { 0 }) by {
    cases ahead
    cases behind
  }
}

proof fn effect_is_a_difference(
  prices: [Int],
  player: Position,
  undecided: Count,
  applied: Combination,
  ahead: Int,
  behind: Int,
) {
  require undecided <= player < max_count
  claim exact_effect(prices, player, undecided, applied, ahead, behind)
    == weighted(prices, undecided, applied | (1 << player), ahead, behind)
      - weighted(prices, undecided, applied, ahead, behind)
  decreases undecided

  if undecided > 0 {
    next = undecided - 1
    effect_is_a_difference(prices, player, next, applied, ahead, behind + 1)
    effect_is_a_difference(prices, player, next, applied | (1 << next), ahead + 1, behind)
    prove (applied | (1 << next)) | (1 << player) == (applied | (1 << player)) | (1 << next) by bits
  }
}

proof fn total_splits(
  prices: [Int],
  count: Count,
  next: Count,
  applied: Combination,
  ahead: Int,
  behind: Int,
) {
  require count <= next < max_count
  claim total_effect(prices, count, next + 1, applied, ahead, behind)
    == total_effect(prices, count, next, applied, ahead, behind + 1)
      + total_effect(prices, count, next, applied | (1 << next), ahead + 1, behind)
  decreases count

  if count > 0 {
    total_splits(prices, count - 1, next, applied, ahead, behind)
  }
}

// The two `weighted` terms stand for the players that are already decided, so at the top of the
// recursion they're zero.
proof fn effects_add_up(
  prices: [Int],
  undecided: Count,
  applied: Combination,
  ahead: Count,
  behind: Count,
) {
  require undecided + ahead + behind <= max_count
  claim total_effect(prices, undecided, undecided, applied, ahead, behind)
      + ahead * weighted(prices, undecided, applied, ahead - 1, behind)
      - behind * weighted(prices, undecided, applied, ahead, behind - 1)
    == parts_per_cent * (
      (if behind == 0 { price_of(prices, applied | ((1 << undecided) - 1)) } else { 0 })
        - (if ahead == 0 { price_of(prices, applied) } else { 0 })
    )
  decreases undecided

  if undecided == 0 {
    weights_cancel(ahead, behind)
  } else {
    next = undecided - 1
    effects_add_up(prices, next, applied, ahead, behind + 1)
    effects_add_up(prices, next, applied | (1 << next), ahead + 1, behind)
    total_splits(prices, next, next, applied, ahead, behind)
    effect_is_a_difference(prices, next, next, applied, ahead, behind)
  }
}

// The combinations that `effect` visits are the range of numbers that begins at `applied`.
proof fn effect_is_the_textbook_sum(
  prices: [Int],
  count: Count,
  player: Position,
  undecided: Count,
  applied: Combination,
  ahead: Count,
  behind: Count,
) {
  require player < count, undecided <= count, applied < 1 << count
  require applied & ((1 << undecided) - 1) == 0, applied & (1 << player) == 0
  require ahead == size_of(applied)
  require ahead + behind + undecided == if player < undecided { count } else { count - 1 }
  claim exact_effect(prices, player, undecided, applied, ahead, behind)
    == range_list(applied, applied + (1 << undecided))
      .sum(other => weighted_effect(prices, count, player, other))
  decreases undecided

  if undecided > 0 {
    next = undecided - 1
    middle = applied | (1 << next)
    prove middle == applied + (1 << next) and middle < 1 << count by bits
    prove size_of(middle) == ahead + 1 by bits
    if next == player {
      effect_is_the_textbook_sum(prices, count, player, next, applied, ahead, behind)
      prove every other in middle..middle + (1 << next) {
        weighted_effect(prices, count, player, other) == 0
      }
    } else {
      effect_is_the_textbook_sum(prices, count, player, next, applied, ahead, behind + 1)
      effect_is_the_textbook_sum(prices, count, player, next, middle, ahead + 1, behind)
    }
  }
}

// No weight is rounded.
pub proof fn weights_are_whole(ahead: Count, behind: Count) {
  require ahead + behind < max_count
  claim exact_weight(ahead, behind) * factorial(ahead + behind + 1)
      == parts_per_cent * factorial(ahead) * factorial(behind) by {
    cases ahead
    cases behind
  }
}

// True if, once the rest are decided, there are few enough other players to have a weight.
spec fn has_weights(player: Int, undecided: Int, ahead: Int, behind: Int) -> Bool {
  ahead + behind + undecided - (if player < undecided { 1 } else { 0 }) < max_count
}

// One more player comes either ahead or behind.
proof fn weight_splits(ahead: Count, behind: Count) {
  require ahead + behind + 1 < max_count
  claim exact_weight(ahead, behind)
      == exact_weight(ahead + 1, behind) + exact_weight(ahead, behind + 1) by {
    cases ahead
    cases behind
  }
}

proof fn effect_is_within_the_swing(
  prices: [Int],
  player: Position,
  undecided: Count,
  applied: Combination,
  ahead: Count,
  behind: Count,
  most: Int,
) {
  require has_weights(player, undecided, ahead, behind)
  require most >= 0, every price in prices { -most <= price <= most }

  spec limit = 2 * most * exact_weight(ahead, behind)
  claim -limit <= exact_effect(prices, player, undecided, applied, ahead, behind) <= limit

  decreases undecided

  if undecided == 0 {
    prove exact_weight(ahead, behind) >= 0
  } else {
    next = undecided - 1
    if next == player {
      effect_is_within_the_swing(prices, player, next, applied, ahead, behind, most)
    } else {
      effect_is_within_the_swing(prices, player, next, applied, ahead, behind + 1, most)
      effect_is_within_the_swing(
        prices,
        player,
        next,
        applied | (1 << next),
        ahead + 1,
        behind,
        most,
      )
      weight_splits(ahead, behind)
    }
  }
}
