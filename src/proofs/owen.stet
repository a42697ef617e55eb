// Why the members' shares add up to their step, and are no larger than the prices allow.

part of owen

// What the whole group adds to a combination of the other steps, weighted by its chance.
spec fn group_effect(prices: [[Int]], steps: Count, group: Position, ahead: Int) -> Int {
  totals = row(prices, ahead)
  chance(steps, group, ahead) * ((totals.last() else 0) - (totals.first() else 0))
}

pub spec fn total_effect(prices: [[Int]], steps: Count, group: Position, rows: Int) -> Int {
  range_list(0, rows).sum(ahead => group_effect(prices, steps, group, ahead))
}

pub proof fn total_effect_is_the_step(
  prices: [[Int]],
  whole: [Int],
  steps: Count,
  group: Position,
) {
  require prices.size == 1 << steps, spans(prices, whole, group)
  claim total_effect(prices, steps, group, prices.size) == shapley_value(whole, steps, group)

  prove every ahead in 0..1 << steps {
    group_effect(prices, steps, group, ahead) == shapley.weighted_effect(whole, steps, group, ahead)
  }
}

pub proof fn idle_member_gets_zero(
  prices: [[Int]],
  steps: Count,
  group: Position,
  members: Count,
  member: Position,
) {
  require is_complete(prices, steps, group, members), changes_nothing(prices, member)
  claim owen_value(prices, steps, group, members, member) == 0

  prove every ahead in 0..1 << steps {
    weighted_share(prices, steps, group, members, member, ahead) == 0
  } by {
    if ahead & (1 << group) == 0 {
      shapley.idle_player_gets_zero(prices[ahead], members, member)
    }
  }
}

pub proof fn modest_prices_have_modest_shares(
  prices: [[Int]],
  steps: Count,
  group: Position,
  members: Count,
  member: Position,
) {
  require group < steps, member < members
  require every totals in prices {
    every price in totals { -modest_cents <= price <= modest_cents }
  }

  claim -4 * modest_cents * parts_per_cent
    <= owen_value(prices, steps, group, members, member)
    <= 4 * modest_cents * parts_per_cent

  all = range_list(0, 1 << steps)
  most = 2 * modest_cents * shapley.parts_per_cent
  shapley.chances_are_bounded(steps, group)
  prove every ahead in all {
    -most * chance(steps, group, ahead)
      <= weighted_share(prices, steps, group, members, member, ahead)
      <= most * chance(steps, group, ahead)
  } by {
    shapley.value_is_within_the_swing(row(prices, ahead), members, member, modest_cents)
  }

  sum_scaled(all, most, i => chance(steps, group, i), i => most * chance(steps, group, i))
  sum_scaled(all, -most, i => chance(steps, group, i), i => -most * chance(steps, group, i))
  sum_le(
    all,
    i => -most * chance(steps, group, i),
    i => weighted_share(prices, steps, group, members, member, i),
  )
}
