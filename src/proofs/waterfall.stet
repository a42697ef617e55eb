// Why a table that adds up line by line also adds up step by step.

part of waterfall

spec fn are_shares(shares: [i128], invoices: [Invoice], line: Int, count: Count) -> Bool {
  prices = line_prices(invoices, line)
  shares.size == count
    and prices.size > 0
    and shares.sum() == (prices[prices.size - 1] - prices[0]) * shapley.parts_per_cent
    and every at in 0..count { shares[at] == shapley_value(prices, count, at) }
}

pub spec fn Step.has_no_members(self) -> Bool { @members.is_empty() and @not_split is none }

spec fn Step.is_labeled(self, names: [Text]) -> Bool {
  @has_no_members()
    and @lines.size == names.size
    and every line, share in @lines { share.line == names[line] }
}

spec fn Step.has_shares(self, cents: [List<i128>], at: Int) -> Bool {
  @cents == step_total(cents, at)
    and @cents == @lines.sum(share => share.cents)
    and @lines.size == cents.size
    and every line, share in @lines { share.cents == (cents[line].get(at) else 0) }
}

// A step's share of the total is the sum of its shares of the lines.
proof fn line_shares_add_up(
  exact: [List<i128>],
  invoices: [Invoice],
  count: Count,
  at: shapley.Position,
) {
  require at < count, invoices.size == 1 << count
  require every invoice in invoices { invoice.size == exact.size }
  require every line, shares in exact { are_shares(shares, invoices, line, count) }
  claim step_total(exact, at) == shapley_value(total_prices(invoices), count, at)

  first_lines_add_up(exact, invoices, count, at, exact.size)
}

spec fn subtotals(invoices: [Invoice], lines: Int) -> [Int] {
  invoices.map(invoice => invoice[..min(max(lines, 0), invoice.size)].sum())
}

proof fn first_lines_add_up(
  exact: [List<i128>],
  invoices: [Invoice],
  count: Count,
  at: shapley.Position,
  lines: Int,
) {
  require at < count, invoices.size == 1 << count, 0 <= lines <= exact.size
  require every invoice in invoices { invoice.size == exact.size }
  require every line, shares in exact { are_shares(shares, invoices, line, count) }
  claim step_total(exact[..lines], at) == shapley_value(subtotals(invoices, lines), count, at)
  decreases lines

  if lines == 0 {
    shapley.idle_player_gets_zero(subtotals(invoices, 0), count, at)
  } else {
    first_lines_add_up(exact, invoices, count, at, lines - 1)
    shapley.values_add(
      subtotals(invoices, lines - 1),
      line_prices(invoices, lines - 1),
      subtotals(invoices, lines),
      count,
      at,
    )
  }
}

proof fn steps_add_up(steps: [Step], cents: [List<i128>], original: [Int], restated: [Int]) {
  require original.size == cents.size, restated.size == cents.size
  require every at, step in steps { step.has_shares(cents, at) }
  require every line, shares in cents {
    shares.size == steps.size and shares.sum() == restated[line] - original[line]
  }

  claim every line in 0..cents.size {
    steps.sum(step => step.cents_of(line)) == restated[line] - original[line]
  }

  claim steps.sum(step => step.cents) == restated.sum() - original.sum()

  sum_by_rows_or_columns(
    steps,
    range_list(0, cents.size),
    (step, line) => step.cents_of(line),
    step => step.cents,
    line => (restated.get(line) else 0) - (original.get(line) else 0),
  )
}

spec fn is_modest_change(cents: Int) -> Bool { -2 * modest_cents <= cents <= 2 * modest_cents }

spec fn are_modest_shares(cents: [List<i128>], at: Int) -> Bool {
  is_modest_change(step_total(cents, at))
    and every line in cents { is_modest_change(line.get(at) else 0) }
}

proof fn modest_invoice_is_small(invoice: [Int]) {
  claim if is_modest(invoice) { -modest_cents <= invoice.sum() <= modest_cents }
  claim if is_modest(invoice) {
    every cents in invoice { -modest_cents <= cents <= modest_cents }
  }

  sum_le(invoice, cents => -cents, cents => max(cents, -cents))
}

proof fn modest_invoices_have_modest_shares(
  invoices: [Invoice],
  cents: [List<i128>],
  count: Count,
) {
  require invoices.size == 1 << count, every invoice in invoices { is_modest(invoice) }
  require every line, shares in cents {
    shares.size == count and every at in 0..count {
      is_within_a_cent(shares[at], shapley_value(line_prices(invoices, line), count, at))
    }
  }

  require every at in 0..count {
    is_within_a_cent(step_total(cents, at), shapley_value(total_prices(invoices), count, at))
  }

  claim every at in 0..count { are_modest_shares(cents, at) }

  prove every invoice in invoices {
    -modest_cents <= invoice.sum() <= modest_cents
      and every amount in invoice { -modest_cents <= amount <= modest_cents }
  } by {
    modest_invoice_is_small(invoice)
  }

  prove every at in 0..count { is_modest_change(step_total(cents, at)) } by {
    shapley.value_is_within_the_swing(total_prices(invoices), count, at, modest_cents)
  }

  prove every at in 0..count {
    every line in 0..cents.size { is_modest_change(cents[line][at]) }
  } by {
    shapley.value_is_within_the_swing(line_prices(invoices, line), count, at, modest_cents)
  }
}

// The only whole number of cents that's less than a cent from zero is zero.
pub proof fn fair_shares_spare_the_idle(chart: Waterfall, names: [Text], invoices: [Invoice]) {
  require shares_fairly(chart, names, invoices), invoices.size == 1 << names.size
  claim spares_the_idle(chart, names, invoices)

  prove every at in 0..names.size {
    if shapley.changes_nothing(total_prices(invoices), at) {
      shapley_value(total_prices(invoices), names.size, at) == 0
    }
  } by {
    shapley.idle_player_gets_zero(total_prices(invoices), names.size, at)
  }
}

pub spec fn changes_no_invoice(invoices: [[Int]], at: shapley.Position) -> Bool {
  every applied in 0..invoices.size {
    0 <= applied | (1 << at) < invoices.size
      and identical(invoices[applied | (1 << at)], invoices[applied])
  }
}

pub proof fn idle_invoices_have_idle_prices(invoices: [Invoice], at: shapley.Position) {
  require changes_no_invoice(invoices, at)
  claim shapley.changes_nothing(total_prices(invoices), at)
  claim every line: Int { shapley.changes_nothing(line_prices(invoices, line), at) }
}
