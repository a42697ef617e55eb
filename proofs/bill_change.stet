part of bill_change

// The only whole number of cents that's less than a cent from zero is zero.
proof fn fair_shares_spare_the_idle(
  chart: Waterfall,
  corrections: [Correction],
  invoices: [Invoice],
) {
  require shares_fairly(chart, corrections, invoices), invoices.size == 1 << corrections.size
  claim spares_the_idle(chart, corrections, invoices)

  prove every at in 0..corrections.size {
    if changes_nothing(total_prices(invoices), at) {
      shapley.shapley_value(total_prices(invoices), corrections.size, at) == 0
    }
  } by {
    shapley.idle_correction_gets_zero(total_prices(invoices), corrections.size, at)
  }
}

// Corrections of one name stay as they were listed, but the names come out the same even then.
proof fn sorting_forgets_the_order(a: [Correction], b: [Correction]) {
  require is_permutation(a, b)

  spec names = by_name(a).map(correction => correction.name)
  claim identical(names, by_name(b).map(correction => correction.name))
  claim if names.all_distinct(name => name) { identical(by_name(a), by_name(b)) }

  prove is_permutation(by_name(a), by_name(b))
  permutation_map(by_name(a), by_name(b), correction => correction.name)
  permutation_sorted(names, by_name(b).map(correction => correction.name), (x, y) => x < y)
  if names.all_distinct(name => name) {
    permutation_sorted(by_name(a), by_name(b), (x, y) => x.name < y.name)
  }
}

spec fn repeated_name(restatement: Restatement) -> Text? {
  changes.first_repeat(by_name(restatement.corrections).map(correction => correction.name))
}
