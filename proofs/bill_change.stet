part of bill_change

// The only whole number of cents that's less than a cent from zero is zero.
proof fn fair_shares_spare_the_idle(
  chart: Waterfall,
  corrections: [Correction],
  invoices: [Invoice],
) {
  require shares_fairly(chart, corrections, invoices), invoices.size == 1 << corrections.size
  claim spares_the_idle(chart, corrections, invoices)

  prove every at in 0..corrections.size {
    if changes_nothing(total_prices(invoices), at) {
      shapley.shapley_value(total_prices(invoices), corrections.size, at) == 0
    }
  } by {
    shapley.idle_correction_gets_zero(total_prices(invoices), corrections.size, at)
  }
}
