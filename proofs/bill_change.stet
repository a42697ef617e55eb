part of bill_change

// The only whole number of cents that's less than a cent from zero is zero.
proof fn fair_shares_spare_the_idle(
  chart: Waterfall,
  corrections: [Correction],
  invoices: [Invoice],
) {
  require shares_fairly(chart, corrections, invoices), invoices.size == 1 << corrections.size
  claim spares_the_idle(chart, corrections, invoices)

  prove every at in 0..corrections.size {
    if changes_nothing(total_prices(invoices), at) {
      shapley.shapley_value(total_prices(invoices), corrections.size, at) == 0
    }
  } by {
    shapley.idle_correction_gets_zero(total_prices(invoices), corrections.size, at)
  }
}

// Corrections of one name stay as they were listed, but the names come out the same even then.
proof fn sorting_forgets_the_order(a: [Correction], b: [Correction]) {
  require is_permutation(a, b)

  spec names = by_name(a).map(correction => correction.name)
  claim identical(names, by_name(b).map(correction => correction.name))
  claim if names.all_distinct(name => name) { identical(by_name(a), by_name(b)) }

  permutation_map(by_name(a), by_name(b), correction => correction.name)
  permutation_sorted(names, by_name(b).map(correction => correction.name), (x, y) => x < y)
  if names.all_distinct(name => name) {
    permutation_sorted(by_name(a), by_name(b), (x, y) => x.name < y.name)
  }
}

spec fn repeated_name(restatement: Restatement) -> Text? {
  changes.first_repeat(by_name(restatement.corrections).map(correction => correction.name))
}

spec fn has_sound_corrections(restatement: Restatement) -> Bool {
  restatement.corrections.size <= max_corrections
    and changes.are_sound(by_name(restatement.corrections), restatement.inputs)
}

proof fn ends_are_the_two_bills(restatement: Restatement) {
  require has_sound_corrections(restatement)

  spec formula = restatement.formula
  spec inputs = restatement.inputs
  spec invoices = exact_invoices(restatement)
  claim invoices[0] == exact_invoice(formula, pricing.Values.of(inputs))
  claim invoices[invoices.size - 1]
    == exact_invoice(formula, corrected(inputs, restatement.corrections))

  sorted = by_name(restatement.corrections)
  changes.full_combination_has_all(sorted)
  pricing.unread_inputs_are_ignored(
    formula,
    values_with(inputs, sorted, 0),
    pricing.Values.of(inputs),
  )
  prove every input: Text {
    changes.corrected_units(inputs, sorted, input)
      == changes.corrected_units(inputs, restatement.corrections, input)
  } by {
    changes.values_ignore_order(sorted, restatement.corrections, inputs, input)
  }

  pricing.unread_inputs_are_ignored(
    formula,
    corrected(inputs, sorted),
    corrected(inputs, restatement.corrections),
  )
}

proof fn harmless_corrections_get_nothing(chart: Waterfall, restatement: Restatement) {
  spec sorted = by_name(restatement.corrections)
  spec invoices = exact_invoices(restatement)

  require has_sound_corrections(restatement), spares_the_idle(chart, sorted, invoices)

  claim every correction in restatement.corrections {
    if is_harmless(correction, restatement) { gets_nothing(chart, correction.name) }
  }

  prove every at in 0..sorted.size {
    if is_harmless(sorted[at], restatement) { gets_nothing(chart, sorted[at].name) }
  } by {
    harmless_changes_no_invoice(restatement, at)
    idle_invoices_have_idle_prices(invoices, at)
  }
}

spec fn changes_no_invoice(invoices: [[Int]], at: shapley.Position) -> Bool {
  every applied in 0..invoices.size {
    0 <= applied | (1 << at) < invoices.size
      and identical(invoices[applied | (1 << at)], invoices[applied])
  }
}

proof fn idle_invoices_have_idle_prices(invoices: [Invoice], at: shapley.Position) {
  require changes_no_invoice(invoices, at)
  claim changes_nothing(total_prices(invoices), at)
  claim every line: Int { changes_nothing(line_prices(invoices, line), at) }
}

proof fn harmless_changes_no_invoice(restatement: Restatement, at: shapley.Position) {
  spec sorted = by_name(restatement.corrections)

  require has_sound_corrections(restatement), at < sorted.size, is_harmless(sorted[at], restatement)

  claim changes_no_invoice(exact_invoices(restatement), at)

  prove every applied in 0..1 << sorted.size {
    0 <= applied | (1 << at) < 1 << sorted.size
      and identical(
        exact_invoice(
          restatement.formula,
          values_with(restatement.inputs, sorted, applied | (1 << at)),
        ),
        exact_invoice(restatement.formula, values_with(restatement.inputs, sorted, applied)),
      )
  } by {
    harmless_changes_no_price(restatement, sorted, at, applied)
  }
}

proof fn harmless_changes_no_price(
  restatement: Restatement,
  corrections: [Correction],
  at: shapley.Position,
  applied: shapley.Combination,
) {
  spec inputs = restatement.inputs
  spec before = values_with(inputs, corrections, applied)
  spec after = values_with(inputs, corrections, applied | (1 << at))

  require at < corrections.size <= max_corrections, changes.are_sound(corrections, inputs)
  require is_harmless(corrections[at], restatement)

  claim exact_invoice(restatement.formula, after) == exact_invoice(restatement.formula, before)

  prove every input: Text {
    if inputs.has(input) and corrections[at].leaves_alone(inputs, input) {
      after.get(input) == before.get(input)
    }
  } by {
    changes.idle_in_every_combination(inputs, corrections, at, applied, input)
  }

  pricing.unread_inputs_are_ignored(restatement.formula, after, before)
}
