part of bill_change

// The only whole number of cents that's less than a cent from zero is zero.
proof fn fair_shares_spare_the_idle(chart: Waterfall, names: [Text], invoices: [Invoice]) {
  require shares_fairly(chart, names, invoices), invoices.size == 1 << names.size
  claim spares_the_idle(chart, names, invoices)

  prove every at in 0..names.size {
    if changes_nothing(total_prices(invoices), at) {
      shapley.shapley_value(total_prices(invoices), names.size, at) == 0
    }
  } by {
    shapley.idle_correction_gets_zero(total_prices(invoices), names.size, at)
  }
}

// Corrections of one name stay as they were listed, but the names come out the same even then.
proof fn sorting_forgets_the_order(a: [Correction], b: [Correction]) {
  require is_permutation(a, b)

  spec names = by_name(a).map(correction => correction.name)
  claim identical(names, by_name(b).map(correction => correction.name))
  claim if names.all_distinct(name => name) { identical(by_name(a), by_name(b)) }

  permutation_map(by_name(a), by_name(b), correction => correction.name)
  permutation_sorted(names, by_name(b).map(correction => correction.name), (x, y) => x < y)
  if names.all_distinct(name => name) {
    permutation_sorted(by_name(a), by_name(b), (x, y) => x.name < y.name)
  }
}

spec fn repeated_name(restatement: Restatement) -> Text? {
  changes.first_repeat(by_name(restatement.corrections).map(correction => correction.name))
}

spec fn has_sound_corrections(restatement: Restatement) -> Bool {
  steps_of(restatement.corrections).size <= max_corrections
    and changes.are_sound(restatement.corrections, restatement.inputs)
}

proof fn ends_are_the_two_bills(restatement: Restatement) {
  require has_sound_corrections(restatement)

  spec formula = restatement.formula
  spec inputs = restatement.inputs
  spec invoices = exact_invoices(restatement)
  claim invoices[0] == exact_invoice(formula, pricing.Values.of(inputs))
  claim invoices[invoices.size - 1]
    == exact_invoice(formula, corrected(inputs, restatement.corrections))

  changes.full_combination_has_all(steps_of(restatement.corrections))
  pricing.unread_inputs_are_ignored(formula, values_of(restatement, 0), pricing.Values.of(inputs))
}

proof fn harmless_corrections_get_nothing(chart: Waterfall, restatement: Restatement) {
  spec names = steps_of(restatement.corrections)
  spec invoices = exact_invoices(restatement)

  require has_sound_corrections(restatement), spares_the_idle(chart, names, invoices)

  claim every name in names {
    if is_harmless(name, restatement) { gets_nothing(chart, name) }
  }

  prove every at in 0..names.size {
    if is_harmless(names[at], restatement) { gets_nothing(chart, names[at]) }
  } by {
    harmless_changes_no_invoice(restatement, at)
    idle_invoices_have_idle_prices(invoices, at)
  }
}

spec fn changes_no_invoice(invoices: [[Int]], at: shapley.Position) -> Bool {
  every applied in 0..invoices.size {
    0 <= applied | (1 << at) < invoices.size
      and identical(invoices[applied | (1 << at)], invoices[applied])
  }
}

proof fn idle_invoices_have_idle_prices(invoices: [Invoice], at: shapley.Position) {
  require changes_no_invoice(invoices, at)
  claim changes_nothing(total_prices(invoices), at)
  claim every line: Int { changes_nothing(line_prices(invoices, line), at) }
}

proof fn harmless_changes_no_invoice(restatement: Restatement, at: shapley.Position) {
  spec names = steps_of(restatement.corrections)

  require has_sound_corrections(restatement), at < names.size, is_harmless(names[at], restatement)

  claim changes_no_invoice(exact_invoices(restatement), at)

  prove every applied in 0..1 << names.size {
    0 <= applied | (1 << at) < 1 << names.size
      and identical(
        exact_invoice(restatement.formula, values_of(restatement, applied | (1 << at))),
        exact_invoice(restatement.formula, values_of(restatement, applied)),
      )
  } by {
    harmless_changes_no_price(restatement, at, applied)
  }
}

proof fn harmless_changes_no_price(
  restatement: Restatement,
  at: shapley.Position,
  applied: shapley.Combination,
) {
  spec inputs = restatement.inputs
  spec names = steps_of(restatement.corrections)
  spec before = values_of(restatement, applied)
  spec after = values_of(restatement, applied | (1 << at))

  require has_sound_corrections(restatement), at < names.size, is_harmless(names[at], restatement)

  claim exact_invoice(restatement.formula, after) == exact_invoice(restatement.formula, before)

  prove every input: Text {
    if inputs.has(input) and any line in restatement.formula { line.reads(input) } {
      after.get(input) == before.get(input)
    }
  } by {
    changes.idle_in_every_combination(
      inputs,
      restatement.corrections,
      names[at],
      chosen(names, applied),
      chosen(names, applied | (1 << at)),
      input,
    )
  }

  pricing.unread_inputs_are_ignored(restatement.formula, after, before)
}
