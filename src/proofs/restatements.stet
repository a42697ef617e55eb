// Why a restatement's bills don't depend on the order of its corrections, or on a harmless step.

part of restatements

pub spec fn Restatement.has_sound_corrections(self) -> Bool {
  @step_names().size <= 12 and changes.are_sound(@corrections, @inputs)
}

// Corrections of one name stay as they were listed, but the names come out the same even then.
pub proof fn sorting_forgets_the_order(a: [Correction], b: [Correction]) {
  require is_permutation(a, b)

  spec names = by_name(a).map(correction => correction.name)
  claim identical(names, by_name(b).map(correction => correction.name))
  claim if names.all_distinct(name => name) { identical(by_name(a), by_name(b)) }

  permutation_map(by_name(a), by_name(b), correction => correction.name)
  permutation_sorted(names, by_name(b).map(correction => correction.name), (x, y) => x < y)
  if names.all_distinct(name => name) {
    permutation_sorted(by_name(a), by_name(b), (x, y) => x.name < y.name)
  }
}

pub spec fn repeated_name(restatement: Restatement) -> Text? {
  changes.first_repeat(by_name(restatement.corrections).map(correction => correction.name))
}

pub proof fn ends_are_the_two_bills(restatement: Restatement) {
  require restatement.has_sound_corrections()

  spec formula = restatement.formula
  spec inputs = restatement.inputs
  spec invoices = restatement.invoices()
  claim invoices[0] == exact_invoice(formula, Values.of(inputs))
  claim invoices[invoices.size - 1]
    == exact_invoice(formula, corrected(inputs, restatement.corrections))

  sorted = by_name(restatement.corrections)
  names = restatement.step_names()
  changes.full_combination_has_all(names)
  changes.steps_are_named(restatement.corrections)
  filter_none(sorted, correction => chosen(names, 0).has(correction.step()))
  filter_all(sorted, correction => names.has(correction.step()))
  prove identical(restatement.corrections_in(invoices.size - 1), sorted)
  pricing.unread_inputs_are_ignored(formula, restatement.values_with(0), Values.of(inputs))
  prove every input: Text {
    changes.corrected_units(inputs, restatement.corrections, input)
      == changes.corrected_units(inputs, sorted, input)
  } by {
    changes.values_ignore_order(restatement.corrections, sorted, inputs, input)
  }

  pricing.unread_inputs_are_ignored(
    formula,
    corrected(inputs, sorted),
    corrected(inputs, restatement.corrections),
  )
}

pub proof fn harmless_corrections_get_nothing(chart: Waterfall, restatement: Restatement) {
  spec names = restatement.step_names()
  spec invoices = restatement.invoices()

  require restatement.has_sound_corrections(), spares_the_idle(chart, names, invoices)

  claim every name in names {
    if restatement.is_harmless(name) { gets_nothing(chart, name) }
  }

  prove every at in 0..names.size {
    if restatement.is_harmless(names[at]) { gets_nothing(chart, names[at]) }
  } by {
    harmless_changes_no_invoice(restatement, at)
    waterfall.idle_invoices_have_idle_prices(invoices, at)
  }
}

proof fn harmless_changes_no_invoice(restatement: Restatement, at: shapley.Position) {
  spec names = restatement.step_names()

  require restatement.has_sound_corrections(), at < names.size, restatement.is_harmless(names[at])

  claim waterfall.changes_no_invoice(restatement.invoices(), at)

  prove every applied in 0..1 << names.size {
    0 <= applied | (1 << at) < 1 << names.size
      and identical(
        exact_invoice(restatement.formula, restatement.values_with(applied | (1 << at))),
        exact_invoice(restatement.formula, restatement.values_with(applied)),
      )
  } by {
    harmless_changes_no_price(restatement, at, applied)
  }
}

proof fn harmless_changes_no_price(
  restatement: Restatement,
  at: shapley.Position,
  applied: shapley.Combination,
) {
  spec inputs = restatement.inputs
  spec names = restatement.step_names()
  spec before = restatement.values_with(applied)
  spec after = restatement.values_with(applied | (1 << at))

  require restatement.has_sound_corrections(), at < names.size, restatement.is_harmless(names[at])

  claim exact_invoice(restatement.formula, after) == exact_invoice(restatement.formula, before)

  changes.soundness_ignores_order(by_name(restatement.corrections), restatement.corrections, inputs)
  changes.steps_are_named(restatement.corrections)
  changes.choosing_one_more(names, applied, at)
  prove every input: Text {
    if inputs.has(input) and any line in restatement.formula { line.reads(input) } {
      after.get(input) == before.get(input)
    }
  } by {
    changes.idle_in_every_combination(
      inputs,
      by_name(restatement.corrections),
      names[at],
      chosen(names, applied),
      chosen(names, applied | (1 << at)),
      input,
    )
  }

  pricing.unread_inputs_are_ignored(restatement.formula, after, before)
}
