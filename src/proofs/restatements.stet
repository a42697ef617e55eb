// Why a restatement's bills don't depend on the order of its corrections, on a harmless step, or on
// the inputs that no line reads.

part of restatements

pub spec fn Restatement.has_sound_corrections(self) -> Bool {
  @step_names().size <= 12 and changes.are_sound(@corrections, @inputs)
}

pub proof fn sorting_keeps_the_steps_and_mistakes(restatement: Restatement) {
  spec sorted = by_name(restatement.corrections)
  claim identical(steps_of(sorted), restatement.step_names())
  claim changes.are_sound(sorted, restatement.inputs)
    == changes.are_sound(restatement.corrections, restatement.inputs)

  changes.steps_ignore_order(sorted, restatement.corrections)
  changes.soundness_ignores_order(sorted, restatement.corrections, restatement.inputs)
}

// Corrections of one name stay as they were listed, but the names come out the same even then.
pub proof fn sorting_forgets_the_order(a: [Correction], b: [Correction]) {
  require is_permutation(a, b)

  spec names = by_name(a).map(correction => correction.name)
  claim identical(names, by_name(b).map(correction => correction.name))
  claim if names.all_distinct(name => name) { identical(by_name(a), by_name(b)) }

  permutation_map(by_name(a), by_name(b), correction => correction.name)
  permutation_sorted(names, by_name(b).map(correction => correction.name), (x, y) => x < y)
  if names.all_distinct(name => name) {
    permutation_sorted(by_name(a), by_name(b), (x, y) => x.name < y.name)
  }
}

pub spec fn repeated_name(restatement: Restatement) -> Text? {
  changes.first_repeat(by_name(restatement.corrections).map(correction => correction.name))
}

pub proof fn sound_lines_are_well_named(restatement: Restatement) {
  require restatement.is_sound()
  claim restatement.formula.all_distinct(line => line.name)
  claim every line in restatement.formula { line.name.size > 0 }
}

pub proof fn ends_are_the_two_bills(restatement: Restatement) {
  require restatement.has_sound_corrections()

  spec formula = restatement.formula
  spec inputs = restatement.inputs
  spec invoices = restatement.invoices()
  claim invoices[0] == exact_invoice(formula, Values.of(inputs))
  claim invoices[invoices.size - 1]
    == exact_invoice(formula, corrected(inputs, restatement.corrections))

  sorted = by_name(restatement.corrections)
  names = restatement.step_names()
  changes.full_combination_has_all(names)
  changes.steps_are_named(restatement.corrections)
  filter_none(sorted, correction => chosen(names, 0).has(correction.step()))
  filter_all(sorted, correction => names.has(correction.step()))
  prove identical(restatement.corrections_in(invoices.size - 1), sorted)
  pricing.unread_inputs_are_ignored(formula, restatement.values_with(0), Values.of(inputs))
  prove every input: Text {
    changes.corrected_units(inputs, restatement.corrections, input)
      == changes.corrected_units(inputs, sorted, input)
  } by {
    changes.values_ignore_order(restatement.corrections, sorted, inputs, input)
  }

  pricing.unread_inputs_are_ignored(
    formula,
    corrected(inputs, sorted),
    corrected(inputs, restatement.corrections),
  )
}

pub proof fn harmless_corrections_get_nothing(chart: Waterfall, restatement: Restatement) {
  spec names = restatement.step_names()
  spec invoices = restatement.invoices()

  require restatement.has_sound_corrections(), spares_the_idle(chart, names, invoices)

  claim every name in names {
    if restatement.is_harmless(name) { gets_nothing(chart, name) }
  }

  prove every at in 0..names.size {
    if restatement.is_harmless(names[at]) { gets_nothing(chart, names[at]) }
  } by {
    harmless_changes_no_invoice(restatement, at)
    waterfall.idle_invoices_have_idle_prices(invoices, at)
  }
}

proof fn harmless_changes_no_invoice(restatement: Restatement, at: shapley.Position) {
  spec names = restatement.step_names()

  require restatement.has_sound_corrections(), at < names.size, restatement.is_harmless(names[at])

  claim waterfall.changes_no_invoice(restatement.invoices(), at)

  prove every applied in 0..1 << names.size {
    0 <= applied | (1 << at) < 1 << names.size
      and identical(
        exact_invoice(restatement.formula, restatement.values_with(applied | (1 << at))),
        exact_invoice(restatement.formula, restatement.values_with(applied)),
      )
  } by {
    harmless_changes_no_price(restatement, at, applied)
  }
}

proof fn harmless_changes_no_price(
  restatement: Restatement,
  at: shapley.Position,
  applied: shapley.Combination,
) {
  spec inputs = restatement.inputs
  spec names = restatement.step_names()
  spec before = restatement.values_with(applied)
  spec after = restatement.values_with(applied | (1 << at))

  require restatement.has_sound_corrections(), at < names.size, restatement.is_harmless(names[at])

  claim exact_invoice(restatement.formula, after) == exact_invoice(restatement.formula, before)

  changes.soundness_ignores_order(by_name(restatement.corrections), restatement.corrections, inputs)
  changes.steps_are_named(restatement.corrections)
  changes.choosing_one_more(names, applied, at)
  prove every input: Text {
    if inputs.has(input) and any line in restatement.formula { line.reads(input) } {
      after.get(input) == before.get(input)
    }
  } by {
    changes.idle_in_every_combination(
      inputs,
      by_name(restatement.corrections),
      names[at],
      chosen(names, applied),
      chosen(names, applied | (1 << at)),
      input,
    )
  }

  pricing.unread_inputs_are_ignored(restatement.formula, after, before)
}

// True if the corrections are checked and sorted, and the inputs that no line reads are gone.
pub spec fn Restatement.is_ready_to_merge(self) -> Bool {
  @has_sound_corrections()
    and identical(by_name(@corrections), @corrections)
    and pricing.are_all_read(@inputs, @formula)
}

// True if this is the full restatement, less the inputs that no line reads and the changes to them.
pub spec fn Restatement.is_trimmed(self, full: Restatement) -> Bool {
  identical(@formula, full.formula)
    and pricing.are_those_read(@inputs, full.inputs, @formula)
    and changes.are_trimmed(by_name(@corrections), by_name(full.corrections), @inputs)
    and identical(@step_names(), full.step_names())
}

pub proof fn trimming_keeps_the_bills(trimmed: Restatement, full: Restatement) {
  spec sorted = by_name(full.corrections)

  require full.has_sound_corrections(), identical(trimmed.formula, full.formula)
  require pricing.are_those_read(trimmed.inputs, full.inputs, full.formula)
  require changes.are_trimmed(trimmed.corrections, sorted, trimmed.inputs)

  claim trimmed.is_ready_to_merge() and trimmed.is_trimmed(full)
  claim identical(trimmed.invoices(), full.invoices())
  claim trimmed.is_sound() == full.is_sound()
  claim if full.is_modest() { trimmed.is_modest() }

  sorting_keeps_the_steps_and_mistakes(full)
  changes.trimming_keeps_the_steps(trimmed.corrections, sorted, trimmed.inputs)
  changes.trimming_keeps_soundness(trimmed.corrections, sorted, trimmed.inputs, full.inputs)
  changes.trimmed_groups_can_merge(trimmed.corrections, sorted, trimmed.inputs)
  sorting_again_changes_nothing(trimmed.corrections)
  prove every applied in 0..1 << full.step_names().size { trimmed.prices_as(full, applied) } by {
    trimmed_bill_is_priced_alike(trimmed, full, applied)
  }
}

proof fn sorting_again_changes_nothing(sorted: [Correction]) {
  require changes.has_sound_names(sorted)
  require every at in 1..sorted.size { sorted[at - 1].name <= sorted[at].name }
  claim identical(by_name(sorted), sorted)
}

spec fn Restatement.prices_as(self, full: Restatement, applied: Int) -> Bool {
  pricing.are_priced_alike(@formula, @values_with(applied), full.values_with(applied))
    and if full.is_modest_with(applied) { @is_modest_with(applied) }
}

proof fn trimmed_bill_is_priced_alike(trimmed: Restatement, full: Restatement, applied: Int) {
  require trimmed.is_trimmed(full)
  claim trimmed.prices_as(full, applied)

  changes.steps_are_trimmed(
    by_name(trimmed.corrections),
    by_name(full.corrections),
    trimmed.inputs,
    chosen(full.step_names(), applied),
  )
  changes.trimming_keeps_the_price(
    full.formula,
    trimmed.corrections_in(applied),
    full.corrections_in(applied),
    trimmed.inputs,
    full.inputs,
  )
}
