part of bill_change

proof fn steps_are_priced_as_their_corrections(
  restatement: Restatement,
  steps: [changes.MergedStep],
) {
  spec formula = restatement.formula
  spec inputs = restatement.inputs

  require restatement.is_ready_to_merge(),
    changes.can_stand_in(steps, restatement.corrections, inputs)

  claim all_are_priceable(formula, inputs, steps) == restatement.is_sound()
  claim if restatement.is_modest() { all_are_modest(formula, inputs, steps) }
  claim every applied in 0..1 << steps.size {
    exact_invoice(formula, values_with(inputs, steps, applied)) == restatement.invoices()[applied]
  }

  prove every applied in 0..1 << steps.size {
    pricing.are_priced_alike(
      formula,
      values_with(inputs, steps, applied),
      restatement.values_with(applied),
    )
      and if changes.have_26_digits(inputs, restatement.corrections_in(applied)) {
        changes.have_26_digits(inputs, chosen(steps, applied))
      }
  } by {
    pricing.unread_inputs_are_ignored(
      formula,
      values_with(inputs, steps, applied),
      restatement.values_with(applied),
    )
  }
}

// All that's claimed of a waterfall's steps and lines.
spec fn has_right_steps(chart: Waterfall, restatement: Restatement) -> Bool {
  names = restatement.step_names()
  invoices = restatement.invoices()
  chart.adds_up()
    and chart.is_in_order()
    and is_permutation(chart.steps.map(step => step.correction), names)
    and prices_both_bills(chart, restatement)
    and spans(chart, invoices)
    and shares_fairly(chart, names, invoices)
}

spec fn differ_only_in_members(a: Step, b: Step) -> Bool {
  identical(a, Step { ..b, members: a.members, not_split: a.not_split })
}

spec fn have_the_same_bars(a: Waterfall, b: Waterfall) -> Bool {
  identical(a, Waterfall { ..b, steps: a.steps })
    and a.steps.size == b.steps.size
    and every at in 0..a.steps.size { differ_only_in_members(a.steps[at], b.steps[at]) }
}

proof fn members_move_no_bar(after: Waterfall, before: Waterfall, restatement: Restatement) {
  require have_the_same_bars(after, before), has_right_steps(before, restatement)
  claim has_right_steps(after, restatement)

  prove after.steps.map(step => step.correction) == before.steps.map(step => step.correction)
  prove every at in 0..=after.steps.size {
    after.steps[..at].sum(step => step.cents) == before.steps[..at].sum(step => step.cents)
  }

  prove every line in 0..after.lines.size {
    after.steps.sum(step => step.cents_of(line)) == before.steps.sum(step => step.cents_of(line))
  }

  prove after.adds_up()
}

proof fn sound_bills_are_well_named(chart: Waterfall, restatement: Restatement) {
  spec formula = restatement.formula
  spec corrections = by_name(restatement.corrections)

  require restatement.is_sound(), has_right_steps(chart, restatement)
  require lists_members(chart, restatement)

  claim chart.names_everything() and chart.has_distinct_lines()

  names = steps_of(corrections)
  changes.steps_ignore_order(corrections, restatement.corrections)
  changes.steps_are_named(corrections)
  prove pricing.is_priceable(formula, restatement.values_with(0))
  prove every line in chart.lines { line.line.size > 0 }
  prove every step in chart.steps {
    step.correction.size > 0 and every member in step.members { member.correction.size > 0 }
  } by {
    prove chart.steps.map(one => one.correction).has(step.correction)
    if names.find(step.correction) is some(at) {
      members.members_are_named(BillStep { restatement, at }, step)
    }
  }
}
