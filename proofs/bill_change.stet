part of bill_change

// True if these are the restatement's inputs and corrections, less what no line reads.
spec fn is_read_part(restatement: Restatement, inputs: Inputs, corrections: [Correction]) -> Bool {
  pricing.are_those_read(inputs, restatement.inputs, restatement.formula)
    and changes.are_trimmed(corrections, by_name(restatement.corrections), inputs)
    and identical(steps_of(corrections), restatement.step_names())
}

proof fn read_part_is_priced_alike(
  restatement: Restatement,
  inputs: Inputs,
  corrections: [Correction],
  applied: shapley.Combination,
) {
  spec trimmed = in_steps(corrections, chosen(steps_of(corrections), applied))

  require is_read_part(restatement, inputs, corrections)

  claim pricing.are_priced_alike(
    restatement.formula,
    corrected(inputs, trimmed),
    restatement.values_with(applied),
  )
  claim if changes.have_26_digits(restatement.inputs, restatement.corrections_in(applied)) {
    changes.have_26_digits(inputs, trimmed)
  }

  changes.steps_are_trimmed(
    corrections,
    by_name(restatement.corrections),
    inputs,
    chosen(steps_of(corrections), applied),
  )
  changes.trimming_keeps_the_price(
    restatement.formula,
    trimmed,
    restatement.corrections_in(applied),
    inputs,
    restatement.inputs,
  )
}

proof fn steps_are_priced_as_their_corrections(
  restatement: Restatement,
  inputs: Inputs,
  corrections: [Correction],
  steps: [Correction],
) {
  spec formula = restatement.formula

  require restatement.has_sound_corrections(), is_read_part(restatement, inputs, corrections)
  require changes.can_stand_in(steps, corrections, inputs)

  claim all_are_priceable(formula, inputs, steps) == restatement.is_sound()
  claim if restatement.is_modest() { all_are_modest(formula, inputs, steps) }
  claim every applied in 0..1 << steps.size {
    exact_invoice(formula, values_with(inputs, steps, applied)) == restatement.invoices()[applied]
  }

  prove every applied in 0..1 << steps.size {
    pricing.are_priced_alike(
      formula,
      values_with(inputs, steps, applied),
      restatement.values_with(applied),
    )
      and if changes.have_26_digits(restatement.inputs, restatement.corrections_in(applied)) {
        changes.have_26_digits(inputs, chosen(steps, applied))
      }
  } by {
    read_part_is_priced_alike(restatement, inputs, corrections, applied)
    pricing.unread_inputs_are_ignored(
      formula,
      values_with(inputs, steps, applied),
      corrected(inputs, in_steps(corrections, chosen(steps_of(corrections), applied))),
    )
  }
}

// All that's claimed of a waterfall's steps and lines.
spec fn has_right_steps(chart: Waterfall, restatement: Restatement) -> Bool {
  names = restatement.step_names()
  invoices = restatement.invoices()
  chart.adds_up()
    and chart.is_in_order()
    and is_permutation(chart.steps.map(step => step.correction), names)
    and prices_both_bills(chart, restatement)
    and spans(chart, invoices)
    and shares_fairly(chart, names, invoices)
}

spec fn differ_only_in_members(a: Step, b: Step) -> Bool {
  identical(a, Step { ..b, members: a.members, not_split: a.not_split })
}

spec fn have_the_same_bars(a: Waterfall, b: Waterfall) -> Bool {
  identical(a, Waterfall { ..b, steps: a.steps })
    and a.steps.size == b.steps.size
    and every at in 0..a.steps.size { differ_only_in_members(a.steps[at], b.steps[at]) }
}

proof fn members_move_no_bar(after: Waterfall, before: Waterfall, restatement: Restatement) {
  require have_the_same_bars(after, before), has_right_steps(before, restatement)
  claim has_right_steps(after, restatement)

  prove after.steps.map(step => step.correction) == before.steps.map(step => step.correction)
  prove every at in 0..=after.steps.size {
    after.steps[..at].sum(step => step.cents) == before.steps[..at].sum(step => step.cents)
  }

  prove every line in 0..after.lines.size {
    after.steps.sum(step => step.cents_of(line)) == before.steps.sum(step => step.cents_of(line))
  }

  prove after.adds_up()
}

// True if each step is within a cent of its share, in the terms that splitting it needs.
spec fn is_ready_to_split(
  chart: Waterfall,
  formula: [Line],
  inputs: Inputs,
  corrections: [Correction],
) -> Bool {
  names = steps_of(corrections)
  names.size <= max_corrections and every step in chart.steps {
    step.has_no_members() and names.has(step.correction) and every at in 0..names.size {
      if names[at] == step.correction {
        Parts { formula, inputs, corrections, at }.has_step_of(step.cents)
      }
    }
  }
}

proof fn fair_steps_are_ready_to_split(
  chart: Waterfall,
  restatement: Restatement,
  inputs: Inputs,
  corrections: [Correction],
) {
  spec formula = restatement.formula

  require has_right_steps(chart, restatement), every step in chart.steps { step.has_no_members() }
  require is_read_part(restatement, inputs, corrections)

  claim is_ready_to_split(chart, formula, inputs, corrections)

  names = steps_of(corrections)
  invoices = restatement.invoices()
  prove every at in 0..names.size {
    identical(Parts { formula, inputs, corrections, at }.whole_totals(), total_prices(invoices))
  } by {
    parts = Parts { formula, inputs, corrections, at }
    prove every applied in 0..invoices.size {
      parts.whole_totals()[applied] == invoices[applied].sum()
    } by {
      read_part_is_priced_alike(restatement, inputs, corrections, applied)
    }
  }

  prove every step in chart.steps { names.has(step.correction) } by {
    prove chart.steps.map(one => one.correction).has(step.correction)
  }
}

proof fn unread_inputs_move_no_member(
  chart: Waterfall,
  restatement: Restatement,
  inputs: Inputs,
  corrections: [Correction],
) {
  spec formula = restatement.formula
  spec sorted = by_name(restatement.corrections)

  require is_read_part(restatement, inputs, corrections)
  require lists_members(chart, formula, inputs, corrections)

  claim lists_members(chart, formula, restatement.inputs, sorted)

  names = steps_of(corrections)
  changes.trimming_keeps_the_steps(corrections, sorted, inputs)
  prove every step in chart.steps {
    every at in 0..names.size {
      if names[at] == step.correction {
        Parts { formula, inputs: restatement.inputs, corrections: sorted, at }.are_listed_in(step)
      }
    }
  } by {
    members.trimming_moves_no_member(
      Parts { formula, inputs, corrections, at },
      Parts { formula, inputs: restatement.inputs, corrections: sorted, at },
      step,
    )
  }
}

proof fn nothing_is_unnamed(chart: Waterfall, restatement: Restatement) {
  spec formula = restatement.formula
  spec inputs = restatement.inputs
  spec corrections = by_name(restatement.corrections)

  require restatement.is_sound(), has_right_steps(chart, restatement)
  require lists_members(chart, formula, inputs, corrections)

  claim chart.names_everything()

  names = steps_of(corrections)
  changes.steps_ignore_order(corrections, restatement.corrections)
  changes.steps_are_named(corrections)
  prove pricing.is_priceable(formula, restatement.values_with(0))
  prove every line in chart.lines { line.line.size > 0 }
  prove every step in chart.steps {
    step.correction.size > 0 and every member in step.members { member.correction.size > 0 }
  } by {
    prove chart.steps.map(one => one.correction).has(step.correction)
    if names.find(step.correction) is some(at) {
      members.members_are_named(Parts { formula, inputs, corrections, at }, step)
    }
  }
}
