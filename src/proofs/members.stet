// Why the parts of a group are priced as the rules say, and run from none of its step to all of it.

part of members

spec fn Group.bill_step(self) -> BillStep { BillStep { restatement: @bill.restatement, at: @at } }

// True if this is one of the groups of the restatement that the bill was made from.
spec fn Group.is_faithful(self) -> Bool {
  @bill.is_faithful() and @bill_step().is_a_group() and identical(@members, @bill_step().members())
}

spec fn BillStep.is_a_group(self) -> Bool {
  @restatement.is_ready_to_merge() and @at < @step_count() and @members().size > 0
}

// The bill's total for each combination of the steps.
spec fn BillStep.whole_totals(self) -> [Int] { waterfall.total_prices(@restatement.invoices()) }

spec fn BillStep.has_step_of(self, cents: Int) -> Bool {
  @step_count() <= shapley.max_count
    and rounding.is_within_a_cent(cents, shapley.shapley_value(@whole_totals(), @step_count(), @at))
}

// True if each step is within a cent of its share, in the terms that splitting it needs.
pub spec fn is_ready_to_split(chart: Waterfall, restatement: Restatement) -> Bool {
  names = restatement.step_names()
  names.size <= 12 and every step in chart.steps {
    step.has_no_members() and names.has(step.correction) and every at in 0..names.size {
      if names[at] == step.correction { BillStep { restatement, at }.has_step_of(step.cents) }
    }
  }
}

pub spec fn have_the_same_bars(a: Waterfall, b: Waterfall) -> Bool {
  identical(a, Waterfall { ..b, steps: a.steps })
    and a.steps.size == b.steps.size
    and every at in 0..a.steps.size { differ_only_in_members(a.steps[at], b.steps[at]) }
}

spec fn differ_only_in_members(a: Step, b: Step) -> Bool {
  identical(a, Step { ..b, members: a.members, not_split: a.not_split })
}

proof fn members_go_last(
  bill_step: BillStep,
  others: Combination,
  picks: Combination,
  input: Text,
) {
  require bill_step.is_a_group(), bill_step.lacks_the_group(others)
  claim changes.corrected_units(
    bill_step.restatement.inputs,
    bill_step.corrections_in(others, picks),
    input,
  )
    == changes.applied_together(
      bill_step.picked(picks),
      input,
      changes.corrected_units(
        bill_step.restatement.inputs,
        bill_step.restatement.corrections_in(others),
        input,
      ),
    )

  names = bill_step.restatement.step_names()
  changes.steps_are_named(bill_step.restatement.corrections)
  changes.choosing_one_more(names, others, bill_step.at)
  changes.chosen_items(bill_step.members(), picks)
  changes.members_can_follow(
    bill_step.restatement.inputs,
    bill_step.restatement.corrections,
    chosen(names, others),
    names[bill_step.at],
    bill_step.picked(picks),
    input,
  )
}

spec fn BillStep.has_inputs(self, others: Int, start: Inputs) -> Bool {
  every input: Text {
    start.get(input)?.units == @restatement.values_with(others).get(input)
  }
}

proof fn members_follow_the_start(
  bill_step: BillStep,
  others: Combination,
  picks: Combination,
  start: Inputs,
) {
  spec picked = bill_step.picked(picks)

  require bill_step.is_a_group(),
    bill_step.lacks_the_group(others),
    bill_step.has_inputs(others, start)

  claim every member in bill_step.members() { member.changes_only(start) }
  claim every input: Text {
    corrected(start, picked).get(input) == bill_step.values_with(others, picks).get(input)
  }

  claim if changes.have_26_digits(
    bill_step.restatement.inputs,
    bill_step.corrections_in(others, picks),
  ) {
    changes.have_26_digits(start, picked)
  }

  prove every input: Text { start.has(input) == bill_step.restatement.inputs.has(input) }
  prove every input: Text {
    changes.corrected_units(start, picked, input) == changes.corrected_units(
      bill_step.restatement.inputs,
      bill_step.corrections_in(others, picks),
      input,
    )
  } by {
    members_go_last(bill_step, others, picks, input)
    changes.unknown_input_is_unchanged(
      bill_step.restatement.inputs,
      bill_step.restatement.corrections_in(others),
      input,
    )
  }
}

proof fn row_spans_the_step(bill_step: BillStep, others: Combination) {
  spec row = bill_step.row(others)

  require bill_step.is_a_group(), bill_step.members().size <= shapley.max_count
  require others < 1 << bill_step.step_count(), bill_step.lacks_the_group(others)

  claim row[0] == bill_step.whole_totals().get(others)
  claim row[row.size - 1] == bill_step.whole_totals().get(others | (1 << bill_step.at))

  names = bill_step.restatement.step_names()
  all = (1 << bill_step.members().size) - 1
  with_group = others | (1 << bill_step.at)
  prove 0 <= with_group < 1 << names.size
  changes.full_combination_has_all(bill_step.members())
  prove identical(bill_step.corrections_in(others, 0), bill_step.restatement.corrections_in(others))
  changes.steps_are_named(bill_step.restatement.corrections)
  changes.choosing_one_more(names, others, bill_step.at)
  prove bill_step.members()[0].group == names[bill_step.at]
  changes.group_step(bill_step.restatement.corrections, names[bill_step.at])
  prove every input: Text {
    bill_step.values_with(others, all).get(input)
      == bill_step.restatement.values_with(with_group).get(input)
  } by {
    members_go_last(bill_step, others, all, input)
    changes.one_more_step(
      bill_step.restatement.inputs,
      bill_step.restatement.corrections,
      chosen(names, others),
      names[bill_step.at],
      chosen(names, with_group),
      input,
    )
  }

  pricing.unread_inputs_are_ignored(
    bill_step.restatement.formula,
    bill_step.values_with(others, all),
    bill_step.restatement.values_with(with_group),
  )
}

proof fn totals_span_the_step(bill_step: BillStep) {
  spec count = bill_step.step_count()

  require bill_step.is_a_group(), bill_step.members().size <= shapley.max_count

  claim owen.is_complete(bill_step.totals(), count, bill_step.at, bill_step.members().size)
  claim owen.total_effect(bill_step.totals(), count, bill_step.at, 1 << count)
    == shapley.shapley_value(bill_step.whole_totals(), count, bill_step.at)

  prove every others in 0..1 << count {
    if bill_step.lacks_the_group(others) {
      row = bill_step.row(others)
      row[0] == bill_step.whole_totals().get(others)
        and row[row.size - 1] == bill_step.whole_totals().get(others | (1 << bill_step.at))
    }
  } by {
    row_spans_the_step(bill_step, others)
  }

  owen.total_effect_is_the_step(bill_step.totals(), bill_step.whole_totals(), count, bill_step.at)
}

proof fn close_shares_are_fair(bill_step: BillStep, member: Position, cents: Int) {
  spec count = bill_step.step_count()

  require bill_step.is_a_group(), member < bill_step.members().size <= shapley.max_count
  require owen.is_within_a_cent(
    cents,
    owen.owen_value(bill_step.totals(), count, bill_step.at, bill_step.members().size, member),
  )

  claim bill_step.is_fair(member, cents)
  claim if bill_step.is_modest() { Int.min_value() <= cents <= Int.max_value() }

  totals_span_the_step(bill_step)
  if owen.changes_nothing(bill_step.totals(), member) {
    owen.idle_member_gets_zero(
      bill_step.totals(),
      count,
      bill_step.at,
      bill_step.members().size,
      member,
    )
  }

  if bill_step.is_modest() {
    prove every others in 0..1 << count {
      if bill_step.lacks_the_group(others) {
        every total in bill_step.row(others) { number.is_modest(total) }
      }
    }

    owen.modest_prices_have_modest_shares(
      bill_step.totals(),
      count,
      bill_step.at,
      bill_step.members().size,
      member,
    )
  }
}

// True if this is the same step of the same bill, less the inputs that no line reads.
spec fn BillStep.is_trimmed(self, full: BillStep) -> Bool {
  @restatement.is_trimmed(full.restatement) and @at == full.at and @at < @step_count()
}

proof fn trimming_keeps_the_members(bill_step: BillStep, full: BillStep) {
  require bill_step.is_trimmed(full)
  claim changes.are_trimmed(bill_step.members(), full.members(), bill_step.restatement.inputs)

  changes.group_is_trimmed(
    by_name(bill_step.restatement.corrections),
    by_name(full.restatement.corrections),
    bill_step.restatement.inputs,
    bill_step.restatement.step_names()[bill_step.at],
  )
}

spec fn BillStep.prices_as(self, full: BillStep, others: Int, picks: Int) -> Bool {
  pricing.are_priced_alike(
    @restatement.formula,
    @values_with(others, picks),
    full.values_with(others, picks),
  )
    and (if full.is_modest_with(others, picks) { @is_modest_with(others, picks) })
    and if changes.have_26_digits(
      full.restatement.inputs,
      full.restatement.corrections_in(others),
    ) {
      changes.have_26_digits(@restatement.inputs, @restatement.corrections_in(others))
    }
}

proof fn trimmed_part_is_priced_alike(
  bill_step: BillStep,
  full: BillStep,
  others: Int,
  picks: Int,
) {
  require bill_step.is_trimmed(full)
  claim bill_step.prices_as(full, others, picks)

  kept = bill_step.restatement.inputs
  trimming_keeps_the_members(bill_step, full)
  changes.steps_are_trimmed(
    by_name(bill_step.restatement.corrections),
    by_name(full.restatement.corrections),
    kept,
    chosen(bill_step.restatement.step_names(), others),
  )
  changes.chosen_are_trimmed(bill_step.members(), full.members(), kept, picks)
  changes.trimming_keeps_the_values(
    bill_step.restatement.corrections_in(others),
    full.restatement.corrections_in(others),
    kept,
    full.restatement.inputs,
  )
  changes.trimming_keeps_the_values(
    bill_step.picked(picks),
    full.picked(picks),
    kept,
    full.restatement.inputs,
  )
  changes.trimming_keeps_the_price(
    bill_step.restatement.formula,
    bill_step.corrections_in(others, picks),
    full.corrections_in(others, picks),
    kept,
    full.restatement.inputs,
  )
}

proof fn trimming_keeps_the_totals(bill_step: BillStep, full: BillStep) {
  require bill_step.is_trimmed(full)
  claim identical(bill_step.totals(), full.totals())
  claim bill_step.is_priceable() == full.is_priceable()
  claim if full.is_modest() { bill_step.is_modest() }

  trimming_keeps_the_members(bill_step, full)
  prove every others in 0..1 << bill_step.step_count() {
    every picks in 0..1 << bill_step.members().size { bill_step.prices_as(full, others, picks) }
  } by {
    trimmed_part_is_priced_alike(bill_step, full, others, picks)
  }

  prove every others in 0..1 << bill_step.step_count() { bill_step.prices_as(full, others, 0) }
  prove every others in 0..1 << bill_step.step_count() {
    identical(bill_step.row(others), full.row(others))
  }
}

proof fn trimmed_step_is_listed_alike(bill_step: BillStep, full: BillStep, step: Step) {
  require bill_step.is_trimmed(full), bill_step.is_listed_in(step)
  claim full.is_listed_in(step)

  trimming_keeps_the_members(bill_step, full)
  trimming_keeps_the_totals(bill_step, full)
  prove bill_step.members().map(member => member.name) == full.members().map(member => member.name)
}

pub proof fn trimming_moves_no_member(chart: Waterfall, trimmed: Restatement, full: Restatement) {
  require trimmed.is_trimmed(full), lists_members(chart, trimmed)
  claim lists_members(chart, full)

  names = full.step_names()
  prove every step in chart.steps {
    every at in 0..names.size {
      if names[at] == step.correction { BillStep { restatement: full, at }.is_listed_in(step) }
    }
  } by {
    trimmed_step_is_listed_alike(
      BillStep { restatement: trimmed, at },
      BillStep { restatement: full, at },
      step,
    )
  }
}

pub proof fn members_are_named(bill_step: BillStep, step: Step) {
  require changes.has_sound_names(bill_step.restatement.corrections), bill_step.is_listed_in(step)
  claim every member in step.members { member.correction.size > 0 }

  names = bill_step.members().map(member => member.name)
  prove every name in names { name.size > 0 }
}
