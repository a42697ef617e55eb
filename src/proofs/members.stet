// Why the parts of a group are priced as the rules say, and run from none of its step to all of it.

part of members

pub spec fn Group.parts(self) -> Parts {
  Parts { formula: @formula, inputs: @inputs, corrections: @corrections, at: @at }
}

// True if the group is one of a sound bill's, and has that bill's steps.
pub spec fn Group.is_sound(self) -> Bool {
  @parts().is_a_group()
    and pricing.are_all_read(@inputs, @formula)
    and changes.can_stand_in(@steps, @corrections, @inputs)
    and identical(@members, @parts().members())
}

spec fn Parts.is_a_group(self) -> Bool {
  changes.are_sound(@corrections, @inputs)
    and @at < @names().size <= shapley.max_count
    and @members().size > 0
}

// The bill's total for each combination of the steps.
pub spec fn Parts.whole_totals(self) -> [Int] {
  range_list(0, 1 << @names().size)
    .map(steps => exact_invoice(@formula, corrected(@inputs, @whole(steps))).sum())
}

pub spec fn Parts.has_step_of(self, cents: Int) -> Bool {
  @names().size <= shapley.max_count
    and rounding.is_within_a_cent(cents, shapley.shapley_value(@whole_totals(), @names().size, @at))
}

proof fn members_go_last(parts: Parts, others: Combination, picks: Combination, input: Text) {
  require parts.is_a_group(), parts.lacks_the_group(others)
  claim changes.corrected_units(parts.inputs, parts.whole(others) + parts.picked(picks), input)
    == changes.applied_together(
      parts.picked(picks),
      input,
      changes.corrected_units(parts.inputs, parts.whole(others), input),
    )

  names = parts.names()
  changes.steps_are_named(parts.corrections)
  changes.choosing_one_more(names, others, parts.at)
  changes.chosen_items(parts.members(), picks)
  changes.members_can_follow(
    parts.inputs,
    parts.corrections,
    chosen(names, others),
    names[parts.at],
    parts.picked(picks),
    input,
  )
}

spec fn Parts.has_inputs(self, others: Int, start: Inputs) -> Bool {
  every input: Text {
    start.get(input)?.units == corrected(@inputs, @whole(others)).get(input)
  }
}

proof fn members_follow_the_start(
  parts: Parts,
  others: Combination,
  picks: Combination,
  start: Inputs,
) {
  spec picked = parts.picked(picks)

  require parts.is_a_group(), parts.lacks_the_group(others), parts.has_inputs(others, start)

  claim every member in parts.members() { member.changes_only(start) }
  claim every input: Text {
    corrected(start, picked).get(input) == parts.values(others, picks).get(input)
  }

  claim if changes.have_26_digits(parts.inputs, parts.whole(others) + picked) {
    changes.have_26_digits(start, picked)
  }

  prove every input: Text { start.has(input) == parts.inputs.has(input) }
  prove every input: Text {
    changes.corrected_units(start, picked, input)
      == changes.corrected_units(parts.inputs, parts.whole(others) + picked, input)
  } by {
    members_go_last(parts, others, picks, input)
    changes.unknown_input_is_unchanged(parts.inputs, parts.whole(others), input)
  }
}

proof fn row_spans_the_step(parts: Parts, others: Combination) {
  spec row = parts.row(others)

  require parts.is_a_group(), parts.members().size <= shapley.max_count
  require others < 1 << parts.names().size, parts.lacks_the_group(others)

  claim row[0] == parts.whole_totals().get(others)
  claim row[row.size - 1] == parts.whole_totals().get(others | (1 << parts.at))

  names = parts.names()
  all = (1 << parts.members().size) - 1
  with_group = others | (1 << parts.at)
  prove 0 <= with_group < 1 << names.size
  changes.full_combination_has_all(parts.members())
  prove identical(parts.whole(others) + parts.picked(0), parts.whole(others))
  changes.steps_are_named(parts.corrections)
  changes.choosing_one_more(names, others, parts.at)
  prove parts.members()[0].group == names[parts.at]
  changes.group_step(parts.corrections, names[parts.at])
  prove every input: Text {
    parts.values(others, all).get(input)
      == corrected(parts.inputs, parts.whole(with_group)).get(input)
  } by {
    members_go_last(parts, others, all, input)
    changes.one_more_step(
      parts.inputs,
      parts.corrections,
      chosen(names, others),
      names[parts.at],
      chosen(names, with_group),
      input,
    )
  }

  pricing.unread_inputs_are_ignored(
    parts.formula,
    parts.values(others, all),
    corrected(parts.inputs, parts.whole(with_group)),
  )
}

proof fn totals_span_the_step(parts: Parts) {
  spec count = parts.names().size

  require parts.is_a_group(), parts.members().size <= shapley.max_count

  claim owen.is_complete(parts.totals(), count, parts.at, parts.members().size)
  claim owen.total_effect(parts.totals(), count, parts.at, 1 << count)
    == shapley.shapley_value(parts.whole_totals(), count, parts.at)

  prove every others in 0..1 << count {
    if parts.lacks_the_group(others) {
      row = parts.row(others)
      row[0] == parts.whole_totals().get(others)
        and row[row.size - 1] == parts.whole_totals().get(others | (1 << parts.at))
    }
  } by {
    row_spans_the_step(parts, others)
  }

  owen.total_effect_is_the_step(parts.totals(), parts.whole_totals(), count, parts.at)
}

proof fn close_shares_are_fair(parts: Parts, member: Position, cents: Int) {
  spec count = parts.names().size

  require parts.is_a_group(), member < parts.members().size <= shapley.max_count
  require owen.is_within_a_cent(
    cents,
    owen.owen_value(parts.totals(), count, parts.at, parts.members().size, member),
  )

  claim parts.is_fair(member, cents)
  claim if parts.are_modest() { Int.min_value() <= cents <= Int.max_value() }

  totals_span_the_step(parts)
  if owen.changes_nothing(parts.totals(), member) {
    owen.idle_member_gets_zero(parts.totals(), count, parts.at, parts.members().size, member)
  }

  if parts.are_modest() {
    prove every others in 0..1 << count {
      if parts.lacks_the_group(others) {
        every total in parts.row(others) { number.is_modest(total) }
      }
    }

    owen.modest_prices_have_modest_shares(
      parts.totals(),
      count,
      parts.at,
      parts.members().size,
      member,
    )
  }
}

// True if this is the same step of the same bill, less the inputs that no line reads.
pub spec fn Parts.is_trimmed(self, full: Parts) -> Bool {
  identical(@formula, full.formula)
    and @at == full.at
    and @at < @names().size
    and pricing.are_those_read(@inputs, full.inputs, @formula)
    and changes.are_trimmed(@corrections, full.corrections, @inputs)
}

proof fn trimming_keeps_the_members(parts: Parts, full: Parts) {
  require parts.is_trimmed(full)
  claim identical(parts.names(), full.names())
  claim changes.are_trimmed(parts.members(), full.members(), parts.inputs)

  changes.trimming_keeps_the_steps(parts.corrections, full.corrections, parts.inputs)
  changes.group_is_trimmed(
    parts.corrections,
    full.corrections,
    parts.inputs,
    parts.names()[parts.at],
  )
}

spec fn Parts.prices_as(self, full: Parts, others: Int, picks: Int) -> Bool {
  pricing.are_priced_alike(@formula, @values(others, picks), full.values(others, picks))
    and (if full.is_modest_part(others, picks) { @is_modest_part(others, picks) })
    and if changes.have_26_digits(full.inputs, full.whole(others)) {
      changes.have_26_digits(@inputs, @whole(others))
    }
}

proof fn trimmed_part_is_priced_alike(parts: Parts, full: Parts, others: Int, picks: Int) {
  require parts.is_trimmed(full)
  claim parts.prices_as(full, others, picks)

  kept = parts.inputs
  trimming_keeps_the_members(parts, full)
  changes.steps_are_trimmed(
    parts.corrections,
    full.corrections,
    kept,
    chosen(parts.names(), others),
  )
  changes.chosen_are_trimmed(parts.members(), full.members(), kept, picks)
  changes.trimming_keeps_the_values(parts.whole(others), full.whole(others), kept, full.inputs)
  changes.trimming_keeps_the_values(parts.picked(picks), full.picked(picks), kept, full.inputs)
  changes.trimming_keeps_the_price(
    parts.formula,
    parts.whole(others) + parts.picked(picks),
    full.whole(others) + full.picked(picks),
    kept,
    full.inputs,
  )
}

proof fn trimming_keeps_the_totals(parts: Parts, full: Parts) {
  require parts.is_trimmed(full)
  claim identical(parts.totals(), full.totals())
  claim parts.are_priceable() == full.are_priceable()
  claim if full.are_modest() { parts.are_modest() }

  trimming_keeps_the_members(parts, full)
  prove every others in 0..1 << parts.names().size {
    every picks in 0..1 << parts.members().size { parts.prices_as(full, others, picks) }
  } by {
    trimmed_part_is_priced_alike(parts, full, others, picks)
  }

  prove every others in 0..1 << parts.names().size { parts.prices_as(full, others, 0) }
  prove every others in 0..1 << parts.names().size {
    identical(parts.row(others), full.row(others))
  }
}

pub proof fn trimming_moves_no_member(parts: Parts, full: Parts, step: Step) {
  require parts.is_trimmed(full), parts.are_listed_in(step)
  claim full.are_listed_in(step)

  trimming_keeps_the_members(parts, full)
  trimming_keeps_the_totals(parts, full)
  prove parts.members().map(member => member.name) == full.members().map(member => member.name)
}

pub proof fn members_are_named(parts: Parts, step: Step) {
  require changes.has_sound_names(parts.corrections), parts.are_listed_in(step)
  claim every member in step.members { member.correction.size > 0 }

  names = parts.members().map(member => member.name)
  prove every name in names { name.size > 0 }
}
