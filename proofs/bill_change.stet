// Why the chart that `explain` builds and splits is the one that it promises.

part of bill_change

// What the rest of the claims about a waterfall's steps and lines follow from.
spec fn has_right_steps(chart: Waterfall, restatement: Restatement) -> Bool {
  names = restatement.step_names()
  invoices = restatement.invoices()
  chart.adds_up()
    and chart.is_in_order()
    and is_permutation(chart.steps.map(step => step.correction), names)
    and chart.lines.map(line => line.line) == restatement.formula.map(line => line.name)
    and spans(chart, invoices)
    and shares_fairly(chart, names, invoices)
}

// This requires what `waterfall.build` claims.
proof fn built_steps_are_right(chart: Waterfall, restatement: Restatement) {
  spec names = restatement.step_names()
  spec invoices = restatement.invoices()

  require restatement.has_sound_corrections()
  require chart.adds_up(), chart.is_in_order(), spans(chart, invoices)
  require chart.lines.map(line => line.line) == restatement.formula.map(line => line.name)
  require is_permutation(chart.steps.map(step => step.correction), names)
  require every step in chart.steps {
    step.has_no_members() and any at, name in names {
      step.correction == name and waterfall.is_fair(step, invoices, names.size, at)
    }
  }

  claim has_right_steps(chart, restatement) and members.is_ready_to_split(chart, restatement)

  changes.steps_are_named(restatement.corrections)
}

// The chart was worked out from the trimmed restatement, but is promised of the caller's.
proof fn split_chart_is_right(
  chart: Waterfall,
  unsplit: Waterfall,
  trimmed: Restatement,
  restatement: Restatement,
) {
  spec names = restatement.step_names()
  spec invoices = restatement.invoices()

  require restatement.is_sound(),
    trimmed.is_trimmed(restatement),
    identical(trimmed.invoices(), invoices)
  require has_right_steps(unsplit, trimmed)
  require members.have_the_same_bars(chart, unsplit), lists_members(chart, trimmed)

  claim has_right_steps(chart, restatement) and prices_both_bills(chart, restatement)
  claim lists_members(chart, restatement)
  claim spares_the_idle(chart, names, invoices)
  claim every name in names {
    if restatement.is_harmless(name) { gets_nothing(chart, name) }
  }

  claim chart.names_everything() and chart.has_distinct_lines()

  members_move_no_bar(chart, unsplit, restatement)
  restatements.ends_are_the_two_bills(restatement)
  members.trimming_moves_no_member(chart, trimmed, restatement)
  waterfall.fair_shares_spare_the_idle(chart, names, invoices)
  restatements.harmless_corrections_get_nothing(chart, restatement)
  sound_bills_are_well_named(chart, restatement)
}

proof fn members_move_no_bar(after: Waterfall, before: Waterfall, restatement: Restatement) {
  require members.have_the_same_bars(after, before), has_right_steps(before, restatement)
  claim has_right_steps(after, restatement)

  prove after.steps.map(step => step.correction) == before.steps.map(step => step.correction)
  prove every at in 0..=after.steps.size {
    after.steps[..at].sum(step => step.cents) == before.steps[..at].sum(step => step.cents)
  }

  prove every line in 0..after.lines.size {
    after.steps.sum(step => step.cents_of(line)) == before.steps.sum(step => step.cents_of(line))
  }

  prove after.adds_up()
}

proof fn sound_bills_are_well_named(chart: Waterfall, restatement: Restatement) {
  spec corrections = by_name(restatement.corrections)

  require restatement.is_sound(), has_right_steps(chart, restatement)
  require lists_members(chart, restatement)

  claim chart.names_everything() and chart.has_distinct_lines()

  names = restatement.step_names()
  changes.steps_ignore_order(corrections, restatement.corrections)
  changes.steps_are_named(corrections)
  restatements.sound_lines_are_well_named(restatement)
  prove every line in chart.lines { line.line.size > 0 }
  prove every step in chart.steps {
    step.correction.size > 0 and every member in step.members { member.correction.size > 0 }
  } by {
    prove chart.steps.map(one => one.correction).has(step.correction)
    if names.find(step.correction) is some(at) {
      members.members_are_named(members.BillStep { restatement, at }, step)
    }
  }
}
