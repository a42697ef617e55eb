part of bill_change

// All that's claimed of a waterfall's steps and lines.
spec fn has_right_steps(chart: Waterfall, restatement: Restatement) -> Bool {
  names = restatement.step_names()
  invoices = restatement.invoices()
  chart.adds_up()
    and chart.is_in_order()
    and is_permutation(chart.steps.map(step => step.correction), names)
    and prices_both_bills(chart, restatement)
    and spans(chart, invoices)
    and shares_fairly(chart, names, invoices)
}

proof fn members_move_no_bar(after: Waterfall, before: Waterfall, restatement: Restatement) {
  require members.have_the_same_bars(after, before), has_right_steps(before, restatement)
  claim has_right_steps(after, restatement)

  prove after.steps.map(step => step.correction) == before.steps.map(step => step.correction)
  prove every at in 0..=after.steps.size {
    after.steps[..at].sum(step => step.cents) == before.steps[..at].sum(step => step.cents)
  }

  prove every line in 0..after.lines.size {
    after.steps.sum(step => step.cents_of(line)) == before.steps.sum(step => step.cents_of(line))
  }

  prove after.adds_up()
}

proof fn sound_bills_are_well_named(chart: Waterfall, restatement: Restatement) {
  spec corrections = by_name(restatement.corrections)

  require restatement.is_sound(), has_right_steps(chart, restatement)
  require lists_members(chart, restatement)

  claim chart.names_everything() and chart.has_distinct_lines()

  names = steps_of(corrections)
  changes.steps_ignore_order(corrections, restatement.corrections)
  changes.steps_are_named(corrections)
  restatements.sound_lines_are_well_named(restatement)
  prove every line in chart.lines { line.line.size > 0 }
  prove every step in chart.steps {
    step.correction.size > 0 and every member in step.members { member.correction.size > 0 }
  } by {
    prove chart.steps.map(one => one.correction).has(step.correction)
    if names.find(step.correction) is some(at) {
      members.members_are_named(members.BillStep { restatement, at }, step)
    }
  }
}
