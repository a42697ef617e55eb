// Why a waterfall still adds up once its steps at zero are hidden.

part of waterfall

proof fn pooled_shares_add_up(steps: [Step], line: Text) {
  claim change_to(line, steps.flat_map(step => if step.cents == 0 { step.lines } else { [] }))
    == zero_steps_change_to(line, steps)
  decreases steps.size

  if steps.size > 0 { pooled_shares_add_up(steps[..steps.size - 1], line) }
}

proof fn no_name_is_lost(chart: Waterfall) {
  spec shown = chart.steps.filter(step => not chart.can_do_without(step))
  spec gone = chart.steps.filter(step => chart.can_do_without(step))
  claim is_permutation(
    shown.map(step => step.correction) + gone.map(step => step.correction),
    chart.steps.map(step => step.correction),
  )

  permutation_partition(
    chart.steps,
    step => not chart.can_do_without(step),
    step => chart.can_do_without(step),
  )
}

proof fn shown_steps_add_up(after: Waterfall, before: Waterfall) {
  require identical(after, Waterfall { ..before, steps: after.steps, hidden: after.hidden })
  require identical(after.steps, before.steps_to_show())
  claim if before.adds_up() and before.has_distinct_lines() { after.adds_up() }

  if before.adds_up() and before.has_distinct_lines() {
    shown_bars_meet(before, before.steps.size)
    prove every line in 0..before.lines.size {
      after.steps.sum(step => step.cents_of(line)) == before.steps.sum(step => step.cents_of(line))
    } by {
      shown_steps_cover_the_line(before, line)
    }
  }
}

proof fn shown_steps_cover_the_line(chart: Waterfall, line: Int) {
  require chart.adds_up(), chart.has_distinct_lines(), 0 <= line < chart.lines.size
  claim chart.steps_to_show().sum(step => step.cents_of(line))
    == chart.steps.sum(step => step.cents_of(line))

  name = chart.lines[line].line
  prove every step in chart.steps { change_to(name, step.lines) == step.cents_of(line) } by {
    lone_share_is_the_change(step.lines, line)
  }

  prove zero_steps_change_to(name, chart.steps)
    == chart.steps.filter(step => step.cents == 0).sum(step => step.cents_of(line))
  filter_sum(chart.steps, step => not chart.can_do_without(step), step => step.cents_of(line))
  filter_sum(chart.steps, step => step.cents == 0, step => step.cents_of(line))
}

proof fn lone_share_is_the_change(shares: [LineShare], at: Int) {
  require 0 <= at < shares.size
  require every other in 0..shares.size { other == at or shares[other].line != shares[at].line }
  claim change_to(shares[at].line, shares) == shares[at].cents
}

// Among the first `count` steps, each that's shown starts where those shown before it ended.
proof fn shown_bars_meet(chart: Waterfall, count: Int) {
  require chart.adds_up(), 0 <= count <= chart.steps.size

  spec shown = chart.steps[..count].filter(step => not chart.can_do_without(step))
  claim shown.sum(step => step.cents) == chart.steps[..count].sum(step => step.cents)
  claim every at, step in shown {
    step.from_cents == chart.original_cents + shown[..at].sum(earlier => earlier.cents)
  }

  decreases count

  if count > 0 { shown_bars_meet(chart, count - 1) }
}

proof fn shown_steps_are_in_order(chart: Waterfall, steps: [Step]) {
  spec shown = steps.filter(step => not chart.can_do_without(step))
  claim if every at in 1..steps.size { steps[at - 1].cents >= steps[at].cents } {
    every at in 1..shown.size { shown[at - 1].cents >= shown[at].cents }
      and every step in shown { step.cents >= steps[steps.size - 1].cents }
  }

  decreases steps.size

  if steps.size > 0 { shown_steps_are_in_order(chart, steps[..steps.size - 1]) }
}
