// Why a waterfall still adds up once its steps at zero are hidden.

part of waterfall

proof fn no_name_is_lost(chart: Waterfall, moves_cancel: Bool) {
  spec shown = chart.steps.filter(step => not step.can_hide(moves_cancel))
  spec gone = chart.steps.filter(step => step.can_hide(moves_cancel))
  claim is_permutation(
    shown.map(step => step.correction) + gone.map(step => step.correction),
    chart.steps.map(step => step.correction),
  )

  permutation_partition(
    chart.steps,
    step => not step.can_hide(moves_cancel),
    step => step.can_hide(moves_cancel),
  )
  prove (shown + gone).map(step => step.correction)
    == shown.map(step => step.correction) + gone.map(step => step.correction)
}

proof fn shown_steps_add_up(after: Waterfall, before: Waterfall) {
  require identical(after, Waterfall { ..before, steps: after.steps, hidden: after.hidden })
  require identical(after.steps, before.steps_to_show())
  claim if before.adds_up() { after.adds_up() }

  if before.adds_up() {
    shown_bars_meet(before, before.steps.size)
    prove every line in 0..before.lines.size {
      after.steps.sum(step => step.cents_of(line)) == before.steps.sum(step => step.cents_of(line))
    } by {
      shown_steps_cover_the_line(before, line)
    }
  }
}

proof fn shown_steps_cover_the_line(chart: Waterfall, line: Int) {
  require 0 <= line < chart.lines.size
  claim chart.steps_to_show().sum(step => step.cents_of(line))
    == chart.steps.sum(step => step.cents_of(line))

  filter_sum(chart.steps, step => not chart.can_do_without(step), step => step.cents_of(line))
  filter_sum(chart.steps, step => step.cents == 0, step => step.cents_of(line))
}

// Among the first `count` steps, each that's shown starts where those shown before it ended.
proof fn shown_bars_meet(chart: Waterfall, count: Int) {
  require chart.adds_up(), 0 <= count <= chart.steps.size

  spec shown = chart.steps[..count].filter(step => not chart.can_do_without(step))
  claim shown.sum(step => step.cents) == chart.steps[..count].sum(step => step.cents)
  claim every at, step in shown {
    step.from_cents == chart.original_cents + shown[..at].sum(earlier => earlier.cents)
  }

  decreases count

  if count > 0 { shown_bars_meet(chart, count - 1) }
}

proof fn shown_steps_are_in_order(steps: [Step], moves_cancel: Bool) {
  spec shown = steps.filter(step => not step.can_hide(moves_cancel))
  claim if every at in 1..steps.size { steps[at - 1].cents >= steps[at].cents } {
    every at in 1..shown.size { shown[at - 1].cents >= shown[at].cents }
      and every step in shown { step.cents >= steps[steps.size - 1].cents }
  }

  decreases steps.size

  if steps.size > 0 {
    shown_steps_are_in_order(steps[..steps.size - 1], moves_cancel)
  }
}
