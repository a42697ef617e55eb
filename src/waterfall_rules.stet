// What makes a waterfall right, in exact arithmetic. These definitions never run. `explain` and
// `hide_zero` are proved to agree with them, so they must not share code with those.

part of waterfall

// True if the bars lead from the original total to the restated one, and the breakdown adds up both
// by step and by line.
pub spec fn Waterfall.adds_up(self) -> Bool {
  @difference_cents == @restated_cents - @original_cents
    and @steps.sum(step => step.cents) == @difference_cents
    and @lines.sum(line => line.original_cents) == @original_cents
    and @lines.sum(line => line.restated_cents) == @restated_cents
    and (every at, step in @steps {
      step.from_cents == @original_cents + @steps[..at].sum(earlier => earlier.cents)
        and step.to_cents == step.from_cents + step.cents
        and step.lines.size == @lines.size
        and (every line, share in step.lines { share.line == @lines[line].line })
        and step.lines.sum(share => share.cents) == step.cents
    })
    and every at, line in @lines {
      @steps.sum(step => step.cents_of(at)) == line.restated_cents - line.original_cents
    }
}

pub spec fn Step.cents_of(self, line: Int) -> Int { @lines.get(line)?.cents else 0 }

pub spec fn Waterfall.is_in_order(self) -> Bool {
  every at in 1..@steps.size { @steps[at - 1].cents >= @steps[at].cents }
}

pub spec fn Waterfall.has_distinct_lines(self) -> Bool { @lines.all_distinct(line => line.line) }

// True if no step, member or line has an empty name.
pub spec fn Waterfall.names_everything(self) -> Bool {
  (every line in @lines { line.line.size > 0 }) and every step in @steps {
    step.correction.size > 0
      and (every member in step.members { member.correction.size > 0 })
      and every share in step.lines { share.line.size > 0 }
  }
}

// Fair shares. `invoices` has the invoice of each combination of the steps.

// The chart starts at the invoice with no corrections, and ends at the one with all of them.
pub spec fn spans(chart: Waterfall, invoices: [Invoice]) -> Bool {
  invoices.size > 0
    and chart.original_cents == invoices[0].sum()
    and chart.restated_cents == invoices[invoices.size - 1].sum()
    and chart.lines.map(line => line.original_cents) == invoices[0]
    and chart.lines.map(line => line.restated_cents) == invoices[invoices.size - 1]
}

// True if every step is fair. `names` has the steps in the order of their bits in a combination.
pub spec fn shares_fairly(chart: Waterfall, names: [Text], invoices: [Invoice]) -> Bool {
  names.size <= 12 and every at, name in names {
    every step in chart.steps {
      if step.correction == name { is_fair(step, invoices, names.size, at) }
    }
  }
}

// A step that never changes the total is zero, and one that never changes a line has no share of
// that line.
pub spec fn spares_the_idle(chart: Waterfall, names: [Text], invoices: [Invoice]) -> Bool {
  every at, name in names {
    every step in chart.steps {
      step.correction != name
        or ((if shapley.changes_nothing(total_prices(invoices), at) { step.cents == 0 })
          and every line, share in step.lines {
            if shapley.changes_nothing(line_prices(invoices, line), at) { share.cents == 0 }
          })
    }
  }
}

pub spec fn gets_nothing(chart: Waterfall, name: Text) -> Bool {
  every step in chart.steps {
    if step.correction == name {
      step.cents == 0 and every share in step.lines { share.cents == 0 }
    }
  }
}

// True if the step, and each of its lines, is less than a cent from its Shapley value. It's the one
// at `at` among `count` steps.
pub spec fn is_fair(step: Step, invoices: [Invoice], count: Count, at: Int) -> Bool {
  0 <= at < count
    and is_within_a_cent(step.cents, shapley_value(total_prices(invoices), count, at))
    and every line, share in step.lines {
      is_within_a_cent(share.cents, shapley_value(line_prices(invoices, line), count, at))
    }
}

pub spec fn line_prices(invoices: [Invoice], line: Int) -> [Int] {
  invoices.map(invoice => invoice.get(line) else 0)
}

pub spec fn total_prices(invoices: [Invoice]) -> [Int] { invoices.map(invoice => invoice.sum()) }

// True if the charges and credits are so small that no figure of a waterfall can be too large.
pub spec fn is_modest(invoice: [Int]) -> Bool {
  invoice.sum(cents => max(cents, -cents)) <= modest_cents
}

// Hiding

// The names of all the steps, whether they're shown or hidden.
spec fn Waterfall.step_names(self) -> [Text] { @steps.map(step => step.correction) + @hidden }

spec fn Waterfall.steps_to_show(self) -> [Step] { @steps.filter(step => not @can_do_without(step)) }

// True if the step is zero, and so is each of its lines, either alone or with the other such steps.
spec fn Waterfall.can_do_without(self, step: Step) -> Bool {
  step.cents == 0 and (change_no_line(step.lines) or zero_steps_change_no_line(@steps))
}

spec fn zero_steps_change_no_line(steps: [Step]) -> Bool {
  every line: Text { zero_steps_change_to(line, steps) == 0 }
}

spec fn zero_steps_change_to(line: Text, steps: [Step]) -> Int {
  steps.filter(step => step.cents == 0).sum(step => change_to(line, step.lines))
}

spec fn change_no_line(shares: [LineShare]) -> Bool {
  every line: Text { change_to(line, shares) == 0 }
}

spec fn change_to(line: Text, shares: [LineShare]) -> Int {
  shares.sum(share => if share.line == line { share.cents } else { 0 })
}
