// Turns the invoices of all the combinations of steps into a waterfall chart.

part hiding, waterfall_rules, proofs/hiding, proofs/waterfall

import json { Json }
import ./number { modest_cents }
import ./rounding { is_within_a_cent, step_total }
import ./shapley { Count, shapley_value }

// What each line of an invoice charges, in cents.
pub type Invoice = List<Int>

pub data Waterfall {
  original_cents: Int,
  restated_cents: Int,
  difference_cents: Int,
  steps: List<Step>,  // These run from the largest increase to the largest decrease.
  lines: List<LineChange>,
  hidden: List<Text> = [],  // These name the steps that were left out, in the order of their names.
}

// One bar of the chart. It has a share of each of the waterfall's lines, in the same order.
pub data Step {
  correction: Text,  // This is the step's name: a group's, or that of a correction in no group.
  cents: Int,
  from_cents: Int,
  to_cents: Int,
  lines: List<LineShare>,
  members: List<Member> = [],  // This is empty unless the step is a group.
  not_split: NotSplit? = none,
}

// Members run from the largest increase to the largest decrease, and by name if they're tied. Those
// of a group that isn't split have no cents, and run by name.
pub data Member { correction: Text, cents: Int? = none }

pub type NotSplit =
  | too_many     // The members and the other steps number more than 14 together.
  | unpriceable  // Some of the members give a bill that can't be priced, or is too large.

pub data LineShare { line: Text, cents: Int }
pub data LineChange { line: Text, original_cents: Int, restated_cents: Int }

pub Waterfall is Json

// A figure of the waterfall doesn't fit in 64 bits.
pub data TooLarge {}

// `invoices` is indexed by combination. An earlier step wins a tie for a cent.
pub fn build(step_names: [Text], lines: [Text], invoices: [Invoice]) -> Waterfall {
  require step_names.size <= shapley.max_count, invoices.size == 1 << step_names.size
  proved require every invoice in invoices { invoice.size == lines.size }
  claim never panics except ["deep recursion"]
  claim terminates
  claim if every invoice in invoices { is_modest(invoice) } { succeeds }
  claim if succeeds { result.adds_up() and result.is_in_order() }
  claim if succeeds {
    result.hidden.is_empty() and every step in result.steps { step.has_no_members() }
  }

  claim if succeeds {
    result.original_cents == invoices[0].sum()
      and result.restated_cents == invoices[invoices.size - 1].sum()
      and result.lines.size == lines.size
      and every at, line in result.lines {
        line.line == lines[at]
          and line.original_cents == invoices[0][at]
          and line.restated_cents == invoices[invoices.size - 1][at]
      }
  }

  claim if succeeds {
    is_permutation(result.steps.map(step => step.correction), step_names)
  }

  claim if succeeds {
    every step in result.steps {
      any at, name in step_names {
        step.correction == name and is_fair(step, invoices, step_names.size, at)
      }
    }
  }

  original = invoices[0]
  restated = invoices[invoices.size - 1]
  proof modest_invoice_is_small(original)
  proof modest_invoice_is_small(restated)
  original_cents = fit(total(original))
  restated_cents = fit(total(restated))

  var steps = unplaced_steps(step_names, lines, invoices)
  spec unsorted = steps
  steps.sort_by(step => -i128(step.cents))
  spec sorted = steps
  place(edit steps, original_cents)
  prove unsorted.map(step => step.correction) == step_names
  prove sorted.map(step => step.correction) == steps.map(step => step.correction)
  proof permutation_map(sorted, unsorted, step => step.correction)

  Waterfall {
    original_cents,
    restated_cents,
    difference_cents: fit(i128(restated_cents) - original_cents),
    steps,
    lines: List.filled_by(lines.size, at => LineChange {
      line: lines[at],
      original_cents: original[at],
      restated_cents: restated[at],
    }),
  }
}

// Returns a step for each name, with no position on the chart yet.
fn unplaced_steps(step_names: [Text], lines: [Text], invoices: [Invoice]) -> List<Step> {
  require step_names.size <= shapley.max_count, invoices.size == 1 << step_names.size
  proved require every invoice in invoices { invoice.size == lines.size }
  spec original = invoices[0]
  spec restated = invoices[invoices.size - 1]
  claim if every invoice in invoices { is_modest(invoice) } {
    succeeds and every step in result { is_modest_change(step.cents) }
  }

  claim if succeeds {
    result.size == step_names.size
      and result.sum(step => step.cents) == restated.sum() - original.sum()
      and (every at, step in result {
        step.correction == step_names[at]
          and step.is_labeled(lines)
          and step.lines.sum(share => share.cents) == step.cents
          and is_fair(step, invoices, step_names.size, at)
      })
      and every line in 0..lines.size {
        result.sum(step => step.cents_of(line)) == restated[line] - original[line]
      }
  }

  cents = split(invoices, lines.size, step_names.size)
  prove if every invoice in invoices { is_modest(invoice) } {
    every at in 0..step_names.size { are_modest_shares(cents, at) }
  } by {
    modest_invoices_have_modest_shares(invoices, cents, step_names.size)
  }

  var steps = List<Step>()
  for at, name in step_names {
    invariant steps.size == at and every i in 0..at {
      steps[i].correction == step_names[i]
        and steps[i].has_shares(cents, i)
        and steps[i].is_labeled(lines)
    }

    steps.push(new_step(name, lines, cents, at))
  }

  proof steps_add_up(steps, cents, original, restated)
  steps
}

// Returns each step's share of each line, in cents.
fn split(invoices: [Invoice], line_count: Size, count: Count) -> List<List<i128>> {
  require invoices.size == 1 << count
  proved require every invoice in invoices { invoice.size == line_count }
  claim result.size == line_count
  claim every line, cents in result {
    cents.size == count and cents.sum() == invoices[invoices.size - 1][line] - invoices[0][line]
  }

  claim every line in 0..line_count {
    every step in 0..count {
      is_within_a_cent(result[line][step], shapley_value(line_prices(invoices, line), count, step))
    }
  }

  claim every step in 0..count {
    is_within_a_cent(step_total(result, step), shapley_value(total_prices(invoices), count, step))
  }

  var exact = List<List<i128>>()
  for line in 0..line_count {
    prices = invoices.map(invoice => invoice[line])
    exact.push(shapley.shares(prices, count))
  }

  prove every step in 0..count {
    step_total(exact, step) == shapley_value(total_prices(invoices), count, step)
  } by {
    line_shares_add_up(exact, invoices, count, step)
  }

  rounding.to_cents(exact, count)
}

fn new_step(step_name: Str, lines: [Text], cents: [List<i128>], at: Int) -> Step {
  require lines.size == cents.size
  proved require every line in cents { 0 <= at < line.size }
  claim never panics
  claim if are_modest_shares(cents, at) { succeeds }
  claim if succeeds {
    result.correction == step_name and result.has_shares(cents, at) and result.is_labeled(lines)
  }

  var shares = List<LineShare>(), sum = i128(0)
  for line, name in lines {
    invariant line * Int.min_value() <= sum <= line * Int.max_value()

    shares.push(LineShare { line: name, cents: fit(cents[line][at]) })
    sum += cents[line][at]
  }

  Step { correction: step_name, cents: fit(sum), from_cents: 0, to_cents: 0, lines: shares }
}

// Starts each bar where the one before it ended.
fn place(edit steps: List<Step>, original_cents: Int) {
  claim steps.size == old steps.size
  claim if steps.size <= shapley.max_count
      and is_modest_change(original_cents)
      and every step in old steps { is_modest_change(step.cents) } {
    succeeds
  }

  claim if succeeds {
    every at, step in steps {
      step == Step { ..(old steps)[at], from_cents: step.from_cents, to_cents: step.to_cents }
        and step.from_cents == original_cents + (old steps)[..at].sum(earlier => earlier.cents)
        and step.to_cents == step.from_cents + step.cents
    }
  }

  var level = original_cents
  for at, edit step in steps {
    invariant if is_modest_change(original_cents)
        and every step in old steps { is_modest_change(step.cents) } {
      -2 * modest_cents * (at + 1) <= level <= 2 * modest_cents * (at + 1)
    }

    step.from_cents = level
    level = fit(i128(level) + step.cents)
    step.to_cents = level
  }
}

pub fn total(invoice: [Int]) -> i128 {
  claim result == invoice.sum()

  invoice.sum(cents => i128(cents))
}

fn fit(cents: i128) -> Int {
  claim succeeds == (Int.min_value() <= cents <= Int.max_value())
  claim if succeeds { result == cents }

  Int.of(cents) else fail TooLarge {}
}
