// Explains why a restated bill differs from the original, as the steps of a waterfall chart. Start
// with `explain`. Its claims are the promise, and src/*_rules.stet define their terms.

pub module

part refusals, proofs/bill_change

import ./src/corrections as changes
import ./src/formula as pricing
import ./src/members { lists_members }
import ./src/merged_bill { MergedBill, Unpriced }
import ./src/number
import ./src/restatements { by_name, prices_both_bills }
import ./src/shapley
import ./src/waterfall { gets_nothing, shares_fairly, spans, spares_the_idle }

// A bill's `formula`, its original `inputs`, and the `corrections` that were made to those. Read
// one with `json.decode_strict`, since `json.decode` would skip a misspelled "cap".
pub type Restatement = restatements.Restatement

pub type Number = number.Number
pub type Inputs = pricing.Inputs
pub type Value = pricing.Value
pub type Line = pricing.Line
pub type Charge = pricing.Charge
pub type PerUnit = pricing.PerUnit
pub type Tiered = pricing.Tiered
pub type Tier = pricing.Tier
pub type Percent = pricing.Percent
pub type Limit = pricing.Limit
pub type LineProblem = pricing.Problem
pub type Correction = changes.Correction
pub type CorrectionProblem = changes.Problem
pub type Waterfall = waterfall.Waterfall
pub type Step = waterfall.Step
pub type Member = waterfall.Member
pub type NotSplit = waterfall.NotSplit
pub type LineShare = waterfall.LineShare
pub type LineChange = waterfall.LineChange

// Despite its name, this limits the steps. A group is one step, however many corrections it has.
pub const max_corrections = 12

pub type Refusal =
  | too_many_corrections(Int)  // This is the number of steps, and not of corrections.
  | bad_correction(CorrectionProblem)
  | bad_line(bill: Bill, line: Text, problem: LineProblem)
  | too_large

// Which bill couldn't be priced. One with only some of the steps names them, and the steps that one
// of them could be grouped with. Both lists are in the order of their names.
pub type Bill = original | restated | partial(applied: List<Text>, group_with: List<Text>)

pub Refusal is Shown {
  fn text(self) -> Text {
    match self {
      :too_many_corrections(count) => "{count} steps are too many to share out exactly; group related ones, by giving their corrections the same \"group\", so that there are at most {max_corrections}"
      :bad_correction(problem) => "{problem}"
      :bad_line(_, _, :empty_name) => "{LineProblem.empty_name}"
      :bad_line(:original, line, problem) => "line \"{line}\" of the original bill: {problem}"
      :bad_line(:restated, line, problem) => "line \"{line}\" of the restated bill: {problem}"
      :bad_line(:partial(names, group_with), line, problem) => {
        applied = names.map(name => "\"{name}\"").join(" and ")
        choices = group_with.map(name => "\"{name}\"").join(" or ")
        "line \"{line}\", with only {applied} applied: {problem}; group one of the applied steps with {choices}"
      }
      :too_large => "the bill's amounts are too large to count in cents"
    }
  }
}

// Splits the difference between the original and the restated bill among the steps. Each gets its
// average added effect over every order in which they could be applied. A group's step is then
// split among its members. To leave out the steps that come to nothing, call the result's
// `hide_zero`.
pub fn explain(restatement: Restatement) -> Waterfall fails Refusal {
  spec step_names = restatement.step_names()

  // It refuses what it has to, and nothing else unless the bill is very large.
  claim (fails :too_many_corrections(_)) == (step_names.size > 12)
  claim if fails :too_many_corrections(count) { count == step_names.size }
  claim if succeeds { restatement.is_sound() }
  claim if restatement.is_sound() {
    succeeds or fails :too_large or fails :bad_line(_, _, :too_large)
  }

  claim if restatement.is_sound() and restatement.is_modest() { succeeds }
  claim never panics except ["deep recursion"]
  claim terminates

  // The chart adds up, and has each step once.
  claim if succeeds {
    result.adds_up() and result.is_in_order() and result.has_distinct_lines()
  }

  claim if succeeds {
    is_permutation(result.steps.map(step => step.correction), step_names)
      and result.hidden.is_empty()
  }

  claim if succeeds { result.names_everything() }

  // Its figures are those that the rules give.
  claim if succeeds { prices_both_bills(result, restatement) }
  claim if succeeds {
    every name in step_names {
      if restatement.is_harmless(name) { gets_nothing(result, name) }
    }
  }

  claim if succeeds {
    invoices = restatement.invoices()
    spans(result, invoices)
      and shares_fairly(result, step_names, invoices)
      and spares_the_idle(result, step_names, invoices)
  }

  claim if succeeds { lists_members(result, restatement) }

  formula = restatement.formula
  var corrections = by_name(restatement.corrections)
  proof restatements.sorting_keeps_the_steps_and_mistakes(restatement)
  names = check_steps(corrections, restatement.inputs)

  inputs = restatements.drop_unread_inputs(formula, restatement.inputs, edit corrections)
  spec trimmed = Restatement { formula, inputs, corrections }
  proof restatements.trimming_keeps_the_bills(trimmed, restatement)

  merged = MergedBill(formula, inputs, corrections, names) catch number.Overflow(_) {
    fail :too_large
  }

  invoices = merged.price_combinations() catch unpriced { fail refusal_for(unpriced, merged) }

  lines = formula.map(line => line.name)
  var chart = waterfall.build(names, lines, invoices) catch waterfall.TooLarge(_) {
    fail :too_large
  }

  spec unsplit = chart
  proof built_steps_are_right(unsplit, trimmed)
  members.split_groups(edit chart, merged)

  proof split_chart_is_right(chart, unsplit, trimmed, restatement)
  chart
}

// Listing the corrections in another order gives the same waterfall, or the same refusal.
pub proof fn order_is_ignored(a: Restatement, b: Restatement) {
  require identical(a.formula, b.formula), identical(a.inputs, b.inputs)
  require is_permutation(a.corrections, b.corrections)
  claim if explain(a) returns chart { explain(b) == chart }
  claim if explain(a) fails refusal { explain(b) fails refusal }

  restatements.sorting_forgets_the_order(a.corrections, b.corrections)
  changes.steps_ignore_order(by_name(a.corrections), by_name(b.corrections))
  if restatements.repeated_name(a) is some(name) {
    // Both are refused for that name, before anything else is looked at.
    prove restatements.repeated_name(b) == name
  } else {
    prove identical(by_name(a.corrections), by_name(b.corrections))
  }
}
