// Explains why a restated bill differs from the original, as the steps of a waterfall chart. Start
// with `explain`.

pub module

import json { Json }
import ./src/corrections as changes
import ./src/formula as pricing
import ./src/number
import ./src/shapley
import ./src/waterfall { Invoice }

pub type Number = number.Number
pub type Inputs = pricing.Inputs
pub type Value = pricing.Value
pub type Line = pricing.Line
pub type Charge = pricing.Charge
pub type PerUnit = pricing.PerUnit
pub type Tiered = pricing.Tiered
pub type Tier = pricing.Tier
pub type Percent = pricing.Percent
pub type Limit = pricing.Limit
pub type LineProblem = pricing.Problem
pub type Correction = changes.Correction
pub type CorrectionProblem = changes.Problem
pub type Waterfall = waterfall.Waterfall
pub type Step = waterfall.Step
pub type LineShare = waterfall.LineShare
pub type LineChange = waterfall.LineChange

pub const max_corrections = shapley.max_corrections

// A bill's formula, its original inputs, and the corrections that were made to those.
pub data Restatement { formula: List<Line>, inputs: Inputs, corrections: List<Correction> }

pub Restatement is Json

pub type Refusal =
  | too_many_corrections(Int)
  | bad_correction(CorrectionProblem)
  | bad_line(bill: Bill, line: Text, problem: LineProblem)
  | too_large

// Which bill couldn't be priced. One with only some of the corrections names them.
pub type Bill = original | restated | partial(List<Text>)

pub Refusal is Shown {
  fn text(self) -> Text {
    match self {
      :too_many_corrections(count) => "{count} corrections are too many to share out exactly; group related ones so that there are at most {max_corrections}"
      :bad_correction(problem) => "{problem}"
      :bad_line(:original, line, problem) => "line \"{line}\" of the original bill: {problem}"
      :bad_line(:restated, line, problem) => "line \"{line}\" of the restated bill: {problem}"
      :bad_line(:partial(names), line, problem) => {
        applied = names.map(name => "\"{name}\"").join(" and ")
        "line \"{line}\", with only {applied} applied: {problem}; group the corrections that only make sense together"
      }
      :too_large => "the bill's amounts are too large to count in cents"
    }
  }
}

// Splits the difference between the original and the restated bill among the corrections. Each gets
// its average added effect over every order in which they could be applied.
pub fn explain(restatement: Restatement) -> Waterfall fails Refusal {
  count = restatement.corrections.size
  if count > max_corrections { fail :too_many_corrections(count) }

  corrections = by_name(restatement.corrections)
  changes.check(corrections, restatement.inputs) catch problem { fail :bad_correction(problem) }
  invoices = price_combinations(restatement.formula, restatement.inputs, corrections)
  names = corrections.map(correction => correction.name)
  lines = restatement.formula.map(line => line.name)
  waterfall.build(names, lines, invoices) catch waterfall.TooLarge(_) { fail :too_large }
}

// Nothing after this sees the order that the corrections were listed in, so it can't break a tie.
fn by_name(corrections: [Correction]) -> List<Correction> {
  corrections.sorted_by(correction => correction.name)
}

fn price_combinations(formula: [Line], inputs: Inputs, corrections: [Correction]) -> List<Invoice>
    fails Refusal {
  require corrections.size <= max_corrections

  // The two real bills go first, since grouping corrections can't mend a mistake in one of those.
  all = (1 << corrections.size) - 1
  _ = price_combination(formula, inputs, corrections, 0)
  _ = price_combination(formula, inputs, corrections, all)

  var invoices = List<Invoice>()
  for applied in 0..all + 1 {
    invoices.push(price_combination(formula, inputs, corrections, applied))
  }

  invoices
}

fn price_combination(
  formula: [Line],
  inputs: Inputs,
  corrections: [Correction],
  applied: shapley.Combination,
) -> Invoice fails Refusal {
  var corrected = copy inputs, names = List<Text>()
  for at, correction in corrections {
    if applied & (1 << at) == 0 { continue }
    changes.apply(correction, edit corrected) catch number.Overflow(_) { fail :too_large }
    names.push(correction.name)
  }

  pricing.price(formula, corrected) catch bad {
    bill: Bill = if names.is_empty() {
      :original
    } else if names.size == corrections.size {
      :restated
    } else {
      :partial(names)
    }

    fail :bad_line(bill, bad.line, bad.problem)
  }
}
