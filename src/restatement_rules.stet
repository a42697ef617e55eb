// What a caller's restatement means: the bill that each combination of its steps gives, and when it
// has to be explained. These definitions never run, and `explain` is proved to agree with them.
//
// `applied` is always a combination, whose bit i stands for the step at i in `step_names`.

part of restatements

pub spec fn Restatement.step_names(self) -> [Text] { steps_of(@corrections) }

// All the corrections of the applied steps.
internal spec fn Restatement.corrections_in(self, applied: Int) -> [Correction] {
  in_steps(by_name(@corrections), chosen(@step_names(), applied))
}

internal spec fn Restatement.values_with(self, applied: Int) -> Values {
  corrected(@inputs, @corrections_in(applied))
}

// The invoice of each combination.
pub spec fn Restatement.invoices(self) -> [[Int]] {
  range_list(0, 1 << @step_names().size)
    .map(applied => exact_invoice(@formula, @values_with(applied)))
}

// True if there are few enough steps, no correction has a mistake, and each combination of steps
// has a price.
pub spec fn Restatement.is_sound(self) -> Bool {
  @step_names().size <= 12
    and changes.are_sound(@corrections, @inputs)
    and every applied in 0..1 << @step_names().size {
      pricing.is_priceable(@formula, @values_with(applied))
    }
}

// True if no combination has an input of over 26 digits, or an amount of over 100 trillion dollars,
// and no group adds more than 26 digits to an input.
pub spec fn Restatement.is_modest(self) -> Bool {
  changes.groups_can_merge(by_name(@corrections))
    and every applied in 0..1 << @step_names().size { @is_modest_with(applied) }
}

spec fn Restatement.is_modest_with(self, applied: Int) -> Bool {
  changes.have_26_digits(@inputs, @corrections_in(applied))
    and pricing.has_modest_amounts(@formula, @values_with(applied))
    and waterfall.is_modest(exact_invoice(@formula, @values_with(applied)))
}

// True if none of the step's corrections gives a new value to any input that a line reads.
pub spec fn Restatement.is_harmless(self, step: Text) -> Bool {
  every correction in @corrections {
    if correction.step() == step {
      every input: Text {
        if any line in @formula { line.reads(input) } { correction.leaves_alone(@inputs, input) }
      }
    }
  }
}

// The original bill is the formula's price with no correction, and the restated one with them all.
pub spec fn prices_both_bills(chart: Waterfall, restatement: Restatement) -> Bool {
  Restatement { formula, inputs, corrections } = restatement
  chart.lines.map(line => line.line) == formula.map(line => line.name)
    and chart.lines.map(line => line.original_cents) == exact_invoice(formula, Values.of(inputs))
    and chart.lines.map(line => line.restated_cents)
      == exact_invoice(formula, corrected(inputs, corrections))
}
