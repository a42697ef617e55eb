// A restatement in the form that's priced, and the invoices of its combinations of steps.

part proofs/merged_bill

import ./corrections as changes { Correction, MergedStep }
import ./formula as pricing { Inputs, Line, exact_invoice }
import ./number
import ./restatements { Restatement }
import ./shapley { Combination }
import ./waterfall { Invoice }

pub data MergedBill {
  formula: [Line],
  inputs: Inputs,                       // These are just the ones that some line reads.
  steps: List<MergedStep>,              // These are sorted by name.
  members: List<List<Correction>>,      // Each step has a list, which is empty unless it's a group.
  restatement: ProofOnly<Restatement>,  // The claims judge every price by this.
}

// An input grew too large, or a line couldn't be priced with one combination of the steps.
pub type Unpriced = too_large | bad_line(applied: Combination, line: Text, problem: pricing.Problem)

// Merges each group into its step. It fails if a group adds more than a number can hold.
pub fn MergedBill.new(
  formula: [Line],
  take inputs: Inputs,
  take corrections: List<Correction>,
  step_names: [Text],
) -> MergedBill {
  from formula

  spec restatement = Restatement { formula, inputs: old inputs, corrections: old corrections }
  proved require restatement.is_ready_to_merge(), identical(step_names, restatement.step_names())
  claim if succeeds {
    identical(result.restatement, restatement) and result.is_faithful()
  }

  claim if restatement.is_modest() { succeeds }

  members = step_names.map(name => changes.members_of(corrections, name))
  steps = changes.merge_groups(corrections, step_names)
  proof changes.merged_steps_can_stand_in(inputs, restatement.corrections, steps)
  MergedBill { formula, inputs, steps, members, restatement: proof_only(restatement) }
}

// Returns the invoices, indexed by combination.
pub fn MergedBill.price_combinations(self) -> List<Invoice> fails Unpriced {
  proved require @is_faithful()
  claim if succeeds {
    @restatement.is_sound() and identical(result, @restatement.invoices())
  }

  claim if @restatement.is_sound() {
    succeeds or fails :too_large or fails :bad_line(_, _, :too_large)
  }

  claim if @restatement.is_sound() and @restatement.is_modest() { succeeds }

  // The two real bills go first, since grouping corrections can't mend a mistake in one of those.
  all = (1 << @steps.size) - 1
  var invoices: List<Invoice> = [@price(0)]
  if all == 0 { return invoices }
  restated = @price(all)

  for applied in 1..all {
    invariant invoices.size == applied and every i in 0..applied {
      values = @restatement.values_with(i)
      pricing.is_priceable(@formula, values)
        and identical(invoices[i], exact_invoice(@formula, values))
    }

    invoices.push(@price(applied))
  }

  invoices.push(restated)
  invoices
}

pub fn MergedBill.price(self, applied: Combination) -> Invoice fails Unpriced {
  proved require @is_faithful()
  spec exact = @restatement.values_with(applied)
  spec is_priceable = pricing.is_priceable(@formula, exact)
  claim if succeeds { is_priceable and result == exact_invoice(@formula, exact) }
  claim if is_priceable {
    succeeds or fails :too_large or fails :bad_line(_, _, :too_large)
  }

  claim if is_priceable and @restatement.is_modest() and applied < 1 << @steps.size { succeeds }

  prove if @restatement.is_modest() { changes.always_fit(@steps, @inputs) }
  values = changes.apply_combination(@steps, applied, @inputs) catch number.Overflow(_) {
    fail :too_large
  }

  proof pricing.unread_inputs_are_ignored(@formula, pricing.Values.of(values), exact)
  pricing.price(@formula, values) catch bad { fail :bad_line(applied, bad.line, bad.problem) }
}
