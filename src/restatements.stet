// What a caller asks to have explained, and how it's made ready to merge and price.

part restatement_rules, proofs/restatements

import json { Json }
import ./corrections as changes { Correction, chosen, corrected, in_steps, steps_of }
import ./formula as pricing { Inputs, Line, Values, exact_invoice }
import ./shapley
import ./waterfall { Waterfall, gets_nothing, spares_the_idle }

pub data Restatement { formula: List<Line>, inputs: Inputs, corrections: List<Correction> }

pub Restatement is Json

// Nothing after this sees the order that the corrections were listed in, so it can't break a tie.
pub fn by_name(corrections: [Correction]) -> List<Correction> {
  claim is_permutation(result, corrections)

  corrections.sorted_by(correction => correction.name)
}

// Returns the inputs that some line reads, and drops the corrections' changes to any others.
pub fn drop_unread_inputs(
  formula: [Line],
  inputs: Inputs,
  edit corrections: List<Correction>,
) -> Inputs {
  proved require changes.are_sound(corrections, inputs)
  claim pricing.are_those_read(result, inputs, formula)
  claim changes.are_trimmed(corrections, old corrections, result)

  kept = pricing.inputs_read(formula, inputs)

  // Checked corrections only change known inputs. So if none was dropped there's nothing to trim,
  // and this spares a copy of all their changes.
  proof changes.nothing_to_trim(corrections, kept, inputs)
  if kept.size < inputs.size { changes.trim(edit corrections, kept) }
  kept
}
