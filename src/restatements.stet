// What a caller asks to have explained.

part restatement_rules, proofs/restatements

import json { Json }
import ./corrections as changes { Correction, chosen, corrected, in_steps, steps_of }
import ./formula as pricing { Inputs, Line, Values, exact_invoice }
import ./shapley
import ./waterfall { Waterfall, gets_nothing, spares_the_idle }

pub data Restatement { formula: List<Line>, inputs: Inputs, corrections: List<Correction> }

pub Restatement is Json

// Nothing after this sees the order that the corrections were listed in, so it can't break a tie.
pub fn by_name(corrections: [Correction]) -> List<Correction> {
  claim is_permutation(result, corrections)

  corrections.sorted_by(correction => correction.name)
}
