// Why applying sound corrections one at a time gives what the rules say.

part of corrections

// What one correction makes of an input's value.
spec fn Correction.applied_to(self, input: Text, units: Int) -> Int {
  (@set.get(input)?.units else units) + (@add.get(input)?.units else 0)
}

proof fn one_more(inputs: Inputs, earlier: [Correction], next: Correction, input: Text) {
  require every correction in earlier { next.agrees_with(correction) }
  claim corrected_units(inputs, earlier + [next], input)
    == next.applied_to(input, corrected_units(inputs, earlier, input))

  if next.set.has(input) {
    prove every correction in earlier { not correction.add.has(input) }
    prove earlier.sum(correction => correction.add.get(input)?.units else 0) == 0
  }
}

proof fn chosen_agree(corrections: [Correction], applied: Combination, next: Correction) {
  require every correction in corrections { next.agrees_with(correction) }
  claim every correction in chosen(corrections, applied) { next.agrees_with(correction) }

  if corrections.size > 0 {
    chosen_agree(corrections[..corrections.size - 1], applied, next)
  }
}

// How a combination's value for an input grows by the correction at `at`.
proof fn next_in_combination(
  inputs: Inputs,
  corrections: [Correction],
  applied: Combination,
  at: Int,
  input: Text,
) {
  require 0 <= at < corrections.size, can_combine(corrections)

  spec before = corrected_units(inputs, chosen(corrections[..at], applied), input)
  claim corrected_units(inputs, chosen(corrections[..at + 1], applied), input)
    == if includes(applied, at) { corrections[at].applied_to(input, before) } else { before }

  chosen_agree(corrections[..at], applied, corrections[at])
  one_more(inputs, chosen(corrections[..at], applied), corrections[at], input)
}

// The first `count` corrections of a combination are a combination too.
proof fn start_is_a_combination(
  corrections: [Correction],
  applied: Combination,
  start: Combination,
  count: Int,
) {
  require 0 <= count <= corrections.size
  require every at in 0..corrections.size {
    includes(start, at) == (at < count and includes(applied, at))
  }

  claim identical(chosen(corrections, start), chosen(corrections[..count], applied))
  decreases corrections.size

  if corrections.size > 0 {
    last = corrections.size - 1
    start_is_a_combination(corrections[..last], applied, start, min(count, last))
  }
}

proof fn start_has_26_digits(
  inputs: Inputs,
  corrections: [Correction],
  applied: Combination,
  count: Count,
) {
  require count <= corrections.size <= max_corrections
  require every other in 0..1 << corrections.size {
    have_26_digits(inputs, chosen(corrections, other))
  }

  claim have_26_digits(inputs, chosen(corrections[..count], applied))

  start = applied & ((1 << count) - 1)
  prove 0 <= start < 1 << corrections.size
  prove every at in 0..12 {
    includes(start, at) == (at < count and includes(applied, at))
  } by bits

  start_is_a_combination(corrections, applied, start, count)
}
