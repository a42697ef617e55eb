// What corrections mean, in exact arithmetic. These definitions never run. `check` and
// `apply_combination` are proved to agree with them, so they must not share code with those.

part of corrections

// The inputs once all these corrections are applied.
pub spec fn corrected(inputs: Inputs, corrections: [Correction]) -> Values {
  claim every name: Text {
    result.get(name)
      == if inputs.has(name) { corrected_units(inputs, corrections, name) } else { none }
  }

  Values {
    names: inputs.keys(),
    units: inputs.keys().map(name => corrected_units(inputs, corrections, name)),
  }
}

// What a correction that sets the input makes of it, or else its original value plus all they add.
pub spec fn corrected_units(inputs: Inputs, corrections: [Correction], input: Text) -> Int {
  original = inputs.get(input)?.units else 0
  if corrections.find_where(correction => correction.set.has(input)) is some(at) {
    return corrections[at].applied_to(input, original)
  }

  original + corrections.sum(correction => correction.add.get(input)?.units else 0)
}

// The corrections that are in a combination.
pub spec fn chosen(corrections: [Correction], applied: Combination) -> [Correction] {
  last = corrections.last() else return []
  earlier = chosen(corrections[..corrections.size - 1], applied)
  if includes(applied, corrections.size - 1) { earlier + [last] } else { earlier }
}

spec fn includes(applied: Combination, at: Int) -> Bool {
  0 <= at < max_corrections and (applied >> at) & 1 == 1
}

pub spec fn are_sound(corrections: [Correction], inputs: Inputs) -> Bool {
  corrections.all_distinct(correction => correction.name)
    and (every correction in corrections { correction.changes_only(inputs) })
    and can_combine(corrections)
}

spec fn Correction.changes(self, input: Text) -> Bool { @set.has(input) or @add.has(input) }

spec fn Correction.changes_only(self, inputs: Inputs) -> Bool {
  every input: Text {
    if @changes(input) { inputs.has(input) }
  }
}

spec fn can_combine(corrections: [Correction]) -> Bool {
  every at, correction in corrections {
    every earlier in 0..at { correction.agrees_with(corrections[earlier]) }
  }
}

// True if it makes no difference to any input which of the two is applied first. Whether it does
// can't depend on where the input starts, so this starts it at zero.
spec fn Correction.agrees_with(self, other: Correction) -> Bool {
  every input: Text {
    @applied_to(input, other.applied_to(input, 0)) == other.applied_to(input, @applied_to(input, 0))
  }
}

// What one correction makes of an input's value.
spec fn Correction.applied_to(self, input: Text, units: Int) -> Int {
  (@set.get(input)?.units else units) + (@add.get(input)?.units else 0)
}

// True if no combination takes an input past 26 digits.
pub spec fn always_fit(corrections: [Correction], inputs: Inputs) -> Bool {
  corrections.size <= max_corrections and every applied in 0..1 << corrections.size {
    have_26_digits(inputs, chosen(corrections, applied))
  }
}

spec fn have_26_digits(inputs: Inputs, corrections: [Correction]) -> Bool {
  every input: Text {
    number.has_26_digits(corrected_units(inputs, corrections, input))
  }
}

// True if the correction, by itself, leaves the input as it was.
pub spec fn Correction.leaves_alone(self, inputs: Inputs, input: Text) -> Bool {
  original = inputs.get(input) else return true
  (@set.get(input) else original).units + (@add.get(input)?.units else 0) == original.units
}
