// Corrections to a formula's inputs, and which of them can be combined.

import json { Json }
import ./formula { Inputs }

// One step of the waterfall. To group corrections, put all their changes in one. `set` replaces
// inputs, and then `add` adjusts them.
pub data Correction { name: Text, set: Inputs = Map(), add: Inputs = Map() }

pub Correction is Json

pub type Problem =
  | repeated_name(Text)
  | unknown_input(correction: Text, input: Text)
  | clash(first: Text, second: Text, input: Text)

Problem is Shown {
  fn text(self) -> Text {
    match self {
      :repeated_name(name) => "two corrections are named \"{name}\""
      :unknown_input(correction, input) =>
        "\"{correction}\" changes \"{input}\", which isn't one of the inputs"
      :clash(first, second, input) => "\"{first}\" and \"{second}\" both change \"{input}\", and the result would depend on which came first; group them into one correction"
    }
  }
}

// Returns the first name that's the same as an earlier one.
pub fn first_repeat(names: [Text]) -> Text? {
  claim (result is none) == names.all_distinct(name => name)

  for at, name in names {
    if names[..at].has(name) { return name }
  }

  none
}

pub fn check(corrections: [Correction], inputs: Inputs) fails Problem {
  claim if succeeds { corrections.all_distinct(correction => correction.name) }
  claim if first_repeat(corrections.map(correction => correction.name)) is some(name) {
    fails :repeated_name(name)
  }

  // Names go first. Sorting leaves two of one name as they were listed, so any other mistake that
  // was found before this one would depend on the list's order.
  if first_repeat(corrections.map(correction => correction.name)) is some(name) {
    fail :repeated_name(name)
  }

  for at, correction in corrections {
    for input in correction.set.keys() + correction.add.keys() {
      // A misspelled input would otherwise show up as a correction that changed nothing.
      if not inputs.has(input) { fail :unknown_input(correction.name, input) }
      if corrections[..at].first_where(earlier => clash(earlier, correction, input))
          is some(other) {
        fail :clash(other.name, correction.name, input)
      }
    }
  }
}

// True if the input's value could depend on which of the two was applied first.
fn clash(a: Correction, b: Correction, input: Str) -> Bool {
  match (a.set.get(input), b.set.get(input)) {
    (none, none) => false
    (some(_), none) => b.add.has(input)
    (none, some(_)) => a.add.has(input)
    (some(first), some(second)) => first != second or a.add.has(input) or b.add.has(input)
  }
}

// The correction has to have passed `check`.
pub fn apply(correction: Correction, edit inputs: Inputs) {
  for input, value in correction.set { inputs[input] = value }
  for input, change in correction.add {
    edit value = inputs.get(input) else panic("the correction's inputs were checked")
    value = value.plus(change)
  }
}
