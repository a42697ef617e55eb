// Corrections to a formula's inputs, and which of them can be combined.

part correction_rules, groups, proofs/corrections, proofs/groups, proofs/trimming

import json { Json }
import ./formula as pricing { Inputs, Line, Values }
import ./number { Number }
import ./shapley { Combination, Count, Position, max_count }

// `set` replaces inputs, and then `add` adjusts them. Corrections with the same `group` are one
// step of the waterfall, and any other is a step by itself.
pub data Correction { name: Text, set: Inputs = Map(), add: Inputs = Map(), group: Text? = none }

pub Correction is Json

pub type Problem =
  | repeated_name(Text)
  | empty_name
  | empty_group_name(correction: Text)
  | group_named_like_correction(Text)
  | unknown_input(correction: Text, input: Text)
  | clash(first: Text, second: Text, input: Text)
  | contradiction(first: Text, second: Text, input: Text)

Problem is Shown {
  fn text(self) -> Text {
    match self {
      :repeated_name(name) => "two corrections are named \"{name}\""
      :empty_name => "a correction has an empty name"
      :empty_group_name(correction) => "the group of \"{correction}\" has an empty name"
      :group_named_like_correction(name) => "a group and a correction are both named \"{name}\""
      :unknown_input(correction, input) =>
        "\"{correction}\" changes \"{input}\", which isn't one of the inputs"
      :clash(first, second, input) => "\"{first}\" and \"{second}\" both change \"{input}\", and the result would depend on which came first; group them, by giving both the same \"group\""
      :contradiction(first, second, input) => "\"{first}\" and \"{second}\" both set \"{input}\", and end at different values; remove one of them"
    }
  }
}

// The first name that's the same as an earlier one.
pub spec fn first_repeat(names: [Text]) -> Text? {
  claim (result is none) == names.all_distinct(name => name)

  names[try range_list(0, names.size).find_where(at => is_repeat(names, at))]
}

spec fn is_repeat(names: [Text], at: Int) -> Bool {
  0 <= at < names.size and names[..at].has(names[at])
}

fn find_repeat(names: [Text]) -> Text? {
  claim result == first_repeat(names)

  var seen = Set<Str>()
  for at, name in names {
    invariant every earlier: Text { seen.has(earlier) == names[..at].has(earlier) }
    invariant every i in 0..at { not is_repeat(names, i) }

    if not seen.add(name) { return name }
  }

  none
}

pub fn check(corrections: [Correction], inputs: Inputs) fails Problem {
  claim succeeds == are_sound(corrections, inputs)
  claim never panics
  claim terminates
  claim if first_repeat(corrections.map(correction => correction.name)) is some(name) {
    fails :repeated_name(name)
  }

  // Names go first. Sorting leaves two of one name as they were listed, so any other mistake that
  // was found before this one would depend on the list's order.
  if find_repeat(corrections.map(correction => correction.name)) is some(name) {
    fail :repeated_name(name)
  }

  if corrections.any(correction => correction.name.is_empty()) { fail :empty_name }
  check_group_names(corrections)
  for correction in corrections {
    check_known(correction.name, correction.set, inputs)
    check_known(correction.name, correction.add, inputs)
  }

  // It takes two to contradict or clash, so a lone correction is spared an index of all that it
  // sets.
  if corrections.size < 2 { return }

  // Clashes go last, since a request to group is no help with any other mistake.
  setters = first_setters(corrections)
  proof pairs_go_together(corrections)
  check_contradictions(corrections, setters)
  check_clashes(corrections, setters)
}

// A misspelled input would otherwise show up as a correction that changed nothing.
fn check_known(correction: Str, changes: Inputs, inputs: Inputs) fails Problem {
  claim succeeds == every input: Text {
    if changes.has(input) { inputs.has(input) }
  }

  for input, _ in changes {
    if not inputs.has(input) { fail :unknown_input(correction, input) }
  }
}

// For each input, the position of one correction that changes it. A correction is compared with
// that one, since comparing every two would be too slow for a long list.
type Positions = Map<Str, Int>

fn first_setters(corrections: [Correction]) -> Positions {
  claim are_first_setters(result, corrections)

  var setters = Positions()
  for at, correction in corrections {
    invariant are_first_setters(setters, corrections[..at])

    setters.reserve(max(correction.set.size - setters.size, 0))
    for input, _ in correction.set {
      invariant every name: Text {
        setters.get(name)
          == (first_setter(corrections[..at], name)
            else if correction.set.has(name) and not _rest.has(name) { at } else { none })
      }

      _ = setters.get_or_insert(input, at)
    }
  }

  setters
}

fn check_contradictions(corrections: [Correction], setters: Positions) fails Problem {
  proved require are_first_setters(setters, corrections)
  claim succeeds == every correction in corrections { correction.sets_as_the_first(corrections) }
  claim never panics

  for at, correction in corrections {
    invariant every i in 0..at { corrections[i].sets_as_the_first(corrections) }

    for input, value in correction.set {
      invariant every name: Text {
        if correction.set.has(name) and not _rest.has(name) {
          set_to(corrections, name) == correction.applied_to(name, 0)
        }
      }

      setter = setters[input]
      if setter == at { continue }
      first = corrections[setter]
      if not number.have_equal_sums(
        first.set[input],
        first.addition(input),
        value,
        correction.addition(input),
      ) {
        fail :contradiction(first.name, correction.name, input)
      }
    }
  }
}

// Those that set an input and those that only add to it all have to be in one group. They are if
// each that adds is in the group of one that sets, and each that sets is in that of one that adds.
fn check_clashes(corrections: [Correction], setters: Positions) fails Problem {
  proved require are_first_setters(setters, corrections)
  claim succeeds == has_no_clash(corrections)
  claim never panics

  adders = check_adders(corrections, setters)
  for at, correction in corrections {
    invariant every i in 0..at { corrections[i].is_with_the_adders(corrections, adders) }

    for input, _ in correction.set {
      adder = adders.get(input) else continue
      check_grouped(correction, corrections[adder], input)
    }
  }
}

// Returns a correction that only adds to an input, for each input that another one sets.
fn check_adders(corrections: [Correction], setters: Positions) -> Positions fails Problem {
  proved require are_first_setters(setters, corrections)
  claim if has_no_clash(corrections) { succeeds }
  claim if succeeds { are_adders(result, corrections) }
  claim if succeeds {
    every correction in corrections { correction.is_with_the_setters(corrections, setters, result) }
  }

  claim never panics

  var adders = Positions()
  for at, correction in corrections {
    invariant are_adders(adders, corrections)
    invariant every i in 0..at {
      corrections[i].is_with_the_setters(corrections, setters, adders)
    }

    for input, change in correction.add {
      invariant every i in 0..at {
        corrections[i].is_with_the_setters(corrections, setters, adders)
      }

      invariant every name: Text {
        if not _rest.has(name)
            and correction.only_adds(name) != 0
            and setters.get(name) is some(setter) {
          adders.has(name) and correction.is_grouped_with(corrections[setter])
        }
      }

      setter = setters.get(input) else continue
      if correction.set.has(input) or change == Number.whole(0) { continue }
      check_grouped(corrections[setter], correction, input)
      _ = adders.get_or_insert(input, at)
    }
  }

  adders
}

fn check_grouped(a: Correction, b: Correction, input: Str) fails Problem {
  if a.group is not none and a.group == b.group { return }
  fail if a.name < b.name { :clash(a.name, b.name, input) } else { :clash(b.name, a.name, input) }
}

fn Correction.addition(self, input: Str) -> Number { @add.get(input) else Number.whole(0) }

// Drops the corrections' changes to any input that isn't one of those kept.
pub fn trim(edit corrections: List<Correction>, kept: Inputs) {
  claim are_trimmed(corrections, old corrections, kept)
  claim never panics

  for edit correction in corrections {
    correction.set = correction.set.filter((input, _) => kept.has(input))
    correction.add = correction.add.filter((input, _) => kept.has(input))
  }
}

// Returns the inputs with one combination of the steps applied.
pub fn apply_combination(steps: [MergedStep], applied: Combination, inputs: Inputs) -> Inputs {
  proved require steps.size <= max_count, are_independent(steps, inputs)
  spec fits = always_fit(steps, inputs)
  claim if succeeds {
    every name: Text {
      result.get(name)?.units == corrected(inputs, chosen(steps, applied)).get(name)
    }
  }

  claim if fits { succeeds }
  claim never panics
  claim terminates

  var values = copy inputs
  for at, step in steps {
    invariant every name: Text {
      if values.get(name) is some(value) {
        value.units == corrected_units(inputs, chosen(steps[..at], applied), name)
      }
    }

    prove every name: Text {
      corrected_units(inputs, chosen(steps[..at + 1], applied), name)
        == if includes(applied, at) {
          step.applied_to(name, corrected_units(inputs, chosen(steps[..at], applied), name))
        } else {
          corrected_units(inputs, chosen(steps[..at], applied), name)
        }
    } by {
      next_in_combination(inputs, steps, applied, at, name)
    }

    proof if fits { start_has_26_digits(inputs, steps, applied, at + 1) }
    if applied & (1 << at) != 0 { apply(step, edit values) }
  }

  values
}

fn apply(correction: Correction, edit inputs: Inputs) {
  proved require correction.changes_only(inputs)
  claim every name: Text { inputs.has(name) == (old inputs).has(name) }
  claim if succeeds {
    every name: Text {
      if (old inputs).get(name) is some(value) {
        inputs.get(name)?.units == correction.applied_to(name, value.units)
      }
    }
  }

  claim if every name: Text {
    if (old inputs).get(name) is some(value) {
      number.has_26_digits(correction.applied_to(name, value.units))
    }
  } {
    succeeds
  }

  claim never panics

  for input, value in correction.set {
    invariant every name: Text {
      inputs.get(name)
        == if correction.set.has(name) and not _rest.has(name) {
          correction.set.get(name)
        } else {
          (old inputs).get(name)
        }
    }

    inputs[input] = value
  }

  spec once_set = inputs
  for input, change in correction.add {
    invariant every name: Text {
      inputs.has(name) == once_set.has(name)
        and if once_set.get(name) is some(value) {
          inputs.get(name)?.units
            == value.units
              + if _rest.has(name) { 0 } else { correction.add.get(name)?.units else 0 }
        }
    }

    edit value = inputs.get(input) else panic("the correction's inputs were checked")
    value = value.plus(change)
  }
}
