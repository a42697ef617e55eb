// Why applying sound corrections one at a time gives what the rules say.

part of corrections

proof fn one_more(inputs: Inputs, earlier: [Correction], next: Correction, input: Text) {
  require every correction in earlier { next.agrees_with(correction) }
  claim corrected_units(inputs, earlier + [next], input)
    == next.applied_to(input, corrected_units(inputs, earlier, input))
}

proof fn chosen_agree(corrections: [Correction], applied: Combination, next: Correction) {
  require every correction in corrections { next.agrees_with(correction) }
  claim every correction in chosen(corrections, applied) { next.agrees_with(correction) }

  if corrections.size > 0 {
    chosen_agree(corrections[..corrections.size - 1], applied, next)
  }
}

// How a combination's value for an input grows by the correction at `at`.
proof fn next_in_combination(
  inputs: Inputs,
  corrections: [Correction],
  applied: Combination,
  at: Int,
  input: Text,
) {
  require 0 <= at < corrections.size, can_combine(corrections)

  spec before = corrected_units(inputs, chosen(corrections[..at], applied), input)
  claim corrected_units(inputs, chosen(corrections[..at + 1], applied), input)
    == if includes(applied, at) { corrections[at].applied_to(input, before) } else { before }

  chosen_agree(corrections[..at], applied, corrections[at])
  one_more(inputs, chosen(corrections[..at], applied), corrections[at], input)
}

// The first `count` corrections of a combination are a combination too.
proof fn start_is_a_combination(
  corrections: [Correction],
  applied: Combination,
  start: Combination,
  count: Int,
) {
  require 0 <= count <= corrections.size
  require every at in 0..corrections.size {
    includes(start, at) == (at < count and includes(applied, at))
  }

  claim identical(chosen(corrections, start), chosen(corrections[..count], applied))
  decreases corrections.size

  if corrections.size > 0 {
    last = corrections.size - 1
    start_is_a_combination(corrections[..last], applied, start, min(count, last))
  }
}

proof fn start_has_26_digits(
  inputs: Inputs,
  corrections: [Correction],
  applied: Combination,
  count: Count,
) {
  require count <= corrections.size, always_fit(corrections, inputs)
  claim have_26_digits(inputs, chosen(corrections[..count], applied))

  start = applied & ((1 << count) - 1)
  start_is_a_combination(corrections, applied, start, count)
}

proof fn first_and_last_combinations<T: Exact>(items: [T], all: Combination) {
  require items.size <= max_count, every at in 0..items.size { includes(all, at) }
  claim chosen(items, 0).size == 0
  claim identical(chosen(items, all), items)

  if items.size > 0 { first_and_last_combinations(items[..items.size - 1], all) }
}

pub proof fn full_combination_has_all<T: Exact>(items: [T]) {
  require items.size <= max_count
  claim chosen(items, 0).size == 0
  claim identical(chosen(items, (1 << items.size) - 1), items)

  first_and_last_combinations(items, (1 << items.size) - 1)
}

pub proof fn soundness_ignores_order(a: [Correction], b: [Correction], inputs: Inputs) {
  require is_permutation(a, b)
  claim are_sound(a, inputs) == are_sound(b, inputs)
}

// Sound corrections that set one input all leave it alike, so it doesn't matter which is first.
pub proof fn values_ignore_order(a: [Correction], b: [Correction], inputs: Inputs, input: Text) {
  require is_permutation(a, b), can_combine(a)
  claim corrected_units(inputs, a, input) == corrected_units(inputs, b, input)
}

// If each correction of a step leaves an input alone by itself, the step does in any company.
pub proof fn idle_in_every_combination(
  inputs: Inputs,
  corrections: [Correction],
  idle: Text,
  without: [Text],
  with_idle: [Text],
  input: Text,
) {
  require are_sound(corrections, inputs), inputs.has(input)
  require every correction in corrections {
    if correction.step() == idle { correction.leaves_alone(inputs, input) }
  }

  require every name: Text { name == idle or with_idle.has(name) == without.has(name) }
  claim corrected_units(inputs, in_steps(corrections, with_idle), input)
    == corrected_units(inputs, in_steps(corrections, without), input)
}
