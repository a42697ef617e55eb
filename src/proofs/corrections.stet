// Why `check` accepts just the sound corrections, and why applying merged steps one at a time gives
// what the rules say.

part of corrections

spec fn are_first_setters(setters: Positions, corrections: [Correction]) -> Bool {
  every input: Text { setters.get(input) == first_setter(corrections, input) }
}

spec fn are_adders(adders: Positions, corrections: [Correction]) -> Bool {
  every input: Text {
    if adders.get(input) is some(at) {
      0 <= at < corrections.size and corrections[at].only_adds(input) != 0
    }
  }
}

spec fn Correction.sets_as_the_first(self, corrections: [Correction]) -> Bool {
  every input: Text {
    if @set.has(input) { set_to(corrections, input) == @applied_to(input, 0) }
  }
}

spec fn Correction.is_with_the_setters(
  self,
  corrections: [Correction],
  setters: Positions,
  adders: Positions,
) -> Bool {
  every input: Text {
    if @only_adds(input) != 0 and setters.get(input) is some(at) {
      adders.has(input) and corrections.get(at) is some(setter) and @is_grouped_with(setter)
    }
  }
}

spec fn Correction.is_with_the_adders(self, corrections: [Correction], adders: Positions) -> Bool {
  every input: Text {
    if @set.has(input) and adders.get(input) is some(at) {
      corrections.get(at) is some(adder) and @is_grouped_with(adder)
    }
  }
}

spec fn has_no_clash(corrections: [Correction]) -> Bool {
  every setter in corrections {
    every adder in corrections {
      every input: Text {
        if setter.set.has(input) and adder.only_adds(input) != 0 { setter.is_grouped_with(adder) }
      }
    }
  }
}

proof fn pairs_go_together(corrections: [Correction]) {
  claim go_together(corrections)
    == (has_no_clash(corrections)
      and every correction in corrections { correction.sets_as_the_first(corrections) })
}

// True if the merged steps can be applied one after another, in any order.
pub spec fn are_independent(steps: [MergedStep], inputs: Inputs) -> Bool {
  (every step in steps { step.changes_only(inputs) }) and can_combine(steps)
}

spec fn can_combine(steps: [MergedStep]) -> Bool {
  every at, step in steps {
    every earlier in 0..at { step.agrees_with(steps[earlier]) }
  }
}

// True if it makes no difference to any input which of the two is applied first.
spec fn Correction.agrees_with(self, other: Correction) -> Bool {
  every input: Text { @agrees_on(other, input) }
}

// True if no combination of the merged steps takes an input past 26 digits.
pub spec fn always_fit(steps: [MergedStep], inputs: Inputs) -> Bool {
  steps.size <= max_count
    and every applied in 0..1 << steps.size { have_26_digits(inputs, chosen(steps, applied)) }
}

proof fn one_more(inputs: Inputs, earlier: [MergedStep], next: MergedStep, input: Text) {
  require every step in earlier { next.agrees_with(step) }
  claim corrected_units(inputs, earlier + [next], input)
    == next.applied_to(input, corrected_units(inputs, earlier, input))
}

proof fn chosen_agree(steps: [MergedStep], applied: Combination, next: MergedStep) {
  require every step in steps { next.agrees_with(step) }
  claim every step in chosen(steps, applied) { next.agrees_with(step) }

  if steps.size > 0 { chosen_agree(steps[..steps.size - 1], applied, next) }
}

// How a combination's value for an input grows by the step at `at`.
proof fn next_in_combination(
  inputs: Inputs,
  steps: [MergedStep],
  applied: Combination,
  at: Int,
  input: Text,
) {
  require 0 <= at < steps.size, can_combine(steps)

  spec before = corrected_units(inputs, chosen(steps[..at], applied), input)
  claim corrected_units(inputs, chosen(steps[..at + 1], applied), input)
    == if includes(applied, at) { steps[at].applied_to(input, before) } else { before }

  chosen_agree(steps[..at], applied, steps[at])
  one_more(inputs, chosen(steps[..at], applied), steps[at], input)
}

// The first `count` steps of a combination are a combination too.
proof fn start_is_a_combination(
  steps: [MergedStep],
  applied: Combination,
  start: Combination,
  count: Int,
) {
  require 0 <= count <= steps.size
  require every at in 0..steps.size {
    includes(start, at) == (at < count and includes(applied, at))
  }

  claim identical(chosen(steps, start), chosen(steps[..count], applied))
  decreases steps.size

  if steps.size > 0 {
    last = steps.size - 1
    start_is_a_combination(steps[..last], applied, start, min(count, last))
  }
}

proof fn start_has_26_digits(
  inputs: Inputs,
  steps: [MergedStep],
  applied: Combination,
  count: Count,
) {
  require count <= steps.size, always_fit(steps, inputs)
  claim have_26_digits(inputs, chosen(steps[..count], applied))

  start = applied & ((1 << count) - 1)
  start_is_a_combination(steps, applied, start, count)
}

proof fn first_and_last_combinations<T: Exact>(items: [T], all: Combination) {
  require items.size <= max_count, every at in 0..items.size { includes(all, at) }
  claim chosen(items, 0).size == 0
  claim identical(chosen(items, all), items)

  if items.size > 0 { first_and_last_combinations(items[..items.size - 1], all) }
}

pub proof fn full_combination_has_all<T: Exact>(items: [T]) {
  require items.size <= max_count
  claim chosen(items, 0).size == 0
  claim identical(chosen(items, (1 << items.size) - 1), items)

  first_and_last_combinations(items, (1 << items.size) - 1)
}

pub proof fn soundness_ignores_order(a: [Correction], b: [Correction], inputs: Inputs) {
  require is_permutation(a, b)
  claim are_sound(a, inputs) == are_sound(b, inputs)
}

pub proof fn steps_ignore_order(a: [Correction], b: [Correction]) {
  require is_permutation(a, b), a.size <= Size.max_items()
  claim identical(steps_of(a), steps_of(b))

  permutation_filter(a, b, correction => correction.group is not none)
  permutation_filter(a, b, correction => correction.group is none)
  permutation_map(
    a.filter(correction => correction.group is not none),
    b.filter(correction => correction.group is not none),
    member => member.step(),
  )
  permutation_map(
    a.filter(correction => correction.group is none),
    b.filter(correction => correction.group is none),
    member => member.step(),
  )
  prove group_names(a).size <= a.size and group_names(b).size <= b.size
  permutation_sorted(group_names(a).sorted(), group_names(b).sorted(), (x, y) => x < y)
  groups = group_names(a).sorted().deduped()
  prove is_permutation(groups + lone_names(a), groups + lone_names(b))
  prove is_permutation(steps_of(a), groups + lone_names(a))
  prove is_permutation(steps_of(b), groups + lone_names(b))
  permutation_sorted(steps_of(a), steps_of(b), (x, y) => x < y)
}

// Sound corrections that set one input all leave it alike, so it doesn't matter which is first.
pub proof fn values_ignore_order(a: [Correction], b: [Correction], inputs: Inputs, input: Text) {
  require is_permutation(a, b), go_together(a)
  claim corrected_units(inputs, a, input) == corrected_units(inputs, b, input)
}

// If each correction of a step leaves an input alone by itself, the step does in any company.
pub proof fn idle_in_every_combination(
  inputs: Inputs,
  corrections: [Correction],
  idle: Text,
  without: [Text],
  with_idle: [Text],
  input: Text,
) {
  require are_sound(corrections, inputs), inputs.has(input)
  require every correction in corrections {
    if correction.step() == idle { correction.leaves_alone(inputs, input) }
  }

  require every name: Text { name == idle or with_idle.has(name) == without.has(name) }
  claim corrected_units(inputs, in_steps(corrections, with_idle), input)
    == corrected_units(inputs, in_steps(corrections, without), input)

  filter_sum(
    corrections,
    correction => with_idle.has(correction.step()),
    correction => correction.only_adds(input),
  )
  filter_sum(
    corrections,
    correction => without.has(correction.step()),
    correction => correction.only_adds(input),
  )
  sum_same(
    corrections,
    one => if with_idle.has(one.step()) { one.only_adds(input) } else { 0 },
    one => if without.has(one.step()) { one.only_adds(input) } else { 0 },
  )
  setting_of_steps(corrections, with_idle, input)
  setting_of_steps(corrections, without, input)
}

pub proof fn unknown_input_is_unchanged(inputs: Inputs, corrections: [Correction], input: Text) {
  require every correction in corrections { correction.changes_only(inputs) }
  claim if not inputs.has(input) { corrected_units(inputs, corrections, input) == 0 }
}
