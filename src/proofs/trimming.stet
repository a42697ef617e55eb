// Why corrections do the same to the inputs that are kept, once their other changes are dropped.

part of corrections

// True if `part` has the values that `whole` has for the kept inputs, and no others.
pub spec fn is_kept_part(part: Inputs, whole: Inputs, kept: Inputs) -> Bool {
  every input: Text {
    part.get(input) == if kept.has(input) { whole.get(input) } else { none }
  }
}

spec fn Correction.is_trimmed(self, full: Correction, kept: Inputs) -> Bool {
  @name == full.name
    and @group == full.group
    and is_kept_part(@set, full.set, kept)
    and is_kept_part(@add, full.add, kept)
}

pub spec fn are_trimmed(trimmed: [Correction], full: [Correction], kept: Inputs) -> Bool {
  trimmed.size == full.size and every at in 0..full.size { trimmed[at].is_trimmed(full[at], kept) }
}

pub proof fn nothing_to_trim(corrections: [Correction], kept: Inputs, inputs: Inputs) {
  require are_sound(corrections, inputs), is_kept_part(kept, inputs, kept)
  claim if kept.size >= inputs.size { are_trimmed(corrections, corrections, kept) }

  prove every input: Text {
    if inputs.has(input) and not kept.has(input) { kept.size < inputs.size }
  } by {
    pigeonhole(kept.keys() + [input], name => name, inputs.keys())
  }
}

pub proof fn trimming_keeps_the_steps(trimmed: [Correction], full: [Correction], kept: Inputs) {
  require are_trimmed(trimmed, full, kept)
  claim identical(group_names(trimmed), group_names(full))
  claim identical(lone_names(trimmed), lone_names(full))
  claim identical(steps_of(trimmed), steps_of(full))
  decreases full.size

  if full.size > 0 {
    trimming_keeps_the_steps(trimmed[..full.size - 1], full[..full.size - 1], kept)
  }
}

pub proof fn trimming_keeps_soundness(
  trimmed: [Correction],
  full: [Correction],
  kept: Inputs,
  inputs: Inputs,
) {
  require are_trimmed(trimmed, full, kept), are_sound(full, inputs)
  claim are_sound(trimmed, kept)
}

pub proof fn steps_are_trimmed(
  trimmed: [Correction],
  full: [Correction],
  kept: Inputs,
  steps: [Text],
) {
  require are_trimmed(trimmed, full, kept)
  claim are_trimmed(in_steps(trimmed, steps), in_steps(full, steps), kept)
  decreases full.size

  if full.size > 0 {
    steps_are_trimmed(trimmed[..full.size - 1], full[..full.size - 1], kept, steps)
  }
}

pub proof fn group_is_trimmed(
  trimmed: [Correction],
  full: [Correction],
  kept: Inputs,
  group: Text,
) {
  require are_trimmed(trimmed, full, kept)
  claim are_trimmed(in_group(trimmed, group), in_group(full, group), kept)
  decreases full.size

  if full.size > 0 {
    group_is_trimmed(trimmed[..full.size - 1], full[..full.size - 1], kept, group)
  }
}

pub proof fn chosen_are_trimmed(
  trimmed: [Correction],
  full: [Correction],
  kept: Inputs,
  applied: Int,
) {
  require are_trimmed(trimmed, full, kept)
  claim are_trimmed(chosen(trimmed, applied), chosen(full, applied), kept)
  decreases full.size

  if full.size > 0 {
    chosen_are_trimmed(trimmed[..full.size - 1], full[..full.size - 1], kept, applied)
  }
}

proof fn trimmed_input(trimmed: [Correction], full: [Correction], kept: Inputs, input: Text) {
  require are_trimmed(trimmed, full, kept)
  claim set_to(trimmed, input) == if kept.has(input) { set_to(full, input) } else { none }
  claim added_to(trimmed, input) == if kept.has(input) { added_to(full, input) } else { 0 }
  decreases full.size

  if full.size > 0 {
    trimmed_input(trimmed[..full.size - 1], full[..full.size - 1], kept, input)
  }
}

pub proof fn trimming_keeps_the_values(
  trimmed: [Correction],
  full: [Correction],
  kept: Inputs,
  inputs: Inputs,
) {
  require are_trimmed(trimmed, full, kept), is_kept_part(kept, inputs, kept)
  claim every input: Text {
    corrected_units(kept, trimmed, input)
      == if kept.has(input) { corrected_units(inputs, full, input) } else { 0 }
  }

  claim if have_26_digits(inputs, full) { have_26_digits(kept, trimmed) }
  claim if can_merge(full) { can_merge(trimmed) }

  prove every input: Text {
    corrected_units(kept, trimmed, input)
        == (if kept.has(input) { corrected_units(inputs, full, input) } else { 0 })
      and merged_units(trimmed, input)
        == if kept.has(input) { merged_units(full, input) } else { 0 }
  } by {
    trimmed_input(trimmed, full, kept, input)
  }
}

pub proof fn trimmed_groups_can_merge(trimmed: [Correction], full: [Correction], kept: Inputs) {
  require are_trimmed(trimmed, full, kept)
  claim if groups_can_merge(full) { groups_can_merge(trimmed) }

  trimming_keeps_the_steps(trimmed, full, kept)
  prove every name: Text {
    if can_merge(in_group(full, name)) { can_merge(in_group(trimmed, name)) }
  } by {
    group_is_trimmed(trimmed, full, kept, name)
    trimming_keeps_the_values(in_group(trimmed, name), in_group(full, name), kept, kept)
  }
}

pub proof fn trimming_keeps_the_price(
  formula: [Line],
  trimmed: [Correction],
  full: [Correction],
  kept: Inputs,
  inputs: Inputs,
) {
  require are_trimmed(trimmed, full, kept), pricing.are_those_read(kept, inputs, formula)
  claim pricing.are_priced_alike(formula, corrected(kept, trimmed), corrected(inputs, full))
  claim if have_26_digits(inputs, full) { have_26_digits(kept, trimmed) }

  trimming_keeps_the_values(trimmed, full, kept, inputs)
  pricing.unread_inputs_are_ignored(formula, corrected(kept, trimmed), corrected(inputs, full))
}
