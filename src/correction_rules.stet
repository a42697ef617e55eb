// What corrections mean, in exact arithmetic. These definitions never run. `check`, `merge` and
// `apply_combination` are proved to agree with them, so they must not share code with those.

part of corrections

// The inputs once all these corrections are applied.
pub spec fn corrected(inputs: Inputs, corrections: [Correction]) -> Values {
  claim every name: Text {
    result.get(name)
      == if inputs.has(name) { corrected_units(inputs, corrections, name) } else { none }
  }

  Values {
    names: inputs.keys(),
    units: inputs.keys().map(name => corrected_units(inputs, corrections, name)),
  }
}

// What a correction that sets the input makes of it, or else its original value, plus all that's
// added by those that don't set it.
pub spec fn corrected_units(inputs: Inputs, corrections: [Correction], input: Text) -> Int {
  (set_to(corrections, input) else inputs.get(input)?.units else 0) + added_to(corrections, input)
}

spec fn set_to(corrections: [Correction], input: Text) -> Int? {
  corrections[try first_setter(corrections, input)].applied_to(input, 0)
}

spec fn first_setter(corrections: [Correction], input: Text) -> Int? {
  corrections.find_where(correction => correction.set.has(input))
}

spec fn added_to(corrections: [Correction], input: Text) -> Int {
  corrections.sum(correction => correction.only_adds(input))
}

spec fn Correction.only_adds(self, input: Text) -> Int {
  if @set.has(input) { 0 } else { @add.get(input)?.units else 0 }
}

// The name of the step that the correction is part of.
pub spec fn Correction.step(self) -> Text { @group else @name }

// The names of the steps, sorted. A group is one step, and so is each correction that's in none.
pub spec fn steps_of(corrections: [Correction]) -> [Text] {
  claim result.size <= corrections.size

  if corrections.size > Size.max_items() { return [] }  // No real list is that long.
  prove group_names(corrections).size + lone_names(corrections).size == corrections.size
  (group_names(corrections).sorted().deduped() + lone_names(corrections)).sorted()
}

spec fn group_names(corrections: [Correction]) -> [Text] {
  corrections.filter(correction => correction.group is not none).map(member => member.step())
}

spec fn lone_names(corrections: [Correction]) -> [Text] {
  corrections.filter(correction => correction.group is none).map(member => member.step())
}

// All the corrections of the named steps.
pub spec fn in_steps(corrections: [Correction], steps: [Text]) -> [Correction] {
  corrections.filter(correction => steps.has(correction.step()))
}

pub spec fn in_group(corrections: [Correction], group: Text) -> [Correction] {
  corrections.filter(correction => correction.group == group)
}

// The items that are in a combination, whose bit i stands for item i.
pub spec fn chosen<T: Exact>(items: [T], applied: Int) -> [T] {
  last = items.last() else return []
  earlier = chosen(items[..items.size - 1], applied)
  if includes(applied, items.size - 1) { earlier + [last] } else { earlier }
}

spec fn includes(applied: Int, at: Int) -> Bool { 0 <= at < max_count and (applied >> at) & 1 == 1 }

pub spec fn are_sound(corrections: [Correction], inputs: Inputs) -> Bool {
  has_sound_names(corrections)
    and (every correction in corrections { correction.changes_only(inputs) })
    and go_together(corrections)
}

spec fn go_together(corrections: [Correction]) -> Bool {
  every a in corrections {
    every b in corrections { a.goes_with(b) }
  }
}

pub spec fn has_sound_names(corrections: [Correction]) -> Bool {
  corrections.size <= Size.max_items()
    and corrections.all_distinct(correction => correction.name)
    and (every correction in corrections { correction.name.size > 0 })
    and has_sound_group_names(corrections)
}

spec fn has_sound_group_names(corrections: [Correction]) -> Bool {
  every correction in corrections {
    if correction.group is some(group) {
      group.size > 0 and every other in corrections { other.name != group }
    }
  }
}

spec fn Correction.changes(self, input: Text) -> Bool { @set.has(input) or @add.has(input) }

pub spec fn Correction.changes_only(self, inputs: Inputs) -> Bool {
  every input: Text {
    if @changes(input) { inputs.has(input) }
  }
}

// Whether the order matters can't depend on where the input starts, so this starts it at zero.
spec fn Correction.agrees_on(self, other: Correction, input: Text) -> Bool {
  @applied_to(input, other.applied_to(input, 0)) == other.applied_to(input, @applied_to(input, 0))
}

// The order of two corrections may only matter where their group settles it, which it can't do if
// they both set the input.
spec fn Correction.goes_with(self, other: Correction) -> Bool {
  every input: Text {
    @agrees_on(other, input)
      or (@is_grouped_with(other) and @set.has(input) != other.set.has(input))
  }
}

spec fn Correction.is_grouped_with(self, other: Correction) -> Bool {
  @group is not none and @group == other.group
}

// What one correction makes of an input's value.
spec fn Correction.applied_to(self, input: Text, units: Int) -> Int {
  (@set.get(input)?.units else units) + (@add.get(input)?.units else 0)
}

pub spec fn have_26_digits(inputs: Inputs, corrections: [Correction]) -> Bool {
  every input: Text {
    number.has_26_digits(corrected_units(inputs, corrections, input))
  }
}

// True if what the members set an input to, and add to it, comes to no more than 26 digits.
pub spec fn can_merge(members: [Correction]) -> Bool {
  every input: Text { number.has_26_digits(merged_units(members, input)) }
}

spec fn merged_units(members: [Correction], input: Text) -> Int {
  (set_to(members, input) else 0) + added_to(members, input)
}

pub spec fn groups_can_merge(corrections: [Correction]) -> Bool {
  every name in steps_of(corrections) { can_merge(in_group(corrections, name)) }
}

// True if the correction, by itself, leaves the input as it was.
pub spec fn Correction.leaves_alone(self, inputs: Inputs, input: Text) -> Bool {
  original = inputs.get(input) else return true
  (@set.get(input) else original).units + (@add.get(input)?.units else 0) == original.units
}
