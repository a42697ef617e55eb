// Why a combination of merged steps gives the inputs that the rules give for all their corrections.

part of corrections

spec fn sum_of(terms: Terms, input: Text) -> Int {
  numbers = terms.get(input) else return 0
  numbers.sum(term => term.units)
}

spec fn any_changes(members: [Correction], input: Text) -> Bool {
  any member in members { member.changes(input) }
}

// True if the correction does to each input what the members do together.
spec fn Correction.stands_for(self, members: [Correction]) -> Bool {
  every input: Text {
    @set.has(input) == (set_to(members, input) is not none)
      and @applied_to(input, 0) == merged_units(members, input)
      and if @changes(input) { any_changes(members, input) }
  }
}

pub spec fn are_merged(steps: [MergedStep], corrections: [Correction]) -> Bool {
  names = steps_of(corrections)
  steps.size == names.size and every at in 0..names.size {
    steps[at].name == names[at] and steps[at].stands_for(in_steps(corrections, [names[at]]))
  }
}

proof fn next_member(members: [Correction], at: Int, input: Text) {
  require 0 <= at < members.size
  claim merged_units(members[..at + 1], input)
    == merged_units(members[..at], input)
      + if first_setter(members, input) == at {
        members[at].applied_to(input, 0)
      } else {
        members[at].only_adds(input)
      }
}

// Each step is named once.
pub proof fn steps_are_named(corrections: [Correction]) {
  require has_sound_names(corrections)
  claim steps_of(corrections).all_distinct(name => name)
  claim every correction in corrections { steps_of(corrections).has(correction.step()) }
  claim every name in steps_of(corrections) {
    any correction in corrections { correction.step() == name }
  }

  groups = group_names(corrections).sorted().deduped()
  prove groups.all_distinct(name => name)
  prove lone_names(corrections).all_distinct(name => name)
  prove every name in groups {
    any correction in corrections { correction.group == name }
  }

  prove every name in lone_names(corrections) {
    any correction in corrections { correction.name == name and correction.group is none }
  }

  prove (groups + lone_names(corrections)).all_distinct(name => name)
  prove is_permutation(steps_of(corrections), groups + lone_names(corrections))
  permutation_distinct(steps_of(corrections), groups + lone_names(corrections), name => name)
  prove every correction in corrections {
    (groups + lone_names(corrections)).has(correction.step())
  }
}

// A step that has a correction's name has just that correction.
proof fn lone_step(corrections: [Correction], at: Int) {
  require has_sound_names(corrections), 0 <= at < corrections.size
  require steps_of(corrections).has(corrections[at].name)
  claim corrections[at].stands_for(in_steps(corrections, [corrections[at].name]))

  steps_are_named(corrections)
  name = corrections[at].name
  filter_none(corrections[..at], correction => [name].has(correction.step()))
  filter_none(corrections[at + 1..], correction => [name].has(correction.step()))
  prove identical(in_steps(corrections, [name]), [corrections[at]])
}

proof fn each_is_its_own_step(corrections: [Correction]) {
  require has_sound_names(corrections),
    corrections.map(correction => correction.name) == steps_of(corrections)
  claim are_merged(corrections, corrections)

  prove every at in 0..corrections.size {
    corrections[at].stands_for(in_steps(corrections, [steps_of(corrections)[at]]))
  } by {
    lone_step(corrections, at)
  }
}

pub proof fn group_step(corrections: [Correction], name: Text) {
  require every correction in corrections { correction.name != name }
  claim identical(in_steps(corrections, [name]), in_group(corrections, name))
}

// Some steps set an input if any of their corrections does, and then to what all such agree on.
proof fn setting_of_steps(corrections: [Correction], steps: [Text], input: Text) {
  require go_together(corrections)

  spec setting = set_to(in_steps(corrections, steps), input)
  claim every correction in corrections {
    if steps.has(correction.step()) and correction.set.has(input) {
      setting == correction.applied_to(input, 0)
    }
  }

  claim if setting is not none {
    any correction in corrections { steps.has(correction.step()) and correction.set.has(input) }
  }

  filter_is(corrections, correction => steps.has(correction.step()))
}

// If one of some steps sets an input, those outside them add nothing to it.
proof fn others_add_nothing(corrections: [Correction], steps: [Text], others: [Text], input: Text) {
  require go_together(corrections), every name in steps { not others.has(name) }
  claim if set_to(in_steps(corrections, steps), input) is not none {
    added_to(in_steps(corrections, others), input) == 0
  }

  if corrections.find_where(one => steps.has(one.step()) and one.set.has(input)) is some(at) {
    prove every other in in_steps(corrections, others) { other.only_adds(input) == 0 } by {
      prove corrections[at].goes_with(other) and not corrections[at].is_grouped_with(other)
    }
  }
}

// True if the second lot of corrections can be applied after the first, with nothing lost.
spec fn can_follow(first: [Correction], second: [Correction], input: Text) -> Bool {
  if set_to(second, input) is some(units) {
    added_to(first, input) == 0 and (set_to(first, input) else units) == units
  }
}

proof fn steps_can_follow(corrections: [Correction], first: [Text], second: [Text], input: Text) {
  require go_together(corrections), every name in second { not first.has(name) }
  claim can_follow(in_steps(corrections, first), in_steps(corrections, second), input)

  others_add_nothing(corrections, second, first, input)
  setting_of_steps(corrections, first, input)
  setting_of_steps(corrections, second, input)
}

// What some members make of an input's value.
pub spec fn applied_together(members: [Correction], input: Text, units: Int) -> Int {
  (set_to(members, input) else units) + added_to(members, input)
}

pub proof fn one_more_step(
  inputs: Inputs,
  corrections: [Correction],
  earlier: [Text],
  next: Text,
  both: [Text],
  input: Text,
) {
  require are_sound(corrections, inputs), not earlier.has(next)
  require every name: Text { both.has(name) == (name == next or earlier.has(name)) }
  claim corrected_units(inputs, in_steps(corrections, both), input) == applied_together(
    in_steps(corrections, [next]),
    input,
    corrected_units(inputs, in_steps(corrections, earlier), input),
  )

  filter_sum(corrections, one => both.has(one.step()), one => one.only_adds(input))
  filter_sum(corrections, one => earlier.has(one.step()), one => one.only_adds(input))
  filter_sum(corrections, one => [next].has(one.step()), one => one.only_adds(input))
  prove added_to(in_steps(corrections, both), input)
    == added_to(in_steps(corrections, earlier), input)
      + added_to(in_steps(corrections, [next]), input)
  setting_of_steps(corrections, both, input)
  setting_of_steps(corrections, earlier, input)
  setting_of_steps(corrections, [next], input)
  prove set_to(in_steps(corrections, both), input)
    == (set_to(in_steps(corrections, [next]), input)
      else set_to(in_steps(corrections, earlier), input))
  steps_can_follow(corrections, earlier, [next], input)
}

// Some of a group's members can be applied together, after any of the other steps.
pub proof fn members_can_follow(
  inputs: Inputs,
  corrections: [Correction],
  earlier: [Text],
  group: Text,
  members: [Correction],
  input: Text,
) {
  spec ahead = in_steps(corrections, earlier)

  require are_sound(corrections, inputs), not earlier.has(group)
  require every member in members {
    member.group == group and any one in corrections { identical(one, member) }
  }

  claim corrected_units(inputs, ahead + members, input)
    == applied_together(members, input, corrected_units(inputs, ahead, input))

  steps_can_follow(corrections, earlier, [group], input)
  setting_of_steps(corrections, [group], input)
  prove can_follow(ahead, members, input)
}

proof fn merged_pair_agrees(corrections: [Correction], a: MergedStep, b: MergedStep) {
  require go_together(corrections), a.name != b.name
  require a.stands_for(in_steps(corrections, [a.name])),
    b.stands_for(in_steps(corrections, [b.name]))
  claim a.agrees_with(b)

  prove every input: Text { a.agrees_on(b, input) } by {
    steps_can_follow(corrections, [a.name], [b.name], input)
    steps_can_follow(corrections, [b.name], [a.name], input)
  }
}

proof fn merged_steps_are_independent(
  inputs: Inputs,
  corrections: [Correction],
  steps: [MergedStep],
) {
  require are_sound(corrections, inputs), are_merged(steps, corrections)
  claim are_independent(steps, inputs)

  prove every at in 0..steps.size { steps[at].changes_only(inputs) } by {
    prove every member in in_steps(corrections, [steps[at].name]) { member.changes_only(inputs) }
  }

  prove every at in 0..steps.size {
    every earlier in 0..at { steps[at].agrees_with(steps[earlier]) }
  } by {
    merged_pair_agrees(corrections, steps[at], steps[earlier])
  }
}

pub proof fn chosen_items<T: Exact>(items: [T], applied: Combination) {
  claim every at in 0..items.size {
    if includes(applied, at) {
      any item in chosen(items, applied) { identical(item, items[at]) }
    }
  }

  claim every item in chosen(items, applied) {
    any at in 0..items.size { includes(applied, at) and identical(items[at], item) }
  }

  if items.size > 0 { chosen_items(items[..items.size - 1], applied) }
}

pub proof fn choosing_one_more(names: [Text], applied: Combination, at: Position) {
  require at < names.size, names.all_distinct(name => name)
  claim chosen(names, applied).has(names[at]) == (applied & (1 << at) != 0)
  claim every name: Text {
    chosen(names, applied | (1 << at)).has(name)
      == (name == names[at] or chosen(names, applied).has(name))
  }

  chosen_items(names, applied)
  chosen_items(names, applied | (1 << at))
}

proof fn first_steps_match(
  inputs: Inputs,
  corrections: [Correction],
  steps: [MergedStep],
  applied: Combination,
  input: Text,
  count: Int,
) {
  spec names = steps_of(corrections)

  require are_sound(corrections, inputs), names.all_distinct(name => name)
  require are_merged(steps, corrections), can_combine(steps), 0 <= count <= steps.size

  claim corrected_units(inputs, chosen(steps[..count], applied), input)
    == corrected_units(inputs, in_steps(corrections, chosen(names[..count], applied)), input)

  decreases count

  if count > 0 {
    last = count - 1
    earlier = chosen(names[..last], applied)
    first_steps_match(inputs, corrections, steps, applied, input, last)
    next_in_combination(inputs, steps, applied, last, input)
    chosen_items(names[..last], applied)
    one_more_step(inputs, corrections, earlier, names[last], earlier + [names[last]], input)
    prove steps[last].stands_for(in_steps(corrections, [names[last]]))
    prove identical(
      chosen(names[..count], applied),
      if includes(applied, last) { earlier + [names[last]] } else { earlier },
    )
  }
}

// True if each combination of the steps gives the inputs that all their corrections do.
pub spec fn can_stand_in(steps: [MergedStep], corrections: [Correction], inputs: Inputs) -> Bool {
  names = steps_of(corrections)
  steps.size == names.size and are_independent(steps, inputs) and every applied: Combination {
    every input: Text {
      corrected_units(inputs, chosen(steps, applied), input)
        == corrected_units(inputs, in_steps(corrections, chosen(names, applied)), input)
    }
  }
}

pub proof fn merged_steps_can_stand_in(
  inputs: Inputs,
  corrections: [Correction],
  steps: [MergedStep],
) {
  require are_sound(corrections, inputs), are_merged(steps, corrections)
  claim can_stand_in(steps, corrections, inputs)

  steps_are_named(corrections)
  merged_steps_are_independent(inputs, corrections, steps)
  prove every applied: Combination {
    every input: Text {
      corrected_units(inputs, chosen(steps, applied), input) == corrected_units(
        inputs,
        in_steps(corrections, chosen(steps_of(corrections), applied)),
        input,
      )
    }
  } by {
    first_steps_match(inputs, corrections, steps, applied, input, steps.size)
  }
}
