// Turns corrections into steps. A group's members are merged, so the code that prices and shares
// out the steps knows nothing of groups.

part of corrections

// What one step does to the inputs, under the step's name. It has a correction's form, so that a
// correction in no group can be its own step without being copied.
pub type MergedStep = Correction

// Returns each group's name once, and the name of each correction that's in no group, all sorted.
pub fn step_names(corrections: [Correction]) -> List<Text> {
  claim identical(result, steps_of(corrections))
  claim never panics

  var groups = List<Text>(), alone = List<Text>()
  for at, correction in corrections {
    invariant identical(groups, group_names(corrections[..at]))
    invariant identical(alone, lone_names(corrections[..at]))

    if correction.group is some(group) { groups.push(group) } else { alone.push(correction.name) }
  }

  groups.sort()
  groups.dedup()
  (groups + alone).sorted()
}

fn check_group_names(corrections: [Correction]) fails Problem {
  claim succeeds == has_sound_group_names(corrections)

  names = Set.of(corrections.map(correction => correction.name))
  for correction in corrections {
    group = correction.group else continue
    if group.is_empty() { fail :empty_group_name(correction.name) }
    if names.has(group) { fail :group_named_like_correction(group) }
  }
}

// Returns each of the named steps, merged.
pub fn merge_groups(take corrections: List<Correction>, names: [Text]) -> List<MergedStep> {
  proved require identical(names, steps_of(corrections)), has_sound_names(corrections)
  claim if succeeds { are_merged(result, old corrections) }
  claim if groups_can_merge(old corrections) { succeeds }
  claim never panics

  // A bill with no groups is spared a copy of its changes.
  if corrections.map(correction => correction.name) == names {
    proof each_is_its_own_step(corrections)
    return corrections
  }

  var steps = List<MergedStep>()
  for at, name in names {
    invariant steps.size == at and every i in 0..at {
      steps[i].name == names[i] and steps[i].stands_for(in_steps(corrections, [names[i]]))
    }

    if corrections.find_where(correction => correction.name == name) is some(alone) {
      proof lone_step(corrections, alone)
      steps.push(corrections[alone])
    } else {
      proof group_step(corrections, name)
      steps.push(merge(name, members_of(corrections, name)))
    }
  }

  steps
}

pub fn members_of(corrections: [Correction], group: Text) -> List<Correction> {
  claim identical(result, in_group(corrections, group))

  corrections.filter(correction => correction.group == group)
}

// Returns a correction that does what the members do together. Those that set an input agree on it,
// so the first stands for them all, and goes before those that only add to it.
fn merge(name: Str, members: [Correction]) -> Correction {
  claim if succeeds { result.name == name and result.stands_for(members) }
  claim if can_merge(members) { succeeds }
  claim never panics

  setters = first_setters(members)
  var terms = Terms()
  for at, member in members {
    invariant every input: Text { sum_of(terms, input) == merged_units(members[..at], input) }
    invariant every input: Text { terms.has(input) == any_changes(members[..at], input) }

    member.add_terms(at, setters, edit terms)
    prove every input: Text {
      sum_of(terms, input) == merged_units(members[..at + 1], input)
    } by {
      next_member(members, at, input)
    }
  }

  var merged = Correction { name }
  for input, numbers in terms {
    invariant merged.name == name
    invariant every key: Text {
      is_done = terms.has(key) and not _rest.has(key)
      merged.changes(key) == is_done
        and merged.set.has(key) == (is_done and setters.has(key))
        and merged.applied_to(key, 0) == if is_done { sum_of(terms, key) } else { 0 }
    }

    sum = number.sum(numbers)
    if setters.has(input) { merged.set[input] = sum } else { merged.add[input] = sum }
  }

  merged
}

// For each input, the numbers that add up to what a group sets it to, or adds to it.
type Terms = Map<Str, List<Number>>

fn Correction.add_terms(self, at: Int, setters: Positions, edit terms: Terms) {
  from self

  proved require every input: Text {
    if @set.has(input) { setters.has(input) }
  }

  claim every input: Text {
    sum_of(terms, input)
      == sum_of(old terms, input)
        + if setters.get(input) == at { @applied_to(input, 0) } else { @only_adds(input) }
  }

  claim every input: Text {
    terms.has(input) == ((old terms).has(input) or @changes(input))
  }

  claim never panics

  for input, value in @set {
    invariant every key: Text {
      is_done = @set.has(key) and not _rest.has(key)
      terms.has(key) == ((old terms).has(key) or is_done)
        and sum_of(terms, key)
          == sum_of(old terms, key)
            + if is_done and setters.get(key) == at { @set.get(key)?.units else 0 } else { 0 }
    }

    edit numbers = terms.get_or_insert(input, [])
    if setters[input] == at { numbers.push(value) }
  }

  spec once_set = terms
  for input, change in @add {
    invariant every key: Text {
      is_done = @add.has(key) and not _rest.has(key)
      terms.has(key) == (once_set.has(key) or is_done)
        and sum_of(terms, key)
          == sum_of(once_set, key)
            + if is_done and (not @set.has(key) or setters.get(key) == at) {
              @add.get(key)?.units else 0
            } else {
              0
            }
    }

    edit numbers = terms.get_or_insert(input, [])
    if not @set.has(input) or setters[input] == at { numbers.push(change) }
  }
}

// Returns the inputs with one combination of a group's members applied.
pub fn apply_members(members: [Correction], applied: Combination, inputs: Inputs) -> Inputs {
  spec picks = chosen(members, applied)
  proved require members.size <= max_count, every member in members { member.changes_only(inputs) }
  claim if succeeds {
    every name: Text {
      result.get(name)?.units == corrected(inputs, picks).get(name)
    }
  }

  claim if can_merge(picks) and have_26_digits(inputs, picks) { succeeds }
  claim never panics

  var picked = List<Correction>()
  for at, member in members {
    invariant identical(picked, chosen(members[..at], applied))
    invariant every one in picked { one.changes_only(inputs) }

    if applied & (1 << at) != 0 { picked.push(member) }
  }

  // These members aren't a step. They're merged only to be applied, which reads no name, so an
  // empty one is never checked or shown.
  var values = copy inputs
  apply(merge("", picked), edit values)
  values
}
