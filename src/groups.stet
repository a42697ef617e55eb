// Turns corrections into steps. A group's members are merged into one correction, so the code that
// prices and shares out the steps knows nothing of groups.

part of corrections

// Returns each group's name once, and the name of each correction that's in no group, all sorted.
pub fn step_names(corrections: [Correction]) -> List<Text> {
  claim result == steps_of(corrections)

  var groups = List<Text>(), alone = List<Text>()
  for correction in corrections {
    if correction.group is some(group) { groups.push(group) } else { alone.push(correction.name) }
  }

  groups.sort()
  groups.dedup()
  (groups + alone).sorted()
}

fn check_group_names(corrections: [Correction]) fails Problem {
  names = Set.of(corrections.map(correction => correction.name))
  for correction in corrections {
    group = correction.group else continue
    if group.is_empty() { fail :empty_group_name(correction.name) }
    if names.has(group) { fail :group_named_like_correction(group) }
  }
}

// Returns one correction for each of the named steps.
pub fn merge_groups(take corrections: List<Correction>, names: [Text]) -> List<Correction> {
  // A bill with no groups is spared a copy of its changes.
  if corrections.map(correction => correction.name) == names { return corrections }

  var steps = List<Correction>()
  for name in names {
    if corrections.first_where(correction => correction.name == name) is some(alone) {
      steps.push(alone)
    } else {
      steps.push(merge(name, members_of(corrections, name)))
    }
  }

  steps
}

pub fn members_of(corrections: [Correction], group: Text) -> List<Correction> {
  corrections.filter(correction => correction.group == group)
}

// Returns a correction that does what the members do together. Those that set an input agree on it,
// so the first stands for them all, and goes before those that only add to it.
pub fn merge(name: Str, members: [Correction]) -> Correction {
  setters = first_setters(members)
  var terms = Map<Str, List<Number>>()
  for at, member in members {
    for input, value in member.set {
      if setters[input] == at { terms.get_or_insert(input, []).push(value) }
    }

    for input, change in member.add {
      if not member.set.has(input) or setters[input] == at {
        terms.get_or_insert(input, []).push(change)
      }
    }
  }

  var merged = Correction { name }
  for input, numbers in terms {
    sum = number.sum(numbers)
    if setters.has(input) { merged.set[input] = sum } else { merged.add[input] = sum }
  }

  merged
}

// Returns the inputs with one combination of a group's members applied.
pub fn apply_members(members: [Correction], applied: Combination, inputs: Inputs) -> Inputs {
  require members.size <= max_count

  var picked = List<Correction>()
  for at, member in members {
    if applied & (1 << at) != 0 { picked.push(member) }
  }

  var values = copy inputs
  apply(merge("", picked), edit values)
  values
}
