// What a group's members should get, in exact arithmetic. These definitions never run, and
// `list_members` is proved to agree with them.

part of members

// One step of a bill, which is the one at `at` when they're sorted. `corrections` has all the
// bill's corrections, sorted by name.
pub spec data Parts {
  formula: List<Line>,
  inputs: Inputs,
  corrections: List<Correction>,
  at: Position,
}

spec fn Parts.names(self) -> [Text] { steps_of(@corrections) }

// This is empty if the step isn't a group.
pub spec fn Parts.members(self) -> [Correction] {
  name = @names().get(@at) else return []
  in_group(@corrections, name)
}

// All the corrections of one combination of the steps.
pub spec fn Parts.whole(self, steps: Int) -> [Correction] {
  in_steps(@corrections, chosen(@names(), steps))
}

spec fn Parts.picked(self, picks: Int) -> [Correction] { chosen(@members(), picks) }

// The inputs with some of the other steps whole, and some of the members.
spec fn Parts.values(self, others: Int, picks: Int) -> pricing.Values {
  corrected(@inputs, @whole(others) + @picked(picks))
}

spec fn Parts.lacks_the_group(self, steps: Int) -> Bool { steps & (1 << @at) == 0 }

spec fn Parts.row(self, others: Int) -> [Int] {
  range_list(0, 1 << @members().size)
    .map(picks => exact_invoice(@formula, @values(others, picks)).sum())
}

spec fn Parts.totals(self) -> [[Int]] {
  range_list(0, 1 << @names().size)
    .map(others => if @lacks_the_group(others) { @row(others) } else { [] })
}

spec fn Parts.are_too_many(self) -> Bool { @members().size + (@names().size - 1) > 14 }

spec fn Parts.row_is_priceable(self, others: Int) -> Bool {
  every picks in 0..1 << @members().size { pricing.is_priceable(@formula, @values(others, picks)) }
}

spec fn Parts.are_priceable(self) -> Bool {
  every others in 0..1 << @names().size {
    if @lacks_the_group(others) { @row_is_priceable(others) }
  }
}

spec fn Parts.is_modest_part(self, others: Int, picks: Int) -> Bool {
  changes.can_merge(@picked(picks))
    and changes.have_26_digits(@inputs, @whole(others) + @picked(picks))
    and pricing.has_modest_amounts(@formula, @values(others, picks))
    and number.is_modest(exact_invoice(@formula, @values(others, picks)).sum())
}

// True if no input has over 26 digits, and no amount is over 100 trillion dollars.
spec fn Parts.are_modest(self) -> Bool {
  every others in 0..1 << @names().size {
    changes.have_26_digits(@inputs, @whole(others))
      and if @lacks_the_group(others) {
        every picks in 0..1 << @members().size { @is_modest_part(others, picks) }
      }
  }
}

// True if the step lists each member once, and either splits itself fairly or says why it can't.
pub spec fn Parts.are_listed_in(self, step: Step) -> Bool {
  names = @members().map(member => member.name)
  listed = step.members.map(member => member.correction)
  if names.size == 0 { return listed.size == 0 and step.not_split is none }
  if step.not_split is none {
    return is_permutation(listed, names)
      and not @are_too_many()
      and @are_priceable()
      and @are_split_in(step)
  }

  listed == names
    and (every member in step.members { member.cents is none })
    and (step.not_split == :too_many) == @are_too_many()
    and (@are_too_many() or not (@are_priceable() and @are_modest()))
}

spec fn Parts.are_split_in(self, step: Step) -> Bool {
  step.members.sum(member => member.cents else 0) == step.cents
    and (every at in 1..step.members.size {
      (step.members[at - 1].cents else 0) >= (step.members[at].cents else 0)
    })
    and every member in step.members {
      any at, correction in @members() {
        member.correction == correction.name and member.cents is some(cents) and @is_fair(at, cents)
      }
    }
}

// True if the share is less than a cent from the member's Owen value, and is zero if the member
// changes the total in no combination.
spec fn Parts.is_fair(self, member: Int, cents: Int) -> Bool {
  @names().size <= shapley.max_count
    and @members().size <= shapley.max_count
    and owen.is_within_a_cent(
      cents,
      owen.owen_value(@totals(), @names().size, @at, @members().size, member),
    )
    and if owen.changes_nothing(@totals(), member) { cents == 0 }
}
