// What a group's members should get, in exact arithmetic. These definitions never run, and
// `split_groups` is proved to agree with them.

part of members

// True if each step of the chart lists its members as the rules below say.
pub spec fn lists_members(chart: Waterfall, restatement: Restatement) -> Bool {
  names = restatement.step_names()
  names.size <= 12 and every step in chart.steps {
    every at in 0..names.size {
      if names[at] == step.correction { BillStep { restatement, at }.is_listed_in(step) }
    }
  }
}

// One step of a restatement, which is the one at `at` in its `step_names`. Below, `others` is a
// combination of the other steps, and `picks` is one of this step's members.
pub spec data BillStep { restatement: Restatement, at: Position }

spec fn BillStep.step_count(self) -> Int { @restatement.step_names().size }

// These are sorted by name. A step that isn't a group has none.
spec fn BillStep.members(self) -> [Correction] {
  name = @restatement.step_names().get(@at) else return []
  in_group(by_name(@restatement.corrections), name)
}

spec fn BillStep.picked(self, picks: Int) -> [Correction] { chosen(@members(), picks) }

// All the corrections of some other steps, and some of the members.
spec fn BillStep.corrections_in(self, others: Int, picks: Int) -> [Correction] {
  @restatement.corrections_in(others) + @picked(picks)
}

spec fn BillStep.values_with(self, others: Int, picks: Int) -> pricing.Values {
  corrected(@restatement.inputs, @corrections_in(others, picks))
}

spec fn BillStep.lacks_the_group(self, steps: Int) -> Bool { steps & (1 << @at) == 0 }

spec fn BillStep.row(self, others: Int) -> [Int] {
  range_list(0, 1 << @members().size)
    .map(picks => exact_invoice(@restatement.formula, @values_with(others, picks)).sum())
}

spec fn BillStep.totals(self) -> [[Int]] {
  range_list(0, 1 << @step_count())
    .map(others => if @lacks_the_group(others) { @row(others) } else { [] })
}

spec fn BillStep.has_too_many_members(self) -> Bool { @members().size + (@step_count() - 1) > 14 }

spec fn BillStep.row_is_priceable(self, others: Int) -> Bool {
  every picks in 0..1 << @members().size {
    pricing.is_priceable(@restatement.formula, @values_with(others, picks))
  }
}

spec fn BillStep.is_priceable(self) -> Bool {
  every others in 0..1 << @step_count() {
    if @lacks_the_group(others) { @row_is_priceable(others) }
  }
}

spec fn BillStep.is_modest_with(self, others: Int, picks: Int) -> Bool {
  changes.can_merge(@picked(picks))
    and changes.have_26_digits(@restatement.inputs, @corrections_in(others, picks))
    and pricing.has_modest_amounts(@restatement.formula, @values_with(others, picks))
    and number.is_modest(exact_invoice(@restatement.formula, @values_with(others, picks)).sum())
}

// True if no input has over 26 digits, and no amount is over 100 trillion dollars.
spec fn BillStep.is_modest(self) -> Bool {
  every others in 0..1 << @step_count() {
    changes.have_26_digits(@restatement.inputs, @restatement.corrections_in(others))
      and if @lacks_the_group(others) {
        every picks in 0..1 << @members().size { @is_modest_with(others, picks) }
      }
  }
}

// True if the step lists each member once, and either splits itself fairly or says why it can't.
spec fn BillStep.is_listed_in(self, step: Step) -> Bool {
  names = @members().map(member => member.name)
  listed = step.members.map(member => member.correction)
  if names.size == 0 { return listed.size == 0 and step.not_split is none }
  if step.not_split is none {
    return is_permutation(listed, names)
      and not @has_too_many_members()
      and @is_priceable()
      and @is_split_in(step)
  }

  listed == names
    and (every member in step.members { member.cents is none })
    and (step.not_split == :too_many) == @has_too_many_members()
    and (@has_too_many_members() or not (@is_priceable() and @is_modest()))
}

spec fn BillStep.is_split_in(self, step: Step) -> Bool {
  step.members.sum(member => member.cents else 0) == step.cents
    and (every at in 1..step.members.size {
      (step.members[at - 1].cents else 0) >= (step.members[at].cents else 0)
    })
    and every member in step.members {
      any at, correction in @members() {
        member.correction == correction.name and member.cents is some(cents) and @is_fair(at, cents)
      }
    }
}

// True if the share is less than a cent from the member's Owen value, and is zero if the member
// changes the total in no combination.
spec fn BillStep.is_fair(self, member: Int, cents: Int) -> Bool {
  @step_count() <= shapley.max_count
    and @members().size <= shapley.max_count
    and owen.is_within_a_cent(
      cents,
      owen.owen_value(@totals(), @step_count(), @at, @members().size, member),
    )
    and if owen.changes_nothing(@totals(), member) { cents == 0 }
}
