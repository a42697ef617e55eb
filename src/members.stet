// Splits a group's step among its members, by pricing each part of the group beside each
// combination of the other steps.

import ./corrections as changes { Correction }
import ./formula as pricing { Inputs, Line }
import ./owen
import ./shapley { Position }
import ./waterfall { Member, NotSplit, Step }

// A group, and the bill that it corrects. `steps` has every step merged, and this one is at `at`.
pub data Group {
  formula: [Line],
  inputs: read Inputs,
  steps: [Correction],
  at: Position,
  members: [Correction],  // These are sorted by name.
}

// Lists the members under the group's step, with their shares if it can be split.
pub fn Group.list_members(self, edit step: Step) {
  cents = @split(step.cents) catch reason {
    step.members = @members.map(member => Member { correction: member.name })
    step.not_split = reason
    return
  }

  step.members =
    List.filled_by(@members.size, at => Member { correction: @members[at].name, cents: cents[at] })

  step.members.sort_by(member => -i128(member.cents else never))
}

// Returns each member's share of the step.
fn Group.split(self, step_cents: Int) -> List<Int> fails NotSplit {
  if @members.size + @steps.size - 1 > shapley.max_count { fail :too_many }

  var prices = List<List<Int>>()
  for others in 0..1 << @steps.size {
    prices.push(if others & (1 << @at) == 0 { @price_parts(others) } else { [] })
  }

  exact = owen.shares(prices, @steps.size, @at, @members.size)
  owen.to_cents(exact, step_cents).map(cents => fit(cents))
}

// Returns the bill's total for each combination of the members, with these other steps applied.
fn Group.price_parts(self, others: shapley.Combination) -> List<Int> fails NotSplit {
  start = changes.apply_combination(@steps, others, @inputs) catch _ { fail :unpriceable }
  var totals = List<Int>()
  for applied in 0..1 << @members.size {
    values = changes.apply_members(@members, applied, start) catch _ { fail :unpriceable }
    invoice = pricing.price(@formula, values) catch _ { fail :unpriceable }
    totals.push(fit(waterfall.total(invoice)))
  }

  totals
}

fn fit(cents: i128) -> Int fails NotSplit { Int.of(cents) else fail :unpriceable }
