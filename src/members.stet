// Splits a group's step among its members, by pricing each part of the group beside each
// combination of the other steps.

part member_rules, proofs/members

import ./corrections as changes { Correction, chosen, corrected, in_group }
import ./formula as pricing { Inputs, Line, exact_invoice }
import ./merged_bill { MergedBill }
import ./number
import ./owen
import ./restatements { Restatement, by_name }
import ./rounding
import ./shapley { Combination, Position }
import ./waterfall { Member, NotSplit, Step, Waterfall }

// Lists each group's members under its step of the chart.
pub fn split_groups(edit chart: Waterfall, bill: MergedBill) {
  spec restatement = bill.restatement
  spec names = restatement.step_names()
  proved require bill.is_faithful(), is_ready_to_split(chart, restatement)
  claim have_the_same_bars(chart, old chart) and lists_members(chart, restatement)
  claim never panics except ["deep recursion"]

  proof changes.steps_are_named(restatement.corrections)
  for done, edit step in chart.steps {
    invariant have_the_same_bars(chart, old chart)
    invariant every i in done..chart.steps.size { identical(chart.steps[i], (old chart).steps[i]) }
    invariant every i in 0..done {
      every at in 0..names.size {
        if names[at] == chart.steps[i].correction {
          BillStep { restatement, at }.is_listed_in(chart.steps[i])
        }
      }
    }

    at = bill.steps.find_where(merged => merged.name == step.correction)
      else panic("it's one of the steps")
    if bill.members[at].is_empty() { continue }
    Group { bill, at, members: bill.members[at] }.list_members(edit step)
  }
}

// The group whose step is the one at `at` in the bill. Its members are sorted by name.
data Group { bill: read MergedBill, at: Position, members: [Correction] }

// Lists the members under the group's step, with their shares if it can be split.
fn Group.list_members(self, edit step: Step) {
  proved require @is_faithful(), @bill_step().has_step_of(step.cents), step.has_no_members()
  claim identical(step, Step { ..old step, members: step.members, not_split: step.not_split })
  claim @bill_step().is_listed_in(step)
  claim never panics except ["deep recursion"]

  cents = @split(step.cents) catch reason {
    step.members = @members.map(member => Member { correction: member.name })
    step.not_split = reason
    return
  }

  step.members =
    List.filled_by(@members.size, at => Member { correction: @members[at].name, cents: cents[at] })
  spec unsorted = step.members
  step.members.sort_by(member => -i128(member.cents else 0))  // They all have cents here.
  prove unsorted.map(member => member.correction) == @members.map(member => member.name)
  prove unsorted.sum(member => member.cents else 0) == cents.sum()
  proof permutation_map(step.members, unsorted, member => member.correction)
  prove @bill_step().is_split_in(step)
}

// Returns each member's share of the step.
fn Group.split(self, step_cents: Int) -> List<Int> fails NotSplit {
  spec bill_step = @bill_step()
  proved require @is_faithful(), bill_step.has_step_of(step_cents)
  claim (fails :too_many) == bill_step.has_too_many_members()
  claim if not bill_step.has_too_many_members()
      and bill_step.is_priceable()
      and bill_step.is_modest() {
    succeeds
  }

  claim if succeeds {
    bill_step.is_priceable()
      and result.size == @members.size
      and result.sum() == step_cents
      and every member, cents in result { bill_step.is_fair(member, cents) }
  }

  claim never panics except ["deep recursion"]

  if @members.size + @bill.steps.size - 1 > shapley.max_count { fail :too_many }

  prices = @price_all()
  proof totals_span_the_step(bill_step)
  rounded = owen.to_cents(owen.shares(prices, @bill.steps.size, @at, @members.size), step_cents)
  prove every member in 0..rounded.size {
    bill_step.is_fair(member, rounded[member])
      and if bill_step.is_modest() { Int.min_value() <= rounded[member] <= Int.max_value() }
  } by {
    close_shares_are_fair(bill_step, member, rounded[member])
  }

  fit_all(rounded)
}

fn Group.price_all(self) -> List<List<Int>> fails NotSplit {
  spec bill_step = @bill_step()
  proved require @is_faithful(), @members.size <= shapley.max_count
  claim never fails :too_many
  claim if succeeds {
    bill_step.is_priceable() and identical(result, bill_step.totals())
  }

  claim if bill_step.is_priceable() and bill_step.is_modest() { succeeds }
  claim never panics

  prove if bill_step.is_modest() { changes.always_fit(@bill.steps, @bill.inputs) } by {
    prove every others in 0..1 << @bill.steps.size {
      changes.have_26_digits(@bill.inputs, chosen(@bill.steps, others))
        == changes.have_26_digits(@bill.inputs, bill_step.restatement.corrections_in(others))
    }
  }

  var prices = List<List<Int>>()
  for others in 0..1 << @bill.steps.size {
    invariant prices.size == others and every i in 0..others {
      identical(prices[i], bill_step.totals()[i])
        and if bill_step.lacks_the_group(i) { bill_step.row_is_priceable(i) }
    }

    prices.push(if others & (1 << @at) == 0 { @price_parts(others) } else { [] })
  }

  prices
}

// Returns the bill's total for each combination of the members, with these other steps applied.
fn Group.price_parts(self, others: Combination) -> List<Int> fails NotSplit {
  spec bill_step = @bill_step()
  proved require @is_faithful(),
    @members.size <= shapley.max_count,
    bill_step.lacks_the_group(others)
  claim never fails :too_many
  claim if succeeds {
    bill_step.row_is_priceable(others) and identical(result, bill_step.row(others))
  }

  claim if changes.always_fit(@bill.steps, @bill.inputs)
      and bill_step.row_is_priceable(others)
      and every picks in 0..1 << @members.size { bill_step.is_modest_with(others, picks) } {
    succeeds
  }

  claim never panics

  start = changes.apply_combination(@bill.steps, others, @bill.inputs) catch _ { fail :unpriceable }
  prove bill_step.has_inputs(others, start)
  var totals = List<Int>()
  for picks in 0..1 << @members.size {
    invariant totals.size == picks and every i in 0..picks {
      totals[i] == bill_step.row(others)[i]
        and pricing.is_priceable(@bill.formula, bill_step.values_with(others, i))
    }

    totals.push(@price_part(proof_only(others), start, picks))
  }

  totals
}

// `start` has the inputs with the other steps applied.
fn Group.price_part(self, others: ProofOnly<Combination>, start: Inputs, picks: Combination) -> Int
    fails NotSplit {
  spec bill_step = @bill_step()
  spec exact = bill_step.values_with(others, picks)
  proved require @is_faithful(), @members.size <= shapley.max_count
  proved require bill_step.lacks_the_group(others), bill_step.has_inputs(others, start)
  claim never fails :too_many
  claim if succeeds {
    pricing.is_priceable(@bill.formula, exact)
      and result == exact_invoice(@bill.formula, exact).sum()
  }

  claim if pricing.is_priceable(@bill.formula, exact) and bill_step.is_modest_with(others, picks) {
    succeeds
  }

  claim never panics

  proof members_follow_the_start(bill_step, others, picks, start)
  values = changes.apply_members(@members, picks, start) catch _ { fail :unpriceable }
  proof pricing.unread_inputs_are_ignored(@bill.formula, pricing.Values.of(values), exact)
  invoice = pricing.price(@bill.formula, values) catch _ { fail :unpriceable }
  fit(waterfall.total(invoice))
}

fn fit_all(shares: [i128]) -> List<Int> fails NotSplit {
  claim never fails :too_many
  claim succeeds == every cents in shares { Int.min_value() <= cents <= Int.max_value() }
  claim if succeeds {
    result.size == shares.size
      and result.sum() == shares.sum()
      and every at, cents in result { cents == shares[at] }
  }

  shares.map(cents => fit(cents))
}

fn fit(cents: i128) -> Int fails NotSplit { Int.of(cents) else fail :unpriceable }
