// Works out which refusal `explain` gives, and its advice on what to group.

part of bill_change

// Refuses too many steps, and then any mistake in the corrections. Returns the steps' names,
// sorted.
fn check_steps(corrections: [Correction], inputs: Inputs) -> List<Text> fails Refusal {
  names = changes.step_names(corrections)
  if names.size > max_corrections { fail :too_many_corrections(names.size) }
  changes.check(corrections, inputs) catch problem { fail :bad_correction(problem) }
  names
}

// Says which bill couldn't be priced. If it has only some of the steps, this prices others to find
// the advice.
fn refusal_for(unpriced: Unpriced, merged: MergedBill) -> Refusal {
  proved require merged.is_faithful()
  claim match unpriced {
    :too_large => result is :too_large
    :bad_line(_, line, problem) =>
      result is :bad_line(_, named, given) and named == line and given == problem
  }

  :bad_line(applied, line, problem) = unpriced else return :too_large
  var names = List<Text>(), others = List<shapley.Position>()
  for at, step in merged.steps {
    if applied & (1 << at) != 0 { names.push(step.name) } else { others.push(at) }
  }

  if names.is_empty() { return :bad_line(:original, line, problem) }
  if others.is_empty() { return :bad_line(:restated, line, problem) }
  :bad_line(:partial(names, steps_to_group_with(merged, applied, others)), line, problem)
}

// Prices the applied steps with each of the others in turn, and names those that mend the bill. If
// none does, it names them all.
fn steps_to_group_with(
  merged: MergedBill,
  applied: shapley.Combination,
  others: [shapley.Position],
) -> List<Text> {
  proved require merged.is_faithful(), every at in others { at < merged.steps.size }

  var menders = List<Text>()
  for at in others {
    _ = merged.price(applied | (1 << at)) catch _ { continue }
    menders.push(merged.steps[at].name)
  }

  if menders.is_empty() { others.map(at => merged.steps[at].name) } else { menders }
}
