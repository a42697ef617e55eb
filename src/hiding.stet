// Leaves the steps that come to nothing out of a waterfall.

part of waterfall

// Leaves out the steps that come to zero, and names them in `hidden`. So that each line still adds
// up, those that move money between lines stay, unless their moves all cancel.
pub fn Waterfall.hide_zero(edit self) {
  claim never panics
  claim terminates
  claim identical(self, Waterfall { ..old self, steps: @steps, hidden: @hidden })
  claim identical(@steps, (old self).steps_to_show())
  claim is_permutation(@step_names(), (old self).step_names()) and @hidden.is_sorted()
  claim if (old self).adds_up() { @adds_up() }
  claim if (old self).is_in_order() { @is_in_order() }

  moves_cancel = zero_steps_cancel(@steps, @lines.size)
  proof filter_same(
    @steps,
    step => not step.can_hide(moves_cancel),
    step => not @can_do_without(step),
  )
  proof no_name_is_lost(self, moves_cancel)
  @hidden.append(@steps.filter(step => step.can_hide(moves_cancel)).map(step => step.correction))
  @hidden.sort()
  @steps.retain(step => not step.can_hide(moves_cancel))
  proof shown_steps_add_up(self, old self)
  proof shown_steps_are_in_order(old @steps, moves_cancel)
}

// The names of all the steps, whether they're shown or hidden.
spec fn Waterfall.step_names(self) -> [Text] { @steps.map(step => step.correction) + @hidden }

spec fn Waterfall.steps_to_show(self) -> [Step] { @steps.filter(step => not @can_do_without(step)) }

// True if the step is zero, and so is each of its lines, either alone or with the other such steps.
spec fn Waterfall.can_do_without(self, step: Step) -> Bool {
  step.cents == 0 and (change_no_line(step.lines) or change_no_line(zero_steps_shares(@steps)))
}

spec fn zero_steps_shares(steps: [Step]) -> [LineShare] {
  steps.filter(step => step.cents == 0).flat_map(step => step.lines)
}

// A share belongs to the line that it names, so one that's missing counts as zero.
spec fn change_no_line(shares: [LineShare]) -> Bool {
  every line: Text { change_to(line, shares) == 0 }
}

spec fn change_to(line: Text, shares: [LineShare]) -> Int {
  shares.sum(share => if share.line == line { share.cents } else { 0 })
}

fn Step.can_hide(self, moves_cancel: Bool) -> Bool {
  @cents == 0 and (moves_cancel or @lines.all(share => share.cents == 0))
}

// True if the steps that come to zero, taken together, change no line.
fn zero_steps_cancel(steps: [Step], line_count: Size) -> Bool {
  proved require every step in steps { step.lines.size == line_count }
  claim result == every line in 0..line_count {
    steps.filter(step => step.cents == 0).sum(step => step.cents_of(line)) == 0
  }

  for line in 0..line_count {
    moved = steps.sum(step => if step.cents == 0 { i128(step.lines[line].cents) } else { 0 })
    prove moved == steps.filter(step => step.cents == 0).sum(step => step.cents_of(line))

    if moved != 0 { return false }
  }

  true
}
