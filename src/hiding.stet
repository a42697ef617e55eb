// Leaves the steps that come to nothing out of a waterfall.

part of waterfall

// Leaves out the steps that come to zero, and names them in `hidden`. So that each line still adds
// up, those that move money between lines stay, unless their moves all cancel.
pub fn Waterfall.hide_zero(edit self) {
  require @steps.all(step => step.lines.size == @lines.size)

  moves_cancel = zero_steps_cancel(@steps, @lines.size)
  @hidden.append(@steps.filter(step => step.can_hide(moves_cancel)).map(step => step.correction))
  @hidden.sort()
  @steps.retain(step => not step.can_hide(moves_cancel))
}

fn Step.can_hide(self, moves_cancel: Bool) -> Bool {
  @cents == 0 and (moves_cancel or @lines.all(share => share.cents == 0))
}

// True if the steps that come to zero, taken together, change no line.
fn zero_steps_cancel(steps: [Step], line_count: Size) -> Bool {
  for line in 0..line_count {
    moved = steps.sum(step => if step.cents == 0 { i128(step.lines[line].cents) } else { 0 })
    if moved != 0 { return false }
  }

  true
}
