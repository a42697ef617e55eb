// Leaves the steps that come to nothing out of a waterfall.

part of waterfall

// Leaves out the steps that come to zero, and names them in `hidden`. So that each line still adds
// up, those that move money between lines stay, unless their moves all cancel. The waterfall may
// have been edited: a share belongs to the line that it names, and one that's missing counts as
// zero.
pub fn Waterfall.hide_zero(edit self) {
  claim never panics
  claim terminates
  claim identical(self, Waterfall { ..old self, steps: @steps, hidden: @hidden })
  claim identical(@steps, (old self).steps_to_show())
  claim is_permutation(@step_names(), (old self).step_names()) and @hidden.is_sorted()
  claim if (old self).adds_up() and @has_distinct_lines() { @adds_up() }
  claim if (old self).is_in_order() { @is_in_order() }

  moves_cancel = zero_steps_cancel(@steps)
  steps = replace(edit @steps, [])
  for at, step in take steps {
    spec done = (old @steps)[..at]

    invariant identical(@steps, done.filter(one => not (old self).can_do_without(one)))
    invariant identical(
      @hidden,
      old @hidden + done.filter(one => (old self).can_do_without(one)).map(one => one.correction),
    )

    if step.can_hide(moves_cancel) { @hidden.push(step.correction) } else { @steps.push(step) }
  }

  @hidden.sort()
  proof no_name_is_lost(old self)
  proof shown_steps_add_up(self, old self)
  proof shown_steps_are_in_order(old self, old @steps)
}

fn Step.can_hide(self, moves_cancel: Bool) -> Bool {
  @cents == 0 and (moves_cancel or shares_cancel(@lines))
}

// True if the steps that come to zero, taken together, change no line.
fn zero_steps_cancel(steps: [Step]) -> Bool {
  claim result == zero_steps_change_no_line(steps)

  shares = steps.flat_map(step => if step.cents == 0 { step.lines } else { [] })
  prove every line: Text { change_to(line, shares) == zero_steps_change_to(line, steps) } by {
    pooled_shares_add_up(steps, line)
  }

  shares_cancel(shares)
}

// True if the shares come to zero on each line.
fn shares_cancel(shares: [LineShare]) -> Bool {
  claim result == change_no_line(shares)
  claim never panics

  // The first line that's moved usually settles it, which spares a long bill the table below.
  first = shares.first_where(share => share.cents != 0) else return true
  first_change = shares.sum(share => if share.line == first.line { i128(share.cents) } else { 0 })
  prove first_change == change_to(first.line, shares)
  if first_change != 0 { return false }

  var moved = Map<Str, i128>()
  for at, share in shares {
    invariant every line: Text { (moved.get(line) else 0) == change_to(line, shares[..at]) }
    invariant every line: Text {
      at * Int.min_value() <= (moved.get(line) else 0) <= at * Int.max_value()
    }

    if share.cents != 0 { moved.get_or_insert(share.line, 0) += share.cents }
  }

  moved.all((_, cents) => cents == 0)
}
