// Compares the library with the slow model, on random formulas and corrections.

import random { Rng }
import /bill_change { Bill, Number, Refusal, Restatement, Waterfall }
import ./model { Case, Kind, lines_add_up, orders, position, roles, without }
import ./random_cases { draw_case, draw_committed, draw_grouped, draw_swings }

test "any bill is explained or refused as the model says" (seed: u64) {
  var rng = random.new(seed)
  _ = compare(draw_case(edit rng))
}

test "any bill with groups is explained or refused as the model says, in any order" (seed: u64) {
  var rng = random.new(seed)
  case = draw_grouped(edit rng)
  outcomes = compare_grouped(case)

  var shuffled = case.restatement()
  rng.shuffle(edit shuffled.corrections)
  if outcomes is [:mistake | :refused] {
    expect refusal_of(shuffled) == refusal_of(case.restatement())
  } else {
    expect bill_change.explain(shuffled) == bill_change.explain(case.restatement())
  }
}

test "any bill hides the steps that the model says" (seed: u64) {
  var rng = random.new(seed)
  _ = compare_hidden(draw_committed(edit rng))
}

test "inputs that no line reads change no figure or refusal, whoever changes them" (seed: u64) {
  var rng = random.new(seed)
  plain = draw_grouped(edit rng).restatement()
  var padded = copy plain
  for name in ["kept", "set", "added"] { padded.inputs[name] = Number.whole(rng.below(9)) }
  for edit correction in padded.corrections {
    if rng.below(2) == 0 { correction.set["set"] = Number.whole(9) }
    if rng.below(2) == 0 { correction.add["added"] = Number.whole(rng.below(9)) }
  }

  chart = bill_change.explain(plain) catch refusal {
    expect refusal_of(padded) == refusal
    return
  }

  expect bill_change.explain(padded) == chart
}

test "the same steps are hidden once a caller has tidied the shares" (seed: u64) {
  var rng = random.new(seed)
  var chart = bill_change.explain(draw_committed(edit rng).restatement()) catch _ { return }
  var tidied = copy chart
  tidy(edit tidied, edit rng)

  chart.hide_zero()
  expected = without(tidied, chart.hidden)
  tidied.hide_zero()
  expect tidied == expected
}

// Drops some shares of zero and some of the chart's lines, and shuffles the shares that are left.
fn tidy(edit chart: Waterfall, edit rng: Rng) {
  chart.lines.retain(_ => rng.below(4) > 0)
  for edit step in chart.steps {
    step.lines.retain(share => share.cents != 0 or rng.below(2) == 0)
    rng.shuffle(edit step.lines)
  }
}

// These compare many more cases, and check that the random ones reach every outcome.

test "the random bills reach each refusal, and corrections that move each kind of line" {
  var rng = random.new(1), outcomes = Map<Outcome, Int>(), moved = Map<Kind, Int>()
  for _ in 0..600 {
    case = draw_case(edit rng)
    outcome = compare(case)
    outcomes.increment(outcome)
    if outcome != :explained { continue }
    for at, line in bill_change.explain(case.restatement()).lines {
      if line.original_cents != line.restated_cents { moved.increment(case.rows[at].kind) }
    }
  }

  expect Outcome.all.all(outcome => (outcomes.get(outcome) else 0) >= 20)
  expect Kind.all.all(kind => (moved.get(kind) else 0) >= 20)
}

test "a bill with only some of the steps names those to group with, however many mend it" {
  var rng = random.new(1), mended_by = Map<Int, Int>()
  for _ in 0..1000 {
    case = draw_swings(edit rng)
    if compare(case) == :unpriceable
        and refusal_of(case.restatement()) is :bad_line(:partial(names, _), _, _) {
      mended_by.increment(case.menders(names.map(name => position(name))).size)
    }
  }

  for count in 0..=2 { expect (mended_by.get(count) else 0) >= 5 }
}

test "the random groups reach each refusal, and are both split and not" {
  var rng = random.new(1), outcomes = Map<GroupOutcome, Int>()
  for _ in 0..1000 {
    for outcome in compare_grouped(draw_grouped(edit rng)) { outcomes.increment(outcome) }
  }

  expect GroupOutcome.all.all(outcome => (outcomes.get(outcome) else 0) >= 10)
}

test "the random bills hide steps, and have moves between lines that both go and stay" {
  var rng = random.new(1), outcomes = Map<Hiding, Int>()
  for _ in 0..2000 { outcomes.increment(compare_hidden(draw_committed(edit rng))) }

  expect Hiding.all.all(outcome => (outcomes.get(outcome) else 0) >= 10)
}

// The comparisons

type Outcome = explained | contradiction | clash | unpriceable

// Compares the refusal, or every figure, of a case with no groups.
fn compare(case: Case) -> Outcome {
  restatement = case.restatement()
  every_input = List.filled_by(roles.size, at => at)
  if every_input.any(input => case.contradicts_on(input)) {
    :bad_correction(:contradiction(first, second, input)) =
      refusal_of(restatement) else panic("no contradiction was reported")
    expect first != second and case.pair(first, second).contradicts_on(position(input))
    return :contradiction
  }

  if every_input.any(input => case.clashes_on(input)) {
    :bad_correction(:clash(first, second, input)) =
      refusal_of(restatement) else panic("no clash was reported")
    expect first != second and case.pair(first, second).clashes_on(position(input))
    return :clash
  }

  effects = case.effects() catch _ {
    :bad_line(bill, line, _) = refusal_of(restatement) else panic("no bad line was reported")
    case.check_blame(bill, position(line))
    case.check_advice(refusal_of(restatement))
    return :unpriceable
  }

  chart = bill_change.explain(restatement)
  all = orders(case.fixes.size)
  expect chart.lines.map(line => line.original_cents) == case.invoice([])
  for order in all {
    expect chart.lines.map(line => line.restated_cents) == case.invoice(order)
  }

  expect chart.steps.size == case.fixes.size
  expect chart.steps.map(step => (-step.cents, step.correction)).is_sorted()
  for step in chart.steps {
    expected = effects[position(step.correction)]
    expect (step.cents * all.size - expected.sum()).abs() < all.size
    for line, share in step.lines {
      expect share.line == "{line}" and (share.cents * all.size - expected[line]).abs() < all.size
    }
  }

  :explained
}

type GroupOutcome = mistake | refused | split | not_split

// The library has to give the steps that it gives once the model has merged each group.
fn compare_grouped(case: Case) -> List<GroupOutcome> {
  restatement = case.restatement()
  if case.all().any(a => case.all().any(b => case.has_mistake(a, b))) {
    :bad_correction(:clash(first, second, _) | :contradiction(first, second, _)) =
      refusal_of(restatement) else panic("no pair was reported")
    expect case.has_mistake(position(first), position(second))
    return [:mistake]
  }

  merged = case.merged_by_hand()
  by_hand = bill_change.explain(merged) catch refusal {
    expect refusal_of(restatement) == refusal
    return [:refused]
  }

  var chart = bill_change.explain(restatement), outcomes = List<GroupOutcome>()
  for edit step in chart.steps {
    expect step.members == case.members(step)
    is_unpriced = step.members.any(member => member.cents is none)
    expect step.not_split == if is_unpriced { :unpriceable } else { none }
    if step.members.size > 1 {
      outcomes.push(if is_unpriced { :not_split } else { :split })
    }

    step.members = []
    step.not_split = none
  }

  expect chart == by_hand
  outcomes
}

type Hiding = refused | nothing_to_hide | idle_steps_go | moves_go | moves_stay

fn compare_hidden(case: Case) -> Hiding {
  full = bill_change.explain(case.restatement()) catch _ { return :refused }
  zero = full.steps.filter(step => step.cents == 0).map(step => step.correction)
  idle = full.steps
    .filter(step => step.lines.all(share => share.cents == 0))
    .map(step => step.correction)
  can_all_go = lines_add_up(without(full, zero))

  var chart = copy full
  chart.hide_zero()
  expect chart == without(full, if can_all_go { zero } else { idle })
  expect lines_add_up(chart)

  if zero.is_empty() { return :nothing_to_hide }
  if zero == idle { return :idle_steps_go }
  if can_all_go { :moves_go } else { :moves_stay }
}

// The named line has to be the first of the named bill that can't be priced. A request to group
// corrections is no help if one of the two real bills is at fault.
fn Case.check_blame(self, bill: Bill, line: Int) {
  order: List<Int> = match bill {
    :original => []
    :restated => @all()
    :partial(names, _) => names.map(name => position(name))
  }

  expect @can_price(line, order) and not @can_price(line + 1, order)
  expect bill is :original or @can_price(@rows.size, [])
  expect bill is not :partial(_, _) or @can_price(@rows.size, @all())
}

fn Case.check_advice(self, refusal: Refusal) {
  :bad_line(:partial(names, group_with), _, _) = refusal else return
  applied = names.map(name => position(name))
  menders = @menders(applied)
  expected = if menders.is_empty() { @others(applied) } else { menders }
  expect group_with.map(name => position(name)) == expected
  choices = expected.map(at => "\"{at}\"").join(" or ")
  expect "{refusal}".ends_with("; group one of the applied steps with {choices}")
}

fn Case.merged_by_hand(self) -> Restatement {
  steps = @all().group_by(at => @step(at))
  fixes = steps.values().map(members => @merged(members))
  var restatement = Case { ..self, fixes }.restatement()
  for at, name in steps.keys() { restatement.corrections[at].name = name }
  restatement
}

fn refusal_of(restatement: Restatement) -> Refusal {
  _ = bill_change.explain(restatement) catch refusal { return refusal }
  panic("the library explained a bill that the model refuses")
}
