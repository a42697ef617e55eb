// Compares the library with a slow model, on random formulas and corrections. The model shares no
// code with the library. It prices tiers a quarter of a unit at a time, applies the corrections one
// by one in every order, and gives the library its bill as JSON.

import json
import random { Rng }
import /bill_change { Bill, Member, Number, Refusal, Restatement, Step, Waterfall }

// Every number is in thousandths. Quantities and the bounds of tiers are whole quarters.
const quarter = 250

// There are inputs of each role, and the position of one is its name. No line reads the last.
type Role = quantity | bound | price | dollars | rate

const roles: List<Role> = [
  :quantity,
  :quantity,
  :bound,
  :price,
  :price,
  :dollars,
  :dollars,
  :rate,
  :rate,
  :price,
]

type Term = fixed(Int) | input(Int)
type Kind = flat | per_unit | graduated | volume | percent | minimum_spend | spend_cap
data Band { up_to: Term?, price: Term }

// Each kind of line reads only some of these. `of` has the positions of earlier lines.
data Row {
  kind: Kind,
  quantity: Term,
  price: Term,
  amount: Term,
  rate: Term,
  bands: List<Band>,
  of: List<Int>,
  minimum: Term?,
  cap: Term?,
}

data Fix { set: Map<Int, Int>, add: Map<Int, Int>, group: Text? = none }
data Case { rows: List<Row>, values: List<Int>, fixes: List<Fix> }

// The model

data Unpriceable {}

fn Term.read(self, values: [Int]) -> Int {
  match self {
    :fixed(number) => number
    :input(at) => values[at]
  }
}

fn nearest(amount: Int, per_cent: Int) -> Int {
  amount.sign() * ((amount.abs() + per_cent / 2) / per_cent)
}

fn Term.cents(self, values: [Int]) -> Int { nearest(@read(values), 10) }

fn Row.price_at(self, quantity: Int, values: [Int]) -> Int {
  bounds = @bands.map(band => band.up_to?.read(values) else Int.max_value())
  if quantity < 0 or not ([0] + bounds).is_sorted() { fail Unpriceable {} }
  band = bounds.find_where(bound => quantity <= bound) else fail Unpriceable {}
  @bands[band].price.read(values)
}

fn Row.cents(self, values: [Int], above: [Int]) -> Int {
  quantity = @quantity.read(values)
  spent = @of.sum(line => above[line])
  limit = @amount.cents(values)
  cents = match @kind {
    :flat => limit
    :per_unit => nearest(quantity * @price.read(values), 10_000)
    :volume => nearest(quantity * @price_at(quantity, values), 10_000)
    :graduated => {
      _ = @price_at(quantity, values)
      var cost = 0
      for used in 1..=quantity / quarter { cost += quarter * @price_at(used * quarter, values) }
      nearest(cost, 10_000)
    }
    :percent => nearest(spent * @rate.read(values), 100_000)
    :minimum_spend => if spent < limit { limit - spent } else { 0 }
    :spend_cap => if spent > limit { limit - spent } else { 0 }
  }

  least = @minimum?.cents(values) else Int.min_value()
  most = @cap?.cents(values) else Int.max_value()
  if least > most { fail Unpriceable {} }
  cents.clamp(least, most)
}

fn Case.corrected(self, order: [Int]) -> List<Int> {
  var values = copy @values
  for at in order {
    for input, value in @fixes[at].set { values[input] = value }
    for input, change in @fixes[at].add { values[input] += change }
  }

  values
}

fn Case.invoice(self, order: [Int]) -> List<Int> {
  values = @corrected(order)
  var invoice = List<Int>()
  for row in @rows { invoice.push(row.cents(values, invoice)) }
  invoice
}

fn orders(count: Int) -> List<List<Int>> {
  if count == 0 { return [[]] }
  orders(count - 1)
    .flat_map(order => List.filled_by(count, at => order[..at] + [count - 1] + order[at..]))
}

// For each correction and line, the sum over all orders of what the correction added.
fn Case.effects(self) -> List<List<Int>> {
  var sums = List.filled(@fixes.size, List.filled(@rows.size, 0))
  for order in orders(@fixes.size) {
    var before = @invoice([])
    for done, at in order {
      after = @invoice(order[..=done])
      for line in 0..@rows.size { sums[at][line] += after[line] - before[line] }
      before = after
    }
  }

  _ = @invoice([])
  sums
}

// True if two of the corrections leave the input differently, depending on which goes first.
fn Case.clashes_on(self, input: Int) -> Bool {
  for a in 0..@fixes.size {
    for b in 0..a {
      if @corrected([a, b])[input] != @corrected([b, a])[input] { return true }
    }
  }

  false
}

// True if two of the corrections both set the input, and end at different values.
fn Case.contradicts_on(self, input: Int) -> Bool {
  Case { ..self, fixes: @fixes.filter(fix => fix.set.has(input)) }.clashes_on(input)
}

// A case as JSON

fn object(fields: [(Str, Text?)]) -> Text {
  "\{" + fields.filter_map(((key, value)) => "\"{key}\":{try value}").join(",") + "}"
}

fn array(items: [Text]) -> Text { "[" + items.join(",") + "]" }

fn Term.json(self) -> Text {
  match self {
    :fixed(number) => "{number}e-3"
    :input(at) => "\"{at}\""
  }
}

fn numbers(values: Map<Int, Int>) -> Text {
  "\{" + values.map((input, value) => "\"{input}\":{value}e-3").join(",") + "}"
}

fn Row.json(self, at: Int) -> Text {
  of = array(@of.map(line => "\"{line}\""))
  tiers = @bands.map(band => object([("up_to", band.up_to?.json()), ("price", band.price.json())]))
  charge = match @kind {
    :flat => @amount.json()
    :per_unit => object([("quantity", @quantity.json()), ("price", @price.json())])
    :graduated | :volume => object([("quantity", @quantity.json()), ("tiers", array(tiers))])
    :percent => object([("of", of), ("rate", @rate.json())])
    :minimum_spend | :spend_cap => object([("of", of), ("amount", @amount.json())])
  }

  object([
    ("name", "\"{at}\""),
    ("charge", object([(@kind.name, charge)])),
    ("minimum", @minimum?.json()),
    ("cap", @cap?.json()),
  ])
}

fn Case.restatement(self) -> Restatement {
  corrections = List.filled_by(@fixes.size, at => object([
    ("name", "\"{at}\""),
    ("set", numbers(@fixes[at].set)),
    ("add", numbers(@fixes[at].add)),
    ("group", @fixes[at].group.map(name => "\"{name}\"")),
  ]))
  json.decode_strict<Restatement>(object([
    ("formula", array(List.filled_by(@rows.size, at => @rows[at].json(at)))),
    ("inputs", numbers(Map.of_pairs(List.filled_by(roles.size, at => (at, @values[at]))))),
    ("corrections", array(corrections)),
  ]))
}

// Random cases. Values that are drawn by type would nearly all be refused, so these are mostly
// sound, and close enough together to land on bounds and half cents.

fn draw_number(edit rng: Rng, role: Role) -> Int {
  match role {
    :quantity => rng.below(32) * quarter
    :bound => (rng.below(9) + 8) * quarter
    :price => rng.below(3000) - 300
    :dollars => rng.below(2400) * 5 - 1000
    :rate => (rng.below(480) - 240) * 125
  }
}

fn draw_term(edit rng: Rng, role: Role) -> Term {
  if rng.below(4) == 0 { return :fixed(draw_number(edit rng, role)) }
  loop {
    at = rng.below(roles.size - 1)
    if roles[at] == role { return :input(at) }
  }
}

fn draw_row(edit rng: Rng, above: Int) -> Row {
  var bands = List<Band>(), of = List<Int>()
  for up_to in [Term.fixed(rng.below(9) * quarter), draw_term(edit rng, :bound), :fixed(5000)] {
    if rng.below(3) > 0 {
      bands.push(Band { up_to, price: draw_term(edit rng, :price) })
    }
  }

  if rng.below(10) > 0 {
    bands.push(Band { up_to: none, price: draw_term(edit rng, :price) })
  }

  for line in 0..above {
    if rng.below(3) > 0 { of.push(line) }
  }

  Row {
    kind: Kind.all[rng.below(Kind.all.size)],
    quantity: draw_term(edit rng, :quantity),
    price: draw_term(edit rng, :price),
    amount: draw_term(edit rng, :dollars),
    rate: draw_term(edit rng, :rate),
    bands,
    of,
    minimum: if rng.below(6) == 0 { draw_term(edit rng, :dollars) } else { none },
    cap: if rng.below(6) == 0 { draw_term(edit rng, :dollars) } else { none },
  }
}

// Most corrections that set an input agree on its `target`, and leave the others to be added to.
fn draw_fix(edit rng: Rng, targets: [Int?]) -> Fix {
  var fix = Fix { set: Map(), add: Map() }
  for _ in 0..rng.below(4) {
    input = rng.below(roles.size)
    is_stray = rng.below(8) == 0
    number = draw_number(edit rng, roles[input])
    if is_stray or targets[input] is not none { fix.set[input] = number }
    if not is_stray and targets[input] is some(target) {
      fix.set[input] = target
    } else if not is_stray or rng.below(2) == 0 {
      fix.add[input] = (draw_number(edit rng, roles[input]) - number) / (4 * quarter) * quarter
    }
  }

  fix
}

fn draw_case(edit rng: Rng) -> Case {
  targets: List<Int?> =
    roles.map(role => if rng.below(2) == 0 { draw_number(edit rng, role) } else { none })
  Case {
    rows: List.filled_by(rng.below(7), at => draw_row(edit rng, at)),
    values: roles.map(role => draw_number(edit rng, role)),
    fixes: List.filled_by(rng.below(6), _ => draw_fix(edit rng, targets)),
  }
}

// The tests

fn position(name: Str) -> Int { name.to_int() else panic("the names are numbers") }

fn Case.pair(self, first: Str, second: Str) -> Case {
  Case { ..self, fixes: [@fixes[position(first)], @fixes[position(second)]] }
}

fn refusal_of(restatement: Restatement) -> Refusal {
  _ = bill_change.explain(restatement) catch refusal { return refusal }
  panic("the library explained a bill that the model refuses")
}

// True if the model can price the first lines of a bill.
fn Case.can_price(self, lines: Int, order: [Int]) -> Bool {
  _ = Case { ..self, rows: @rows[..lines] }.invoice(order) catch _ { return false }
  true
}

// The named line has to be the first of the named bill that can't be priced. A request to group
// corrections is no help if one of the two real bills is at fault.
fn Case.check_blame(self, bill: Bill, line: Int) {
  order: List<Int> = match bill {
    :original => []
    :restated => @all()
    :partial(names, _) => names.map(name => position(name))
  }

  expect @can_price(line, order) and not @can_price(line + 1, order)
  expect bill is :original or @can_price(@rows.size, [])
  expect bill is not :partial(_, _) or @can_price(@rows.size, @all())
}

// The other corrections that each let the bill be priced, when added alone to those applied.
fn Case.menders(self, applied: [Int]) -> List<Int> {
  @others(applied).filter(other => @can_price(@rows.size, applied + [other]))
}

fn Case.others(self, applied: [Int]) -> List<Int> { @all().filter(at => not applied.has(at)) }

fn Case.check_advice(self, refusal: Refusal) {
  :bad_line(:partial(names, group_with), _, _) = refusal else return
  applied = names.map(name => position(name))
  menders = @menders(applied)
  expected = if menders.is_empty() { @others(applied) } else { menders }
  expect group_with.map(name => position(name)) == expected
  choices = expected.map(at => "\"{at}\"").join(" or ")
  expect "{refusal}".ends_with("; group one of the applied steps with {choices}")
}

type Outcome = explained | contradiction | clash | unpriceable

fn compare(case: Case) -> Outcome {
  restatement = case.restatement()
  every_input = List.filled_by(roles.size, at => at)
  if every_input.any(input => case.contradicts_on(input)) {
    :bad_correction(:contradiction(first, second, input)) =
      refusal_of(restatement) else panic("no contradiction was reported")
    expect first != second and case.pair(first, second).contradicts_on(position(input))
    return :contradiction
  }

  if every_input.any(input => case.clashes_on(input)) {
    :bad_correction(:clash(first, second, input)) =
      refusal_of(restatement) else panic("no clash was reported")
    expect first != second and case.pair(first, second).clashes_on(position(input))
    return :clash
  }

  effects = case.effects() catch _ {
    :bad_line(bill, line, _) = refusal_of(restatement) else panic("no bad line was reported")
    case.check_blame(bill, position(line))
    case.check_advice(refusal_of(restatement))
    return :unpriceable
  }

  chart = bill_change.explain(restatement)
  all = orders(case.fixes.size)
  expect chart.lines.map(line => line.original_cents) == case.invoice([])
  for order in all {
    expect chart.lines.map(line => line.restated_cents) == case.invoice(order)
  }

  expect chart.steps.size == case.fixes.size
  expect chart.steps.map(step => (-step.cents, step.correction)).is_sorted()
  for step in chart.steps {
    expected = effects[position(step.correction)]
    expect (step.cents * all.size - expected.sum()).abs() < all.size
    for line, share in step.lines {
      expect share.line == "{line}" and (share.cents * all.size - expected[line]).abs() < all.size
    }
  }

  :explained
}

test "any bill is explained or refused as the model says" (seed: u64) {
  var rng = random.new(seed)
  _ = compare(draw_case(edit rng))
}

test "the random bills reach each refusal, and corrections that move each kind of line" {
  var rng = random.new(1), outcomes = Map<Outcome, Int>(), moved = Map<Kind, Int>()
  for _ in 0..600 {
    case = draw_case(edit rng)
    outcome = compare(case)
    outcomes.increment(outcome)
    if outcome != :explained { continue }
    for at, line in bill_change.explain(case.restatement()).lines {
      if line.original_cents != line.restated_cents { moved.increment(case.rows[at].kind) }
    }
  }

  expect Outcome.all.all(outcome => (outcomes.get(outcome) else 0) >= 20)
  expect Kind.all.all(kind => (moved.get(kind) else 0) >= 20)
}

// Five corrections pull a tiered line's quantity up or down, so that some often can't be priced
// without others.
fn draw_swings(edit rng: Rng) -> Case {
  row = Row { ..draw_row(edit rng, 0), kind: :graduated, quantity: :input(0) }
  fixes = List.filled_by(5, _ => Fix {
    set: Map(),
    add: Map.of_pairs([(0, (rng.below(41) - 20) * quarter)]),
  })

  Case { ..draw_case(edit rng), rows: [row], fixes }
}

test "a bill with only some of the steps names those to group with, however many mend it" {
  var rng = random.new(1), mended_by = Map<Int, Int>()
  for _ in 0..1000 {
    case = draw_swings(edit rng)
    if compare(case) == :unpriceable
        and refusal_of(case.restatement()) is :bad_line(:partial(names, _), _, _) {
      mended_by.increment(case.menders(names.map(name => position(name))).size)
    }
  }

  for count in 0..=2 { expect (mended_by.get(count) else 0) >= 5 }
}

// Groups. The library has to give the steps that it gives once the model has merged each group.

fn Case.step(self, at: Int) -> Text { @fixes[at].group else "{at}" }

fn Case.all(self) -> List<Int> { List.filled_by(@fixes.size, at => at) }

// Merges some corrections by hand. One that sets an input goes before those that only add to it.
fn Case.merged(self, members: [Int]) -> Fix {
  var merged = Fix { set: Map(), add: Map() }
  for input in 0..roles.size {
    for fix in members.map(at => @fixes[at]) {
      change = fix.add.get(input) else 0
      if fix.set.get(input) is some(value) {
        merged.set[input] = value + change
      } else {
        merged.add.get_or_insert(input, 0) += change
      }
    }
  }

  merged
}

fn Case.merged_by_hand(self) -> Restatement {
  steps = @all().group_by(at => @step(at))
  fixes = steps.values().map(members => @merged(members))
  var restatement = Case { ..self, fixes }.restatement()
  for at, name in steps.keys() { restatement.corrections[at].name = name }
  restatement
}

fn Case.total(self, applied: [Int]) -> Int {
  Case { ..self, fixes: [@merged(applied)] }.invoice([0]).sum()
}

fn Case.has_mistake(self, a: Int, b: Int) -> Bool {
  pair = @pair("{a}", "{b}")
  List
    .filled_by(roles.size, at => at)
    .any(input => pair.contradicts_on(input) or (@step(a) != @step(b) and pair.clashes_on(input)))
}

// The members of a step, from every order of the corrections that keeps each group together.
fn Case.members(self, step: Step) -> List<Member> {
  members = @all().filter(at => @fixes[at].group == step.correction)
  step_count = Set.of(@all().map(at => @step(at))).size
  kept = orders(@fixes.size).filter(order => order.chunks_by(at => @step(at)).size == step_count)
  sums = members.map(member => kept.sum(order => {
    done = order.find(member) else never
    @total(order[..=done]) - @total(order[..done])
  })) catch Unpriceable(_) {
    return members.map(member => Member { correction: "{member}" })
  }

  var cents = sums.map(sum => sum.floor_div(kept.size))
  queue = List.filled_by(members.size, at => at).sorted_by(at => -sums[at].floor_mod(kept.size))
  for at in queue[..if members.is_empty() { 0 } else { step.cents - cents.sum() }] {
    cents[at] += 1
  }

  List
    .filled_by(members.size, at => Member { correction: "{members[at]}", cents: cents[at] })
    .sorted_by(member => -(member.cents else never))
}

// The groups' names sort in among those of the corrections. Half the cases get two corrections in
// one group that pull a quantity in opposite directions, or that set it and add to it.
fn draw_grouped(edit rng: Rng) -> Case {
  var case = draw_case(edit rng)
  for edit fix in case.fixes {
    if rng.below(4) > 0 { fix.group = "{rng.below(2) * 2}g" }
  }

  if case.fixes.size >= 2 and rng.below(2) == 0 {
    for edit fix in case.fixes[..2] { fix.group = "2g" }
    swing = draw_number(edit rng, :quantity)
    case.fixes[0].add[0] = swing
    if rng.below(2) == 0 { case.fixes[1].add[0] = -swing } else { case.fixes[1].set[0] = swing }
  }

  case
}

type GroupOutcome = mistake | refused | split | not_split

fn compare_grouped(case: Case) -> List<GroupOutcome> {
  restatement = case.restatement()
  if case.all().any(a => case.all().any(b => case.has_mistake(a, b))) {
    :bad_correction(:clash(first, second, _) | :contradiction(first, second, _)) =
      refusal_of(restatement) else panic("no pair was reported")
    expect case.has_mistake(position(first), position(second))
    return [:mistake]
  }

  merged = case.merged_by_hand()
  by_hand = bill_change.explain(merged) catch refusal {
    expect refusal_of(restatement) == refusal
    return [:refused]
  }

  var chart = bill_change.explain(restatement), outcomes = List<GroupOutcome>()
  for edit step in chart.steps {
    expect step.members == case.members(step)
    is_unpriced = step.members.any(member => member.cents is none)
    expect step.not_split == if is_unpriced { :unpriceable } else { none }
    if step.members.size > 1 {
      outcomes.push(if is_unpriced { :not_split } else { :split })
    }

    step.members = []
    step.not_split = none
  }

  expect chart == by_hand
  outcomes
}

test "any bill with groups is explained or refused as the model says, in any order" (seed: u64) {
  var rng = random.new(seed)
  case = draw_grouped(edit rng)
  outcomes = compare_grouped(case)

  var shuffled = case.restatement()
  rng.shuffle(edit shuffled.corrections)
  if outcomes is [:mistake | :refused] {
    expect refusal_of(shuffled) == refusal_of(case.restatement())
  } else {
    expect bill_change.explain(shuffled) == bill_change.explain(case.restatement())
  }
}

test "the random groups reach each refusal, and are both split and not" {
  var rng = random.new(1), outcomes = Map<GroupOutcome, Int>()
  for _ in 0..1000 {
    for outcome in compare_grouped(draw_grouped(edit rng)) { outcomes.increment(outcome) }
  }

  expect GroupOutcome.all.all(outcome => (outcomes.get(outcome) else 0) >= 10)
}

test "inputs that no line reads change no figure or refusal, whoever changes them" (seed: u64) {
  var rng = random.new(seed)
  plain = draw_grouped(edit rng).restatement()
  var padded = copy plain
  for name in ["kept", "set", "added"] { padded.inputs[name] = Number.whole(rng.below(9)) }
  for edit correction in padded.corrections {
    if rng.below(2) == 0 { correction.set["set"] = Number.whole(9) }
    if rng.below(2) == 0 { correction.add["added"] = Number.whole(rng.below(9)) }
  }

  chart = bill_change.explain(plain) catch refusal {
    expect refusal_of(padded) == refusal
    return
  }

  expect bill_change.explain(padded) == chart
}

// Hiding. The model tries the chart without its steps at zero, and looks at whether it still adds
// up.

fn without(chart: Waterfall, names: [Text]) -> Waterfall {
  steps = chart.steps.filter(step => not names.has(step.correction))
  Waterfall { ..chart, steps, hidden: names.sorted() }
}

fn lines_add_up(chart: Waterfall) -> Bool {
  var levels = chart.lines.map(line => line.original_cents)
  for step in chart.steps {
    for line, share in step.lines { levels[line] += share.cents }
  }

  levels == chart.lines.map(line => line.restated_cents)
}

// Half the cases get a commitment over all their lines, so that steps only move money between
// lines. Half of those get a correction that undoes what the first one adds.
fn draw_committed(edit rng: Rng) -> Case {
  var case = draw_grouped(edit rng)
  if rng.below(2) == 0 { return case }

  case.rows.push(Row {
    ..draw_row(edit rng, 0),
    kind: :minimum_spend,
    amount: :fixed(rng.below(100_000)),
    of: List.filled_by(case.rows.size, at => at),
  })

  if case.fixes.size >= 2 and rng.below(2) == 0 {
    undo = Map.of_pairs(case.fixes[0].add.map((input, change) => (input, -change)))
    case.fixes[1] = Fix { set: Map(), add: undo }
    case.fixes[0].group = none
  }

  case
}

type Hiding = refused | nothing_to_hide | idle_steps_go | moves_go | moves_stay

fn compare_hidden(case: Case) -> Hiding {
  full = bill_change.explain(case.restatement()) catch _ { return :refused }
  zero = full.steps.filter(step => step.cents == 0).map(step => step.correction)
  idle = full.steps
    .filter(step => step.lines.all(share => share.cents == 0))
    .map(step => step.correction)
  can_all_go = lines_add_up(without(full, zero))

  var chart = copy full
  chart.hide_zero()
  expect chart == without(full, if can_all_go { zero } else { idle })
  expect lines_add_up(chart)

  if zero.is_empty() { return :nothing_to_hide }
  if zero == idle { return :idle_steps_go }
  if can_all_go { :moves_go } else { :moves_stay }
}

test "any bill hides the steps that the model says" (seed: u64) {
  var rng = random.new(seed)
  _ = compare_hidden(draw_committed(edit rng))
}

// Drops some shares of zero and some of the chart's lines, and shuffles the shares that are left.
fn tidy(edit chart: Waterfall, edit rng: Rng) {
  chart.lines.retain(_ => rng.below(4) > 0)
  for edit step in chart.steps {
    step.lines.retain(share => share.cents != 0 or rng.below(2) == 0)
    rng.shuffle(edit step.lines)
  }
}

test "the same steps are hidden once a caller has tidied the shares" (seed: u64) {
  var rng = random.new(seed)
  var chart = bill_change.explain(draw_committed(edit rng).restatement()) catch _ { return }
  var tidied = copy chart
  tidy(edit tidied, edit rng)

  chart.hide_zero()
  expected = without(tidied, chart.hidden)
  tidied.hide_zero()
  expect tidied == expected
}

test "the random bills hide steps, and have moves between lines that both go and stay" {
  var rng = random.new(1), outcomes = Map<Hiding, Int>()
  for _ in 0..2000 { outcomes.increment(compare_hidden(draw_committed(edit rng))) }

  expect Hiding.all.all(outcome => (outcomes.get(outcome) else 0) >= 10)
}
