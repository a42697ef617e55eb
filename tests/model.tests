// A slow model of the library, which shares no code with it. It prices tiers a quarter of a unit at
// a time, and applies the corrections one by one in every order. random_cases.tests draws its
// cases, and against_model.tests compares the two.

import json
import /bill_change { Member, Restatement, Step, Waterfall }

// Every number is in thousandths. Quantities and the bounds of tiers are whole quarters.
pub const quarter = 250

// There are inputs of each role, and the position of one is its name. No line reads the last.
pub type Role = quantity | bound | price | dollars | rate

pub const roles: List<Role> = [
  :quantity,
  :quantity,
  :bound,
  :price,
  :price,
  :dollars,
  :dollars,
  :rate,
  :rate,
  :price,
]

pub type Term = fixed(Int) | input(Int)
pub type Kind = flat | per_unit | graduated | volume | percent | minimum_spend | spend_cap
pub data Band { up_to: Term?, price: Term }

// Each kind of line reads only some of these. `of` has the positions of earlier lines.
pub data Row {
  kind: Kind,
  quantity: Term,
  price: Term,
  amount: Term,
  rate: Term,
  bands: List<Band>,
  of: List<Int>,
  minimum: Term?,
  cap: Term?,
}

// A correction. Its position is its name.
pub data Fix { set: Map<Int, Int>, add: Map<Int, Int>, group: Text? = none }

pub data Case { rows: List<Row>, values: List<Int>, fixes: List<Fix> }

pub fn position(name: Str) -> Int { name.to_int() else panic("the names are numbers") }

pub fn Case.all(self) -> List<Int> { List.filled_by(@fixes.size, at => at) }

pub fn Case.others(self, applied: [Int]) -> List<Int> { @all().filter(at => not applied.has(at)) }

pub fn Case.pair(self, first: Str, second: Str) -> Case {
  Case { ..self, fixes: [@fixes[position(first)], @fixes[position(second)]] }
}

pub fn Case.step(self, at: Int) -> Text { @fixes[at].group else "{at}" }

// Prices

pub data Unpriceable {}

fn Term.read(self, values: [Int]) -> Int {
  match self {
    :fixed(number) => number
    :input(at) => values[at]
  }
}

fn nearest(amount: Int, per_cent: Int) -> Int {
  amount.sign() * ((amount.abs() + per_cent / 2) / per_cent)
}

fn Term.cents(self, values: [Int]) -> Int { nearest(@read(values), 10) }

fn Row.price_at(self, quantity: Int, values: [Int]) -> Int {
  bounds = @bands.map(band => band.up_to?.read(values) else Int.max_value())
  if quantity < 0 or not ([0] + bounds).is_sorted() { fail Unpriceable {} }
  band = bounds.find_where(bound => quantity <= bound) else fail Unpriceable {}
  @bands[band].price.read(values)
}

fn Row.cents(self, values: [Int], above: [Int]) -> Int {
  quantity = @quantity.read(values)
  spent = @of.sum(line => above[line])
  limit = @amount.cents(values)
  cents = match @kind {
    :flat => limit
    :per_unit => nearest(quantity * @price.read(values), 10_000)
    :volume => nearest(quantity * @price_at(quantity, values), 10_000)
    :graduated => {
      _ = @price_at(quantity, values)
      var cost = 0
      for used in 1..=quantity / quarter { cost += quarter * @price_at(used * quarter, values) }
      nearest(cost, 10_000)
    }
    :percent => nearest(spent * @rate.read(values), 100_000)
    :minimum_spend => if spent < limit { limit - spent } else { 0 }
    :spend_cap => if spent > limit { limit - spent } else { 0 }
  }

  least = @minimum?.cents(values) else Int.min_value()
  most = @cap?.cents(values) else Int.max_value()
  if least > most { fail Unpriceable {} }
  cents.clamp(least, most)
}

fn Case.corrected(self, order: [Int]) -> List<Int> {
  var values = copy @values
  for at in order {
    for input, value in @fixes[at].set { values[input] = value }
    for input, change in @fixes[at].add { values[input] += change }
  }

  values
}

pub fn Case.invoice(self, order: [Int]) -> List<Int> {
  values = @corrected(order)
  var invoice = List<Int>()
  for row in @rows { invoice.push(row.cents(values, invoice)) }
  invoice
}

// Merges some corrections by hand. One that sets an input goes before those that only add to it.
pub fn Case.merged(self, members: [Int]) -> Fix {
  var merged = Fix { set: Map(), add: Map() }
  for input in 0..roles.size {
    for fix in members.map(at => @fixes[at]) {
      change = fix.add.get(input) else 0
      if fix.set.get(input) is some(value) {
        merged.set[input] = value + change
      } else {
        merged.add.get_or_insert(input, 0) += change
      }
    }
  }

  merged
}

fn Case.total(self, applied: [Int]) -> Int {
  Case { ..self, fixes: [@merged(applied)] }.invoice([0]).sum()
}

// Shares

pub fn orders(count: Int) -> List<List<Int>> {
  if count == 0 { return [[]] }
  orders(count - 1)
    .flat_map(order => List.filled_by(count, at => order[..at] + [count - 1] + order[at..]))
}

// For each correction and line, the sum over all orders of what the correction added.
pub fn Case.effects(self) -> List<List<Int>> {
  var sums = List.filled(@fixes.size, List.filled(@rows.size, 0))
  for order in orders(@fixes.size) {
    var before = @invoice([])
    for done, at in order {
      after = @invoice(order[..=done])
      for line in 0..@rows.size { sums[at][line] += after[line] - before[line] }
      before = after
    }
  }

  _ = @invoice([])
  sums
}

// The members of a step, from every order of the corrections that keeps each group together.
pub fn Case.members(self, step: Step) -> List<Member> {
  members = @all().filter(at => @fixes[at].group == step.correction)
  step_count = Set.of(@all().map(at => @step(at))).size
  kept = orders(@fixes.size).filter(order => order.chunks_by(at => @step(at)).size == step_count)
  sums = members.map(member => kept.sum(order => {
    done = order.find(member) else never
    @total(order[..=done]) - @total(order[..done])
  })) catch Unpriceable(_) {
    return members.map(member => Member { correction: "{member}" })
  }

  var cents = sums.map(sum => sum.floor_div(kept.size))
  queue = List.filled_by(members.size, at => at).sorted_by(at => -sums[at].floor_mod(kept.size))
  for at in queue[..if members.is_empty() { 0 } else { step.cents - cents.sum() }] {
    cents[at] += 1
  }

  List
    .filled_by(members.size, at => Member { correction: "{members[at]}", cents: cents[at] })
    .sorted_by(member => -(member.cents else never))
}

// Refusals

// True if two of the corrections leave the input differently, depending on which goes first.
pub fn Case.clashes_on(self, input: Int) -> Bool {
  for a in 0..@fixes.size {
    for b in 0..a {
      if @corrected([a, b])[input] != @corrected([b, a])[input] { return true }
    }
  }

  false
}

// True if two of the corrections both set the input, and end at different values.
pub fn Case.contradicts_on(self, input: Int) -> Bool {
  Case { ..self, fixes: @fixes.filter(fix => fix.set.has(input)) }.clashes_on(input)
}

pub fn Case.has_mistake(self, a: Int, b: Int) -> Bool {
  pair = @pair("{a}", "{b}")
  List
    .filled_by(roles.size, at => at)
    .any(input => pair.contradicts_on(input) or (@step(a) != @step(b) and pair.clashes_on(input)))
}

// True if the model can price the first lines of a bill.
pub fn Case.can_price(self, lines: Int, order: [Int]) -> Bool {
  _ = Case { ..self, rows: @rows[..lines] }.invoice(order) catch _ { return false }
  true
}

// The other corrections that each let the bill be priced, when added alone to those applied.
pub fn Case.menders(self, applied: [Int]) -> List<Int> {
  @others(applied).filter(other => @can_price(@rows.size, applied + [other]))
}

// Hiding. The model tries the chart without its steps at zero, and looks at whether it still adds
// up.

pub fn without(chart: Waterfall, names: [Text]) -> Waterfall {
  steps = chart.steps.filter(step => not names.has(step.correction))
  Waterfall { ..chart, steps, hidden: names.sorted() }
}

pub fn lines_add_up(chart: Waterfall) -> Bool {
  var levels = chart.lines.map(line => line.original_cents)
  for step in chart.steps {
    for line, share in step.lines { levels[line] += share.cents }
  }

  levels == chart.lines.map(line => line.restated_cents)
}

// A case as the library is given it, by way of JSON

pub fn Case.restatement(self) -> Restatement {
  corrections = List.filled_by(@fixes.size, at => object([
    ("name", "\"{at}\""),
    ("set", numbers(@fixes[at].set)),
    ("add", numbers(@fixes[at].add)),
    ("group", @fixes[at].group.map(name => "\"{name}\"")),
  ]))
  json.decode_strict<Restatement>(object([
    ("formula", array(List.filled_by(@rows.size, at => @rows[at].json(at)))),
    ("inputs", numbers(Map.of_pairs(List.filled_by(roles.size, at => (at, @values[at]))))),
    ("corrections", array(corrections)),
  ]))
}

fn Row.json(self, at: Int) -> Text {
  of = array(@of.map(line => "\"{line}\""))
  tiers = @bands.map(band => object([("up_to", band.up_to?.json()), ("price", band.price.json())]))
  charge = match @kind {
    :flat => @amount.json()
    :per_unit => object([("quantity", @quantity.json()), ("price", @price.json())])
    :graduated | :volume => object([("quantity", @quantity.json()), ("tiers", array(tiers))])
    :percent => object([("of", of), ("rate", @rate.json())])
    :minimum_spend | :spend_cap => object([("of", of), ("amount", @amount.json())])
  }

  object([
    ("name", "\"{at}\""),
    ("charge", object([(@kind.name, charge)])),
    ("minimum", @minimum?.json()),
    ("cap", @cap?.json()),
  ])
}

fn Term.json(self) -> Text {
  match self {
    :fixed(number) => "{number}e-3"
    :input(at) => "\"{at}\""
  }
}

fn numbers(values: Map<Int, Int>) -> Text {
  "\{" + values.map((input, value) => "\"{input}\":{value}e-3").join(",") + "}"
}

fn object(fields: [(Str, Text?)]) -> Text {
  "\{" + fields.filter_map(((key, value)) => "\"{key}\":{try value}").join(",") + "}"
}

fn array(items: [Text]) -> Text { "[" + items.join(",") + "]" }
