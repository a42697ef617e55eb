// A pricing formula, and how it turns inputs into an invoice.

import json { Json }
import ./number { Number }

pub type Inputs = Map<Text, Number>

// A fixed number, or the name of an input. Corrections can only change inputs.
pub type Value = number(Number) | input(Text)

// One line of the invoice. Its amounts are in dollars.
pub data Line { name: Text, charge: Charge, minimum: Value? = none, cap: Value? = none }

pub type Charge =
  | flat(Value)
  | per_unit(PerUnit)
  | graduated(Tiered)     // Each unit has the price of the tier that it falls in.
  | volume(Tiered)        // Every unit has the price of the tier that the whole quantity falls in.
  | percent(Percent)      // This is a tax, or a discount if its rate is negative.
  | minimum_spend(Limit)  // This charges whatever the other lines fall short of the amount.
  | spend_cap(Limit)      // This credits whatever the other lines exceed the amount by.

pub data PerUnit { quantity: Value, price: Value }
pub data Tiered { quantity: Value, tiers: List<Tier> }

// A tier includes its `up_to`. Only the last tier may leave that out.
pub data Tier { up_to: Value? = none, price: Value }

// `of` names lines that are above this one.
pub data Percent { of: Set<Text>, rate: Value }
pub data Limit { of: Set<Text>, amount: Value }

pub Value is Json { tag = :untagged }
pub Line is Json

pub data BadLine { line: Text, problem: Problem }

pub type Problem =
  | repeated_name
  | unknown_input(Text)
  | unknown_line(Text)
  | tiers_out_of_order
  | outside_tiers(Number)
  | minimum_above_cap
  | too_large

Problem is Shown {
  fn text(self) -> Text {
    match self {
      :repeated_name => "an earlier line has the same name"
      :unknown_input(name) => "there's no input named \"{name}\""
      :unknown_line(name) => "no line above it is named \"{name}\""
      :tiers_out_of_order => "its tiers have to rise from 0, and only the last may have no up_to"
      :outside_tiers(quantity) => "no tier covers the quantity {quantity}"
      :minimum_above_cap => "its minimum is above its cap"
      :too_large => "its amount is too large to work out exactly"
    }
  }
}

// The cents of each line that has been priced so far.
type Above = Map<Str, Int>

// Returns what each line charges, in cents.
pub fn price(formula: [Line], inputs: Inputs) -> List<Int> fails BadLine {
  claim if succeeds { result.size == formula.size }

  var invoice = List<Int>(), above = Above()
  for line in formula {
    if above.has(line.name) { fail BadLine { line: line.name, problem: :repeated_name } }
    cents = line.price(inputs, above) catch e {
      problem: Problem = match e {
        Problem(found) => found
        number.Overflow(_) => :too_large
      }

      fail BadLine { line: line.name, problem }
    }

    above[line.name] = cents
    invoice.push(cents)
  }

  invoice
}

fn Line.price(self, inputs: Inputs, above: Above) -> Int {
  minimum = @minimum.map(value => value.get(inputs).cents())
  cap = @cap.map(value => value.get(inputs).cents())
  apply_limits(@charge.price(inputs, above), minimum, cap)
}

fn apply_limits(cents: Int, minimum: Int?, cap: Int?) -> Int {
  claim fails == (minimum is some(least) and cap is some(most) and least > most)
  claim if succeeds { (minimum else result) <= result <= (cap else result) }
  claim if (minimum else cents) <= cents <= (cap else cents) { succeeds and result == cents }

  if minimum is some(least) and cap is some(most) and least > most {
    fail Problem.minimum_above_cap
  }

  raised = max(cents, minimum else cents)
  min(raised, cap else raised)
}

fn Charge.price(self, inputs: Inputs, above: Above) -> Int {
  match self {
    :flat(amount) => amount.get(inputs).cents()
    :per_unit(usage) =>
      number.cost_in_cents([(usage.quantity.get(inputs), usage.price.get(inputs))])
    :graduated(tiered) => number.cost_in_cents(tiered.fill(inputs))
    :volume(tiered) => {
      (_, unit_price) = tiered.fill(inputs).last() else panic("a quantity falls in some tier")
      number.cost_in_cents([(tiered.quantity.get(inputs), unit_price)])
    }
    :percent(percent) => percent.rate.get(inputs).percent_of(subtotal(percent.of, above))
    :minimum_spend(limit) => fit(max(limit.room(inputs, above), 0))
    :spend_cap(limit) => fit(min(limit.room(inputs, above), 0))
  }
}

// Returns the number of units and the price of each tier, up to the one that the quantity falls in.
// The tiers beyond that are checked too, so that a mistake in them doesn't wait for a large bill.
fn Tiered.fill(self, inputs: Inputs) -> List<(Number, Number)> {
  quantity = @quantity.get(inputs)
  if quantity.units < 0 { fail Problem.outside_tiers(quantity) }

  var filled = List<(Number, Number)>(), start: Number? = Number.whole(0), is_covered = false
  for tier in @tiers {
    from = start else fail Problem.tiers_out_of_order
    end = tier.up_to.map(value => value.get(inputs))
    if end is some(up_to) and up_to < from { fail Problem.tiers_out_of_order }
    unit_price = tier.price.get(inputs)
    if not is_covered {
      reached = min(quantity, end else quantity)
      filled.push((reached.minus(from), unit_price))
      is_covered = reached == quantity
    }

    start = end
  }

  if not is_covered { fail Problem.outside_tiers(quantity) }
  filled
}

// How far the lines are below the limit, in cents.
fn Limit.room(self, inputs: Inputs, above: Above) -> i128 {
  i128(@amount.get(inputs).cents()) - subtotal(@of, above)
}

fn subtotal(names: Set<Text>, above: Above) -> Int {
  var sum = i128(0)
  for name in names { sum += above.get(name) else fail Problem.unknown_line(name) }
  fit(sum)
}

fn Value.get(self, inputs: Inputs) -> Number {
  match self {
    :number(fixed) => fixed
    :input(name) => inputs.get(name) else fail Problem.unknown_input(name)
  }
}

fn fit(cents: i128) -> Int { Int.of(cents) else fail Problem.too_large }
