// A pricing formula, and how it turns inputs into an invoice.

part formula_rules, proofs/formula

import json { Json }
import ./number { Number, cost_to_cents, dollars_to_cents, is_modest, magnitude, percent_to_cents }

pub type Inputs = Map<Text, Number>

// A fixed number, or the name of an input. Corrections can only change inputs.
pub type Value = number(Number) | input(Text)

// One line of the invoice. Its amounts are in dollars. `cap` is the highest that it can be, and
// `minimum` the lowest, sign included, so a discount is limited by a negative minimum.
pub data Line { name: Text, charge: Charge, minimum: Value? = none, cap: Value? = none }

pub type Charge =
  | flat(Value)
  | per_unit(PerUnit)
  | graduated(Tiered)     // Each unit has the price of the tier that it falls in.
  | volume(Tiered)        // Every unit has the price of the tier that the whole quantity falls in.
  | percent(Percent)      // This is a tax, or a discount if its rate is negative.
  | minimum_spend(Limit)  // This charges whatever the other lines fall short of the amount.
  | spend_cap(Limit)      // This credits whatever the other lines exceed the amount by.

pub data PerUnit { quantity: Value, price: Value }
pub data Tiered { quantity: Value, tiers: List<Tier> }

// A tier includes its `up_to`. Only the last tier may leave that out.
pub data Tier { up_to: Value? = none, price: Value }

// `of` names lines that are above this one.
pub data Percent { of: Set<Text>, rate: Value }
pub data Limit { of: Set<Text>, amount: Value }

pub Value is Json { tag = :untagged }
pub Line is Json

pub data BadLine { line: Text, problem: Problem }

pub type Problem =
  | empty_name
  | repeated_name
  | unknown_input(Text)
  | unknown_line(Text)
  | tiers_out_of_order
  | outside_tiers(Number)
  | minimum_above_cap
  | too_large

Problem is Shown {
  fn text(self) -> Text {
    match self {
      :empty_name => "a line has an empty name"
      :repeated_name => "an earlier line has the same name"
      :unknown_input(name) => "there's no input named \"{name}\""
      :unknown_line(name) => "no line above it is named \"{name}\""
      :tiers_out_of_order => "its tiers have to rise from 0, and only the last may have no up_to"
      :outside_tiers(quantity) => "no tier covers the quantity {quantity}"
      :minimum_above_cap => "its minimum is above its cap"
      :too_large => "its amount is too large to work out exactly"
    }
  }
}

// Returns just the inputs that some line reads.
pub fn inputs_read(formula: [Line], inputs: Inputs) -> Inputs {
  claim are_those_read(result, inputs, formula)
  claim never panics

  var kept = Inputs()
  for line in formula { line.keep_inputs(inputs, edit kept) }

  kept
}

fn Line.keep_inputs(self, inputs: Inputs, edit kept: Inputs) {
  claim every name: Text {
    kept.get(name)
      == if @reads(name) and inputs.has(name) { inputs.get(name) } else { (old kept).get(name) }
  }

  if @minimum is some(least) { least.keep_input(inputs, edit kept) }
  if @cap is some(most) { most.keep_input(inputs, edit kept) }
  match @charge {
    :flat(amount) => amount.keep_input(inputs, edit kept)
    :per_unit(usage) => {
      usage.quantity.keep_input(inputs, edit kept)
      usage.price.keep_input(inputs, edit kept)
    }
    :graduated(tiered) | :volume(tiered) => tiered.keep_inputs(inputs, edit kept)
    :percent(percent) => percent.rate.keep_input(inputs, edit kept)
    :minimum_spend(limit) | :spend_cap(limit) => limit.amount.keep_input(inputs, edit kept)
  }
}

fn Tiered.keep_inputs(self, inputs: Inputs, edit kept: Inputs) {
  @quantity.keep_input(inputs, edit kept)
  for at, tier in @tiers {
    invariant every name: Text {
      is_named = is_input(@quantity, name) or any earlier in @tiers[..at] {
        is_input(earlier.up_to, name) or is_input(earlier.price, name)
      }

      kept.get(name)
        == if is_named and inputs.has(name) { inputs.get(name) } else { (old kept).get(name) }
    }

    if tier.up_to is some(bound) { bound.keep_input(inputs, edit kept) }
    tier.price.keep_input(inputs, edit kept)
  }
}

// A name that isn't an input's is left for `price` to refuse.
fn Value.keep_input(self, inputs: Inputs, edit kept: Inputs) {
  if self is :input(name) and inputs.get(name) is some(value) { kept[name] = value }
}

// The cents of each line that has been priced so far.
type Above = Map<Str, Int>

// Returns what each line charges, in cents. Each of thousands of combinations has its own copy of
// the inputs, so callers have to leave out those that no line reads.
pub fn price(formula: [Line], inputs: Inputs) -> List<Int> fails BadLine {
  proved require are_all_read(inputs, formula)
  spec values = Values.of(inputs)
  claim if succeeds {
    is_priceable(formula, values) and result == exact_invoice(formula, values)
  }

  claim if is_priceable(formula, values) { succeeds or fails BadLine { problem: :too_large, .. } }
  claim if is_priceable(formula, values) and has_modest_amounts(formula, values) { succeeds }
  claim never panics
  claim terminates

  var invoice = List<Int>(), above = Above()
  for at, line in formula {
    invariant invoice == exact_invoice(formula[..at], values)
    invariant every i in 0..at {
      formula[i].can_follow(formula[..i]) and formula[i].is_priceable(values)
    }

    invariant every name: Text { above.get(name) == cents_of(name, formula[..at], invoice) }

    prove total_of(line.charge.sources(), above) == line.spent(formula[..at], invoice)
    if line.name.is_empty() { fail BadLine { line: line.name, problem: :empty_name } }
    if above.has(line.name) { fail BadLine { line: line.name, problem: :repeated_name } }
    cents = line.price(inputs, above) catch e {
      problem: Problem = match e {
        Problem(found) => found
        number.Overflow(_) => :too_large
      }

      fail BadLine { line: line.name, problem }
    }

    above[line.name] = cents
    invoice.push(cents)
  }

  invoice
}

fn Line.price(self, inputs: Inputs, above: Above) -> Int {
  spec values = Values.of(inputs)
  spec spent = total_of(@charge.sources(), above)
  spec is_sound = @is_priceable(values) and has_all(@charge.sources(), above)
  claim if succeeds { is_sound and result == @exact_cents(values, spent) }
  claim if is_sound {
    succeeds or fails number.Overflow(_) or fails Problem(:too_large)
  }

  claim if is_sound and @has_modest_amounts(values, spent) { succeeds }

  minimum = @minimum.map(value => value.get(inputs).cents())
  cap = @cap.map(value => value.get(inputs).cents())
  apply_limits(@charge.price(inputs, above), minimum, cap)
}

fn apply_limits(cents: Int, minimum: Int?, cap: Int?) -> Int {
  claim fails == (minimum is some(least) and cap is some(most) and least > most)
  claim if succeeds { (minimum else result) <= result <= (cap else result) }
  claim if (minimum else cents) <= cents <= (cap else cents) { succeeds and result == cents }

  if minimum is some(least) and cap is some(most) and least > most {
    fail Problem.minimum_above_cap
  }

  raised = max(cents, minimum else cents)
  min(raised, cap else raised)
}

fn Charge.price(self, inputs: Inputs, above: Above) -> Int {
  spec values = Values.of(inputs)
  spec spent = total_of(@sources(), above)
  spec is_sound = @is_priceable(values) and has_all(@sources(), above)
  claim if succeeds { is_sound and result == @exact_cents(values, spent) }
  claim if is_sound {
    succeeds or fails number.Overflow(_) or fails Problem(:too_large)
  }

  claim if is_sound and @has_modest_amounts(values, spent) { succeeds }

  // A minimum spend never lowers a bill or leaves it short, and a cap never raises it or
  // leaves it over.
  claim if succeeds and self is :minimum_spend(limit) {
    result >= 0 and spent + result >= limit.amount.exact_cents(values)
  }

  claim if succeeds and self is :spend_cap(limit) {
    result <= 0 and spent + result <= limit.amount.exact_cents(values)
  }

  match self {
    :flat(amount) => amount.get(inputs).cents()
    :per_unit(usage) =>
      number.cost_in_cents([(usage.quantity.get(inputs), usage.price.get(inputs))])
    :graduated(tiered) => number.cost_in_cents(tiered.fill(inputs))
    :volume(tiered) => {
      (_, unit_price) = tiered.fill(inputs).last() else panic("a quantity falls in some tier")
      number.cost_in_cents([(tiered.quantity.get(inputs), unit_price)])
    }
    :percent(percent) => percent.rate.get(inputs).percent_of(subtotal(percent.of, above))
    :minimum_spend(limit) => fit(max(limit.room(inputs, above), 0))
    :spend_cap(limit) => fit(min(limit.room(inputs, above), 0))
  }
}

// Returns the number of units and the price of each tier, up to the one that the quantity falls in.
// The tiers beyond that are checked too, so that a mistake in them doesn't wait for a large bill.
fn Tiered.fill(self, inputs: Inputs) -> List<(Number, Number)> {
  spec values = Values.of(inputs)
  claim succeeds == @is_priceable(values)
  claim if succeeds {
    result.size > 0
      and result[result.size - 1].1.units * @quantity.units(values) == @volume_cost(values)
  }

  claim if succeeds {
    number.cost(result) == @indexes().sum(at => @tier_cost(values, at))
  }

  claim if succeeds {
    number.gross_cost(result) == @indexes().sum(at => magnitude(@tier_cost(values, at)))
  }

  // No unit is charged twice, or left out.
  claim if succeeds {
    result.sum(tier => tier.0.units) == @quantity.units(values)
      and result.all(tier => tier.0.units >= 0)
  }

  quantity = @quantity.get(inputs)
  if quantity.units < 0 { fail Problem.outside_tiers(quantity) }

  var filled = List<(Number, Number)>(), start: Number? = Number.whole(0), is_covered = false
  for at, tier in @tiers {
    invariant every i in 0..at { @is_sound_tier(values, i) }
    invariant if start is some(next) {
      next.units == @start(values, at)
        and next.units >= 0
        and (at == 0 or @bound(values, at - 1) is not none)
    } else {
      at > 0 and @bound(values, at - 1) is none
    }

    invariant is_covered == (at > 0 and @covers(values, at - 1))
    invariant if is_covered {
      0 < filled.size <= at
        and @covers(values, filled.size - 1)
        and filled[filled.size - 1].1.units == @unit_price(values, filled.size - 1)
    } else {
      filled.size == at
    }

    invariant every i in 0..filled.size { i == filled.size - 1 or not @covers(values, i) }
    invariant number.cost(filled) == range_list(0, at).sum(i => @tier_cost(values, i))
    invariant number.gross_cost(filled)
      == range_list(0, at).sum(i => magnitude(@tier_cost(values, i)))

    invariant filled.all(tier => tier.0.units >= 0)
    invariant filled.sum(tier => tier.0.units)
      == if is_covered { quantity.units } else { @start(values, at) }

    from = start else fail Problem.tiers_out_of_order
    end = tier.up_to.map(value => value.get(inputs))
    if end is some(up_to) and up_to < from { fail Problem.tiers_out_of_order }
    unit_price = tier.price.get(inputs)
    if not is_covered {
      reached = min(quantity, end else quantity)
      filled.push((reached.minus(from), unit_price))
      is_covered = reached == quantity
    }

    start = end
  }

  if not is_covered { fail Problem.outside_tiers(quantity) }
  prove @indexes().find_where(at => @covers(values, at)) == filled.size - 1
  filled
}

// How far the lines are below the limit, in cents.
fn Limit.room(self, inputs: Inputs, above: Above) -> i128 {
  i128(@amount.get(inputs).cents()) - subtotal(@of, above)
}

fn subtotal(names: Set<Text>, above: Above) -> Int {
  claim if succeeds {
    has_all(names.keys(), above) and result == total_of(names.keys(), above)
  }

  claim if has_all(names.keys(), above) { succeeds or fails Problem(:too_large) }
  claim if has_all(names.keys(), above) and is_modest(total_of(names.keys(), above)) { succeeds }

  var sum = i128(0)
  for name in names { sum += above.get(name) else fail Problem.unknown_line(name) }
  fit(sum)
}

fn Value.get(self, inputs: Inputs) -> Number {
  claim succeeds == is_known(self, Values.of(inputs))
  claim if succeeds { result.units == @units(Values.of(inputs)) }

  match self {
    :number(fixed) => fixed
    :input(name) => inputs.get(name) else fail Problem.unknown_input(name)
  }
}

fn fit(cents: i128) -> Int { Int.of(cents) else fail Problem.too_large }
