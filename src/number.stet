// Exact numbers for quantities and rates. A Decimal is too narrow for these, since one formula can
// hold both a count of bytes and a price per byte.

import decimal
import json

const places = 12
const units_per_one: i128 = 1_000_000_000_000

// 100 trillion dollars. Amounts up to this are proved never to be refused as too large.
pub const modest_cents = 10_000_000_000_000_000

// A number with up to 12 decimal places.
pub type Number { pub readonly units: i128 }

pub Number is Ordered

pub Number is Shown {
  fn text(self) -> Text { decimal.text(@units, places).without_trailing_zeros() }
}

// This is read from the digits in the JSON, and never passes through a float.
pub Number is StandIn {
  rejection = "must have at most 26 digits before the point and 12 after it"

  fn stand_in(self) -> json.Number { json.Number.of("{self}") else panic("that's a JSON number") }
  fn from_stand_in(take written: json.Number) -> Number? { Number.read(written.source) }
}

// A number with too many places is refused, since rounding a rate would change the bill.
pub fn Number.read(text: Str) -> Number? {
  written = try decimal.split(text)
  (digits, exponent) = written.significant()
  if digits.is_empty() { return Number.whole(0) }
  zeros = exponent + places
  if zeros < 0 or digits.size + zeros > 38 { return none }
  units = i128.parse(digits + "0".repeat(zeros)) catch _ { panic("38 digits fit in an i128") }
  Number { units: if written.is_negative { -units } else { units } }
}

// A result is too large to hold exactly.
pub data Overflow {}

pub fn Number.whole(value: Int) -> Number {
  claim result.units == value * 1_000_000_000_000

  Number { units: units_per_one * value }
}

// The amount in whole cents that's nearest, with half a cent going away from zero.
pub spec fn nearest_cent(amount: Int, per_cent: Int) -> Int {
  require per_cent >= 1

  cents = (2 * magnitude(amount) + per_cent) / (2 * per_cent)
  if amount < 0 { -cents } else { cents }
}

pub spec fn magnitude(amount: Int) -> Int { max(amount, -amount) }
pub spec fn is_modest(cents: Int) -> Bool { magnitude(cents) <= modest_cents }

// Claims count every number in units of its twelfth decimal place.
pub spec fn dollars_to_cents(dollars: Int) -> Int { nearest_cent(dollars, 10_000_000_000) }

pub spec fn cost_to_cents(cost: Int) -> Int { nearest_cent(cost, 10_000_000_000_000_000_000_000) }

pub spec fn percent_to_cents(rate: Int, cents: Int) -> Int {
  nearest_cent(rate * cents, 100_000_000_000_000)
}

pub spec fn has_26_digits(units: Int) -> Bool {
  magnitude(units) < 100_000_000_000_000_000_000_000_000_000_000_000_000
}

pub spec fn cost(purchases: [(Number, Number)]) -> Int {
  purchases.sum(((quantity, price)) => quantity.units * price.units)
}

// What the purchases would cost if no credit offset a charge.
pub spec fn gross_cost(purchases: [(Number, Number)]) -> Int {
  purchases.sum(((quantity, price)) => magnitude(quantity.units * price.units))
}

internal fn Number.plus(self, other: Number) -> Number {
  claim if succeeds { result.units == @units + other.units }
  claim if has_26_digits(@units + other.units) { succeeds }

  Number { units: @units.checked_add(other.units) else fail Overflow {} }
}

internal fn Number.minus(self, other: Number) -> Number {
  claim if succeeds { result.units == @units - other.units }
  claim if 0 <= other.units <= @units { succeeds }

  Number { units: @units.checked_sub(other.units) else fail Overflow {} }
}

const half: i128 = 1 << 64

// Adds the high and low halves apart, so that a running total can't overflow if the sum fits.
pub fn sum(terms: [Number]) -> Number {
  claim if succeeds { result.units == terms.sum(term => term.units) }
  claim if has_26_digits(terms.sum(term => term.units)) { succeeds }
  claim never panics

  var high = i128(0), low = i128(0)
  for at, term in terms {
    invariant high * half + low == terms[..at].sum(earlier => earlier.units)
    invariant -at * half <= high <= at * half and 0 <= low <= at * half

    high += term.units.floor_div(half)
    low += term.units.floor_mod(half)
  }

  top = (high + low / half).checked_mul(half) else fail Overflow {}
  Number { units: top + low % half }
}

// True if a + b equals c + d. Where equal sums are too large to hold, the differences aren't.
pub fn have_equal_sums(a: Number, b: Number, c: Number, d: Number) -> Bool {
  claim result == (a.units + b.units == c.units + d.units)

  if a.units.checked_add(b.units) is some(sum) { return c.units.checked_add(d.units) == sum }
  a.units.checked_sub(c.units) is some(gap) and d.units.checked_sub(b.units) == gap
}

// Reads this as an amount of dollars, and rounds it to cents.
internal fn Number.cents(self) -> Int {
  claim if succeeds { result == dollars_to_cents(@units) }
  claim if is_modest(dollars_to_cents(@units)) { succeeds }

  round(@units, units_per_one / 100)
}

// Returns this percentage of an amount, rounded to cents.
internal fn Number.percent_of(self, cents: Int) -> Int {
  claim if succeeds { result == percent_to_cents(@units, cents) }
  claim if is_modest(percent_to_cents(@units, cents)) { succeeds }

  round(@units.checked_mul(cents) else fail Overflow {}, units_per_one * 100)
}

// Adds up each quantity times its price in dollars, and rounds to cents only at the end.
pub fn cost_in_cents(purchases: [(Number, Number)]) -> Int {
  claim if succeeds { result == cost_to_cents(cost(purchases)) }
  claim if is_modest(cost_to_cents(gross_cost(purchases))) { succeeds }

  var sum = i128(0)
  for at, (quantity, price) in purchases {
    invariant sum == cost(purchases[..at]) and magnitude(sum) <= gross_cost(purchases[..at])

    product = quantity.units.checked_mul(price.units) else fail Overflow {}
    sum = sum.checked_add(product) else fail Overflow {}
  }

  round(sum, units_per_one * units_per_one / 100)
}

// Half a cent goes away from zero, so that a credit undoes the same charge exactly.
fn round(amount: i128, per_cent: i128) -> Int {
  require per_cent >= 1
  claim if succeeds { result == nearest_cent(amount, per_cent) }
  claim succeeds == (Int.min_value() <= nearest_cent(amount, per_cent) <= Int.max_value())

  Int.of(amount.div_round(per_cent, :half_up) else never) else fail Overflow {}
}

// Rounding moves an amount by half a cent at most, and treats a credit as it does a charge.
pub proof fn rounding_is_even_handed(amount: Int, per_cent: Int) {
  require per_cent >= 1
  claim 2 * magnitude(nearest_cent(amount, per_cent) * per_cent - amount) <= per_cent
  claim nearest_cent(-amount, per_cent) == -nearest_cent(amount, per_cent)
}
