// Exact numbers for quantities and rates. A Decimal is too narrow for these, since one formula can
// hold both a count of bytes and a price per byte.

import decimal
import json

const places = 12
const units_per_one: i128 = 1_000_000_000_000

// 100 trillion dollars. Amounts up to this are proved never to be refused as too large.
pub const modest_cents = 10_000_000_000_000_000

// A number with up to 12 decimal places.
pub type Number { pub readonly units: i128 }

pub Number is Ordered

pub Number is Shown {
  fn text(self) -> Text { decimal.text(@units, places).without_trailing_zeros() }
}

// This is read from the digits in the JSON, and never passes through a float.
pub Number is StandIn {
  rejection = "must have at most 26 digits before the point and 12 after it"

  fn stand_in(self) -> json.Number { json.Number.of("{self}") else panic("that's a JSON number") }
  fn from_stand_in(take written: json.Number) -> Number? { Number.read(written.source) }
}

// A number with too many places is refused, since rounding a rate would change the bill.
pub fn Number.read(text: Str) -> Number? {
  written = try decimal.split(text)
  (digits, exponent) = written.significant()
  if digits.is_empty() { return Number.whole(0) }
  zeros = exponent + places
  if zeros < 0 or digits.size + zeros > 38 { return none }
  units = i128.parse(digits + "0".repeat(zeros)) catch _ { panic("38 digits fit in an i128") }
  Number { units: if written.is_negative { -units } else { units } }
}

// A result is too large to hold exactly.
pub data Overflow {}

pub fn Number.whole(value: Int) -> Number { Number { units: units_per_one * value } }

internal fn Number.plus(self, other: Number) -> Number {
  Number { units: @units.checked_add(other.units) else fail Overflow {} }
}

internal fn Number.minus(self, other: Number) -> Number {
  Number { units: @units.checked_sub(other.units) else fail Overflow {} }
}

// Reads this as an amount of dollars, and rounds it to cents.
internal fn Number.cents(self) -> Int { round(@units, units_per_one / 100) }

// Returns this percentage of an amount, rounded to cents.
internal fn Number.percent_of(self, cents: Int) -> Int {
  round(@units.checked_mul(cents) else fail Overflow {}, units_per_one * 100)
}

// Adds up each quantity times its price in dollars, and rounds to cents only at the end.
pub fn cost_in_cents(purchases: [(Number, Number)]) -> Int {
  var sum = i128(0)
  for (quantity, price) in purchases {
    cost = quantity.units.checked_mul(price.units) else fail Overflow {}
    sum = sum.checked_add(cost) else fail Overflow {}
  }

  round(sum, units_per_one * units_per_one / 100)
}

// Half a cent goes away from zero, so that a credit undoes the same charge exactly.
fn round(amount: i128, per_cent: i128) -> Int {
  require per_cent >= 1

  Int.of(amount.div_round(per_cent, :half_up) else never) else fail Overflow {}
}
