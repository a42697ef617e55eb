fn parse(text: Str) -> Number { Number.read(text) else panic("not a number") }

test "a number is read exactly, however it's written" {
  expect parse("0.000000000001").units == 1
  expect parse("2.3e-11").units == 23
  expect parse("-1.50000000000000000") == parse("-15e-1")
  expect parse("0e999999999999") == Number.whole(0)
  expect "{parse("1200.50")} {parse("100")} {parse("-0")}" == "1200.5 100 0"
}

type Fraction = Int where 0 <= it < 1_000_000_000_000

test "any digits are read exactly, wherever the point is put" (whole: u64, fraction: Fraction) {
  (sign, factor) = each(("", 1), ("-", -1))
  units = (i128(whole) * 1_000_000_000_000 + fraction) * factor
  digits = fraction.zero_pad(12)
  for text in [
    "{sign}{whole}.{digits}",
    "{sign}{whole}.{digits}000",
    "{units}e-12",
    "{sign}0.{whole}{digits}E+{"{whole}".size}",
  ] {
    expect json.decode<Number>(text).units == units
  }

  expect Number.read("{sign}{whole}.{digits}1") is none
}

type Units = i128 where -units_limit < it < units_limit
const units_limit: i128 = 100_000_000_000_000_000_000_000_000_000_000_000_000

test "a number that's written as JSON reads back the same" (units: Units) {
  expect json.decode<Number>(json.encode(Number { units })).units == units
}

test "an exponent at the edge of 64 bits is refused" {
  expect Number.read("1e{each(Int.max_value(), Int.min_value())}") is none
}

test "a number that can't be held exactly is refused" {
  expect Number.read(each("", "1,000", "nan", "0.0000000000001", "1e26", "1e99999999999999999999"))
    is none
  expect Number.read("99999999999999999999999999.999999999999") is not none
}

test "half a cent rounds away from zero" {
  expect parse("1.005").cents() == 101
  expect parse("-1.005").cents() == -101
  expect parse("1.004999999999").cents() == 100
  expect parse("8.25").percent_of(200) == 17
  expect parse("-8.25").percent_of(200) == -17
}

test "a cost is rounded once" {
  expect cost_in_cents([(parse("1"), parse("0.004")), (parse("2"), parse("0.002"))]) == 1
  expect cost_in_cents([(parse("5e15"), parse("2.3e-11"))]) == 11_500_000
}

test "a result that's too large is refused" {
  expect cost_in_cents([(parse("1e20"), parse("1e20"))]) fails Overflow {}
  expect cost_in_cents([(parse("1e14"), parse("1")), (parse("1e14"), parse("1"))]) fails Overflow {}
  expect parse("1e20").cents() fails Overflow {}
  expect parse("9e25").plus(parse("9e25")) fails Overflow {}
}
