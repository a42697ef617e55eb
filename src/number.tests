fn parse(text: Str) -> Number { Number.read(text) else panic("not a number") }

test "a number is read exactly, however it's written" {
  expect parse("0.000000000001").units == 1
  expect parse("2.3e-11").units == 23
  expect parse("-1.50000000000000000") == parse("-15e-1")
  expect parse("0e999999999999") == Number.whole(0)
  expect "{parse("1200.50")} {parse("100")} {parse("-0")}" == "1200.5 100 0"
}

test "a number that can't be held exactly is refused" {
  expect Number.read(each("", "1,000", "nan", "0.0000000000001", "1e26", "1e99999999999999999999"))
    is none
  expect Number.read("99999999999999999999999999.999999999999") is not none
}

test "half a cent rounds away from zero" {
  expect parse("1.005").cents() == 101
  expect parse("-1.005").cents() == -101
  expect parse("1.004999999999").cents() == 100
  expect parse("8.25").percent_of(200) == 17
  expect parse("-8.25").percent_of(200) == -17
}

test "a cost is rounded once" {
  expect cost_in_cents([(parse("1"), parse("0.004")), (parse("2"), parse("0.002"))]) == 1
  expect cost_in_cents([(parse("5e15"), parse("2.3e-11"))]) == 11_500_000
}

test "a result that's too large is refused" {
  expect cost_in_cents([(parse("1e20"), parse("1e20"))]) fails Overflow {}
  expect cost_in_cents([(parse("1e14"), parse("1")), (parse("1e14"), parse("1"))]) fails Overflow {}
  expect parse("1e20").cents() fails Overflow {}
  expect parse("9e25").plus(parse("9e25")) fails Overflow {}
}
