fn values(name: Str, value: Int?) -> Inputs {
  if value is some(whole) { Map.of_pairs([(copy name, Number.whole(whole))]) } else { Map() }
}

fn applied(order: [Correction]) -> Inputs {
  var inputs = values("n", 100)
  for correction in order { apply(correction, edit inputs) }
  inputs
}

test "a correction sets an input before it adds to it" {
  expect applied([Correction { name: "a", set: values("n", 5), add: values("n", -1) }])
    == values("n", 4)
}

test "two corrections are accepted just when their order doesn't matter" {
  a = Correction {
    name: "a",
    set: values("n", each(none, 1, 2)),
    add: values("n", each(none, 0, 1, 10, 20)),
  }

  b = Correction {
    name: "b",
    set: values("n", each(none, 1, 2)),
    add: values("n", each(none, 0, 1, 10, 20)),
  }

  if applied([a, b]) == applied([b, a]) {
    check([a, b], values("n", 100))
  } else if a.set.has("n") and b.set.has("n") {
    expect check([a, b], values("n", 100)) fails :contradiction("a", "b", "n")
  } else {
    expect check([a, b], values("n", 100)) fails :clash("a", "b", "n")
  }
}

test "a contradiction is reported before a clash, since grouping can't mend it" {
  corrections: List<Correction> = [
    Correction { name: "a", add: values("n", 2) },
    Correction { name: "b", set: values("n", 13) },
    Correction { name: "c", set: values("n", 15) },
  ]
  expect check(corrections, values("n", 100)) fails :contradiction("b", "c", "n")
}

test "a repeated name or an unknown input is refused" {
  inputs = values("n", 100)
  expect check(
    [Correction { name: "a" }, Correction { name: "b" }, Correction { name: "a" }],
    inputs,
  ) fails :repeated_name("a")
  expect check([Correction { name: "a", set: values("m", 1) }], inputs) fails :unknown_input(
    "a",
    "m",
  )
  expect check([Correction { name: "a", add: values("m", 1) }], inputs) fails :unknown_input(
    "a",
    "m",
  )
}
