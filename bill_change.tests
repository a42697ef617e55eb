import json
import random
import ./tests/bills { adds, bars, march, one, seat_bill, sets }

fn extra_seats(count: Int) -> List<Correction> {
  List.filled_by(count, at => adds("seat {at}", "seats", 1))
}

test "a correction that the minimum hides in every combination gets zero" {
  chart = explain(march())
  expect (chart.original_cents, chart.restated_cents) == (124_488, 92_544)
  step = chart.steps.first_where(step => step.correction == "Seat recount") else panic("no step")
  expect step.cents == 0 and step.lines.all(share => share.cents == 0)
}

test "a correction that gives no input of the formula a new value gets zero, and moves no cent" {
  var restatement = march()
  restatement.inputs["unread"] = Number.whole(1)
  before = explain(restatement)
  restatement.corrections.push(
    each(
      Correction { name: "A" },
      Correction { name: "A", set: one("unread", 2), add: one("unread", 3) },
      adds("A", "calls", 0),
      adds("A", "seats", 0),  // Another correction sets this input.
    )
  )
  steps = explain(restatement).steps
  step = steps.first_where(step => step.correction == "A") else panic("no step")
  expect step.cents == 0 and step.lines.all(share => share.cents == 0)
  expect steps.filter(other => other.correction != "A") == before.steps
}

test "two corrections that reach one value in different ways share its effect" {
  corrections: List<Correction> = [
    sets("audit", "seats", 12),
    Correction { name: "recount", set: one("seats", 11), add: one("seats", 1) },
  ]
  steps = explain(Restatement { ..march(), corrections }).steps
  expect steps.map(step => step.lines[1].cents) == [1500, 1500]
}

test "a correction that's entered under two names is two corrections" {
  twice = [sets("Recount", "seats", 12), sets("Audit", "seats", 12)]
  chart = explain(seat_bill(twice + [sets("New price", "price", 12)]))
  expect bars(chart) == [("Audit", 1400), ("Recount", 1400), ("New price", -3400)]
  expect chart.restated_cents == 14_400
}

test "a charge per unit prices a negative quantity, and steps of one size run by name" {
  chart = explain(seat_bill([adds("Leavers", "seats", -8), adds("Audit", "seats", -8)]))
  expect (chart.original_cents, chart.restated_cents) == (15_000, -9000)
  expect bars(chart) == [("Audit", -12_000), ("Leavers", -12_000)]
  expect chart.steps[0].to_cents == 3000
}

test "a correction that only moves money between lines gets zero, and shows the move" {
  var restatement = march()
  restatement.inputs["calls"] = Number.whole(500_000)
  restatement.corrections = [sets("seats", "seats", 12)]
  [step] = explain(restatement).steps else panic("there's one correction")
  expect step.cents == 0 and step.lines.map(share => share.cents) == [0, 3000, -3000, 0]
}

test "a discount is limited by a negative minimum, and not by a cap" {
  (limit, bills) = each((`"minimum":-20`, (13_000, 16_000)), (`"cap":20`, (7500, 9000)))
  formula = json.decode_strict<List<Line>>(
    `[{"name":"Seats","charge":{"per_unit":{"quantity":"seats","price":15}}},`
      + `{"name":"Discount","charge":{"percent":{"of":["Seats"],"rate":-50}},`
      + limit
      + "}]"
  )
  corrections: List<Correction> = [adds("Recount", "seats", 2)]
  chart = explain(Restatement { formula, inputs: one("seats", 10), corrections })
  expect (chart.original_cents, chart.restated_cents) == bills
}

test "the order of the corrections doesn't even decide a tie" (seed: u64) {
  listed = Restatement { ..march(), corrections: extra_seats(7) }
  var shuffled = copy listed, rng = random.new(seed)
  rng.shuffle(edit shuffled.corrections)
  expect explain(shuffled) == explain(listed)
}

test "a repeated name is refused in either order, whatever else is wrong" {
  plain = Correction { name: "a" }
  misspelled = sets("a", "seets", 9)
  corrections: List<Correction> = each([plain, misspelled], [misspelled, plain])
  expect explain(Restatement { ..march(), corrections }) fails :bad_correction(:repeated_name("a"))
}

test "an empty name is reported after too many steps and a repeated name, and before the rest" {
  unnamed: List<Correction> = [sets("", "seets", 9)]
  crowded = Restatement { ..march(), corrections: unnamed + extra_seats(12) }
  expect explain(crowded) fails :too_many_corrections(13)
  repeated = Restatement { ..march(), corrections: unnamed + extra_seats(1) + extra_seats(1) }
  expect explain(repeated) fails :bad_correction(:repeated_name("seat 0"))
  expect explain(Restatement { ..march(), corrections: unnamed }) fails :bad_correction(:empty_name)
}

test "twelve corrections are explained, and thirteen are refused" {
  expect explain(Restatement { ..march(), corrections: extra_seats(12) }).steps.size == 12
  count = each(13, 64)
  expect explain(Restatement {
    ..march(),
    corrections: extra_seats(count),
  }) fails :too_many_corrections(count)
}

test "twelve corrections that swing a bill by 100 trillion dollars each way are explained" {
  most = 100_000_000_000_000
  formula = json.decode_strict<List<Line>>(`[{"name":"Fee","charge":{"flat":"fee"}}]`)
  corrections = List.filled_by(12, at => sets("{at}", "fee", most))
  chart = explain(Restatement { formula, inputs: one("fee", -most), corrections })
  expect chart.difference_cents == 2 * most * 100
  expect chart.steps.map(step => step.cents)
    == List.filled(8, 1_666_666_666_666_667) + List.filled(4, 1_666_666_666_666_666)
}

test "an input or a total that can't be held is refused" {
  formula = json.decode_strict<List<Line>>(
    `[{"name":"a","charge":{"flat":"fee"}},{"name":"b","charge":{"flat":"fee"}},`
      + `{"name":"c","charge":{"per_unit":{"quantity":"free","price":0}}}]`
  )
  inputs = json.decode_strict<Inputs>(`{"fee":1,"free":9e25}`)
  add = json.decode_strict<Inputs>(each(`{"free":9e25}`, `{"fee":9e16}`))
  corrections: List<Correction> = [Correction { name: "more", add }]
  expect explain(Restatement { formula, inputs, corrections }) fails :too_large
}

test "an input that no line reads may grow to any size" {
  huge = json.decode_strict<Inputs>(`{"unread":9e25}`)
  group: Text? = each(none, "G")
  corrections = ["a", "b"].map(name => Correction { name, add: huge, group })
  chart = explain(Restatement { formula: [], inputs: huge, corrections })
  expect chart.steps.all(step => step.cents == 0 and step.not_split is none)
}

test "a refusal names the bill that can't be priced" {
  fewer = adds("fewer", "calls", -2_000_000)
  more = adds("more", "calls", 2_000_000)
  expect explain(Restatement { ..march(), corrections: [fewer, more] }) fails :bad_line(
    :partial(["fewer"], ["more"]),
    "API calls",
    :outside_tiers(_),
  )
  expect explain(Restatement { ..march(), corrections: [fewer] + extra_seats(1) }) fails :bad_line(
    :restated,
    "API calls",
    :outside_tiers(_),
  )
  expect explain(Restatement { ..march(), inputs: Map(), corrections: [] }) fails :bad_line(
    :original,
    "API calls",
    :unknown_input("calls"),
  )
}

test "a step that leaves the bill too large isn't one to group with" {
  formula = json.decode_strict<List<Line>>(`[{"name":"Fee","charge":{"flat":"fee"}}]`)
  huge = 100_000_000_000_000_000  // In cents, this doesn't fit in 64 bits.
  corrections: List<Correction> = [
    adds("a", "fee", huge),
    adds("b", "fee", 1),
    adds("c", "fee", -huge),
  ]
  expect explain(Restatement { formula, inputs: one("fee", 0), corrections }) fails :bad_line(
    :partial(["a"], ["c"]),
    "Fee",
    :too_large,
  )
}
