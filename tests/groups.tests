// Groups, as a caller of the library sees them.

import json
import /bill_change { Correction, Inputs, Line, Number, Restatement, explain }

const seats_line = `{"name":"Seats","charge":{"per_unit":{"quantity":"seats","price":"price"}}}`

fn bill(lines: Str, inputs: Str, take corrections: List<Correction>) -> Restatement {
  Restatement {
    formula: json.decode_strict<List<Line>>("[{lines}]"),
    inputs: json.decode_strict<Inputs>(inputs),
    corrections,
  }
}

fn seat_bill(corrections: [Correction]) -> Restatement {
  bill(seats_line, `{"seats":10,"price":15,"unread":0}`, copy corrections)
}

fn one(input: Str, value: Int) -> Inputs { Map.of_pairs([(copy input, Number.whole(value))]) }

fn adds(name: Str, input: Str, value: Int, group: Text? = none) -> Correction {
  Correction { name, add: one(input, value), group }
}

fn sets(name: Str, input: Str, value: Int, group: Text? = none) -> Correction {
  Correction { name, set: one(input, value), group }
}

// Corrections that each add a seat. The first `grouped` are in the group Joiners.
fn joiners(count: Int, grouped: Int) -> List<Correction> {
  List.filled_by(count, at => {
    adds("seat {at.zero_pad(5)}", "seats", 1, if at < grouped { "Joiners" } else { none })
  })
}

fn steps(restatement: Restatement) -> List<(Text, Int)> {
  explain(restatement).steps.map(step => (step.correction, step.cents))
}

fn taxed_contract(group: Text?) -> Restatement {
  bill(
    seats_line + `,{"name":"Tax","charge":{"percent":{"of":["Seats"],"rate":"rate"}}}`,
    `{"seats":10,"price":15,"rate":0}`,
    [
      adds("Recount", "seats", 2, group),
      sets("Tax due", "rate", 10),
      sets("New price", "price", 12, group),
    ],
  )
}

test "a group is one step, wherever its members are listed" {
  expect steps(taxed_contract("Contract")) == [("Tax due", 1470), ("Contract", -630)]
  expect steps(taxed_contract(none)) == [("Recount", 2830), ("Tax due", 1480), ("New price", -3470)]
}

test "in a group, a member that sets an input goes before one that adds to it" {
  recount = sets("Recount", "seats", 13, "Headcount")
  joiner = adds(each("Joiners", "Starters"), "seats", 2, "Headcount")
  expect steps(seat_bill([recount, joiner])) == [("Headcount", 7500)]
}

test "members that reach one value in different ways reach it once" {
  audit = Correction { ..sets(each("Audit", "Tally"), "seats", 11, "G"), add: one("seats", 2) }
  others = [sets("Recount", "seats", 13, "G"), adds("Joiners", "seats", 2, "G")]
  expect steps(seat_bill([audit] + others)) == [("G", 7500)]
}

test "corrections in different steps clash" {
  recount = sets("Recount", "seats", 13, "Headcount")
  joiner = adds("Joiners", "seats", 2, each(none, "Other"))
  expect explain(seat_bill([recount, joiner])) fails :bad_correction(
    :clash("Joiners", "Recount", "seats")
  )
}

test "a member clashes with another step, even if its group as a whole wouldn't" {
  audit = sets("Tally", "seats", 13)
  joiner = adds("Joiners", "seats", 2, "G")
  partner = each(adds("Leavers", "seats", -2, "G"), sets("Recount", "seats", 13, "G"))
  expect explain(seat_bill([audit, joiner, partner])) fails :bad_correction(
    :clash("Joiners", "Tally", "seats")
  )
}

test "a group doesn't excuse a contradiction, even on an input that no line reads" {
  input = each("seats", "unread")
  pair = [sets("Recount", input, 13, "Headcount"), sets("Joiners", input, 15, "Headcount")]
  expect explain(seat_bill(pair)) fails :bad_correction(:contradiction("Joiners", "Recount", _))
}

test "the limit counts steps" {
  expect explain(seat_bill(joiners(14, 2))) fails :too_many_corrections(13)
  found = steps(seat_bill(joiners(14, 3)))
  expect found.size == 12 and found[0] == ("Joiners", 4500)
}

test "a group's name can't be empty, or be a correction's" {
  expect explain(seat_bill([adds("Recount", "seats", 2, "")])) fails :bad_correction(
    :empty_group_name("Recount")
  )
  expect explain(seat_bill([adds("Recount", "seats", 2, "Recount")])) fails :bad_correction(
    :group_named_like_correction("Recount")
  )
  expect explain(seat_bill([
    adds("A", "seats", 2, "B"),
    adds("B", "seats", 1, each(none, "C")),
  ])) fails :bad_correction(:group_named_like_correction("B"))
}

fn call_bill(corrections: [Correction]) -> Restatement {
  line = `{"name":"Calls","charge":{"graduated":{"quantity":"calls","tiers":[{"price":1}]}}}`
  bill(line, `{"calls":100}`, copy corrections)
}

test "a combination of whole steps that can't be priced is refused, by the steps' names" {
  reversals = [adds("First", "calls", -75, "Reversals"), adds("Second", "calls", -75, "Reversals")]
  expect explain(call_bill(reversals + [adds("Rebill", "calls", 170)])) fails :bad_line(
    :partial(["Reversals"]),
    "Calls",
    :outside_tiers(_),
  )
}

// Members of the group G that each add a huge amount to an input, or take it away.
fn huge_swings(signs: [Str]) -> List<Correction> {
  List.filled_by(signs.size, at => Correction {
    name: "{at}",
    add: json.decode_strict<Inputs>("\{\"unread\":{signs[at]}9e25}"),
    group: "G",
  })
}

test "only what a whole group adds has to fit in a number" {
  expect steps(seat_bill(huge_swings(["", "", "-", "-"]))) == [("G", 0)]
  expect explain(seat_bill(huge_swings(["", ""]))) fails :too_large
}
