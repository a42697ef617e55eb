// Hiding the steps that come to nothing, as a caller of the library sees it.

import json
import /bill_change { Correction, Line, Member, Number, Restatement, Step, Waterfall, explain }
import ./bills { adds, bars, march, seat_bill, sets }

// A second line makes up whatever the seats fall short of 500 by.
fn committed_bill(corrections: [Correction]) -> Restatement {
  var bill = seat_bill(corrections)
  line = `{"name":"Commitment","charge":{"minimum_spend":{"of":["Seats"],"amount":500}}}`
  bill.formula.push(json.decode_strict<Line>(line))
  bill
}

fn with_zero_hidden(restatement: Restatement) -> Waterfall {
  var chart = explain(restatement)
  chart.hide_zero()
  chart
}

test "a step at zero is left out and named, and nothing else changes" {
  restatement = march()
  full = explain(restatement)
  expect full.hidden == [] and full.steps.size == 4
  expect with_zero_hidden(restatement) == Waterfall {
    ..full,
    steps: [full.steps[0], full.steps[2], full.steps[3]],
    hidden: ["Seat recount"],
  }
}

test "steps that cancel each other both stay" {
  bill = seat_bill([adds("Recount", "seats", 5), sets("New price", "price", 10)])
  chart = with_zero_hidden(bill)
  expect (chart.original_cents, chart.restated_cents) == (15_000, 15_000)
  expect bars(chart) == [("Recount", 6250), ("New price", -6250)] and chart.hidden == []
  expect chart == explain(bill)
}

test "every step can be hidden, and they're named in the order of their names" {
  chart = with_zero_hidden(
    seat_bill([adds("Recount", "seats", 2), sets("New price", "price", 12)], `,"minimum":500`)
  )
  expect (chart.original_cents, chart.restated_cents) == (50_000, 50_000)
  expect chart.steps == [] and chart.hidden == ["New price", "Recount"]
}

test "a step of one cent stays, and one that was rounded to zero goes" {
  chart =
    with_zero_hidden(seat_bill([adds("B", "seats", 1), adds("A", "seats", 1)], `,"cap":150.01`))
  expect bars(chart) == [("A", 1)] and chart.hidden == ["B"]
  credit = with_zero_hidden(seat_bill([adds("A", "seats", -1)], `,"minimum":149.99`))
  expect bars(credit) == [("A", -1)] and credit.hidden == []
}

test "a group at zero goes under its own name, whatever its members' shares are" {
  headcount = [adds("Joiners", "seats", 2, "Headcount"), adds("Leavers", "seats", -2, "Headcount")]
  chart = with_zero_hidden(seat_bill(headcount + [sets("New price", "price", 12)]))
  expect bars(chart) == [("New price", -3000)] and chart.hidden == ["Headcount"]
  expect (chart.steps[0].from_cents, chart.steps[0].to_cents) == (15_000, 12_000)
}

test "a group that stays lists every member, even one at zero" {
  headcount = [adds("Joiners", "seats", 2, "Headcount"), adds("Audit", "seats", 0, "Headcount")]
  chart = with_zero_hidden(seat_bill(headcount))
  expect bars(chart) == [("Headcount", 3000)] and chart.hidden == []
  expect chart.steps[0].members
    == [Member { correction: "Joiners", cents: 3000 }, Member { correction: "Audit", cents: 0 }]
}

test "a group that isn't split goes if it's at zero" {
  bill = seat_bill(List.filled_by(15, at => adds("{at}", "seats", at - 7, "Churn")))
  expect explain(bill).steps[0].not_split == :too_many
  chart = with_zero_hidden(bill)
  expect chart.steps == [] and chart.hidden == ["Churn"]
}

test "a hidden step still counts toward the limit of 14" {
  joiners = List.filled_by(14, at => adds("{at}", "seats", 1, "Joiners"))
  chart = with_zero_hidden(seat_bill(joiners + [adds("Audit", "seats", 0)]))
  expect bars(chart) == [("Joiners", 21_000)] and chart.hidden == ["Audit"]
  expect chart.steps[0].not_split == :too_many
}

test "a step at zero that moves money between lines stays, so that those lines add up" {
  chart = with_zero_hidden(committed_bill([adds("Recount", "seats", 2), adds("Audit", "seats", 0)]))
  expect bars(chart) == [("Recount", 0)] and chart.hidden == ["Audit"]
  expect chart.steps[0].lines.map(share => share.cents) == [3000, -3000]
  expect chart.lines.map(line => line.restated_cents - line.original_cents) == [3000, -3000]
}

test "steps at zero whose moves cancel all go, since the lines add up without them" {
  chart =
    with_zero_hidden(committed_bill([adds("Leavers", "seats", -2), adds("Joiners", "seats", 2)]))
  expect chart.steps == [] and chart.hidden == ["Joiners", "Leavers"]
}

test "if only some of the moves cancel, they all stay" {
  moves = [adds("Joiners", "seats", 2), adds("Leavers", "seats", -2), adds("Recount", "seats", 2)]
  expect with_zero_hidden(committed_bill(moves)) == explain(committed_bill(moves))
}

test "hiding again changes nothing" {
  var chart =
    with_zero_hidden(committed_bill([adds("Recount", "seats", 2), adds("Audit", "seats", 0)]))
  once = copy chart
  chart.hide_zero()
  expect chart == once
}

// The waterfall, once a dashboard has dropped the shares of 0.00 as the table does.
fn without_zero_shares(restatement: Restatement) -> Waterfall {
  var chart = explain(restatement)
  for edit step in chart.steps { step.lines.retain(share => share.cents != 0) }
  chart
}

test "a share that's missing counts as zero, and the steps that stay are as they were left" {
  var chart = without_zero_shares(march())
  chart.hide_zero()
  expect chart.hidden == ["Seat recount"]
  expect bars(chart)
    == [("New tax rate", 630), ("Contract price", -2717), ("Duplicate events", -29_857)]
  expect chart.steps.map(step => step.lines.size) == [1, 3, 3]
}

// The commitment covers both the seats and 50 of storage.
fn storage_bill(corrections: [Correction]) -> Restatement {
  var bill = seat_bill(corrections)
  bill.inputs["storage"] = Number.whole(50)
  bill.formula += json.decode_strict<List<Line>>(
    `[{"name":"Storage","charge":{"flat":"storage"}},`
      + `{"name":"Commitment","charge":{"minimum_spend":{"of":["Seats","Storage"],"amount":500}}}]`
  )
  bill
}

fn line_shares(step: Step) -> List<(Text, Int)> {
  step.lines.map(share => (share.line, share.cents))
}

test "a share belongs to the line that it names, wherever it's listed" {
  recount = adds("Recount", "seats", 2)
  var chart = without_zero_shares(storage_bill([recount, adds("Refund", "storage", -30)]))
  chart.hide_zero()
  expect bars(chart) == [("Recount", 0), ("Refund", 0)] and chart.hidden == []
  expect line_shares(chart.steps[0]) == [("Seats", 3000), ("Commitment", -3000)]
  expect line_shares(chart.steps[1]) == [("Storage", -3000), ("Commitment", 3000)]

  chart = without_zero_shares(storage_bill([recount, adds("Refund", "seats", -2)]))
  chart.hide_zero()
  expect chart.steps == [] and chart.hidden == ["Recount", "Refund"]
}

test "shares that name the same line are added up" {
  var chart = explain(committed_bill([adds("Recount", "seats", 2), sets("New price", "price", 12)]))
  chart.steps[1].lines[1].line = "Seats"
  expect line_shares(chart.steps[1]) == [("Seats", 2700), ("Seats", -2700)]
  chart.hide_zero()
  expect bars(chart) == [("New price", 0)] and chart.hidden == ["Recount"]
  expect line_shares(chart.steps[0]) == [("Seats", -3300), ("Commitment", 3300)]
}

test "any waterfall can be hidden, and loses no step" (drawn: Waterfall) {
  var chart = copy drawn
  chart.hide_zero()
  expect chart.steps.size + chart.hidden.size == drawn.steps.size + drawn.hidden.size
  expect chart.steps.all(step => drawn.steps.has(step))
}
