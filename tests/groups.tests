// Groups, as a caller of the library sees them.

import json
import /bill_change { Correction, Inputs, Line, Member, Number, Restatement, Step, explain }
import ./bills { adds, bars, bill_of, call_bill, one, replay_group, seat_bill, sets }

// Corrections that each add a seat. The first `grouped` are in the group Joiners.
fn joiners(count: Int, grouped: Int) -> List<Correction> {
  List.filled_by(count, at => {
    adds("seat {at.zero_pad(5)}", "seats", 1, if at < grouped { "Joiners" } else { none })
  })
}

fn steps(restatement: Restatement) -> List<(Text, Int)> { bars(explain(restatement)) }

fn taxed_contract(group: Text?) -> Restatement {
  var bill = seat_bill([
    adds("Recount", "seats", 2, group),
    sets("Tax due", "rate", 10),
    sets("New price", "price", 12, group),
  ])
  line = `{"name":"Tax","charge":{"percent":{"of":["Seats"],"rate":"rate"}}}`
  bill.formula.push(json.decode_strict<Line>(line))
  bill.inputs["rate"] = Number.whole(0)
  bill
}

test "a group is one step, wherever its members are listed" {
  expect steps(taxed_contract("Contract")) == [("Tax due", 1470), ("Contract", -630)]
  expect steps(taxed_contract(none)) == [("Recount", 2830), ("Tax due", 1480), ("New price", -3470)]
}

test "in a group, a member that sets an input goes before one that adds to it" {
  recount = sets("Recount", "seats", 13, "Headcount")
  joiner = adds(each("Joiners", "Starters"), "seats", 2, "Headcount")
  expect steps(seat_bill([recount, joiner])) == [("Headcount", 7500)]
}

test "members that reach one value in different ways reach it once" {
  audit = Correction { ..sets(each("Audit", "Tally"), "seats", 11, "G"), add: one("seats", 2) }
  others = [sets("Recount", "seats", 13, "G"), adds("Joiners", "seats", 2, "G")]
  expect steps(seat_bill([audit] + others)) == [("G", 7500)]
}

test "corrections in different steps clash" {
  recount = sets("Recount", "seats", 13, "Headcount")
  joiner = adds("Joiners", "seats", 2, each(none, "Other"))
  expect explain(seat_bill([recount, joiner])) fails :bad_correction(
    :clash("Joiners", "Recount", "seats")
  )
}

test "a member clashes with another step, even if its group as a whole wouldn't" {
  audit = sets("Tally", "seats", 13)
  joiner = adds("Joiners", "seats", 2, "G")
  partner = each(adds("Leavers", "seats", -2, "G"), sets("Recount", "seats", 13, "G"))
  expect explain(seat_bill([audit, joiner, partner])) fails :bad_correction(
    :clash("Joiners", "Tally", "seats")
  )
}

test "a group doesn't excuse a contradiction, even on an input that no line reads" {
  input = each("seats", "unread")
  pair = [sets("Recount", input, 13, "Headcount"), sets("Joiners", input, 15, "Headcount")]
  var bill = seat_bill(pair)
  bill.inputs["unread"] = Number.whole(0)
  expect explain(bill) fails :bad_correction(:contradiction("Joiners", "Recount", _))
}

test "the limit counts steps" {
  expect explain(seat_bill(joiners(14, 2))) fails :too_many_corrections(13)
  found = steps(seat_bill(joiners(14, 3)))
  expect found.size == 12 and found[0] == ("Joiners", 4500)
}

test "a group's name can't be empty, or be a correction's" {
  expect explain(seat_bill([adds("Recount", "seats", 2, "")])) fails :bad_correction(
    :empty_group_name("Recount")
  )
  expect explain(seat_bill([adds("Recount", "seats", 2, "Recount")])) fails :bad_correction(
    :group_named_like_correction("Recount")
  )
  expect explain(seat_bill([
    adds("A", "seats", 2, "B"),
    adds("B", "seats", 1, each(none, "C")),
  ])) fails :bad_correction(:group_named_like_correction("B"))
}

test "a combination of whole steps that can't be priced is refused, by the steps' names" {
  reversals = [adds("First", "calls", -75, "Reversals"), adds("Second", "calls", -75, "Reversals")]
  group: Text? = each(none, "Replay")
  rebill = group else "Rebill"
  expect explain(call_bill(reversals + [adds("Rebill", "calls", 170, group)])) fails :bad_line(
    :partial(["Reversals"], [rebill]),
    "Calls",
    :outside_tiers(_),
  )
}

fn purges(first: Text?, second: Text?) -> Restatement {
  call_bill([
    adds("Purge A", "calls", -150, first),
    adds("Purge B", "calls", -150, second),
    adds("Refill A", "calls", 160, first),
    adds("Refill B", "calls", 160, second),
  ])
}

test "a bill is explained once each refusal's advice has been followed" {
  expect explain(purges(none, none)) fails :bad_line(
    :partial(["Purge A"], ["Refill A", "Refill B"]),
    "Calls",
    :outside_tiers(_),
  )
  expect explain(purges("Replay A", none)) fails :bad_line(
    :partial(["Purge B"], ["Refill B"]),
    "Calls",
    :outside_tiers(_),
  )

  chart = explain(purges("Replay A", "Replay B"))
  expect (chart.original_cents, chart.restated_cents) == (10_000, 12_000)
  expect bars(chart) == [("Replay A", 1000), ("Replay B", 1000)]
  expect chart.steps.all(step => step.not_split == :unpriceable)
}

// Members of the group G each add a huge number of free units, or take it away.
fn huge_swings(signs: [Str]) -> Restatement {
  bill_of(
    `{"name":"Free","charge":{"per_unit":{"quantity":"units","price":0}}}`,
    `{"units":0}`,
    List.filled_by(signs.size, at => Correction {
      name: "{at}",
      add: json.decode_strict<Inputs>("\{\"units\":{signs[at]}9e25}"),
      group: "G",
    }),
  )
}

test "only what a whole group adds has to fit in a number" {
  expect steps(huge_swings(["", "", "-", "-"])) == [("G", 0)]
  expect explain(huge_swings(["", ""])) fails :too_large
}

// Members

fn step_named(name: Str, restatement: Restatement) -> Step {
  explain(restatement).steps.first_where(step => step.correction == name) else panic("no step")
}

fn shares(step: Step) -> List<(Text, Int?)> {
  step.members.map(member => (member.correction, member.cents))
}

test "members share their step over the orders that keep them together" {
  contract = step_named("Contract", taxed_contract("Contract"))
  expect shares(contract) == [("Recount", 2835), ("New price", -3465)]
  expect contract.not_split is none

  tax = step_named("Tax due", taxed_contract("Contract"))
  expect tax.members == [] and tax.not_split is none
}

test "a member that adds to an input keeps its effect, whenever another sets that input" {
  pair = [sets("Recount", "seats", 13, "Headcount"), adds("Joiners", "seats", 2, "Headcount")]
  expect shares(step_named("Headcount", seat_bill(pair))) == [("Recount", 4500), ("Joiners", 3000)]
}

test "a group of one gives its member the whole step" {
  step = step_named("Headcount", seat_bill([adds("Recount", "seats", 2, "Headcount")]))
  expect step.cents == 3000 and shares(step) == [("Recount", 3000)]
}

test "the first name gets an odd cent, unless it changes nothing" {
  members = ["D", "C", "B"].map(name => adds(name, "seats", 1, "G")) + [adds("A", "seats", 0, "G")]
  step = step_named("G", seat_bill(members, `,"cap":151`))
  expect step.cents == 100 and shares(step) == [("B", 34), ("C", 33), ("D", 33), ("A", 0)]
}

test "a group is split if its members and the other steps number 14" {
  grouped = each(3, 13, 14)
  step = step_named("Joiners", seat_bill(joiners(14, grouped)))
  expect step.cents == grouped * 1500
  expect step.members.map(member => member.cents) == List.filled(grouped, 1500)
}

test "a group with one more than that still has its step, and other groups are still split" {
  restatement = seat_bill(joiners(14, 14) + [sets("New price", "price", 12, each(none, "Rates"))])
  [large, small] = explain(restatement).steps else panic("there are two steps")
  expect (large.cents, small.cents) == (18_900, -5100) and large.not_split == :too_many
  expect large.members == joiners(14, 14).map(member => Member { correction: member.name })
  expect small.not_split is none and small.members.all(member => member.cents == -5100)
}

test "a group can have 10,000 members" {
  step = step_named("Joiners", seat_bill(joiners(10_000, 10_000)))
  expect step.cents == 15_000_000 and step.not_split == :too_many and step.members.size == 10_000
}

test "a group isn't split if some of its members can't be priced" {
  step = step_named("Replay", call_bill(replay_group()))
  expect step.cents == 2000 and step.not_split == :unpriceable
  expect shares(step) == [("Rebill", none), ("Reversal", none)]

  // Having too many members is the first reason.
  idle = List.filled_by(13, at => adds("{at}", "calls", 0, "Replay"))
  expect step_named("Replay", call_bill(replay_group() + idle)).not_split == :too_many
}

test "nor is it if they only can't be priced beside another step, which is still split" {
  restatement = call_bill([
    adds("Reversal", "calls", -60, "Replay"),
    adds("Rebill", "calls", 70, "Replay"),
    adds("Tests", "calls", -30, "Free"),
    adds("Retries", "calls", -20, "Free"),
  ])
  expect step_named("Replay", restatement).not_split == :unpriceable
  expect shares(step_named("Free", restatement)) == [("Retries", -2000), ("Tests", -3000)]
}

fn fee_bill(lines: [Str], fee: Int, changes: [Int]) -> Restatement {
  bill_of(
    lines.map(name => "\{\"name\":\"{name}\",\"charge\":\{\"flat\":\"fee\"}}").join(","),
    "\{\"fee\":{fee}}",
    List.filled_by(changes.size, at => adds("{at}", "fee", changes[at], "G")),
  )
}

test "nor is it if they make an input, a line or the total too large" {
  huge = 60_000_000_000_000_000  // In cents, this fits in 64 bits, and twice this doesn't.
  restatement = each(
    huge_swings(["", "", "-", "-"]),
    fee_bill(["a"], 0, [2 * huge, -2 * huge]),
    fee_bill(["a", "b"], 0, [huge, -huge]),
  )
  step = step_named("G", restatement)
  expect step.cents == 0 and step.not_split == :unpriceable
}

test "nor is it if every bill fits in 64 bits, but a share doesn't" {
  // Each part of the group takes the bill to its cap or its minimum, so Up's share is 4/3 of that.
  swing = `{"name":"a","minimum":-1,"cap":1,"charge":{"flat":"x"}}`
  members = [adds("Up", "x", 2, "G"), adds("Down", "x", -1, "G"), adds("Back", "x", -1, "G")]
  rate = each("6e18", "9e18")
  scaled = `,{"name":"b","charge":{"percent":{"of":["a"],"rate":"rate"}}}`
  restatement = bill_of(swing + scaled, "\{\"x\":0,\"rate\":{rate}}", members)
  expect step_named("G", restatement).not_split == if rate == "6e18" { none } else { :unpriceable }
}
