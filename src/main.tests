// These tests run the real main on a simulated machine.
import tasks
import server/scenarios { CommandResult, run_command }
import /bill_change { Correction, LineChange, Waterfall }
import /tests/bills { adds, bars, call_bill, march, march_json, replay_group, seat_bill, sets }

const grouped_json: [u8] = embed "../examples/march_grouped.json"

fn with_tool(scene: fn()) {
  scenarios.run(main, autostart: false, files: [("march.json", march_text())], scene)
}

fn march_text() -> Str { march_json.utf8() else panic("the example is UTF-8") }

fn run_edited(from: Str, to: Str) -> CommandResult {
  run_command("", input: march_text().replace(from, to))
}

fn run_on(bill: Restatement, options: Str = "") -> CommandResult {
  run_command(options, input: json.encode(bill))
}

fn refused(exit_code: u8, message: Str) -> CommandResult {
  CommandResult { exit_code, stderr: "why-bill: {message}\n" }
}

const seats_table = """
                  Change   Total
  Original bill           150.00
  Recount         +27.00  177.00
    Seats         +27.00
  Contract price  -33.00  144.00
    Seats         -33.00
  Restated bill    -6.00  144.00
  """

test "README.md's first example is printed as it's shown" with scenarios {
  with_tool(() => {
    bill = seat_bill([adds("Recount", "seats", 2), sets("Contract price", "price", 12)])
    expect run_on(bill) == CommandResult { stdout: "{seats_table}\n" }
  })
}

const march_table = """
                     Change     Total
  Original bill              1,244.88
  New tax rate        +6.30  1,251.18
    Tax               +6.30
  Seat recount         0.00  1,251.18
  Contract price     -27.17  1,224.01
    API calls        -37.50
    Commitment       +12.50
    Tax               -2.17
  Duplicate events  -298.57    925.44
    API calls       -287.50
    Commitment       +12.50
    Tax              -23.57
  Restated bill     -319.44    925.44
  """

test "the example is printed as a table" with scenarios {
  with_tool(() => {
    expect run_command("march.json") == CommandResult { stdout: "{march_table}\n" }
    expect run_command(each("", "-"), input: march_text())
      == CommandResult { stdout: "{march_table}\n" }
  })
}

test "--json prints what the library returns" with scenarios {
  with_tool(() => {
    printed = json.decode_strict<Waterfall>(run_command("--json march.json").stdout)
    expect printed == bill_change.explain(march())
  })
}

fn grouped_text() -> Str { grouped_json.utf8() else panic("the example is UTF-8") }

const grouped_table = """
                                Change     Total
  Original bill                         1,244.88
  New tax rate                   +6.25  1,251.13
    Tax                          +6.25
  Seat recount                    0.00  1,251.13
  Usage                        -325.69    925.44
    of which Contract price     -27.14
    of which Duplicate events  -298.55
    API calls                  -325.00
    Commitment                  +25.00
    Tax                         -25.69
  Restated bill                -319.44    925.44
  """

test "a group's members are printed under its step, even one that gets zero" with scenarios {
  with_tool(() => {
    expect run_command("", input: grouped_text()) == CommandResult { stdout: "{grouped_table}\n" }
    table_text = run_edited(`"Seat recount",`, `"Seat recount", "group": "Staff",`).stdout
    expect table_text.contains("\n  of which Seat recount     0.00\n")
  })
}

test "a group of null is no group" with scenarios {
  with_tool(() => {
    expect run_edited(`"set":`, `"group": null, "set":`)
      == CommandResult { stdout: "{march_table}\n" }
  })
}

const replay_table = """
                                                        Change   Total
  Original bill                                                 100.00
  Replay                                                +20.00  120.00
    of which Rebill
    of which Reversal
    (not split: some can't be priced without the rest)
    Calls                                               +20.00
  Restated bill                                         +20.00  120.00
  """

test "a group that isn't split has no amounts for its members, and says why" with scenarios {
  with_tool(() => {
    expect run_on(call_bill(replay_group())) == CommandResult { stdout: "{replay_table}\n" }
    idle = List.filled_by(13, at => Correction { name: "{at}", group: "Replay" })
    crowded = run_on(call_bill(idle + replay_group()))
    expect crowded.stdout.contains("Reversal\n  (not split: too many to share out exactly)\n")
  })
}

// Each step of the JSON that's printed, from its members on, with no spaces.
fn printed_members(input: Str) -> List<Text> {
  printed = run_command("--json", input).stdout.replace(" ", "").replace("\n", "")
  printed.split_text(`"members":`).list()[1..].map(rest => copy rest)
}

test "--json gives each step its members, and leaves out what doesn't apply" with scenarios {
  with_tool(() => {
    [tax, seats, usage] = printed_members(grouped_text()) else panic("there are three steps")
    expect tax.starts_with("[]}") and seats.starts_with("[]}")
    expect usage.starts_with(
      `[{"correction":"Contractprice","cents":-2714},{"correction":"Duplicateevents","cents":-29855}]}`
    )
    expect printed_members(json.encode(call_bill(replay_group())))[0]
      .starts_with(`[{"correction":"Rebill"},{"correction":"Reversal"}],"not_split":"unpriceable"}`)
  })
}

test "a waterfall that was written before there were groups can still be read" {
  chart = json.decode_strict<Waterfall>(
    `{"original_cents":0,"restated_cents":0,"difference_cents":0,"lines":[],"steps":[{"correction":"a","cents":0,"from_cents":0,"to_cents":0,"lines":[]}]}`
  )
  step = chart.steps[0]
  expect step.members == [] and step.not_split is none and chart.hidden == []
}

const hidden_table = """
                            Change     Total
  Original bill                     1,244.88
  New tax rate               +6.30  1,251.18
    Tax                      +6.30
  Contract price            -27.17  1,224.01
    API calls               -37.50
    Commitment              +12.50
    Tax                      -2.17
  Duplicate events         -298.57    925.44
    API calls              -287.50
    Commitment              +12.50
    Tax                     -23.57
  Restated bill            -319.44    925.44
  No change: Seat recount
  """

test "--hide-zero names a step at zero under the table, or in the JSON" with scenarios {
  with_tool(() => {
    expect run_command("--hide-zero march.json") == CommandResult { stdout: "{hidden_table}\n" }
    chart = json.decode_strict<Waterfall>(run_command("--json --hide-zero march.json").stdout)
    expect chart.steps.map(step => step.correction)
      == ["New tax rate", "Contract price", "Duplicate events"]
    expect chart.hidden == ["Seat recount"]
  })
}

test "with nothing to hide, the table is the same and the JSON has an empty list" with scenarios {
  with_tool(() => {
    bill = seat_bill([adds("Recount", "seats", 5), sets("New price", "price", 10)])
    plain = run_on(bill)
    expect plain.exit_code == 0 and run_on(bill, "--hide-zero") == plain
    expect run_on(bill, "--hide-zero --json").stdout.contains(`"hidden": []`)
  })
}

const all_hidden_table = """
                        Change   Total
  Original bill                 500.00
  Restated bill           0.00  500.00
  No change: New price
  No change: Recount
  """

test "a bill whose steps are all hidden is still printed" with scenarios {
  with_tool(() => {
    bill =
      seat_bill([adds("Recount", "seats", 2), sets("New price", "price", 12)], `,"minimum":500`)
    expect run_on(bill, "--hide-zero") == CommandResult { stdout: "{all_hidden_table}\n" }
    printed = run_on(bill, "--hide-zero --json")
    expect printed.exit_code == 0 and printed.stdout.contains(`"steps": []`)
    expect json.decode_strict<Waterfall>(printed.stdout).hidden == ["New price", "Recount"]
  })
}

const uncorrected_table = """
                 Change   Total
  Original bill          150.00
  Restated bill    0.00  150.00
  """

test "a bill with no corrections has no steps to show or hide" with scenarios {
  with_tool(() => {
    expect run_on(seat_bill([]), "--hide-zero") == CommandResult { stdout: "{uncorrected_table}\n" }
    chart = json.decode_strict<Waterfall>(run_on(seat_bill([]), "--hide-zero --json").stdout)
    expect chart.steps == [] and chart.hidden == []
    expect chart.lines
      == [LineChange { line: "Seats", original_cents: 15_000, restated_cents: 15_000 }]
  })
}

test "hidden steps are sorted byte by byte" with scenarios {
  with_tool(() => {
    idle = ["apple", "Zebra", "Fix 2", "Fix 10"].map(name => adds(name, "seats", 0))
    rows = "No change: Fix 10\nNo change: Fix 2\nNo change: Zebra\nNo change: apple\n"
    expect run_on(seat_bill(idle), "--hide-zero").stdout.ends_with(rows)
  })
}

test "steps that would be hidden still count toward the limit of 12" with scenarios {
  with_tool(() => {
    idle = List.filled_by(12, at => adds("{at}", "seats", 0))
    bill = seat_bill([adds("Joiner", "seats", 1)] + idle)
    expect run_on(bill, each("--hide-zero", "--hide-zero --json")) == refused(
      1,
      `13 steps are too many to share out exactly; group related ones, by giving their corrections the same "group", so that there are at most 12`,
    )
  })
}

test "a refusal exits with 1, and says what to do" with scenarios {
  with_tool(() => {
    nine_more = List.filled_by(9, at => "\{\"name\":\"{at}\"},").join("")
    expect run_edited(`"corrections": [`, `"corrections": [` + nine_more) == refused(
      1,
      `13 steps are too many to share out exactly; group related ones, by giving their corrections the same "group", so that there are at most 12`,
    )
    expect run_edited(`"set": { "seats"`, `"set": { "calls"`) == refused(
      1,
      `"Duplicate events" and "Seat recount" both change "calls", and the result would depend on which came first; group them, by giving both the same "group"`,
    )
    expect run_edited(`"set": { "seats"`, `"set": { "tax_rate"`) == refused(
      1,
      `"New tax rate" and "Seat recount" both set "tax_rate", and end at different values; remove one of them`,
    )
    expect run_edited(
      `"corrections": [`,
      `"corrections": [{"name":"a","add":{"calls":-1e6}},{"name":"b","add":{"calls":1e6}},`,
    )
      == refused(
        1,
        `line "API calls", with only "Duplicate events" and "a" applied: no tier covers the quantity -150000; group one of the applied steps with "b"`,
      )
    expect run_edited(`"Seat recount",`, `"Seat recount", "group": "",`)
      == refused(1, `the group of "Seat recount" has an empty name`)
    expect run_edited(`"Seat recount",`, `"Seat recount", "group": "New tax rate",`)
      == refused(1, `a group and a correction are both named "New tax rate"`)
    expect run_edited(`"price": 15`, `"price": "typo"`)
      == refused(1, `line "Seats" of the original bill: there's no input named "typo"`)
  })
}

test "a correction or a line with an empty name is refused" with scenarios {
  with_tool(() => {
    unnamed = adds("", "seats", 2, each(none, "Headcount"))
    expect run_on(seat_bill([unnamed])) == refused(1, "a correction has an empty name")
    expect run_on(seat_bill([unnamed, unnamed])) == refused(1, `two corrections are named ""`)

    var bill = seat_bill([adds("Recount", "seats", 2)])
    bill.formula[0].name = ""
    expect run_on(bill) == refused(1, "a line has an empty name")
    bill.formula[0].name = " "
    bill.corrections[0].name = " "
    expect run_on(bill).exit_code == 0
  })
}

test "a mistake in a correction is reported before a line's empty name" with scenarios {
  with_tool(() => {
    var bill = seat_bill([adds("Recount", "seets", 2)])
    bill.formula[0].name = ""
    expect run_on(bill) == refused(1, `"Recount" changes "seets", which isn't one of the inputs`)
  })
}

test "a minimum and a cap are compared once they're rounded" with scenarios {
  with_tool(() => {
    recount = [adds("Recount", "seats", 2)]
    printed = run_on(seat_bill(recount, `,"minimum":160.004,"cap":160.001`), "--json")
    chart = json.decode_strict<Waterfall>(printed.stdout)
    expect (chart.original_cents, chart.restated_cents) == (16_000, 16_000)
    expect bars(chart) == [("Recount", 0)]
    expect run_on(seat_bill(recount, `,"minimum":160.005,"cap":160.004`))
      == refused(1, `line "Seats" of the original bill: its minimum is above its cap`)
  })
}

// Dup B and Late events are in the group.
fn duplicates(group: Text?) -> Restatement {
  call_bill([
    adds("Dup A", "calls", -60),
    adds("Dup B", "calls", -60, group),
    adds("Late events", "calls", 50, group),
    sets("New price", "price", 2),
  ])
}

test "a bill with only some of the steps asks for a group with the one that mends it"
    with scenarios {
  with_tool(() => {
    expect run_on(duplicates(none)) == refused(
      1,
      `line "Calls", with only "Dup A" and "Dup B" applied: no tier covers the quantity -20; group one of the applied steps with "Late events"`,
    )
    chart = json.decode_strict<Waterfall>(run_on(duplicates("Events"), "--json").stdout)
    expect (chart.original_cents, chart.restated_cents) == (10_000, 6000)
  })
}

test "if no step mends it alone, all the others are named" with scenarios {
  with_tool(() => {
    bill = call_bill([
      adds("Purge", "calls", -150),
      adds("Late B", "calls", 30),
      adds("Late A", "calls", 30),
    ])
    expect run_on(bill) == refused(
      1,
      `line "Calls", with only "Purge" applied: no tier covers the quantity -50; group one of the applied steps with "Late A" or "Late B"`,
    )
  })
}

test "input that can't be read exits with 2" with scenarios {
  with_tool(() => {
    expect run_command("x") == refused(2, `"x": no such file or folder`)
    expect run_edited(`"cap"`, `"kap"`)
      == refused(2, `"formula[0].kap": line 9: the name at column 7 isn't allowed here`)
    expect run_edited("0.0005", "5e-13") == refused(
      2,
      `"formula[0].charge.graduated.tiers[2].price": must have at most 26 digits before the point and 12 after it`,
    )
  })
}

test "a number that can't be read is reported with its input's name" with scenarios {
  with_tool(() => {
    rule = "must have at most 26 digits before the point and 12 after it"
    expect run_edited("8.25", "8.2500000000001") == refused(2, `"inputs.tax_rate": ` + rule)
    expect run_edited("0.0009", "9e-13") == refused(2, `"corrections[1].set.call_price": ` + rule)
  })
}

test "damaged input is explained or refused, and never panics or hangs" (
  position: u16,
  new_byte: u8?,
) {
  var input = copy each(march_json, grouped_json)
  index = Int(position) % input.size
  if new_byte is some(byte) { input[index] = byte } else { input.truncate(index) }
  tasks.isolated(limits: tasks.Limits { cpu: :total(5s), memory: 1 << 28 }, () => {
    restatement = json.decode_strict<Restatement>(input) catch _ { return }
    chart = bill_change.explain(restatement) catch _ { return }
    expect chart.steps.sum(step => step.cents) == chart.difference_cents
  })
}
