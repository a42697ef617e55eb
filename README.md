# Why the Bill Changed

This is a Stet library, with a small command, that explains why a restated invoice differs from the
one that a customer paid. You give it a pricing formula, the original inputs and the corrections that
were made to them. It says how much of the difference each correction caused, as the steps of a
waterfall chart, with a breakdown by invoice line.

## A first example
A customer paid for 10 seats at 15 each, but had 12 seats and a contract price of 12. Run this in the
project's folder:

```sh
stet build
tmp/main <<'END'
{
  "formula": [
    { "name": "Seats", "charge": { "per_unit": { "quantity": "seats", "price": "price" } } }
  ],
  "inputs": { "seats": 10, "price": 15 },
  "corrections": [
    { "name": "Recount", "add": { "seats": 2 } },
    { "name": "Contract price", "set": { "price": 12 } }
  ]
}
END
```

```
                Change   Total
Original bill           150.00
Recount         +27.00  177.00
  Seats         +27.00
Contract price  -33.00  144.00
  Seats         -33.00
Restated bill    -6.00  144.00
```

The two extra seats add 30.00 at the old price and 24.00 at the new one, so the recount gets 27.00.
Every step is worked out like that, as its average added effect over all the orders in which the steps
could be applied. This is called its Shapley value.

A *step* is one correction, or a [group](#groups) of them, and a bill can have up to 12. The formula,
inputs and corrections together are a *restatement*.

## What's proved, and what's only tested
The compiler proves these of the library, for every restatement:
- Both bills are what the formula charges, by rules that are written apart from the code.
- The steps add up to the exact difference in cents, and the breakdown adds up by step and by line.
- Each step is less than a cent from its Shapley value, and one that changes nothing gets zero.
- When a group is split, its members add up to its step, and each is within a cent of its fair share.
- The order in which the corrections are listed makes no difference.
- A restatement is refused if it has more than 12 steps, has a mistake, or can't be priced with some
  combination of its steps. Any other is explained, unless its figures are very large.
- Hiding the steps at 0.00 changes no figure, and names each step that it hides.

These are only tested: that the written rules are the ones that this page describes, who gets an odd
cent, what a refusal says, reading and writing JSON, the command, and speed.
[The guarantees in full](#the-guarantees-in-full) has the exact terms.

## The input
A restatement has three parts. [examples/march.json](examples/march.json) is a fuller one, with tiers,
a cap, minimums and a tax.

**`inputs`** are named numbers, with up to 12 decimal places. Those that no line reads are checked
once and then dropped, along with any changes to them, so you can pass a whole price list.

**`formula`** lists the invoice's lines. Each has a `name` and a `charge`, and may have a `minimum`
and a `cap`. Amounts are in dollars, and any number can be an input's name instead.

| `charge` | Charges |
|-|-|
| `{"flat": 99}` | That amount |
| `{"per_unit": {"quantity": "seats", "price": 15}}` | The quantity times the price |
| `{"graduated": {"quantity": "calls", "tiers": [{"up_to": 100, "price": 2}, {"price": 1}]}}` | Each unit at the price of its own tier |
| `{"volume": …}`, with the same fields | Every unit at the price of the tier that the quantity reaches |
| `{"percent": {"of": ["Seats"], "rate": 8.25}}` | A percentage of lines above. A discount has a negative rate |
| `{"minimum_spend": {"of": ["Seats"], "amount": 500}}` | Whatever those lines fall short by |
| `{"spend_cap": {"of": ["Seats"], "amount": 500}}` | A credit for whatever they exceed it by |

A `cap` is the highest that a line can be, and a `minimum` is the lowest, sign included. A discount is
negative, so a `cap` of 20 doesn't limit it. Write "half off, up to 20" with a `minimum` of -20:

```json
{ "name": "Discount", "charge": { "percent": { "of": ["Seats"], "rate": -50 } }, "minimum": -20 }
```

**`corrections`** each have a `name`, can `set` inputs and `add` to them, and may have a `group`.

## The command
The command is `tmp/main [--json] [--hide-zero] [FILE]`. With no file, it reads standard input. It exits
with 1 if the restatement is refused, 2 if the input can't be read or has an unknown field, and 3 if
the output was lost.

    tmp/main examples/march.json

```
                   Change     Total
Original bill              1,244.88
New tax rate        +6.30  1,251.18
  Tax               +6.30
Seat recount         0.00  1,251.18
Contract price     -27.17  1,224.01
  API calls        -37.50
  Commitment       +12.50
  Tax               -2.17
Duplicate events  -298.57    925.44
  API calls       -287.50
  Commitment       +12.50
  Tax              -23.57
Restated bill     -319.44    925.44
```

The seat recount gets zero because the line's minimum hides it in every combination.

`tmp/main --json examples/march.json` prints the same for a dashboard, in whole cents:

| Field | Holds |
|-|-|
| `original_cents`, `restated_cents`, `difference_cents` | The two totals, and the change |
| `steps` | The bar of each correction or group, from the largest increase to the largest decrease: `correction`, which is its name, `cents`, `from_cents`, `to_cents`, and `lines`, with a `line` and `cents` for every invoice line |
| A step's `members` | A group's members in the same order, each with `correction` and `cents`. It's empty for any other step |
| A step's `not_split` | `too_many` or `unpriceable`, if it's a group that isn't split. Its members then run by name, and have no `cents`. Other steps leave this out |
| `lines` | Each invoice line: `line`, `original_cents` and `restated_cents` |
| `hidden` | The names of the steps that `--hide-zero` left out, in the order of their names. It's empty without that option |

## Groups
Corrections with the same `group` are one step, under that name, and count once toward the limit of
12. [examples/march_grouped.json](examples/march_grouped.json) puts two of March's corrections in
a group:

```json
{ "name": "Duplicate events", "group": "Usage", "add": { "calls": -550000 } },
{ "name": "Contract price", "group": "Usage", "set": { "call_price": 0.0009 } },
```

```
                              Change     Total
Original bill                         1,244.88
New tax rate                   +6.25  1,251.13
  Tax                          +6.25
Seat recount                    0.00  1,251.13
Usage                        -325.69    925.44
  of which Contract price     -27.14
  of which Duplicate events  -298.55
  API calls                  -325.00
  Commitment                  +25.00
  Tax                         -25.69
Restated bill                -319.44    925.44
```

The steps are those that you'd get by merging each group by hand, so grouping can change the other
steps too. A member's share is its average added effect on the total, over every order that keeps
each group together (its Owen value).

In a group, a member that sets an input goes before those that only add to it.

A group can have any number of members, but they're listed with no amounts, and a row says why, if:
- they and the other steps number more than 14 together (`too_many`), or else
- some of them, with or without other steps, give a bill that can't be priced or is too large
  (`unpriceable`).

## Hiding the steps that come to nothing
`--hide-zero` leaves out the steps at 0.00, and names them under the table, or in the JSON's `hidden`.

    tmp/main --hide-zero examples/march.json

```
                          Change     Total
Original bill                     1,244.88
New tax rate               +6.30  1,251.18
  Tax                      +6.30
Contract price            -27.17  1,224.01
  API calls               -37.50
  Commitment              +12.50
  Tax                      -2.17
Duplicate events         -298.57    925.44
  API calls              -287.50
  Commitment              +12.50
  Tax                     -23.57
Restated bill            -319.44    925.44
No change: Seat recount
```

A group goes or stays as a whole. Hidden steps still count toward the limits of 12 and 14.

A step at 0.00 stays if it moves money between lines, such as Seats +30.00 and Commitment -30.00,
since those lines wouldn't add up without it. But if the moves of all the steps at 0.00 cancel on
every line, they all go.

## Refusals
A restatement is refused, with a message that says why, in these cases:
- It has more than 12 steps. The message asks you to group some.
- A line, a correction or a group has an empty name. A name of just spaces is accepted.
- Two lines have the same name, or two corrections do, or a group has the name of a correction.
- A name refers to no input, or to no line above.
- Two corrections set an input and end at different values, even if no line reads it. The message asks
  you to remove one.
- One correction sets an input, and one in a different step only adds to it. The message asks you to
  group them.
- A line can't be priced, because its tiers are out of order, no tier covers its quantity, or its
  minimum is above its cap.
- A figure is too large to work out exactly.

Every combination of the steps is priced. If one with only some of them can't be, the refusal says what
to group:

    line "Calls", with only "Dup A" and "Dup B" applied: no tier covers the quantity -20; group one of the applied steps with "Late events"

It names each other step that, added alone to those applied, gives a bill that can be priced. If none
does, it names them all. Another combination may still be refused afterwards. The library's callers get
the same names in the refusal's `:partial(applied, group_with)`.

[NOTES.md](NOTES.md) has the finer rules, on rounding, ties, sizes and which mistake is reported first.

## The library
Add this folder to your project with `stet add DIR acme/bill_change`. `explain` takes a
`Restatement`, which you can build or read from the JSON above, and returns a `Waterfall` or fails
with a `Refusal`. [bill_change.stet](bill_change.stet) lists the types. To do as `--hide-zero` does,
keep the waterfall in a `var`, and call `chart.hide_zero()`. You may edit it first: a share belongs to
the line that it names, and one that's missing counts as 0.00.

Read JSON with `json.decode_strict<Restatement>(text)`, as the command does. Plain `json.decode`
skips a field that it doesn't know, so a misspelled `cap` or `set` would give a wrong bill.

```stet
import acme/bill_change { Correction, Inputs, Line, Number, PerUnit, Restatement }

fn whole(name: Str, value: Int) -> Inputs { Map.of_pairs([(copy name, Number.whole(value))]) }

fn main() {
  seats = PerUnit { quantity: :input("seats"), price: :input("price") }
  chart = bill_change.explain(Restatement {
    formula: [Line { name: "Seats", charge: :per_unit(seats) }],
    inputs: Map.of_pairs([("seats", Number.whole(10)), ("price", Number.whole(15))]),
    corrections: [
      Correction { name: "Recount", add: whole("seats", 2) },
      Correction { name: "Contract price", set: whole("price", 12) },
    ],
  })

  // This prints "Recount: 2700" and "Contract price: -3300".
  for step in chart.steps { Console.print("{step.correction}: {step.cents}") }
}
```

## Time and memory
Time and memory grow in proportion to the number of lines, and double with each step. With 12 steps,
20 lines take about 30 ms, and each 1,000 lines take under a second and 33 to 65 MB.

Splitting a group prices the bill up to 16,384 more times. At worst, with 12 groups of three, 20 lines
take about 0.3 s, and each 1,000 lines take about 20 s.

Inputs that no line reads cost only the time to read and check them, which is about 30 ms for 100,000.

## The guarantees in full
The proofs judge `explain` and `hide_zero` by written rules, in exact arithmetic. These say
[what a formula charges](src/formula_rules.stet),
[what corrections and groups do](src/correction_rules.stet),
[which bills a restatement has](src/restatement_rules.stet),
[what makes a waterfall right](src/waterfall_rules.stet) and
[what members get](src/member_rules.stet).

Below, a bill *can't be priced* if its formula has a mistake for those inputs, such as an unknown
name, a quantity that no tier covers, or a minimum above its cap. A bill is *very large* if:
- an input, or what a group adds to one, has over 26 digits before the point, or
- any amount is over 100 trillion dollars: a charge before its cap, a minimum, a cap, a spending limit,
  a subtotal or the total. Credits count as charges when sizing the total or a graduated charge.

These are proved of every waterfall that `explain` returns:
- The original bill is the formula's price for the original inputs, line by line. The restated bill is
  its price with every correction applied.
- Each group has one step, and so does each correction that's in none. The steps add up to the exact
  difference in cents, and run from the largest increase to the largest decrease. Each bar starts
  where the one before it ended.
- A step's lines add up to the step, and a line's shares add up to that line's change.
- Each step, and each of its lines, is less than a cent from the exact Shapley value.
- A step that changes the total in no combination is zero. One that changes a line in no combination
  has no share of that line.
- A step is zero on every line if each of its corrections has no changes, only changes inputs that no
  line reads, or leaves the inputs as they were.
- A group's step lists each of its members once, and any other step lists none.
- A split group's members add up to its step exactly, and run from the largest increase to the largest
  decrease. Each is less than a cent from its exact Owen value, and is zero if it changes the total in
  no combination.
- A group is `too_many` just when its members and the other steps number more than 14.
- Any other group is `unpriceable` if some combination of its members and the other steps can't be
  priced. If they all can, and none is very large, the group is split.
- In a group that isn't split, no member has an amount.
- No step, member or line has an empty name, and no two lines have the same one.

These are proved of every call to `explain`:
- Listing the corrections in another order gives the same waterfall, members included, or the same
  refusal.
- A restatement is refused as having too many steps just when it has more than 12, with their number.
- It's refused if its corrections repeat a name or change an unknown input, if a correction, a group or
  a line has an empty name, if a group has a correction's name, or if some combination of whole steps
  can't be priced. It's also refused if two corrections would leave an input differently depending on
  which went first, even one that no line reads, unless they're in one group and just one of them sets it.
- Any other restatement is explained, unless some combination of whole steps gives a very large bill.
  Then it may be refused as too large.
- No combination is priced with an input that no line reads.
- The call ends, and doesn't panic. That leaves out running out of memory, or of stack in one
  recursion that's 15 calls deep.

These are proved of `hide_zero`, on any waterfall, however it was edited:
- Every step is either shown or named in `hidden`, and just once. Those names are sorted byte by
  byte, so "Zebra" comes before "apple".
- Only steps at 0.00 are hidden. If together they change no line, they all are. Otherwise just those
  that are zero on every line are hidden, and the rest stay.
- The steps that are shown are unchanged, members included, and in the same order. So are the two
  bills and their lines.
- If the waterfall is as `explain` returned it, the steps that are shown still add up to the
  difference, and to each line's change, and each bar starts where the one before it ended.
- The call ends, and doesn't panic, unless memory runs out.

It's also proved that graduated tiers count each unit once, that a `minimum_spend` charge is never a
credit, and that a `spend_cap` is never a charge, before any minimum or cap of their own line.

These are only tested:
- That the written rules are the ones described above.
  [tests/against_model.tests](tests/against_model.tests) compares the library with a separate slow
  model, which applies up to five corrections in every order, on random formulas with every kind of
  charge, with and without groups and hidden steps.
- That the steps and their lines match those of merging each group by hand, down to who gets an odd
  cent. The same file compares the two.
- That inputs that no line reads don't even move an odd cent.
- Which mistake, bill, line and corrections a refusal names, which steps it says to group with, and its
  wording.
- Which step or member gets an odd cent, and the order of steps or members of the same size.
- Reading and writing numbers and JSON, and all of the command.
- That 150,000 lines, inputs or members are explained in good time, with up to five steps
  ([test/growth.sh](test/growth.sh)). With 12 steps, the largest bill that the scripts run has 1,200
  lines and 12 inputs.
- That 100,000 inputs that no line reads add little time to a bill of 12 steps or groups, whether or
  not a correction changes them ([test/unread.sh](test/unread.sh)).
