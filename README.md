# Why the Bill Changed

A Stet library, with a small command, that explains why a restated invoice differs from the
original. Give it a pricing formula, the original inputs and up to 12 corrections. It prices every
combination of the corrections, gives each its average added effect (its Shapley value), and returns
the steps of a waterfall chart, broken down by invoice line.

## The command

    stet build
    tmp/main examples/march.json

```
                   Change     Total
Original bill              1,244.88
New tax rate        +6.30  1,251.18
  Tax               +6.30
Seat recount         0.00  1,251.18
Contract price     -27.17  1,224.01
  API calls        -37.50
  Commitment       +12.50
  Tax               -2.17
Duplicate events  -298.57    925.44
  API calls       -287.50
  Commitment       +12.50
  Tax              -23.57
Restated bill     -319.44    925.44
```

The seat recount gets zero because the line's minimum hides it in every combination.

`tmp/main --json examples/march.json` prints the same for a dashboard, in whole cents:

| Field | Holds |
|-|-|
| `original_cents`, `restated_cents`, `difference_cents` | The two totals, and the change |
| `steps` | Each correction's bar, from the largest increase to the largest decrease: `correction`, `cents`, `from_cents`, `to_cents`, and `lines`, with a `line` and `cents` for every invoice line |
| `lines` | Each invoice line: `line`, `original_cents` and `restated_cents` |

With no file, it reads standard input. It exits with 1 if the restatement is refused, 2 if the input
can't be read, and 3 if the output was lost. Time and memory grow in step with the number of lines,
and double with each correction. With 12 corrections, 20 lines take about 30 ms, and each 1,000 lines
take under a second and about 33 MB.

## The input
[examples/march.json](examples/march.json) shows the three parts.

**`inputs`** are named numbers, with up to 12 decimal places.

**`formula`** lists the invoice's lines. Each has a `name` and a `charge`, and may have a `minimum`
and a `cap`. Amounts are in dollars, and any number can be an input's name instead.

| `charge` | Charges |
|-|-|
| `{"flat": 99}` | That amount |
| `{"per_unit": {"quantity": "seats", "price": 15}}` | The quantity times the price |
| `{"graduated": {"quantity": "calls", "tiers": [{"up_to": 100, "price": 2}, {"price": 1}]}}` | Each unit at the price of its own tier |
| `{"volume": …}`, with the same fields | Every unit at the price of the tier that the quantity reaches |
| `{"percent": {"of": ["Seats"], "rate": 8.25}}` | A percentage of lines above. A discount has a negative rate |
| `{"minimum_spend": {"of": ["Seats"], "amount": 500}}` | Whatever those lines fall short by |
| `{"spend_cap": {"of": ["Seats"], "amount": 500}}` | A credit for whatever they exceed it by |

**`corrections`** each have a `name`, and can `set` inputs and `add` to them. To group corrections,
put their changes in one, as in `{"name": "Contract", "set": {"call_price": 0.0009, "seats": 9}}`.

## The library
Add this folder to your project with `stet add DIR acme/bill_change`. `explain` takes a
`Restatement`, which you can build or read from the JSON above, and returns a `Waterfall` or fails
with a `Refusal`. [bill_change.stet](bill_change.stet) lists the types.

Read JSON with `json.decode_strict<Restatement>(text)`, as the command does. Plain `json.decode`
skips a field that it doesn't know, so a misspelled `cap` or `set` would give a wrong bill.

```stet
import acme/bill_change { Correction, Inputs, Line, Number, PerUnit, Restatement }

fn whole(name: Str, value: Int) -> Inputs { Map.of_pairs([(copy name, Number.whole(value))]) }

fn main() {
  seats = PerUnit { quantity: :input("seats"), price: :input("price") }
  chart = bill_change.explain(Restatement {
    formula: [Line { name: "Seats", charge: :per_unit(seats) }],
    inputs: Map.of_pairs([("seats", Number.whole(10)), ("price", Number.whole(15))]),
    corrections: [
      Correction { name: "Recount", add: whole("seats", 2) },
      Correction { name: "Contract price", set: whole("price", 12) },
    ],
  })

  // This prints "Recount: 2700" and "Contract price: -3300".
  for step in chart.steps { Console.print("{step.correction}: {step.cents}") }
}
```

## What's proved, and what's tested
The proofs are about `explain`. They judge it by rules that are written apart from the code, in exact
arithmetic: [src/formula_rules.stet](src/formula_rules.stet) for what a formula charges, and
[src/correction_rules.stet](src/correction_rules.stet) for what corrections do.

These are proved of every waterfall that it returns:
- The original bill is the formula's price for the original inputs, line by line. The restated bill is
  its price with every correction applied.
- Each correction has one step. The steps add up to the exact difference in cents, and run from the
  largest increase to the largest decrease. Each bar starts where the one before it ended.
- A step's lines add up to the step, and a line's shares add up to that line's change.
- Each step, and each of its lines, is less than a cent from the exact Shapley value.
- A correction that changes the total in no combination has a step of zero. One that changes a line
  in no combination has no share of that line.
- A correction gets zero on every line if it has no changes, only changes inputs that no line reads,
  or leaves the inputs as they were.

These are proved of every call:
- Listing the corrections in another order gives the same waterfall, or the same refusal.
- A restatement is refused as having too many corrections just when it has more than 12.
- It's refused if its corrections repeat a name or change an unknown input, if two of them would leave
  an input differently depending on which went first, or if some combination can't be priced.
- Any other is explained, or refused as too large. That can only happen if, in some combination, an
  input has over 26 digits before the point, or an amount is over 100 trillion dollars. The amounts
  are the charges before their caps, the limits, the subtotals and the bill, and in a bill or a
  graduated charge, credits count as charges.
- The call ends, and doesn't panic. That leaves out running out of memory, or of stack in one
  recursion that's 13 calls deep.

It's also proved that graduated tiers count each unit once, that a `minimum_spend` charge is never a
credit, and that a `spend_cap` is never a charge, before any minimum or cap of their own line.

These are only tested:
- That the written rules are the ones described above. [tests/model.tests](tests/model.tests) compares
  the library with a separate slow model, which applies up to five corrections in every order, on
  random formulas with every kind of charge.
- Which mistake, bill, line and corrections a refusal names, and its wording.
- Which correction gets an odd cent, and the order of steps of the same size.
- Reading and writing numbers and JSON, and all of the command.
- That a very large bill is explained in good time ([test/growth.sh](test/growth.sh)).
