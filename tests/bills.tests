// The bills and corrections that the tests of the library and of the command are built from.

import json
import /bill_change { Correction, Inputs, Line, Number, Restatement, Waterfall }

pub fn one(input: Str, value: Int) -> Inputs { Map.of_pairs([(copy input, Number.whole(value))]) }

pub fn adds(name: Str, input: Str, value: Int, group: Text? = none) -> Correction {
  Correction { name, add: one(input, value), group }
}

pub fn sets(name: Str, input: Str, value: Int, group: Text? = none) -> Correction {
  Correction { name, set: one(input, value), group }
}

// `lines` and `inputs` are JSON, with commas between the lines.
pub fn bill_of(lines: Str, inputs: Str, corrections: [Correction]) -> Restatement {
  Restatement {
    formula: json.decode_strict<List<Line>>("[{lines}]"),
    inputs: json.decode_strict<Inputs>(inputs),
    corrections: copy corrections,
  }
}

// Ten seats at 15 each. `limits` is JSON for any more fields of their line.
pub fn seat_bill(corrections: [Correction], limits: Str = "") -> Restatement {
  line = `{"name":"Seats","charge":{"per_unit":{"quantity":"seats","price":"price"}}` + limits + "}"
  bill_of(line, `{"seats":10,"price":15}`, corrections)
}

// 100 calls at 1 each. They're in a tier, so a bill with fewer than none can't be priced.
pub fn call_bill(corrections: [Correction]) -> Restatement {
  bill_of(
    `{"name":"Calls","charge":{"graduated":{"quantity":"calls","tiers":[{"price":"price"}]}}}`,
    `{"calls":100,"price":1}`,
    corrections,
  )
}

// A group for the call bill, whose Reversal can't be priced without its Rebill.
pub fn replay_group() -> List<Correction> {
  [adds("Reversal", "calls", -150, "Replay"), adds("Rebill", "calls", 170, "Replay")]
}

pub const march_json: [u8] = embed "../examples/march.json"

pub fn march() -> Restatement { json.decode_strict<Restatement>(march_json) }

pub fn bars(chart: Waterfall) -> List<(Text, Int)> {
  chart.steps.map(step => (step.correction, step.cents))
}
