// A second, small model, of one bill whose tiers, cap, minimum spend and tax all act on each other.
// It works in whole numbers, and shares nothing with the library or with model.tests.
//
// It checks two things that the larger model doesn't. Its values are generated by type, and not
// from a seed, so they lean toward zeros and the ends of their ranges, and a failure is shrunk. And
// its lines read every input, where each of the larger model's bills has one to drop.

import json
import /bill_change { Correction, Line, Number, Restatement, explain }
import ./bills { one }

// These are the units used, their price, the cap and the minimum in dollars, and the tax in
// percent.
const model_inputs: List<Text> = ["units", "price", "cap", "minimum", "tax"]
const model_formula = """
  [\{"name":"Use","cap":"cap","charge":\{"graduated":\{"quantity":"units","tiers":
     [\{"up_to":5,"price":0},\{"up_to":20,"price":"price"},\{"price":0.07}]}}},
   \{"name":"Minimum","charge":\{"minimum_spend":\{"of":["Use"],"amount":"minimum"}}},
   \{"name":"Tax","charge":\{"percent":\{"of":["Use","Minimum"],"rate":"tax"}}}]
  """

fn model_invoice(values: [Int]) -> [Int; 3] {
  var used = 0
  for unit in 6..=values[0] {
    used += if unit <= 20 { values[1] * 100 } else { 7 }
  }

  used = min(used, values[2] * 100)
  before_tax = max(used, values[3] * 100)
  [used, before_tax - used, (before_tax * values[4] + 50) / 100]
}

type Small = Int where 0 <= it <= 30
data Change { input: Which, by: Small }
type Which = Int where 0 <= it < 5

// Adds what each change does to each line, in each order that begins with `done`.
fn add_effects(values: [Int], all: [Change], done: [Int], edit sums: [[Int; 3]; 4]) {
  for at, change in all {
    if done.has(at) { continue }
    var next = copy values
    next[change.input] += change.by
    orders_of_the_rest = [6, 2, 1, 1][done.size]
    for line in 0..3 {
      sums[at][line] += (model_invoice(next)[line] - model_invoice(values)[line])
        * orders_of_the_rest
    }

    add_effects(next, all, done + [at], edit sums)
  }
}

test "every figure is within a cent of the average over all 24 orders" (
  start: [Small; 5],
  drawn: [Change; 4],
) {
  values: List<Int> = start.map(value => value)
  chart = explain(Restatement {
    formula: json.decode_strict<List<Line>>(model_formula),
    inputs: Map.of_pairs(List.filled_by(5, at => (model_inputs[at], Number.whole(values[at])))),
    corrections: List.filled_by(4, at => Correction {
      name: "{at}",
      add: one(model_inputs[drawn[at].input], drawn[at].by),
    }),
  })

  var sums = [[0; 3]; 4], corrected = copy values
  add_effects(values, drawn, [], edit sums)
  for change in drawn { corrected[change.input] += change.by }
  expect chart.original_cents == model_invoice(values).sum()
  expect chart.original_cents + chart.steps.sum(step => step.cents)
    == model_invoice(corrected).sum()
  expect chart.steps.map(step => -step.cents).is_sorted()
  for step in chart.steps {
    expected = sums[step.correction.to_int() else panic("the names are numbers")]
    expect (step.cents * 24 - expected.sum()).abs() < 24
    for line, share in step.lines { expect (share.cents * 24 - expected[line]).abs() < 24 }
  }
}
