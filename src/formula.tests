// Prices lines that are written in JSON, with the one input n.
fn invoice(lines: Str, n: Int) -> List<Int> {
  price(json.decode_strict<List<Line>>("[{lines}]"), Map.of_pairs([("n", Number.whole(n))]))
}

fn tiered(kind: Str, tiers: Str) -> Text {
  `{"name":"x","charge":{"KIND":{"quantity":"n","tiers":[TIERS]}}}`
    .replace("KIND", kind)
    .replace("TIERS", tiers)
}

const three_tiers = `{"up_to":10,"price":0.5},{"up_to":20,"price":0.3},{"price":0.01}`
const usage = `{"name":"x","charge":{"per_unit":{"quantity":"n","price":1}}}`

test "graduated tiers match pricing one unit at a time" {
  n = each(0..40)
  var cents = 0
  for unit in 1..=n {
    cents += if unit <= 10 { 50 } else if unit <= 20 { 30 } else { 1 }
  }

  expect invoice(tiered("graduated", three_tiers), n) == [cents]
}

test "volume tiers price every unit at the tier that's reached" {
  (n, cents) = each((0, 0), (10, 500), (11, 330), (20, 600), (21, 21))
  expect invoice(tiered("volume", three_tiers), n) == [cents]
}

test "a tier may be empty, as an allowance of zero is" {
  line = tiered(each("graduated", "volume"), `{"up_to":0,"price":0},{"price":2}`)
  expect invoice(line, 3) == [600]
}

test "a line stays between its minimum and its cap" {
  line = `{"name":"x","charge":{"flat":"n"},"minimum":5,"cap":9.5}`
  (n, cents) = each((-1, 500), (5, 500), (7, 700), (10, 950))
  expect invoice(line, n) == [cents]
}

test "a minimum spend, a cap on spending and a tax follow the lines above them" {
  lines = usage
    + `,{"name":"min","charge":{"minimum_spend":{"of":["x"],"amount":10}}}`
    + `,{"name":"max","charge":{"spend_cap":{"of":["x"],"amount":50}}}`
    + `,{"name":"tax","charge":{"percent":{"of":["x","min","max"],"rate":8.25}}}`
  expect invoice(lines, 4) == [400, 600, 0, 83]
  expect invoice(lines, 20) == [2000, 0, 0, 165]
  expect invoice(lines, 70) == [7000, 0, -2000, 413]
}

test "tiers that don't rise, or don't cover the quantity, are refused" {
  kind = each("graduated", "volume")
  for tiers in [
    `{"up_to":9,"price":1},{"up_to":8,"price":1}`,
    `{"price":1},{"price":1}`,
    `{"up_to":-1,"price":1},{"price":1}`,
  ] {
    expect invoice(tiered(kind, tiers), 1) fails BadLine { problem: :tiers_out_of_order, .. }
  }

  (tiers, n) = each((`{"up_to":9,"price":1}`, 10), ("", 0), (three_tiers, -1))
  expect invoice(tiered(kind, tiers), n) fails BadLine { problem: :outside_tiers(_), .. }
}

test "other mistakes in a formula are refused" {
  expect invoice("{usage},{usage}", 1) fails BadLine { line: "x", problem: :repeated_name }
  expect invoice(tiered("volume", `{"up_to":9,"price":1},{"price":"typo"}`), 1) fails BadLine {
    line: "x",
    problem: :unknown_input("typo"),
  }

  expect invoice(`{"name":"x","charge":{"percent":{"of":["x"],"rate":1}}}`, 1) fails BadLine {
    line: "x",
    problem: :unknown_line("x"),
  }

  expect invoice(`{"name":"x","charge":{"flat":1},"minimum":"n","cap":2}`, 3) fails BadLine {
    line: "x",
    problem: :minimum_above_cap,
  }

  expect invoice(usage, Int.max_value()) fails BadLine { line: "x", problem: :too_large }
}
