test "the bars run from the largest increase to the largest decrease" {
  chart =
    build(["rate", "usage"], ["Calls", "Fee"], [[1000, 50], [800, 50], [1501, 50], [1200, 50]])
  expect chart == Waterfall {
    original_cents: 1050,
    restated_cents: 1250,
    difference_cents: 200,
    steps: [
      Step {
        correction: "usage",
        cents: 450,
        from_cents: 1050,
        to_cents: 1500,
        lines: [LineShare { line: "Calls", cents: 450 }, LineShare { line: "Fee", cents: 0 }],
      },
      Step {
        correction: "rate",
        cents: -250,
        from_cents: 1500,
        to_cents: 1250,
        lines: [LineShare { line: "Calls", cents: -250 }, LineShare { line: "Fee", cents: 0 }],
      },
    ],
    lines: [
      LineChange { line: "Calls", original_cents: 1000, restated_cents: 1200 },
      LineChange { line: "Fee", original_cents: 50, restated_cents: 50 },
    ],
  }
}

test "with no steps the two bills are the same" {
  chart = build([], ["Fee"], [[50]])
  expect chart.steps == [] and chart.restated_cents == 50 and chart.difference_cents == 0
}

test "with no lines every step is zero" {
  expect build(["a"], [], [[], []]).steps.map(step => step.cents) == [0]
}

test "a step that changes nothing doesn't move anyone else's cents" (drawn: [[i8; 3]; 8]) {
  lines: List<Text> = ["x", "y", "z"]
  invoices: List<Invoice> = drawn.map(invoice => invoice.map(cents => Int(cents)))
  with_idle =
    build(["_idle", "a", "b", "c"], lines, List.filled_by(16, applied => invoices[applied / 2]))
  expect with_idle.steps.filter(step => step.correction != "_idle")
    == build(["a", "b", "c"], lines, invoices).steps
}

test "a figure that doesn't fit in 64 bits is refused, and one that just fits isn't" {
  most = Int.max_value()
  expect build(["a"], ["x"], [[0], [most]]).steps[0].cents == most
  expect build(["a"], ["x"], [[-1], [most]]) fails TooLarge {}
  expect build([], ["x", "y"], [[most, 1]]) fails TooLarge {}
}

test "moves that add up to more than 64 bits are still hidden if they cancel" {
  far = Int.max_value() / 3 * 2
  moves = [-far, -far, far, far]
  var chart = build(["a", "b", "c", "d"], ["x", "y"], List.filled(16, [0, 0]))
  for at, edit step in chart.steps {
    step.lines[0].cents = moves[at]
    step.lines[1].cents = -moves[at]
  }

  chart.hide_zero()
  expect chart.steps == [] and chart.hidden == ["a", "b", "c", "d"]
}
