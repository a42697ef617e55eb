// A waterfall as a table for people to read.

import decimal
import unicode
import /bill_change { NotSplit, Waterfall }

// Under each step are its members, if it's a group, and then the lines that it has a share of.
// Hidden steps are named at the end.
pub fn format(chart: Waterfall) -> Text {
  var rows: List<List<Text>> = [
    ["", "Change", "Total"],
    ["Original bill", "", dollars(chart.original_cents)],
  ]
  for step in chart.steps {
    rows.push([step.correction, change(step.cents), dollars(step.to_cents)])
    for member in step.members {
      label = "  of which {member.correction}"
      rows.push(if member.cents is some(cents) { [label, change(cents)] } else { [label] })
    }

    if step.not_split is some(reason) { rows.push(["  (not split: {describe(reason)})"]) }
    for share in step.lines {
      if share.cents != 0 { rows.push(["  {share.line}", change(share.cents)]) }
    }
  }

  rows.push(["Restated bill", change(chart.difference_cents), dollars(chart.restated_cents)])
  for name in chart.hidden { rows.push(["No change: {name}"]) }
  unicode.format_table(rows, [:left, :right, :right])
}

table describe(reason: NotSplit) -> Str {
  :too_many    => "too many to share out exactly"
  :unpriceable => "some can't be priced without the rest"
}

fn dollars(cents: Int) -> Text { decimal.text(cents, 2).with_commas() }

fn change(cents: Int) -> Text {
  if cents > 0 { "+{dollars(cents)}" } else { dollars(cents) }
}

expect [change(123_456), change(0), change(-5), change(-100_000)]
  == ["+1,234.56", "0.00", "-0.05", "-1,000.00"]
