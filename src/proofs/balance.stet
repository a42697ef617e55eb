// Why no step is a cent off once there's no cent left to pass. A cluster of steps that can't pass a
// cent to anyone outside it has, in all, no more than its exact share. So if one of them had a cent
// too much, another would be short, and could have been passed one. It's the same for a step that's
// a cent short.

part of balance

// The sum of the values of the cluster whose `highest` is at least `level`.
spec fn cluster_sum(values: [Int], highest: [Int], level: Int) -> Int {
  range_list(0, highest.size).sum(i => in_cluster(values.get(i) else 0, highest, i, level))
}

spec fn in_cluster(value: Int, highest: [Int], i: Int, level: Int) -> Int {
  if (highest.get(i) else 0) >= level { value } else { 0 }
}

spec fn line_cluster_sum(line: [Excess], highest: [Int], level: Int) -> Int {
  range_list(0, highest.size).sum(i => in_cluster(line.get(i) else 0, highest, i, level))
}

// Either the cluster has no share that was rounded up, or it has all that were rounded down.
proof fn line_favors_no_cluster(line: [Excess], highest: [Int], level: Int) {
  require is_explored(line, highest), line.sum() == 0
  claim line_cluster_sum(line, highest, level) <= 0

  all = range_list(0, highest.size)
  if any i in 0..line.size { line[i] > 0 and highest[i] >= level } {
    // What's outside the cluster can't be negative, so the cluster has at most the line's sum.
    sum_le(all, i => in_cluster(line.get(i) else 0, highest, i, level), i => line.get(i) else 0)
    prove all.sum(i => line.get(i) else 0) == line.sum()
  } else {
    // Nothing in the cluster is positive.
    sum_le(all, i => in_cluster(line.get(i) else 0, highest, i, level), i => 0)
  }
}

proof fn no_cluster_is_favored(lines: [List<Excess>], drifts: [Int], highest: [Int], level: Int) {
  require drifts.size == highest.size, all_cancel(lines, drifts.size)
  require every i in 0..drifts.size { drifts[i] == drift(lines, i) }
  require every line in lines { is_explored(line, highest) }
  claim cluster_sum(drifts, highest, level) <= 0

  sum_by_rows_or_columns(
    lines,
    range_list(0, highest.size),
    (line, i) => in_cluster(line.get(i) else 0, highest, i, level),
    line => line_cluster_sum(line, highest, level),
    i => in_cluster(drifts.get(i) else 0, highest, i, level),
  )
  prove every line in lines { line_cluster_sum(line, highest, level) <= 0 } by {
    line_favors_no_cluster(line, highest, level)
  }
}

proof fn drifts_cancel(lines: [List<Excess>], drifts: [Int]) {
  require all_cancel(lines, drifts.size)
  require every i in 0..drifts.size { drifts[i] == drift(lines, i) }
  claim range_list(0, drifts.size).sum(i => drifts.get(i) else 0) == 0

  sum_by_rows_or_columns(
    lines,
    range_list(0, drifts.size),
    (line, i) => line.get(i) else 0,
    line => line.sum(),
    i => drifts.get(i) else 0,
  )
}

proof fn settled_drifts_are_small(lines: [List<Excess>], drifts: [Int], highest: [Int]) {
  require drifts.size == highest.size, all_cancel(lines, drifts.size)
  require every i in 0..drifts.size { drifts[i] == drift(lines, i) }
  require every line in lines { is_explored(line, highest) }
  require every i in 0..drifts.size { 0 <= highest[i] - drifts[i] <= parts_per_cent }
  claim every i in 0..drifts.size { -parts_per_cent < drifts[i] < parts_per_cent }

  all = range_list(0, drifts.size)
  prove every i in 0..drifts.size { drifts[i] < parts_per_cent } by {
    no_cluster_is_favored(lines, drifts, highest, parts_per_cent)
    no_term_exceeds_sum(all, i, j => in_cluster(drifts.get(j) else 0, highest, j, parts_per_cent))
  }

  prove every i in 0..drifts.size { drifts[i] > -parts_per_cent } by {
    no_cluster_is_favored(lines, drifts, highest, 1)
    drifts_cancel(lines, drifts)
    no_term_exceeds_sum(
      all,
      i,
      j => in_cluster(drifts.get(j) else 0, highest, j, 1) - (drifts.get(j) else 0),
    )
  }
}

proof fn no_term_exceeds_sum(items: [Int], at: Int, term: fn(Int) -> Int) {
  require 0 <= at < items.size, every item in items { term(item) >= 0 }
  claim term(items[at]) <= items.sum(term)
}
