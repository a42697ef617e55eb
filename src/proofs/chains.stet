// Why passing cents ends, and never takes a cent from a share that doesn't have one to give. A link
// is only made when it raises its receiver's `highest`, so no chain is a circle, and a cent can go
// down all of one. That moves it from a high drift to a low one, which lowers their squares.

part of balance

spec fn can_pass(line: [Excess], giver: Int, receiver: Int) -> Bool {
  0 <= giver < line.size and 0 <= receiver < line.size and line[giver] > 0 and line[receiver] < 0
}

// What a step gains when the giver passes a cent to the receiver.
spec fn gain(step: Int, giver: Int, receiver: Int) -> Int {
  (if step == receiver { parts_per_cent } else { 0 })
    - (if step == giver { parts_per_cent } else { 0 })
}

spec fn has_passed_a_cent(
  before: [List<Excess>],
  after: [List<Excess>],
  count: Int,
  giver: Int,
  receiver: Int,
) -> Bool {
  every i in 0..count {
    drift(after, i) == drift(before, i) + gain(i, giver, receiver)
  }
}

spec fn Chains.has_size(self, count: Int) -> Bool {
  @highest.size == count and @links.size == count and @lengths.size == count
}

spec fn Chains.highest_of(self, i: Int) -> Int { @highest.get(i) else 0 }
spec fn Chains.length_of(self, i: Int) -> Int { @lengths.get(i)?.links else 0 }
spec fn Chains.link_of(self, i: Int) -> Link? { @links.get(i) else none }

// True unless the step has a link that a cent can't be passed along.
spec fn Chains.is_open(self, lines: [List<Excess>], i: Int) -> Bool {
  link = @link_of(i) else return true
  0 <= link.line < lines.size and can_pass(lines[link.line], link.giver, i)
}

// True unless the step has a link that leads no nearer to the start of its chain.
spec fn Chains.gets_shorter(self, i: Int) -> Bool {
  link = @link_of(i) else return true
  @highest_of(link.giver) == @highest_of(i) and 0 <= @length_of(link.giver) < @length_of(i)
}

// While the search goes on, a giver may have found a higher drift that it has yet to pass on.
spec fn Chains.is_sound(self, lines: [List<Excess>], drifts: [Int]) -> Bool {
  @has_size(drifts.size) and every i in 0..drifts.size {
    @length_of(i) >= 0
      and @is_open(lines, i)
      and if @link_of(i) is some(link) {
        @gets_shorter(i) or @highest_of(link.giver) > @highest_of(i)
      } else {
        @highest_of(i) == drifts[i]
      }
  }
}

spec fn Chains.keeps(self, before: Chains, i: Int) -> Bool {
  @highest_of(i) == before.highest_of(i)
    and @link_of(i) == before.link_of(i)
    and @length_of(i) == before.length_of(i)
}

// True if line `at` has given the step a link to a higher drift.
spec fn Chains.relinks(self, before: Chains, at: Int, line: [Excess], i: Int) -> Bool {
  link = @link_of(i) else return false
  link.line == at
    and can_pass(line, link.giver, i)
    and before.highest_of(i) < @highest_of(i)
    and @highest_of(i) == before.highest_of(link.giver)
    and @length_of(i) == before.length_of(link.giver) + 1
}

// How much further the search could raise `highest`.
spec fn headroom(highest: [Int]) -> Int { highest.sum(drift => (1 << 80) - drift) }

spec fn squared_drifts(lines: [List<Excess>], count: Int) -> Int {
  claim result >= 0

  range_list(0, count).sum(i => square(drift(lines, i)))
}

spec fn square(n: Int) -> Int {
  claim result >= 0

  n * n
}

proof fn passing_lowers_the_squares(
  before: [List<Excess>],
  after: [List<Excess>],
  count: Int,
  giver: Int,
  receiver: Int,
) {
  require 0 <= giver < count, 0 <= receiver < count
  require has_passed_a_cent(before, after, count, giver, receiver)
  require drift(before, giver) - drift(before, receiver) > parts_per_cent
  claim squared_drifts(after, count) < squared_drifts(before, count)

  // The two drifts change one at a time.
  all = range_list(0, count)
  sum_differs_at(all, giver, i => square(drift(before, i)), i => halfway(before, after, giver, i))
  sum_differs_at(all, receiver, i => halfway(before, after, giver, i), i => square(drift(after, i)))
}

spec fn halfway(before: [List<Excess>], after: [List<Excess>], giver: Int, i: Int) -> Int {
  square(if i == giver { drift(after, i) } else { drift(before, i) })
}
