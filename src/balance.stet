// When each line is rounded by itself, one step can win the odd cent on line after line, and drift
// away from its fair share. This module passes such cents on to other steps.
//
// A cent only moves within a line, from a share that was rounded up to one that was rounded down.
// So the line keeps its sum, and each share stays next to its exact value. If the step that needs
// the cent has no line in common with the one that has too many, it's passed along a chain.

part proofs/balance, proofs/chains

import ./shapley { Count, parts_per_cent }

// How far a rounded share is above the exact one, in parts of a cent.
pub type Excess = Int where -parts_per_cent < it < parts_per_cent

// The sum of a step's excesses, which can outgrow an Int on the longest list of lines.
type Drift = i128 where -(1 << 80) <= it <= 1 << 80

// A gap between two drifts that only a long invoice can have. Narrower ones are left to the search
// for chains, which is slower, but serves the step with the best claim to a cent first.
const wide_gap = 20 * parts_per_cent

// The last link of the chain by which a step can get a cent.
data Link { line: Int, giver: Int }

// For each step, the highest drift of any that can pass it a cent, or else its own drift. `lengths`
// is how many links each chain had when it was found, which shows that none is a circle.
data Chains { highest: List<Drift>, links: List<Link?>, lengths: ProofOnly<List<Length>> }

spec data Length { links: Int }

// How far a step is above its exact share, in parts of a cent.
pub spec fn drift(lines: [List<Excess>], step: Int) -> Int {
  lines.sum(line => line.get(step) else 0)
}

pub spec fn all_cancel(lines: [List<Excess>], count: Int) -> Bool {
  every line in lines { line.size == count and line.sum() == 0 }
}

pub spec fn differ_by_whole_cents(lines: [List<Excess>], others: [List<Excess>]) -> Bool {
  lines.size == others.size and every at in 0..lines.size {
    lines[at].size == others[at].size
      and every i in 0..lines[at].size { (lines[at][i] - others[at][i]) % parts_per_cent == 0 }
  }
}

// Passes cents for as long as that brings two steps closer to their exact shares. Each pass lowers
// the sum of the squared drifts, so this ends.
pub fn balance(edit lines: List<List<Excess>>, count: Count) {
  proved require all_cancel(lines, count)
  claim all_cancel(lines, count) and differ_by_whole_cents(lines, old lines)
  claim every step in 0..count { -parts_per_cent < drift(lines, step) < parts_per_cent }
  claim never panics
  claim terminates

  loop {
    decreases squared_drifts(lines, count)

    // A search for chains reads every line to move one cent, so it's kept for the last few.
    if pass_directly(edit lines, count) { continue }

    drifts = measure_drifts(lines, count)
    chains = find_chains(lines, drifts)
    gaps = List.filled_by(count, step => chains.highest[step] - drifts[step])
    if gaps.all(gap => gap <= parts_per_cent) {
      proof settled_drifts_are_small(lines, drifts, chains.highest)
      return
    }

    receiver = gaps.find_max_by(gap => gap) else panic("there's a gap of more than a cent")
    spec before = lines
    _giver = pass_along(edit lines, chains, receiver)
    proof passing_lowers_the_squares(before, lines, count, _giver, receiver)
  }
}

// Passes a cent on each line that joins two drifts with a wide gap. Returns true if it found any.
fn pass_directly(edit lines: List<List<Excess>>, count: Count) -> Bool {
  proved require all_cancel(lines, count)
  spec squares = squared_drifts(old lines, count)
  claim all_cancel(lines, count) and differ_by_whole_cents(lines, old lines)
  claim if result { squared_drifts(lines, count) < squares } else { identical(lines, old lines) }

  var drifts = measure_drifts(lines, count), has_passed = false
  for at in 0..lines.size {
    invariant drifts.size == count and every i in 0..count { drifts[i] == drift(lines, i) }

    giver = best_giver(lines[at], drifts) else continue
    receiver = best_receiver(lines[at], drifts) else continue
    if drifts[giver] - drifts[receiver] <= wide_gap { continue }

    spec before = lines
    pass_cent(edit lines[at], giver, receiver)
    record_pass(edit drifts, giver, receiver)
    has_passed = true
    proof passing_lowers_the_squares(before, lines, count, giver, receiver)
  }

  has_passed
}

// This is apart from its caller because the prover fails on the two together.
fn record_pass(edit drifts: List<Drift>, giver: Int, receiver: Int) {
  proved require 0 <= giver < drifts.size, 0 <= receiver < drifts.size
  proved require drifts[giver] - drifts[receiver] > wide_gap
  claim drifts.size == old drifts.size
  claim every i in 0..drifts.size { drifts[i] == (old drifts)[i] + gain(i, giver, receiver) }
  claim never panics

  drifts[giver] -= parts_per_cent
  drifts[receiver] += parts_per_cent
}

// Passes a cent down the chain that ends at `last`. Returns the step at its start.
fn pass_along(edit lines: List<List<Excess>>, chains: Chains, last: Int) -> Int {
  spec count = chains.highest.size
  proved require all_cancel(lines, count), 0 <= last < count, chains.has_size(count)
  proved require every i in 0..count { chains.is_open(lines, i) and chains.gets_shorter(i) }
  claim all_cancel(lines, count) and differ_by_whole_cents(lines, old lines)
  claim 0 <= result < count and chains.links[result] is none
  claim chains.highest[result] == chains.highest[last]
  claim has_passed_a_cent(old lines, lines, count, result, last)

  var receiver = last
  while chains.links[receiver] is some(link) {
    // So far, one cent has gone from `receiver` to `last`, and the rest of the chain is untouched.
    invariant has_passed_a_cent(old lines, lines, count, receiver, last)
    invariant every i in 0..count {
      if chains.lengths[i].links <= chains.lengths[receiver].links { chains.is_open(lines, i) }
    }

    decreases chains.lengths[receiver].links

    pass_cent(edit lines[link.line], link.giver, receiver)
    receiver = link.giver
  }

  receiver
}

fn measure_drifts(lines: [List<Excess>], count: Count) -> List<Drift> {
  proved require all_cancel(lines, count)
  claim result.size == count
  claim every step in 0..count { result[step] == drift(lines, step) }

  List.filled_by(count, step => lines.sum(line => i128(line[step])))
}

fn pass_cent(edit line: List<Excess>, giver: Int, receiver: Int) {
  proved require can_pass(line, giver, receiver)
  claim line.size == old line.size and line.sum() == (old line).sum()
  claim every i in 0..line.size { line[i] == (old line)[i] + gain(i, giver, receiver) }

  line[giver] -= parts_per_cent
  line[receiver] += parts_per_cent
}

// True if this line offers no step a cent from a higher drift than it has already been offered.
spec fn is_explored(line: [Excess], highest: [Int]) -> Bool {
  line.size == highest.size and every giver in 0..line.size {
    every receiver in 0..line.size {
      if line[giver] > 0 and line[receiver] < 0 { highest[giver] <= highest[receiver] }
    }
  }
}

fn find_chains(lines: [List<Excess>], drifts: [Drift]) -> Chains {
  proved require all_cancel(lines, drifts.size)
  claim result.highest.size == drifts.size
  claim every i in 0..drifts.size { result.highest[i] >= drifts[i] }
  claim every line in lines { is_explored(line, result.highest) }
  claim result.is_sound(lines, drifts)

  var chains = Chains {
    highest: copy drifts,
    links: List.filled(drifts.size, none),
    lengths: proof_only(drifts.map(_ => Length { links: 0 })),
  }

  loop {
    invariant chains.is_sound(lines, drifts)
    decreases headroom(chains.highest)

    spec room = headroom(chains.highest)
    var has_grown = false
    for at, line in lines {
      invariant chains.is_sound(lines, drifts)
      invariant if has_grown {
        headroom(chains.highest) < room
      } else {
        headroom(chains.highest) == room
      }

      if chains.extend(at, line) { has_grown = true }
    }

    if not has_grown { return chains }
  }
}

// Adds the links that one line offers. Returns true if it had any to add.
fn Chains.extend(edit self, at: Int, line: [Excess]) -> Bool {
  proved require @has_size(line.size)
  claim @has_size(line.size)
  claim every i in 0..line.size { @keeps(old self, i) or @relinks(old self, at, line, i) }
  claim if result { headroom(@highest) < headroom(old @highest) }
  claim every i in 0..line.size { @highest[i] >= (old @highest)[i] }
  claim result or (@highest == old @highest and is_explored(line, @highest))

  giver = best_giver(line, @highest) else return false
  offer = @highest[giver]
  var has_grown = false
  for receiver, excess in line {
    if excess < 0 and @highest[receiver] < offer {
      @highest[receiver] = offer
      @links[receiver] = Link { line: at, giver }
      @lengths =
        proof_only(@lengths.with_item_at(receiver, Length { links: @lengths[giver].links + 1 }))
      has_grown = true
    }
  }

  has_grown
}

// Of the shares that were rounded up, finds the one whose chain starts at the highest drift. The
// later share gives up its cent in a tie, since the earlier one wins ties elsewhere.
fn best_giver(line: [Excess], highest: [Drift]) -> Int? {
  proved require line.size == highest.size
  claim if result is some(giver) { 0 <= giver < line.size and line[giver] > 0 }
  claim every i in 0..line.size {
    if line[i] > 0 { result is some(giver) and highest[i] <= highest[giver] }
  }

  var best: Int? = none
  for at, excess in line {
    if excess <= 0 or (best is some(giver) and highest[at] < highest[giver]) { continue }
    best = at
  }

  best
}

// Of the shares that were rounded down, finds the first with the lowest drift.
fn best_receiver(line: [Excess], drifts: [Drift]) -> Int? {
  proved require line.size == drifts.size
  claim if result is some(receiver) { 0 <= receiver < line.size and line[receiver] < 0 }

  var best: Int? = none
  for at, excess in line {
    if excess >= 0 or (best is some(receiver) and drifts[at] >= drifts[receiver]) { continue }
    best = at
  }

  best
}
