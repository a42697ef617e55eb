// Rounds exact shares to whole cents, without making or losing a cent.

import ./balance { Excess }
import ./shapley { Count, is_share, parts_per_cent }

pub spec fn is_within_a_cent(cents: Int, parts: Int) -> Bool {
  -parts_per_cent < cents * parts_per_cent - parts < parts_per_cent
}

// True if adding the excesses makes each share a whole number of cents, and keeps their sum.
spec fn is_rounding(exact: [i128], excesses: [Excess]) -> Bool {
  excesses.size == exact.size
    and excesses.sum() == 0
    and every at in 0..exact.size { (exact[at] + excesses[at]) % parts_per_cent == 0 }
}

// The sum of one step's shares of all the lines.
pub spec fn step_total(lines: [List<i128>], step: Int) -> Int {
  lines.sum(line => line.get(step) else 0)
}

// Rounds each step's share of each line to cents.
pub fn to_cents(exact: [List<i128>], count: Count) -> List<List<i128>> {
  proved require every line in exact { line.size == count and line.sum() % parts_per_cent == 0 }
  proved require every line in exact {
    every share in line { is_share(share) }
  }

  claim never panics
  claim result.size == exact.size
  claim every at, line in result { is_rounded(exact[at], line) }
  claim every step in 0..count {
    is_within_a_cent(step_total(result, step), step_total(exact, step))
  }

  var excesses = List<List<Excess>>()
  for at, line in exact {
    invariant excesses.size == at and every i in 0..at { is_rounding(exact[i], excesses[i]) }

    excesses.push(largest_remainders(line))
  }

  balance.balance(edit excesses, count)

  var cents = List<List<i128>>()
  for at, line in exact {
    invariant cents.size == at and every i in 0..at { is_rounded(exact[i], cents[i]) }
    invariant every step in 0..count {
      step_total(cents, step) * parts_per_cent
        == step_total(exact[..at], step) + balance.drift(excesses[..at], step)
    }

    cents.push(add_excesses(line, excesses[at]))
  }

  cents
}

// True if each share has moved by less than a cent, and their sum hasn't moved at all.
pub spec fn is_rounded(exact: [i128], cents: [i128]) -> Bool {
  cents.size == exact.size
    and cents.sum() * parts_per_cent == exact.sum()
    and every at in 0..exact.size { is_within_a_cent(cents[at], exact[at]) }
}

// Rounds every share down, and gives the cents that are left to those that lost the most. The
// earlier share wins a tie.
fn largest_remainders(exact: [i128]) -> List<Excess> {
  proved require exact.sum() % parts_per_cent == 0
  claim is_rounding(exact, result)

  var excesses = List<Excess>()
  for at, share in exact {
    invariant excesses.size == at and excesses.sum() <= 0
    invariant (exact[..at].sum() + excesses.sum()) % parts_per_cent == 0
    invariant every i in 0..at { (exact[i] + excesses[i]) % parts_per_cent == 0 }

    excesses.push(-Int(share.floor_mod(parts_per_cent)))
  }

  while excesses.sum() < 0 {
    invariant excesses.sum() <= 0 and excesses.sum() % parts_per_cent == 0
    decreases -excesses.sum()

    lowest = excesses.find_min_by(excess => excess) else panic("an empty list adds up to zero")
    excesses[lowest] += parts_per_cent
  }

  excesses
}

fn add_excesses(exact: [i128], excesses: [Excess]) -> List<i128> {
  proved require is_rounding(exact, excesses), every share in exact { is_share(share) }
  claim never panics
  claim is_rounded(exact, result)
  claim every at, cents in result { cents * parts_per_cent == exact[at] + excesses[at] }

  var cents = List<i128>()
  for at, share in exact {
    invariant cents.size == at
    invariant cents.sum() * parts_per_cent == exact[..at].sum() + excesses[..at].sum()

    cents.push((share + excesses[at]).floor_div(parts_per_cent))
  }

  cents
}
