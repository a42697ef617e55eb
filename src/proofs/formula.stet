// What the code's table of lines says in the terms of the rules, and why a bill depends only on the
// inputs that it reads.

part of formula

spec fn total_of(names: [Text], above: Above) -> Int { names.sum(name => above.get(name) else 0) }

spec fn has_all(names: [Text], above: Above) -> Bool {
  every name in names { above.has(name) }
}

// True if `kept` has each of the inputs that some line reads, and no others.
pub spec fn are_those_read(kept: Inputs, inputs: Inputs, formula: [Line]) -> Bool {
  every name: Text {
    kept.get(name) == if is_read(name, formula) { inputs.get(name) } else { none }
  }
}

spec fn Line.reads_alike(self, a: Values, b: Values) -> Bool {
  every name: Text {
    if @reads(name) { a.get(name) == b.get(name) }
  }
}

pub spec fn are_priced_alike(formula: [Line], a: Values, b: Values) -> Bool {
  exact_invoice(formula, a) == exact_invoice(formula, b)
    and is_priceable(formula, a) == is_priceable(formula, b)
    and has_modest_amounts(formula, a) == has_modest_amounts(formula, b)
}

// Only the inputs that some line reads make any difference to a bill.
pub proof fn unread_inputs_are_ignored(formula: [Line], a: Values, b: Values) {
  require every line in formula { line.reads_alike(a, b) }
  claim are_priced_alike(formula, a, b)

  first_lines_are_alike(formula, a, b, formula.size)
  prove every at in 0..formula.size {
    formula[at].is_priceable(a) == formula[at].is_priceable(b)
  } by {
    line_is_alike(formula[at], a, b, 0)
  }

  prove every at in 0..formula.size {
    formula[at].has_modest_amounts(
      a,
      formula[at].spent(formula[..at], exact_invoice(formula[..at], a)),
    )
      == formula[at].has_modest_amounts(
        b,
        formula[at].spent(formula[..at], exact_invoice(formula[..at], b)),
      )
  } by {
    first_lines_are_alike(formula, a, b, at)
    line_is_alike(
      formula[at],
      a,
      b,
      formula[at].spent(formula[..at], exact_invoice(formula[..at], a)),
    )
  }
}

proof fn first_lines_are_alike(formula: [Line], a: Values, b: Values, count: Int) {
  require 0 <= count <= formula.size, every line in formula { line.reads_alike(a, b) }
  claim identical(exact_invoice(formula[..count], a), exact_invoice(formula[..count], b))
  decreases count

  if count > 0 {
    above = formula[..count - 1]
    first_lines_are_alike(formula, a, b, count - 1)
    line_is_alike(
      formula[count - 1],
      a,
      b,
      formula[count - 1].spent(above, exact_invoice(above, a)),
    )
  }
}

proof fn line_is_alike(line: Line, a: Values, b: Values, spent: Int) {
  require line.reads_alike(a, b)
  claim line.exact_cents(a, spent) == line.exact_cents(b, spent)
  claim line.is_priceable(a) == line.is_priceable(b)
  claim line.has_modest_amounts(a, spent) == line.has_modest_amounts(b, spent)

  if line.charge is :graduated(tiered) | :volume(tiered) { tiers_are_alike(tiered, a, b) }
}

spec fn is_alike(value: Value?, a: Values, b: Values) -> Bool {
  some(:input(name)) = value else return true
  a.get(name) == b.get(name)
}

proof fn tiers_are_alike(tiered: Tiered, a: Values, b: Values) {
  require is_alike(tiered.quantity, a, b)
  require every tier in tiered.tiers { is_alike(tier.up_to, a, b) and is_alike(tier.price, a, b) }

  spec all = tiered.indexes()
  claim all.sum(at => tiered.tier_cost(a, at)) == all.sum(at => tiered.tier_cost(b, at))
  claim all.sum(at => magnitude(tiered.tier_cost(a, at)))
    == all.sum(at => magnitude(tiered.tier_cost(b, at)))
  claim tiered.volume_cost(a) == tiered.volume_cost(b)
  claim tiered.is_priceable(a) == tiered.is_priceable(b)

  prove every at in -1..tiered.tiers.size {
    tiered.bound(a, at) == tiered.bound(b, at)
      and tiered.unit_price(a, at) == tiered.unit_price(b, at)
  }
}
