// Draws cases for the slow model. Values that are drawn by type would nearly all be refused, so
// these are mostly sound, and close enough together to land on bounds and half cents.

import random { Rng }
import ./model { Band, Case, Fix, Kind, Role, Row, Term, quarter, roles }

// A case has up to six lines and five corrections, and these have no groups.
pub fn draw_case(edit rng: Rng) -> Case {
  targets: List<Int?> =
    roles.map(role => if rng.below(2) == 0 { draw_number(edit rng, role) } else { none })
  Case {
    rows: List.filled_by(rng.below(7), at => draw_row(edit rng, at)),
    values: roles.map(role => draw_number(edit rng, role)),
    fixes: List.filled_by(rng.below(6), _ => draw_fix(edit rng, targets)),
  }
}

// Five corrections pull a tiered line's quantity up or down, so that some often can't be priced
// without others.
pub fn draw_swings(edit rng: Rng) -> Case {
  row = Row { ..draw_row(edit rng, 0), kind: :graduated, quantity: :input(0) }
  fixes = List.filled_by(5, _ => Fix {
    set: Map(),
    add: Map.of_pairs([(0, (rng.below(41) - 20) * quarter)]),
  })

  Case { ..draw_case(edit rng), rows: [row], fixes }
}

// The groups' names sort in among those of the corrections. Half the cases get two corrections in
// one group that pull a quantity in opposite directions, or that set it and add to it.
pub fn draw_grouped(edit rng: Rng) -> Case {
  var case = draw_case(edit rng)
  for edit fix in case.fixes {
    if rng.below(4) > 0 { fix.group = "{rng.below(2) * 2}g" }
  }

  if case.fixes.size >= 2 and rng.below(2) == 0 {
    for edit fix in case.fixes[..2] { fix.group = "2g" }
    swing = draw_number(edit rng, :quantity)
    case.fixes[0].add[0] = swing
    if rng.below(2) == 0 { case.fixes[1].add[0] = -swing } else { case.fixes[1].set[0] = swing }
  }

  case
}

// Half the cases get a commitment over all their lines, so that steps only move money between
// lines. Half of those get a correction that undoes what the first one adds.
pub fn draw_committed(edit rng: Rng) -> Case {
  var case = draw_grouped(edit rng)
  if rng.below(2) == 0 { return case }

  case.rows.push(Row {
    ..draw_row(edit rng, 0),
    kind: :minimum_spend,
    amount: :fixed(rng.below(100_000)),
    of: List.filled_by(case.rows.size, at => at),
  })

  if case.fixes.size >= 2 and rng.below(2) == 0 {
    undo = Map.of_pairs(case.fixes[0].add.map((input, change) => (input, -change)))
    case.fixes[1] = Fix { set: Map(), add: undo }
    case.fixes[0].group = none
  }

  case
}

fn draw_row(edit rng: Rng, above: Int) -> Row {
  var bands = List<Band>(), of = List<Int>()
  for up_to in [Term.fixed(rng.below(9) * quarter), draw_term(edit rng, :bound), :fixed(5000)] {
    if rng.below(3) > 0 {
      bands.push(Band { up_to, price: draw_term(edit rng, :price) })
    }
  }

  if rng.below(10) > 0 {
    bands.push(Band { up_to: none, price: draw_term(edit rng, :price) })
  }

  for line in 0..above {
    if rng.below(3) > 0 { of.push(line) }
  }

  Row {
    kind: Kind.all[rng.below(Kind.all.size)],
    quantity: draw_term(edit rng, :quantity),
    price: draw_term(edit rng, :price),
    amount: draw_term(edit rng, :dollars),
    rate: draw_term(edit rng, :rate),
    bands,
    of,
    minimum: if rng.below(6) == 0 { draw_term(edit rng, :dollars) } else { none },
    cap: if rng.below(6) == 0 { draw_term(edit rng, :dollars) } else { none },
  }
}

// Most corrections that set an input agree on its `target`, and leave the others to be added to.
fn draw_fix(edit rng: Rng, targets: [Int?]) -> Fix {
  var fix = Fix { set: Map(), add: Map() }
  for _ in 0..rng.below(4) {
    input = rng.below(roles.size)
    is_stray = rng.below(8) == 0
    number = draw_number(edit rng, roles[input])
    if is_stray or targets[input] is not none { fix.set[input] = number }
    if not is_stray and targets[input] is some(target) {
      fix.set[input] = target
    } else if not is_stray or rng.below(2) == 0 {
      fix.add[input] = (draw_number(edit rng, roles[input]) - number) / (4 * quarter) * quarter
    }
  }

  fix
}

fn draw_term(edit rng: Rng, role: Role) -> Term {
  if rng.below(4) == 0 { return :fixed(draw_number(edit rng, role)) }
  loop {
    at = rng.below(roles.size - 1)
    if roles[at] == role { return :input(at) }
  }
}

fn draw_number(edit rng: Rng, role: Role) -> Int {
  match role {
    :quantity => rng.below(32) * quarter
    :bound => (rng.below(9) + 8) * quarter
    :price => rng.below(3000) - 300
    :dollars => rng.below(2400) * 5 - 1000
    :rate => (rng.below(480) - 240) * 125
  }
}
