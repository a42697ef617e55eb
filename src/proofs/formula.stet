// What the code's table of lines says, in the terms of the rules.

part of formula

spec fn total_of(names: [Text], above: Above) -> Int { names.sum(name => above.get(name) else 0) }

spec fn has_all(names: [Text], above: Above) -> Bool {
  every name in names { above.has(name) }
}
