// What a formula means, in exact arithmetic. These definitions never run. `price` is proved to
// agree with them, so they must not share code with it.

part of formula

// The value of each input, in units of its twelfth decimal place, with no limit on its size.
pub spec data Values { names: List<Text>, units: List<Int> }

pub spec fn Values.get(self, name: Text) -> Int? { @units.get(try @names.find(name)) }

pub spec fn Values.of(inputs: Inputs) -> Values {
  claim every name: Text { result.get(name) == inputs.get(name)?.units }

  Values { names: inputs.keys(), units: inputs.keys().map(name => inputs.get(name)?.units else 0) }
}

// What each line charges, in cents.
pub spec fn exact_invoice(formula: [Line], values: Values) -> [Int] {
  claim result.size == formula.size

  line = formula.last() else return []
  above = formula[..formula.size - 1]
  invoice = exact_invoice(above, values)
  invoice + [line.exact_cents(values, line.spent(above, invoice))]
}

// True if the formula has no mistake, for these inputs.
pub spec fn is_priceable(formula: [Line], values: Values) -> Bool {
  every at, line in formula { line.can_follow(formula[..at]) and line.is_priceable(values) }
}

// True if no amount on the way to the invoice is over 100 trillion dollars.
pub spec fn has_modest_amounts(formula: [Line], values: Values) -> Bool {
  every at, line in formula {
    line.has_modest_amounts(values, line.spent(formula[..at], exact_invoice(formula[..at], values)))
  }
}

pub spec fn are_all_read(inputs: Inputs, formula: [Line]) -> Bool {
  every name: Text {
    if inputs.has(name) { is_read(name, formula) }
  }
}

pub spec fn is_read(name: Text, formula: [Line]) -> Bool {
  any line in formula { line.reads(name) }
}

// True if the line names the input anywhere.
pub spec fn Line.reads(self, name: Text) -> Bool {
  is_input(@minimum, name) or is_input(@cap, name) or match @charge {
    :flat(amount) => is_input(amount, name)
    :per_unit(usage) => is_input(usage.quantity, name) or is_input(usage.price, name)
    :graduated(tiered) | :volume(tiered) => is_input(tiered.quantity, name)
      or any tier in tiered.tiers { is_input(tier.up_to, name) or is_input(tier.price, name) }
    :percent(percent) => is_input(percent.rate, name)
    :minimum_spend(limit) | :spend_cap(limit) => is_input(limit.amount, name)
  }
}

spec fn is_input(value: Value?, name: Text) -> Bool {
  value is some(:input(input)) and input == name
}

// Amounts

spec fn Value.units(self, values: Values) -> Int {
  match self {
    :number(fixed) => fixed.units
    :input(name) => values.get(name) else 0
  }
}

spec fn Value.exact_cents(self, values: Values) -> Int { dollars_to_cents(@units(values)) }

// The names of the lines that the charge depends on.
spec fn Charge.sources(self) -> [Text] {
  match self {
    :percent(percent) => percent.of.keys()
    :minimum_spend(limit) | :spend_cap(limit) => limit.of.keys()
    :flat(_) | :per_unit(_) | :graduated(_) | :volume(_) => []
  }
}

spec fn cents_of(name: Text, above: [Line], invoice: [Int]) -> Int? {
  invoice.get(try above.find_where(line => line.name == name))
}

spec fn Line.spent(self, above: [Line], invoice: [Int]) -> Int {
  @charge.sources().sum(name => cents_of(name, above, invoice) else 0)
}

// `spent` is what the lines that it depends on come to.
spec fn Line.exact_cents(self, values: Values, spent: Int) -> Int {
  cents = @charge.exact_cents(values, spent)
  if @minimum is some(least) and cents < least.exact_cents(values) {
    return least.exact_cents(values)
  }

  if @cap is some(most) and cents > most.exact_cents(values) { return most.exact_cents(values) }
  cents
}

spec fn Charge.exact_cents(self, values: Values, spent: Int) -> Int {
  match self {
    :flat(amount) => amount.exact_cents(values)
    :per_unit(usage) => cost_to_cents(usage.quantity.units(values) * usage.price.units(values))
    :graduated(tiered) => cost_to_cents(tiered.indexes().sum(at => tiered.tier_cost(values, at)))
    :volume(tiered) => cost_to_cents(tiered.volume_cost(values))
    :percent(percent) => percent_to_cents(percent.rate.units(values), spent)
    :minimum_spend(limit) => max(spent, limit.amount.exact_cents(values)) - spent
    :spend_cap(limit) => min(spent, limit.amount.exact_cents(values)) - spent
  }
}

// Tiers

spec fn Tiered.indexes(self) -> [Int] { range_list(0, @tiers.size) }

spec fn Tiered.bound(self, values: Values, at: Int) -> Int? {
  tier = try @tiers.get(at)
  (try tier.up_to).units(values)
}

spec fn Tiered.unit_price(self, values: Values, at: Int) -> Int {
  tier = @tiers.get(at) else return 0
  tier.price.units(values)
}

spec fn Tiered.start(self, values: Values, at: Int) -> Int { @bound(values, at - 1) else 0 }

spec fn Tiered.covers(self, values: Values, at: Int) -> Bool {
  bound = @bound(values, at) else return true
  @quantity.units(values) <= bound
}

// The cost of the part of the quantity that's within this tier.
spec fn Tiered.tier_cost(self, values: Values, at: Int) -> Int {
  quantity = @quantity.units(values)
  max(min(quantity, @bound(values, at) else quantity) - @start(values, at), 0)
    * @unit_price(values, at)
}

spec fn Tiered.volume_cost(self, values: Values) -> Int {
  reached = @indexes().find_where(at => @covers(values, at)) else return 0
  @quantity.units(values) * @unit_price(values, reached)
}

// Mistakes

spec fn is_known(value: Value?, values: Values) -> Bool {
  some(:input(name)) = value else return true
  values.get(name) is not none
}

spec fn Line.can_follow(self, above: [Line]) -> Bool {
  @name.size > 0
    and not above.any(line => line.name == @name)
    and every name in @charge.sources() { above.any(line => line.name == name) }
}

spec fn Line.is_priceable(self, values: Values) -> Bool {
  is_known(@minimum, values)
    and is_known(@cap, values)
    and @charge.is_priceable(values)
    and if @minimum is some(least) and @cap is some(most) {
      least.exact_cents(values) <= most.exact_cents(values)
    }
}

spec fn Charge.is_priceable(self, values: Values) -> Bool {
  match self {
    :flat(amount) => is_known(amount, values)
    :per_unit(usage) => is_known(usage.quantity, values) and is_known(usage.price, values)
    :graduated(tiered) | :volume(tiered) => tiered.is_priceable(values)
    :percent(percent) => is_known(percent.rate, values)
    :minimum_spend(limit) | :spend_cap(limit) => is_known(limit.amount, values)
  }
}

spec fn Tiered.is_priceable(self, values: Values) -> Bool {
  is_known(@quantity, values)
    and @quantity.units(values) >= 0
    and @tiers.size > 0
    and @covers(values, @tiers.size - 1)
    and every at in 0..@tiers.size { @is_sound_tier(values, at) }
}

// A tier can only follow one that has a bound, and its own bound can't be lower.
spec fn Tiered.is_sound_tier(self, values: Values, at: Int) -> Bool {
  tier = @tiers.get(at) else return false
  is_known(tier.up_to, values)
    and is_known(tier.price, values)
    and (at == 0 or @bound(values, at - 1) is not none)
    and if @bound(values, at) is some(bound) { @start(values, at) <= bound }
}

// Sizes

spec fn Line.has_modest_amounts(self, values: Values, spent: Int) -> Bool {
  (if @minimum is some(least) { is_modest(least.exact_cents(values)) })
    and (if @cap is some(most) { is_modest(most.exact_cents(values)) })
    and @charge.has_modest_amounts(values, spent)
}

spec fn Charge.has_modest_amounts(self, values: Values, spent: Int) -> Bool {
  is_modest(spent) and match self {
    :graduated(tiered) =>
      is_modest(cost_to_cents(tiered.indexes().sum(at => magnitude(tiered.tier_cost(values, at)))))
    :minimum_spend(limit) | :spend_cap(limit) => is_modest(limit.amount.exact_cents(values))
    :flat(_) | :per_unit(_) | :volume(_) | :percent(_) => is_modest(@exact_cents(values, spent))
  }
}
