// What ties a merged bill to the restatement that it was made from.

part of merged_bill

// True if the bill has its restatement's formula, inputs, steps and members.
pub spec fn MergedBill.is_faithful(self) -> Bool {
  corrections = @restatement.corrections
  names = @restatement.step_names()
  @restatement.is_ready_to_merge()
    and identical(@formula, @restatement.formula)
    and identical(@inputs, @restatement.inputs)
    and changes.can_stand_in(@steps, corrections, @inputs)
    and @members.size == names.size
    and every at in 0..names.size {
      @steps[at].name == names[at]
        and identical(@members[at], changes.in_group(corrections, names[at]))
    }
}

proof fn modest_inputs_always_fit(bill: MergedBill) {
  require bill.is_faithful()
  claim if bill.restatement.is_modest() { changes.always_fit(bill.steps, bill.inputs) }

  prove every applied in 0..1 << bill.steps.size {
    changes.have_26_digits(bill.inputs, chosen(bill.steps, applied))
      == changes.have_26_digits(bill.inputs, bill.restatement.corrections_in(applied))
  }
}
