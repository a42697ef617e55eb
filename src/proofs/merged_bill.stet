// What ties a merged bill to the restatement that it was made from.

part of merged_bill

// True if the bill has its restatement's formula, inputs, steps and members.
pub spec fn MergedBill.is_faithful(self) -> Bool {
  corrections = @restatement.corrections
  names = @restatement.step_names()
  @restatement.is_ready_to_merge()
    and identical(@formula, @restatement.formula)
    and identical(@inputs, @restatement.inputs)
    and changes.can_stand_in(@steps, corrections, @inputs)
    and @members.size == names.size
    and every at in 0..names.size {
      @steps[at].name == names[at]
        and identical(@members[at], changes.in_group(corrections, names[at]))
    }
}
