# Notes

## Open questions about the spec
- **How many corrections are too many?** The spec gives no number. The limit here is 12, which takes
  4,096 pricings, and is about as many steps as a waterfall chart can show.
- **Who gets a cent that can't be split?** If two corrections have the same claim to it, their names
  decide, since the order of the list mustn't. So renaming a correction can move a cent.
- **Should the library insist on strict JSON?** The command refuses an unknown field. A caller who
  reads with `json.decode` has it skipped, and gets a wrong bill for a misspelled `cap`. README.md
  warns of that. Offering only a strict reader would rule it out, but would break callers who read or
  write a `Restatement` themselves.
- **Should corrections that contradict each other be refused if the bill doesn't depend on it?** Two
  that set one input differently are refused, even if no line reads it or a minimum hides both values,
  since the restated input has no one value. They could each get zero instead.

## Rules that must always hold
1. The steps add up to the exact difference between the two bills, in cents.
2. The breakdown adds up both ways: a step's lines to the step, and a line's steps to that line's
   change.
3. The order in which the corrections are listed makes no difference, even to a refusal.
4. A correction that changes nothing in any combination gets zero, and never a stray cent.
5. Each correction gets its fair share, which is its average added effect. Rounding moves a step, or
   a line of one, by less than a cent.
6. Too many corrections are refused with a request to group them. Nothing is ever estimated.
7. The original bill has none of the corrections in it, and the restated bill has them all.
8. A restatement is only refused for too many corrections, a mistake, or a figure that's too large.

## Other rules
- Each line is rounded to cents once, with half a cent going away from zero. A line that refers to
  others uses their rounded amounts. Minimums, caps and spending limits are rounded the same way.
- An odd cent on a line goes to the largest remainder, and in a tie to the name that sorts first. It
  then moves to another correction if that brings the steps closer to their exact shares.
- Steps of the same size are shown in the order of their names.
- A tier includes its `up_to`. Bounds may be equal but may not fall, and only the last tier may have
  none. A quantity that's negative or beyond the last tier is refused. `per_unit` takes any quantity.
- A minimum above its line's cap is refused.
- A correction applies its `set` before its `add`. Two may change one input if it ends the same
  whichever goes first: both only add, both set it and end at the same value, or one only adds zero.
  Any other two are refused with a request to group them.
- If the formula can't be priced with only some of the corrections, the refusal names those, and asks
  for them to be grouped.
- Lines need different names, and so do corrections. A name that refers to no input or earlier line
  is refused, and the command refuses an unknown field in the JSON. A repeated name is reported
  before any other mistake in the corrections.
- A number with more than 12 places is refused, and never rounded. So is a charge of more than about
  170 trillion dollars for a quantity, before its cap, and any figure that needs over 64 bits of cents.
- The JSON's cents are plain numbers, which JavaScript rounds above about 90 trillion dollars.
- The table leaves out the lines that a step has no share of. The JSON has them all.
