# Notes

## Rules that must always hold
1. Everything adds up to the cent: the steps to the difference between the two bills, a step's lines to
   the step, a line's shares to that line's change, and a split group's members to its step. That's
   still so once steps are hidden.
2. The original bill has none of the corrections in it, and the restated bill has them all.
3. Each step gets its fair share, which is its average added effect. So does each member of a split
   group, over the orders that keep each group together. Rounding moves a step, a line of one or a
   member by less than a cent, so a correction that changes nothing in any combination gets zero.
4. The order in which the corrections are listed makes no difference, even to a refusal or to a
   group's members.
5. The steps and their lines are, to the cent, those of merging each group by hand into one
   correction of that name.
6. Nothing is ever estimated. More than 12 steps are refused with a request to group them, and the
   members of a group that can't be split have no amounts.
7. A restatement is only refused for too many steps, a mistake, or a figure that's too large, and
   never because a group can't be split.
8. Hiding never crashes, whatever a caller has done to the waterfall. Every step is then either shown or
   named as hidden, and just once. Neither bill changes, nor do the figures, lines, members or order of
   the steps that are shown.
9. Inputs that no line reads change no figure, and their cost doesn't double with each step.
10. No step, member or line of an explained bill has an empty name.

## Other rules
These are the ones that neither SPEC.md nor README.md gives.

### Pricing
- Each line is rounded to cents once, with half a cent going away from zero. A line that refers to
  others uses their rounded amounts. Minimums, caps and spending limits are rounded the same way, and
  a minimum only counts as above its cap if it still is once they're both rounded.
- A tier includes its `up_to`. Bounds may be equal but may not fall, and only the last tier may have
  none. No tier covers a negative quantity, but `per_unit` prices one.

### Odd cents and ties
- An odd cent on a line goes to the largest remainder, and in a tie to the name that sorts first. It
  then moves to another step if that brings the steps closer to their exact shares.
- Members' shares are rounded down, and what's left of the step goes, a cent each, to the largest
  remainders, with ties to the name that sorts first.
- So names, and the order of the lines, may move an odd cent. That can change what's hidden, since
  even one odd cent counts as a share of a line.
- Steps or members of the same size are shown in the order of their names. Names are always compared
  byte by byte.

### Corrections
- A correction applies its `set` before its `add`. If several set an input, their common value counts
  once.
- A correction that's entered under two names is two corrections.
- A group may have just one member.
- Adding zero to an input doesn't clash with setting it. Clashes are judged correction by correction,
  even if a group's additions cancel.

### Which mistake is reported
- Too many steps come first, then mistakes in the corrections, and then those in the formula, which
  include a line's empty name.
- Among the corrections, a repeated name comes first, and an empty one next. A request to group two
  corrections comes last, since grouping can't mend any other mistake.

### Sizes
- A number with more than 12 places is refused, and never rounded. So is a charge of more than about
  170 trillion dollars for a quantity, before its cap, and any figure that needs over 64 bits of cents.
  So is a group whose additions to one input come to more than a number can hold. But an input
  that no line reads may grow to any size.
- A group is `unpriceable` if a member's share needs over 64 bits of cents.
- When a refusal looks for steps to group with, one that leaves a line or an input too large counts as
  giving a bill that can't be priced.

### Output
- The JSON's cents are plain numbers, which JavaScript rounds above about 90 trillion dollars.
- The table leaves out the lines that a step has no share of.
- When steps are hidden, shares that name the same line are added up, even if the waterfall no longer
  lists that line.
