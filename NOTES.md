# Notes

## Open questions about the spec
None.

## Rules that must always hold
1. The steps add up to the exact difference between the two bills, in cents.
2. The breakdown adds up both ways: a step's lines to the step, and a line's steps to that line's
   change.
3. The order in which the corrections are listed makes no difference, even to a refusal or to a
   group's members.
4. A correction that changes nothing in any combination gets zero, and never a stray cent.
5. Each step gets its fair share, which is its average added effect. So does each member of a split
   group, over the orders that keep each group together. Rounding moves a step, a line of one or a
   member by less than a cent.
6. More than 12 steps are refused with a request to group them. Nothing is ever estimated, so the
   members of a group that can't be split have no amounts.
7. The original bill has none of the corrections in it, and the restated bill has them all.
8. A restatement is only refused for too many steps, a mistake, or a figure that's too large, and
   never because a group can't be split.
9. A split group's members add up to its step exactly.
10. The steps and their lines are, to the cent, those of merging each group by hand into one
    correction of that name.
11. Every step is either shown or named as hidden, and just once.
12. Hiding steps changes neither bill, nor the figures, lines, members or order of the steps that are
    shown. Rules 1 and 2 hold of the steps that are shown.
13. Inputs that no line reads change no figure, and their cost doesn't double with each step.
14. Hiding steps never crashes, whatever a caller has done to the waterfall.
15. No step, member or line of an explained bill has an empty name.

## Other rules
- `--hide-zero` hides every step at 0.00 if together they come to zero on each line. Otherwise it
  hides just those that are zero on every line. A line's share counts even if it's one odd cent.
  Shares that name the same line are added up, even if the waterfall no longer lists that line.
- A group is hidden or shown by its step, and never by its members' shares. A hidden step still counts
  toward the limits of 12 and 14.
- Each line is rounded to cents once, with half a cent going away from zero. A line that refers to
  others uses their rounded amounts. Minimums, caps and spending limits are rounded the same way.
- An odd cent on a line goes to the largest remainder, and in a tie to the name that sorts first. It
  then moves to another step if that brings the steps closer to their exact shares.
- Members' shares are rounded down, and what's left of the step goes, a cent each, to the largest
  remainders, with ties to the name that sorts first.
- So names, and the order of the lines, may move an odd cent, and so change what's hidden.
- Names are compared byte by byte. A correction that's entered under two names is two corrections.
- Steps of the same size are shown in the order of their names.
- A tier includes its `up_to`. Bounds may be equal but may not fall, and only the last tier may have
  none. A quantity that's negative or beyond the last tier is refused. `per_unit` takes any quantity,
  even a negative one.
- A minimum above its line's cap is refused.
- A correction applies its `set` before its `add`. Two that both set an input have to end at the same
  value, even if no line reads it, or they're refused with a request to remove one.
- Within a group, a member that sets an input goes before those that only add to it. If several set
  it, their common value counts once. In different steps, a correction that sets an input and one
  that only adds to it are refused with a request to group them, unless that one adds zero. That's
  judged correction by correction, even if a group's additions cancel.
- A request to group two corrections comes after any other mistake in the corrections, since grouping
  can't mend those.
- When a refusal looks for steps to group with, one that leaves a line or an input too large counts as
  giving a bill that can't be priced.
- A group isn't split if its members and the other steps number more than 14 (`too_many`), or else if
  some of its members, with any of the other steps whole, give a bill that can't be priced or is too
  large (`unpriceable`). A member's share that needs over 64 bits of cents counts as too large.
- A group's name can't be the name of a correction. A group may have just one member.
- Lines need different names, and so do corrections. A name that refers to no input or earlier line
  is refused, and the command refuses an unknown field in the JSON. A repeated name is reported
  before any other mistake in the corrections, and an empty one next. A line's empty name is reported
  with the formula's other mistakes, after those in the corrections.
- A number with more than 12 places is refused, and never rounded. So is a charge of more than about
  170 trillion dollars for a quantity, before its cap, and any figure that needs over 64 bits of cents.
  So is a group whose additions to one input come to more than a number can hold. But an input
  that no line reads may grow to any size.
- The JSON's cents are plain numbers, which JavaScript rounds above about 90 trillion dollars.
- The table leaves out the lines that a step has no share of. The JSON has them all.
