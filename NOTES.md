# Notes

## Open questions about the spec
- **How many corrections are too many?** The spec gives no number. The limit here is 12, which takes
  4,096 pricings, and is about as many steps as a waterfall chart can show.
- **Who gets a cent that can't be split?** If two corrections have the same claim to it, their names
  decide, since the order of the list mustn't. So renaming a correction can move a cent.

## Rules that must always hold
1. The steps add up to the exact difference between the two bills, in cents.
2. The breakdown adds up both ways: a step's lines to the step, and a line's steps to that line's
   change.
3. The order in which the corrections are listed makes no difference.
4. A correction that changes nothing in any combination gets zero, and never a stray cent.
5. Each correction gets its fair share, which is its average added effect. Rounding moves a step, or
   a line of one, by less than a cent.
6. Too many corrections are refused with a request to group them. Nothing is ever estimated.
