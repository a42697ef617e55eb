# Reviews

## 2027-01-07, of commit 7316fe2
No wrong figure, lost step or panic was found. There's one bug, which is about time.

### What was tried
- 10,000 random bills, against a new model in exact fractions. They had every kind of charge, groups,
  ties and up to 8 corrections, and about 6,000 were explained and the rest refused. The figures,
  members, table and `--hide-zero` all agreed, and shuffling the corrections changed nothing.
- The edges of tiers, of the limits of 12 and 14, of half a cent and of 64 bits.
- Odd JSON (repeated, misspelled, null, cut short, doubled, huge exponents), odd names (empty, control
  characters, quotes, other scripts), a full disk, and the program piped into itself.
- The library from another project: README.md's sample, `Number.read`, JSON round trips, hiding twice.
- Times, with up to 20,000 lines or 150,000 inputs, at 12 steps.

### Bug: inputs that no line reads make a short grouped bill take minutes
A caller passes its whole price list as `inputs`, for a bill of 20 lines with 12 groups of three:

```sh
python3 - 100000 > bill.json <<'END'
import json, sys
inputs = {f"x{i}": 10 for i in range(12)}
inputs.update({f"sku_{i}_price": 1.25 for i in range(int(sys.argv[1]))})
formula = [{"name": f"L{i}", "charge": {"per_unit": {"quantity": f"x{i % 12}", "price": f"x{(i + 1) % 12}"}}}
           for i in range(20)]
corrections = [{"name": f"c{g}.{m}", "group": f"g{g}", "add": {f"x{g}": m + 1}}
               for g in range(12) for m in range(3)]
print(json.dumps({"formula": formula, "inputs": inputs, "corrections": corrections}))
END
time tmp/main bill.json
```

**Right:** under a second. No line reads the extra inputs and no correction changes them, so the table
is the same without them. README.md says "At worst, with 12 groups of three, 20 lines take about
0.3 s", and doesn't say that inputs cost anything.

**Seen:** the right table, after two minutes.

| Extra inputs | 0 | 1,000 | 10,000 | 50,000 | 100,000 |
|-|-|-|-|-|-|
| Seconds | 0.25 | 1.4 | 14 | 63 | 121 |

It's milder with 12 corrections and no groups: 150,000 extra inputs take 3.6 s, against 0.01 s.

### For the owner to decide
The seat bill is one line, Seats, which is 10 seats at 15.

1. **`--hide-zero` leaves empty bars under a minimum spend** (the open question in NOTES.md). Give the
   seat bill a `minimum_spend` line of 500, add 2 seats, and set the price to 12. Both steps are 0.00
   and both stay, though the ticket asks for such bars to go. With the same 500 as the line's
   `minimum`, both go.
2. **A name can decide which steps are hidden,** since it decides who gets an odd cent. Take lines of
   `a` × `b` and `a` × `c`, with all three at 0. A sets `a` to 1, M sets `b` to 0.01, and N sets `c`
   to -0.01. A is hidden, and M and N are shown. Rename A to Z, and M and N are hidden, while Z stays
   as an empty bar, with lines of +0.01 and -0.01.
3. **A `cap` doesn't limit a discount.** Give the seat bill a `percent` line with a rate of -50 and a
   `cap` of 20. The discount is 75.00, with no warning. "Up to 20 off" has to be written as a
   `minimum` of -20, which README.md doesn't say.
4. **`per_unit` prices a negative quantity,** as NOTES.md says. Two corrections that each remove 8 of
   the 10 seats give a bill of -90.00, with no warning. A tiered line would refuse that.
5. **Names are compared byte by byte.** `hidden` runs Fix 10, Fix 2, Zebra, apple, Éclair. A group
   "Café" that's spelled once with a combining accent becomes two steps that look the same.

## 2027-01-07, a second review, of commit b69e97b
No new bug was found. The code hasn't changed, so the bug and the questions above are still open.

### What was tried
- 1,500 bills built from known shares, 400 of them with 9 to 12 steps. Every step, line and member was
  right. Adding a correction that does nothing, or reordering the JSON's keys, moved no cent.
- 15,000 damaged copies of the March example. None gave a panic or broken JSON.
- Inputs named like numbers, numbers in quotes, two charges on a line, a line twice in one `of`, a key
  repeated by an escape, a byte order mark, UTF-16, and names with joiners or direction marks.
- Links, a folder, a slow pipe, closed input and output, odd file names, and misspelled options.
- Doing what a refusal asks, and hiding steps in a waterfall that the caller has edited.
- Time and memory in other shapes: 10,000 tiers, 12 groups of 10,000, groups of one, members that change
  every line, running subtotals, and 100,000 lines with odd cents at up to 10 steps. None took a minute.

### For the owner to decide
1. **One refusal asks for a group, but grouping the corrections that it names never helps.** Take 100
   calls in one graduated tier at 1.00. Dup A and Dup B each add -60, and Late events adds 50. The
   refusal is `with only "Dup A" and "Dup B" applied: no tier covers the quantity -20; group the
   corrections that only make sense together`. NOTES.md says that it asks for those to be grouped. But
   their group gives the same bill, and is refused in the same way. What works is to group Late events
   with Dup B, and the message doesn't mention Late events.
2. **The order of the formula's lines can move a step by a cent,** which NOTES.md says only of names.
   Take flat lines of `a` and of `b`, each followed by its own tax of `r` percent, with all three at 0.
   A sets `a` to -1, B sets `b` to 1, and C sets `r` to 5. A is -1.03 and B is +1.03. With `b`'s two
   lines first, they're -1.02 and +1.02. Both are within a cent of the exact shares.
3. **A correction that's entered twice, under two names, changes the other steps.** On the seat bill,
   set the seats to 12 and the price to 12. The price's step is -33.00. With a second correction that
   also sets the seats to 12, it's -34.00, with no warning. That is its Shapley value.
4. **`hide_zero` panics if the caller has trimmed a step's lines.** Explain the March example, drop the
   shares of 0.00 as the table does, and then call it. That breaks its `require`, but neither its comment
   nor README.md says to hide first.
5. **README.md's costs can be low by up to half.** It gives about 33 MB for each 1,000 lines at 12
   steps, but 4,100 lines took 261 MB, and 10,000 took 526 MB. It gives about 15 s "at worst" for 1,000
   lines with 12 groups of three, but they took 22 s when every member changed every line's quantity.
