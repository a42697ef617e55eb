# Reviews

## 2027-01-07, of commit 7316fe2
No wrong figure, lost step or panic was found. There's one bug, which is about time.

### What was tried
- 10,000 random bills, against a new model in exact fractions. They had every kind of charge, groups,
  ties and up to 8 corrections, and about 6,000 were explained and the rest refused. The figures,
  members, table and `--hide-zero` all agreed, and shuffling the corrections changed nothing.
- The edges of tiers, of the limits of 12 and 14, of half a cent and of 64 bits.
- Odd JSON (repeated, misspelled, null, cut short, doubled, huge exponents), odd names (empty, control
  characters, quotes, other scripts), a full disk, and the program piped into itself.
- The library from another project: README.md's sample, `Number.read`, JSON round trips, hiding twice.
- Times, with up to 20,000 lines or 150,000 inputs, at 12 steps.

### Bug: inputs that no line reads make a short grouped bill take minutes
A caller passes its whole price list as `inputs`, for a bill of 20 lines with 12 groups of three:

```sh
python3 - 100000 > bill.json <<'END'
import json, sys
inputs = {f"x{i}": 10 for i in range(12)}
inputs.update({f"sku_{i}_price": 1.25 for i in range(int(sys.argv[1]))})
formula = [{"name": f"L{i}", "charge": {"per_unit": {"quantity": f"x{i % 12}", "price": f"x{(i + 1) % 12}"}}}
           for i in range(20)]
corrections = [{"name": f"c{g}.{m}", "group": f"g{g}", "add": {f"x{g}": m + 1}}
               for g in range(12) for m in range(3)]
print(json.dumps({"formula": formula, "inputs": inputs, "corrections": corrections}))
END
time tmp/main bill.json
```

**Right:** under a second. No line reads the extra inputs and no correction changes them, so the table
is the same without them. README.md says "At worst, with 12 groups of three, 20 lines take about
0.3 s", and doesn't say that inputs cost anything.

**Seen:** the right table, after two minutes.

| Extra inputs | 0 | 1,000 | 10,000 | 50,000 | 100,000 |
|-|-|-|-|-|-|
| Seconds | 0.25 | 1.4 | 14 | 63 | 121 |

It's milder with 12 corrections and no groups: 150,000 extra inputs take 3.6 s, against 0.01 s.

### For the owner to decide
The seat bill is one line, Seats, which is 10 seats at 15.

1. **`--hide-zero` leaves empty bars under a minimum spend** (the open question in NOTES.md). Give the
   seat bill a `minimum_spend` line of 500, add 2 seats, and set the price to 12. Both steps are 0.00
   and both stay, though the ticket asks for such bars to go. With the same 500 as the line's
   `minimum`, both go.
2. **A name can decide which steps are hidden,** since it decides who gets an odd cent. Take lines of
   `a` × `b` and `a` × `c`, with all three at 0. A sets `a` to 1, M sets `b` to 0.01, and N sets `c`
   to -0.01. A is hidden, and M and N are shown. Rename A to Z, and M and N are hidden, while Z stays
   as an empty bar, with lines of +0.01 and -0.01.
3. **A `cap` doesn't limit a discount.** Give the seat bill a `percent` line with a rate of -50 and a
   `cap` of 20. The discount is 75.00, with no warning. "Up to 20 off" has to be written as a
   `minimum` of -20, which README.md doesn't say.
4. **`per_unit` prices a negative quantity,** as NOTES.md says. Two corrections that each remove 8 of
   the 10 seats give a bill of -90.00, with no warning. A tiered line would refuse that.
5. **Names are compared byte by byte.** `hidden` runs Fix 10, Fix 2, Zebra, apple, Éclair. A group
   "Café" that's spelled once with a combining accent becomes two steps that look the same.
