#!/bin/sh
# Runs the built program, $PROGRAM, on a short bill with a long price list that no line reads. Each
# run takes under a second of CPU time, unless the list is handled again for each combination.
set -eu

# Writes a bill of 20 lines and 12 steps, with $2 unread inputs. Each step is a group of $1, or a lone
# correction if that's 1. If $3 is "set" or "add", the first correction does that to all those inputs.
bill() {
  awk -v size="$1" -v unread="$2" -v change="$3" '
    function prices(value,   i) {
      for (i = 0; i < unread; i++) printf "%s\"sku %d\":%s", (i ? "," : ""), i, value
    }
    BEGIN {
      printf "{\"formula\":["
      for (i = 0; i < 20; i++)
        printf "%s{\"name\":\"L%d\",\"charge\":{\"per_unit\":{\"quantity\":\"x%d\",\"price\":\"x%d\"}}}",
          (i ? "," : ""), i, i % 12, (i + 1) % 12
      printf "],\"inputs\":{"
      prices("1.25")
      for (i = 0; i < 12; i++) printf "%s\"x%d\":10", (i + unread ? "," : ""), i
      printf "},\"corrections\":["
      for (i = 0; i < 12; i++) for (j = 1; j <= size; j++) {
        printf "%s{\"name\":\"%d.%d\",\"add\":{\"x%d\":%d", (i + j > 1 ? "," : ""), i, j, i, j
        if (change == "add" && i + j == 1) { printf ","; prices("0.25") }
        printf "}"
        if (size > 1) printf ",\"group\":\"g%d\"", i
        if (change == "set" && i + j == 1) { printf ",\"set\":{"; prices("1.50"); printf "}" }
        printf "}"
      }
      printf "]}"
    }' > bill.json
}

explain() { (ulimit -t 5 && exec "$PROGRAM" "$1"); }

for size in 1 3; do
  bill "$size" 0 none
  explain bill.json > expected
  for change in none add set; do
    bill "$size" 100000 "$change"
    explain bill.json > table || { echo "failed or too slow: steps of $size, $change"; exit 1; }
    cmp expected table
  done
done

grep -q '^Original bill  *2,000\.00$' table
grep -q '^Restated bill  *+3,120\.00  *5,120\.00$' table

# A contradiction over one of those inputs is still refused.
sed 's/"name":"7\.2",/&"set":{"sku 99999":2},/' bill.json > contradiction.json
code=0
explain contradiction.json 2> err || code=$?
test "$code" = 1
grep -q '"0.1" and "7.2" both set "sku 99999", .*; remove one of them$' err
