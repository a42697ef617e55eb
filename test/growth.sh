#!/bin/sh
# Runs the built program, $PROGRAM, on very large bills. Each takes about a second of CPU time, and
# would take minutes if the time grew with the square of its size.
set -eu

# Takes what to call the bill, and then any options.
explain() {
  what=$1
  shift
  (ulimit -t 20 && exec "$PROGRAM" "$@" bill.json > table) || { echo "failed or too slow: $what"; exit 1; }
}

# An itemized bill, on which the price and the usage were both corrected. Each line has an odd cent.
awk 'BEGIN {
  printf "{\"formula\":["
  for (i = 0; i < 150000; i++)
    printf "%s{\"name\":\"call %d\",\"charge\":{\"per_unit\":{\"quantity\":\"minutes\",\"price\":\"price\"}}}", (i ? "," : ""), i
  printf "],\"inputs\":{\"minutes\":1,\"price\":0.01},\"corrections\":["
  printf "{\"name\":\"price\",\"set\":{\"price\":0.02}},{\"name\":\"usage\",\"set\":{\"minutes\":2}}]}"
}' > bill.json
explain "an itemized bill"
test "$(grep -c '^[a-z]*  *+2,250\.00 ' table)" = 2

# The same bill, with a correction that changes nothing. Hiding that step looks at every line.
sed 's/"corrections":\[/&{"name":"audit"},/' bill.json > audited.json
mv audited.json bill.json
explain "an itemized bill with a hidden step" --hide-zero
test "$(grep -c '^[a-z]*  *+2,250\.00 ' table)" = 2
test "$(grep audit table)" = "No change: audit"

# Writes a bill that is large in one way. Correction j takes the input xj from 0 to 0.1, so a line that
# multiplies two of those inputs has a cent that can't be split.
bill() {
  awk -v shape="$1" -v count="$2" -v size=150000 '
    function list(item, n,   i) {
      for (i = 0; i < n; i++) { printf "%s", (i ? "," : ""); printf item, i }
    }
    function line(i, a, b) {
      printf ",{\"name\":\"%d\",\"charge\":{\"per_unit\":{\"quantity\":\"x%d\",\"price\":\"x%d\"}}}", i, a, b
    }
    BEGIN {
      srand(1)
      printf "{\"formula\":[{\"name\":\"tiers\",\"charge\":{\"graduated\":{\"quantity\":%d,\"tiers\":[", size
      if (shape == "tiers") { list("{\"up_to\":%d,\"price\":\"x0\"}", size); printf "," }
      printf "{\"price\":0}]}}}"
      for (i = 0; i < size; i++) {
        link = int(i * (count - 1) / size)
        if (shape == "pairs") line(i, int(rand() * count), int(rand() * count))
        if (shape == "star") line(i, 0, link + 1)
        if (shape == "chain") line(i, link, link + 1)
        if (shape == "backward chain") line(i, count - 2 - link, count - 1 - link)
        if (shape == "subtotal") line(i, 0, 0)
      }
      printf ",{\"name\":\"tax\",\"charge\":{\"percent\":{\"rate\":10,\"of\":["
      if (shape == "subtotal") list("\"%d\"", size)
      printf "]}}}],\"inputs\":{"
      list("\"x%d\":0", shape == "changes" ? size : count)
      printf "},\"corrections\":["
      for (j = 0; j < count; j++) {
        printf "%s{\"name\":\"%d\",\"add\":{", (j ? "," : ""), j
        if (shape == "changes") list("\"x%d\":0.1", size); else printf "\"x%d\":0.1", j
        printf "}}"
      }
      printf "]}"
    }' > bill.json
}

for shape in tiers subtotal changes pairs star chain "backward chain"; do
  for count in 3 5; do
    bill "$shape" "$count"
    explain "$shape, with $count corrections"
  done
done

# Writes a bill with a group of $1 members, and $2 other steps. Each member has an input of its own
# to set, and adds to one that another member sets.
group() {
  awk -v members="$1" -v others="$2" 'BEGIN {
    printf "{\"formula\":[{\"name\":\"fee\",\"charge\":{\"flat\":\"fee\"}}],\"inputs\":{\"fee\":0"
    for (i = 0; i < members; i++) printf ",\"x%d\":0", i
    printf "},\"corrections\":[{\"name\":\"reset\",\"group\":\"all\",\"set\":{\"fee\":0}}"
    for (i = 1; i < members; i++)
      printf ",{\"name\":\"%d\",\"group\":\"all\",\"set\":{\"x%d\":1},\"add\":{\"fee\":1}}", i, i
    for (i = 0; i < others; i++) printf ",{\"name\":\"other %d\"}", i
    printf "]}"
  }' > bill.json
}

group 150000 3
explain "a very large group"
grep -q '^all  *+149,999\.00 ' table
test "$(grep -c '^  of which [0-9a-z]*$' table)" = 150000

group 1 150000
code=0
(ulimit -t 20 && exec "$PROGRAM" bill.json 2> err) || code=$?
test "$code" = 1
grep -q '150001 steps are too many' err
