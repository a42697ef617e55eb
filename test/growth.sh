#!/bin/sh
# Runs the built program, $PROGRAM, on very large bills. Each takes under a second of CPU time, and
# would take minutes if the time grew with the square of its size.
set -eu

explain() {
  (ulimit -t 20 && exec "$PROGRAM" bill.json > table) || { echo "failed or too slow: $1"; exit 1; }
}

# An itemized bill, on which the price and the usage were both corrected. Each line has an odd cent.
awk 'BEGIN {
  printf "{\"formula\":["
  for (i = 0; i < 150000; i++)
    printf "%s{\"name\":\"call %d\",\"charge\":{\"per_unit\":{\"quantity\":\"minutes\",\"price\":\"price\"}}}", (i ? "," : ""), i
  printf "],\"inputs\":{\"minutes\":1,\"price\":0.01},\"corrections\":["
  printf "{\"name\":\"price\",\"set\":{\"price\":0.02}},{\"name\":\"usage\",\"set\":{\"minutes\":2}}]}"
}' > bill.json
explain "an itemized bill"
test "$(grep -c '^[a-z]*  *+2,250\.00 ' table)" = 2
