#!/bin/sh
# Runs the built program, $PROGRAM, on the most corrections that it takes and a long invoice.
set -eu

# Writes a bill whose lines each charge a cent, but only once two corrections are both applied. That
# is the hardest case for rounding, since every line has a cent that can't be split.
bill() {
  printf '{"formula":['
  seq "$1" | awk '{
    printf "%s{\"name\":\"line %d\",\"charge\":{\"per_unit\":{\"quantity\":\"x%d\",\"price\":\"x%d\"}}}",
      (NR > 1 ? "," : ""), NR, NR % 12, (NR + 1) % 12
  }'
  printf '],"inputs":{%s},' "$(seq -s , -f '"x%g":0' 0 11)"
  printf '"corrections":[%s]}' "$(echo "$2" | sed 's/.*/{"name":"fix &","set":{"x&":0.1}}/' | paste -s -d , -)"
}

bill 1200 "$(seq 0 11)" > forward.json
bill 1200 "$(seq 11 -1 0)" > backward.json
"$PROGRAM" forward.json > forward
"$PROGRAM" < backward.json > backward
cmp forward backward

# Each correction has half of 200 lines.
test "$(grep -c '^fix [0-9]*  *+1\.00 ' forward)" = 12
grep -q '^Restated bill  *+12\.00  *12\.00$' forward
"$PROGRAM" --json forward.json | grep '"difference_cents": 1200,' > /dev/null

bill 1 "$(seq 0 12)" > too_many.json
code=0
"$PROGRAM" too_many.json 2> err || code=$?
test "$code" = 1
grep -q 'group related ones' err

# The most work that groups can ask for: 12 of them, with three members each, which are all split.
members() {
  awk '{
    for (i = 1; i <= 3; i++)
      printf "%s{\"name\":\"%d.%d\",\"group\":\"fix %d\",\"add\":{\"x%d\":%d}}",
        (NR + i > 2 ? "," : ""), $1, i, $1, $1, i
  }'
}

bill 120 0 | sed "s/\"corrections\":.*/\"corrections\":[$(seq 0 11 | members)]}/" > groups.json
"$PROGRAM" groups.json > groups

# Each group has half of 20 lines of 36.00, and its members have 1, 2 and 3 sixths of that.
test "$(grep -c '^fix [0-9]*  *+360\.00 ' groups)" = 12
for member in 1 2 3; do
  test "$(grep -c "^  of which [0-9]*\.$member  *+$((member * 60))\.00$" groups)" = 12
done
