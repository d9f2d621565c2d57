#!/bin/sh
# Runs the built program on a stocktake of half a million fish in 20,000 groups, which finds some
# tanks over their limits, and checks that its reports account for every fish.
set -eu
. "$(dirname "$0")/large_common.sh"

groups=$(awk 'BEGIN {
  split("N G M C", prefix); split("30 70 90 10", tanks); split("0.1 1.5 7 10", kg)
  split("5 20 70 80", age); split("unchecked male female female", reading)
  for (at = 0; at < 20000; at++) {
    stage = at % 4 + 1
    printf "%s{\"tank\": \"%s%d\", \"fish\": 25, ", at ? "," : "", prefix[stage], int(at / 4) % tanks[stage] + 1
    printf "\"kg_each\": %s, \"age_months\": %d, \"read_as\": \"%s\"}\n", kg[stage], age[stage], reading[stage]
  }
}')

large_farm '"last_year": 2031, "steady_from_year": 2031,
  "plans": [{"name": "wait", "purchases": []}],
  "stocktake": {"month": "2030-07", "groups": ['"$groups"']}' > farm.json

"$PROGRAM" years farm.json wait | tr -d , > years.txt
"$PROGRAM" moves farm.json wait | tr -d , > moves.txt
"$PROGRAM" compare farm.json --runs 1 | tr -d , > compare.txt

# Prints one column of the yearly table in years.txt.
yearly() { awk -v column="$1" '/^203[01] / { print $column }' years.txt; }

expect_same heading "$(head -n 1 years.txt)" "On hand at the start of 2030-07: 500000 fish"
expect_same "on hand" 500000 "$(awk 'NR >= 3 && NR <= 202 { print $3 }' years.txt | total)"
expect_same overload "C10 cooling 12500 125000.0 !5000%" "$(sed -n 202p years.txt | tr -s ' ')"
expect_same bought 0 "$(yearly 2 | total)"
gone=$({ yearly 3; yearly 4; yearly 5; } | total)
expect_same "every fish" 500000 $((gone + $(yearly 6 | tail -n 1)))
expect_same harvested "$(yearly 4 | total)" "$(awk '/ harvest / { print $5 }' moves.txt | total)"
expect_same arrivals 0 "$(grep -c ' deliver ' moves.txt || true)"
expect_same caviar "$(yearly 9)" "$(awk '/^203[01]  / { print $2 }' compare.txt)"
grep -q '^wait runs out of space' compare.txt
