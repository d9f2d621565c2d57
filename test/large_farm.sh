#!/bin/sh
# Runs the built program on a farm of 200 tanks that's offered half a million fish, and checks that
# its reports agree with each other. Then it offers a billion fish to one named tank.
set -eu
. "$(dirname "$0")/large_common.sh"

large_farm '"last_year": 2039, "steady_from_year": 2037,
  "plans": [{"name": "large", "purchases": [
    {"first": "2030-04", "every_months": 12, "fish": 50000, "kg_each": 0.02, "age_months": 3}
  ]}]' > farm.json

"$PROGRAM" years farm.json large --seed 5 > years.txt
"$PROGRAM" moves farm.json large --seed 5 > moves.txt
"$PROGRAM" compare farm.json --seed 5 --runs 1 > compare.txt

# Prints one column of the first table in years.txt.
yearly() { tr -d , < years.txt | awk -v column="$1" 'NR >= 3 && NR <= 12 { print $column }'; }
fish_in_moves() { tr -d , | awk '{ print $(NF - 3) }' | total; }

bought=$(yearly 2 | total)
sold=$(yearly 3 | total)
harvested=$(yearly 4 | total)
died=$(yearly 5 | total)
expect_same "every fish" "$bought" $((sold + harvested + died + $(yearly 6 | tail -n 1)))
expect_same deliveries 500000 "$(grep ' deliver ' moves.txt | fish_in_moves)"
expect_same bought "$bought" "$(grep ' deliver ' moves.txt | grep -v REFUSED | fish_in_moves)"
expect_same sold "$sold" "$(grep ' sell ' moves.txt | fish_in_moves)"
expect_same harvested "$harvested" "$(grep ' harvest ' moves.txt | fish_in_moves)"
expect_same refusals "$(grep REFUSED moves.txt | fish_in_moves).0" \
  "$(tr -d , < compare.txt | awk '/^large .*% / { print $4; exit }')"
expect_same caviar "$(yearly 9)" "$(tr -d , < compare.txt | awk '/^203[0-9]  / { print $2 }')"
grep -q '^large runs out of space' compare.txt

# Each of the 70 growing tanks holds 10,000 of these fish, and the named one is filled first.
large_farm '"last_year": 2030, "steady_from_year": 2030,
  "plans": [{"name": "large", "purchases": [
    {"first": "2030-04", "every_months": 12, "fish": 1000000000, "kg_each": 0.5, "age_months": 3, "tank": "G70"}
  ]}]' > named.json
"$PROGRAM" moves named.json large | grep ' deliver ' > named.txt
expect_same "named tank" "G70 10,000" "$(awk 'NR == 1 { print $4, $5 }' named.txt)"
expect_same "its stage" 700000 "$(grep ' G[0-9]' named.txt | fish_in_moves)"
expect_same diverted "Diverted for lack of room: 690,000 fish, first from G70 in 2030-04." \
  "$("$PROGRAM" years named.json large | tail -n 1)"
expect_same "turned away" 999300000 "$(grep 'shortage of growing' named.txt | fish_in_moves)"
