#!/bin/sh
# Runs the built program on a farm of 200 tanks that's offered half a million fish, and checks that
# its reports agree with each other. Then it offers a billion fish to one named tank.
set -eu

cat > farm.json <<'JSON'
{
  "first_year": 2030, "last_year": 2039, "steady_from_year": 2037,
  "tanks": [
    {"name": "N", "count": 30, "stage": "nursery", "cubic_meters": 100, "max_kg_per_cubic_meter": 25, "water_celsius": [20]},
    {"name": "G", "count": 70, "stage": "growing", "cubic_meters": 100, "max_kg_per_cubic_meter": 50, "water_celsius": [20]},
    {"name": "M", "count": 90, "stage": "maturing", "cubic_meters": 100, "max_kg_per_cubic_meter": 50, "water_celsius": [19]},
    {"name": "C", "count": 10, "stage": "cooling", "cubic_meters": 50, "max_kg_per_cubic_meter": 50, "water_celsius": [9]}
  ],
  "species": {
    "female_kg_by_month": [[0, 0], [3, 0.02], [12, 1], [48, 7], [180, 18]],
    "male_kg_by_month": [[0, 0], [3, 0.02], [12, 1], [48, 6], [180, 12]],
    "pace_by_celsius": [[4, 0], [20, 1]],
    "growth_spread_percent": 18,
    "feed_per_kg_gained_by_kg": [[0, 1.3]],
    "monthly_upkeep_feed_percent": 1.5,
    "yearly_death_percent_by_kg": [[0.02, 25], [3, 2]],
    "eggs": {"ripe_at_months": 72, "ripening_spread_percent": 13, "stay_ripe_months": 5,
      "ripe_again_after_months": 18, "caviar_percent": 11}
  },
  "checks": {"sex_unclear_percent": 15, "sex_wrong_percent": 4, "ripe_missed_percent": 10},
  "rules": {
    "sorting_months": [1, 4, 7, 10], "leave_nursery_kg": 0.4, "check_sex_from_kg": 3.5,
    "sell_males_from_kg": 4, "check_eggs_from_months": 60, "give_up_at_months": 110,
    "thin_above_percent": 80, "cooling_months": 2, "cooling_max_celsius": 10
  },
  "plans": [{"name": "large", "purchases": [
    {"first": "2030-04", "every_months": 12, "fish": 50000, "kg_each": 0.02, "age_months": 3}
  ]}]
}
JSON

"$PROGRAM" years farm.json large --seed 5 > years.txt
"$PROGRAM" moves farm.json large --seed 5 > moves.txt
"$PROGRAM" compare farm.json --seed 5 --runs 1 > compare.txt

expect_same() {
  [ -n "$2" ] && [ "$2" = "$3" ] || { echo "$1: '$2' is not '$3'"; exit 1; }
}

# Prints one column of the first table in years.txt.
yearly() { tr -d , < years.txt | awk -v column="$1" 'NR >= 3 && NR <= 12 { print $column }'; }
total() { awk '{ sum += $1 } END { print sum + 0 }'; }
fish_in_moves() { tr -d , | awk '{ print $(NF - 3) }' | total; }

bought=$(yearly 2 | total)
sold=$(yearly 3 | total)
harvested=$(yearly 4 | total)
died=$(yearly 5 | total)
expect_same "every fish" "$bought" $((sold + harvested + died + $(yearly 6 | tail -n 1)))
expect_same deliveries 500000 "$(grep ' deliver ' moves.txt | fish_in_moves)"
expect_same bought "$bought" "$(grep ' deliver ' moves.txt | grep -v REFUSED | fish_in_moves)"
expect_same sold "$sold" "$(grep ' sell ' moves.txt | fish_in_moves)"
expect_same harvested "$harvested" "$(grep ' harvest ' moves.txt | fish_in_moves)"
expect_same refusals "$(grep REFUSED moves.txt | fish_in_moves).0" \
  "$(tr -d , < compare.txt | awk '/^large .*% / { print $4; exit }')"
expect_same caviar "$(yearly 9)" "$(tr -d , < compare.txt | awk '/^203[0-9]  / { print $2 }')"
grep -q '^large runs out of space' compare.txt

# Each of the 70 growing tanks holds 10,000 of these fish, and the named one is filled first.
sed 's/"last_year": 2039/"last_year": 2030/; s/"steady_from_year": 2037/"steady_from_year": 2030/
  s/"fish": 50000, "kg_each": 0.02/"fish": 1000000000, "kg_each": 0.5, "tank": "G70"/' farm.json > named.json
"$PROGRAM" moves named.json large | grep ' deliver ' > named.txt
expect_same "named tank" "G70 10,000" "$(awk 'NR == 1 { print $4, $5 }' named.txt)"
expect_same "its stage" 700000 "$(grep ' G[0-9]' named.txt | fish_in_moves)"
expect_same diverted "Diverted for lack of room: 690,000 fish, first from G70 in 2030-04." \
  "$("$PROGRAM" years named.json large | tail -n 1)"
expect_same "turned away" 999300000 "$(grep 'shortage of growing' named.txt | fish_in_moves)"
