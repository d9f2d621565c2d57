#!/bin/sh
# Runs the built program on a stocktake of half a million fish in 20,000 groups, which finds some
# tanks over their limits, and checks that its reports account for every fish.
set -eu

groups=$(awk 'BEGIN {
  split("N G M C", prefix); split("30 70 90 10", tanks); split("0.1 1.5 7 10", kg)
  split("5 20 70 80", age); split("unchecked male female female", reading)
  for (at = 0; at < 20000; at++) {
    stage = at % 4 + 1
    printf "%s{\"tank\": \"%s%d\", \"fish\": 25, ", at ? "," : "", prefix[stage], int(at / 4) % tanks[stage] + 1
    printf "\"kg_each\": %s, \"age_months\": %d, \"read_as\": \"%s\"}\n", kg[stage], age[stage], reading[stage]
  }
}')

cat > farm.json <<JSON
{
  "first_year": 2030, "last_year": 2031, "steady_from_year": 2031,
  "tanks": [
    {"name": "N", "count": 30, "stage": "nursery", "cubic_meters": 100, "max_kg_per_cubic_meter": 25, "water_celsius": [20]},
    {"name": "G", "count": 70, "stage": "growing", "cubic_meters": 100, "max_kg_per_cubic_meter": 50, "water_celsius": [20]},
    {"name": "M", "count": 90, "stage": "maturing", "cubic_meters": 100, "max_kg_per_cubic_meter": 50, "water_celsius": [19]},
    {"name": "C", "count": 10, "stage": "cooling", "cubic_meters": 50, "max_kg_per_cubic_meter": 50, "water_celsius": [9]}
  ],
  "species": {
    "female_kg_by_month": [[0, 0], [3, 0.02], [12, 1], [48, 7], [180, 18]],
    "male_kg_by_month": [[0, 0], [3, 0.02], [12, 1], [48, 6], [180, 12]],
    "pace_by_celsius": [[4, 0], [20, 1]],
    "growth_spread_percent": 18,
    "feed_per_kg_gained_by_kg": [[0, 1.3]],
    "monthly_upkeep_feed_percent": 1.5,
    "yearly_death_percent_by_kg": [[0.02, 25], [3, 2]],
    "eggs": {"ripe_at_months": 72, "ripening_spread_percent": 13, "stay_ripe_months": 5,
      "ripe_again_after_months": 18, "caviar_percent": 11}
  },
  "checks": {"sex_unclear_percent": 15, "sex_wrong_percent": 4, "ripe_missed_percent": 10},
  "rules": {
    "sorting_months": [1, 4, 7, 10], "leave_nursery_kg": 0.4, "check_sex_from_kg": 3.5,
    "sell_males_from_kg": 4, "check_eggs_from_months": 60, "give_up_at_months": 110,
    "thin_above_percent": 80, "cooling_months": 2, "cooling_max_celsius": 10
  },
  "plans": [{"name": "wait", "purchases": []}],
  "stocktake": {"month": "2030-07", "groups": [$groups]}
}
JSON

"$PROGRAM" years farm.json wait | tr -d , > years.txt
"$PROGRAM" moves farm.json wait | tr -d , > moves.txt
"$PROGRAM" compare farm.json --runs 1 | tr -d , > compare.txt

expect_same() {
  [ -n "$2" ] && [ "$2" = "$3" ] || { echo "$1: '$2' is not '$3'"; exit 1; }
}

# Prints one column of the yearly table in years.txt.
yearly() { awk -v column="$1" '/^203[01] / { print $column }' years.txt; }
total() { awk '{ sum += $1 } END { print sum + 0 }'; }

expect_same heading "$(head -n 1 years.txt)" "On hand at the start of 2030-07: 500000 fish"
expect_same "on hand" 500000 "$(awk 'NR >= 3 && NR <= 202 { print $3 }' years.txt | total)"
expect_same overload "C10 cooling 12500 125000.0 !5000%" "$(sed -n 202p years.txt | tr -s ' ')"
expect_same bought 0 "$(yearly 2 | total)"
gone=$({ yearly 3; yearly 4; yearly 5; } | total)
expect_same "every fish" 500000 $((gone + $(yearly 6 | tail -n 1)))
expect_same harvested "$(yearly 4 | total)" "$(awk '/ harvest / { print $5 }' moves.txt | total)"
expect_same arrivals 0 "$(grep -c ' deliver ' moves.txt || true)"
expect_same caviar "$(yearly 9)" "$(awk '/^203[01]  / { print $2 }' compare.txt)"
grep -q '^wait runs out of space' compare.txt
