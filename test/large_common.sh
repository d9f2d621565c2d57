# What the scripts for large farms share. This file has no #! line, so it isn't run as a test.

# Prints a farm of 200 tanks that starts in 2030. The argument is the rest of the file's fields.
large_farm() {
  cat <<JSON
{
  "first_year": 2030,
  "tanks": [
    {"name": "N", "count": 30, "stage": "nursery", "cubic_meters": 100, "max_kg_per_cubic_meter": 25, "water_celsius": [20]},
    {"name": "G", "count": 70, "stage": "growing", "cubic_meters": 100, "max_kg_per_cubic_meter": 50, "water_celsius": [20]},
    {"name": "M", "count": 90, "stage": "maturing", "cubic_meters": 100, "max_kg_per_cubic_meter": 50, "water_celsius": [19]},
    {"name": "C", "count": 10, "stage": "cooling", "cubic_meters": 50, "max_kg_per_cubic_meter": 50, "water_celsius": [9]}
  ],
  "species": {
    "female_kg_by_month": [[0, 0], [3, 0.02], [12, 1], [48, 7], [180, 18]],
    "male_kg_by_month": [[0, 0], [3, 0.02], [12, 1], [48, 6], [180, 12]],
    "pace_by_celsius": [[4, 0], [20, 1]],
    "growth_spread_percent": 18,
    "feed_per_kg_gained_by_kg": [[0, 1.3]],
    "monthly_upkeep_feed_percent": 1.5,
    "yearly_death_percent_by_kg": [[0.02, 25], [3, 2]],
    "eggs": {"ripe_at_months": 72, "ripening_spread_percent": 13, "stay_ripe_months": 5,
      "ripe_again_after_months": 18, "caviar_percent": 11}
  },
  "checks": {"sex_unclear_percent": 15, "sex_wrong_percent": 4, "ripe_missed_percent": 10},
  "rules": {
    "sorting_months": [1, 4, 7, 10], "leave_nursery_kg": 0.4, "check_sex_from_kg": 3.5,
    "sell_males_from_kg": 4, "check_eggs_from_months": 60, "give_up_at_months": 110,
    "thin_above_percent": 80, "cooling_months": 2, "cooling_max_celsius": 10
  },
  $1
}
JSON
}

expect_same() {
  [ -n "$2" ] && [ "$2" = "$3" ] || { echo "$1: '$2' is not '$3'"; exit 1; }
}

total() { awk '{ sum += $1 } END { print sum + 0 }'; }
