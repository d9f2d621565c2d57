{
  "first_year": 2030,
  "last_year": 2044,
  "steady_from_year": 2031,
  "tanks": [
    {"name": "N", "count": 3, "stage": "nursery", "cubic_meters": 20, "max_kg_per_cubic_meter": 25,
     "water_celsius": [20]},
    {"name": "G", "count": 4, "stage": "growing", "cubic_meters": 50, "max_kg_per_cubic_meter": 50,
     "water_celsius": [17, 17, 18, 19, 20, 21, 22, 22, 21, 20, 18, 17]},
    {"name": "M", "count": 5, "stage": "maturing", "cubic_meters": 80, "max_kg_per_cubic_meter": 60,
     "water_celsius": [16, 16, 17, 18, 19, 20, 21, 21, 20, 19, 17, 16]},
    {"name": "C", "count": 2, "stage": "cooling", "cubic_meters": 25, "max_kg_per_cubic_meter": 50,
     "water_celsius": [9]}
  ],
  "species": {
    "female_percent": 50,
    "female_kg_by_month": [[0, 0], [3, 0.02], [6, 0.2], [12, 1], [24, 3], [48, 7], [72, 10.5], [180, 18]],
    "male_kg_by_month": [[0, 0], [3, 0.02], [6, 0.2], [12, 1], [24, 2.9], [48, 6], [72, 8], [180, 12]],
    "pace_by_celsius": [[4, 0], [10, 0.25], [16, 0.75], [20, 1], [23, 1.05], [28, 0.3]],
    "growth_spread_percent": 18,
    "feed_per_kg_gained_by_kg": [[0.02, 0.9], [1, 1.1], [10, 1.5]],
    "monthly_upkeep_feed_percent": 1.5,
    "yearly_death_percent_by_kg": [[0.02, 25], [0.5, 6], [3, 2]],
    "eggs": {
      "ripe_at_months": 72,
      "ripening_spread_percent": 13,
      "stay_ripe_months": 5,
      "ripe_again_after_months": 18,
      "caviar_percent": 11
    }
  },
  "checks": {"sex_unclear_percent": 15, "sex_wrong_percent": 4, "ripe_missed_percent": 10},
  "rules": {
    "sorting_months": [1, 4, 7, 10],
    "leave_nursery_kg": 0.4,
    "check_sex_from_kg": 3.5,
    "sell_males_from_kg": 4,
    "check_eggs_from_months": 60,
    "give_up_at_months": 126,
    "thin_above_percent": 80,
    "cooling_months": 2,
    "cooling_max_celsius": 10
  },
  "stocktake": {"month": "2030-07", "groups": [
    {"tank": "N1", "fish": 320, "kg_each": 0.2, "age_months": 6, "read_as": "unchecked"},
    {"tank": "N2", "fish": 310, "kg_each": 0.2, "age_months": 6, "read_as": "unchecked"},
    {"tank": "N3", "fish": 320, "kg_each": 0.2, "age_months": 6, "read_as": "unchecked"},
    {"tank": "G1", "fish": 450, "kg_each": 1.9, "age_months": 18, "read_as": "unchecked"},
    {"tank": "G2", "fish": 440, "kg_each": 1.9, "age_months": 18, "read_as": "unchecked"},
    {"tank": "G3", "fish": 420, "kg_each": 3.3, "age_months": 30, "read_as": "unchecked"},
    {"tank": "G4", "fish": 210, "kg_each": 3.8, "age_months": 30, "read_as": "male"},
    {"tank": "M1", "fish": 220, "kg_each": 3.9, "age_months": 30, "read_as": "female"},
    {"tank": "M1", "fish": 240, "kg_each": 5.6, "age_months": 42, "read_as": "female"},
    {"tank": "M2", "fish": 190, "kg_each": 5.9, "age_months": 42, "read_as": "female"},
    {"tank": "M2", "fish": 240, "kg_each": 8.5, "age_months": 66, "read_as": "female"},
    {"tank": "M3", "fish": 420, "kg_each": 7.2, "age_months": 54, "read_as": "female"},
    {"tank": "M4", "fish": 180, "kg_each": 8.9, "age_months": 66, "read_as": "female"},
    {"tank": "M4", "fish": 110, "kg_each": 9.8, "age_months": 78, "read_as": "female", "development_months": 70},
    {"tank": "M5", "fish": 190, "kg_each": 10.2, "age_months": 78, "read_as": "female"},
    {"tank": "M5", "fish": 90, "kg_each": 11.4, "age_months": 90, "read_as": "female"},
    {"tank": "C1", "fish": 30, "kg_each": 10.6, "age_months": 78, "read_as": "female", "cool_months": 1},
    {"tank": "C2", "fish": 25, "kg_each": 11.5, "age_months": 90, "read_as": "female", "cool_months": 2}
  ]},
  "plans": [
    {"name": "wind-down", "purchases": []},
    {"name": "carry-on", "purchases": [
      {"first": "2031-04", "every_months": 12, "fish": 1000, "kg_each": 0.02, "age_months": 3}
    ]},
    {"name": "expand", "purchases": [
      {"first": "2030-10", "every_months": 6, "fish": 1000, "kg_each": 0.02, "age_months": 3}
    ]}
  ]
}
