// Farms and helpers for the tests.
import time
import ./farm {
  Age, CalendarMonth, Farm, FishCount, FishGroup, FishGroups, FishWeight, Name, Plan, Purchase,
  ReadAs, Stage, Stocktake, TankCount, TankGroup, Water,
}
import ./farm_file
import ./stock { Kg, Weight }

pub const example_file: Str = embed "../examples/farm.json"
pub const working_example_file: Str = embed "../examples/working_farm.json"

// A farm with no luck in it, whose numbers can be worked out by hand. Every fish is a female, who
// arrives at 1 kg, gains 1 kg a month in warm water and none in cool, and is ripe at 10 months.
pub const plain_file = `
  {
    "first_year": 2030, "last_year": 2031, "steady_from_year": 2030,
    "tanks": [
      {"name": "N", "stage": "nursery", "cubic_meters": 10, "max_kg_per_cubic_meter": 10, "water_celsius": [20]},
      {"name": "G", "count": 2, "stage": "growing", "cubic_meters": 10, "max_kg_per_cubic_meter": 10, "water_celsius": [20]},
      {"name": "M", "stage": "maturing", "cubic_meters": 20, "max_kg_per_cubic_meter": 10, "water_celsius": [20]},
      {"name": "C", "stage": "cooling", "cubic_meters": 15, "max_kg_per_cubic_meter": 10, "water_celsius": [8]}
    ],
    "species": {
      "female_percent": 100,
      "female_kg_by_month": [[0, 0], [128, 128]],
      "male_kg_by_month": [[0, 0], [128, 128]],
      "pace_by_celsius": [[10, 0], [20, 1]],
      "growth_spread_percent": 0,
      "feed_per_kg_gained_by_kg": [[0, 2]],
      "monthly_upkeep_feed_percent": 0,
      "yearly_death_percent_by_kg": [[0, 0]],
      "eggs": {"ripe_at_months": 10, "ripening_spread_percent": 0, "stay_ripe_months": 4,
        "ripe_again_after_months": 6, "caviar_percent": 10}
    },
    "checks": {"sex_unclear_percent": 0, "sex_wrong_percent": 0, "ripe_missed_percent": 0},
    "rules": {
      "sorting_months": [1, 4, 7, 10], "leave_nursery_kg": 3, "check_sex_from_kg": 6,
      "sell_males_from_kg": 8, "check_eggs_from_months": 9, "give_up_at_months": 22,
      "thin_above_percent": 80, "cooling_months": 2, "cooling_max_celsius": 10
    },
    "plans": [
      {"name": "ten", "purchases": [{"first": "2030-01", "fish": 10, "kg_each": 1, "age_months": 1}]},
      {"name": "twenty", "purchases": [{"first": "2030-01", "fish": 20, "kg_each": 1, "age_months": 1}]}
    ]
  }
  `

// The plain farm's tanks. They hold 100 kg each, but for 200 kg in maturing and 150 kg in cooling.
pub const nursery = 0
pub const growing_1 = 1
pub const growing_2 = 2
pub const maturing = 3
pub const cooling = 4

// Positions in its file's `tanks`, where the two growing tanks are one group.
pub const nursery_group = 0
pub const cooling_group = 3

pub type PlainTank = Int where nursery <= it <= cooling
pub type UpTo12 = Int where 1 <= it <= 12

pub fn plain_farm() -> Farm {
  farm_file.parse(plain_file) catch e { panic("{e.message}") }
}

pub fn example_farm() -> Farm {
  farm_file.parse(example_file) catch e { panic("{e.message}") }
}

pub fn working_example_farm() -> Farm {
  farm_file.parse(working_example_file) catch e { panic("{e.message}") }
}

pub fn one_tank(
  name: Str,
  stage: Stage,
  limit_kg: F64,
  water_celsius: Water = [20.0],
) -> TankGroup {
  TankGroup { name, stage, cubic_meters: 1.0, max_kg_per_cubic_meter: limit_kg, water_celsius }
}

// Like tanks, which are numbered from 1, as in G1 and G2.
pub fn like_tanks(
  count: TankCount,
  name: Str,
  stage: Stage,
  limit_kg: F64,
  water_celsius: Water = [20.0],
) -> TankGroup {
  TankGroup { ..one_tank(name, stage, limit_kg, water_celsius), count }
}

pub fn in_2030(month: CalendarMonth) -> time.YearMonth { time.YearMonth { year: 2030, month } }

pub fn buy(
  month: CalendarMonth,
  fish: FishCount,
  kg_each: FishWeight,
  age_months: Age,
  tank: Name? = none,
) -> Purchase {
  Purchase { first: in_2030(month), fish, kg_each, age_months, tank }
}

pub fn counted(
  tank: Name,
  fish: FishCount,
  kg_each: FishWeight,
  age_months: Age,
  read_as: ReadAs,
) -> FishGroup {
  FishGroup { tank, fish, kg_each, age_months, read_as }
}

// A stocktake in this month of 2030.
pub fn stocktake_in(month: CalendarMonth, groups: FishGroups) -> Stocktake {
  Stocktake { month: in_2030(month), groups }
}

// A farm that runs for 2030 and sorts in April. Its females don't grow, and are ripe at 60 months
// in any water. Nothing else moves them on. A stage that isn't given a tank gets one of 200 kg.
pub fn still_farm(tanks: [TankGroup], purchases: [Purchase]) -> Farm {
  var farm = Farm { ..plain_farm(), last_year: 2030, tanks, plans: [Plan { name: "p", purchases }] }
  for spare in [
    one_tank("N", :nursery, 200.0),
    one_tank("G", :growing, 200.0),
    one_tank("M", :maturing, 200.0),
    one_tank("C", :cooling, 200.0, [8.0]),
  ] {
    if not tanks.any(tank => tank.stage == spare.stage) { farm.tanks.push(spare) }
  }

  farm.species.female_kg_by_month = [(0.0, 0.0)]
  farm.species.pace_by_celsius = [(0.0, 1.0)]
  farm.species.eggs.ripe_at_months = 60
  farm.species.eggs.stay_ripe_months = 5
  farm.species.eggs.ripe_again_after_months = 18
  farm.rules = farm.Rules {
    ..farm.rules,
    sorting_months: [4],
    leave_nursery_kg: 100,
    check_sex_from_kg: 100,
    sell_males_from_kg: 100,
    check_eggs_from_months: 60,
    give_up_at_months: 200,
    thin_above_percent: 100.0,
  }

  farm
}

// A still farm that sorts in January, just after a stocktake of these groups.
pub fn counted_farm(tanks: [TankGroup], groups: FishGroups) -> Farm {
  var farm = Farm { ..still_farm(tanks, []), stocktake: stocktake_in(1, groups) }
  farm.rules.sorting_months = [1]
  farm
}

// A report's lines, with single spaces between the columns.
pub fn squeezed(report: Str) -> List<Text> {
  report.lines().map(line => line.words().list().join(" "))
}

pub fn kilograms(count: Size) -> Weight { Kg.units(count * 1_000_000) }

pub fn is_near(value: F64, wanted: F64, margin: F64) -> Bool { (value - wanted).abs() < margin }
