// What compare concludes about a plan.
import time
import server/scenarios { CommandResult }
import ../farm { Plan, Purchase }
import ../main { run_on }
import ../samples { buy, example_farm, like_tanks, one_tank, still_farm }

with scenarios

// The late fish would outgrow the nursery in 2032.
test "a plan is said to fit only through last_year, and in the runs that were tried" {
  var farm = still_farm([one_tank("N", :nursery, 100.0)], [])
  farm.last_year = 2031
  farm.species.female_kg_by_month = [(0.0, 0.0), (120.0, 60.0)]
  farm.plans = [("late", 7), ("early", 1)].map(((name, month)) => {
    first = time.YearMonth { year: 2031, month }
    Plan { name, purchases: [Purchase { ..buy(1, 20, 1, age_months: 0), first }] }
  })

  expect run_on(farm, "compare farm.json --runs 3").stdout.lines().last_items(5) == [
    "late fits the farm through 2031, in 3 of 3 runs.",
    "  No caviar in these years.",
    "early runs out of space.",
    "  Overcrowded in 3 of 3 runs, from as early as 2031-09 (tank N, seed 1).",
    "  No caviar in these years.",
  ]
}

test "the seed that compare names shows the same overcrowding in years" {
  var farm = example_farm()
  for edit group in farm.tanks {
    if group.stage == :growing { group.cubic_meters = 0.5 }
  }

  for at, fish in [15, 25, 35] { farm.plans[at].purchases[0].fish = fish }
  report = run_on(farm, "compare farm.json --runs 4 --seed 30").stdout
  words = words_after(report, "steady runs out of space.\n  Overcrowded in ")
  [_, "of", "4", "runs,", "from", "as", "early", "as", month, "(tank", tank, "seed", seed, ..] =
    words else panic("{report}")
  years = run_on(farm, "years farm.json steady --seed {seed.trim_suffix(").")}").stdout
  expect years.contains("Overcrowded: first {tank.trim_suffix(",")} in {month},")
}

fn words_after(text: Str, start: Str) -> List<Str> {
  (text.cut_text(start).1 else panic("{text}")).words().list()
}

test "a verdict lists overcrowding, refusals and diversions, from the seed that was given" {
  yearly = Purchase { ..buy(2, 4, 8, age_months: 58), every_months: 12 }
  lumpy = Purchase { ..buy(2, 16, 8, age_months: 58, tank: "G2"), every_months: 24 }
  var farm = still_farm([like_tanks(2, "G", :growing, 60.0)], [yearly])
  farm.plans.push(Plan { name: "lumpy", purchases: [lumpy] })
  farm.last_year = 2033
  farm.steady_from_year = 2031
  farm.species.female_kg_by_month = [(0.0, 0.0), (200.0, 100.0)]
  farm.species.feed_per_kg_gained_by_kg = [(0.0, 1.0)]
  expected = """
    2030 to 2033, with 2 runs of each plan

    Feed and output (all years, mean of the runs)
    Plan   Feed kg  Sold kg  Caviar kg  Feed per kg of caviar
    p           32        0       16.0                    2.0
    lumpy       56        0       28.0                    2.0

    Crowding (the fullest tank of any run, and the rest as means)
    Plan   Fullest tank  Tank-months over limit  Fish moves refused
    p               20%                     0.0                 0.0
    lumpy          105%                     4.0                 4.0

    Steadiness of yearly caviar (from 2031, in all runs)
    Plan   Mean kg  Lowest kg  Highest kg  Variation
    p          4.0        4.0         4.0         0%
    lumpy      4.7        0.0        14.0       141%

    Caviar kg by year (mean of the runs)
    Year    p  lumpy
    2030  4.0   14.0
    2031  4.0    0.0
    2032  4.0   14.0
    2033  4.0    0.0

    p fits the farm through 2033, in 2 of 2 runs.
      First caviar in 2030-06 at the earliest.
    lumpy runs out of space.
      Overcrowded in 2 of 2 runs, from as early as 2030-03 (tank G1, seed 7).
      Moves refused in 2 of 2 runs, from as early as 2030-02 (growing tanks, seed 7).
      Deliveries diverted in 2 of 2 runs, from as early as 2030-02 (tank G2, seed 7).
      First caviar in 2030-06 at the earliest.

    """
  expect run_on(farm, "compare farm.json --runs 2 --seed 7") == CommandResult { stdout: expected }
}
