// What compare concludes about a plan.
import time
import server/scenarios
import ../farm { Plan, Purchase }
import ../main { run_on }
import ../samples { buy, example_farm, one_tank, still_farm }

with scenarios

// The late fish would outgrow the nursery in 2032.
test "a plan is said to fit only through last_year, and in the runs that were tried" {
  var farm = still_farm([one_tank("N", :nursery, 100.0)], [])
  farm.last_year = 2031
  farm.species.female_kg_by_month = [(0.0, 0.0), (120.0, 60.0)]
  farm.plans = [("late", 7), ("early", 1)].map(((name, month)) => {
    first = time.YearMonth { year: 2031, month }
    Plan { name, purchases: [Purchase { ..buy(1, 20, 1, age_months: 0), first }] }
  })

  expect run_on(farm, "compare farm.json --runs 3").stdout.lines().last_items(5) == [
    "late fits the farm through 2031, in 3 of 3 runs.",
    "  No caviar in these years.",
    "early runs out of space.",
    "  Overcrowded in 3 of 3 runs, from as early as 2031-09 (tank N, seed 1).",
    "  No caviar in these years.",
  ]
}

test "the seed that compare names shows the same overcrowding in years" {
  var farm = example_farm()
  for edit group in farm.tanks {
    if group.stage == :growing { group.cubic_meters = 0.5 }
  }

  for at, fish in [15, 25, 35] { farm.plans[at].purchases[0].fish = fish }
  report = run_on(farm, "compare farm.json --runs 4 --seed 30").stdout
  words = words_after(report, "steady runs out of space.\n  Overcrowded in ")
  [_, "of", "4", "runs,", "from", "as", "early", "as", month, "(tank", tank, "seed", seed, ..] =
    words else panic("{report}")
  years = run_on(farm, "years farm.json steady --seed {seed.trim_suffix(").")}").stdout
  expect years.contains("Overcrowded: first {tank.trim_suffix(",")} in {month},")
}

fn words_after(text: Str, start: Str) -> List<Str> {
  (text.cut_text(start).1 else panic("{text}")).words().list()
}
