// These tests run the real main on a simulated machine.
import json
import time
import server/scenarios { CommandResult, run_command }
import ./farm { FishGroup, TankGroup }
import ./samples {
  buy, counted, counted_farm, example_farm, like_tanks, one_tank, plain_farm, squeezed, still_farm,
  stocktake_in, working_example_farm,
}

with scenarios

// Runs a command that names farm.json, with these contents in that file.
pub fn run_on_file(contents: Str, command: Str) -> CommandResult {
  var outcome = CommandResult {}
  scenarios.run(main, autostart: false, files: [("farm.json", contents)], () => {
    outcome = run_command(command)
  })

  outcome
}

pub fn run_on(farm: Farm, command: Str) -> CommandResult { run_on_file(json.encode(farm), command) }

// The lines that a command prints, with single spaces between the columns. It has to succeed.
pub fn rows_on(farm: Farm, command: Str) -> List<Text> {
  outcome = run_on(farm, command)
  expect outcome.exit_code == 0 and outcome.stderr == ""
  squeezed(outcome.stdout)
}

// The moves of plan p, without their heading.
pub fn moves_on(farm: Farm) -> List<Text> { copy rows_on(farm, "moves farm.json p")[1..] }

pub fn refusal(exit_code: u8, message: Str) -> CommandResult {
  CommandResult { exit_code, stderr: "sturgeon: {message}\n" }
}

test "moves lists each batch, and each refusal" {
  expect run_on(plain_farm(), "moves farm.json twenty") == CommandResult {
    stdout: """
      Month    Move          From  To                                  Fish     Kg  Lightest  Heaviest
      2030-01  deliver       -     N                                     20   20.0      1.00      1.00
      2030-04  move grown    N     G1                                    10   40.0      4.00      4.00
      2030-04  move grown    N     G2                                    10   40.0      4.00      4.00
      2030-07  move females  G1    M                                     10   70.0      7.00      7.00
      2030-07  move females  G2    M                                     10   70.0      7.00      7.00
      2030-10  cool ripe     M     C                                     15  150.0     10.00     10.00
      2030-10  cool ripe     M     REFUSED: shortage of cooling space     5   50.0     10.00     10.00
      2030-12  harvest       C     -                                     15  150.0     10.00     10.00
      2031-01  cool ripe     M     C                                      5   65.0     13.00     13.00
      2031-03  harvest       C     -                                      5   65.0     13.00     13.00

      """,
  }
}

test "moves can be limited to one year" {
  expect run_on(plain_farm(), "moves farm.json twenty --year 2031").stdout.lines().size == 3
  expect run_on(plain_farm(), "moves farm.json ten --year 2031")
    == CommandResult { stdout: "No fish are moved.\n" }
  expect run_on(plain_farm(), "moves farm.json ten --year 2032")
    == refusal(2, "--year must be 2030 to 2031")
}

test "years shows the fish, the output and the tanks" {
  expected = """
    Fish and output
    Year  Bought  Sold  Harvested  Died  In tanks  Feed kg  Sold kg  Caviar kg  No eggs
    2030      20     0         15     0         5      390        0       15.0        0
    2031       0     0          5     0         0        0        0        6.5        0

    Each tank at its fullest (! is over its limit)
    Tank  Stage     2030  2031
    N     nursery    80%    0%
    G1    growing    70%    0%
    G2    growing    70%    0%
    M     maturing  100%    0%
    C     cooling   100%   44%

    No tank is ever over its limit.
    Shortage of cooling space in 1 month: first in 2030-10, and at worst 5 fish (50 kg) refused in 2030-10.

    """
  expect run_on(plain_farm(), "years farm.json twenty") == CommandResult { stdout: expected }
}

// The nursery takes 100 of the males, who reach 4 kg in March. Then half find room to grow, and all
// reach 10 kg in September.
test "years shows overcrowding and sales, and doesn't count fish that were turned away" {
  var farm = plain_farm()
  farm.species.female_percent = 0.0
  farm.plans[1].purchases[0].fish = 130
  lines = rows_on(farm, "years farm.json twenty")
  expect lines[2] == "2030 100 100 0 0 0 1,800 1,000 0.0 0"
  expect lines[7] == "N nursery !500% 0%"
  expect lines.has("Overcrowded: first N in 2030-01, and at worst N at 500% in 2030-09.")
}

test "compare sets the plans side by side" {
  expected = """
    2030 to 2031, with 2 runs of each plan

    Feed and output (all years, mean of the runs)
    Plan    Feed kg  Sold kg  Caviar kg  Feed per kg of caviar
    ten         180        0       10.0                   18.0
    twenty      390        0       21.5                   18.1

    Crowding (the fullest tank of any run, and the rest as means)
    Plan    Fullest tank  Tank-months over limit  Fish moves refused
    ten              67%                     0.0                 0.0
    twenty          100%                     0.0                 5.0

    Steadiness of yearly caviar (from 2030, in all runs)
    Plan    Mean kg  Lowest kg  Highest kg  Variation
    ten         5.0        0.0        10.0       100%
    twenty     10.8        6.5        15.0        40%

    Caviar kg by year (mean of the runs)
    Year   ten  twenty
    2030  10.0    15.0
    2031   0.0     6.5

    ten fits the farm through 2031, in 2 of 2 runs.
      First caviar in 2030-12 at the earliest.
    twenty runs out of space.
      Moves refused in 2 of 2 runs, from as early as 2030-10 (cooling tanks, seed 1).
      First caviar in 2030-12 at the earliest.

    """
  expect run_on(plain_farm(), "compare farm.json --runs 2") == CommandResult { stdout: expected }
}

test "compare needs at least one run, and a seed for each" {
  expect run_on(plain_farm(), "compare farm.json --runs 0").exit_code == 2
  expect run_on(plain_farm(), "compare farm.json --runs 2 --seed {max_seed}").exit_code == 2
}

test "a plan that buys nothing has no ratios" {
  var idle = plain_farm()
  for edit plan in idle.plans { plan.purchases.clear() }
  report = run_on(idle, "compare farm.json --runs 1").stdout
  lines = squeezed(report)
  expect lines.has("ten 0 0 0.0 -") and lines.has("ten 0.0 0.0 0.0 -")
  expect report.ends_with(
    "twenty fits the farm through 2031, in 1 of 1 run.\n  No caviar in these years.\n"
  )
}

test "the seed that compare names shows the same overcrowding in years" {
  var farm = example_farm()
  for edit group in farm.tanks {
    if group.stage == :growing { group.cubic_meters = 0.5 }
  }

  for at, fish in [15, 25, 35] { farm.plans[at].purchases[0].fish = fish }
  report = run_on(farm, "compare farm.json --runs 4 --seed 30").stdout
  words = words_after(report, "steady runs out of space.\n  Overcrowded in ")
  [_, "of", "4", "runs,", "from", "as", "early", "as", month, "(tank", tank, "seed", seed, ..] =
    words else panic("{report}")
  years = run_on(farm, "years farm.json steady --seed {seed.trim_suffix(").")}").stdout
  expect years.contains("Overcrowded: first {tank.trim_suffix(",")} in {month},")
}

fn words_after(text: Str, start: Str) -> List<Str> {
  (text.cut_text(start).1 else panic("{text}")).words().list()
}

test "every command follows the seed that it's given" {
  var lucky = plain_farm()
  lucky.species.growth_spread_percent = 30.0
  plan = lucky.plans[0]
  tanks = lucky.list_tanks()
  years = simulation.run(lucky, plan, 7)
  expect run_on(lucky, "moves farm.json ten --seed 7").stdout == moves_report.render(tanks, years)
  expect run_on(lucky, "years farm.json ten --seed 7").stdout == years_report.render(lucky, years)
  expect rows_on(lucky, "moves farm.json ten --seed 8")
    != rows_on(lucky, "moves farm.json ten --seed 7")

  trials = lucky.plans.map(tried => Trial {
    plan: tried.name,
    runs: List.filled_by(3, at => comparison.try_plan(lucky, tried, [7, 8, 9][at])),
  })

  expect run_on(lucky, "compare farm.json --seed 7 --runs 3").stdout
    == compare_report.render(lucky, trials)
}

// The young fish triple their weight after the sorting, so one tank couldn't hold them all.
test "young and old fish share the tanks, and then both tanks fit" {
  var farm = still_farm(
    [one_tank("G1", :growing, 30.0), one_tank("G2", :growing, 30.0)],
    [buy(1, 2, 7, age_months: 6), buy(1, 14, 1, age_months: 0)],
  )
  farm.species.female_kg_by_month = [(3.0, 0.0), (5.0, 2.0)]
  farm.rules.leave_nursery_kg = 1
  expect moves_on(farm) == [
    "2030-01 deliver - N 16 28.0 1.00 7.00",
    "2030-04 move grown N G1 8 14.0 1.00 7.00",
    "2030-04 move grown N G2 8 14.0 1.00 7.00",
  ]

  expect rows_on(farm, "compare farm.json --runs 1")
    .has("p fits the farm through 2030, in 1 of 1 run.")
}

test "ripe females fill the cold tank first, and a warm one is no shortage" {
  seasonal: farm.Water = [8.0, 8.0, 8.0, 14.0, 14.0, 14.0, 14.0, 14.0, 14.0, 14.0, 14.0, 8.0]
  farm = still_farm(
    [one_tank("Warm", :cooling, 20.0, seasonal), one_tank("Cold", :cooling, 30.0, [8.0])],
    [buy(3, 4, 10, age_months: 59), buy(3, 2, 5, age_months: 59)],
  )
  expect moves_on(farm) == [
    "2030-03 deliver - N 6 50.0 5.00 10.00",
    "2030-04 cool ripe N Cold 3 30.0 10.00 10.00",
    "2030-04 cool ripe N Warm 3 20.0 5.00 10.00",
    "2030-06 harvest Cold - 3 30.0 10.00 10.00",
  ]
}

// In April both fish are too light for a sex check. By July, one would be made and would be wrong.
test "a female who's refused cooling isn't later sold as a male" {
  var farm = still_farm([one_tank("C", :cooling, 10.0, [8.0])], [buy(3, 2, 7, age_months: 59)])
  farm.species.female_kg_by_month = [(0.0, 0.0), (120.0, 120.0)]
  farm.species.eggs.stay_ripe_months = 3
  farm.checks.sex_wrong_percent = 100.0
  farm.rules.sorting_months = [4, 7]
  farm.rules.check_sex_from_kg = 10
  farm.rules.sell_males_from_kg = 10
  expect moves_on(farm) == [
    "2030-03 deliver - N 2 14.0 7.00 7.00",
    "2030-04 cool ripe N C 1 8.0 8.00 8.00",
    "2030-04 cool ripe N REFUSED: shortage of cooling space 1 8.0 8.00 8.00",
    "2030-06 harvest C - 1 10.0 10.00 10.00",
    "2030-07 move females N M 1 11.0 11.00 11.00",
  ]

  var impatient = copy farm
  impatient.rules.give_up_at_months = 63
  expect moves_on(impatient).last() == "2030-07 sell too old N - 1 11.0 11.00 11.00"
}

// A third of a kilogram a month is no whole number of milligrams.
test "fish that grow to just the sorting weight are moved" {
  var farm = still_farm([], [buy(1, 10, 1, age_months: 0)])
  farm.species.female_kg_by_month = [(0.0, 0.0), (3.0, 1.0), (120.0, 1.0)]
  farm.rules.leave_nursery_kg = 2
  expect moves_on(farm)
    == ["2030-01 deliver - N 10 10.0 1.00 1.00", "2030-04 move grown N G 10 20.0 2.00 2.00"]

  var stricter = copy farm
  stricter.rules.leave_nursery_kg = 2.000001
  expect moves_on(stricter) == ["2030-01 deliver - N 10 10.0 1.00 1.00"]
}

test "fish that grow to just their tank's limit don't overcrowd it" {
  var farm =
    still_farm([one_tank("G", :growing, 300.0)], [buy(1, 100, 1, age_months: 0, tank: "G")])
  farm.species.female_kg_by_month = [(0.0, 0.0), (3.0, 2.0), (120.0, 2.0)]
  farm.species.feed_per_kg_gained_by_kg = [(0.0, 1.0)]
  expected = """
    Fish and output
    Year  Bought  Sold  Harvested  Died  In tanks  Feed kg  Sold kg  Caviar kg  No eggs
    2030     100     0          0     0       100      200        0        0.0        0

    Each tank at its fullest (! is over its limit)
    Tank  Stage     2030
    G     growing   100%
    N     nursery     0%
    M     maturing    0%
    C     cooling     0%

    No tank is ever over its limit.
    No move is refused.

    """
  expect run_on(farm, "years farm.json p") == CommandResult { stdout: expected }
}

test "with no growth spread, the example's fish weigh 1 kg at a year old, and move on in time" {
  var farm = Farm { ..example_farm(), last_year: 2028, steady_from_year: 2028 }
  farm.species.growth_spread_percent = 0.0
  farm.rules.leave_nursery_kg = 1
  farm.plans[0].purchases[0].fish = 1300
  first = rows_on(farm, "moves farm.json steady --year 2028")[1]
  expect first.starts_with("2028-01 move grown") and first.ends_with(" 1.00 1.00")
  expect rows_on(farm, "years farm.json steady").last_items(2)
    == ["No tank is ever over its limit.", "No move is refused."]
}

// The late fish would outgrow the nursery in 2032.
test "a plan is said to fit only through last_year, and in the runs that were tried" {
  var farm = still_farm([one_tank("N", :nursery, 100.0)], [])
  farm.last_year = 2031
  farm.species.female_kg_by_month = [(0.0, 0.0), (120.0, 60.0)]
  farm.plans = [("late", 7), ("early", 1)].map(((name, month)) => {
    first = time.YearMonth { year: 2031, month }
    Plan { name, purchases: [farm.Purchase { ..buy(1, 20, 1, age_months: 0), first }] }
  })

  expect run_on(farm, "compare farm.json --runs 3").stdout.lines().last_items(5) == [
    "late fits the farm through 2031, in 3 of 3 runs.",
    "  No caviar in these years.",
    "early runs out of space.",
    "  Overcrowded in 3 of 3 runs, from as early as 2031-09 (tank N, seed 1).",
    "  No caviar in these years.",
  ]
}
