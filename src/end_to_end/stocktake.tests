// Runs that start from counted fish.
import server/scenarios { CommandResult }
import ../farm { Farm, FishGroup, Plan, TankGroup, Water }
import ../main { moves_on, rows_on, run_on }
import ../samples {
  buy, counted, counted_farm, like_tanks, one_tank, still_farm, stocktake_in, working_example_farm,
}

with scenarios

// April's sorting comes before the stocktake, and no later check gives an answer.
test "a run begins with the stocktake's month, and sorts its fish by their readings" {
  var farm = still_farm([one_tank("G", :growing, 200.0)], [buy(7, 2, 1, age_months: 0)])
  farm.last_year = 2031
  farm.steady_from_year = 2031
  farm.checks.sex_unclear_percent = 100.0
  farm.rules.sorting_months = [4, 7]
  farm.rules.check_sex_from_kg = 3
  farm.rules.sell_males_from_kg = 5
  farm.species.male_kg_by_month = farm.species.female_kg_by_month
  farm.stocktake = stocktake_in(7, [
    counted("G", 3, 6, 30, :male),
    counted("G", 2, 4.5, 30, :male),
    counted("G", 4, 4, 30, :female),
    counted("G", 5, 7, 30, :unchecked),
    counted("N", 1, 2, 30, :female),
  ])
  expect moves_on(farm) == [
    "2030-07 sell males G - 3 18.0 6.00 6.00",
    "2030-07 move females G M 4 16.0 4.00 4.00",
    "2030-07 move females N M 1 2.0 2.00 2.00",
    "2030-07 deliver - N 2 2.0 1.00 1.00",
  ]
}

// W is warm until April, so its fish lose the month that they had.
test "counted fish go on from the cool months that they have" {
  warm_till_april: Water = [14.0, 14.0, 14.0, 8.0, 8.0, 8.0, 8.0, 8.0, 8.0, 8.0, 8.0, 8.0]
  var farm = still_farm(
    [one_tank("K", :cooling, 200.0, [8.0]), one_tank("W", :cooling, 200.0, warm_till_april)],
    [],
  )
  farm.rules.sorting_months = [12]
  farm.stocktake = stocktake_in(1, [
    FishGroup { ..counted("K", 1, 10, 70, :female), cool_months: each(2, 3, 1200) },
    FishGroup { ..counted("K", 2, 11, 70, :female), cool_months: 1 },
    counted("K", 3, 12, 70, :female),
    FishGroup { ..counted("W", 4, 13, 70, :female), cool_months: 1 },
  ])
  expect moves_on(farm) == [
    "2030-01 harvest K - 1 10.0 10.00 10.00",
    "2030-02 harvest K - 2 22.0 11.00 11.00",
    "2030-03 harvest K - 3 36.0 12.00 12.00",
    "2030-06 harvest W - 4 52.0 13.00 13.00",
  ]
}

// S has a mean pace of 0.75, so its fish start at 57 months, and gain half of one a month.
test "counted females ripen by their development, or at once if they're past it" {
  seasonal: Water = [10.0, 10.0, 10.0, 10.0, 10.0, 10.0, 20.0, 20.0, 20.0, 20.0, 20.0, 20.0]
  var farm =
    still_farm([one_tank("M", :maturing, 200.0), one_tank("S", :maturing, 200.0, seasonal)], [])
  farm.species.pace_by_celsius = [(0.0, 0.0), (20.0, 1.0)]
  farm.rules.sorting_months = [1, 2, 3, 4, 5, 6, 7, 8, 9, 10, 11, 12]
  farm.stocktake = stocktake_in(1, [
    counted("M", 1, 10, 70, :female),
    counted("S", 2, 11, 76, :female),
    FishGroup { ..counted("M", 3, 12, 80, :female), development_months: 51 },
  ])
  expect moves_on(farm) == [
    "2030-01 cool ripe M C 1 10.0 10.00 10.00",
    "2030-03 harvest C - 1 10.0 10.00 10.00",
    "2030-07 cool ripe S C 2 22.0 11.00 11.00",
    "2030-09 harvest C - 2 22.0 11.00 11.00",
    "2030-10 cool ripe M C 3 36.0 12.00 12.00",
    "2030-12 harvest C - 3 36.0 12.00 12.00",
  ]
}

test "years begins with the counted fish, tank by tank, and doesn't call them bought" {
  var farm = still_farm(
    [
      TankGroup { ..one_tank("N", :nursery, 1000.0), cubic_meters: 4.0 },
      like_tanks(2, "G", :growing, 200.0),
      one_tank("M", :maturing, 400.0),
    ],
    [buy(7, 8, 0.5, age_months: 2)],
  )
  farm.species.female_kg_by_month = [(0.0, 0.0), (120.0, 30.0)]
  farm.species.male_kg_by_month = farm.species.female_kg_by_month
  farm.species.feed_per_kg_gained_by_kg = [(0.0, 1.0)]
  farm.rules.leave_nursery_kg = 50
  farm.rules.sell_males_from_kg = 5
  farm.stocktake = stocktake_in(1, [
    counted("M", 12, 12, 57, :female),
    counted("G2", 12, 5, 20, :male),
    counted("N", 1000, 0.25, 1, :unchecked),
    FishGroup { ..counted("C", 4, 15, 62, :female), cool_months: 1 },
    counted("M", 6, 8, 32, :female),
  ])
  expected = """
    On hand at the start of 2030-01: 1,034 fish
    Tank  Stage      Fish     Kg  Full
    N     nursery   1,000  250.0    7%
    G2    growing      12   60.0   30%
    M     maturing     18  192.0   48%
    C     cooling       4   60.0   30%

    Fish and output
    Year  Bought  Sold  Harvested  Died  In tanks  Feed kg  Sold kg  Caviar kg  No eggs
    2030       8    12         16     0     1,014    3,055       69       22.0        0

    Each tank at its fullest (! is over its limit)
    Tank  Stage     2030
    N     nursery    82%
    G1    growing     0%
    G2    growing    35%
    M     maturing   52%
    C     cooling    80%

    No tank is ever over its limit.
    No move is refused.

    """
  expect run_on(farm, "years farm.json p") == CommandResult { stdout: expected }
}

test "a stocktake may find a tank over its limit, and its fish take up room" {
  var farm = still_farm(
    [one_tank("N", :nursery, 10.0), like_tanks(2, "G", :growing, 100.0)],
    [buy(2, 3, 1, age_months: 0)],
  )
  farm.stocktake =
    stocktake_in(1, [counted("G1", 12, 10, 30, :unchecked), counted("N", 9, 1, 3, :unchecked)])
  expected = """
    On hand at the start of 2030-01: 21 fish
    Tank  Stage    Fish     Kg   Full
    N     nursery     9    9.0    90%
    G1    growing    12  120.0  !120%

    Fish and output
    Year  Bought  Sold  Harvested  Died  In tanks  Feed kg  Sold kg  Caviar kg  No eggs
    2030       1     0          0     0        22        0        0        0.0        0

    Each tank at its fullest (! is over its limit)
    Tank  Stage      2030
    N     nursery    100%
    G1    growing   !120%
    G2    growing     60%
    M     maturing     0%
    C     cooling      0%

    Overcrowded: first G1 in 2030-01, and at worst G1 at 120% in 2030-01.
    Shortage of nursery space in 1 month: first in 2030-02, and at worst 2 fish (2 kg) refused in 2030-02.

    """
  expect run_on(farm, "years farm.json p") == CommandResult { stdout: expected }

  // If it's thinned before the month ends, it was never overcrowded.
  var prompt = copy farm
  prompt.rules.sorting_months = [1]
  expect run_on(prompt, "years farm.json p").stdout
    .contains("No tank ends a month over its limit, though the stocktake finds G1 at 120%.")
}

test "years names the fullest counted tank, if it's only the stocktake that finds any over" {
  farm = counted_farm(
    [like_tanks(3, "G", :growing, 100.0)],
    [counted("G1", 26, 4, 30, :unchecked), counted("G2", 28, 4, 30, :unchecked)],
  )
  expected = """
    On hand at the start of 2030-01: 54 fish
    Tank  Stage    Fish     Kg   Full
    G1    growing    26  104.0  !104%
    G2    growing    28  112.0  !112%

    Fish and output
    Year  Bought  Sold  Harvested  Died  In tanks  Feed kg  Sold kg  Caviar kg  No eggs
    2030       0     0          0     0        54        0        0        0.0        0

    Each tank at its fullest (! is over its limit)
    Tank  Stage     2030
    G1    growing    72%
    G2    growing    72%
    G3    growing    72%
    N     nursery     0%
    M     maturing    0%
    C     cooling     0%

    No tank ends a month over its limit, though the stocktake finds G2 at 112%.
    No move is refused.

    """
  expect run_on(farm, "years farm.json p") == CommandResult { stdout: expected }
  expect rows_on(farm, "compare farm.json --runs 1")
    .has("p fits the farm through 2030, in 1 of 1 run.")
}

test "of counted tanks that are exactly as full, years names the farm's first" {
  farm = counted_farm(
    [one_tank("G1", :growing, 3.0), one_tank("G2", :growing, 1.0), one_tank("G3", :growing, 20.0)],
    [counted("G2", 1, 1.1, 12, :unchecked), counted("G1", 1, 3.3, 12, :unchecked)],
  )
  expected = """
    On hand at the start of 2030-01: 2 fish
    Tank  Stage    Fish   Kg   Full
    G1    growing     1  3.3  !110%
    G2    growing     1  1.1  !110%

    Fish and output
    Year  Bought  Sold  Harvested  Died  In tanks  Feed kg  Sold kg  Caviar kg  No eggs
    2030       0     0          0     0         2        0        0        0.0        0

    Each tank at its fullest (! is over its limit)
    Tank  Stage     2030
    G1    growing     0%
    G2    growing     0%
    G3    growing    22%
    N     nursery     0%
    M     maturing    0%
    C     cooling     0%

    No tank ends a month over its limit, though the stocktake finds G1 at 110%.
    No move is refused.

    """
  expect run_on(farm, "years farm.json p") == CommandResult { stdout: expected }
}

// Every reading is wrong, so the fish in M are males. Those in C were found ripe, and are females.
test "compare starts every plan from the stocktake, and names its month" {
  var farm = still_farm([one_tank("M", :maturing, 200.0)], [])
  farm.last_year = 2031
  farm.steady_from_year = 2031
  farm.species.female_percent = 50.0
  farm.species.female_kg_by_month = [(0.0, 0.0), (120.0, 30.0)]
  farm.species.male_kg_by_month = farm.species.female_kg_by_month
  farm.species.feed_per_kg_gained_by_kg = [(0.0, 1.0)]
  farm.checks.sex_wrong_percent = 100.0
  farm.rules.sorting_months = [1]
  farm.rules.give_up_at_months = 72
  farm.plans = [
    Plan { name: "wait", purchases: [] },
    Plan { name: "buy", purchases: [buy(10, 8, 1, age_months: 0)] },
  ]
  farm.stocktake =
    stocktake_in(10, [counted("M", 8, 10, 69, :female), counted("C", 4, 9.5, 70, :female)])
  expected = """
    2030-10 to 2031, with 1 run of each plan

    Feed and output (all years, mean of the runs)
    Plan  Feed kg  Sold kg  Caviar kg  Feed per kg of caviar
    wait        8       86        4.0                    2.0
    buy        38       86        4.0                    9.5

    Crowding (the fullest tank of any run, and the rest as means)
    Plan  Fullest tank  Tank-months over limit  Fish moves refused
    wait           43%                     0.0                 0.0
    buy            43%                     0.0                 0.0

    Steadiness of yearly caviar (from 2031, in all runs)
    Plan  Mean kg  Lowest kg  Highest kg  Variation
    wait      0.0        0.0         0.0          -
    buy       0.0        0.0         0.0          -

    Caviar kg by year (mean of the runs)
    Year  wait  buy
    2030   4.0  4.0
    2031   0.0  0.0

    wait fits the farm through 2031, in 1 of 1 run.
      First caviar in 2030-12 at the earliest.
    buy fits the farm through 2031, in 1 of 1 run.
      First caviar in 2030-12 at the earliest.

    """
  expect run_on(farm, "compare farm.json --runs 1") == CommandResult { stdout: expected }
}

test "the working example has caviar from its first month, and room to carry on" {
  farm = Farm { ..working_example_farm(), last_year: 2031 }
  rows = rows_on(farm, "compare farm.json --runs 1")
  expect rows[0] == "2030-07 to 2031, with 1 run of each plan"
  expect rows.has("carry-on fits the farm through 2031, in 1 of 1 run.")
    and rows.has("First caviar in 2030-07 at the earliest.")
}
