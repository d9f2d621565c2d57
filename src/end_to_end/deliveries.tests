// Where bought fish arrive, and what becomes of those that don't fit.
import time
import server/scenarios { CommandResult }
import ../farm { Plan, Purchase, TankGroup }
import ../main { moves_on, rows_on, run_on }
import ../samples { buy, counted, like_tanks, one_tank, squeezed, still_farm, stocktake_in }

with scenarios

test "a delivered fish goes to the tank that's least full with it, or the first on a tie" {
  farm = still_farm(
    [one_tank("Small", :nursery, 10.0), one_tank("Big", :nursery, 40.0)],
    [buy(1, 1, 5, age_months: 0), buy(2, 4, 5, age_months: 0), buy(3, 6, 5, age_months: 0)],
  )
  expect moves_on(farm) == [
    "2030-01 deliver - Big 1 5.0 5.00 5.00",
    "2030-02 deliver - Big 3 15.0 5.00 5.00",
    "2030-02 deliver - Small 1 5.0 5.00 5.00",
    "2030-03 deliver - Big 4 20.0 5.00 5.00",
    "2030-03 deliver - Small 1 5.0 5.00 5.00",
    "2030-03 deliver - REFUSED: shortage of nursery space 1 5.0 5.00 5.00",
  ]
}

test "a standing order may begin in the last month, and end after last_year" {
  last = time.YearMonth { year: 2035, month: 6 }
  order = Purchase { ..buy(12, 3, 1, age_months: 0), every_months: 1, last }
  expect moves_on(still_farm([], [order])) == ["2030-12 deliver - N 3 3.0 1.00 1.00"]
}

test "each delivery of a standing order goes to its named tank" {
  order = Purchase { ..buy(2, 20, 1, age_months: 0, tank: "N2"), every_months: 5 }
  expect moves_on(still_farm([like_tanks(2, "N", :nursery, 100.0)], [order])) == [
    "2030-02 deliver - N2 20 20.0 1.00 1.00",
    "2030-07 deliver - N2 20 20.0 1.00 1.00",
    "2030-12 deliver - N2 20 20.0 1.00 1.00",
  ]
}

test "deliveries come in the file's order, whether they name a tank or not" {
  tanks = [like_tanks(2, "N", :nursery, 100.0)]
  named = buy(5, 30, 1, age_months: 0, tank: "N1")
  spread = buy(5, 20, 2, age_months: 0)
  expect moves_on(still_farm(tanks, [named, spread]))
    == ["2030-05 deliver - N1 33 36.0 1.00 2.00", "2030-05 deliver - N2 17 34.0 2.00 2.00"]
  expect moves_on(still_farm(tanks, [spread, named]))
    == ["2030-05 deliver - N1 40 50.0 1.00 2.00", "2030-05 deliver - N2 10 20.0 2.00 2.00"]
}

test "fish that are delivered to a growing tank count as bought" {
  var farm = still_farm(
    [one_tank("N", :nursery, 10.0), like_tanks(2, "G", :growing, 200.0)],
    [buy(7, 42, 2, age_months: 18, tank: "G2")],
  )
  farm.species.female_kg_by_month = [(0.0, 0.0), (120.0, 30.0)]
  farm.species.feed_per_kg_gained_by_kg = [(0.0, 1.0)]
  expected = """
    Fish and output
    Year  Bought  Sold  Harvested  Died  In tanks  Feed kg  Sold kg  Caviar kg  No eggs
    2030      42     0          0     0        42       63        0        0.0        0

    Each tank at its fullest (! is over its limit)
    Tank  Stage     2030
    N     nursery     0%
    G1    growing     0%
    G2    growing    74%
    M     maturing    0%
    C     cooling     0%

    No tank is ever over its limit.
    No move is refused.

    """
  expect run_on(farm, "years farm.json p") == CommandResult { stdout: expected }
}

// They come after April's sorting.
test "fish arrive unchecked in a maturing tank, and males are sold at the next sorting" {
  var farm = still_farm([], [buy(4, 6, 5, age_months: 40, tank: "M")])
  farm.species.female_percent = 0.0
  farm.species.male_kg_by_month = farm.species.female_kg_by_month
  farm.rules.sorting_months = [4, 10]
  farm.rules.check_sex_from_kg = 3
  farm.rules.sell_males_from_kg = 4
  expect moves_on(farm)
    == ["2030-04 deliver - M 6 30.0 5.00 5.00", "2030-10 sell males M - 6 30.0 5.00 5.00"]
}

test "a named tank is used though another is empty, and is then thinned as usual" {
  var farm =
    still_farm([like_tanks(2, "G", :growing, 200.0)], [buy(1, 30, 4, age_months: 24, tank: "G1")])
  farm.rules.thin_above_percent = 70.0
  farm.stocktake = stocktake_in(1, [counted("G1", 20, 2, 18, :unchecked)])
  expect moves_on(farm)
    == ["2030-01 deliver - G1 30 120.0 4.00 4.00", "2030-04 thin G1 G2 20 80.0 4.00 4.00"]
}

test "a bought fish's development is its age, in whichever tank it arrives" {
  var farm = still_farm(
    [one_tank("N", :nursery, 100.0), like_tanks(2, "G", :growing, 200.0)],
    [buy(1, 10, 8.33, age_months: 58, tank: "M")],
  )
  farm.plans.push(Plan { name: "q", purchases: [buy(1, 10, 8.33, age_months: 58)] })
  expected = """
    2030 to 2030, with 1 run of each plan

    Feed and output (all years, mean of the runs)
    Plan  Feed kg  Sold kg  Caviar kg  Feed per kg of caviar
    p           0        0        8.3                    0.0
    q           0        0        8.3                    0.0

    Crowding (the fullest tank of any run, and the rest as means)
    Plan  Fullest tank  Tank-months over limit  Fish moves refused
    p              42%                     0.0                 0.0
    q              84%                     0.0                 0.0

    Steadiness of yearly caviar (from 2030, in all runs)
    Plan  Mean kg  Lowest kg  Highest kg  Variation
    p         8.3        8.3         8.3         0%
    q         8.3        8.3         8.3         0%

    Caviar kg by year (mean of the runs)
    Year    p    q
    2030  8.3  8.3

    p fits the farm through 2030, in 1 of 1 run.
      First caviar in 2030-06 at the earliest.
    q fits the farm through 2030, in 1 of 1 run.
      First caviar in 2030-06 at the earliest.

    """
  expect run_on(farm, "compare farm.json --runs 1") == CommandResult { stdout: expected }
}

// The nursery and the maturing tank stay empty throughout.
test "fish that their named tank can't hold go to others of its stage, until that's short of space" {
  farm = still_farm(
    [like_tanks(3, "G", :growing, 20.0)],
    [buy(1, 14, 2, age_months: 18, tank: "G2"), buy(2, 19, 2, age_months: 18, tank: "G3")],
  )
  expect moves_on(farm) == [
    "2030-01 deliver - G2 10 20.0 2.00 2.00",
    "2030-01 deliver - G1 2 4.0 2.00 2.00",
    "2030-01 deliver - G3 2 4.0 2.00 2.00",
    "2030-02 deliver - G3 8 16.0 2.00 2.00",
    "2030-02 deliver - G1 8 16.0 2.00 2.00",
    "2030-02 deliver - REFUSED: shortage of growing space 3 6.0 2.00 2.00",
  ]

  years = rows_on(farm, "years farm.json p")
  expect years[2] == "2030 30 0 0 0 30 0 0 0.0 0"
  expect years.last_items(3) == [
    "No tank is ever over its limit.",
    "Shortage of growing space in 1 month: first in 2030-02, "
      + "and at worst 3 fish (6 kg) refused in 2030-02.",
    "Diverted for lack of room: 12 fish, first from G2 in 2030-01.",
  ]

  expect rows_on(farm, "compare farm.json --runs 1")
    .has("Moves refused in 1 of 1 run, from as early as 2030-02 (growing tanks, seed 1).")
}

fn small_tanks() -> List<TankGroup> {
  [like_tanks(2, "G", :growing, 20.0), like_tanks(2, "M", :maturing, 30.0)]
}

// M2 comes after G2 on the farm, but its delivery comes first. Three of June's fish fit nowhere.
test "years ends with the fish that were diverted, and not those that were turned away" {
  farm = still_farm(small_tanks(), [
    buy(2, 12, 3, age_months: 0, tank: "M2"),
    buy(2, 13, 2, age_months: 0, tank: "G2"),
    buy(6, 10, 2, age_months: 0, tank: "G2"),
  ])
  expected = """
    Fish and output
    Year  Bought  Sold  Harvested  Died  In tanks  Feed kg  Sold kg  Caviar kg  No eggs
    2030      32     0          0     0        32        0        0        0.0        0

    Each tank at its fullest (! is over its limit)
    Tank  Stage     2030
    G1    growing   100%
    G2    growing   100%
    M1    maturing   20%
    M2    maturing  100%
    N     nursery     0%
    C     cooling     0%

    No tank is ever over its limit.
    Shortage of growing space in 1 month: first in 2030-06, and at worst 3 fish (6 kg) refused in 2030-06.
    Diverted for lack of room: 12 fish, first from M2 in 2030-02.

    """
  expect run_on(farm, "years farm.json p") == CommandResult { stdout: expected }
}

test "compare mentions diverted deliveries, and such a plan can still fit" {
  var farm = still_farm(small_tanks(), [])
  farm.plans = [
    Plan { name: "whole", purchases: [buy(2, 10, 2, age_months: 0, tank: "G2")] },
    Plan { name: "split", purchases: [buy(2, 13, 2, age_months: 0, tank: "G2")] },
    Plan { name: "too-many", purchases: [buy(3, 23, 2, age_months: 0, tank: "G1")] },
  ]
  report = run_on(farm, "compare farm.json --runs 2").stdout
  expect squeezed(report).has("split 100% 0.0 0.0")
    and squeezed(report).has("too-many 100% 0.0 3.0")
  expect report.lines().last_items(9) == [
    "whole fits the farm through 2030, in 2 of 2 runs.",
    "  No caviar in these years.",
    "split fits the farm through 2030, in 2 of 2 runs.",
    "  Deliveries diverted in 2 of 2 runs, from as early as 2030-02 (tank G2, seed 1).",
    "  No caviar in these years.",
    "too-many runs out of space.",
    "  Moves refused in 2 of 2 runs, from as early as 2030-03 (growing tanks, seed 1).",
    "  Deliveries diverted in 2 of 2 runs, from as early as 2030-03 (tank G1, seed 1).",
    "  No caviar in these years.",
  ]
}
