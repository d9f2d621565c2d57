// The tables that the three commands print.
import time
import server/scenarios { CommandResult }
import ../farm { Purchase }
import ../main { rows_on, run_on }
import ../samples { buy, one_tank, plain_farm, squeezed, still_farm }

with scenarios

test "moves lists each batch, and each refusal" {
  expect run_on(plain_farm(), "moves farm.json twenty") == CommandResult {
    stdout: """
      Month    Move          From  To                                  Fish     Kg  Lightest  Heaviest
      2030-01  deliver       -     N                                     20   20.0      1.00      1.00
      2030-04  move grown    N     G1                                    10   40.0      4.00      4.00
      2030-04  move grown    N     G2                                    10   40.0      4.00      4.00
      2030-07  move females  G1    M                                     10   70.0      7.00      7.00
      2030-07  move females  G2    M                                     10   70.0      7.00      7.00
      2030-10  cool ripe     M     C                                     15  150.0     10.00     10.00
      2030-10  cool ripe     M     REFUSED: shortage of cooling space     5   50.0     10.00     10.00
      2030-12  harvest       C     -                                     15  150.0     10.00     10.00
      2031-01  cool ripe     M     C                                      5   65.0     13.00     13.00
      2031-03  harvest       C     -                                      5   65.0     13.00     13.00

      """,
  }
}

test "years shows the fish, the output and the tanks" {
  expected = """
    Fish and output
    Year  Bought  Sold  Harvested  Died  In tanks  Feed kg  Sold kg  Caviar kg  No eggs
    2030      20     0         15     0         5      390        0       15.0        0
    2031       0     0          5     0         0        0        0        6.5        0

    Each tank at its fullest (! is over its limit)
    Tank  Stage     2030  2031
    N     nursery    80%    0%
    G1    growing    70%    0%
    G2    growing    70%    0%
    M     maturing  100%    0%
    C     cooling   100%   44%

    No tank is ever over its limit.
    Shortage of cooling space in 1 month: first in 2030-10, and at worst 5 fish (50 kg) refused in 2030-10.

    """
  expect run_on(plain_farm(), "years farm.json twenty") == CommandResult { stdout: expected }
}

// The nursery takes 100 of the males, who reach 4 kg in March. Then half find room to grow, and all
// reach 10 kg in September.
test "years shows overcrowding and sales, and doesn't count fish that were turned away" {
  var farm = plain_farm()
  farm.species.female_percent = 0.0
  farm.plans[1].purchases[0].fish = 130
  lines = rows_on(farm, "years farm.json twenty")
  expect lines[2] == "2030 100 100 0 0 0 1,800 1,000 0.0 0"
  expect lines[7] == "N nursery !500% 0%"
  expect lines.has("Overcrowded: first N in 2030-01, and at worst N at 500% in 2030-09.")
}

test "compare sets the plans side by side" {
  expected = """
    2030 to 2031, with 2 runs of each plan

    Feed and output (all years, mean of the runs)
    Plan    Feed kg  Sold kg  Caviar kg  Feed per kg of caviar
    ten         180        0       10.0                   18.0
    twenty      390        0       21.5                   18.1

    Crowding (the fullest tank of any run, and the rest as means)
    Plan    Fullest tank  Tank-months over limit  Fish moves refused
    ten              67%                     0.0                 0.0
    twenty          100%                     0.0                 5.0

    Steadiness of yearly caviar (from 2030, in all runs)
    Plan    Mean kg  Lowest kg  Highest kg  Variation
    ten         5.0        0.0        10.0       100%
    twenty     10.8        6.5        15.0        40%

    Caviar kg by year (mean of the runs)
    Year   ten  twenty
    2030  10.0    15.0
    2031   0.0     6.5

    ten fits the farm through 2031, in 2 of 2 runs.
      First caviar in 2030-12 at the earliest.
    twenty runs out of space.
      Moves refused in 2 of 2 runs, from as early as 2030-10 (cooling tanks, seed 1).
      First caviar in 2030-12 at the earliest.

    """
  expect run_on(plain_farm(), "compare farm.json --runs 2") == CommandResult { stdout: expected }
}

test "a plan that buys nothing has no ratios" {
  var idle = plain_farm()
  for edit plan in idle.plans { plan.purchases.clear() }
  report = run_on(idle, "compare farm.json --runs 1").stdout
  lines = squeezed(report)
  expect lines.has("ten 0 0 0.0 -") and lines.has("ten 0.0 0.0 0.0 -")
  expect report.ends_with(
    "twenty fits the farm through 2031, in 1 of 1 run.\n  No caviar in these years.\n"
  )
}

test "years follows a standing order to its harvests, with ten years to each table of tanks" {
  last = time.YearMonth { year: 2036, month: 4 }
  var farm = still_farm(
    [
      one_tank("N", :nursery, 100.0),
      one_tank("G", :growing, 200.0),
      one_tank("M", :maturing, 400.0),
    ],
    [Purchase { ..buy(4, 8, 1, age_months: 0), every_months: 24, last }],
  )
  farm.last_year = 2040
  farm.species.female_kg_by_month = [(0.0, 0.0), (240.0, 60.0)]
  farm.species.feed_per_kg_gained_by_kg = [(0.0, 1.0)]
  farm.rules.leave_nursery_kg = 3
  farm.rules.check_sex_from_kg = 9
  expected = """
    Fish and output
    Year  Bought  Sold  Harvested  Died  In tanks  Feed kg  Sold kg  Caviar kg  No eggs
    2030       8     0          0     0         8       18        0        0.0        0
    2031       0     0          0     0         8       24        0        0.0        0
    2032       8     0          0     0        16       42        0        0.0        0
    2033       0     0          0     0        16       48        0        0.0        0
    2034       8     0          0     0        24       66        0        0.0        0
    2035       0     0          8     0        16       58        0       13.2        0
    2036       8     0          0     0        24       66        0        0.0        0
    2037       0     0          8     0        16       58        0       13.2        0
    2038       0     0          0     0        16       48        0        0.0        0
    2039       0     0          8     0         8       34        0       13.2        0
    2040       0     0          0     0         8       24        0        0.0        0

    Each tank at its fullest (! is over its limit)
    Tank  Stage     2030  2031  2032  2033  2034  2035  2036  2037  2038  2039
    N     nursery    26%   32%   26%   32%   26%   32%   26%   32%    0%    0%
    G     growing     0%   25%   37%   40%   37%   40%   37%   40%   37%   40%
    M     maturing    0%    0%    0%   25%   31%   32%   31%   32%   31%   32%
    C     cooling     0%    0%    0%    0%    0%   66%    0%   66%    0%   66%

    Tank  Stage     2040
    N     nursery     0%
    G     growing     0%
    M     maturing   31%
    C     cooling     0%

    No tank is ever over its limit.
    No move is refused.

    """
  expect run_on(farm, "years farm.json p") == CommandResult { stdout: expected }
}

// The fish of 19 kg die once they pass 20 kg, and those of 62 months lose their eggs as they cool.
test "years shows deaths, upkeep feed and females who are harvested without eggs" {
  var farm = still_farm(
    [one_tank("N", :nursery, 400.0)],
    [buy(3, 5, 8, age_months: 59), buy(3, 3, 6, age_months: 62), buy(1, 4, 19, age_months: 0)],
  )
  farm.species.female_kg_by_month = [(0.0, 0.0), (240.0, 60.0)]
  farm.species.feed_per_kg_gained_by_kg = [(0.0, 1.0)]
  farm.species.monthly_upkeep_feed_percent = 2.0
  farm.species.yearly_death_percent_by_kg = [(20.0, 0.0), (20.000001, 100.0)]
  expected = """
    Fish and output
    Year  Bought  Sold  Harvested  Died  In tanks  Feed kg  Sold kg  Caviar kg  No eggs
    2030      12     0          8     4         0       22        0        4.4        3

    Each tank at its fullest (! is over its limit)
    Tank  Stage     2030
    N     nursery    35%
    G     growing     0%
    M     maturing    0%
    C     cooling    32%

    No tank is ever over its limit.
    No move is refused.

    """
  expect run_on(farm, "years farm.json p") == CommandResult { stdout: expected }
}
