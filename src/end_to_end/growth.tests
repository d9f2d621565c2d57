// Fish that reach a sorting weight, or a limit, exactly.
import server/scenarios { CommandResult }
import ../farm { Farm }
import ../main { moves_on, rows_on, run_on }
import ../samples { buy, example_farm, one_tank, still_farm }

with scenarios

// A third of a kilogram a month is no whole number of milligrams.
test "fish that grow to just the sorting weight are moved" {
  var farm = still_farm([], [buy(1, 10, 1, age_months: 0)])
  farm.species.female_kg_by_month = [(0.0, 0.0), (3.0, 1.0), (120.0, 1.0)]
  farm.rules.leave_nursery_kg = 2
  expect moves_on(farm)
    == ["2030-01 deliver - N 10 10.0 1.00 1.00", "2030-04 move grown N G 10 20.0 2.00 2.00"]

  var stricter = copy farm
  stricter.rules.leave_nursery_kg = 2.000001
  expect moves_on(stricter) == ["2030-01 deliver - N 10 10.0 1.00 1.00"]
}

test "fish that grow to just their tank's limit don't overcrowd it" {
  var farm =
    still_farm([one_tank("G", :growing, 300.0)], [buy(1, 100, 1, age_months: 0, tank: "G")])
  farm.species.female_kg_by_month = [(0.0, 0.0), (3.0, 2.0), (120.0, 2.0)]
  farm.species.feed_per_kg_gained_by_kg = [(0.0, 1.0)]
  expected = """
    Fish and output
    Year  Bought  Sold  Harvested  Died  In tanks  Feed kg  Sold kg  Caviar kg  No eggs
    2030     100     0          0     0       100      200        0        0.0        0

    Each tank at its fullest (! is over its limit)
    Tank  Stage     2030
    G     growing   100%
    N     nursery     0%
    M     maturing    0%
    C     cooling     0%

    No tank is ever over its limit.
    No move is refused.

    """
  expect run_on(farm, "years farm.json p") == CommandResult { stdout: expected }
}

test "with no growth spread, the example's fish weigh 1 kg at a year old, and move on in time" {
  var farm = Farm { ..example_farm(), last_year: 2028, steady_from_year: 2028 }
  farm.species.growth_spread_percent = 0.0
  farm.rules.leave_nursery_kg = 1
  farm.plans[0].purchases[0].fish = 1300
  first = rows_on(farm, "moves farm.json steady --year 2028")[1]
  expect first.starts_with("2028-01 move grown") and first.ends_with(" 1.00 1.00")
  expect rows_on(farm, "years farm.json steady").last_items(2)
    == ["No tank is ever over its limit.", "No move is refused."]
}
