// Moving fish on to the next stage, and choosing their tanks there.
import server/scenarios
import ../farm { Water }
import ../main { moves_on, rows_on }
import ../samples { buy, one_tank, still_farm }

with scenarios

// The young fish triple their weight after the sorting, so one tank couldn't hold them all.
test "young and old fish share the tanks, and then both tanks fit" {
  var farm = still_farm(
    [one_tank("G1", :growing, 30.0), one_tank("G2", :growing, 30.0)],
    [buy(1, 2, 7, age_months: 6), buy(1, 14, 1, age_months: 0)],
  )
  farm.species.female_kg_by_month = [(3.0, 0.0), (5.0, 2.0)]
  farm.rules.leave_nursery_kg = 1
  expect moves_on(farm) == [
    "2030-01 deliver - N 16 28.0 1.00 7.00",
    "2030-04 move grown N G1 8 14.0 1.00 7.00",
    "2030-04 move grown N G2 8 14.0 1.00 7.00",
  ]

  expect rows_on(farm, "compare farm.json --runs 1")
    .has("p fits the farm through 2030, in 1 of 1 run.")
}

test "ripe females fill the cold tank first, and a warm one is no shortage" {
  seasonal: Water = [8.0, 8.0, 8.0, 14.0, 14.0, 14.0, 14.0, 14.0, 14.0, 14.0, 14.0, 8.0]
  farm = still_farm(
    [one_tank("Warm", :cooling, 20.0, seasonal), one_tank("Cold", :cooling, 30.0, [8.0])],
    [buy(3, 4, 10, age_months: 59), buy(3, 2, 5, age_months: 59)],
  )
  expect moves_on(farm) == [
    "2030-03 deliver - N 6 50.0 5.00 10.00",
    "2030-04 cool ripe N Cold 3 30.0 10.00 10.00",
    "2030-04 cool ripe N Warm 3 20.0 5.00 10.00",
    "2030-06 harvest Cold - 3 30.0 10.00 10.00",
  ]
}

// In April both fish are too light for a sex check. By July, one would be made and would be wrong.
test "a female who's refused cooling isn't later sold as a male" {
  var farm = still_farm([one_tank("C", :cooling, 10.0, [8.0])], [buy(3, 2, 7, age_months: 59)])
  farm.species.female_kg_by_month = [(0.0, 0.0), (120.0, 120.0)]
  farm.species.eggs.stay_ripe_months = 3
  farm.checks.sex_wrong_percent = 100.0
  farm.rules.sorting_months = [4, 7]
  farm.rules.check_sex_from_kg = 10
  farm.rules.sell_males_from_kg = 10
  expect moves_on(farm) == [
    "2030-03 deliver - N 2 14.0 7.00 7.00",
    "2030-04 cool ripe N C 1 8.0 8.00 8.00",
    "2030-04 cool ripe N REFUSED: shortage of cooling space 1 8.0 8.00 8.00",
    "2030-06 harvest C - 1 10.0 10.00 10.00",
    "2030-07 move females N M 1 11.0 11.00 11.00",
  ]

  var impatient = copy farm
  impatient.rules.give_up_at_months = 63
  expect moves_on(impatient).last() == "2030-07 sell too old N - 1 11.0 11.00 11.00"
}
