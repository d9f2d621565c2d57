// Moving fish out of crowded tanks, to others of their stage.
import server/scenarios
import ../farm { Water }
import ../main { moves_on, rows_on }
import ../samples { buy, counted, counted_farm, like_tanks, one_tank, plain_farm, still_farm }

with scenarios

test "each thinned fish goes to the tank that's then least full" {
  var farm = still_farm(["A", "B", "D"].map(name => one_tank(name, :nursery, 100.0)), [
    buy(1, 1, 30, age_months: 24),
    buy(1, 1, 30, age_months: 24),
    buy(1, 6, 2, age_months: 0),
  ])
  farm.species.female_kg_by_month = [(0.0, 0.0), (3.0, 12.0)]
  farm.rules.thin_above_percent = 80.0
  expect moves_on(farm) == [
    "2030-01 deliver - A 1 30.0 30.00 30.00",
    "2030-01 deliver - B 1 30.0 30.00 30.00",
    "2030-01 deliver - D 6 12.0 2.00 2.00",
    "2030-04 thin D A 1 14.0 14.00 14.00",
    "2030-04 thin D B 1 14.0 14.00 14.00",
  ]
}

// The stage as a whole is fuller than C1, which is 2 kg over its limit. C3 has room for 10 kg.
test "a lighter fish leaves an overloaded cooling tank, however full the stage is" {
  farm = counted_farm(
    [like_tanks(3, "C", :cooling, 100.0, [8.0])],
    [
      counted("C1", 1, 14, 78, :female),
      counted("C1", 11, 8, 78, :female),
      counted("C2", 9, 14, 78, :female),
      counted("C3", 9, 10, 78, :female),
    ],
  )
  expect moves_on(farm) == [
    "2030-01 thin C1 REFUSED: shortage of cooling space 1 14.0 14.00 14.00",
    "2030-01 thin C1 C3 1 8.0 8.00 8.00",
    "2030-01 thin C2 REFUSED: shortage of cooling space 2 28.0 14.00 14.00",
    "2030-03 harvest C1 - 11 94.0 8.00 14.00",
    "2030-03 harvest C3 - 10 98.0 8.00 10.00",
    "2030-03 harvest C2 - 9 126.0 14.00 14.00",
  ]
}

// The fish of 12 kg fits nowhere either, but isn't among those that put G1 over its limit.
test "fish that fit nowhere are passed over, and lighter ones relieve a growing tank" {
  farm = counted_farm(
    [like_tanks(3, "G", :growing, 100.0)],
    [
      counted("G1", 1, 15, 30, :unchecked),
      counted("G1", 1, 12, 30, :unchecked),
      counted("G1", 26, 3, 30, :unchecked),
      counted("G2", 9, 15, 30, :unchecked),
      counted("G3", 9, 10, 30, :unchecked),
    ],
  )
  expect moves_on(farm) == [
    "2030-01 thin G1 REFUSED: shortage of growing space 1 15.0 15.00 15.00",
    "2030-01 thin G1 G3 2 6.0 3.00 3.00",
    "2030-01 thin G2 REFUSED: shortage of growing space 3 45.0 15.00 15.00",
  ]
}

// Fifteen females outgrow the one maturing tank before their eggs are first checked, so the only
// moves that are refused are those that would thin it.
test "a refused thinning is a shortage in every report" {
  var farm = plain_farm()
  farm.plans[1].purchases[0].fish = 15
  farm.rules.check_eggs_from_months = 99
  expect rows_on(farm, "moves farm.json twenty --year 2031")[1..] == [
    "2031-04 thin M REFUSED: shortage of maturing space 3 48.0 16.00 16.00",
    "2031-07 thin M REFUSED: shortage of maturing space 5 95.0 19.00 19.00",
    "2031-10 sell too old M - 15 330.0 22.00 22.00",
  ]

  expect rows_on(farm, "years farm.json twenty").last()
    == "Shortage of maturing space in 2 months: first in 2031-04, "
      + "and at worst 5 fish (95 kg) refused in 2031-07."

  compared = rows_on(farm, "compare farm.json --runs 2")
  expect compared.has("twenty 165% 9.0 8.0")
  expect compared.has(
    "Moves refused in 2 of 2 runs, from as early as 2031-04 (maturing tanks, seed 1)."
  )
}

test "a tank that's about to turn warm gets no ripe female, even by thinning" {
  warm_in_may: Water = [8.0, 8.0, 8.0, 8.0, 14.0, 8.0, 8.0, 8.0, 8.0, 8.0, 8.0, 8.0]
  var farm = still_farm(
    [one_tank("Cold", :cooling, 40.0, [8.0]), one_tank("Late", :cooling, 40.0, warm_in_may)],
    [buy(3, 4, 10, age_months: 59)],
  )
  farm.rules.sorting_months = [4, 5]
  farm.rules.thin_above_percent = 50.0
  expect moves_on(farm) == [
    "2030-03 deliver - N 4 40.0 10.00 10.00",
    "2030-04 cool ripe N Cold 4 40.0 10.00 10.00",
    "2030-06 harvest Cold - 4 40.0 10.00 10.00",
  ]
}

// Brief is warm in April and June, so it only suits a fish who has had a cool month by May.
test "thinning counts the cool months that a fish already has" {
  brief: Water = [8.0, 8.0, 8.0, 14.0, 8.0, 14.0, 8.0, 8.0, 8.0, 8.0, 8.0, 8.0]
  var farm = still_farm(
    [one_tank("Cold", :cooling, 40.0, [8.0]), one_tank("Brief", :cooling, 40.0, brief)],
    [buy(3, 4, 10, age_months: 59)],
  )
  farm.rules.sorting_months = [4, 5]
  farm.rules.thin_above_percent = 50.0
  expect moves_on(farm) == [
    "2030-03 deliver - N 4 40.0 10.00 10.00",
    "2030-04 cool ripe N Cold 4 40.0 10.00 10.00",
    "2030-05 thin Cold Brief 2 20.0 10.00 10.00",
    "2030-06 harvest Brief - 2 20.0 10.00 10.00",
    "2030-06 harvest Cold - 2 20.0 10.00 10.00",
  ]
}
