import ./samples { plain_farm }

test "a clear reading is kept, even where another check would give the other answer" {
  var farm = plain_farm(), fish = Fish(0, plain_farm().species, 5, random.new(1))
  farm.checks.sex_unclear_percent = 100.0
  expect fish.examine(1, :growing, 6, farm).sex_reading is none

  farm.checks.sex_unclear_percent = 0.0
  expect fish.examine(1, :growing, 6, farm).sex_reading == :female

  farm.checks.sex_wrong_percent = 100.0
  expect fish.examine(1, :growing, 6, farm).sex_reading == :female
}

test "a ripe female's card shows eggs only if a check finds them, at any age" {
  var farm = plain_farm(), fish = Fish(0, plain_farm().species, each(10, 22, 30), random.new(1))
  farm.checks.sex_unclear_percent = each(0.0, 100.0)
  farm.checks.ripe_missed_percent = 100.0
  expect not fish.examine(3, :maturing, 20, farm).eggs_found

  farm.checks.ripe_missed_percent = 0.0
  expect fish.examine(3, :maturing, 20, farm).eggs_found
}
