import ./samples { UpTo12, cooling, counted, growing_1, kilograms, maturing, nursery, plain_farm }

test "a clear reading is kept, even where another check would give the other answer" {
  var farm = plain_farm(), fish = Fish(0, plain_farm().species, 5, random.new(1))
  farm.checks.sex_unclear_percent = 100.0
  expect fish.examine(growing_1, :growing, 6, farm).sex_reading is none

  farm.checks.sex_unclear_percent = 0.0
  expect fish.examine(growing_1, :growing, 6, farm).sex_reading == :female

  farm.checks.sex_wrong_percent = 100.0
  expect fish.examine(growing_1, :growing, 6, farm).sex_reading == :female
}

test "a ripe female's card shows eggs only if a check finds them, at any age" {
  var farm = plain_farm(), fish = Fish(0, plain_farm().species, each(10, 22, 30), random.new(1))
  farm.checks.sex_unclear_percent = each(0.0, 100.0)
  farm.checks.ripe_missed_percent = 100.0
  expect not fish.examine(maturing, :maturing, 20, farm).eggs_found

  farm.checks.ripe_missed_percent = 0.0
  expect fish.examine(maturing, :maturing, 20, farm).eggs_found
}

type UpTo15 = Int where 1 <= it <= 15

// Lives through this many months in a tank, from this one on.
fn Fish.stay(edit self, tank: Tank, first: CalendarMonth, months: Size, farm: Farm) {
  for at in 0..months {
    expect @live_month(tank, (first - 1 + at) % 12 + 1, 10, farm) is not none
  }
}

test "a fish that's left in a cooling tank is ready just when her card foretold" (
  is_cool: [Bool; 12],
  cooling_months: UpTo15,
  month: CalendarMonth,
  head_start: UpTo15,
  spell_start: CalendarMonth,
) {
  var farm = plain_farm(), fish = Fish(0, plain_farm().species, 10, random.new(1))
  farm.rules.cooling_months = cooling_months
  cold = farm.list_tanks()[cooling]
  fish.stay(cold, 1, head_start % cooling_months, farm)

  // A file is refused unless the tank has a cool spell that's long enough.
  var water: List<F64> = is_cool.map(cool => if cool { 10.0 } else { 10.5 })
  for at in 0..cooling_months { water[(spell_start + at) % 12] = 8.0 }
  tank = Tank { ..cold, water_celsius: water.map(celsius => farm.Celsius(celsius)) }

  foretold =
    sorting.months_to_harvest(fish.examine(cooling, :cooling, 10, farm), tank, month, farm.rules)
  var waited = 0
  while fish.cool_months < cooling_months {
    fish.stay(tank, (month - 1 + waited) % 12 + 1, 1, farm)
    waited += 1
  }

  expect waited == foretold
}

// She's ripe at the first sorting, and is never given room to cool.
test "whatever later checks say, a fish in which eggs were found is never sold as a male" (
  sortings: [(farm.Checks, UpTo12); 6],
  seed: Int,
) {
  var farm = plain_farm(), fish = Fish(0, plain_farm().species, 10, random.new(seed))
  var had_eggs = false
  for (checks, kg) in sortings {
    farm.checks = checks
    card = fish.examine(growing_1, :growing, kilograms(kg), farm)
    had_eggs = had_eggs or card.eggs_found
    if had_eggs {
      expect sorting.next_step(card, :growing, farm.rules) != :sell(:male)
      expect not sorting.needs_sex_check(card, farm.rules)
    }

    fish.stay(farm.list_tanks()[growing_1], 1, 3, farm)
  }
}

// The paces are 0 and 1, where the mean temperature's would be 0.6.
test "a counted fish's development is given, or goes by its age and its tank's mean pace" {
  farm = plain_farm()
  water_celsius: farm.Water = [4.0, 4.0, 4.0, 20.0, 20.0, 20.0, 20.0, 20.0, 20.0, 20.0, 20.0, 20.0]
  tank = Tank { ..farm.list_tanks()[each(nursery, growing_1, maturing)], water_celsius }
  cooling_tank = Tank { ..tank, stage: :cooling }
  group = counted("any", 1, 1, 50, :female)
  expect estimate_development(group, tank, farm.species) == 37.5
  expect estimate_development(group, Tank { ..tank, water_celsius: [15.0] }, farm.species) == 25.0
  expect estimate_development(group, cooling_tank, farm.species) == 50.0

  months = each(0, 1200)
  given = FishGroup { ..group, development_months: months }
  expect estimate_development(given, each(tank, cooling_tank), farm.species) == F64(months)
}

test "a counted fish keeps a wrong reading, and an unchecked one is checked" {
  var farm = plain_farm()
  farm.checks.sex_wrong_percent = 1e-6
  tank = farm.list_tanks()[growing_1]
  var misread = Fish.counted(0, counted("G1", 1, 7, 10, :male), tank, farm, random.new(1))
  expect misread.body.caviar_kg(farm.species, 7) is not none
  expect misread.examine(growing_1, :growing, 7, farm)
    == Card { tag: 0, tank: growing_1, weight: 7, age_months: 10, sex_reading: :male }

  var unchecked = Fish.counted(0, counted("G1", 1, 7, 5, :unchecked), tank, farm, random.new(1))
  expect unchecked.sex_reading is none
  expect unchecked.examine(growing_1, :growing, 7, farm).sex_reading == :female
}
