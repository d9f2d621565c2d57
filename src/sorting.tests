import ./samples { cooling, plain_farm }

fn card(weight: Weight, sex_reading: Sex? = none, age_months: Int = 5) -> Card {
  Card { tag: 0, tank: 0, weight, age_months, sex_reading }
}

test "sex is checked from the given weight, until there's a clear reading" {
  rules = plain_farm().rules
  expect needs_sex_check(card(6), rules) and not needs_sex_check(card(5.999), rules)
  expect not needs_sex_check(card(6, each(Sex.all)), rules)
}

test "eggs are checked from the given age, in any fish that wasn't read as male" {
  rules = plain_farm().rules
  expect needs_egg_check(card(9, :female, 9), :maturing, rules)
  expect needs_egg_check(card(9, none, 9), :growing, rules)
  expect not needs_egg_check(card(9, :female, 8), :maturing, rules)
  expect not needs_egg_check(card(9, :male, 9), :growing, rules)
  expect not needs_egg_check(card(9, :female, 9), :cooling, rules)
}

test "each rule applies from its threshold" {
  rules = plain_farm().rules
  expect next_step(card(2.999), :nursery, rules) == :stay
  expect next_step(card(3), :nursery, rules) == :move_to(:growing)
  expect next_step(card(50), :growing, rules) == :stay
  expect next_step(card(6, :female), each(:nursery, :growing), rules) == :move_to(:maturing)
  expect next_step(card(7.999, :male), :growing, rules) == :stay
  expect next_step(card(8, :male), :growing, rules) == :sell(:male)
  expect next_step(card(20, :female, 21), :maturing, rules) == :stay
  expect next_step(card(20, :female, 22), :maturing, rules) == :sell(:too_old)
}

test "a ripe female is kept, however old she is" {
  ripe = Card { ..card(20, :female, 99), eggs_found: true }
  expect next_step(ripe, :maturing, plain_farm().rules) == :move_to(:cooling)
}

test "a warm month starts the cooling period again" {
  rules = plain_farm().rules
  expect count_cool_months(1, :cooling, 10.0, rules) == 2
  expect count_cool_months(1, :cooling, 10.5, rules) == 0
  expect count_cool_months(0, :maturing, 5.0, rules) == 0
}

test "the wait for a harvest counts this month, and the cool months so far until a warm one" {
  rules = plain_farm().rules
  water_celsius: farm.Water = [8.0, 8.0, 8.0, 14.0, 14.0, 14.0, 14.0, 14.0, 14.0, 14.0, 14.0, 8.0]
  tank = Tank { ..plain_farm().list_tanks()[cooling], water_celsius }
  begun = Card { ..card(10), cool_months: 1 }
  expect months_to_harvest(card(10), tank, each(12, 1, 2), rules) == 2
  expect months_to_harvest(card(10), tank, 3, rules) == 11
  expect months_to_harvest(begun, tank, 3, rules) == 1
  expect months_to_harvest(begun, tank, 4, rules) == 10
}
