import ./samples { UpTo12, is_near, plain_farm }

fn newborns(species: Species) -> List<Body> {
  List.filled_by(4000, number => Body(species, 0, random.stream(1, number)))
}

fn percent_of(bodies: [Body], holds: fn(edit Body) -> Bool) -> F64 {
  var count = 0, subjects = copy bodies
  for edit body in subjects {
    if holds(edit body) { count += 1 }
  }

  100.0 * F64(count) / F64(bodies.size)
}

test "a fish follows its curve at the water's pace, and eats for gain and upkeep" {
  species = Species { ..plain_farm().species, monthly_upkeep_feed_percent: 10.0 }
  var body = Body(species, 5, random.new(1))
  expect body.live_month(species, 5, 20.0) == Growth { gain: 1, feed_kg: 2.5 }
  expect body.live_month(species, 5, 15.0) == Growth { gain: 0.5, feed_kg: 1.25 }
  expect body.live_month(species, 5, 8.0) == Growth { gain: 0, feed_kg: 0.0 }
  expect body.development == 6.5
}

test "a male follows the males' curve, and is never ripe" {
  curve: farm.GrowthCurve = [(0.0, 0.0), (128.0, 32.0)]
  species = Species { ..plain_farm().species, female_percent: 0.0, male_kg_by_month: curve }
  var body = Body(species, each(0..30), random.new(1))
  expect body.live_month(species, 5, 20.0)?.gain == 0.25
  expect body.caviar_kg(species, 5) is none and not body.check_eggs(species, plain_farm().checks)
}

test "eggs ripen, are absorbed, and ripen again" {
  species = plain_farm().species
  ripe_ages = List
    .filled_by(26, age => age)
    .filter(age => Body(species, age, random.new(1)).caviar_kg(species, 20) == 2.0)
  expect ripe_ages == [10, 11, 12, 13, 20, 21, 22, 23]
}

// As floats, 4 and ten times 0.6 add up to a little less than 10.
test "a female is ripe in the month that her development adds up to the ripening age" {
  species = Species { ..plain_farm().species, pace_by_celsius: [(0.0, 0.6)] }
  var body = Body(species, 4, random.new(1))
  for _ in 0..10 { _ = body.live_month(species, 20, 20.0) }
  expect body.caviar_kg(species, 20) == 2.0
}

type UpTo60 = Int where 1 <= it <= 60

// The model counts down to each change, in whole sixtieths of a month.
test "caviar and perfect checks follow a female through any cycle, at any pace" (
  ripe_at_months: UpTo12,
  stay_ripe_months: UpTo12,
  ripe_again_after_months: UpTo12,
  pace: UpTo60,
) {
  plain = plain_farm()
  eggs = Eggs { ..plain.species.eggs, ripe_at_months, stay_ripe_months, ripe_again_after_months }
  species = Species { ..plain.species, eggs }
  var body = Body(species, 0, random.new(1)), is_ripe = false, steps_left = 60 * ripe_at_months
  for _ in 0..160 {
    expect body.caviar_kg(species, 30) == if is_ripe { 3.0 } else { none }
    expect body.check_eggs(species, plain.checks) == is_ripe

    _ = body.live_month(species, 30, 10.0 + F64(pace) / 6.0)
    steps_left -= pace
    if steps_left <= 0 {
      is_ripe = not is_ripe
      steps_left += 60 * if is_ripe { stay_ripe_months } else { ripe_again_after_months }
    }
  }
}

test "growth is uneven by the given spread, and averages out to the curve" {
  species = Species { ..plain_farm().species, growth_spread_percent: 20.0 }
  var bodies = newborns(species), total = 0.0, squares = 0.0
  for edit body in bodies {
    squares += (body.vigor - 1.0).powi(2)
    total += F64(body.live_month(species, 1, 20.0)?.gain else panic("none die"))
  }

  expect is_near(total / 4000.0, 1.0, 0.015) and is_near((squares / 4000.0).sqrt(), 0.2, 0.01)
}

test "a fish's growth varies for life, and again from month to month" {
  species = Species { ..plain_farm().species, growth_spread_percent: 20.0 }
  var bodies = newborns(species), squares = 0.0, products = 0.0
  for edit body in bodies {
    first = F64(body.live_month(species, 1, 20.0)?.gain else panic("none die")) - 1.0
    second = F64(body.live_month(species, 1, 20.0)?.gain else panic("none die")) - 1.0
    squares += first * first
    products += first * second
  }

  // Two spreads of 20% give a variance of 1.04² - 1, of which two months share the lifelong 0.04.
  expect is_near(squares / 4000.0, 0.0816, 0.01) and is_near(products / 4000.0, 0.04, 0.01)
}

test "feed and deaths go by what a fish weighs" {
  species = Species {
    ..plain_farm().species,
    feed_per_kg_gained_by_kg: [(0.0, 1.0), (8.0, 3.0)],
    yearly_death_percent_by_kg: [(6.0, 0.0), (7.0, 100.0)],
  }

  var body = Body(species, each(0, 50), random.new(1))
  expect body.live_month(species, 6, 20.0) == Growth { gain: 1, feed_kg: 2.5 }
  expect body.live_month(species, 7, 20.0) is none
}

test "a sex check that's always wrong is wrong at any age" (age: Age, sex: Sex, seed: Int) {
  plain = plain_farm()
  var body = Body { ..Body(plain.species, age, random.new(seed)), sex }
  expect body.check_sex(plain.checks) == sex
  expect body.check_sex(Checks { ..plain.checks, sex_wrong_percent: 100.0 }) is some(reading)
    and reading != sex
}

test "females ripen at different ages" {
  plain = plain_farm().species
  bodies =
    newborns(Species { ..plain, eggs: farm.Eggs { ..plain.eggs, ripening_spread_percent: 10.0 } })
  expect is_near(percent_of(bodies, body => 9.0 <= body.first_ripe_at <= 11.0), 68.0, 3.0)
}

test "twelve months of deaths add up to the yearly rate" {
  species = Species { ..plain_farm().species, yearly_death_percent_by_kg: [(0.0, 60.0)] }
  dead = percent_of(newborns(species), body => {
    for _ in 0..12 {
      if body.live_month(species, 1, 20.0) is none { return true }
    }

    false
  })

  expect is_near(dead, 60.0, 3.0)
}

test "checks fall short as often as the farm says" {
  species = plain_farm().species
  checks = Checks { sex_unclear_percent: 20.0, sex_wrong_percent: 25.0, ripe_missed_percent: 30.0 }
  var females = newborns(species)
  for edit female in females { female.development = 10.0 }
  males = newborns(Species { ..species, female_percent: 0.0 })

  expect is_near(percent_of(females, body => body.check_sex(checks) is none), 20.0, 3.0)
  expect is_near(percent_of(females, body => body.check_sex(checks) == :male), 20.0, 3.0)
  expect is_near(percent_of(males, body => body.check_sex(checks) == :female), 20.0, 3.0)
  expect is_near(percent_of(females, body => body.check_eggs(species, checks)), 70.0, 3.0)
}

fn counted_bodies(species: Species, checks: Checks, reading: Sex?, development: F64) -> List<Body> {
  List.filled_by(
    4000,
    at => Body.counted(species, checks, reading, development, random.stream(1, at)),
  )
}

fn percent_truly_female(reading: Sex?, female_percent: Percent, sex_wrong_percent: Percent) -> F64 {
  species = Species { ..plain_farm().species, female_percent }
  checks = Checks { sex_unclear_percent: 50.0, sex_wrong_percent, ripe_missed_percent: 0.0 }
  percent_of(counted_bodies(species, checks, reading, 0.0), body => body.sex == :female)
}

test "at 80% female and 10% wrong, 4 in 13 of those read as male are female" {
  expect chance_of_female(:male, 80.0, 10.0) == 4.0 / 13.0
  expect is_near(percent_truly_female(:male, 80.0, 10.0), 100.0 * 4.0 / 13.0, 2.5)
  expect is_near(percent_truly_female(:female, 80.0, 10.0), 100.0 * 36.0 / 37.0, 1.0)
  expect is_near(percent_truly_female(none, 80.0, 10.0), 80.0, 2.5)
}

test "a counted fish is as likely to be female as a bought one with the same reading" {
  species = Species { ..plain_farm().species, female_percent: each(30.0, 70.0) }
  checks = Checks { ..plain_farm().checks, sex_wrong_percent: each(20.0, 60.0) }
  reading = each(Sex.all)
  var bought = newborns(species), alike = List<Body>()
  for edit body in bought {
    if body.check_sex(checks) == reading { alike.push(body) }
  }

  chance = chance_of_female(reading, species.female_percent, checks.sex_wrong_percent)
  expect is_near(percent_of(alike, body => body.sex == :female), 100.0 * chance, 3.0)
}

test "a reading that the figures rule out is taken as true" {
  expect percent_truly_female(:male, 100.0, 0.0) == 0.0
  expect percent_truly_female(:male, 0.0, 100.0) == 0.0
  expect percent_truly_female(:female, 0.0, 0.0) == 100.0
  expect percent_truly_female(:female, 100.0, 100.0) == 100.0
}

test "a reading that has to be wrong is wrong" {
  expect percent_truly_female(:male, 100.0, each(1e-300, 10.0)) == 100.0
  expect percent_truly_female(:female, 0.0, each(1e-300, 10.0)) == 0.0
  expect percent_truly_female(:female, 50.0, 100.0) == 0.0
}

// Females who first ripen at 60 months, give or take this much.
fn ripening_at_60(ripening_spread_percent: farm.Spread) -> Species {
  plain = plain_farm().species
  Species { ..plain, eggs: Eggs { ..plain.eggs, ripe_at_months: 60, ripening_spread_percent } }
}

fn counted_females(species: Species, development: F64) -> List<Body> {
  counted_bodies(species, plain_farm().checks, :female, development)
}

test "a counted female ripens as the bought ones do who haven't been ripe by her development" {
  species = ripening_at_60(each(10.0, 40.0))
  development = each(0.0, 55.0, 62.0, 68.0)
  waiting = List
    .filled_by(40_000, at => Body(species, 0, random.stream(2, at)).first_ripe_at)
    .filter(ripe_at => ripe_at >= development)
    .sorted_by(ripe_at => ripe_at)
  females = counted_females(species, development)
  for percent in [10, 50, 90] {
    by = waiting[waiting.size * percent / 100]
    expect is_near(percent_of(females, body => body.first_ripe_at < by), F64(percent), 3.5)
  }
}

// The shares come from the normal distribution's table. 95 months are 4.66 deviations out.
test "a very late female still has a wait, until practically no time is left" {
  species = ripening_at_60(10.0)
  expect is_near(
    percent_of(counted_females(species, 80.0), body => body.first_ripe_at > 82.0),
    43.8,
    2.5,
  )
  expect is_near(
    percent_of(counted_females(species, 95.0), body => body.first_ripe_at > 97.0),
    35.5,
    2.5,
  )

  overdue = counted_females(species, each(96.0, 12_000.0))
  expect percent_of(overdue, body => body.is_ripe(species)) == 100.0
}

// The months of the next twelve in which she's ripe, at a pace of 1.
fn ripe_months(take body: Body, species: Species) -> List<Int> {
  var months = List<Int>()
  for month in 0..12 {
    if body.is_ripe(species) { months.push(month) }
    _ = body.live_month(species, 1, 20.0)
  }

  months
}

test "with no spread, a counted female ripens on time, or at once if that has passed" {
  species = ripening_at_60(each(0.0, 1e-300))
  checks = plain_farm().checks
  expect ripe_months(Body.counted(species, checks, :female, 57.0, random.new(1)), species)
    == [3, 4, 5, 6]
  late = Body.counted(species, checks, :female, each(60.0, 61.5, 65.0, 1200.0), random.new(1))
  expect ripe_months(late, species) == [0, 1, 2, 3, 10, 11]
}

test "a fish that was found ripe has all her ripe months ahead, whatever the species" (
  age: Age,
  seed: Int,
) {
  species = Species { ..ripening_at_60(30.0), female_percent: 0.0 }
  expect ripe_months(Body.found_ripe(species, F64(age), random.new(seed)), species)
    == [0, 1, 2, 3, 10, 11]
}

test "no counted fish has been ripe before, for any species and development" (
  species: Species,
  checks: Checks,
  reading: Sex?,
  age: Age,
  pace: UpTo60,
  seed: Int,
) {
  development = F64(age * pace) / 6.0
  body = Body.counted(species, checks, reading, development, random.new(seed))
  expect development - 2.0 * rounding_margin <= body.first_ripe_at < F64.infinity()
}

test "counted fish grow as unevenly as bought ones" {
  species = Species { ..plain_farm().species, growth_spread_percent: 20.0 }
  cooling = List.filled_by(4000, at => Body.found_ripe(species, 0.0, random.stream(1, at)))
  bodies = each(cooling, counted_females(species, 0.0))
  expect is_near((bodies.sum(body => (body.vigor - 1.0).powi(2)) / 4000.0).sqrt(), 0.2, 0.01)
}
