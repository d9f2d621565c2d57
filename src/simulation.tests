import ./compare_report
import ./comparison { Trial }
import ./farm { ReadAs }
import ./history { Amount }
import ./samples {
  PlainTank, buy, cooling, cooling_group, counted, example_farm, growing_1, growing_2, is_near,
  kilograms, maturing, nursery, nursery_group, plain_farm, still_farm, stocktake_in,
}
import ./stock { Census, Kg, Place }
import ./years_report

fn months_of(farm: Farm, plan: Size = 0, seed: Int = 1) -> List<MonthLog> {
  run(farm, farm.plans[plan], seed).flat_map(year => year.months)
}

fn batches_of(farm: Farm) -> List<(Text, Action, Destination, Int)> {
  months_of(farm).flat_map(log => {
    log.batches.map((batch, amount) => ("{log.month}", batch.action, batch.to, amount.fish))
  })
}

test "ten females go from delivery to caviar, as worked out by hand" {
  expect batches_of(plain_farm()) == [
    ("2030-01", :delivery, :tank(nursery), 10),
    ("2030-04", :move(:next_stage), :tank(growing_1), 5),
    ("2030-04", :move(:next_stage), :tank(growing_2), 5),
    ("2030-07", :move(:next_stage), :tank(maturing), 5),
    ("2030-07", :move(:next_stage), :tank(maturing), 5),
    ("2030-10", :move(:next_stage), :tank(cooling), 10),
    ("2030-12", :harvest, :off_farm, 10),
  ]

  months = months_of(plain_farm())
  expect months.sum(log => log.feed_kg) == 180.0 and months.sum(log => log.caviar_kg) == 10.0
}

test "ripe females with no room to cool stay where they are, until there's room" {
  months = months_of(plain_farm(), plan: 1)
  expect months[9].batches.get(Batch {
    action: :move(:next_stage),
    from: maturing,
    to: :no_room(:cooling),
  }) == Amount { fish: 5, kg: 50.0, lightest: 10, heaviest: 10 }

  expect months[9].loads == [0, 0, 0, 55, 150]
  expect months[11].caviar_kg == 15.0 and months[14].caviar_kg == 6.5
}

test "young fish that don't fit are turned away, and never count as bought" {
  var farm = plain_farm()
  farm.plans[0].purchases[0].fish = 130
  expect batches_of(farm)[..2]
    == [("2030-01", :delivery, :tank(nursery), 100), ("2030-01", :delivery, :no_room(:nursery), 30)]

  census = run(farm, farm.plans[0], 1)[1].census
  expect census.in_tanks + census.sold + census.harvested + census.dead == 100
}

// The first fish has grown to 91 kg by the second delivery.
test "a delivery goes to the nursery tank that has room" {
  var farm = plain_farm()
  farm.tanks[nursery_group].count = 2
  first = Purchase { ..farm.plans[0].purchases[0], fish: 1, kg_each: 90 }
  second = Purchase {
    ..first,
    first: time.YearMonth { year: 2030, month: 2 },
    fish: 120,
    kg_each: 1,
  }

  farm.plans[0].purchases = [first, second]
  second_nursery = nursery + 1
  expect batches_of(farm)[1..4] == [
    ("2030-02", :delivery, :tank(second_nursery), 100),
    ("2030-02", :delivery, :tank(nursery), 9),
    ("2030-02", :delivery, :no_room(:nursery), 11),
  ]
}

test "eggs that are lost during a long cooling give an empty harvest" {
  var farm = plain_farm()
  farm.species.pace_by_celsius = [(0.0, 1.0)]
  farm.rules.cooling_months = 4
  months = months_of(farm)
  expect months.sum(log => log.empty_harvests) == 10 and months.sum(log => log.caviar_kg) == 0.0
}

test "females who are read as male are treated just as males are" {
  var males = plain_farm(), misread = plain_farm()
  males.species.female_percent = 0.0
  misread.checks.sex_wrong_percent = 100.0
  expect batches_of(misread) == batches_of(males)
  expect batches_of(misread).last() == ("2030-10", :sale(:male), :off_farm, 5)
}

test "males who are read as female are kept, like females whose eggs are never found" {
  var misread = plain_farm(), missed = plain_farm()
  misread.species.female_percent = 0.0
  misread.checks.sex_wrong_percent = 100.0
  missed.checks.ripe_missed_percent = 100.0
  expect batches_of(misread) == batches_of(missed)
  expect run(misread, misread.plans[0], 1)[1].census
    == Census { in_tanks: 0, sold: 10, harvested: 0, dead: 0 }
}

// Both sexes grow alike here, so only a look at the truth could tell these farms apart.
test "with checks that never show anything, sex and ripeness make no difference" (
  rules: farm.Rules,
  eggs: farm.Eggs,
  female_percent: farm.Percent,
) {
  var males = Farm { ..plain_farm(), rules }
  males.checks.sex_unclear_percent = 100.0
  males.checks.ripe_missed_percent = 100.0
  males.species.female_percent = 0.0
  others = Farm { ..males, species: farm.Species { ..males.species, eggs, female_percent } }
  expect months_of(others) == months_of(males)
}

// Half of the readings are wrong, so a second check would soon call a kept female a male.
test "a fish that's read as female is never sold as a male" (seed: Int) {
  var farm = plain_farm()
  farm.checks.sex_wrong_percent = 50.0
  for log in months_of(farm, seed: seed) {
    expect log.total(batch => batch.action == :sale(:male) and batch.from == maturing).fish == 0
  }
}

test "a seed repeats its run, and another seed doesn't" {
  var farm = example_farm()
  farm.plans[0].purchases[0].fish = 20
  expect months_of(farm, seed: 7) == months_of(farm, seed: 7)
  expect months_of(farm, seed: 7) != months_of(farm, seed: 8)
}

type UpTo40 = Int where 1 <= it <= 40
type UpTo6 = Int where 1 <= it <= 6

// The plain farm, with luck in everything and a cooling tank that's warm in summer.
fn chancy_farm(fish: UpTo40, every_months: UpTo6, cooling_months: UpTo6) -> Farm {
  var farm = plain_farm()
  farm.species.female_percent = 60.0
  farm.species.growth_spread_percent = 30.0
  farm.species.eggs.ripening_spread_percent = 20.0
  farm.species.yearly_death_percent_by_kg = [(0.0, 20.0)]
  farm.checks = example_farm().checks
  farm.rules.cooling_months = cooling_months
  farm.tanks[cooling_group].water_celsius = [
    8.0, 8.0, 8.0, 8.0, 8.0, 15.0, 15.0, 8.0, 8.0, 8.0, 8.0, 8.0,
  ]
  farm.plans[0].purchases[0].fish = fish
  farm.plans[0].purchases[0].every_months = every_months
  farm
}

// Follows each fish in the Stock, and compares that with the month's log.
test "the log accounts for every fish, and none is harvested before it has cooled" (
  seed: Int,
  fish: UpTo40,
  every_months: UpTo6,
  cooling_months: UpTo6,
) {
  farm = chancy_farm(fish, every_months, cooling_months)
  var simulation = Simulation(farm, farm.plans[0], seed), cooled = Map<Int, Int>()
  for month in time.YearMonth { year: 2030, month: 1 }.through(time.YearMonth {
    year: 2031,
    month: 12,
  }) {
    before = simulation.stock
    log = simulation.run_month(month)
    after = simulation.stock
    var expected_in = List.filled_by(5, id => before.fish.count(each => each.place == :tank(id)))
    var delivered = 0, sold = 0, harvested = 0
    for batch, amount in log.batches {
      if batch.action == :delivery { delivered += amount.fish }
      if batch.action is :sale(_) { sold += amount.fish }
      if batch.action == :harvest { harvested += amount.fish }
      if batch.to is :no_room(_) { continue }
      if batch.from is some(from) { expected_in[from] -= amount.fish }
      if batch.to is :tank(to) { expected_in[to] += amount.fish }
    }

    unexplained = List.filled_by(5, id => {
      expected_in[id] - after.fish.count(each => each.place == :tank(id))
    })

    expect unexplained.all(missing => missing >= 0)
    expect unexplained.sum() == after.census().dead - before.census().dead
    expect sold == after.census().sold - before.census().sold
    expect harvested == after.census().harvested - before.census().harvested
    expect delivered == if farm.plans[0].purchases[0].is_due(month) { fish } else { 0 }
    expect simulation.living.size == after.census().in_tanks

    for tag, entry in before.fish {
      was_ready = entry.place is :tank(_) and (cooled.get(tag) else 0) >= cooling_months
      expect was_ready == (entry.place is :tank(_) and after.fish[tag].place == :gone(:harvested))
      is_cool = after.fish[tag].place == :tank(cooling) and month.month is not 6 | 7
      cooled[tag] = if is_cool { (cooled.get(tag) else 0) + 1 } else { 0 }
    }
  }
}

type UpTo3 = Int where 1 <= it <= 3
type Warmth = Int where 0 <= it <= 2
type UpTo10 = Int where 1 <= it <= 10

data Order { month: UpTo6, fish: UpTo40, kg_each: UpTo3, every_months: UpTo6?, tank: u8? }

// The plain farm with tanks of many sizes, water that changes each month, deaths, imperfect checks
// and several orders, which may name a tank. Each fish's growth can still be worked out exactly: it
// gains a month's development in kilograms, at a pace of 0.5, 0.75 or 1.
fn busy_farm(tanks: [(UpTo3, UpTo10, Warmth); 4], orders: [Order; 3]) -> Farm {
  var farm = plain_farm()
  farm.species.pace_by_celsius = [(8.0, 0.5), (12.0, 1.0)]
  farm.species.monthly_upkeep_feed_percent = 25.0
  farm.species.yearly_death_percent_by_kg = [(0.0, 20.0)]
  farm.checks = example_farm().checks
  temperatures: [farm.Celsius; 3] = [8.0, 10.0, 12.0]
  for at, (count, tens, warmth) in tanks {
    water = List.filled_by(12, month => temperatures[(month + warmth) % 3])
    group = farm.TankGroup {
      ..farm.tanks[at],
      count,
      cubic_meters: F64(tens),
      water_celsius: water,
    }

    farm.tanks[at] = group
    farm.tanks.push(farm.TankGroup { ..group, name: "spare {at}", count: 1, cubic_meters: 1.5 })
  }

  open_tanks = farm.list_tanks().filter(tank => tank.stage != :cooling)
  farm.plans[0].purchases = orders.map(order => Purchase {
    first: time.YearMonth { year: 2030, month: order.month },
    every_months: order.every_months,
    fish: order.fish,
    kg_each: kilograms(order.kg_each),
    age_months: 1,
    tank: order.tank.map(number => open_tanks[Int(number) % open_tanks.size].name),
  })

  farm
}

// Keeps its own account of each fish, from where the Stock has it at the end of each month.
test "a busy farm's weights, feed, caviar and deliveries agree with a plain account" (
  tanks: [(UpTo3, UpTo10, Warmth); 4],
  orders: [Order; 3],
  seed: Int,
) {
  farm = busy_farm(tanks, orders)
  var simulation = Simulation(farm, farm.plans[0], seed), development = Map<Int, F64>()
  for reported in months_of(farm, seed: seed) {
    before = simulation.stock
    log = simulation.run_month(reported.month)
    expect log == reported

    var feed_kg = 0.0, caviar_kg = 0.0, empty_harvests = 0, bought_kg = 0.0
    for tag, entry in simulation.stock.fish {
      was = before.fish.get(tag)
      age = development.get(tag) else 1.0
      match entry.place {
        :tank(id) => {
          pace = simulation.tanks[id].water_celsius[log.month.month - 1] / 8.0 - 0.5
          kg = F64(entry.weight) - pace
          if was is some(earlier) { expect F64(earlier.weight) == kg } else { bought_kg += kg }
          feed_kg += 2.0 * pace + 0.25 * kg * pace
          development[tag] = age + pace
        }
        :gone(:harvested) if was?.place != entry.place => {
          is_ripe = 10.0 <= age < 14.0 or 20.0 <= age < 24.0
          if is_ripe { caviar_kg += F64(entry.weight) / 10.0 } else { empty_harvests += 1 }
        }
        :gone(_) => if was is none { bought_kg += F64(entry.weight) }
      }
    }

    expect is_near(log.feed_kg, feed_kg, 1e-6) and is_near(log.caviar_kg, caviar_kg, 1e-6)
    expect log.empty_harvests == empty_harvests

    due = farm.plans[0].purchases.filter(purchase => purchase.is_due(log.month))
    expect log.total(batch => batch.action == :delivery and batch.to is :tank(_)).kg == bought_kg
    expect log.total(batch => batch.action == :delivery).kg
      == due.sum(purchase => F64(purchase.fish) * F64(purchase.kg_each))
  }
}

// Each purchase's fish are marked by their odd milligrams. None dies, so the Stock shows where each
// was delivered.
test "the reports count as diverted just the fish that arrive in another tank than was named" (
  tanks: [(UpTo3, UpTo10, Warmth); 4],
  orders: [Order; 3],
  seed: Int,
) {
  var farm = busy_farm(tanks, orders)
  farm.species.yearly_death_percent_by_kg = [(0.0, 0.0)]
  for at, edit purchase in farm.plans[0].purchases { purchase.kg_each += Kg.units(at) }
  plan = farm.plans[0]
  years = run(farm, plan, seed)

  var simulation = Simulation(farm, plan, seed), strays = List<(Text, time.YearMonth)>()
  for log in history.all_months(years) {
    first_tag = simulation.stock.fish.size
    _ = simulation.run_month(log.month)
    for tag in first_tag..simulation.stock.fish.size {
      named = plan.purchases[simulation.stock.fish[tag].weight.units % 10].tank else continue
      if simulation.tanks[simulation.stock.tank_of(tag)].name != named {
        strays.push((named, log.month))
      }
    }
  }

  yearly = years_report.render(farm, years)
  trial = Trial { plan: "p", runs: [comparison.try_plan(farm, plan, seed)] }
  compared = compare_report.render(farm, [trial])
  if strays.first() is some((named, month)) {
    expect yearly.lines().last()
      == "Diverted for lack of room: {strays.size} fish, first from {named} in {month}."
    expect compared.lines().last_items(2)[0]
      == "  Deliveries diverted in 1 of 1 run, from as early as {month} (tank {named}, seed {seed})."
  } else {
    expect not yearly.contains("Diverted") and not compared.contains("diverted")
  }
}

type Milligrams = Int where 1 <= it <= 20_000_000
type Sixtieths = Int where 0 <= it <= 60

// One straight piece of a growth curve.
data Stretch { months: UpTo40, gain: Milligrams }

fn curve_of(stretches: [Stretch]) -> farm.GrowthCurve {
  var points: List<(F64, F64)> = [(0.0, 0.0)], months = 0, milligrams = 0
  for stretch in stretches {
    months += stretch.months
    milligrams += stretch.gain
    points.push((F64(months), F64(milligrams) / 1e6))
  }

  points
}

// Whether a gain is within half a milligram of the curve's, between two ages in sixtieths of a
// month. It's worked out in whole numbers, by splitting a milligram into enough parts.
fn is_nearest_to_curve(gain: Kg, stretches: [Stretch], from: Int, to: Int) -> Bool {
  var parts = 60, exact = 0, start = 0
  for stretch in stretches { parts *= stretch.months }
  for stretch in stretches {
    length = 60 * stretch.months
    lived = max(0, min(to, start + length) - max(from, start))
    exact += stretch.gain * lived * (parts / length)
    start += length
  }

  2 * (gain.units * parts - exact).abs() <= parts
}

// A bought fish has the nursery to itself, and a counted one the growing tank. Neither ever leaves.
test "with no spread, a fish weighs what it came with plus its curve's gain, to the milligram" (
  stretches: [Stretch; 4],
  paces: [Sixtieths; 12],
  first_weight: Milligrams,
  age: UpTo40,
  is_female: Bool,
) {
  kg_each = Kg.units(first_weight)
  var farm = still_farm([], [buy(1, 1, kg_each, age)])
  farm.last_year = 2069
  farm.stocktake = stocktake_in(1, [
    FishGroup { ..counted("G", 1, kg_each, 0, :unchecked), development_months: age },
  ])
  farm.rules.check_eggs_from_months = 1200
  farm.rules.give_up_at_months = 1200
  farm.species.pace_by_celsius = [(0.0, 0.0), (30.0, 1.0)]
  for edit tank in farm.tanks {
    tank.water_celsius = paces.map(pace => farm.Celsius(F64(pace) / 2.0))
  }

  if is_female {
    farm.species.female_kg_by_month = curve_of(stretches)
  } else {
    farm.species.female_percent = 0.0
    farm.species.male_kg_by_month = curve_of(stretches)
  }

  var development = 60 * age
  for log in months_of(farm) {
    development += paces[log.month.month - 1]
    for weight in log.loads[..2] {
      expect is_nearest_to_curve(weight - kg_each, stretches, 60 * age, development)
    }
  }
}

test "no two fish have the same luck" {
  var farm = plain_farm()
  farm.species.growth_spread_percent = 20.0
  var simulation = Simulation(farm, farm.plans[0], 1)
  _ = simulation.run_month(time.YearMonth { year: 2030, month: 1 })
  expect Set.of(simulation.stock.fish.map(entry => entry.weight.units)).size == 10
}

test "a batch keeps the range of its weights" {
  var log = MonthLog { month: time.YearMonth { year: 2030, month: 1 } }
  batch = Batch { action: :harvest, from: cooling, to: :off_farm }
  for weight in [5, 9, 2, 4] { log.record(batch, kilograms(weight)) }
  expect log.batches.get(batch) == Amount { fish: 4, kg: 20.0, lightest: 2, heaviest: 9 }
}

test "any species, checks and rules that a file can give are run to the end" (
  species: farm.Species,
  checks: farm.Checks,
  rules: farm.Rules,
  seed: Int,
) {
  for log in months_of(Farm { ..plain_farm(), species, checks, rules }, plan: 1, seed: seed) {
    expect 0.0 <= log.feed_kg < F64.infinity() and 0.0 <= log.caviar_kg < F64.infinity()
  }
}

test "the months from the stocktake on are run, and no earlier ones" (month: CalendarMonth) {
  var farm = plain_farm()
  farm.stocktake = stocktake_in(month, [counted("M", 1, 1, 0, :female)])
  farm.plans[0].purchases.clear()
  years = run(farm, farm.plans[0], 1)
  expect years.map(log => (log.year, log.months.size)) == [(2030, 13 - month), (2031, 12)]
  expect history.all_months(years).map(log => log.month)
    == time.YearMonth { year: 2030, month }.through(time.YearMonth { year: 2031, month: 12 })
  expect years[0].months[0].loads == [0, 0, 0, 2, 0]
}

data Count { tank: PlainTank, fish: UpTo40, kg_each: UpTo10, age_months: UpTo40, read_as: ReadAs }

// A stocktake of the plain farm's tanks, which often finds some of them over their limits.
fn stocktake_of(counts: [Count; 4]) -> farm.Stocktake {
  tanks = plain_farm().list_tanks()
  stocktake_in(1, counts.map(count => {
    tank = tanks[count.tank]
    read_as = if tank.stage == :cooling { ReadAs.female } else { count.read_as }
    counted(tank.name, count.fish, kilograms(count.kg_each), count.age_months, read_as)
  }))
}

test "every counted fish starts in its own tank, and is accounted for from then on" (
  counts: [Count; 4],
  seed: Int,
) {
  farm = Farm { ..chancy_farm(10, 6, 2), stocktake: stocktake_of(counts) }
  expect Simulation(farm, farm.plans[0], seed).stock.fish == counts.flat_map(count => {
    List.filled(count.fish, Entry { place: :tank(count.tank), weight: kilograms(count.kg_each) })
  })

  var total = counts.sum(count => count.fish)
  for year in run(farm, farm.plans[0], seed) {
    for log in year.months {
      total += log.total(batch => batch.action == :delivery and batch.to is :tank(_)).fish
    }

    Census { in_tanks, sold, harvested, dead } = year.census
    expect in_tanks + sold + harvested + dead == total
  }
}

// The counted fish after their first sorting and a month's growth, which show their luck.
fn counted_after_january(farm: Farm, plan: Size, seed: Int) -> List<Entry> {
  var simulation = Simulation(farm, farm.plans[plan], seed)
  count = simulation.stock.fish.size
  _ = simulation.run_month(time.YearMonth { year: 2030, month: 1 })
  copy simulation.stock.fish[..count]
}

test "with one seed, every plan starts from the very same fish" (counts: [Count; 4], seed: Int) {
  farm = Farm { ..chancy_farm(10, 6, 2), stocktake: stocktake_of(counts) }
  expect counted_after_january(farm, 0, seed) == counted_after_january(farm, 1, seed)
}

test "another seed gives other counted fish" {
  farm = Farm {
    ..chancy_farm(10, 6, 2),
    stocktake: stocktake_in(1, [counted("M", 9, 7, 7, :female)]),
  }

  expect counted_after_january(farm, 0, 7) != counted_after_january(farm, 0, 8)
}

test "no counted fish has the luck of another, or of a bought one" {
  var farm = plain_farm()
  farm.species.growth_spread_percent = 20.0
  farm.stocktake =
    stocktake_in(1, [counted("N", 5, 1, 1, :unchecked), counted("N", 5, 1, 1, :unchecked)])
  var simulation = Simulation(farm, farm.plans[0], 1)
  _ = simulation.run_month(time.YearMonth { year: 2030, month: 1 })
  expect Set.of(simulation.stock.fish.map(entry => entry.weight.units)).size == 20
}

// Both sexes grow alike here, so only a look at the truth could tell these farms apart.
test "with checks that never show anything, counted fish are sorted by their records alone" (
  counts: [Count; 4],
  rules: farm.Rules,
  eggs: farm.Eggs,
  female_percent: farm.Percent,
  sex_wrong_percent: farm.Percent,
) {
  var blind = Farm { ..plain_farm(), rules, stocktake: stocktake_of(counts) }
  blind.checks.sex_unclear_percent = 100.0
  blind.checks.ripe_missed_percent = 100.0
  other = Farm {
    ..blind,
    species: farm.Species { ..blind.species, eggs, female_percent },
    checks: farm.Checks { ..blind.checks, sex_wrong_percent },
  }

  expect months_of(other).map(log => log.batches) == months_of(blind).map(log => log.batches)
}

test "counted fish that have finished cooling all give caviar at once, whatever the figures" (
  species: farm.Species,
  checks: farm.Checks,
  age_months: farm.Age,
  development_months: farm.Age?,
  seed: Int,
) {
  group = FishGroup {
    ..counted("C", 4, 50, age_months, :female),
    development_months,
    cool_months: 2,
  }

  log = months_of(
    Farm { ..plain_farm(), species, checks, stocktake: stocktake_in(1, [group]) },
    seed: seed,
  )[0]
  expect log.empty_harvests == 0 and is_near(log.caviar_kg, 2.0 * species.eggs.caviar_percent, 1e-6)
}
