import time
import ./farm { CalendarMonth, FishGroup, FishGroups, Months, ReadAs }
import ./samples {
  buy, cooling_group, counted, example_file, in_2030, nursery_group, plain_farm, plain_file,
  stocktake_in, working_example_file,
}

fn complaint_about_file(file: Str) -> Text {
  _ = parse(file) catch e { return e.message }
  "accepted"
}

fn complaint_about(farm: Farm) -> Text { complaint_about_file(json.encode(farm)) }

// Returns what's said about the plain farm's file after one edit.
fn complaint(before: Str, after: Str) -> Text {
  complaint_about_file(plain_file.replace(before, after))
}

test "a mistake in one value is named by its place in the file" {
  expect complaint(`"fish": 20`, `"fish": 0`)
    == `"plans[1].purchases[0].fish": must be 1 to 1000000000`
  expect complaint(`"kg_each": 1,`, `"kg_each": 0,`)
    == `"plans[0].purchases[0].kg_each": must be above 0, and at most 2000`
  expect complaint(`"count"`, `"cuont"`)
    == `"tanks[1]": line 5: cuont isn't allowed here. Did you mean count?`
  expect complaint("[8]", "[8, 9]")
    == `"tanks[3].water_celsius": needs one temperature, or one for each of the 12 months`
  expect complaint("[128, 128]", "[1, 5], [2, 4]")
    == `"species.female_kg_by_month": needs weights of 0 to 2000 that never fall`
  expect complaint("[20, 1]]", "[1e300, 1]]")
    == `"species.pace_by_celsius": needs each x to be within a billion of 0`
  expect complaint("[[10, 0], [20, 1]]", "[]")
    == `"species.pace_by_celsius": needs at least one [x, y] point, with each x above the one before`
  expect complaint(`"2030-01"`, `"2030-01", "last": "2031-01"`)
    == `"plans[0].purchases[0]": has a last month, so it needs every_months`
  expect complaint(`"last_year": 2031`, `"last_year": 2029`)
    == `needs first_year, steady_from_year and last_year in that order`
}

test "parts of the file that disagree are refused" {
  expect complaint(`"name": "M"`, `"name": "G2"`) == "two tanks are named G2"
  expect complaint("twenty", "ten") == "two plans are named ten"
  expect complaint(`"maturing"`, `"growing"`) == "there's no maturing tank"
  expect complaint("2030-01", "2029-12") == "plan ten buys fish in 2029-12, before first_year"
}

fn purchase_in(year: time.Year, month: CalendarMonth) -> Purchase {
  Purchase { ..buy(1, 1, 1, age_months: 0), first: time.YearMonth { year, month } }
}

// Each step adds a mistake that's named ahead of all those before it.
test "of several mistakes, the one that's named goes by a fixed order" {
  var farm = Farm { ..plain_farm(), steady_from_year: 2031 }
  groups: FishGroups = [counted("X", 1, 1, 1, :male)]
  farm.stocktake = stocktake_in(1, groups)
  expect complaint_about(farm) == "stocktake.groups[0] is in tank X, but there's no such tank"

  farm.stocktake = stocktake_in(2, groups)
  expect complaint_about(farm)
    == "plan ten first buys fish in 2030-01, before the stocktake in 2030-02"

  farm.steady_from_year = 2030
  expect complaint_about(farm).starts_with("steady_from_year must be after first_year")

  farm.stocktake = Stocktake { month: time.YearMonth { year: 2031, month: 2 }, groups }
  expect complaint_about(farm) == "the stocktake's month, 2031-02, isn't in first_year"

  farm.plans[1].purchases[0].tank = "X"
  expect complaint_about(farm) == "plan twenty buys fish for tank X, but there's no such tank"

  farm.plans[1].purchases.push(purchase_in(2029, 1))
  expect complaint_about(farm) == "plan twenty buys fish in 2029-01, before first_year"

  farm.plans[0].purchases.push(purchase_in(2032, 1))
  expect complaint_about(farm) == "plan ten buys fish in 2032-01, after last_year"

  farm.plans[0].purchases.push(purchase_in(2029, 2))
  expect complaint_about(farm) == "plan ten buys fish in 2029-02, before first_year"

  farm.tanks[cooling_group].water_celsius = [20.0]
  expect complaint_about(farm).starts_with("tank C is never cool enough")

  farm.tanks[nursery_group].stage = :growing
  expect complaint_about(farm) == "there's no nursery tank"

  farm.plans[1].name = "ten"
  expect complaint_about(farm) == "two plans are named ten"

  farm.tanks[nursery_group].name = "C"
  expect complaint_about(farm) == "two tanks are named C"
}

type NearYear = Int where 2029 <= it <= 2032
type Position = Int where 0 <= it <= 1

test "a file is accepted exactly when each purchase begins in a month that's run" (
  year: NearYear,
  month: CalendarMonth,
  plan: Position,
  position: Position,
  every_months: Months?,
  has_last: Bool,
) {
  var farm = plain_farm()
  first = time.YearMonth { year, month }
  last = if has_last and every_months is not none {
    time.YearMonth { year: 2040, month }
  } else {
    none
  }

  edit purchases = farm.plans[plan].purchases
  purchases.insert(position, Purchase { ..purchases[0], first, every_months, last })

  is_run = in_2030(1).through(time.YearMonth { year: 2031, month: 12 }).has(first)
  if is_run {
    expect parse(json.encode(farm)) == farm
  } else {
    expect parse(json.encode(farm)) fails InvalidFarm { .. }
  }
}

const plain_stocktake = `
  "stocktake": {"month": "2030-01", "groups": [
    {"tank": "C", "fish": 3, "kg_each": 9, "age_months": 12, "read_as": "female", "cool_months": 1},
    {"tank": "G2", "fish": 5, "kg_each": 2, "age_months": 4, "read_as": "male", "development_months": 3}
  ]}
  `

// Returns what's said about the plain farm's file, with a stocktake that has had one edit.
fn stocktake_complaint(before: Str, after: Str) -> Text {
  complaint(`"plans"`, plain_stocktake.replace(before, after) + `, "plans"`)
}

test "a stocktake's figures have their ranges" {
  expect stocktake_complaint(`"cool_months": 1`, `"cool_months": 1200`) == "accepted"
  expect stocktake_complaint(`"cool_months": 1`, each(`"cool_months": -1`, `"cool_months": 1201`))
    == `"stocktake.groups[0].cool_months": must be 0 to 1200`
  expect stocktake_complaint("3}", each("0}", "1200}")) == "accepted"
  expect stocktake_complaint("3}", each("-1}", "1201}"))
    == `"stocktake.groups[1].development_months": must be 0 to 1200`
  expect stocktake_complaint("3}", "2.5}")
    == `"stocktake.groups[1].development_months": must be a whole number`
  expect stocktake_complaint(`"fish": 5`, `"fish": 0`)
    == `"stocktake.groups[1].fish": must be 1 to 1000000000`
  expect stocktake_complaint(`"kg_each": 2`, `"kg_each": 0`)
    == `"stocktake.groups[1].kg_each": must be above 0, and at most 2000`
  expect stocktake_complaint(`"age_months": 4`, `"age_months": 1201`)
    == `"stocktake.groups[1].age_months": must be 0 to 1200`
}

test "a stocktake needs groups, and each needs a reading" {
  expect complaint(`"plans"`, `"stocktake": {"month": "2030-01", "groups": []}, "plans"`)
    == `"stocktake.groups": needs at least one group`
  expect stocktake_complaint(`"read_as": "male", `, "")
    == `"stocktake.groups[1].read_as": is needed`
  expect stocktake_complaint(`"male"`, `"unclear"`)
    == `"stocktake.groups[1].read_as": must be female, male or unchecked`
}

test "a stocktake that disagrees with the rest of the file is refused" {
  expect stocktake_complaint("2030-01", "2031-01")
    == "the stocktake's month, 2031-01, isn't in first_year"
  expect stocktake_complaint("2030-01", "2030-02")
    == "steady_from_year must be after first_year, "
      + "since the stocktake in 2030-02 leaves only part of that year"
  expect stocktake_complaint("G2", "G")
    == "stocktake.groups[1] is in tank G, but there's no such tank"
  expect stocktake_complaint(`"female"`, each(`"male"`, `"unchecked"`))
    == "stocktake.groups[0] is in tank C, a cooling tank, so its read_as must be female"
  expect stocktake_complaint(`"C"`, `"M"`)
    == "stocktake.groups[0] is in tank M, which isn't a cooling tank, so its cool_months must be 0"
}

fn is_accepted(farm: Farm) -> Bool {
  (parse(json.encode(farm)) catch _ { return false }) == farm
}

test "a stocktake may be in any month of first_year that no purchase comes before" {
  month = time.YearMonth { year: each(2029, 2030, 2031), month: each(1, 6, 7, 12) }
  var farm = Farm { ..plain_farm(), steady_from_year: each(2030, 2031) }
  farm.stocktake = Stocktake { month, groups: [counted("N", 1, 1, 1, :unchecked)] }
  for edit plan in farm.plans { plan.purchases[0].first = in_2030(12) }
  edit purchases = farm.plans[each(0, 1)].purchases
  purchases.push(Purchase { ..purchases[0], first: in_2030(6), every_months: 1 })
  expect is_accepted(farm)
    == (month == in_2030(1) or (month == in_2030(6) and farm.steady_from_year == 2031))
}

test "any group may be in any tank, but only females are cooling, and only they have cool months" {
  tank = each("N", "G1", "G2", "M", "C")
  group = FishGroup { ..counted(tank, 1000, 9, 1, each(ReadAs.all)), cool_months: each(0, 1) }
  farm = Farm {
    ..plain_farm(),
    stocktake: stocktake_in(1, [counted(tank, 1, 1, 1, :female), group]),
  }

  expect is_accepted(farm)
    == if tank == "C" { group.read_as == :female } else { group.cool_months == 0 }
}

test "any purchase may name a tank, by its exact name, unless it's a cooling tank" {
  var farm = plain_farm()
  tank = each("N", "G1", "G2", "M", "C", "G", "G3", "N1", "g1", "G1 ")
  if each(false, true) {
    farm.stocktake = stocktake_in(1, [counted("C", 1, 1, 1, :female)])
  }

  edit purchases = farm.plans[each(0, 1)].purchases
  purchases.insert(each(0, 1), Purchase { ..purchases[0], tank })
  expect is_accepted(farm) == (tank is "N" | "G1" | "G2" | "M")
}

test "a purchase's tank is one name" {
  expect complaint(`"fish": 20`, `"fish": 20, "tank": ""`)
    == `"plans[1].purchases[0].tank": can't be blank`
  expect complaint(`"fish": 20`, `"fish": 20, "tank": ["G1", "G2"]`)
    == `"plans[1].purchases[0].tank": must be a string`
}

test "a cooling tank has to stay cool for the whole period, which may span New Year" {
  expect complaint("[8]", "[10, 15, 15, 15, 15, 15, 15, 15, 15, 15, 15, 10]") == "accepted"
  expect complaint("[8]", "[8, 15, 8, 15, 15, 15, 15, 15, 15, 15, 15, 15]")
    == "tank C is never cool enough for long enough to finish the cooling period"
}

test "a damaged file is read or refused, and never crashes" (position: u16, byte: u8) {
  var source = copy each(example_file, working_example_file).bytes
  source[Int(position) % source.size] = byte
  _ = parse(source) catch e { expect not e.message.is_empty() }
}
