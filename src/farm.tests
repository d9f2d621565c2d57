import ./samples { example_farm, example_file, plain_farm, plain_file }

// Returns what's said about the plain farm's file after one edit.
fn complaint(before: Str, after: Str) -> Text {
  _ = parse(plain_file.replace(before, after)) catch e { return e.message }
  "accepted"
}

test "a group of tanks is numbered, and each has its own limit" {
  expect plain_farm().list_tanks().map(tank => (tank.name, tank.limit))
    == [("N", 100), ("G1", 100), ("G2", 100), ("M", 200), ("C", 150)]
}

test "water is the same all year, or is given month by month" {
  tanks = example_farm().list_tanks()
  expect tanks[0].celsius(each(1, 12)) == 20.0
  expect tanks[3].celsius(1) == 17.0 and tanks[3].celsius(7) == 22.0
}

fn in_2030(month: CalendarMonth) -> time.YearMonth { time.YearMonth { year: 2030, month } }

fn due_months(purchase: Purchase) -> List<Int> {
  in_2030(1).through(in_2030(12)).filter(month => purchase.is_due(month)).map(due => Int(due.month))
}

test "a purchase comes once, or repeats up to and including its last month" {
  once = Purchase { first: in_2030(4), fish: 1, kg_each: 1, age_months: 0 }
  expect due_months(once) == [4]
  expect due_months(Purchase { ..once, every_months: 3 }) == [4, 7, 10]
  expect due_months(Purchase { ..once, every_months: 3, last: in_2030(7) }) == [4, 7]
}

test "a mistake in one value is named by its place in the file" {
  expect complaint(`"fish": 20`, `"fish": 0`)
    == `"plans[1].purchases[0].fish": must be 1 to 1000000000`
  expect complaint(`"kg_each": 1,`, `"kg_each": 0,`)
    == `"plans[0].purchases[0].kg_each": must be above 0, and at most 2000`
  expect complaint(`"count"`, `"cuont"`)
    == `"tanks[1]": line 5: cuont isn't allowed here. Did you mean count?`
  expect complaint("[8]", "[8, 9]")
    == `"tanks[3].water_celsius": needs one temperature, or one for each of the 12 months`
  expect complaint("[128, 128]", "[1, 5], [2, 4]")
    == `"species.female_kg_by_month": needs weights of 0 to 2000 that never fall`
  expect complaint("[20, 1]]", "[1e300, 1]]")
    == `"species.pace_by_celsius": needs each x to be within a billion of 0`
  expect complaint("[[10, 0], [20, 1]]", "[]")
    == `"species.pace_by_celsius": needs at least one [x, y] point, with each x above the one before`
  expect complaint(`"2030-01"`, `"2030-01", "last": "2031-01"`)
    == `"plans[0].purchases[0]": has a last month, so it needs every_months`
  expect complaint(`"last_year": 2031`, `"last_year": 2029`)
    == `needs first_year, steady_from_year and last_year in that order`
}

test "parts of the file that disagree are refused" {
  expect complaint(`"name": "M"`, `"name": "G2"`) == "two tanks are named G2"
  expect complaint("twenty", "ten") == "two plans are named ten"
  expect complaint(`"maturing"`, `"growing"`) == "there's no maturing tank"
  expect complaint("2030-01", "2029-12") == "plan ten buys fish in 2029-12, before first_year"
}

type NearYear = Int where 2029 <= it <= 2032
type Position = Int where 0 <= it <= 1

test "a file is accepted exactly when each purchase begins in a month that's run" (
  year: NearYear,
  month: CalendarMonth,
  plan: Position,
  position: Position,
  every_months: Months?,
  has_last: Bool,
) {
  var farm = plain_farm()
  first = time.YearMonth { year, month }
  last = if has_last and every_months is not none {
    time.YearMonth { year: 2040, month }
  } else {
    none
  }

  edit purchases = farm.plans[plan].purchases
  purchases.insert(position, Purchase { ..purchases[0], first, every_months, last })

  is_run = in_2030(1).through(time.YearMonth { year: 2031, month: 12 }).has(first)
  if is_run {
    expect parse(json.encode(farm)) == farm
  } else {
    expect parse(json.encode(farm)) fails InvalidFarm { .. }
  }
}

test "a cooling tank has to stay cool for the whole period, which may span New Year" {
  expect complaint("[8]", "[10, 15, 15, 15, 15, 15, 15, 15, 15, 15, 15, 10]") == "accepted"
  expect complaint("[8]", "[8, 15, 8, 15, 15, 15, 15, 15, 15, 15, 15, 15]")
    == "tank C is never cool enough for long enough to finish the cooling period"
}

test "a damaged file is read or refused, and never crashes" (position: u16, byte: u8) {
  var source = copy example_file.bytes
  source[Int(position) % source.size] = byte
  _ = parse(source) catch e { expect not e.message.is_empty() }
}
