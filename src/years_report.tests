import ./history { Batch }
import ./samples {
  counted, growing_1, growing_2, in_2030, maturing, nursery, one_tank, plain_farm, squeezed,
  still_farm, stocktake_in,
}

// A year of one month, in which the 100 kg nursery holds this much.
fn year_with(year: time.Year, load: stock.Kg = 0) -> YearLog {
  YearLog {
    year,
    months: [MonthLog { month: time.YearMonth { year, month: 1 }, loads: [load, 0, 0, 0, 0] }],
    census: Census { in_tanks: 0, sold: 0, harvested: 0, dead: 0 },
  }
}

fn rows_for(years: [YearLog]) -> List<Text> { squeezed(render(plain_farm(), years)) }

test "each year shows its own departures, of any kind, and its empty harvests" {
  var years = [year_with(2030), year_with(2031)]
  years[0].census = Census { in_tanks: 50, sold: 1, harvested: 2, dead: 3 }
  years[1].census = Census { in_tanks: 35, sold: 5, harvested: 7, dead: 9 }
  edit log = years[1].months[0]
  log.empty_harvests = 2
  log.record(Batch { action: :sale(:male), from: growing_1, to: :off_farm }, 5, 3)
  log.record(Batch { action: :sale(:too_old), from: maturing, to: :off_farm }, 20)
  expect rows_for(years)[3] == "2031 0 4 5 6 35 0 35 0.0 2"
}

test "a milligram over the limit is marked, even in the eleventh year" {
  var years = List.filled_by(10, at => year_with(2030 + at, 100))
  years.push(year_with(2040, 100.000001))
  rows = rows_for(years)
  expect rows.filter(row => row.starts_with("N "))
    == ["N nursery" + " 100%".repeat(10), "N nursery !101%"]
  expect rows.has("Overcrowded: first N in 2040-01, and at worst N at 101% in 2040-01.")
}

test "each stage's shortages are shown, with the month that refused the most weight" {
  var years = List.filled_by(3, at => year_with(2030 + at))
  refused = Batch { action: :move(:next_stage), from: nursery, to: :no_room(:growing) }
  years[0].months[0].record(refused, 1, 9)
  years[1].months[0].record(refused, 10, 2)
  years[2].months[0].record(refused, 5)
  years[2].months[0].record(Batch { ..refused, to: :no_room(:cooling) }, 7)
  expect rows_for(years).last_items(2) == [
    "Shortage of growing space in 3 months: first in 2030-01, "
      + "and at worst 2 fish (20 kg) refused in 2031-01.",
    "Shortage of cooling space in 1 month: first in 2032-01, "
      + "and at worst 1 fish (7 kg) refused in 2032-01.",
  ]
}

test "counted fish that fill a tank exactly aren't marked, and with a milligram more they are" {
  full = [counted("G2", 1000, 0.1, 1, :male), counted("G1", 1000, 0.1, 1, :male)]
  tanks = plain_farm().list_tanks()
  on_hand = count_by_tank(tanks, full + [counted("G2", 1, 0.000001, 1, :female)])
  expect squeezed(describe_stocktake(in_2030(3), on_hand)) == [
    "On hand at the start of 2030-03: 2,001 fish",
    "Tank Stage Fish Kg Full",
    "G1 growing 1,000 100.0 100%",
    "G2 growing 1,001 100.0 !101%",
  ]
}

type Hundreds = Int where 1 <= it <= 12         // A tank's limit, in hundreds of grams.
type TenthsNearLimit = Int where 8 <= it <= 12  // How full it's counted.

// The plain farm's groups get one tank each, and are counted in reverse, in two groups to a tank.
// Many are just as full as another, though floats may not say so.
test "the line on crowding agrees with the tables above it, and names the fullest counted tank" (
  counts: [(Hundreds, TenthsNearLimit); 4],
  ends_over: Bool,
) {
  var farm = plain_farm(), groups = List<farm.FishGroup>()
  for at, (hundreds, tenths) in counts {
    edit tank = farm.tanks[at]
    tank = one_tank(tank.name, tank.stage, F64(hundreds) / 10.0)
    half = counted(tank.name, tenths, Kg.units(hundreds * 5_000), 1, :female)
    groups = [half] + groups + [half]
  }

  farm.stocktake = stocktake_in(1, groups)
  report = render(farm, [year_with(2030, if ends_over { 2 } else { 0 })])
  most = counts.map(count => count.1).max() else panic("there are four")
  fullest = counts.find_where(count => count.1 == most) else panic("one is the fullest")
  expected: Text = if ends_over {
    "Overcrowded: first N in 2030-01,"
  } else if most > 10 {
    "No tank ends a month over its limit, "
      + "though the stocktake finds {farm.tanks[fullest].name} at {most}0%."
  } else {
    "No tank is ever over its limit."
  }

  expect report.lines().last_items(2)[0].starts_with(expected)

  has_mark = report.words().any(word => word.starts_with("!"))
  expect report.contains("No tank is ever over its limit.") != has_mark
}

// As floats, 3.3 / 3 is a little less than 1.1 / 1.
test "counted tanks that are equally overloaded tie, and a milligram settles it" {
  tanks = plain_farm().list_tanks()
  pair = [Tank { ..tanks[growing_1], limit: 3 }, Tank { ..tanks[growing_2], limit: 1 }]
  groups = [counted("G2", 1, 1.1, 1, :male), counted("G1", 1, 3.3, 1, :male)]
  expect describe_no_overloads(count_by_tank(pair, groups)).ends_with("finds G1 at 110%.\n")

  heavier = count_by_tank(pair, groups + [counted("G2", 1, 0.000001, 1, :male)])
  expect describe_no_overloads(heavier).ends_with("finds G2 at 111%.\n")
}

// Both tanks are 110% full, but here it's the floats that are compared.
test "overcrowding at worst goes by rounded ratios, so an exact tie may not go to the first" {
  farm = still_farm([one_tank("G1", :growing, 3.0), one_tank("G2", :growing, 1.0)], [])
  var year = year_with(2030)
  year.months[0].loads = [3.3, 1.1, 0, 0, 0]
  expect render(farm, [year])
    .contains("Overcrowded: first G1 in 2030-01, and at worst G2 at 110% in 2030-01.")
}
