import ./samples { nursery, plain_farm }
import ./simulation

fn months_with(fish: farm.FishCount) -> List<MonthLog> {
  var plain = plain_farm()
  plain.plans[0].purchases[0].fish = fish
  history.all_months(simulation.run(plain, plain.plans[0], 1))
}

// Each fish leaves the 100 kg nursery at 4 kg.
test "a tank that's exactly at its limit isn't overloaded, and with one more fish it is" {
  tanks = plain_farm().list_tanks()
  expect peak_fill(tanks, nursery, months_with(25)) == Fill { load: 100, limit: 100 }
  expect not find_overloads(tanks, months_with(25)).any(overload => overload.tank == nursery)
  expect find_overloads(tanks, months_with(26)).first() == Overload {
    month: time.YearMonth { year: 2030, month: 3 },
    tank: nursery,
    fill: Fill { load: 104, limit: 100 },
  }
}

// The 200 kg maturing tank takes 28 females of 7 kg, and refuses some from each growing tank.
test "a month's refusals are added up by stage" {
  expect find_shortages(months_with(15)).is_empty()
  expect find_shortages(months_with(40)).first() == Shortage {
    month: time.YearMonth { year: 2030, month: 7 },
    stage: :maturing,
    fish: 12,
    kg: 84.0,
  }
}
