// Farm files and command lines that are refused. farm_file.tests tries each mistake in a file.
import time
import server/scenarios
import ../farm { Plan, Purchase, Water }
import ../main { refusal, run_on, run_on_file }
import ../samples { buy, counted, like_tanks, one_tank, plain_farm, still_farm, stocktake_in }

with scenarios

test "mistakes are explained" {
  expect run_on(plain_farm(), "moves farm.json six")
    == refusal(2, "there's no plan named six. The farm has: ten, twenty")
  expect run_on(plain_farm(), "moves lost.json ten")
    == refusal(2, `"lost.json": no such file or folder`)
  expect run_on_file("[]", "moves farm.json ten") == refusal(1, "farm.json: must be an object")
}

const every_command = ["years farm.json p", "moves farm.json p", "compare farm.json"]

test "a purchase after last_year is a mistake, in any plan and for every command" {
  var farm = still_farm([], [buy(1, 3, 1, age_months: 0)])
  late = Purchase { ..farm.plans[0].purchases[0], first: time.YearMonth { year: 2031, month: 1 } }

  farm.plans.push(Plan { name: "typo", purchases: [late] })
  expect run_on(farm, each(every_command))
    == refusal(1, "farm.json: plan typo buys fish in 2031-01, after last_year")
}

test "a purchase before the stocktake is a mistake, in any plan and for every command" {
  var farm = still_farm([], [buy(6, 5, 1, age_months: 0)])
  farm.last_year = 2031
  farm.steady_from_year = 2031
  farm.stocktake = stocktake_in(6, [counted("N", 5, 2, 12, :unchecked)])
  early = Purchase { ..buy(5, 5, 1, age_months: 0), every_months: 12 }
  farm.plans.push(Plan { name: "early", purchases: [early] })
  expect run_on(farm, each(every_command)) == refusal(
    1,
    "farm.json: plan early first buys fish in 2030-05, before the stocktake in 2030-06",
  )
}

test "a purchase for an unknown tank is a mistake, in any plan and for every command" {
  var farm = still_farm([like_tanks(2, "Grow", :growing, 200.0)], [buy(2, 5, 1, age_months: 0)])
  farm.plans.push(Plan { name: "q", purchases: [buy(2, 5, 1, age_months: 0, tank: "Grow")] })
  expect run_on(farm, each(every_command))
    == refusal(1, "farm.json: plan q buys fish for tank Grow, but there's no such tank")
}

test "a purchase for a cooling tank is a mistake, for every command" {
  farm = still_farm(
    [one_tank("Chill", :cooling, 200.0, [8.0])],
    [buy(2, 5, 8, age_months: 70, tank: "Chill")],
  )
  expect run_on(farm, each(every_command)) == refusal(
    1,
    "farm.json: plan p buys fish for tank Chill, but fish can't be delivered to a cooling tank",
  )
}

test "a stocktake in an unknown tank is a mistake, for every command" {
  var farm = still_farm([like_tanks(2, "G", :growing, 200.0)], [])
  farm.stocktake = stocktake_in(1, [counted("G3", 5, 2, 12, :unchecked)])
  expect run_on(farm, each(every_command))
    == refusal(1, "farm.json: stocktake.groups[0] is in tank G3, but there's no such tank")
}

test "a cooling tank that's never cool for two months in a row is a mistake" {
  brief: Water = [8.0, 14.0, 8.0, 14.0, 8.0, 14.0, 8.0, 14.0, 8.0, 14.0, 8.0, 14.0]
  farm = still_farm([one_tank("Brief", :cooling, 200.0, brief)], [buy(2, 5, 1, age_months: 0)])
  expect run_on(farm, "years farm.json p") == refusal(
    1,
    "farm.json: tank Brief is never cool enough for long enough to finish the cooling period",
  )
}

test "a purchase before first_year is named ahead of an unknown tank, and of the stocktake" {
  var farm = still_farm([], [buy(2, 5, 1, age_months: 0, tank: "X")])
  early = Purchase {
    ..buy(2, 5, 1, age_months: 0),
    first: time.YearMonth { year: 2029, month: 12 },
  }

  farm.plans.push(Plan { name: "q", purchases: [early] })
  farm.stocktake = stocktake_in(1, [counted("N", 5, 1, 3, :unchecked)])
  expect run_on(farm, "compare farm.json")
    == refusal(1, "farm.json: plan q buys fish in 2029-12, before first_year")
}
