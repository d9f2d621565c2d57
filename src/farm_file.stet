// Reads a farm file, and refuses one that has a mistake in it.
import json
import time
import ./farm { Farm, FishGroup, Plan, Rules, Stage, Tank, ids_by_name }

pub data InvalidFarm { message: Text }

pub fn parse(source: [u8]) -> Farm {
  // No purchase is left out of a run by its date.
  claim if succeeds {
    every plan in result.plans {
      every purchase in plan.purchases {
        result.first_year <= purchase.first.year <= result.last_year
          and purchase.first >= result.first_month()
      }
    }
  }

  // The stocktake's month is run, and a part year is never judged for steadiness.
  claim if succeeds and result.stocktake is some(stocktake) {
    stocktake.month.year == result.first_year
      and (stocktake.month.month == 1 or result.steady_from_year > result.first_year)
  }

  claim if succeeds {
    every plan in result.plans { plan.can_deliver_to(result.list_tanks()) }
  }

  farm = json.decode_strict<Farm>(source, accepts_non_finite: false) catch e {
    fail InvalidFarm { message: "{e}" }
  }

  if find_mistake(farm) is some(message) { fail InvalidFarm { message } }
  farm
}

// Looks for the mistakes that only show when two parts of the file are compared.
fn find_mistake(farm: Farm) -> Text? {
  tanks = farm.list_tanks()
  if first_repeat(tanks.map(tank => tank.name)) is some(name) {
    return "two tanks are named {name}"
  }

  if first_repeat(farm.plans.map(plan => "{plan.name}")) is some(name) {
    return "two plans are named {name}"
  }

  for stage in Stage.all {
    if not tanks.any(tank => tank.stage == stage) { return "there's no {stage.name} tank" }
  }

  for tank in tanks {
    if tank.stage == :cooling and not can_finish_cooling(tank, farm.rules) {
      return "tank {tank.name} is never cool enough for long enough to finish the cooling period"
    }
  }

  for plan in farm.plans {
    if plan.purchases.first_where(purchase => purchase.first.year < farm.first_year)
        is some(early) {
      return "plan {plan.name} buys fish in {early.first}, before first_year"
    }

    if plan.purchases.first_where(purchase => purchase.first.year > farm.last_year) is some(late) {
      return "plan {plan.name} buys fish in {late.first}, after last_year"
    }
  }

  if find_delivery_mistake(farm.plans, tanks) is some(message) { return message }

  stocktake = try farm.stocktake
  find_start_mistake(farm, stocktake.month) else find_group_mistake(stocktake.groups, tanks)
}

// Looks for a purchase that names a tank that it can't be delivered to.
fn find_delivery_mistake(plans: [Plan], tanks: [Tank]) -> Text? {
  claim (result is none) == every plan in plans { plan.can_deliver_to(tanks) }

  for plan in plans {
    for purchase in plan.purchases {
      name = purchase.tank else continue
      place = "plan {plan.name} buys fish for tank {name}"
      tank =
        tanks.first_where(each => each.name == name) else return "{place}, but there's no such tank"
      if tank.stage == :cooling {
        return "{place}, but fish can't be delivered to a cooling tank"
      }
    }
  }

  none
}

// Looks for what doesn't agree with a stocktake in this month.
fn find_start_mistake(farm: Farm, month: time.YearMonth) -> Text? {
  claim (result is none)
    == (month.year == farm.first_year
      and (month.month == 1 or farm.steady_from_year > farm.first_year)
      and every plan in farm.plans {
        every purchase in plan.purchases { purchase.first >= month }
      })

  if month.year != farm.first_year { return "the stocktake's month, {month}, isn't in first_year" }
  if month.month != 1 and farm.steady_from_year == farm.first_year {
    return "steady_from_year must be after first_year, "
      + "since the stocktake in {month} leaves only part of that year"
  }

  for plan in farm.plans {
    if plan.purchases.first_where(purchase => purchase.first < month) is some(early) {
      return "plan {plan.name} first buys fish in {early.first}, before the stocktake in {month}"
    }
  }

  none
}

fn find_group_mistake(groups: [FishGroup], tanks: [Tank]) -> Text? {
  ids = ids_by_name(tanks)
  for at, group in groups {
    place = "stocktake.groups[{at}] is in tank {group.tank}"
    id = ids.get(group.tank) else return "{place}, but there's no such tank"
    is_cooling = tanks[id].stage == :cooling
    if is_cooling and group.read_as != :female {
      return "{place}, a cooling tank, so its read_as must be female"
    }

    if not is_cooling and group.cool_months > 0 {
      return "{place}, which isn't a cooling tank, so its cool_months must be 0"
    }
  }

  none
}

fn first_repeat(names: [Text]) -> Text? {
  var seen = Set<Text>()
  for name in names {
    if seen.has(name) { return name }
    seen.add(name)
  }

  none
}

fn can_finish_cooling(tank: Tank, rules: Rules) -> Bool {
  for start in 0..12 {
    var months = 0
    while rules.is_cool(tank.celsius((start + months) % 12 + 1)) {
      months += 1
      if months == rules.cooling_months { return true }
    }
  }

  false
}
