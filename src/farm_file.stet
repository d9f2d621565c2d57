// Reads a farm file, and refuses one that has a mistake in it.
import json
import ./farm { Farm, Plan, Purchase, Rules, Stage, Stocktake, Tank, ids_by_name }

pub data InvalidFarm { message: Text }

pub fn parse(source: [u8]) -> Farm {
  // No purchase is left out of a run by its date.
  claim if succeeds {
    every plan in result.plans {
      every purchase in plan.purchases {
        result.first_year <= purchase.first.year <= result.last_year
          and purchase.first >= result.first_month()
      }
    }
  }

  // The stocktake's month is run, and a part year is never judged for steadiness.
  claim if succeeds and result.stocktake is some(stocktake) {
    stocktake.month.year == result.first_year
      and (stocktake.month.month == 1 or result.steady_from_year > result.first_year)
  }

  claim if succeeds {
    every plan in result.plans { plan.can_deliver_to(result.list_tanks()) }
  }

  farm = json.decode_strict<Farm>(source, accepts_non_finite: false) catch e {
    fail InvalidFarm { message: "{e}" }
  }

  if find_mistake(farm) is some(message) { fail InvalidFarm { message } }
  farm
}

// Looks for the mistakes that only show when two parts of the file are compared. The order here
// decides which one is named, in a file that has several.
fn find_mistake(farm: Farm) -> Text? {
  tanks = farm.list_tanks()
  find_repeated_name(tanks, farm.plans)
    else find_missing_stage(tanks)
    else find_warm_cooling_tank(tanks, farm.rules)
    else find_date_mistake(farm, [:before_first_year, :after_last_year])
    else find_delivery_mistake(farm.plans, tanks)
    else find_start_mistake(farm)
    else find_date_mistake(farm, [:before_stocktake])
    else find_group_mistake(farm.stocktake, tanks)
}

fn find_repeated_name(tanks: [Tank], plans: [Plan]) -> Text? {
  if first_repeat(tanks.map(tank => tank.name)) is some(name) {
    return "two tanks are named {name}"
  }

  name = try first_repeat(plans.map(plan => "{plan.name}"))
  "two plans are named {name}"
}

fn first_repeat(names: [Text]) -> Text? {
  var seen = Set<Text>()
  for name in names {
    if seen.has(name) { return name }
    seen.add(name)
  }

  none
}

fn find_missing_stage(tanks: [Tank]) -> Text? {
  stage = try Stage.all.first_where(each => not tanks.any(tank => tank.stage == each))
  "there's no {stage.name} tank"
}

fn find_warm_cooling_tank(tanks: [Tank], rules: Rules) -> Text? {
  warm =
    try tanks.first_where(tank => tank.stage == :cooling and not can_finish_cooling(tank, rules))
  "tank {warm.name} is never cool enough for long enough to finish the cooling period"
}

fn can_finish_cooling(tank: Tank, rules: Rules) -> Bool {
  for start in 0..12 {
    var months = 0
    while rules.is_cool(tank.celsius((start + months) % 12 + 1)) {
      months += 1
      if months == rules.cooling_months { return true }
    }
  }

  false
}

// The ways in which a purchase can begin outside the run.
type DateMistake = before_first_year | after_last_year | before_stocktake

fn date_mistake(farm: Farm, purchase: Purchase) -> DateMistake? {
  claim (result is none)
    == (farm.first_year <= purchase.first.year <= farm.last_year
      and purchase.first >= farm.first_month())

  if purchase.first.year < farm.first_year { return :before_first_year }
  if purchase.first.year > farm.last_year { return :after_last_year }
  stocktake = try farm.stocktake
  if purchase.first < stocktake.month { :before_stocktake } else { none }
}

// Looks through each plan in turn for these kinds of mistake, in their order.
fn find_date_mistake(farm: Farm, kinds: [DateMistake]) -> Text? {
  claim (result is none) == every plan in farm.plans {
    every purchase in plan.purchases {
      every kind in kinds { date_mistake(farm, purchase) != kind }
    }
  }

  for plan in farm.plans {
    for kind in kinds {
      purchase = plan.purchases.first_where(each => date_mistake(farm, each) == kind) else continue
      buys = "buys fish in {purchase.first}"
      return match kind {
        :before_first_year => "plan {plan.name} {buys}, before first_year"
        :after_last_year => "plan {plan.name} {buys}, after last_year"
        :before_stocktake =>
          "plan {plan.name} first {buys}, before the stocktake in {farm.first_month()}"
      }
    }
  }

  none
}

// Looks for a purchase that names a tank that it can't be delivered to.
fn find_delivery_mistake(plans: [Plan], tanks: [Tank]) -> Text? {
  claim (result is none) == every plan in plans { plan.can_deliver_to(tanks) }

  ids = ids_by_name(tanks)
  for plan in plans {
    for purchase in plan.purchases {
      name = purchase.tank else continue
      place = "plan {plan.name} buys fish for tank {name}"
      id = ids.get(name) else return "{place}, but there's no such tank"
      if tanks[id].stage == :cooling {
        return "{place}, but fish can't be delivered to a cooling tank"
      }
    }
  }

  none
}

// Looks for a stocktake whose month doesn't agree with the farm's years.
fn find_start_mistake(farm: Farm) -> Text? {
  claim (result is none)
    == if farm.stocktake is some(stocktake) {
      stocktake.month.year == farm.first_year
        and (stocktake.month.month == 1 or farm.steady_from_year > farm.first_year)
    }

  month = try farm.stocktake?.month
  if month.year != farm.first_year { return "the stocktake's month, {month}, isn't in first_year" }
  if month.month != 1 and farm.steady_from_year == farm.first_year {
    return "steady_from_year must be after first_year, "
      + "since the stocktake in {month} leaves only part of that year"
  }

  none
}

fn find_group_mistake(stocktake: Stocktake?, tanks: [Tank]) -> Text? {
  groups = try stocktake?.groups
  ids = ids_by_name(tanks)
  for at, group in groups {
    place = "stocktake.groups[{at}] is in tank {group.tank}"
    id = ids.get(group.tank) else return "{place}, but there's no such tank"
    is_cooling = tanks[id].stage == :cooling
    if is_cooling and group.read_as != :female {
      return "{place}, a cooling tank, so its read_as must be female"
    }

    if not is_cooling and group.cool_months > 0 {
      return "{place}, which isn't a cooling tank, so its cool_months must be 0"
    }
  }

  none
}
