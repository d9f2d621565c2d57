// What the farm supplies: its tanks, its species, its sorting rules, its fish and its plans. The
// ranges are far beyond any real farm's. They catch slips of unit, and keep the arithmetic finite.
import json { Json }
import time
import ./curve { Curve, never_falls, stays_within }
import ./fill { Fill }
import ./stock { Kg, TankId }

pub type Percent = F64 where 0.0 <= it <= 100.0, "must be 0 to 100"
pub type Spread = F64 where 0.0 <= it <= 50.0, "must be 0 to 50"
pub type Celsius = F64 where 0.0 <= it <= 40.0, "must be 0 to 40"
pub type Months = Int where 1 <= it <= 1200
pub type Age = Int where 0 <= it <= 1200  // In months.
pub type CalendarMonth = Int where 1 <= it <= 12
pub type FishWeight = Kg where 0.000001 <= it <= 2000, "must be above 0, and at most 2000"

pub type Name = Text
  where not it.is_blank(), "can't be blank",
    it.chars.all(c => not c.is_unsafe_to_print()), "can't hold control characters"

// The kinds of tank, in the order that a female goes through them.
pub type Stage = nursery | growing | maturing | cooling

pub type TankCount = Int where 1 <= it <= 10_000
pub type Volume = F64 where 0.001 <= it <= 1e6, "must be 0.001 to 1,000,000"
pub type Density = F64 where 0.1 <= it <= 1000.0, "must be 0.1 to 1000"

pub type Water = List<Celsius>
  where it.size == 1 or it.size == 12, "needs one temperature, or one for each of the 12 months"

// Tanks that are alike. With a count above 1, they're numbered, as in G1 and G2.
pub data TankGroup {
  name: Name,
  count: TankCount = 1,
  stage: Stage,
  cubic_meters: Volume,
  max_kg_per_cubic_meter: Density,
  water_celsius: Water,
}

pub type GrowthCurve = Curve
  where stays_within(it, 0.0, 2000.0) and never_falls(it),
    "needs weights of 0 to 2000 that never fall"

pub type FactorCurve = Curve where stays_within(it, 0.0, 10.0), "needs values of 0 to 10"
pub type PercentCurve = Curve where stays_within(it, 0.0, 100.0), "needs values of 0 to 100"

// How the fish really are. Its months are months of development, which pass at the water's pace.
pub data Species {
  female_percent: Percent = 50.0,
  female_kg_by_month: GrowthCurve,
  male_kg_by_month: GrowthCurve,
  pace_by_celsius: FactorCurve,
  growth_spread_percent: Spread,
  feed_per_kg_gained_by_kg: FactorCurve,
  monthly_upkeep_feed_percent: Percent,
  yearly_death_percent_by_kg: PercentCurve,
  eggs: Eggs,
}

pub data Eggs {
  ripe_at_months: Months,
  ripening_spread_percent: Spread,
  stay_ripe_months: Months,
  ripe_again_after_months: Months,
  caviar_percent: Percent,
}

// How often the farm's checks fall short.
pub data Checks {
  sex_unclear_percent: Percent,
  sex_wrong_percent: Percent,  // Of the checks that give an answer.
  ripe_missed_percent: Percent,
}

pub type SortingMonths = List<CalendarMonth> where not it.is_empty(), "needs at least one month"

pub data Rules {
  sorting_months: SortingMonths,
  leave_nursery_kg: FishWeight,
  check_sex_from_kg: FishWeight,
  sell_males_from_kg: FishWeight,
  check_eggs_from_months: Age,
  give_up_at_months: Months,
  thin_above_percent: Percent,
  cooling_months: Months,
  cooling_max_celsius: Celsius,
}

pub type FishCount = Int where 1 <= it <= 1_000_000_000

// One delivery, or with `every_months`, a standing order.
pub data Purchase {
  first: time.YearMonth,
  every_months: Months? = none,
  last: time.YearMonth? = none,
  fish: FishCount,
  kg_each: FishWeight,
  age_months: Age,
  tank: Name? = none,  // Without one, the fish go to the nursery.
}
  where last is none or every_months is not none, "has a last month, so it needs every_months",
    (last else first) >= first, "has its last month before its first"

pub data Plan { name: Name, purchases: List<Purchase> }
pub type Plans = List<Plan> where not it.is_empty(), "needs at least one plan"

// What the farm's records say of a fish's sex.
pub type ReadAs = female | male | unchecked

// Like fish that were counted in one tank.
pub data FishGroup {
  tank: Name,
  fish: FishCount,
  kg_each: FishWeight,
  age_months: Age,
  read_as: ReadAs,
  development_months: Age? = none,
  cool_months: Age = 0,
}

pub type FishGroups = List<FishGroup> where not it.is_empty(), "needs at least one group"

// The fish that the farm has as this month begins.
pub data Stocktake { month: time.YearMonth, groups: FishGroups }

pub data Farm {
  first_year: time.Year,
  last_year: time.Year,
  steady_from_year: time.Year,  // The output of earlier years is left out of the comparison.
  tanks: List<TankGroup>,
  species: Species,
  checks: Checks,
  rules: Rules,
  plans: Plans,
  stocktake: Stocktake? = none,
}
  where first_year <= steady_from_year <= last_year,
    "needs first_year, steady_from_year and last_year in that order"

pub Farm is Json

// The month that a run begins with.
pub fn Farm.first_month(self) -> time.YearMonth {
  @stocktake?.month else time.YearMonth { year: @first_year, month: 1 }
}

pub data Tank { name: Text, stage: Stage, limit: Kg, water_celsius: Water }

pub fn Farm.list_tanks(self) -> List<Tank> {
  var tanks = List<Tank>()
  for group in @tanks {
    limit = Kg.from_float(group.cubic_meters * group.max_kg_per_cubic_meter, :half_even)
      else panic("a volume and a density have ranges")
    for number in 1..=group.count {
      name = if group.count == 1 { "{group.name}" } else { "{group.name}{number}" }
      tanks.push(Tank { name, stage: group.stage, limit, water_celsius: group.water_celsius })
    }
  }

  tanks
}

// Purchases and stocktakes name their tanks, and this is how a name is looked up.
pub fn ids_by_name(tanks: [Tank]) -> Map<Text, TankId> {
  claim every name: Text {
    result.get(name) == tanks.find_where(tank => tank.name == name)
  }

  var ids = Map<Text, TankId>()
  for id, tank in tanks {
    if not ids.has(tank.name) { ids[tank.name] = id }
  }

  ids
}

pub fn Tank.celsius(self, month: CalendarMonth) -> F64 {
  @water_celsius[if @water_celsius.size == 1 { 0 } else { month - 1 }]
}

pub fn Tank.fill(self, load: Kg) -> Fill { Fill { load, limit: @limit } }

// The load that makes a tank this full. Loads compare exactly, where ratios may not.
pub fn Tank.load_at(self, percent: Percent) -> Kg {
  Kg.from_float(F64(@limit) * percent / 100.0, :half_even) else panic("a limit has a range")
}

pub fn Purchase.is_due(self, month: time.YearMonth) -> Bool {
  interval = @every_months else return month == @first
  @first <= month <= (@last else month) and @first.months_until(month) % interval == 0
}

// Whether this is the tank that a purchase names.
pub spec fn Purchase.names(self, tank: Tank) -> Bool { @tank is some(name) and tank.name == name }

// The stage that a purchase's fish are bought for.
pub spec fn Purchase.stage_in(self, tanks: [Tank]) -> Stage {
  tanks.first_where(tank => @names(tank))?.stage else :nursery
}

// Whether each tank that the plan names exists, and isn't a cooling tank.
pub spec fn Plan.can_deliver_to(self, tanks: [Tank]) -> Bool {
  every purchase in @purchases {
    (purchase.tank is none or tanks.any(tank => purchase.names(tank)))
      and purchase.stage_in(tanks) != :cooling
  }
}

pub fn Rules.is_cool(self, celsius: F64) -> Bool { celsius <= @cooling_max_celsius }
