// Shows one run year by year: its fish, its output and its tanks.
import ./crowding
import ./farm { Farm, FishGroup, Stage, Stocktake, Tank }
import ./figures { format_rows, percent_full, tenths, whole }
import ./fill { Fill }
import ./history { MonthLog, YearLog }
import ./stock { Census, Kg }

const years_per_block = 10  // This many columns fit a narrow terminal.

pub fn render(farm: Farm, years: [YearLog]) -> Text {
  tanks = farm.list_tanks()
  months = history.all_months(years)
  var sections: List<Text> = [
    "Fish and output\n{output_table(years)}",
    "Each tank at its fullest (! is over its limit)\n{tank_tables(tanks, years)}",
    describe_overloads(tanks, farm.stocktake, months)
      + describe_shortages(months)
      + describe_diversions(tanks, months),
  ]
  if farm.stocktake is some(stocktake) { sections.insert(0, describe_stocktake(tanks, stocktake)) }
  sections.join("\n")
}

data OnHand { fish: Int = 0, load: Kg = 0 }

fn count_by_tank(groups: [FishGroup]) -> Map<Text, OnHand> {
  var by_tank = Map<Text, OnHand>()
  for group in groups {
    edit on_hand = by_tank.get_or_insert(group.tank, OnHand {})
    on_hand.fish += group.fish
    on_hand.load += group.kg_each * group.fish
  }

  by_tank
}

fn describe_stocktake(tanks: [Tank], stocktake: Stocktake) -> Text {
  by_tank = count_by_tank(stocktake.groups)
  var rows = List<List<Text>>()
  for tank in tanks {
    OnHand { fish, load } = by_tank.get(tank.name) else continue
    rows.push([
      tank.name,
      tank.stage.name,
      fish.with_commas(),
      tenths(F64(load)),
      mark_fill(tank.fill(load)),
    ])
  }

  total = stocktake.groups.sum(group => group.fish)
  "On hand at the start of {stocktake.month}: {total.with_commas()} fish\n"
    + format_rows(["Tank", "Stage", "Fish", "Kg", "Full"], rows, text_columns: 2)
}

fn mark_fill(fill: Fill) -> Text {
  "{if fill.is_over_limit() { "!" } else { "" }}{percent_full(fill)}"
}

fn output_table(years: [YearLog]) -> Text {
  var rows = List<List<Text>>(), before = Census { in_tanks: 0, sold: 0, harvested: 0, dead: 0 }
  for log in years {
    bought = log.months.sum(month => {
      month.total(batch => batch.action == :delivery and batch.to is :tank(_)).fish
    })

    rows.push([
      "{log.year}",
      bought.with_commas(),
      (log.census.sold - before.sold).with_commas(),
      (log.census.harvested - before.harvested).with_commas(),
      (log.census.dead - before.dead).with_commas(),
      log.census.in_tanks.with_commas(),
      whole(log.feed_kg()),
      whole(log.sold_kg()),
      tenths(log.caviar_kg()),
      log.months.sum(month => month.empty_harvests).with_commas(),
    ])
    before = log.census
  }

  format_rows(
    [
      "Year", "Bought", "Sold", "Harvested", "Died", "In tanks", "Feed kg", "Sold kg", "Caviar kg",
      "No eggs",
    ],
    rows,
  )
}

fn tank_tables(tanks: [Tank], years: [YearLog]) -> Text {
  var blocks = List<Text>()
  for block in years.chunks(years_per_block) {
    var heading: List<Text> = ["Tank", "Stage"], rows = List<List<Text>>()
    for log in block { heading.push("{log.year}") }
    for id, tank in tanks {
      var row: List<Text> = [tank.name, tank.stage.name]
      for log in block {
        row.push(mark_fill(crowding.peak_fill(tanks, id, log.months)))
      }

      rows.push(row)
    }

    blocks.push(format_rows(heading, rows, text_columns: 2))
  }

  blocks.join("\n")
}

fn describe_overloads(tanks: [Tank], stocktake: Stocktake?, months: [MonthLog]) -> Text {
  overloads = crowding.find_overloads(tanks, months)
  first = overloads.first() else return describe_no_overloads(tanks, stocktake)

  // This goes by ratios, so an exact tie between tanks of different sizes may go to either.
  worst = overloads.max_by(overload => overload.fill.ratio()) else panic("there's a first")
  "Overcrowded: first {tanks[first.tank].name} in {first.month}, "
    + "and at worst {tanks[worst.tank].name} at {percent_full(worst.fill)} in {worst.month}.\n"
}

// No tank ends a month over its limit, but one may have been counted over it.
fn describe_no_overloads(tanks: [Tank], stocktake: Stocktake?) -> Text {
  if stocktake is some(counted) and fullest_overloaded(tanks, counted) is some((tank, fill)) {
    return "No tank ends a month over its limit, "
      + "though the stocktake finds {tank.name} at {percent_full(fill)}.\n"
  }

  "No tank is ever over its limit.\n"
}

// Of the tanks that are counted over their limits, the fullest and its fill, or the first on a tie.
fn fullest_overloaded(tanks: [Tank], stocktake: Stocktake) -> (Tank, Fill)? {
  by_tank = count_by_tank(stocktake.groups)
  var fullest: (Tank, Fill)? = none
  for tank in tanks {
    OnHand { load, .. } = by_tank.get(tank.name) else continue
    fill = tank.fill(load)
    if not fill.is_over_limit() { continue }
    if fullest is some((_, rival)) and not rival.is_below(fill) { continue }
    fullest = (tank, fill)
  }

  fullest
}

fn describe_shortages(months: [MonthLog]) -> Text {
  all = crowding.find_shortages(months)
  if all.is_empty() { return "No move is refused.\n" }

  var text = ""
  for stage in Stage.all {
    shortages = all.filter(shortage => shortage.stage == stage)
    worst = shortages.max_by(shortage => shortage.kg) else continue
    text.add("Shortage of {stage.name} space in {shortages.size.with_noun("month", "months")}: ")
    text.add("first in {shortages[0].month}, and at worst ")
    text.add("{worst.fish.with_commas()} fish ({whole(worst.kg)} kg) refused in {worst.month}.\n")
  }

  text
}

fn describe_diversions(tanks: [Tank], months: [MonthLog]) -> Text {
  diversions = history.all_diversions(months)
  (month, first) = diversions.first() else return ""
  total = diversions.sum(((_, diversion)) => diversion.fish)
  "Diverted for lack of room: {total.with_commas()} fish, "
    + "first from {tanks[first.named].name} in {month}.\n"
}
