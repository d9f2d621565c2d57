// Shows one run year by year: its fish, its output and its tanks.
import time
import ./crowding
import ./farm { Farm, FishGroup, Stage, Tank, ids_by_name }
import ./figures { format_rows, percent_full, tenths, whole }
import ./fill { Fill }
import ./history { MonthLog, YearLog }
import ./stock { Census, Kg }

const years_per_block = 10  // This many columns fit a narrow terminal.

pub fn render(farm: Farm, years: [YearLog]) -> Text {
  tanks = farm.list_tanks()
  months = history.all_months(years)
  var sections = List<Text>(), on_hand = List<OnHand>()
  if farm.stocktake is some(stocktake) {
    on_hand = count_by_tank(tanks, stocktake.groups)
    sections.push(describe_stocktake(stocktake.month, on_hand))
  }

  sections.push("Fish and output\n{output_table(years)}")
  sections.push("Each tank at its fullest (! is over its limit)\n{tank_tables(tanks, years)}")
  sections.push(
    describe_overloads(tanks, on_hand, months)
      + describe_shortages(months)
      + describe_diversions(tanks, months)
  )
  sections.join("\n")
}

// What the stocktake found in one tank.
data OnHand { tank: read Tank, fish: Int = 0, load: Kg = 0 }

fn OnHand.fill(self) -> Fill { @tank.fill(@load) }

// The tanks that the stocktake found fish in, in the farm's order.
fn count_by_tank(tanks: [Tank], groups: [FishGroup]) -> List<OnHand> {
  ids = ids_by_name(tanks)
  var on_hand = List<OnHand>()
  for tank in tanks { on_hand.push(OnHand { tank }) }
  for group in groups {
    edit count = on_hand[ids.get(group.tank) else panic("a stocktake's tanks were checked")]
    count.fish += group.fish
    count.load += group.kg_each * group.fish
  }

  on_hand.retain(count => count.fish > 0)
  on_hand
}

fn describe_stocktake(month: time.YearMonth, on_hand: [OnHand]) -> Text {
  var rows = List<List<Text>>()
  for count in on_hand {
    rows.push([
      count.tank.name,
      count.tank.stage.name,
      count.fish.with_commas(),
      tenths(F64(count.load)),
      mark_fill(count.fill()),
    ])
  }

  "On hand at the start of {month}: {on_hand.sum(count => count.fish).with_commas()} fish\n"
    + format_rows(["Tank", "Stage", "Fish", "Kg", "Full"], rows, text_columns: 2)
}

fn mark_fill(fill: Fill) -> Text {
  "{if fill.is_over_limit() { "!" } else { "" }}{percent_full(fill)}"
}

fn output_table(years: [YearLog]) -> Text {
  var rows = List<List<Text>>(), before = Census { in_tanks: 0, sold: 0, harvested: 0, dead: 0 }
  for log in years {
    bought = log.months.sum(month => {
      month.total(batch => batch.action == :delivery and batch.to is :tank(_)).fish
    })

    rows.push([
      "{log.year}",
      bought.with_commas(),
      (log.census.sold - before.sold).with_commas(),
      (log.census.harvested - before.harvested).with_commas(),
      (log.census.dead - before.dead).with_commas(),
      log.census.in_tanks.with_commas(),
      whole(log.feed_kg()),
      whole(log.sold_kg()),
      tenths(log.caviar_kg()),
      log.months.sum(month => month.empty_harvests).with_commas(),
    ])
    before = log.census
  }

  format_rows(
    [
      "Year", "Bought", "Sold", "Harvested", "Died", "In tanks", "Feed kg", "Sold kg", "Caviar kg",
      "No eggs",
    ],
    rows,
  )
}

fn tank_tables(tanks: [Tank], years: [YearLog]) -> Text {
  var blocks = List<Text>()
  for block in years.chunks(years_per_block) {
    var heading: List<Text> = ["Tank", "Stage"], rows = List<List<Text>>()
    for log in block { heading.push("{log.year}") }
    for id, tank in tanks {
      var row: List<Text> = [tank.name, tank.stage.name]
      for log in block {
        row.push(mark_fill(crowding.peak_fill(tanks, id, log.months)))
      }

      rows.push(row)
    }

    blocks.push(format_rows(heading, rows, text_columns: 2))
  }

  blocks.join("\n")
}

fn describe_overloads(tanks: [Tank], on_hand: [OnHand], months: [MonthLog]) -> Text {
  overloads = crowding.find_overloads(tanks, months)
  first = overloads.first() else return describe_no_overloads(on_hand)

  // This goes by ratios, so an exact tie between tanks of different sizes may go to either.
  worst = overloads.max_by(overload => overload.fill.ratio()) else panic("there's a first")
  "Overcrowded: first {tanks[first.tank].name} in {first.month}, "
    + "and at worst {tanks[worst.tank].name} at {percent_full(worst.fill)} in {worst.month}.\n"
}

// No tank ends a month over its limit, but one may have been counted over it.
fn describe_no_overloads(on_hand: [OnHand]) -> Text {
  if find_fullest(on_hand) is some(fullest) and fullest.fill().is_over_limit() {
    return "No tank ends a month over its limit, "
      + "though the stocktake finds {fullest.tank.name} at {percent_full(fullest.fill())}.\n"
  }

  "No tank is ever over its limit.\n"
}

// An exact tie goes to the first.
fn find_fullest(on_hand: [OnHand]) -> OnHand? {
  var fullest = try on_hand.first()
  for count in on_hand {
    if fullest.fill().is_below(count.fill()) { fullest = count }
  }

  fullest
}

fn describe_shortages(months: [MonthLog]) -> Text {
  all = crowding.find_shortages(months)
  if all.is_empty() { return "No move is refused.\n" }

  var text = ""
  for stage in Stage.all {
    shortages = all.filter(shortage => shortage.stage == stage)
    worst = shortages.max_by(shortage => shortage.kg) else continue
    text.add("Shortage of {stage.name} space in {shortages.size.with_noun("month", "months")}: ")
    text.add("first in {shortages[0].month}, and at worst ")
    text.add("{worst.fish.with_commas()} fish ({whole(worst.kg)} kg) refused in {worst.month}.\n")
  }

  text
}

fn describe_diversions(tanks: [Tank], months: [MonthLog]) -> Text {
  diversions = history.all_diversions(months)
  (month, first) = diversions.first() else return ""
  total = diversions.sum(((_, diversion)) => diversion.fish)
  "Diverted for lack of room: {total.with_commas()} fish, "
    + "first from {tanks[first.named].name} in {month}.\n"
}
