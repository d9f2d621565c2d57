// Runs a plan a month at a time. This is the one module that handles both the real fish and the
// farm's decisions, and all that it passes from one to the other is a Card.
import random
import time
import ./allocation { Move }
import ./biology { Body, Sex }
import ./farm { Farm, Plan, Purchase, Tank }
import ./history { Action, Batch, Destination, MonthLog, YearLog }
import ./sorting { Card }
import ./stock { Fate, Stock, Tag }

type Fish { tag: Tag, body: Body, age_months: Int, sex_reading: Sex? = none, cool_months: Size = 0 }

type Simulation {
  farm: read Farm,
  plan: read Plan,
  seed: Int,
  tanks: List<Tank>,
  stock: Stock,
  living: List<Fish> = [],
}

pub fn run(farm: Farm, plan: Plan, seed: Int) -> List<YearLog> uses nothing {
  var simulation = Simulation(farm, plan, seed), years = List<YearLog>()
  for year in farm.first_year..=farm.last_year {
    var months = List<MonthLog>()
    for month in 1..=12 {
      months.push(simulation.run_month(time.YearMonth { year, month }))
    }

    years.push(YearLog { year, months, census: simulation.stock.census() })
  }

  years
}

fn Simulation.new(farm: Farm, plan: Plan, seed: Int) -> Simulation {
  tanks = farm.list_tanks()
  Simulation { farm, plan, seed, stock: Stock(tanks.map(tank => tank.limit)), tanks }
}

// The work is done as the month begins, in an order that frees space before it's needed.
fn Simulation.run_month(edit self, month: time.YearMonth) -> MonthLog {
  var log = MonthLog { month }
  @harvest(edit log)
  if @farm.rules.sorting_months.has(month.month) { @sort(edit log) }
  for purchase in @plan.purchases {
    if purchase.is_due(month) { @deliver(purchase, edit log) }
  }

  @grow(edit log)
  log.loads = @stock.loads
  log
}

fn Simulation.harvest(edit self, edit log: MonthLog) {
  for fish in @living {
    if fish.cool_months < @farm.rules.cooling_months { continue }
    match fish.body.caviar_kg(@farm.species, @stock.fish[fish.tag].weight) {
      some(kg) => log.caviar_kg += kg
      none => log.empty_harvests += 1
    }

    ship(edit @stock, fish.tag, :harvest, :harvested, edit log)
  }

  @forget_departed()
}

fn Simulation.sort(edit self, edit log: MonthLog) {
  cards = @examine()
  orders = allocation.plan_sorting_day(@tanks, @farm.rules, cards)
  for sale in orders.sales {
    ship(edit @stock, sale.tag, :sale(sale.reason), :sold, edit log)
  }

  for move in orders.moves { carry_out(edit @stock, move, edit log) }
  @forget_departed()
}

// Weighs every fish, and makes the checks that are due.
fn Simulation.examine(edit self) -> List<Card> {
  var cards = List<Card>()
  for edit fish in @living {
    var card = weigh(fish, @stock)
    if sorting.needs_sex_check(card, @farm.rules) {
      fish.sex_reading = fish.body.check_sex(@farm.checks)
      card.sex_reading = fish.sex_reading
    }

    if sorting.needs_egg_check(card, @tanks[card.tank].stage, @farm.rules) {
      card.eggs_found = fish.body.check_eggs(@farm.species, @farm.checks)
    }

    cards.push(card)
  }

  cards
}

fn weigh(fish: Fish, stock: Stock) -> Card {
  Card {
    tag: fish.tag,
    tank: stock.tank_of(fish.tag),
    weight: stock.fish[fish.tag].weight,
    age_months: fish.age_months,
    sex_reading: fish.sex_reading,
  }
}

fn ship(edit stock: Stock, tag: Tag, action: Action, fate: Fate, edit log: MonthLog) {
  log.record(Batch { action, from: stock.tank_of(tag), to: :off_farm }, stock.fish[tag].weight)
  stock.remove(tag, fate)
}

// The Stock has the last word on whether a fish fits, whatever was planned.
fn carry_out(edit stock: Stock, move: Move, edit log: MonthLog) {
  // The fish either moves, or stays where it was and is logged as a shortage, whatever the reason
  // for the move.
  spec batch = Batch {
    action: :move(move.reason),
    from: (old stock).tank_of(move.tag),
    to: :no_room(move.stage),
  }

  claim if move.to is some(tank) and stock.fish[move.tag].place == :tank(tank) {
    history.adds(old log, log, Batch { ..batch, to: :tank(tank) }, 1)
  } else {
    stock.fish == old stock.fish and history.adds(old log, log, batch, 1)
  }

  from = stock.tank_of(move.tag)
  var to = Destination.no_room(move.stage)
  if move.to is some(tank) and stock.move(move.tag, tank) { to = :tank(tank) }
  log.record(Batch { action: :move(move.reason), from, to }, stock.fish[move.tag].weight)
}

fn Simulation.deliver(edit self, purchase: Purchase, edit log: MonthLog) {
  cards = @living.map(fish => weigh(fish, @stock))
  var turned_away: Int = purchase.fish
  for tank in allocation.place_delivery(@tanks, cards, purchase.fish, purchase.kg_each) {
    tag = @stock.receive(tank, purchase.kg_each) else continue
    body = Body(@farm.species, purchase.age_months, random.stream(@seed, tag))
    @living.push(Fish { tag, body, age_months: purchase.age_months })
    log.record(Batch { action: :delivery, from: none, to: :tank(tank) }, purchase.kg_each)
    turned_away -= 1
  }

  if turned_away > 0 {
    refused = Batch { action: :delivery, from: none, to: :no_room(:nursery) }
    log.record(refused, purchase.kg_each, turned_away)
  }
}

fn Simulation.grow(edit self, edit log: MonthLog) {
  for edit fish in @living {
    tank = @tanks[@stock.tank_of(fish.tag)]
    celsius = tank.celsius(log.month.month)
    growth = fish.body.live_month(@farm.species, @stock.fish[fish.tag].weight, celsius) else {
      @stock.remove(fish.tag, :dead)
      continue
    }

    @stock.grow(fish.tag, growth.gain)
    log.feed_kg += growth.feed_kg
    fish.age_months += 1
    fish.cool_months = sorting.count_cool_months(fish.cool_months, tank.stage, celsius, @farm.rules)
  }

  @forget_departed()
}

fn Simulation.forget_departed(edit self) {
  @living.retain(fish => @stock.fish[fish.tag].place is :tank(_))
}
