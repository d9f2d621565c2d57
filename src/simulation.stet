// Runs a plan a month at a time. This is the one module that handles both the real fish and the
// farm's decisions, and all that it passes from one to the other is Cards and the tanks' loads.
import random
import time
import ./allocation { Placement, load_with }
import ./biology { Body }
import ./farm { CalendarMonth, Farm, FishGroup, Plan, Purchase, Rules, Stage, Tank, ids_by_name }
import ./fish { Fish, is_cooling }
import ./history { Action, Batch, Destination, Diversion, MonthLog, YearLog }
import ./sorting { Card }
import ./sorting_orders { Move, Sale, has_room, load_after, step_for }
import ./stock { Entry, Fate, Stock, Tag, TankId, Weight }

type Simulation {
  farm: read Farm,
  plan: read Plan,
  seed: Int,
  tanks: List<Tank>,
  tank_ids: Map<Text, TankId>,
  stock: Stock,
  living: List<Fish> = [],
}
  // The fish that are fed, sorted and harvested are exactly those that the record has in tanks,
  // each once.
  claim every fish in @living { @stock.holds(fish.tag) }
  claim lists_all(@living, @stock)
  claim is_in_tag_order(@living)
  // The record keeps to the farm's own limits.
  claim @stock.limits == @tanks.map(tank => tank.limit)
  claim every name: Text {
    @tank_ids.get(name) == @tanks.find_where(tank => tank.name == name)
  }

spec fn lists_all(living: [Fish], stock: Stock) -> Bool {
  every tag in 0..stock.fish.size {
    if stock.holds(tag) { living.any(fish => fish.tag == tag) }
  }
}

spec fn is_in_tag_order(living: [Fish]) -> Bool {
  every later in 0..living.size {
    every earlier in 0..later { living[earlier].tag < living[later].tag }
  }
}

pub fn run(farm: Farm, plan: Plan, seed: Int) -> List<YearLog> uses nothing {
  // Fish are handled only in the parts of a month whose claims cover that.
  claim never uses Body.caviar_kg except [Simulation.harvest]
  claim never uses Fish.examine except [Simulation.sort]
  claim never uses Fish.live_month except [Simulation.grow]
  claim never uses Stock.grow except [Simulation.grow]
  claim never uses Stock.move except [Simulation.sort]
  claim never uses Stock.receive except [Simulation.deliver]
  claim never uses allocation.place_delivery except [Simulation.deliver]
  claim never uses Stock.remove except [Simulation.harvest, Simulation.sort, Simulation.grow]
  claim never uses MonthLog.record except [Simulation.harvest, Simulation.sort, Simulation.deliver]

  // Only the stocktake puts fish in a tank without asking for room, and it's taken once.
  claim never uses Stock.count_in except [Simulation.new, Stock.receive]
  claim Simulation.new.calls.size == 1

  // No bought fish is ever put in a cooling tank. Every plan of an accepted file meets the
  // condition.
  spec tanks = farm.list_tanks()
  claim before Stock.receive(_, id, _) {
    if plan.can_deliver_to(tanks) { tanks.get(id) is some(tank) and tank.stage != :cooling }
  }

  var simulation = Simulation(farm, plan, seed), years = List<YearLog>()
  for year in farm.first_year..=farm.last_year {
    var months = List<MonthLog>()
    first = max(time.YearMonth { year, month: 1 }, farm.first_month())
    for month in first.through(time.YearMonth { year, month: 12 }) {
      months.push(simulation.run_month(month))
    }

    years.push(YearLog { year, months, census: simulation.stock.census() })
  }

  years
}

spec fn count_fish(groups: [FishGroup]) -> Int { groups.sum(group => group.fish) }

// Whether the fish with this tag is in the group's tank, with the group's weight and records. The
// rest of it comes from the farm, the seed and the tag, and never from the plan.
spec fn Simulation.is_from(self, tag: Int, group: FishGroup) -> Bool {
  @stock.fish.get(tag) is some(entry)
    and entry.weight == group.kg_each
    and entry.place is :tank(id)
    and @tanks.get(id) is some(tank)
    and tank.name == group.tank
    and @living.get(tag) is some(fish)
    and fish.tag == tag
    and fish.is_recorded_as(group)
    and identical(fish, Fish.counted(fish.tag, group, tank, @farm, random.stream(@seed, fish.tag)))
}

// Whether the farm has exactly these groups' fish, numbered in their order.
spec fn Simulation.has_just(self, groups: [FishGroup]) -> Bool {
  @stock.fish.size == count_fish(groups)
    and @living.size == @stock.fish.size
    and every at, group in groups {
      first = count_fish(groups[..at])
      every tag in first..first + group.fish { @is_from(tag, group) }
    }
}

fn Simulation.new(farm: Farm, plan: Plan, seed: Int) -> Simulation {
  claim if farm.stocktake is some(stocktake) {
    result.has_just(stocktake.groups)
  } else {
    result.stock.fish.is_empty()
  }

  claim identical(result.farm, farm)
    and identical(result.tanks, farm.list_tanks())
    and identical(result.plan, plan)
    and result.seed == seed

  tanks = farm.list_tanks()
  var simulation = Simulation {
    farm,
    plan,
    seed,
    stock: Stock(tanks.map(tank => tank.limit)),
    tank_ids: ids_by_name(tanks),
    tanks,
  }

  stocktake = farm.stocktake else return simulation
  for at, group in stocktake.groups {
    invariant simulation.has_just(stocktake.groups[..at])

    simulation.count_in(group, simulation.find_tank(group.tank))
  }

  simulation
}

fn Simulation.find_tank(self, name: Str) -> TankId {
  claim result == @tanks.find_where(tank => tank.name == name)

  @tank_ids.get(name) else panic("a file is refused if it names an unknown tank")
}

// Counted fish get the first tags, and a tag gives a fish its luck. So they're alike in every plan.
fn Simulation.count_in(edit self, group: FishGroup, tank: TankId) {
  proved require @living.size == @stock.fish.size and @tanks.get(tank)?.name == group.tank
  claim @stock.fish.size == (old @stock).fish.size + group.fish and @living.size == @stock.fish.size
  claim every tag in (old @living).size..@living.size { @is_from(tag, group) }
  claim every tag in 0..(old @living).size {
    @stock.fish[tag] == (old @stock).fish[tag] and identical(@living[tag], (old @living)[tag])
  }

  for _ in 0..group.fish {
    tag = @stock.count_in(tank, group.kg_each)
    @living.push(Fish.counted(tag, group, @tanks[tank], @farm, random.stream(@seed, tag)))
  }
}

spec fn is_harvested(stock: Stock, tag: Int) -> Bool {
  stock.fish.get(tag)?.place == :gone(:harvested)
}

spec fn harvests_none(before: Stock, after: Stock) -> Bool {
  after.fish.size >= before.fish.size
    and every tag in 0..after.fish.size { is_harvested(after, tag) == is_harvested(before, tag) }
}

// Whether each fish has cooled for as long as before, or not at all if it's new.
spec fn cools_none(before: Simulation, after: Simulation) -> Bool {
  every fish in after.living {
    if fish.tag < before.stock.fish.size {
      before.living.any(was => was.tag == fish.tag and was.cool_months == fish.cool_months)
    } else {
      fish.cool_months == 0
    }
  }
}

spec fn count_due(
  stage: Stage,
  tanks: [Tank],
  purchases: [Purchase],
  month: time.YearMonth,
) -> Int {
  purchases.sum(purchase => {
    if purchase.is_due(month) and purchase.stage_in(tanks) == stage { purchase.fish } else { 0 }
  })
}

spec fn count_in_stage(stage: Stage, tanks: [Tank], fish: [Entry]) -> Int {
  fish.count(entry => entry.place is :tank(id) and tanks.get(id)?.stage == stage)
}

// The work is done as the month begins, in an order that frees space before it's needed.
fn Simulation.run_month(edit self, month: time.YearMonth) -> MonthLog {
  // A fish is harvested this month exactly if its cooling period was over when the month began.
  claim every was in old @living {
    is_harvested(@stock, was.tag) == (was.cool_months >= @farm.rules.cooling_months)
  }

  claim every tag in (old @stock).fish.size..@stock.fish.size { not is_harvested(@stock, tag) }

  // The period goes on by one month in a cooling tank that's cool, and otherwise starts again.
  claim every fish in @living {
    is_cool = is_cooling(@tanks[@stock.tank_of(fish.tag)], month.month, @farm.rules)
    (fish.tag < (old @stock).fish.size or fish.cool_months == if is_cool { 1 } else { 0 })
      and every was in old @living {
        if was.tag == fish.tag {
          fish.cool_months == if is_cool { was.cool_months + 1 } else { 0 }
        }
      }
  }

  // The month's log has every shortage: the moves that found no tank, and the fish that were due
  // and didn't arrive.
  claim any Simulation.deliver_due(stocked, _, _) returned _ {
    stocked.stock.fish.size == @stock.fish.size and every stage: Stage {
      due = count_due(stage, @tanks, (old @plan).purchases, month)
      arrived = count_in_stage(stage, @tanks, stocked.stock.fish[(old @stock).fish.size..])
      result.refused(stage) == unplaced_so_far(stage) + due - arrived
    }
  }

  // It has the diversions of the month's deliveries, in their order, and no others.
  claim result.diversions == diversions_so_far()

  // There's a sorting in just the months that the farm names.
  claim Simulation.sort.calls.size
    == if @farm.rules.sorting_months.has(month.month) { 1 } else { 0 }
  claim before Simulation.sort(_, today, _) { today == month.month }
  claim result.loads == @stock.loads

  var log = MonthLog { month }
  @harvest(edit log)
  if @farm.rules.sorting_months.has(month.month) { @sort(month.month, edit log) }
  @deliver_due(month, edit log)
  @grow(month.month, edit log)
  log.loads = @stock.loads
  log
}

fn Simulation.harvest(edit self, edit log: MonthLog) {
  claim cools_none(old self, self) and @stock.fish.size == (old @stock).fish.size
  claim logs_shortages(old log, log, []) and overloads_none(old @stock, @stock)
  claim every was in old @living {
    if was.cool_months >= @farm.rules.cooling_months {
      is_harvested(@stock, was.tag)
    } else {
      @stock.fish[was.tag] == (old @stock).fish[was.tag]
    }
  }

  // Each fish that's harvested is asked for her caviar, at the weight that the record has for her.
  claim every was in old @living {
    if was.cool_months >= @farm.rules.cooling_months {
      any Fish.harvest(fish, _, _) returned _ { fish.tag == was.tag }
    }
  }

  claim before Fish.harvest(fish, weight, farm) {
    (old @stock).fish.get(fish.tag)?.weight == weight and identical(farm, old @farm)
  }

  // There's no caviar unless a fish that's harvested gives some.
  claim identical(log.caviar_kg, (old log).caviar_kg)
    or any Fish.harvest(_, _, _) returned some(_) { true }

  for at, fish in @living {
    // So far, the record has changed only for the fish that were ready.
    invariant every index, each in @living {
      if index < at and each.cool_months >= @farm.rules.cooling_months {
        is_harvested(@stock, each.tag)
      } else {
        @stock.fish[each.tag] == (old @stock).fish[each.tag]
      }
    }

    if fish.cool_months < @farm.rules.cooling_months { continue }
    match fish.harvest(@stock.fish[fish.tag].weight, @farm) {
      some(kg) => log.caviar_kg += kg
      none => log.empty_harvests += 1
    }

    ship(edit @stock, fish.tag, :harvest, :harvested, edit log)
  }

  forget_departed(edit @living, @stock)
}

fn Simulation.sort(edit self, month: CalendarMonth, edit log: MonthLog) {
  // The decisions are made from the day's cards, and nothing else here looks at a fish's body.
  claim before allocation.plan_sorting_day(_, _, _, _, cards) {
    last Simulation.examine returned examined and examined == cards
  }

  claim before allocation.plan_sorting_day(tanks, _, rules, today, _) {
    identical(tanks, old @tanks) and identical(rules, (old @farm).rules) and today == month
  }

  claim Simulation.examine.calls.size == 1 and allocation.plan_sorting_day.calls.size == 1
  claim never uses Body.caviar_kg
  claim never uses Body.live_month
  claim never uses Fish.examine except [Simulation.examine]

  claim harvests_none(old @stock, @stock) and cools_none(old self, self)
  claim @stock.fish.size == (old @stock).fish.size

  // Each move that was planned without a tank is logged as a shortage, and nothing else is.
  claim every stage: Stage {
    log.refused(stage) == (old log).refused(stage) + unplaced_so_far(stage)
  }

  // What the rule decides is done, or else there's a shortage.
  claim any Simulation.examine(_) returned cards {
    every card in cards {
      match step_for(card, @tanks, @farm.rules) {
        :sell(_) => @stock.fish.get(card.tag)?.place == :gone(:sold)
        :stay => @stage_of(card.tag) == (old self).stage_of(card.tag)
        :move_to(stage) => @stage_of(card.tag) == stage
          or (@stage_of(card.tag) == (old self).stage_of(card.tag)
            and log.refused(stage) > (old log).refused(stage))
      }
    }
  }

  claim overloads_none(old @stock, @stock)

  cards = @examine()
  orders = allocation.plan_sorting_day(@tanks, @stock.loads, @farm.rules, month, cards)
  spec morning = @stock
  @sell(orders.sales, edit log)
  spec after_sales = @stock
  for at, move in orders.moves {
    invariant every id, load in @stock.loads {
      load.units == load_after(morning.loads, orders.sales, orders.moves[..at], id)
    }

    invariant every card in cards {
      orders.moves[..at].any(made => made.card == card and made.to is not none)
        or @stock.fish[card.tag] == after_sales.fish[card.tag]
    }

    invariant every made in orders.moves[..at] {
      if made.to is some(id) { @stock.fish[made.card.tag].place == :tank(id) }
    }

    invariant logs_shortages(old log, log, orders.moves[..at])

    @carry_out(move, edit log)
  }

  // A fish changes stage only by the move that the rule calls for.
  prove every card in cards {
    step = step_for(card, @tanks, @farm.rules)
    step is :sell(_)
      or @stage_of(card.tag) == @tanks[card.tank].stage
      or (step is :move_to(stage) and @stage_of(card.tag) == stage)
  }

  // If that move wasn't made, it's among those that had no tank.
  prove every card in cards {
    if step_for(card, @tanks, @farm.rules) is :move_to(stage) {
      @stage_of(card.tag) == stage or count_unplaced(orders.moves, stage) > 0
    }
  }
}

spec fn logs_shortages(before: MonthLog, after: MonthLog, moves: [Move]) -> Bool {
  every stage: Stage {
    after.refused(stage) == before.refused(stage) + count_unplaced(moves, stage)
  }
}

spec fn count_unplaced(moves: [Move], stage: Stage) -> Int {
  moves.count(move => move.to is none and move.stage == stage)
}

// The moves to a stage for which the planner has found no tank, during the current call.
spec fn unplaced_so_far(stage: Stage) -> Int {
  allocation.plan_sorting_day.calls.sum(call => {
    if call.result is some(orders) { count_unplaced(orders.moves, stage) } else { 0 }
  })
}

// The stage of the tank that a fish is in.
spec fn Simulation.stage_of(self, tag: Int) -> Stage? {
  some(:tank(id)) = @stock.fish.get(tag)?.place else return none
  @tanks.get(id)?.stage
}

// Whether no tank has become both heavier and over its limit.
spec fn overloads_none(before: Stock, after: Stock) -> Bool {
  before.loads.size == after.loads.size
    and every id, load in after.loads { load <= before.loads[id] or load <= after.limits[id] }
}

fn Simulation.sell(edit self, sales: [Sale], edit log: MonthLog) {
  proved require every sale in sales { is_current(sale.card, @stock) }
  claim every tag, entry in (old @stock).fish {
    if sales.any(sale => sale.card.tag == tag) {
      @stock.fish[tag].place == :gone(:sold)
    } else {
      @stock.fish[tag] == entry
    }
  }

  claim every id, load in @stock.loads {
    load.units == load_after((old @stock).loads, sales, [], id)
  }

  claim logs_shortages(old log, log, []) and overloads_none(old @stock, @stock)
  claim harvests_none(old @stock, @stock) and cools_none(old self, self)

  for at, sale in sales {
    invariant every tag, entry in (old @stock).fish {
      if sales[..at].any(made => made.card.tag == tag) {
        @stock.fish[tag].place == :gone(:sold)
      } else {
        @stock.fish[tag] == entry
      }
    }

    invariant every id, load in @stock.loads {
      load.units == load_after((old @stock).loads, sales[..at], [], id)
    }

    ship(edit @stock, sale.card.tag, :sale(sale.reason), :sold, edit log)
  }

  forget_departed(edit @living, @stock)
}

spec fn is_current(card: Card, stock: Stock) -> Bool {
  stock.fish.get(card.tag) == Entry { place: :tank(card.tank), weight: card.weight }
}

// Weighs every fish, and makes the checks that are due.
fn Simulation.examine(edit self) -> List<Card> {
  // Each fish is examined once, and no card is altered afterward.
  claim result.size == @living.size and Fish.examine.calls.size == result.size
  claim every at, card in result { Fish.examine.calls[at].result == card }

  // Each card says where its fish is, and what it weighs.
  claim every at, card in result { card.tag == @living[at].tag and is_current(card, @stock) }
  claim identical(self, Simulation { ..old self, living: @living })
  claim cools_none(old self, self)

  claim before Fish.examine(_, tank, stage, _, farm) {
    (old @tanks).get(tank)?.stage == stage and identical(farm, old @farm)
  }

  var cards = List<Card>()
  for edit fish in @living {
    tank = @stock.tank_of(fish.tag)
    cards.push(fish.examine(tank, @tanks[tank].stage, @stock.fish[fish.tag].weight, @farm))
  }

  cards
}

fn ship(edit stock: Stock, tag: Tag, action: Action, fate: Fate, edit log: MonthLog) {
  log.record(Batch { action, from: stock.tank_of(tag), to: :off_farm }, stock.fish[tag].weight)
  stock.remove(tag, fate)
}

// The Stock has the last word on whether a fish fits, whatever was planned.
fn Simulation.carry_out(edit self, move: Move, edit log: MonthLog) {
  proved require is_current(move.card, @stock)
  proved require if move.to is some(id) {
    @tanks.get(id) is some(tank)
      and has_room(tank, @stock.loads[id].units, move.stage, move.card.weight)
  } else {
    is_full(@tanks, @stock, move.stage, move.card.weight)
  }

  // The fish either moves, or stays where it was and is logged as a shortage, whatever the reason
  // for the move.
  spec batch = Batch { action: :move(move.reason), from: move.card.tank, to: :no_room(move.stage) }
  claim if move.to is some(tank) {
    @stock.fish == (old @stock).fish.with_item_at(move.card.tag, Entry {
      place: :tank(tank),
      weight: move.card.weight,
    }) and history.adds(old log, log, Batch { ..batch, to: :tank(tank) }, 1)
  } else {
    @stock.fish == (old @stock).fish and history.adds(old log, log, batch, 1)
  }

  // The shortage is real.
  claim if log.fish_in(batch) != (old log).fish_in(batch) {
    is_full(@tanks, @stock, move.stage, move.card.weight)
  }

  claim logs_shortages(old log, log, [move]) and overloads_none(old @stock, @stock)
  claim every id, load in @stock.loads {
    load.units == load_after((old @stock).loads, [], [move], id)
  }

  tag = move.card.tag
  from = @stock.tank_of(tag)
  var to = Destination.no_room(move.stage)
  if move.to is some(tank) and @stock.move(tag, tank) { to = :tank(tank) }
  log.record(Batch { action: :move(move.reason), from, to }, @stock.fish[tag].weight)
}

// Whether no tank of the stage has room for a fish of this weight, going by the record.
spec fn is_full(tanks: [Tank], stock: Stock, stage: Stage, weight: Weight) -> Bool {
  every id, tank in tanks {
    tank.stage != stage
      or (stock.loads.get(id) is some(load) and load.units + weight.units > tank.limit.units)
  }
}

// What the planner has diverted, during the current call.
spec fn diversions_so_far() -> [Diversion] {
  allocation.place_delivery.calls.filter_map(call => call.result?.diversion)
}

fn Simulation.deliver_due(edit self, month: time.YearMonth, edit log: MonthLog) {
  claim log.diversions == (old log).diversions + diversions_so_far()

  spec first_tag = (old @stock).fish.size
  claim every stage: Stage {
    due = count_due(stage, @tanks, @plan.purchases, month)
    arrived = count_in_stage(stage, @tanks, @stock.fish[first_tag..])
    log.refused(stage) == (old log).refused(stage) + due - arrived
  }

  claim harvests_none(old @stock, @stock) and cools_none(old self, self)

  for at, purchase in @plan.purchases {
    invariant every stage: Stage {
      due = count_due(stage, @tanks, @plan.purchases[..at], month)
      arrived = count_in_stage(stage, @tanks, @stock.fish[first_tag..])
      log.refused(stage) == (old log).refused(stage) + due - arrived
    }

    if not purchase.is_due(month) { continue }
    spec earlier = @stock.fish
    @deliver(purchase, edit log)
    spec added = @stock.fish[earlier.size..]
    prove @stock.fish[first_tag..] == earlier[first_tag..] + added
    prove every stage: Stage {
      count_in_stage(stage, @tanks, added)
        == if stage == purchase.stage_in(@tanks) { added.size } else { 0 }
    }
  }
}

fn Simulation.deliver(edit self, purchase: Purchase, edit log: MonthLog) {
  // Each fish either goes into a tank of the stage that it's bought for, or is logged as a
  // shortage.
  spec wanted = purchase.stage_in(old @tanks)
  spec first_tag = (old @stock).fish.size
  spec end_tag = first_tag + purchase.fish
  claim @stock.fish.size <= end_tag
  claim every stage: Stage {
    log.refused(stage)
      == (old log).refused(stage) + if stage == wanted { end_tag - @stock.fish.size } else { 0 }
  }

  claim (old @stock).fish.is_prefix_of(@stock.fish)
  claim every entry in @stock.fish[first_tag..] {
    entry.weight == purchase.kg_each and entry.place is :tank(id) and @tanks[id].stage == wanted
  }

  claim before Stock.receive(_, id, _) { (old @tanks).get(id)?.stage == wanted }

  // A fish misses the tank that was named only if that has no room for it.
  claim if @tanks.find_where(tank => purchase.names(tank)) is some(id) {
    @stock.loads[id].units + purchase.kg_each.units > @tanks[id].limit.units
      or (@stock.fish.size == end_tag
        and every entry in @stock.fish[first_tag..] { entry.place == :tank(id) })
  }

  // Just the fish that arrive in another tank than the one named are logged as diverted.
  claim log.diversions == (old log).diversions + diversions_so_far()
  claim if @tanks.find_where(tank => purchase.names(tank)) is some(id) {
    strays = @stock.fish[first_tag..].count(entry => entry.place != :tank(id))
    if strays > 0 {
      diversions_so_far() is [diversion] and diversion.fish == strays and diversion.named == id
    } else {
      diversions_so_far().is_empty()
    }
  } else {
    diversions_so_far().is_empty()
  }

  // The shortage is real.
  claim if @stock.fish.size < end_tag { is_full(@tanks, @stock, wanted, purchase.kg_each) }

  claim harvests_none(old @stock, @stock) and cools_none(old self, self)
  claim overloads_none(old @stock, @stock)

  named = purchase.tank.map(name => @find_tank(name))
  placement =
    allocation.place_delivery(@tanks, @stock.loads, purchase.fish, purchase.kg_each, named)
  @take_in(purchase, placement.places)
  log_delivery(placement, purchase.kg_each, edit log)

  // The strays in the record are those that the planner counted.
  prove if named is some(id) {
    @stock.fish[first_tag..].count(entry => entry.place != :tank(id))
      == placement.places.count(place => place != id)
  }
}

// Puts one of the purchase's fish in each of these places.
fn Simulation.take_in(edit self, purchase: Purchase, places: [TankId]) {
  // Each fish fits, after those before it, so the record never refuses one.
  proved require every at, id in places {
    id < @tanks.size
      and load_with(@stock.loads, places[..at], purchase.kg_each, id) + purchase.kg_each.units
        <= @tanks[id].limit.units
  }

  claim Stock.receive never returned none
  claim before Stock.receive(_, id, _) { places.has(id) }
  claim @stock.fish
    == (old @stock).fish + places.map(id => Entry { place: :tank(id), weight: purchase.kg_each })
  claim every id, load in @stock.loads {
    load.units == load_with((old @stock).loads, places, purchase.kg_each, id)
  }

  claim cools_none(old self, self) and overloads_none(old @stock, @stock)

  for at, tank in places {
    invariant every id, load in @stock.loads {
      load.units == load_with((old @stock).loads, places[..at], purchase.kg_each, id)
    }

    tag = @stock.receive(tank, purchase.kg_each) else panic("the planner left room for this fish")
    @living.push(Fish(tag, @farm.species, purchase.age_months, random.stream(@seed, tag)))
  }
}

// Logs the fish that arrived, those that were turned away and those that were diverted.
fn log_delivery(placement: Placement, weight: Weight, edit log: MonthLog) {
  claim every stage: Stage {
    log.refused(stage)
      == (old log).refused(stage) + if stage == placement.stage { placement.turned_away } else { 0 }
  }

  claim log.diversions
    == if placement.diversion is some(diversion) {
      (old log).diversions + [diversion]
    } else {
      (old log).diversions
    }

  for tank in placement.places {
    log.record(Batch { action: :delivery, from: none, to: :tank(tank) }, weight)
  }

  if placement.turned_away > 0 {
    refused = Batch { action: :delivery, from: none, to: :no_room(placement.stage) }
    log.record(refused, weight, placement.turned_away)
  }

  if placement.diversion is some(diversion) { log.diversions.push(diversion) }
}

spec fn has_lived(was: Fish, fish: Fish, tank: Tank, month: Int, rules: Rules) -> Bool {
  fish.tag == was.tag
    and fish.age_months == was.age_months + 1
    and fish.cool_months == if is_cooling(tank, month, rules) { was.cool_months + 1 } else { 0 }
}

fn Simulation.grow(edit self, month: CalendarMonth, edit log: MonthLog) {
  // Each fish lives through the month once.
  claim Fish.live_month.calls.size == (old @living).size
  claim every fish in @living {
    (old @living).any(
      was => has_lived(was, fish, @tanks[@stock.tank_of(fish.tag)], month, @farm.rules)
    )
  }

  claim harvests_none(old @stock, @stock) and identical(log.batches, (old log).batches)

  // A fish stays in its tank, unless it dies.
  claim @stock.fish.size == (old @stock).fish.size and every tag, entry in @stock.fish {
    entry.place == (old @stock).fish[tag].place or entry.place == :gone(:dead)
  }

  spec before = @living
  for at, edit fish in @living {
    invariant every done in 0..at {
      if @stock.fish[before[done].tag].place is :tank(id) {
        has_lived(before[done], @living[done], @tanks[id], month, @farm.rules)
      }
    }

    tank = @tanks[@stock.tank_of(fish.tag)]
    growth = fish.live_month(tank, month, @stock.fish[fish.tag].weight, @farm) else {
      @stock.remove(fish.tag, :dead)
      continue
    }

    @stock.grow(fish.tag, growth.gain)
    log.feed_kg += growth.feed_kg
  }

  forget_departed(edit @living, @stock)
}

fn forget_departed(edit living: List<Fish>, stock: Stock) {
  proved require lists_all(living, stock) and is_in_tag_order(living)
  claim lists_all(living, stock) and is_in_tag_order(living)
  claim every fish in living { stock.holds(fish.tag) }

  living.retain(fish => stock.fish[fish.tag].place is :tank(_))
}
