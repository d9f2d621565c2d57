// Finds tanks for the fish that have to move. Like the sorting rules, it sees only Cards.
//
// Tanks of one stage are kept about equally full, which leaves each the most room for growth. Fish
// are handled heaviest first and fill one tank at a time, so that similar sizes stay together.
import ./farm { Rules, Stage, Tank }
import ./sorting { Card, SaleReason }
import ./stock { Kg, Tag, TankId, Weight }

pub type MoveReason = next_stage | thinning

pub data Sale { tag: Tag, reason: SaleReason }

// `to` is none if no tank of the stage has room.
pub data Move { tag: Tag, reason: MoveReason, stage: Stage, to: TankId? }

// To be carried out in order, sales first, since each may need the space that an earlier one frees.
pub data Orders { sales: List<Sale>, moves: List<Move> }

// What the tanks will hold once the orders so far have been carried out.
type Layout { tanks: [Tank], loads: List<Kg> }

fn Layout.new(tanks: [Tank], cards: [Card]) -> Layout {
  var loads = List.filled(tanks.size, Kg.units(0))
  for card in cards { loads[card.tank] += card.weight }
  Layout { tanks, loads }
}

fn Layout.fullness(self, tank: TankId) -> F64 { @tanks[tank].fullness(@loads[tank]) }

// How full a stage's tanks would be if they shared its fish, and the incoming ones, evenly.
fn Layout.even_fullness(self, stage: Stage, incoming_kg: F64) -> F64 {
  var load = incoming_kg, limit = 0.0
  for id, tank in @tanks {
    if tank.stage != stage { continue }
    load += F64(@loads[id])
    limit += F64(tank.limit)
  }

  load / limit
}

spec fn has_room(tank: Tank, load: Kg, stage: Stage, weight: Weight) -> Bool {
  tank.stage == stage and load.units + weight.units <= tank.limit.units
}

// Of the tanks with room, chooses the first that's less full than `level`, or else the emptiest.
fn Layout.choose_tank(self, stage: Stage, weight: Weight, level: F64) -> TankId? {
  require @loads.size == @tanks.size
  claim if result is some(id) {
    id < @tanks.size and has_room(@tanks[id], @loads[id], stage, weight)
  } else {
    every id in 0..@tanks.size { not has_room(@tanks[id], @loads[id], stage, weight) }
  }

  var emptiest: TankId? = none
  for id, tank in @tanks {
    if tank.stage != stage or @loads[id] + weight > tank.limit { continue }
    if @fullness(id) < level { return id }
    if @fullness(id) < @fullness(emptiest else id) or emptiest is none { emptiest = id }
  }

  emptiest
}

fn Layout.shift(edit self, card: Card, to: TankId?) {
  tank = to else return
  @loads[card.tank] -= card.weight
  @loads[tank] += card.weight
}

// Returns a tank for each fish of a delivery, as far as they fit.
pub fn place_delivery(tanks: [Tank], cards: [Card], fish: Size, weight: Weight) -> List<TankId> {
  var layout = Layout(tanks, cards), places = List<TankId>()
  level = layout.even_fullness(:nursery, F64(fish) * F64(weight))
  while places.size < fish {
    tank = layout.choose_tank(:nursery, weight, level) else break
    layout.loads[tank] += weight
    places.push(tank)
  }

  places
}

pub fn plan_sorting_day(tanks: [Tank], rules: Rules, cards: [Card]) -> Orders {
  var layout = Layout(tanks, cards), orders = Orders { sales: [], moves: [] }
  var bound_for = List.filled(Stage.all.size, List<Card>())
  var staying = List.filled(tanks.size, List<Card>())
  for card in cards {
    match sorting.next_step(card, tanks[card.tank].stage, rules) {
      :stay => staying[card.tank].push(card)
      :move_to(stage) => bound_for[Int(stage)].push(card)
      :sell(reason) => {
        layout.loads[card.tank] -= card.weight
        orders.sales.push(Sale { tag: card.tag, reason })
      }
    }
  }

  // The last stage goes first, so that the fish who move on make room for those behind them.
  for stage in Stage.all.reversed() {
    incoming = heaviest_first(bound_for[Int(stage)])
    level = layout.even_fullness(stage, incoming.sum(card => F64(card.weight)))
    for card in incoming {
      to = layout.choose_tank(stage, card.weight, level)
      layout.shift(card, to)
      orders.moves.push(Move { tag: card.tag, reason: :next_stage, stage, to })
      if to is none { staying[card.tank].push(card) }
    }
  }

  for id, tank in tanks {
    if tank.fullness(layout.loads[id]) * 100.0 > rules.thin_above_percent {
      orders.moves.append(layout.thin(id, heaviest_first(staying[id])))
    }
  }

  orders
}

fn heaviest_first(cards: [Card]) -> List<Card> { cards.sorted_by(card => -card.weight.units) }

// Takes fish out of a tank until it's no fuller than the rest of its stage. Those that put it over
// its limit have to leave, so they're asked for even if there's no room. The others only move if
// that evens the tanks out.
fn Layout.thin(edit self, from: TankId, cards: [Card]) -> List<Move> {
  Tank { stage, limit, .. } = @tanks[from]
  level = @even_fullness(stage, 0.0)
  var moves = List<Move>(), excess = @loads[from] - limit
  for card in cards {
    must_leave = excess > 0
    if not must_leave and @fullness(from) <= level { break }

    to = @choose_tank(stage, card.weight, level)
    evens_out = to is some(id) and @tanks[id].fullness(@loads[id] + card.weight) < @fullness(from)
    if must_leave or evens_out {
      @shift(card, to)
      excess -= card.weight
      moves.push(Move { tag: card.tag, reason: :thinning, stage, to })
    }
  }

  moves
}
