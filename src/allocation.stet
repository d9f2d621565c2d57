// Finds tanks for the fish that have to move. It sees only Cards, and what each tank's fish weigh.
//
// Tanks of one stage are kept about equally full, which leaves each the most room for growth. Fish
// are handled heaviest first and fill one tank at a time, so that similar sizes stay together.
import ./farm { Rules, Stage, Tank }
import ./sorting { Card, SaleReason }
import ./stock { Kg, Tag, TankId, Weight }

pub type MoveReason = next_stage | thinning

pub data Sale { tag: Tag, reason: SaleReason }

// `to` is none if no tank of the stage has room.
pub data Move { tag: Tag, reason: MoveReason, stage: Stage, to: TankId? }

// To be carried out in order, sales first, since each may need the space that an earlier one frees.
pub data Orders { sales: List<Sale>, moves: List<Move> }

// What the tanks will hold once the orders so far have been carried out.
type Layout { tanks: [Tank], loads: List<Kg> }

fn Layout.new(tanks: [Tank], loads: [Kg]) -> Layout { Layout { tanks, loads: copy loads } }

fn Layout.fullness(self, tank: TankId) -> F64 { @tanks[tank].fullness(@loads[tank]) }

// How full a stage's tanks would be if they shared its fish, and the incoming ones, evenly.
fn Layout.even_fullness(self, stage: Stage, incoming_kg: F64) -> F64 {
  var load = incoming_kg, limit = 0.0
  for id, tank in @tanks {
    if tank.stage != stage { continue }
    load += F64(@loads[id])
    limit += F64(tank.limit)
  }

  load / limit
}

// The load is in the units of a Kg.
pub spec fn has_room(tank: Tank, load: Int, stage: Stage, weight: Weight) -> Bool {
  tank.stage == stage and load + weight.units <= tank.limit.units
}

// Of the tanks with room, chooses the first that's less full than `level`, or else the emptiest.
fn Layout.choose_tank(self, stage: Stage, weight: Weight, level: F64) -> TankId? {
  require @loads.size == @tanks.size
  claim if result is some(id) {
    id < @tanks.size and has_room(@tanks[id], @loads[id].units, stage, weight)
  } else {
    every id in 0..@tanks.size { not has_room(@tanks[id], @loads[id].units, stage, weight) }
  }

  var emptiest: TankId? = none
  for id, tank in @tanks {
    if tank.stage != stage or @loads[id] + weight > tank.limit { continue }
    if @fullness(id) < level { return id }
    if @fullness(id) < @fullness(emptiest else id) or emptiest is none { emptiest = id }
  }

  emptiest
}

fn Layout.shift(edit self, card: Card, to: TankId?) {
  tank = to else return
  @loads[card.tank] -= card.weight
  @loads[tank] += card.weight
}

// A tank's load, once a fish of this weight has been put in each of these places.
pub spec fn load_with(loads: [Kg], places: [TankId], weight: Weight, tank: Int) -> Int {
  (loads.get(tank)?.units else 0) + places.sum(id => if id == tank { weight.units } else { 0 })
}

// Returns a tank for each fish of a delivery, as far as they fit.
pub fn place_delivery(tanks: [Tank], loads: [Kg], fish: Size, weight: Weight) -> List<TankId> {
  require loads.size == tanks.size
  claim result.size <= fish

  // Each fish fits, after those before it.
  claim every at, id in result {
    id < tanks.size
      and has_room(tanks[id], load_with(loads, result[..at], weight, id), :nursery, weight)
  }

  // A fish is left over only when the whole nursery is full.
  claim result.size == fish or every id, tank in tanks {
    not has_room(tank, load_with(loads, result, weight, id), :nursery, weight)
  }

  var layout = Layout(tanks, loads), places = List<TankId>()
  level = layout.even_fullness(:nursery, F64(fish) * F64(weight))
  while places.size < fish {
    invariant every id in 0..tanks.size {
      layout.loads[id].units == load_with(loads, places, weight, id)
    }

    tank = layout.choose_tank(:nursery, weight, level) else break
    layout.loads[tank] += weight
    places.push(tank)
  }

  places
}

pub fn plan_sorting_day(tanks: [Tank], loads: [Kg], rules: Rules, cards: [Card]) -> Orders {
  var layout = Layout(tanks, loads), orders = Orders { sales: [], moves: [] }
  var bound_for = List.filled(Stage.all.size, List<Card>())
  var staying = List.filled(tanks.size, List<Card>())
  for card in cards {
    match sorting.next_step(card, tanks[card.tank].stage, rules) {
      :stay => staying[card.tank].push(card)
      :move_to(stage) => bound_for[Int(stage)].push(card)
      :sell(reason) => {
        layout.loads[card.tank] -= card.weight
        orders.sales.push(Sale { tag: card.tag, reason })
      }
    }
  }

  // The last stage goes first, so that the fish who move on make room for those behind them.
  for stage in Stage.all.reversed() {
    incoming = heaviest_first(bound_for[Int(stage)])
    level = layout.even_fullness(stage, incoming.sum(card => F64(card.weight)))
    for card in incoming {
      to = layout.choose_tank(stage, card.weight, level)
      layout.shift(card, to)
      orders.moves.push(Move { tag: card.tag, reason: :next_stage, stage, to })
      if to is none { staying[card.tank].push(card) }
    }
  }

  for id, tank in tanks {
    if tank.fullness(layout.loads[id]) * 100.0 > rules.thin_above_percent {
      orders.moves.append(layout.thin(id, heaviest_first(staying[id])))
    }
  }

  orders
}

fn heaviest_first(cards: [Card]) -> List<Card> { cards.sorted_by(card => -card.weight.units) }

// Takes fish out of a tank until it's no fuller than the rest of its stage. Those that put it over
// its limit have to leave, so they're asked for even if there's no room. The others only move if
// that evens the tanks out.
fn Layout.thin(edit self, from: TankId, cards: [Card]) -> List<Move> {
  Tank { stage, limit, .. } = @tanks[from]
  level = @even_fullness(stage, 0.0)
  var moves = List<Move>(), excess = @loads[from] - limit
  for card in cards {
    must_leave = excess > 0
    if not must_leave and @fullness(from) <= level { break }

    to = @choose_tank(stage, card.weight, level)
    evens_out = to is some(id) and @tanks[id].fullness(@loads[id] + card.weight) < @fullness(from)
    if must_leave or evens_out {
      @shift(card, to)
      excess -= card.weight
      moves.push(Move { tag: card.tag, reason: :thinning, stage, to })
    }
  }

  moves
}
