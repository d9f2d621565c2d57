// Finds tanks for the fish that have to move. It sees only Cards, and what each tank's fish weigh.
//
// Tanks of one stage are kept about equally full, which leaves each the most room for growth. Fish
// are handled heaviest first and fill one tank at a time, so that similar sizes stay together.
import ./farm { Rules, Stage, Tank }
import ./sorting { Card, SaleReason }
import ./stock { Kg, TankId, Weight }

pub type MoveReason = next_stage | thinning

pub data Sale { card: Card, reason: SaleReason }

// `to` is none if no tank of the stage has room.
pub data Move { card: Card, reason: MoveReason, stage: Stage, to: TankId? }

// To be carried out in order, sales first, since each may need the space that an earlier one frees.
pub data Orders { sales: List<Sale>, moves: List<Move> }

// What the tanks will hold once the orders so far have been carried out.
type Layout { tanks: [Tank], loads: List<Kg> }

fn Layout.new(tanks: [Tank], loads: [Kg]) -> Layout { Layout { tanks, loads: copy loads } }

fn Layout.fullness(self, tank: TankId) -> F64 { @tanks[tank].fullness(@loads[tank]) }

// How full a stage's tanks would be if they shared its fish, and the incoming ones, evenly.
fn Layout.even_fullness(self, stage: Stage, incoming_kg: F64) -> F64 {
  var load = incoming_kg, limit = 0.0
  for id, tank in @tanks {
    if tank.stage != stage { continue }
    load += F64(@loads[id])
    limit += F64(tank.limit)
  }

  load / limit
}

// The load is in the units of a Kg.
pub spec fn has_room(tank: Tank, load: Int, stage: Stage, weight: Weight) -> Bool {
  tank.stage == stage and load + weight.units <= tank.limit.units
}

// Whether the choice is a tank with room, or else there is none.
spec fn Layout.allows(self, stage: Stage, weight: Weight, choice: TankId?) -> Bool {
  @loads.size == @tanks.size
    and if choice is some(id) {
      id < @tanks.size and has_room(@tanks[id], @loads[id].units, stage, weight)
    } else {
      every id in 0..@tanks.size { not has_room(@tanks[id], @loads[id].units, stage, weight) }
    }
}

// Of the tanks with room, chooses the first that's less full than `level`, or else the emptiest.
fn Layout.choose_tank(self, stage: Stage, weight: Weight, level: F64) -> TankId? {
  require @loads.size == @tanks.size
  claim @allows(stage, weight, result)

  var emptiest: TankId? = none
  for id, tank in @tanks {
    if tank.stage != stage or @loads[id] + weight > tank.limit { continue }
    if @fullness(id) < level { return id }
    if @fullness(id) < @fullness(emptiest else id) or emptiest is none { emptiest = id }
  }

  emptiest
}

// A tank's load, once a fish of this weight has been put in each of these places.
pub spec fn load_with(loads: [Kg], places: [TankId], weight: Weight, tank: Int) -> Int {
  (loads.get(tank)?.units else 0) + places.sum(id => if id == tank { weight.units } else { 0 })
}

// Returns a tank for each fish of a delivery, as far as they fit.
pub fn place_delivery(tanks: [Tank], loads: [Kg], fish: Size, weight: Weight) -> List<TankId> {
  require loads.size == tanks.size
  claim result.size <= fish

  // Each fish fits, after those before it.
  claim every at, id in result {
    id < tanks.size
      and has_room(tanks[id], load_with(loads, result[..at], weight, id), :nursery, weight)
  }

  // A fish is left over only when the whole nursery is full.
  claim result.size == fish or every id, tank in tanks {
    not has_room(tank, load_with(loads, result, weight, id), :nursery, weight)
  }

  var layout = Layout(tanks, loads), places = List<TankId>()
  level = layout.even_fullness(:nursery, F64(fish) * F64(weight))
  while places.size < fish {
    invariant every id in 0..tanks.size {
      layout.loads[id].units == load_with(loads, places, weight, id)
    }

    tank = layout.choose_tank(:nursery, weight, level) else break
    layout.loads[tank] += weight
    places.push(tank)
  }

  places
}

// A tank's load, once these sales and moves have been made.
pub spec fn load_after(loads: [Kg], sales: [Sale], moves: [Move], tank: Int) -> Int {
  (loads.get(tank)?.units else 0)
    - sales.sum(sale => if sale.card.tank == tank { sale.card.weight.units } else { 0 })
    + moves.sum(move => weight_brought(move, tank))
}

spec fn weight_brought(move: Move, tank: Int) -> Int {
  to = move.to else return 0
  weight = move.card.weight.units
  (if to == tank { weight } else { 0 }) - (if move.card.tank == tank { weight } else { 0 })
}

// Whether each move, when its turn comes, names a tank with room, or else there is none.
pub spec fn goes_by_room(tanks: [Tank], loads: [Kg], orders: Orders) -> Bool {
  every at, move in orders.moves {
    every id, tank in tanks {
      fits = has_room(
        tank,
        load_after(loads, orders.sales, orders.moves[..at], id),
        move.stage,
        move.card.weight,
      )
      if move.to is some(to) { to != id or fits } else { not fits }
    }
  }
}

// The day's orders so far, and where they lead from the morning's loads.
type Draft { morning: [Kg], orders: Orders, layout: Layout }
  claim @layout.loads.size == @layout.tanks.size
  claim every id, load in @layout.loads {
    load.units == load_after(@morning, @orders.sales, @orders.moves, id)
  }
  claim goes_by_room(@layout.tanks, @morning, @orders)

pub fn plan_sorting_day(tanks: [Tank], loads: [Kg], rules: Rules, cards: [Card]) -> Orders {
  require loads.size == tanks.size
  claim goes_by_room(tanks, loads, result)

  var draft = Draft {
    morning: loads,
    orders: Orders { sales: [], moves: [] },
    layout: Layout(tanks, loads),
  }

  var bound_for = List.filled(Stage.all.size, List<Card>())
  var staying = List.filled(tanks.size, List<Card>())
  for card in cards {
    match sorting.next_step(card, tanks[card.tank].stage, rules) {
      :stay => staying[card.tank].push(card)
      :move_to(stage) => bound_for[Int(stage)].push(card)
      :sell(reason) => draft.add_sale(Sale { card, reason })
    }
  }

  // The last stage goes first, so that the fish who move on make room for those behind them.
  for stage in Stage.all.reversed() {
    draft.move_on(stage, heaviest_first(bound_for[Int(stage)]), edit staying)
  }

  for id, tank in tanks {
    if tank.fullness(draft.layout.loads[id]) * 100.0 > rules.thin_above_percent {
      draft.thin(id, heaviest_first(staying[id]))
    }
  }

  draft.orders
}

fn heaviest_first(cards: [Card]) -> List<Card> { cards.sorted_by(card => -card.weight.units) }

fn Draft.add_sale(edit self, sale: Sale) {
  proved require @orders.moves.is_empty()

  @layout.loads[sale.card.tank] -= sale.card.weight
  @orders.sales.push(sale)
}

fn Draft.add_move(edit self, move: Move) {
  proved require @layout.allows(move.stage, move.card.weight, move.to)

  @orders.moves.push(move)
  to = move.to else return
  @layout.loads[move.card.tank] -= move.card.weight
  @layout.loads[to] += move.card.weight
}

// Sends fish on to a stage. Those that it has no room for join the others that stay in their tanks.
fn Draft.move_on(edit self, stage: Stage, cards: [Card], edit staying: List<List<Card>>) {
  level = @layout.even_fullness(stage, cards.sum(card => F64(card.weight)))
  for card in cards {
    to = @layout.choose_tank(stage, card.weight, level)
    @add_move(Move { card, reason: :next_stage, stage, to })
    if to is none { staying[card.tank].push(card) }
  }
}

// Takes fish out of a tank until it's no fuller than the rest of its stage. Those that put it over
// its limit have to leave, so they're asked for even if there's no room. The others only move if
// that evens the tanks out.
fn Draft.thin(edit self, from: TankId, cards: [Card]) {
  Tank { stage, limit, .. } = @layout.tanks[from]
  level = @layout.even_fullness(stage, 0.0)
  var excess = @layout.loads[from] - limit
  for card in cards {
    must_leave = excess > 0
    if not must_leave and @layout.fullness(from) <= level { break }

    to = @layout.choose_tank(stage, card.weight, level)
    evens_out = to is some(id)
      and @layout.tanks[id].fullness(@layout.loads[id] + card.weight) < @layout.fullness(from)
    if must_leave or evens_out {
      @add_move(Move { card, reason: :thinning, stage, to })
      excess -= card.weight
    }
  }
}
