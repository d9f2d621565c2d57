// Finds tanks for the fish that have to move. It sees only Cards, and what each tank's fish weigh.
//
// Fish are handled heaviest first, and each goes to the tank that would be least full with it. That
// keeps a stage's tanks about equally full, and spreads the young, fast-growing fish among them.
// Among cooling tanks, an earlier harvest comes before that, and in a delivery, a named tank does.
import ./farm { CalendarMonth, Rules, Stage, Tank }
import ./fill { Fill }
import ./history { Diversion }
import ./sorting { Card, months_to_harvest }
import ./sorting_orders {
  Move, Orders, Sale, cools_soonest, goes_by_room, has_room, is_called_for, is_open_to, load_after,
  moves_each_once, sends_on, step_for,
}
import ./stock { Kg, TankId, Weight }

// What the tanks will hold once the orders so far have been carried out.
type Layout { tanks: [Tank], loads: List<Kg> }

fn Layout.new(tanks: [Tank], loads: [Kg]) -> Layout { Layout { tanks, loads: copy loads } }

fn Layout.fill(self, tank: TankId) -> Fill { @tanks[tank].fill(@loads[tank]) }

// How full a tank would be with one more fish.
fn Layout.fill_with(self, tank: TankId, weight: Weight) -> Fill {
  @tanks[tank].fill(@loads[tank] + weight)
}

// Whether a fish would leave the tank that it goes to less full than its own tank is now.
fn Layout.evens_out(self, card: Card, to: TankId) -> Bool {
  @fill_with(to, card.weight).is_below(@fill(card.tank))
}

// How full a stage would be if its crowded tanks were emptied, and their fish then filled the
// emptiest tanks as water does. A tank that's above that level takes no share, and its fish don't
// count toward it.
fn Layout.level_after_thinning(self, stage: Stage, crowded: [TankId]) -> F64 {
  crowded_kg = crowded.sum(id => F64(@loads[id]))
  var emptied = Layout(@tanks, @loads), level = F64.infinity()
  for id in crowded { emptied.loads[id] = 0 }

  // Leaving out the tanks above the level lowers it, which may leave more of them above it.
  loop {
    var load = crowded_kg, limit = 0.0
    for id, tank in @tanks {
      if tank.stage != stage or emptied.fill(id).ratio() > level { continue }
      load += F64(emptied.loads[id])
      limit += F64(tank.limit)
    }

    if limit == 0.0 or load / limit >= level { return level }
    level = load / limit
  }
}

// Whether the choice is a tank with room, or else there is none.
spec fn Layout.allows(self, stage: Stage, weight: Weight, choice: TankId?) -> Bool {
  @loads.size == @tanks.size
    and if choice is some(id) {
      id < @tanks.size and has_room(@tanks[id], @loads[id].units, stage, weight)
    } else {
      every id in 0..@tanks.size { not has_room(@tanks[id], @loads[id].units, stage, weight) }
    }
}

// A tank with room for a fish, with her wait for a harvest there, and how full she'd make it.
data Candidate { id: TankId, wait: Int, fill: Fill }

fn Candidate.beats(self, other: Candidate) -> Bool {
  @wait < other.wait or (@wait == other.wait and @fill.is_below(other.fill))
}

// Of the tanks with room, chooses the one with the shortest wait. A tie goes to the one that would
// be least full with the fish, and then to the first.
fn Layout.choose_tank(self, stage: Stage, weight: Weight, wait_in: fn(Tank) -> Int) -> TankId? {
  require @loads.size == @tanks.size
  claim @allows(stage, weight, result)
  claim if result is some(chosen) {
    every id, tank in @tanks {
      if has_room(tank, @loads[id].units, stage, weight) {
        wait_in(@tanks[chosen]) <= wait_in(tank)
      }
    }
  }

  var best: Candidate? = none
  for id, tank in @tanks {
    invariant if best is some(so_far) {
      so_far.id < id and so_far.wait == wait_in(@tanks[so_far.id])
    }

    invariant every seen in 0..id {
      if has_room(@tanks[seen], @loads[seen].units, stage, weight) {
        best is some(so_far) and so_far.wait <= wait_in(@tanks[seen])
      }
    }

    if tank.stage != stage { continue }
    fill = tank.fill(@loads[id] + weight)
    if fill.is_over_limit() { continue }
    candidate = Candidate { id, wait: wait_in(tank), fill }
    if best is some(rival) and not candidate.beats(rival) { continue }
    best = candidate
  }

  best?.id
}

// The choice for a fish that isn't going to cool, so that no tank has a wait for a harvest.
fn Layout.choose_least_full(self, stage: Stage, weight: Weight) -> TankId? {
  @choose_tank(stage, weight, _ => 0)
}

// A tank's load, once a fish of this weight has been put in each of these places.
pub spec fn load_with(loads: [Kg], places: [TankId], weight: Weight, tank: Int) -> Int {
  (loads.get(tank)?.units else 0) + places.sum(id => if id == tank { weight.units } else { 0 })
}

// The stage that a delivery is for.
pub spec fn delivery_stage(tanks: [Tank], named: TankId?) -> Stage {
  id = named else return :nursery
  tanks.get(id)?.stage else :nursery
}

// Where a delivery's fish go.
pub data Placement {
  stage: Stage,
  places: List<TankId>,  // A tank for each fish that fits, in the order that they arrive.
  turned_away: Size,
  diversion: Diversion?,
}

// A named tank takes all the fish that it has room for. The rest go to the others of its stage,
// since there's no shortage while they have room.
pub fn place_delivery(
  tanks: [Tank],
  loads: [Kg],
  fish: Size,
  weight: Weight,
  named: TankId? = none,
) -> Placement {
  require loads.size == tanks.size, named is none or (named else 0) < tanks.size
  spec wanted = delivery_stage(tanks, named)
  claim result.stage == wanted and result.places.size + result.turned_away == fish

  // Each fish fits, after those before it.
  claim every at, id in result.places {
    id < tanks.size
      and has_room(tanks[id], load_with(loads, result.places[..at], weight, id), wanted, weight)
  }

  // A fish goes to another tank only when the named one has no room for it.
  claim if named is some(first_choice) {
    every at, id in result.places {
      load = load_with(loads, result.places[..at], weight, first_choice)
      id == first_choice or not has_room(tanks[first_choice], load, wanted, weight)
    }
  }

  // A fish is left over only when the whole stage is full.
  claim result.turned_away == 0 or every id, tank in tanks {
    not has_room(tank, load_with(loads, result.places, weight, id), wanted, weight)
  }

  stage = if named is some(id) { tanks[id].stage } else { Stage.nursery }
  var layout = Layout(tanks, loads), places = List<TankId>()
  while places.size < fish {
    invariant every id in 0..tanks.size {
      layout.loads[id].units == load_with(loads, places, weight, id)
    }

    tank = if named is some(id) and not layout.fill_with(id, weight).is_over_limit() {
      id
    } else {
      layout.choose_least_full(stage, weight) else break
    }

    layout.loads[tank] += weight
    places.push(tank)
  }

  Placement {
    stage,
    turned_away: fish - places.size,
    diversion: find_diversion(named, places),
    places,
  }
}

// The fish that are placed in another tank than the one named, if there are any.
fn find_diversion(named: TankId?, places: [TankId]) -> Diversion? {
  id = try named
  fish = places.count(place => place != id)
  if fish > 0 { Diversion { named: id, fish } } else { none }
}

pub spec fn has_no_repeats(cards: [Card]) -> Bool {
  every later in 0..cards.size {
    every earlier in 0..later { cards[earlier] != cards[later] }
  }
}

spec fn has_moved(moves: [Move], card: Card) -> Bool {
  moves.any(move => move.card == card and move.to is not none)
}

// The day's orders so far, and where they lead from the morning's loads.
type Draft {
  rules: read Rules,
  month: CalendarMonth,
  cards: [Card],
  morning: [Kg],
  layout: Layout,
  orders: Orders,
  staying: List<List<Card>>,  // By tank, the fish that are left for thinning to choose from.
}
  claim @layout.loads.size == @layout.tanks.size and @staying.size == @layout.tanks.size
  claim every id, load in @layout.loads {
    load.units == load_after(@morning, @orders.sales, @orders.moves, id)
  }
  claim goes_by_room(@layout.tanks, @morning, @orders) and moves_each_once(@orders.moves)
  claim cools_soonest(@layout.tanks, @morning, @rules, @month, @orders)
  claim every move in @orders.moves {
    @cards.has(move.card) and is_called_for(move, @layout.tanks, @rules)
  }
  claim every id, group in @staying {
    has_no_repeats(group) and every card in group {
      card.tank == id
        and @cards.has(card)
        and step_for(card, @layout.tanks, @rules) is not :sell(_)
        and not has_moved(@orders.moves, card)
    }
  }

// Whether a fish is neither moved nor among those that stay.
spec fn Draft.is_undecided(self, card: Card) -> Bool {
  @cards.has(card)
    and not has_moved(@orders.moves, card)
    and not (@staying.get(card.tank) is some(group) and group.has(card))
}

pub fn plan_sorting_day(
  tanks: [Tank],
  loads: [Kg],
  rules: Rules,
  month: CalendarMonth,
  cards: [Card],
) -> Orders {
  require loads.size == tanks.size
  proved require has_no_repeats(cards)
  claim goes_by_room(tanks, loads, result) and moves_each_once(result.moves)
  claim cools_soonest(tanks, loads, rules, month, result)

  // The orders are those that the sorting rule calls for, and none is left out.
  claim every sale in result.sales {
    cards.has(sale.card) and step_for(sale.card, tanks, rules) == :sell(sale.reason)
  }

  claim every move in result.moves { cards.has(move.card) and is_called_for(move, tanks, rules) }

  claim every card in cards {
    match step_for(card, tanks, rules) {
      :stay => true
      :sell(reason) => result.sales.has(Sale { card, reason })
      :move_to(stage) => sends_on(result.moves, card, stage)
    }
  }

  var draft = Draft(tanks, loads, rules, month, cards)

  // The last stage goes first, so that the fish who move on make room for those behind them.
  for index, stage in reverse Stage.all {
    invariant every card in cards {
      if step_for(card, tanks, rules) is :move_to(next) {
        if Int(next) < index {
          draft.is_undecided(card)
        } else {
          sends_on(draft.orders.moves, card, next)
        }
      }
    }

    draft.move_on(stage)
  }

  for stage in Stage.all { draft.thin_stage(stage) }

  draft.orders
}

// Begins the day with its sales.
fn Draft.new(
  tanks: [Tank],
  loads: [Kg],
  rules: Rules,
  month: CalendarMonth,
  cards: [Card],
) -> Draft {
  proved require loads.size == tanks.size and has_no_repeats(cards)
  claim identical(result.layout.tanks, tanks) and identical(result.rules, rules)
  claim result.month == month and result.cards == cards and result.morning == loads
  claim every sale in result.orders.sales {
    cards.has(sale.card) and step_for(sale.card, tanks, rules) == :sell(sale.reason)
  }

  claim every card in cards {
    match step_for(card, tanks, rules) {
      :stay => true
      :sell(reason) => result.orders.sales.has(Sale { card, reason })
      :move_to(_) => result.is_undecided(card)
    }
  }

  var layout = Layout(tanks, loads), sales = List<Sale>()
  var staying = List.filled(tanks.size, List<Card>())
  for at, card in cards {
    // Those that stay are distinct, since each is a card that has been seen, and no card repeats.
    invariant every id, group in staying {
      has_no_repeats(group) and every each in group {
        each.tank == id and cards[..at].has(each) and step_for(each, tanks, rules) == :stay
      }
    }

    match sorting.next_step(card, tanks[card.tank].stage, rules) {
      :stay => staying[card.tank].push(card)
      :move_to(_) => {}
      :sell(reason) => {
        layout.loads[card.tank] -= card.weight
        sales.push(Sale { card, reason })
      }
    }
  }

  Draft {
    rules,
    month,
    cards,
    morning: loads,
    layout,
    orders: Orders { sales, moves: [] },
    staying,
  }
}

fn heaviest_first(cards: [Card]) -> List<Card> {
  claim if has_no_repeats(cards) { has_no_repeats(result) }
  claim every card: Card { result.has(card) == cards.has(card) }

  cards.sorted_by(card => -card.weight.units)
}

// The months until a fish's harvest, if this is a cooling tank. Other tanks are all alike in that.
fn Draft.wait_in(self, tank: Tank, card: Card) -> Int {
  if tank.stage == :cooling { months_to_harvest(card, tank, @month, @rules) } else { 0 }
}

fn Draft.choose_tank(self, stage: Stage, card: Card) -> TankId? {
  @layout.choose_tank(stage, card.weight, tank => @wait_in(tank, card))
}

// Whether no cooling tank that's open to the fish would have her harvested sooner than this move.
spec fn Draft.is_soonest(self, move: Move) -> Bool {
  if move.stage == :cooling and move.to is some(to) and @layout.tanks.get(to) is some(chosen) {
    every id, tank in @layout.tanks {
      if is_open_to(move, id, tank, @layout.loads[id].units) {
        months_to_harvest(move.card, chosen, @month, @rules)
          <= months_to_harvest(move.card, tank, @month, @rules)
      }
    }
  }
}

fn Draft.add_move(edit self, move: Move) {
  proved require @layout.allows(move.stage, move.card.weight, move.to) and @is_soonest(move)
  proved require @is_undecided(move.card) and is_called_for(move, @layout.tanks, @rules)
  claim @orders.moves == old @orders.moves + [move]

  @orders.moves.push(move)
  to = move.to else return
  @layout.loads[move.card.tank] -= move.card.weight
  @layout.loads[to] += move.card.weight
}

// Finds tanks for the fish that are bound for a stage. Those that it has no room for stay.
fn Draft.move_on(edit self, stage: Stage) {
  proved require has_no_repeats(@cards)
  proved require every card in @cards {
    if step_for(card, @layout.tanks, @rules) == :move_to(stage) { @is_undecided(card) }
  }

  claim (old @orders.moves).is_prefix_of(@orders.moves)
  claim every card in @cards {
    if step_for(card, @layout.tanks, @rules) == :move_to(stage) {
      sends_on(@orders.moves, card, stage)
    } else {
      @is_undecided(card) == (old self).is_undecided(card)
    }
  }

  incoming = heaviest_first(@cards.filter(card => {
    sorting.next_step(card, @layout.tanks[card.tank].stage, @rules) == :move_to(stage)
  }))

  for at, card in incoming {
    invariant every each in incoming[..at] { sends_on(@orders.moves, each, stage) }
    invariant every each in @cards {
      incoming[..at].has(each) or @is_undecided(each) == (old self).is_undecided(each)
    }

    to = @choose_tank(stage, card)
    @add_move(Move { card, reason: :next_stage, stage, to })
    if to is none { @staying[card.tank].push(card) }
  }
}

// Thins the stage's tanks that are fuller than the farm's threshold, all toward one level.
fn Draft.thin_stage(edit self, stage: Stage) {
  claim (old @orders.moves).is_prefix_of(@orders.moves)

  var crowded = List<TankId>()
  for id, tank in @layout.tanks {
    threshold = tank.load_at(@rules.thin_above_percent)
    if tank.stage == stage and @layout.loads[id] > threshold { crowded.push(id) }
  }

  level = @layout.level_after_thinning(stage, crowded)
  for id in crowded { @thin(id, level) }
}

// Gives each of a tank's fish one turn, heaviest first: to relieve the tank while it's over its
// limit, and after that to even it out with the others.
fn Draft.thin(edit self, from: TankId, level: F64) {
  claim (old @orders.moves).is_prefix_of(@orders.moves)

  // A tank is left over its limit only if none of the fish that it keeps fits in its stage.
  claim if @layout.loads[from] > @layout.tanks[from].limit {
    every card in (old @staying)[from] {
      has_moved(@orders.moves, card) or @layout.allows(@layout.tanks[from].stage, card.weight, none)
    }
  }

  cards = heaviest_first(@staying[from])
  @staying[from].clear()
  untried = @relieve(from, cards) else return
  @even_out(from, cards[untried..], level)
}

// Whether these are distinct fish of this tank, that thinning may still move.
spec fn Draft.may_thin(self, from: Int, cards: [Card]) -> Bool {
  has_no_repeats(cards) and every card in cards {
    card.tank == from
      and @is_undecided(card)
      and step_for(card, @layout.tanks, @rules) is not :sell(_)
  }
}

// While a tank is over its limit, moves out each of these fish that fits elsewhere. Returns the
// position of the first one that it didn't need to try, if there is one.
fn Draft.relieve(edit self, from: TankId, cards: [Card]) -> Size? {
  proved require from < @layout.tanks.size and @may_thin(from, cards)
  claim (old @orders.moves).is_prefix_of(@orders.moves)
  claim if result is some(at) {
    at < cards.size
      and @may_thin(from, cards[at..])
      and @layout.loads[from] <= @layout.tanks[from].limit
  } else if @layout.loads[from] > @layout.tanks[from].limit {
    every card in cards {
      has_moved(@orders.moves, card) or @layout.allows(@layout.tanks[from].stage, card.weight, none)
    }
  }

  tank = @layout.tanks[from]
  var refused: Kg = 0
  for at, card in cards {
    invariant every each in cards[at..] { @is_undecided(each) }
    invariant if @layout.loads[from] > tank.limit {
      every each in cards[..at] {
        has_moved(@orders.moves, each) or @layout.allows(tank.stage, each.weight, none)
      }
    }

    if not @layout.fill(from).is_over_limit() { return at }
    to = @choose_tank(tank.stage, card)
    if to is none {
      // She's a shortage only if the tank would still be over without those refused before her.
      if not tank.fill(@layout.loads[from] - refused).is_over_limit() { continue }
      refused += card.weight
    }

    @add_move(Move { card, reason: :thinning, stage: tank.stage, to })
  }

  none
}

// Moves these fish out of a tank that's within its limit, where that's worthwhile, until it's no
// fuller than `level`. One that fits nowhere is no shortage.
fn Draft.even_out(edit self, from: TankId, cards: [Card], level: F64) {
  proved require from < @layout.tanks.size and @may_thin(from, cards)
  claim (old @orders.moves).is_prefix_of(@orders.moves)
  claim @layout.loads[from] <= (old @layout.loads)[from]

  stage = @layout.tanks[from].stage
  for at, card in cards {
    invariant every each in cards[at..] { @is_undecided(each) }

    if @layout.fill(from).ratio() <= level { break }

    // Only her best tank is tried. Any other would be no emptier, or would have her wait longer.
    to = @choose_tank(stage, card) else continue
    if @is_worth_thinning(card, to) { @add_move(Move { card, reason: :thinning, stage, to }) }
  }
}

// Whether a move evens two tanks out, and doesn't put off a harvest.
fn Draft.is_worth_thinning(self, card: Card, to: TankId) -> Bool {
  own = @layout.tanks[card.tank]
  @layout.evens_out(card, to) and @wait_in(@layout.tanks[to], card) <= @wait_in(own, card)
}
