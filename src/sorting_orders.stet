// A sorting day's orders, and the terms in which the planner and the run agree on what they mean.
import ./farm { CalendarMonth, Rules, Stage, Tank }
import ./sorting { Card, SaleReason, Step, months_to_harvest }
import ./stock { Kg, TankId, Weight }

pub type MoveReason = next_stage | thinning

pub data Sale { card: Card, reason: SaleReason }

// `to` is none if no tank of the stage has room.
pub data Move { card: Card, reason: MoveReason, stage: Stage, to: TankId? }

// To be carried out in order, sales first, since each may need the space that an earlier one frees.
pub data Orders { sales: List<Sale>, moves: List<Move> }

// The load is in the units of a Kg.
pub spec fn has_room(tank: Tank, load: Int, stage: Stage, weight: Weight) -> Bool {
  tank.stage == stage and load + weight.units <= tank.limit.units
}

// A tank's load, once these sales and moves have been made.
pub spec fn load_after(loads: [Kg], sales: [Sale], moves: [Move], tank: Int) -> Int {
  (loads.get(tank)?.units else 0)
    - sales.sum(sale => if sale.card.tank == tank { sale.card.weight.units } else { 0 })
    + moves.sum(move => weight_brought(move, tank))
}

spec fn weight_brought(move: Move, tank: Int) -> Int {
  to = move.to else return 0
  weight = move.card.weight.units
  (if to == tank { weight } else { 0 }) - (if move.card.tank == tank { weight } else { 0 })
}

// Whether each move, when its turn comes, names a tank with room, or else there is none.
pub spec fn goes_by_room(tanks: [Tank], loads: [Kg], orders: Orders) -> Bool {
  every at, move in orders.moves {
    (move.to is none or (move.to else 0) < tanks.size) and every id, tank in tanks {
      load = load_after(loads, orders.sales, orders.moves[..at], id)
      fits = has_room(tank, load, move.stage, move.card.weight)
      if move.to is some(to) { to != id or fits } else { not fits }
    }
  }
}

// Whether a fish could be in a tank with this load tonight, by going there or by not being thinned.
pub spec fn is_open_to(move: Move, id: Int, tank: Tank, load: Int) -> Bool {
  has_room(tank, load, move.stage, move.card.weight)
    or (move.reason == :thinning and id == move.card.tank and load <= tank.limit.units)
}

// Whether no fish goes to a cooling tank while one that's open to her would have her harvested
// sooner.
pub spec fn cools_soonest(
  tanks: [Tank],
  loads: [Kg],
  rules: Rules,
  month: CalendarMonth,
  orders: Orders,
) -> Bool {
  every at, move in orders.moves {
    if move.stage == :cooling and move.to is some(to) and tanks.get(to) is some(chosen) {
      every id, tank in tanks {
        if is_open_to(move, id, tank, load_after(loads, orders.sales, orders.moves[..at], id)) {
          months_to_harvest(move.card, chosen, month, rules)
            <= months_to_harvest(move.card, tank, month, rules)
        }
      }
    }
  }
}

// What the sorting rule says of a fish.
pub spec fn step_for(card: Card, tanks: [Tank], rules: Rules) -> Step {
  tank = tanks.get(card.tank) else return :stay
  sorting.next_step(card, tank.stage, rules)
}

// Whether the rule calls for a move. Thinning keeps a fish in its stage.
pub spec fn is_called_for(move: Move, tanks: [Tank], rules: Rules) -> Bool {
  step = step_for(move.card, tanks, rules)
  match move.reason {
    :next_stage => step == :move_to(move.stage)
    :thinning => step is not :sell(_) and tanks.get(move.card.tank)?.stage == move.stage
  }
}

pub spec fn sends_on(moves: [Move], card: Card, stage: Stage) -> Bool {
  moves.any(move => move.card == card and move.reason == :next_stage and move.stage == stage)
}

// Whether a fish that has been given a tank is left there for the rest of the day.
pub spec fn moves_each_once(moves: [Move]) -> Bool {
  every later in 0..moves.size {
    every earlier in 0..later {
      moves[earlier].card != moves[later].card or moves[earlier].to is none
    }
  }
}
