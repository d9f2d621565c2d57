import ./biology { Sex }
import ./samples { PlainTank, growing_1, growing_2, kilograms, maturing, nursery, plain_farm }
import ./stock { Tag }

const april = 4

fn young(tank: TankId, weight: Weight, sex_reading: Sex? = none) -> Card {
  Card { tag: 0, tank, weight, age_months: 5, sex_reading }
}

// Tags the fish by their positions, and plans their sorting day.
fn orders_for(fish: [Card]) -> Orders {
  cards = List.filled_by(fish.size, tag => Card { ..fish[tag], tag })
  loads = List.filled_by(5, id => cards.filter(card => card.tank == id).sum(card => card.weight))
  plan_sorting_day(plain_farm().list_tanks(), loads, plain_farm().rules, april, cards)
}

fn moves_for(fish: [Card]) -> List<(Tag, TankId?)> {
  orders_for(fish).moves.map(move => (move.card.tag, move.to))
}

test "fish of each size are shared among the tanks, heaviest first" {
  expect moves_for([young(nursery, 4), young(nursery, 5), young(nursery, 4), young(nursery, 5)])
    == [(1, growing_1), (3, growing_2), (0, growing_1), (2, growing_2)]
}

test "a fish that fits nowhere gets no tank, and a lighter one still may" {
  expect moves_for([
    young(maturing, 190, :female),
    young(growing_1, 11, :female),
    young(growing_1, 10, :female),
  ]) == [(1, none), (2, maturing)]
}

test "sales and onward moves free space on the same day" {
  orders = orders_for([
    young(growing_1, 100, :male),
    young(growing_2, 100, :female),
    young(nursery, 50),
    young(nursery, 50),
  ])
  expect orders.sales == [Sale { card: young(growing_1, 100, :male), reason: :male }]
  expect orders.moves.map(move => move.to) == [maturing, growing_1, growing_2]
}

test "a tank is thinned only above the farm's threshold, and then to an even share" {
  expect moves_for(List.filled(8, young(growing_1, 10))).is_empty()
  expect moves_for(List.filled(8, young(growing_1, 11)))
    == [(0, growing_2), (1, growing_2), (2, growing_2), (3, growing_2)]
}

// As floats, 0.55 * 100 is a little more than 55.
test "a tank that's exactly 55% full isn't above a threshold of 55%" {
  rules = Rules { ..plain_farm().rules, thin_above_percent: 55.0 }
  cards = List.filled_by(11, tag => Card { ..young(0, 5), tag })
  expect plan_sorting_day(three_tanks(:growing), [55, 0, 0], rules, april, cards).moves.is_empty()
}

test "a tank within its limit isn't thinned if that wouldn't help" {
  expect moves_for([young(growing_1, 90)]).is_empty()
  expect moves_for([young(maturing, 200, :female)]).is_empty()
}

test "with nowhere to go, just an overloaded tank's excess is asked for" {
  expect moves_for(List.filled(23, young(maturing, 10, :female)))
    == [(0, none), (1, none), (2, none)]
}

test "a delivery fills the nursery to its limit, and no further" {
  tanks = plain_farm().list_tanks()
  expect place_delivery(tanks, [97, 0, 0, 0, 0], 2, 1).places == [nursery, nursery]
  expect place_delivery(tanks, [97, 0, 0, 0, 0], 1_000_000_000, 1).places.size == 3
}

test "a fish that can't move on may still be thinned" {
  expect moves_for([
    young(maturing, 200, :female),
    young(growing_1, 60, :female),
    young(growing_1, 50, :female),
  ]) == [(1, none), (2, none), (1, growing_2)]
}

test "a heavy fish that's refused is a shortage, even if lighter ones then relieve its tank" {
  expect moves_for([young(growing_1, 85), young(growing_1, 20), young(growing_2, 30)])
    == [(0, none), (1, growing_2)]
}

// Thinning the large tank into the small one leaves it 10 kg of room, after the young fish's turn.
test "room is judged when a fish's turn comes" {
  var tanks = plain_farm().list_tanks()
  tanks[growing_1].limit = 1000
  fish = [young(nursery, 10), young(growing_1, 990), young(growing_1, 5), young(growing_2, 91)]
  cards = List.filled_by(fish.size, tag => Card { ..fish[tag], tag })
  orders = plan_sorting_day(tanks, [10, 995, 91, 0, 0], plain_farm().rules, april, cards)
  expect orders.moves.map(move => (move.card.tag, move.to)) == [(0, none), (2, growing_2)]
}

// The plain farm, but with three tanks of 100 kg for one stage, and no others.
fn three_tanks(stage: Stage) -> List<Tank> {
  List.filled(3, Tank { ..plain_farm().list_tanks()[nursery], stage })
}

test "the tanks of every stage are thinned" {
  cards = List.filled_by(60, tag => Card { ..young(0, 2), tag })
  orders =
    plan_sorting_day(three_tanks(each(Stage.all)), [120, 0, 0], plain_farm().rules, april, cards)
  expect [1, 2].map(id => orders.moves.count(move => move.to == id)) == [20, 20]
}

test "a delivery leaves the nursery's tanks equally full" {
  places = place_delivery(three_tanks(:nursery), [10, 40, 0], 70, 1).places
  expect [0, 1, 2].map(id => places.count(place => place == id)) == [30, 0, 40]
}

test "a delivery is shared by the emptier tanks, when another is much fuller" {
  places = place_delivery(three_tanks(:nursery), [90, 0, 0], 40, 1).places
  expect [0, 1, 2].map(id => places.count(place => place == id)) == [0, 20, 20]
}

test "thinned fish are shared by the emptier tanks, when another is too full to take any" {
  tanks = List.filled(4, three_tanks(:nursery)[0])
  cards = List.filled_by(160, tag => Card { ..young(if tag < 90 { 0 } else { 1 }, 1), tag })
  orders = plan_sorting_day(tanks, [90, 70, 0, 0], plain_farm().rules, april, cards)
  expect [1, 2, 3].map(id => orders.moves.count(move => move.to == id)) == [0, 30, 30]
}

// One fish would make the small tank as full as the one that's being thinned.
test "a tank that's too small to help doesn't stop thinning into the others" {
  var tanks = three_tanks(:nursery)
  tanks[0].limit = 10
  cards = List.filled_by(10, tag => Card { ..young(2, 9), tag })
  rules = Rules { ..plain_farm().rules, leave_nursery_kg: 50 }
  orders = plan_sorting_day(tanks, [0, 0, 90], rules, april, cards)
  expect orders.moves.map(move => move.to) == [1, 1, 1, 1, 1]
}

test "a fish goes to the emptiest of like tanks" {
  tanks = three_tanks(:growing)
  expect Layout(tanks, [70, 50, 60]).choose_least_full(:growing, 5) == 1
}

type SomeKg = Int where 1 <= it <= 70

test "orders fit, name each fish once, and lack a tank only if none has room" (
  fish: List<(PlainTank, SomeKg, Sex?, Bool)>,
) {
  tanks = plain_farm().list_tanks()
  var cards = fish.map(((tank, kg, sex, eggs_found)) => {
    Card { ..young(tank, kilograms(kg), sex), eggs_found }
  })

  orders = orders_for(cards)
  var handled = Set<Tag>()
  for sale in orders.sales {
    cards[sale.card.tag].weight = 0
    handled.add(sale.card.tag)
  }

  for move in orders.moves {
    with_room = List.filled_by(tanks.size, id => id).filter(id => {
      load = cards.filter(card => card.tank == id).sum(card => card.weight)
      tanks[id].stage == move.stage and load + cards[move.card.tag].weight <= tanks[id].limit
    })

    expect not handled.has(move.card.tag)
    if move.to is some(to) {
      expect with_room.has(to) and to != cards[move.card.tag].tank
      cards[move.card.tag].tank = to
      handled.add(move.card.tag)
    } else {
      expect with_room.is_empty()
    }
  }
}

test "an overloaded tank's excess leaves or is reported, and no other thinning is a shortage" (
  fish: List<(PlainTank, SomeKg, Sex?, Bool)>,
) {
  cards = fish.map(((tank, kg, sex, eggs_found)) => {
    Card { ..young(tank, kilograms(kg), sex), eggs_found }
  })

  // What each tank would hold if even the refused thinnings were made.
  var loads =
    List.filled_by(5, id => cards.filter(card => card.tank == id).sum(card => card.weight))
  tanks = plain_farm().list_tanks()
  orders = orders_for(cards)
  for sale in orders.sales { loads[sale.card.tank] -= sale.card.weight }
  for move in orders.moves {
    Card { tank: from, weight, .. } = move.card
    if move.to is some(to) {
      loads[from] -= weight
      loads[to] += weight
    } else if move.reason == :thinning {
      expect loads[from] > tanks[from].limit
      loads[from] -= weight
    }
  }

  for id, tank in tanks { expect loads[id] <= tank.limit }
}

type UpTo20 = Int where 1 <= it <= 20
type Tenths = Int where 0 <= it <= 13
type UpTo150 = Int where 1 <= it <= 150
type UpTo5 = Int where 1 <= it <= 5

// A tank's limit in tens of kilograms, and how many tenths of that it holds.
data Sketch { tens: UpTo20, tenths: Tenths }

fn sketched_tanks(sketches: [Sketch], stage: Stage) -> List<Tank> {
  sketches.map(sketch => Tank { ..three_tanks(stage)[0], limit: kilograms(10 * sketch.tens) })
}

fn sketched_loads(sketches: [Sketch]) -> List<Kg> {
  sketches.map(sketch => kilograms(sketch.tens * sketch.tenths))
}

// How many kilograms the tanks could take, and each still be a fish short of this fullness.
fn room_below(fullness: F64, tanks: [Tank], loads: [Kg], fish: Weight) -> F64 {
  var room = 0.0
  for id, load in loads {
    room += max(0.0, fullness * F64(tanks[id].limit) - F64(load + fish))
  }

  room
}

test "a delivered fish never goes to a tank so full that the whole delivery would fit lower down" (
  sketches: [Sketch; 5],
  fish: UpTo150,
  kg_each: UpTo5,
) {
  tanks = sketched_tanks(sketches, :nursery)
  morning = sketched_loads(sketches)
  weight = kilograms(kg_each)
  var loads = copy morning
  for id in place_delivery(tanks, morning, fish, weight).places {
    expect room_below(tanks[id].fill(loads[id]).ratio(), tanks, morning, weight)
      < F64(fish * kg_each)
    loads[id] += weight
  }
}

// The fish come from a sixth tank, the nursery.
test "a fish never moves on to a tank so full that all who move would fit lower down" (
  sketches: [Sketch; 5],
  fish: UpTo150,
  heaviest: UpTo5,
) {
  tanks = sketched_tanks(sketches, :growing) + three_tanks(:nursery)[..1]
  morning = sketched_loads(sketches)
  cards = List.filled_by(fish, tag => Card { ..young(5, kilograms(3 + tag % heaviest)), tag })
  moving = cards.sum(card => card.weight)
  var loads = morning + [moving]
  for move in plan_sorting_day(tanks, loads, plain_farm().rules, april, cards).moves {
    id = move.to else continue
    expect room_below(tanks[id].fill(loads[id]).ratio(), tanks, morning, move.card.weight)
      < F64(moving)
    loads[id] += move.card.weight
  }
}

// Makes up each load from fish of 1 kg to `heaviest`.
fn cards_for(loads: [Kg], heaviest: SomeKg) -> List<Card> {
  var cards = List<Card>()
  for id, load in loads {
    var left = load
    while left > 0 {
      weight = min(left, kilograms(heaviest - cards.size % heaviest))
      cards.push(Card { ..young(id, weight), tag: cards.size })
      left -= weight
    }
  }

  cards
}

// The plain farm thins the tanks that are over eight tenths full. Any of their fish may move.
test "a thinned fish never goes to a tank so full that all who may move would fit lower down" (
  sketches: [Sketch; 5],
  heaviest: UpTo5,
) {
  tanks = sketched_tanks(sketches, :growing)
  var loads = sketched_loads(sketches)
  fixed = List.filled_by(5, id => if sketches[id].tenths > 8 { Kg.units(0) } else { loads[id] })
  movable = F64(loads.sum() - fixed.sum())
  for move in plan_sorting_day(
    tanks,
    loads,
    plain_farm().rules,
    april,
    cards_for(loads, heaviest),
  ).moves {
    id = move.to else continue
    expect room_below(tanks[id].fill(loads[id]).ratio(), tanks, fixed, move.card.weight) < movable
    loads[move.card.tank] -= move.card.weight
    loads[id] += move.card.weight
  }
}

// A crowded tank is judged at its lowest, since it may then take fish from another. It isn't
// counted on to take them, since its own turn may come too late.
test "a crowded tank is thinned to its stage's average, or until no move would even it out" (
  sketches: [Sketch; 5],
  heaviest: SomeKg,
) {
  tanks = sketched_tanks(sketches, :growing)
  var loads = sketched_loads(sketches), cards = cards_for(loads, heaviest)
  var lowest = sketched_loads(sketches)
  average = F64(loads.sum()) / F64(tanks.sum(tank => tank.limit))
  for move in plan_sorting_day(tanks, loads, plain_farm().rules, april, cards).moves {
    id = move.to else continue
    loads[move.card.tank] -= move.card.weight
    loads[id] += move.card.weight
    lowest[move.card.tank] = min(lowest[move.card.tank], loads[move.card.tank])
    cards.retain(card => card != move.card)
  }

  for card in cards {
    fullness = tanks[card.tank].fill(lowest[card.tank]).ratio()
    if sketches[card.tank].tenths <= 8 or fullness <= average { continue }
    for id, tank in tanks {
      with_fish = tank.fill(loads[id] + card.weight).ratio()
      expect sketches[id].tenths > 8 or with_fish > 1.0 or with_fish >= fullness
    }
  }
}

type NearlyFull = Int where 70 <= it <= 130

// The stage's tanks hold 100 kg each, and are often overloaded as a whole. Each has its turn in the
// file's order, and none of the fish is due to move on.
test "while a tank is over its limit, each fish that fits elsewhere leaves it, heaviest first" (
  stage: Stage,
  kg: [NearlyFull; 4],
  heaviest: SomeKg,
) {
  tanks = List.filled(4, three_tanks(stage)[0])
  rules = Rules { ..plain_farm().rules, leave_nursery_kg: 100 }
  var loads: List<Kg> = kg.map(count => kilograms(count))
  cards = cards_for(loads, heaviest)
  moves = plan_sorting_day(tanks, loads, rules, april, cards).moves
  for from, tank in tanks {
    made = moves.filter(move => move.card.tank == from)
    var done = 0, excess = loads[from] - tank.limit
    for card in cards.filter(each => each.tank == from).sorted_by(each => -each.weight.units) {
      if loads[from] <= tank.limit { break }
      to = least_full(tanks_with_room(tanks, loads, stage, card.weight), tanks, loads, card.weight)
      if to is none and excess <= 0 { continue }
      expect made.get(done) == Move { card, reason: :thinning, stage, to }
      done += 1
      excess -= card.weight
      id = to else continue
      loads[from] -= card.weight
      loads[id] += card.weight
    }

    // Any further move only evens the tanks out.
    for move in made[done..] {
      expect loads[from] <= tank.limit and move.to is not none
      loads[from] -= move.card.weight
      loads[move.to else from] += move.card.weight
    }
  }
}

type PerMille = Int where 1 <= it <= 1000

test "a tank is thinned from one milligram above the threshold, whatever that is" (
  tens: UpTo20,
  per_mille: PerMille,
  is_above: Bool,
) {
  tanks = sketched_tanks(List.filled(2, Sketch { tens, tenths: 0 }), :growing)
  rules = Rules { ..plain_farm().rules, thin_above_percent: F64(per_mille) / 10.0 }
  half = Kg.units(tens * per_mille * 5_000)
  other = half + Kg.units(if is_above { 1 } else { 0 })
  cards = [young(0, half), Card { ..young(0, other), tag: 1 }]
  expect plan_sorting_day(tanks, [half + other, 0], rules, april, cards).moves.is_empty()
    != is_above
}

fn tanks_with_room(tanks: [Tank], loads: [Kg], stage: Stage, weight: Weight) -> List<TankId> {
  List
    .filled_by(tanks.size, id => TankId(id))
    .filter(id => tanks[id].stage == stage and loads[id] + weight <= tanks[id].limit)
}

// The first of these tanks that would be no fuller with the fish than any of the others would.
fn least_full(ids: [TankId], tanks: [Tank], loads: [Kg], weight: Weight) -> TankId? {
  ids.first_where(id => ids.all(other => {
    (loads[id] + weight).units * tanks[other].limit.units
      <= (loads[other] + weight).units * tanks[id].limit.units
  }))
}

// As floats, 0.3 / 3 is a little less than 0.1 / 1.
test "an exact tie goes to the first tank, however floats would round it" {
  var tanks = three_tanks(:nursery)
  tanks[0].limit = 1
  tanks[1].limit = 3
  expect place_delivery(tanks[..2], [0, 0.2], 1, 0.1).places == [0]
}

test "each delivered fish goes to the tank that would be least full with it" (
  sketches: [Sketch; 5],
  fish: UpTo150,
  tenths_each: UpTo150,
) {
  tanks = sketched_tanks(sketches, :nursery)
  weight = Kg.units(tenths_each * 100_000)
  var loads = sketched_loads(sketches)
  places = place_delivery(tanks, loads, fish, weight).places
  for at in 0..fish {
    expect places.get(at)
      == least_full(tanks_with_room(tanks, loads, :nursery, weight), tanks, loads, weight)
    if places.get(at) is some(id) { loads[id] += weight }
  }
}

test "a delivery may fill its named tank exactly, and a milligram more goes elsewhere" {
  tanks = three_tanks(:growing)
  expect place_delivery(tanks, [0, 98, 0], 2, 1, named: 1).places == [1, 1]
  expect place_delivery(tanks, [0, 98.000001, 0], 2, 1, named: 1).places == [1, 0]
}

type SketchedTank = Int where 0 <= it <= 4

// Some of the tanks are over their limits already.
test "a delivered fish goes to its named tank, or if that's full, to the least full of that stage" (
  nurseries: [Sketch; 2],
  growers: [Sketch; 3],
  named: SketchedTank,
  fish: UpTo150,
  tenths_each: UpTo150,
) {
  tanks = sketched_tanks(nurseries, :nursery) + sketched_tanks(growers, :growing)
  weight = Kg.units(tenths_each * 100_000)
  var loads = sketched_loads(nurseries) + sketched_loads(growers)
  places = place_delivery(tanks, loads, fish, weight, named).places
  for at in 0..fish {
    roomy = tanks_with_room(tanks, loads, tanks[named].stage, weight)
    expect places.get(at)
      == if roomy.has(named) { named } else { least_full(roomy, tanks, loads, weight) }
    if places.get(at) is some(id) { loads[id] += weight }
  }
}

test "each fish that's moved or thinned goes to the tank that would be least full with it" (
  nurseries: [Sketch; 2],
  growers: [Sketch; 4],
  heaviest: SomeKg,
) {
  tanks = sketched_tanks(nurseries, :nursery) + sketched_tanks(growers, :growing)
  var loads = sketched_loads(nurseries) + sketched_loads(growers)
  for move in plan_sorting_day(
    tanks,
    loads,
    plain_farm().rules,
    april,
    cards_for(loads, heaviest),
  ).moves {
    weight = move.card.weight
    expect move.to
      == least_full(tanks_with_room(tanks, loads, move.stage, weight), tanks, loads, weight)
    id = move.to else continue
    loads[move.card.tank] -= weight
    loads[id] += weight
  }
}

type UpTo4 = Int where 1 <= it <= 4

// A cooling tank that's cool until April, and after that in just the months that are marked.
fn seasonal(tank: Tank, from_may: [Bool]) -> Tank {
  water_celsius = List.filled_by(12, at => {
    farm.Celsius(if at < 4 or from_may[at - 4] { 8.0 } else { 14.0 })
  })

  Tank { ..tank, water_celsius }
}

// The ripe fish come from a fifth tank. Those that are cooling already have had some cool months.
test "a ripe female goes where she'd be harvested soonest, and thinning needn't put that off" (
  sketches: [Sketch; 5],
  seasons: [[Bool; 8]; 4],
  month: CalendarMonth,
  cooling_months: UpTo4,
  heaviest: SomeKg,
) {
  var tanks = sketched_tanks(sketches, :cooling), loads = sketched_loads(sketches)
  for id, season in seasons { tanks[id] = seasonal(tanks[id], season) }
  tanks[4].stage = :maturing
  rules = Rules { ..plain_farm().rules, cooling_months }
  cards = cards_for(loads, heaviest).map(card => {
    if card.tank == 4 { return Card { ..card, eggs_found: true } }
    Card { ..card, cool_months: u16(card.tag % cooling_months) }
  })

  for move in plan_sorting_day(tanks, loads, rules, month, cards).moves {
    if move.stage != :cooling { continue }
    Card { tank: from, weight, .. } = move.card
    waits = tanks.map(tank => sorting.months_to_harvest(move.card, tank, month, rules))
    roomy = tanks_with_room(tanks, loads, :cooling, weight)
    soonest = roomy.filter(id => roomy.all(other => waits[id] <= waits[other]))
    expect move.to == least_full(soonest, tanks, loads, weight)

    to = move.to else continue
    if move.reason == :thinning and loads[from] <= tanks[from].limit {
      expect waits[to] <= waits[from]
      expect tanks[to].fill(loads[to] + weight).ratio() < tanks[from].fill(loads[from]).ratio()
    }

    loads[from] -= weight
    loads[to] += weight
  }
}

fn cold(limit: Kg) -> Tank {
  Tank { ..three_tanks(:cooling)[0], limit, water_celsius: [8.0] }
}

// A cooling tank that's warm for this many months from May.
fn warm(limit: Kg, months: Int) -> Tank {
  seasonal(cold(limit), List.filled_by(8, at => at >= months))
}

// Where May's thinning sends these fish, who are all in the first tank. The others are empty.
fn thinned_in_may(tanks: [Tank], fish: [Weight]) -> List<TankId?> {
  cards = List.filled_by(fish.size, tag => Card { ..young(0, fish[tag]), tag })
  var loads = List.filled(tanks.size, Kg.units(0))
  loads[0] = cards.sum(card => card.weight)
  plan_sorting_day(tanks, loads, plain_farm().rules, 5, cards).moves.map(move => move.to)
}

test "only the fish that put a cold tank over its limit leave it for a warm one" {
  expect thinned_in_may([cold(40), warm(40, 1)], [10, 10, 10, 10]).is_empty()
  expect thinned_in_may([cold(40), warm(40, 1)], [10, 10, 10, 10, 10]) == [1]
  expect thinned_in_may([cold(40), warm(40, 2), warm(20, 1)], [10, 10, 10, 10, 10]) == [2]
}

test "a lighter fish may leave for a warm tank, while a refused one keeps hers over its limit" {
  expect thinned_in_may([cold(40), warm(20, 1)], [30, 8, 7]) == [none, 1]
}

test "a fish is thinned into colder water, but isn't moved just to reach it" {
  expect thinned_in_may([warm(40, 1), cold(40)], [10, 10, 10, 10]) == [1, 1]
  expect thinned_in_may([warm(40, 1), cold(40)], [10, 10, 10]).is_empty()
  expect thinned_in_may([warm(40, 1), cold(10)], [10, 10, 10, 10]).is_empty()
}

// She'd fill the cold tank, which evens nothing out. The third tank is no worse than her own.
test "a fish isn't thinned into a warm tank while a cold one has room for her" {
  expect thinned_in_may([warm(40, 1), cold(10), warm(40, 1)], [10, 10, 10, 10]).is_empty()
  expect thinned_in_may([warm(40, 1), cold(9), warm(40, 1)], [10, 10, 10, 10]) == [2, 2]
}
