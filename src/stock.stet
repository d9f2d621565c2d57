// The record of where every fish is and what it weighs. All moves go through here.

pub type Kg = Decimal(6)  // Exact, so that a tank's load never drifts from the sum of its fish.
pub type Weight = Kg where it >= 0

pub type Tag = Size     // Fish are numbered from 0, as they arrive.
pub type TankId = Size  // A position in the farm's list of tanks.

pub type Fate = sold | harvested | dead
pub type Place = tank(TankId) | gone(Fate)
pub data Entry { place: Place, weight: Weight }

pub data Census { in_tanks: Int, sold: Int, harvested: Int, dead: Int }

pub type Stock {
  pub readonly fish: List<Entry>,
  pub readonly limits: List<Kg>,
  pub readonly loads: List<Kg>,
}
  claim @loads.size == @limits.size
  // A fish that hasn't left is in a tank that exists.
  claim every entry in @fish {
    if entry.place is :tank(tank) { tank < @loads.size }
  }
  // A tank's load is the weight of exactly the fish that are in it.
  claim every tank in 0..@loads.size { @loads[tank].units == weight_in(@fish, tank) }
  // No fish drops out of the record, and one that has left stays as it left.
  claim every method {
    @limits == old @limits and @fish.size >= (old @fish).size and every tag in 0..(old @fish).size {
      if (old @fish)[tag].place is :gone(_) { @fish[tag] == (old @fish)[tag] }
    }
  }

spec fn weight_in(fish: [Entry], tank: Int) -> Int {
  fish.sum(entry => if entry.place is :tank(id) and id == tank { entry.weight.units } else { 0 })
}

spec fn only_changes(before: [Entry], after: [Entry], tag: Int) -> Bool {
  after.size == before.size
    and every other in 0..before.size { other == tag or after[other] == before[other] }
}

pub fn Stock.new(limits: [Kg]) -> Stock {
  claim result.fish.is_empty() and result.limits == limits

  Stock { fish: [], limits: copy limits, loads: List.filled(limits.size, Kg.units(0)) }
}

// Whether the fish has arrived, and is still in a tank.
pub spec fn Stock.holds(self, tag: Int) -> Bool { @fish.get(tag)?.place is some(:tank(_)) }

pub fn Stock.tank_of(self, tag: Tag) -> TankId {
  :tank(tank) = @fish[tag].place else panic("a fish that has left the farm is never handled")
  tank
}

// Records a fish that's in a tank already. That's a fact, so it may leave the tank over its limit.
pub fn Stock.count_in(edit self, tank: TankId, weight: Weight) -> Tag {
  require tank < @limits.size
  claim result == (old @fish).size and @fish == old @fish + [Entry { place: :tank(tank), weight }]

  @loads[tank] += weight
  @fish.push(Entry { place: :tank(tank), weight })
  @fish.size - 1
}

// Puts a new fish in a tank, or returns none if it would overload the tank.
pub fn Stock.receive(edit self, tank: TankId, weight: Weight) -> Tag? {
  require tank < @limits.size
  claim (result is none) == (weight_in(old @fish, tank) + weight.units > @limits[tank].units)
  claim if result is some(tag) {
    tag == (old @fish).size and @fish == old @fish + [Entry { place: :tank(tank), weight }]
  } else {
    @fish == old @fish
  }

  claim if result is not none { weight_in(@fish, tank) <= @limits[tank].units }

  if @loads[tank] + weight > @limits[tank] { return none }
  @count_in(tank, weight)
}

// Moves a fish to another tank, or returns false if it would overload that tank.
pub fn Stock.move(edit self, tag: Tag, to: TankId) -> Bool {
  require tag < @fish.size, to < @limits.size, @fish[tag].place != :tank(to)
  claim result == (weight_in(old @fish, to) + (old @fish)[tag].weight.units <= @limits[to].units)
  claim if result {
    only_changes(old @fish, @fish, tag)
      and @fish[tag] == Entry { place: :tank(to), weight: (old @fish)[tag].weight }
  } else {
    @fish == old @fish
  }

  // Whatever the tanks held before, a move leaves none of them both heavier and over its limit.
  claim every tank in 0..@limits.size {
    weight_in(@fish, tank) <= max(weight_in(old @fish, tank), @limits[tank].units)
  }

  from = @tank_of(tag)
  weight = @fish[tag].weight
  if @loads[to] + weight > @limits[to] { return false }
  @loads[from] -= weight
  @loads[to] += weight
  @fish[tag].place = :tank(to)
  true
}

// Growth can't be refused, so after the stocktake it's the one way that a tank gets over its limit.
pub fn Stock.grow(edit self, tag: Tag, gain: Weight) {
  require tag < @fish.size
  claim only_changes(old @fish, @fish, tag)
  claim @fish[tag].place == (old @fish)[tag].place
  claim @fish[tag].weight == (old @fish)[tag].weight + gain

  tank = @tank_of(tag)
  @loads[tank] += gain
  @fish[tag].weight += gain
}

pub fn Stock.remove(edit self, tag: Tag, fate: Fate) {
  require tag < @fish.size
  claim only_changes(old @fish, @fish, tag)
  claim @fish[tag] == Entry { place: :gone(fate), weight: (old @fish)[tag].weight }

  tank = @tank_of(tag)
  @loads[tank] -= @fish[tag].weight
  @fish[tag].place = :gone(fate)
}

pub fn Stock.census(self) -> Census {
  // Every fish that ever arrived is counted once.
  claim result.in_tanks + result.sold + result.harvested + result.dead == @fish.size
  claim result.sold == @fish.count(entry => entry.place == :gone(:sold))
  claim result.harvested == @fish.count(entry => entry.place == :gone(:harvested))
  claim result.dead == @fish.count(entry => entry.place == :gone(:dead))

  var census = Census { in_tanks: 0, sold: 0, harvested: 0, dead: 0 }
  for entry in @fish {
    match entry.place {
      :tank(_) => census.in_tanks += 1
      :gone(:sold) => census.sold += 1
      :gone(:harvested) => census.harvested += 1
      :gone(:dead) => census.dead += 1
    }
  }

  census
}
