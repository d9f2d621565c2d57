// A living fish: its body, and what the farm has learned about it. Only this module touches a Body,
// so all that the rest can learn of one is its Card, its growth and its caviar at harvest.
import random { Rng }
import ./biology { Body, Growth, Sex }
import ./curve { value_at }
import ./farm { Age, CalendarMonth, Farm, FishGroup, ReadAs, Rules, Species, Stage, Tank }
import ./sorting { Card }
import ./stock { Tag, TankId, Weight }

pub type Fish {
  pub readonly tag: Tag,
  pub readonly age_months: Int,
  pub readonly sex_reading: Sex? = none,
  pub readonly cool_months: Size = 0,
  body: Body,
}
  // A fish keeps its tag, and its first clear sex reading, for life.
  claim every method {
    @tag == old @tag and (old @sex_reading is none or @sex_reading == old @sex_reading)
  }

pub fn Fish.new(tag: Tag, species: Species, age_months: Age, take luck: Rng) -> Fish {
  // Nothing is known about a new fish but its age.
  claim result.tag == tag and result.age_months == age_months
  claim result.sex_reading is none and result.cool_months == 0

  Fish { tag, age_months, body: Body(species, age_months, luck) }
}

table sex_in(read_as: ReadAs) -> Sex? {
  :female    => :female
  :male      => :male
  :unchecked => none
}

// A counted fish's months of development. It hasn't grown up in a cooling tank, so that water says
// nothing about them.
fn estimate_development(group: FishGroup, tank: Tank, species: Species) -> F64 {
  if group.development_months is some(months) { return F64(months) }
  if tank.stage == :cooling { return F64(group.age_months) }

  var paces = 0.0
  for month in 1..=12 {
    paces += value_at(species.pace_by_celsius, tank.celsius(month))
  }

  F64(group.age_months) * paces / 12.0
}

// Whether all that the farm knows of a fish is what the stocktake says.
pub spec fn Fish.is_recorded_as(self, group: FishGroup) -> Bool {
  @age_months == group.age_months
    and @cool_months == group.cool_months
    and (@sex_reading == :female) == (group.read_as == :female)
    and (@sex_reading == :male) == (group.read_as == :male)
}

// One of the fish that the stocktake found in this tank.
pub fn Fish.counted(tag: Tag, group: FishGroup, tank: Tank, farm: Farm, take luck: Rng) -> Fish {
  claim result.tag == tag and result.is_recorded_as(group)

  sex_reading = sex_in(group.read_as)
  development = estimate_development(group, tank, farm.species)
  body = if tank.stage == :cooling {
    Body.found_ripe(farm.species, development, luck)
  } else {
    Body.counted(farm.species, farm.checks, sex_reading, development, luck)
  }

  Fish { tag, age_months: group.age_months, sex_reading, cool_months: group.cool_months, body }
}

// Makes the checks that are due, on a fish of this weight in this tank.
pub fn Fish.examine(edit self, tank: TankId, stage: Stage, weight: Weight, farm: Farm) -> Card {
  // The card holds the measurements, and the reading on it is kept.
  claim result.tag == @tag and result.tank == tank and result.weight == weight
  claim result.age_months == @age_months and result.sex_reading == @sex_reading
  claim result.cool_months == @cool_months
  claim @age_months == old @age_months and @cool_months == old @cool_months

  // A fish with eggs is known for a female from then on, so she's never sold as a male.
  claim if result.eggs_found { @sex_reading == :female }

  // A check that's due is made, and its answer goes on the card. Otherwise nothing is learned.
  spec by_eggs = if result.eggs_found { some(Sex.female) } else { none }
  claim if old @sex_reading is none and weight >= farm.rules.check_sex_from_kg {
    any Body.check_sex(_, _) returned reading { result.sex_reading == (reading else by_eggs) }
  } else {
    Body.check_sex never called and result.sex_reading == (old @sex_reading else by_eggs)
  }

  claim if stage != :cooling
      and result.sex_reading != :male
      and @age_months >= farm.rules.check_eggs_from_months {
    any Body.check_eggs(_, _, _) returned found { found == result.eggs_found }
  } else {
    Body.check_eggs never called and not result.eggs_found
  }

  // The checks are no better than the farm's own, and aren't repeated to get a better answer.
  claim before Body.check_sex(_, checks) { identical(checks, farm.checks) }
  claim before Body.check_eggs(_, _, checks) { identical(checks, farm.checks) }
  claim Body.check_sex.calls.size <= 1 and Body.check_eggs.calls.size <= 1

  var card = Card {
    tag: @tag,
    tank,
    weight,
    age_months: @age_months,
    sex_reading: @sex_reading,
    cool_months: u16(@cool_months),
  }

  if sorting.needs_sex_check(card, farm.rules) {
    @sex_reading = @body.check_sex(farm.checks)
    card.sex_reading = @sex_reading
  }

  if sorting.needs_egg_check(card, stage, farm.rules) {
    card.eggs_found = @body.check_eggs(farm.species, farm.checks)
  }

  if card.eggs_found {
    @sex_reading = :female
    card.sex_reading = @sex_reading
  }

  card
}

// Whether a month in this tank counts toward the cooling period.
pub spec fn is_cooling(tank: Tank, month: Int, rules: Rules) -> Bool {
  water = tank.water_celsius.get(month - 1) else tank.water_celsius[0]
  tank.stage == :cooling and water <= rules.cooling_max_celsius
}

// Lives through one month in this tank, or returns none if the fish dies in it.
pub fn Fish.live_month(
  edit self,
  tank: Tank,
  month: CalendarMonth,
  weight: Weight,
  farm: Farm,
) -> Growth? {
  // Only a check gives a reading.
  claim @sex_reading == old @sex_reading
  claim if result is not none {
    @age_months == old @age_months + 1
      and @cool_months == if is_cooling(tank, month, farm.rules) { old @cool_months + 1 } else { 0 }
  }

  celsius = tank.celsius(month)
  growth = try @body.live_month(farm.species, weight, celsius)
  @age_months += 1
  @cool_months = sorting.count_cool_months(@cool_months, tank.stage, celsius, farm.rules)
  growth
}

// The kilograms of caviar that the fish gives, or none if it has no ripe eggs.
pub fn Fish.harvest(self, weight: Weight, farm: Farm) -> F64? {
  proved require @cool_months >= farm.rules.cooling_months
  claim (result is not none) == @body.has_ripe_eggs(farm.species.eggs)
  claim identical(result, @body.caviar_kg(farm.species, weight))

  @body.caviar_kg(farm.species, weight)
}
