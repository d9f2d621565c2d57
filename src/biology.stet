// What a fish really is. A Body's fields are private, so the farm learns about them only from the
// imperfect checks here, and from the caviar at harvest.
import random { Rng }
import ./curve { value_at }
import ./farm { Age, Checks, Eggs, Percent, Species }
import ./stock { Kg, Weight }

pub type Sex = female | male

pub type Body {
  sex: Sex,
  vigor: F64,        // How fast it grows, where the average fish has 1.
  development: F64,  // Its age in months, each counted at the pace of the water that it was in.
  first_ripe_at: F64,
  gained_kg: F64 = 0.0,  // Since it came, and never rounded.
  luck: Rng,
}

// Adding up a fish's paces can fall a hair short of the true total. So her cycle is set this many
// months early, which keeps each change in it from coming a whole month late.
const rounding_margin = 1e-9

// Every Body is made here.
fn Body.ripening_at(ripe_at: F64, sex: Sex, vigor: F64, development: F64, take luck: Rng) -> Body {
  Body { sex, vigor, development, first_ripe_at: ripe_at - rounding_margin, luck }
}

pub fn Body.new(species: Species, age: Age, take luck: Rng) -> Body {
  sex: Sex = if happens(edit luck, species.female_percent) { :female } else { :male }
  vigor = vary(edit luck, species.growth_spread_percent)
  lateness = vary(edit luck, species.eggs.ripening_spread_percent)
  Body.ripening_at(F64(species.eggs.ripe_at_months) * lateness, sex, vigor, F64(age), luck)
}

// A fish that the stocktake found, with this reading in the farm's records. It hasn't been ripe
// before.
pub fn Body.counted(
  species: Species,
  checks: Checks,
  reading: Sex?,
  development: F64,
  take luck: Rng,
) -> Body {
  is_female =
    luck.chance(chance_of_female(reading, species.female_percent, checks.sex_wrong_percent))
  vigor = vary(edit luck, species.growth_spread_percent)
  ripe_at = ripening_from(edit luck, species.eggs, development)
  Body.ripening_at(ripe_at, if is_female { :female } else { :male }, vigor, development, luck)
}

// A fish that the stocktake found in a cooling tank. Eggs put her there, and they've just ripened.
pub fn Body.found_ripe(species: Species, development: F64, take luck: Rng) -> Body {
  vigor = vary(edit luck, species.growth_spread_percent)
  Body.ripening_at(development, :female, vigor, development, luck)
}

// The share of females among the fish with this reading. If no fish could have it, it's taken as
// true.
fn chance_of_female(reading: Sex?, female_percent: Percent, wrong_percent: Percent) -> F64 {
  read_as = reading else return female_percent / 100.0
  right_percent = 100.0 - wrong_percent
  females = female_percent * if read_as == :female { right_percent } else { wrong_percent }
  males = (100.0 - female_percent) * if read_as == :male { right_percent } else { wrong_percent }
  if females + males == 0.0 {
    return if read_as == :female { 1.0 } else { 0.0 }
  }

  females / (females + males)
}

fn happens(edit luck: Rng, percent: F64) -> Bool { luck.chance(percent / 100.0) }

// Draws a positive factor, from the log-normal distribution with a mean of 1 and this standard
// deviation.
fn vary(edit luck: Rng, spread_percent: F64) -> F64 {
  variance = log_variance(spread_percent)
  (luck.normal() * variance.sqrt() - variance / 2.0).exp()
}

// The variance of such a factor's logarithm.
fn log_variance(spread_percent: F64) -> F64 { (1.0 + (spread_percent / 100.0).powi(2)).ln() }

// One normal draw in a million is above this, which counts as practically none.
const rarest_draw = 4.7534

// Draws a first ripening as for a new fish, but only among the times from this development on. If
// practically none is left, it's now.
fn ripening_from(edit luck: Rng, eggs: Eggs, development: F64) -> F64 {
  usual = F64(eggs.ripe_at_months)
  variance = log_variance(eggs.ripening_spread_percent)
  if variance == 0.0 { return max(usual, development) }

  passed = ((development / usual).ln() + variance / 2.0) / variance.sqrt()
  if passed > rarest_draw { return development }
  usual * (normal_above(edit luck, passed) * variance.sqrt() - variance / 2.0).exp()
}

// Draws from the part of the normal distribution that's above `low`. Far out, a plain draw would
// seldom land there, so it uses Marsaglia's method for the tail.
fn normal_above(edit luck: Rng, low: F64) -> F64 {
  loop {
    if low < 1.0 {
      draw = luck.normal()
      if draw >= low { return draw }
    } else {
      draw = (low * low - 2.0 * (1.0 - luck.float()).ln()).sqrt()
      if luck.chance(low / draw) { return draw }
    }
  }
}

pub data Growth { gain: Weight, feed_kg: F64 }

// Lives through one month, or returns none if the fish dies in it.
pub fn Body.live_month(edit self, species: Species, weight: Weight, celsius: F64) -> Growth? {
  kg = F64(weight)
  yearly_survival = 1.0 - value_at(species.yearly_death_percent_by_kg, kg) / 100.0
  if not @luck.chance(yearly_survival.pow(1.0 / 12.0)) { return none }

  curve = match @sex {
    :female => species.female_kg_by_month
    :male => species.male_kg_by_month
  }

  pace = value_at(species.pace_by_celsius, celsius)
  usual_gain = value_at(curve, @development + pace) - value_at(curve, @development)
  @development += pace

  gain = usual_gain * @vigor * vary(edit @luck, species.growth_spread_percent)
  upkeep = kg * pace * species.monthly_upkeep_feed_percent / 100.0

  // The total is rounded, and not the month's gain, so that rounding errors can't add up.
  recorded = nearest_milligram(@gained_kg)
  @gained_kg += gain
  Growth {
    gain: nearest_milligram(@gained_kg) - recorded,
    feed_kg: gain * value_at(species.feed_per_kg_gained_by_kg, kg) + upkeep,
  }
}

// This is quicker than `Kg.from_float`, and it's needed for every fish in every month.
fn nearest_milligram(kg: F64) -> Kg {
  Kg.units((kg * 1e6).round().to_int() else panic("a growth curve has a range"))
}

// What the claims mean by ripe: a female who is in the ripe months that begin each of her cycles.
pub spec fn Body.has_ripe_eggs(self, eggs: Eggs) -> Bool {
  months_since = @development - @first_ripe_at
  months_into_cycle = months_since % F64(eggs.stay_ripe_months + eggs.ripe_again_after_months)
  @sex == :female
    and not (@development < @first_ripe_at)
    and months_into_cycle < F64(eggs.stay_ripe_months)
}

// Eggs that aren't taken in time are absorbed, and the female starts on new ones.
fn Body.is_ripe(self, species: Species) -> Bool {
  if @sex != :female or @development < @first_ripe_at { return false }
  cycle = F64(species.eggs.stay_ripe_months + species.eggs.ripe_again_after_months)
  (@development - @first_ripe_at) % cycle < F64(species.eggs.stay_ripe_months)
}

// Returns none if the check is unclear. An answer may be wrong.
pub fn Body.check_sex(edit self, checks: Checks) -> Sex? {
  claim identical(self, Body { ..old self, luck: @luck })

  if happens(edit @luck, checks.sex_unclear_percent) { return none }
  if not happens(edit @luck, checks.sex_wrong_percent) { return @sex }
  match @sex {
    :female => :male
    :male => :female
  }
}

// Whether ripe eggs are found. They may be missed, and a male looks like a female who isn't ready.
pub fn Body.check_eggs(edit self, species: Species, checks: Checks) -> Bool {
  // A check never finds eggs that aren't there, and doesn't change the fish.
  claim if result { @has_ripe_eggs(species.eggs) }
  claim identical(self, Body { ..old self, luck: @luck })

  is_missed = happens(edit @luck, checks.ripe_missed_percent)
  @is_ripe(species) and not is_missed
}

// The kilograms of caviar that a harvest would give now, or none if there are no ripe eggs.
pub fn Body.caviar_kg(self, species: Species, weight: Weight) -> F64? {
  // Every ripe female gives her share of caviar, and no other fish gives any.
  claim (result is not none) == @has_ripe_eggs(species.eggs)
  claim if result is some(kg) {
    identical(kg, F64(weight) * species.eggs.caviar_percent / 100.0)
  }

  if not @is_ripe(species) { return none }
  F64(weight) * species.eggs.caviar_percent / 100.0
}
