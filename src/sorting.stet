// The farm's decisions. They're made from Cards, which hold only what the farm has measured, so
// nothing here may take a Body or the Stock.
import ./biology { Sex }
import ./farm { CalendarMonth, Rules, Stage, Tank }
import ./stock { Tag, TankId, Weight }

// What the farm knows about one fish today.
pub data Card {
  tag: Tag,
  tank: TankId,
  weight: Weight,
  age_months: Int,
  sex_reading: Sex?,
  eggs_found: Bool = false,
  cool_months: u16 = 0,  // Unbroken, until this month. A harvest comes by 1,200.
}

pub type SaleReason = male | too_old
pub type Step = stay | sell(SaleReason) | move_to(Stage)

// A fish's first clear reading is trusted for life.
pub fn needs_sex_check(card: Card, rules: Rules) -> Bool {
  card.sex_reading is none and card.weight >= rules.check_sex_from_kg
}

pub fn needs_egg_check(card: Card, stage: Stage, rules: Rules) -> Bool {
  stage != :cooling
    and card.sex_reading != :male
    and card.age_months >= rules.check_eggs_from_months
}

// Decides what should happen to a fish that's now in a tank of this stage.
pub fn next_step(card: Card, stage: Stage, rules: Rules) -> Step {
  // A fish goes to cool exactly when ripe eggs were found, and is then left until its harvest.
  claim (result == :move_to(:cooling)) == (card.eggs_found and stage != :cooling)
  claim if stage == :cooling { result == :stay }

  // Caviar that the farm can expect is never sold for meat.
  claim if result is :sell(_) {
    not card.eggs_found
      and (card.sex_reading == :male or card.age_months >= rules.give_up_at_months)
  }

  claim if result == :sell(:male) { card.sex_reading == :male }

  // No fish goes back to an earlier stage.
  claim if result is :move_to(next) { Int(next) > Int(stage) }

  if stage == :cooling { return :stay }
  if card.eggs_found { return :move_to(:cooling) }
  if card.sex_reading == :male and card.weight >= rules.sell_males_from_kg { return :sell(:male) }
  if card.age_months >= rules.give_up_at_months { return :sell(:too_old) }
  if card.sex_reading == :female and stage != :maturing { return :move_to(:maturing) }
  if stage == :nursery and card.weight >= rules.leave_nursery_kg { return :move_to(:growing) }
  :stay
}

// Counts a fish's unbroken months in a cooling tank, after one more month in this tank.
pub fn count_cool_months(so_far: Size, stage: Stage, celsius: F64, rules: Rules) -> Int {
  claim result == 0 or result == so_far + 1
  claim (result > 0) == (stage == :cooling and celsius <= rules.cooling_max_celsius)

  if stage == :cooling and rules.is_cool(celsius) { so_far + 1 } else { 0 }
}

// How long a fish would wait for her harvest, if she were left in this cooling tank from the start
// of this month.
pub fn months_to_harvest(card: Card, tank: Tank, month: CalendarMonth, rules: Rules) -> Int {
  var cool_months: Size = card.cool_months
  for waited in 0..12 {
    if cool_months >= rules.cooling_months { return waited }
    celsius = tank.celsius((month - 1 + waited) % 12 + 1)
    cool_months = count_cool_months(cool_months, tank.stage, celsius, rules)
  }

  // Every cooling tank has a cool spell that's long enough. After a whole year, she's in it.
  12 + rules.cooling_months - cool_months
}
