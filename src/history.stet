// What happened in one run of one plan.
import time
import ./farm { Stage }
import ./sorting { SaleReason }
import ./sorting_orders { MoveReason }
import ./stock { Census, Kg, TankId }

pub type Action = delivery | move(MoveReason) | sale(SaleReason) | harvest
pub type Destination = tank(TankId) | no_room(Stage) | off_farm

// Fish that were handled alike. A delivery has no `from`.
pub data Batch { action: Action, from: TankId?, to: Destination }
pub data Amount { fish: Int = 0, kg: F64 = 0.0, lightest: Kg, heaviest: Kg }

// The fish of one delivery that went to other tanks, since the one that it named had no room.
pub data Diversion { named: TankId, fish: Int }

pub data MonthLog {
  month: time.YearMonth,
  batches: Map<Batch, Amount> = Map(),
  diversions: List<Diversion> = [],
  feed_kg: F64 = 0.0,
  caviar_kg: F64 = 0.0,
  empty_harvests: Int = 0,  // Females whose eggs were lost before their harvest.
  loads: List<Kg> = [],     // Each tank's, at the end of the month.
}

pub data YearLog {
  year: Int,
  months: List<MonthLog>,
  census: Census,  // At the end of the year, of all the fish since the start.
}

pub spec fn MonthLog.fish_in(self, batch: Batch) -> Int { @batches.get(batch)?.fish else 0 }

// Whether `after` has this many more fish in one batch, and the same in all the others.
pub spec fn adds(before: MonthLog, after: MonthLog, batch: Batch, fish: Int) -> Bool {
  every each: Batch {
    after.fish_in(each) == before.fish_in(each) + if each == batch { fish } else { 0 }
  }
}

// The fish that a stage had no room for, whatever they were sent for and wherever they came from.
pub spec fn MonthLog.refused(self, stage: Stage) -> Int {
  @batches.entry_list()
    .sum(entry => if entry.key.to == :no_room(stage) { entry.value.fish } else { 0 })
}

pub fn MonthLog.record(edit self, batch: Batch, weight: Kg, fish: Int = 1) {
  claim adds(old self, self, batch, fish)
  claim every stage: Stage {
    @refused(stage)
      == (old self).refused(stage) + if batch.to == :no_room(stage) { fish } else { 0 }
  }

  claim identical(self, MonthLog { ..old self, batches: @batches })

  edit amount = @batches.get_or_insert(batch, Amount { lightest: weight, heaviest: weight })
  amount.fish += fish
  amount.kg += F64(weight) * F64(fish)
  amount.lightest = min(amount.lightest, weight)
  amount.heaviest = max(amount.heaviest, weight)
}

pub data Total { fish: Int = 0, kg: F64 = 0.0 }

pub fn MonthLog.total(self, is_counted: fn(Batch) -> Bool) -> Total {
  claim result.fish
    == @batches.entry_list().sum(entry => if is_counted(entry.key) { entry.value.fish } else { 0 })

  var total = Total {}
  for batch, amount in @batches {
    if not is_counted(batch) { continue }
    total.fish += amount.fish
    total.kg += amount.kg
  }

  total
}

pub fn YearLog.feed_kg(self) -> F64 { @months.sum(log => log.feed_kg) }

pub fn YearLog.caviar_kg(self) -> F64 { @months.sum(log => log.caviar_kg) }

// The live weight of the fish that were sold.
pub fn YearLog.sold_kg(self) -> F64 {
  @months.sum(log => log.total(batch => batch.action is :sale(_)).kg)
}

pub fn all_months(years: [YearLog]) -> List<MonthLog> { years.flat_map(year => year.months) }

// Each with its month, in the order of their deliveries.
pub fn all_diversions(months: [MonthLog]) -> List<(time.YearMonth, Diversion)> {
  months.flat_map(log => log.diversions.map(diversion => (log.month, diversion)))
}
