// Reduces the runs of a plan to the figures that plans are compared by.
import time
import ./crowding { Overload, Shortage }
import ./farm { Farm, Plan }
import ./fill { Fill }
import ./history { Diversion, YearLog }
import ./simulation

// What's kept of one run.
pub data Run {
  seed: Int,
  feed_kg: F64,
  sold_kg: F64,
  caviar_kg_by_year: List<F64>,
  first_caviar: time.YearMonth?,
  first_overload: Overload?,
  overloaded_tank_months: Int,
  peak_fill: Fill,
  first_shortage: Shortage?,
  refused_moves: Int,  // A fish counts each time that it's refused.
  first_diversion: (time.YearMonth, Diversion)?,
}

pub fn try_plan(farm: Farm, plan: Plan, seed: Int) -> Run {
  years = simulation.run(farm, plan, seed)
  tanks = farm.list_tanks()
  months = history.all_months(years)
  overloads = crowding.find_overloads(tanks, months)
  shortages = crowding.find_shortages(months)
  peaks = List.filled_by(tanks.size, id => crowding.peak_fill(tanks, id, months))
  Run {
    seed,
    feed_kg: years.sum(year => year.feed_kg()),
    sold_kg: years.sum(year => year.sold_kg()),
    caviar_kg_by_year: years.map(year => year.caviar_kg()),
    first_caviar: months.first_where(log => log.caviar_kg > 0.0)?.month,
    first_overload: overloads.first(),
    overloaded_tank_months: overloads.size,
    peak_fill: peaks.max_by(peak => peak.ratio()) else panic("a farm has tanks"),
    first_shortage: shortages.first(),
    refused_moves: shortages.sum(shortage => shortage.fish),
    first_diversion: history.all_diversions(months).first(),
  }
}

pub type Runs = List<Run> where not it.is_empty()
pub data Trial { plan: Text, runs: Runs }

pub fn Trial.mean(self, figure: fn(Run) -> F64) -> F64 { @runs.sum(figure) / F64(@runs.size) }

pub data Steadiness {
  mean_kg: F64,
  lowest_kg: F64,
  highest_kg: F64,
  variation: F64?,  // The standard deviation over the mean, or none if there's no caviar.
}

// Takes the years of all the runs together, so that luck counts against a plan as lean years do.
pub fn Trial.steadiness(self, skipped_years: Size) -> Steadiness {
  outputs = @runs.flat_map(run => copy run.caviar_kg_by_year[skipped_years..])
  mean_kg = outputs.sum() / F64(outputs.size)
  deviation = (outputs.sum(kg => (kg - mean_kg).powi(2)) / F64(outputs.size)).sqrt()
  Steadiness {
    mean_kg,
    lowest_kg: outputs.min_by(kg => kg) else panic("at least one year is judged"),
    highest_kg: outputs.max_by(kg => kg) else panic("at least one year is judged"),
    variation: if mean_kg > 0.0 { deviation / mean_kg } else { none },
  }
}
