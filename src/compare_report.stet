// Sets the plans side by side.
import time
import ./comparison { Trial }
import ./farm { Farm, Stage, Tank }
import ./figures { format_rows, percent_full, tenths, whole }
import ./stock { TankId }

pub fn render(farm: Farm, trials: [Trial]) -> Text {
  tanks = farm.list_tanks()
  runs = trials[0].runs.size.with_noun("run", "runs")
  start = if farm.stocktake is some(stocktake) { "{stocktake.month}" } else { "{farm.first_year}" }
  sections: List<Text> = [
    "{start} to {farm.last_year}, with {runs} of each plan\n",
    "Feed and output (all years, mean of the runs)\n{feed_table(trials)}",
    "Crowding (the fullest tank of any run, and the rest as means)\n{crowding_table(trials)}",
    "Steadiness of yearly caviar (from {farm.steady_from_year}, in all runs)\n"
      + steadiness_table(farm, trials),
    "Caviar kg by year (mean of the runs)\n{yearly_table(farm, trials)}",
    trials.map(trial => verdict(tanks, farm.last_year, trial)).join(""),
  ]
  sections.join("\n")
}

fn feed_table(trials: [Trial]) -> Text {
  var rows = List<List<Text>>()
  for trial in trials {
    feed = trial.mean(run => run.feed_kg)
    caviar = trial.mean(run => run.caviar_kg_by_year.sum())
    sold = trial.mean(run => run.sold_kg)
    ratio = if caviar > 0.0 { tenths(feed / caviar) } else { "-" }
    rows.push([trial.plan, whole(feed), whole(sold), tenths(caviar), ratio])
  }

  format_rows(["Plan", "Feed kg", "Sold kg", "Caviar kg", "Feed per kg of caviar"], rows)
}

fn crowding_table(trials: [Trial]) -> Text {
  var rows = List<List<Text>>()
  for trial in trials {
    fullest = trial.runs.max_by(run => run.peak_fill.ratio()) else panic("a trial has runs")
    rows.push([
      trial.plan,
      percent_full(fullest.peak_fill),
      tenths(trial.mean(run => F64(run.overloaded_tank_months))),
      tenths(trial.mean(run => F64(run.refused_moves))),
    ])
  }

  format_rows(["Plan", "Fullest tank", "Tank-months over limit", "Fish moves refused"], rows)
}

fn steadiness_table(farm: Farm, trials: [Trial]) -> Text {
  var rows = List<List<Text>>()
  for trial in trials {
    output = trial.steadiness(farm.steady_from_year - farm.first_year)
    rows.push([
      trial.plan,
      tenths(output.mean_kg),
      tenths(output.lowest_kg),
      tenths(output.highest_kg),
      if output.variation is some(variation) { "{whole(variation * 100.0)}%" } else { "-" },
    ])
  }

  format_rows(["Plan", "Mean kg", "Lowest kg", "Highest kg", "Variation"], rows)
}

fn yearly_table(farm: Farm, trials: [Trial]) -> Text {
  var heading: List<Text> = ["Year"], rows = List<List<Text>>()
  for trial in trials { heading.push(trial.plan) }
  for at in 0..=farm.last_year - farm.first_year {
    var row: List<Text> = ["{farm.first_year + at}"]
    for trial in trials {
      row.push(tenths(trial.mean(run => run.caviar_kg_by_year[at])))
    }

    rows.push(row)
  }

  format_rows(heading, rows)
}

// When and where one run first had some kind of trouble.
data Trouble { seed: Int, month: time.YearMonth, place: Place }
type Place = tank(TankId) | stage(Stage)

// Names the seed of the earliest trouble, so that the other commands can show that run.
fn describe_troubles(kind: Str, troubles: [Trouble], runs: Str, tanks: [Tank]) -> Text {
  first = troubles.min_by(trouble => trouble.month) else return ""
  place = match first.place {
    :tank(id) => "tank {tanks[id].name}"
    :stage(stage) => "{stage.name} tanks"
  }

  "  {kind} in {troubles.size} of {runs}, "
    + "from as early as {first.month} ({place}, seed {first.seed}).\n"
}

fn verdict(tanks: [Tank], last_year: Int, trial: Trial) -> Text {
  overloads = trial.runs.filter_map(run => {
    first = try run.first_overload
    Trouble { seed: run.seed, month: first.month, place: :tank(first.tank) }
  })

  shortages = trial.runs.filter_map(run => {
    first = try run.first_shortage
    Trouble { seed: run.seed, month: first.month, place: :stage(first.stage) }
  })

  diversions = trial.runs.filter_map(run => {
    (month, first) = try run.first_diversion
    Trouble { seed: run.seed, month, place: :tank(first.named) }
  })

  runs = trial.runs.size.with_noun("run", "runs")
  var text = if overloads.is_empty() and shortages.is_empty() {
    "{trial.plan} fits the farm through {last_year}, in {trial.runs.size} of {runs}.\n"
  } else {
    "{trial.plan} runs out of space.\n"
  }

  text.add(describe_troubles("Overcrowded", overloads, runs, tanks))
  text.add(describe_troubles("Moves refused", shortages, runs, tanks))
  text.add(describe_troubles("Deliveries diverted", diversions, runs, tanks))
  text + match trial.runs.filter_map(run => run.first_caviar).min_by(month => month) {
    some(month) => "  First caviar in {month} at the earliest.\n"
    none => "  No caviar in these years.\n"
  }
}
