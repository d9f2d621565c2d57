// Lists a run's moves, in the order that the farm would make them.
import ./farm { Stage, Tank }
import ./figures { format_rows, tenths }
import ./history { Batch, Destination, YearLog }

pub fn render(tanks: [Tank], years: [YearLog]) -> Text {
  var rows = List<List<Text>>()
  for year in years {
    for log in year.months {
      for batch, amount in log.batches {
        rows.push([
          "{log.month}",
          describe_action(batch, tanks),
          if batch.from is some(id) { tanks[id].name } else { "-" },
          describe_destination(batch.to, tanks),
          amount.fish.with_commas(),
          tenths(amount.kg),
          F64(amount.lightest).to_fixed(2),
          F64(amount.heaviest).to_fixed(2),
        ])
      }
    }
  }

  if rows.is_empty() { return "No fish are moved.\n" }
  heading: List<Text> = ["Month", "Move", "From", "To", "Fish", "Kg", "Lightest", "Heaviest"]
  format_rows(heading, rows, text_columns: 4)
}

fn describe_action(batch: Batch, tanks: [Tank]) -> Str {
  match batch.action {
    :delivery => "deliver"
    :move(:next_stage) => match batch.to {
      :tank(id) => describe_move_to(tanks[id].stage)
      :no_room(stage) => describe_move_to(stage)
      :off_farm => panic("a move is between tanks")
    }
    :move(:thinning) => "thin"
    :sale(:male) => "sell males"
    :sale(:too_old) => "sell too old"
    :harvest => "harvest"
  }
}

table describe_move_to(stage: Stage) -> Str {
  :nursery  => "move young"
  :growing  => "move grown"
  :maturing => "move females"
  :cooling  => "cool ripe"
}

fn describe_destination(to: Destination, tanks: [Tank]) -> Text {
  match to {
    :tank(id) => tanks[id].name
    :no_room(stage) => "REFUSED: shortage of {stage.name} space"
    :off_farm => "-"
  }
}
