// Finds where a run ran out of space: tanks that grew past their limits, and moves that were
// refused.
import time
import ./farm { Stage, Tank }
import ./history { MonthLog }
import ./stock { TankId }

pub data Overload { month: time.YearMonth, tank: TankId, fullness: F64 }

// Each tank that ended a month over its limit, in order of time.
pub fn find_overloads(tanks: [Tank], months: [MonthLog]) -> List<Overload> {
  var overloads = List<Overload>()
  for log in months {
    for id, tank in tanks {
      if log.loads[id] <= tank.limit { continue }
      overloads.push(Overload {
        month: log.month,
        tank: id,
        fullness: tank.fullness(log.loads[id]),
      })
    }
  }

  overloads
}

pub fn peak_fullness(tanks: [Tank], id: TankId, months: [MonthLog]) -> F64 {
  var peak = 0.0
  for log in months { peak = max(peak, tanks[id].fullness(log.loads[id])) }
  peak
}

// The fish that one stage had no room for in one month.
pub data Shortage { month: time.YearMonth, stage: Stage, fish: Int, kg: F64 }

// In order of time.
pub fn find_shortages(months: [MonthLog]) -> List<Shortage> {
  var shortages = List<Shortage>()
  for log in months {
    for stage in Stage.all {
      refused = log.total(batch => batch.to == :no_room(stage))
      if refused.fish == 0 { continue }
      shortages.push(Shortage { month: log.month, stage, fish: refused.fish, kg: refused.kg })
    }
  }

  shortages
}
