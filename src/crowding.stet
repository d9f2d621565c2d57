// Finds where a run ran out of space: tanks that grew past their limits, and moves that were
// refused.
import time
import ./farm { Stage, Tank }
import ./fill { Fill }
import ./history { MonthLog }
import ./stock { Kg, TankId }

pub data Overload { month: time.YearMonth, tank: TankId, fill: Fill }

spec fn is_over_limit(tanks: [Tank], id: Int, log: MonthLog) -> Bool {
  tanks.get(id) is some(tank) and log.loads.get(id) is some(load) and load > tank.limit
}

// Each tank that ended a month over its limit, in order of time.
pub fn find_overloads(tanks: [Tank], months: [MonthLog]) -> List<Overload> {
  // A tank is called overcrowded in just the months that it ended over its limit.
  claim every log in months {
    every id in 0..tanks.size {
      if is_over_limit(tanks, id, log) {
        result.any(found => found.month == log.month and found.tank == id)
      }
    }
  }

  claim every found in result {
    months.any(log => log.month == found.month and is_over_limit(tanks, found.tank, log))
  }

  var overloads = List<Overload>()
  for log in months {
    for id, tank in tanks {
      fill = tank.fill(log.loads[id])
      if fill.is_over_limit() {
        overloads.push(Overload { month: log.month, tank: id, fill })
      }
    }
  }

  overloads
}

// The fullest that a tank was at the end of any of these months.
pub fn peak_fill(tanks: [Tank], id: TankId, months: [MonthLog]) -> Fill {
  var peak: Kg = 0
  for log in months { peak = max(peak, log.loads[id]) }
  tanks[id].fill(peak)
}

// The fish that one stage had no room for in one month.
pub data Shortage { month: time.YearMonth, stage: Stage, fish: Int, kg: F64 }

spec fn describes(shortage: Shortage, log: MonthLog, stage: Stage) -> Bool {
  shortage.month == log.month and shortage.stage == stage and shortage.fish == log.refused(stage)
}

// In order of time.
pub fn find_shortages(months: [MonthLog]) -> List<Shortage> {
  // Each refusal in the log is part of a shortage, and there are no other shortages.
  claim every log in months {
    every stage: Stage {
      log.refused(stage) == 0 or result.any(found => describes(found, log, stage))
    }
  }

  claim every found in result {
    found.fish != 0 and months.any(log => describes(found, log, found.stage))
  }

  var shortages = List<Shortage>()
  for log in months {
    for stage in Stage.all {
      refused = log.total(batch => batch.to == :no_room(stage))
      if refused.fish == 0 { continue }
      shortages.push(Shortage { month: log.month, stage, fish: refused.fish, kg: refused.kg })
    }
  }

  shortages
}
