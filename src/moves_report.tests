import time
import ./history { MonthLog }
import ./samples { growing_1, growing_2, plain_farm, squeezed }
import ./stock { Census }

test "sales, thinnings and refused deliveries are named, with their range of weights" {
  var log = MonthLog { month: time.YearMonth { year: 2030, month: 1 } }
  males = Batch { action: :sale(:male), from: growing_1, to: :off_farm }
  log.record(males, 9)
  log.record(males, 4.5)
  log.record(Batch { action: :move(:thinning), from: growing_1, to: :tank(growing_2) }, 3)
  log.record(Batch { action: :delivery, from: none, to: :no_room(:nursery) }, 0.5, 30)
  census = Census { in_tanks: 0, sold: 0, harvested: 0, dead: 0 }
  report = render(plain_farm().list_tanks(), [YearLog { year: 2030, months: [log], census }])
  expect squeezed(report)[1..] == [
    "2030-01 sell males G1 - 2 13.5 4.50 9.00",
    "2030-01 thin G1 G2 1 3.0 3.00 3.00",
    "2030-01 deliver - REFUSED: shortage of nursery space 30 15.0 0.50 0.50",
  ]
}
