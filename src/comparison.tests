import ./samples { nursery, plain_farm }

fn plain_run(plan: Size) -> Run { try_plan(plain_farm(), plain_farm().plans[plan], 1) }

fn trial_of(outputs: [List<F64>]) -> Trial {
  Trial { plan: "any", runs: outputs.map(kg => Run { ..plain_run(0), caviar_kg_by_year: kg }) }
}

test "a run is reduced to its totals and its first troubles" {
  expect plain_run(1) == Run {
    seed: 1,
    feed_kg: 390.0,
    sold_kg: 0.0,
    caviar_kg_by_year: [15.0, 6.5],
    first_caviar: time.YearMonth { year: 2030, month: 12 },
    first_overload: none,
    overloaded_tank_months: 0,
    peak_fill: Fill { load: 200, limit: 200 },
    first_shortage: Shortage {
      month: time.YearMonth { year: 2030, month: 10 },
      stage: :cooling,
      fish: 5,
      kg: 50.0,
    },
    refused_moves: 5,
    first_diversion: none,
  }
}

// The nursery takes 100 males, who are 2 kg by the end of January. Half of them never find room to
// grow, and all are sold in October, at 10 kg. The same happens in the second year.
test "a run's sales and overloads cover all its years and tanks" {
  var males = plain_farm()
  males.species.female_percent = 0.0
  males.plans[0].purchases[0].fish = 100
  males.plans[0].purchases[0].every_months = 12
  run = try_plan(males, males.plans[0], 1)
  expect run.sold_kg == 2000.0 and run.peak_fill == Fill { load: 500, limit: 100 }
  expect run.first_overload == Overload {
    month: time.YearMonth { year: 2030, month: 1 },
    tank: nursery,
    fill: Fill { load: 200, limit: 100 },
  }

  // The nursery is over its limit for nine months a year, and each growing tank for six.
  expect run.overloaded_tank_months == 2 * (9 + 6 + 6)
}

test "steadiness is judged on the later years of every run" {
  expect trial_of([[0.0, 2.0, 4.0, 4.0, 4.0], [99.0, 5.0, 5.0, 7.0, 9.0]]).steadiness(1)
    == Steadiness { mean_kg: 5.0, lowest_kg: 2.0, highest_kg: 9.0, variation: 0.4 }
  expect trial_of([[3.0, 3.0]]).steadiness(0).variation == 0.0
}

test "a plan with no caviar isn't called steady" {
  expect trial_of([[0.0, 0.0]]).steadiness(0).variation is none
}
