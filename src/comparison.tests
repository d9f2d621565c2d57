import ./samples { plain_farm }

fn plain_run(plan: Size) -> Run { try_plan(plain_farm(), plain_farm().plans[plan], 1) }

fn trial_of(outputs: [List<F64>]) -> Trial {
  Trial { plan: "any", runs: outputs.map(kg => Run { ..plain_run(0), caviar_kg_by_year: kg }) }
}

test "a run is reduced to its totals and its first troubles" {
  expect plain_run(1) == Run {
    seed: 1,
    feed_kg: 390.0,
    sold_kg: 0.0,
    caviar_kg_by_year: [15.0, 6.5],
    first_caviar: time.YearMonth { year: 2030, month: 12 },
    first_overload: none,
    overloaded_tank_months: 0,
    peak_fullness: 1.0,
    first_shortage: Shortage {
      month: time.YearMonth { year: 2030, month: 10 },
      stage: :cooling,
      fish: 5,
      kg: 50.0,
    },
    refused_moves: 5,
  }
}

test "steadiness is judged on the later years of every run" {
  expect trial_of([[0.0, 2.0, 4.0, 4.0, 4.0], [99.0, 5.0, 5.0, 7.0, 9.0]]).steadiness(1)
    == Steadiness { mean_kg: 5.0, lowest_kg: 2.0, highest_kg: 9.0, variation: 0.4 }
  expect trial_of([[3.0, 3.0]]).steadiness(0).variation == 0.0
}

test "a plan with no caviar isn't called steady" {
  expect trial_of([[0.0, 0.0]]).steadiness(0).variation is none
}
