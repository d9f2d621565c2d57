import ./comparison { Run }
import ./crowding { Overload, Shortage }
import ./fill { Fill }
import ./history { Diversion }
import ./samples { growing_1, growing_2, kilograms, nursery, plain_farm, squeezed }

fn in_2031(month: farm.CalendarMonth) -> time.YearMonth { time.YearMonth { year: 2031, month } }

fn filled_to(percent: Size) -> Fill { Fill { load: kilograms(percent), limit: 100 } }

fn quiet_run(seed: Int) -> Run {
  Run {
    seed,
    feed_kg: 100.0,
    sold_kg: 10.0,
    caviar_kg_by_year: [0.0, 0.0],
    first_caviar: none,
    first_overload: none,
    overloaded_tank_months: 0,
    peak_fill: filled_to(50),
    first_shortage: none,
    refused_moves: 0,
    first_diversion: none,
  }
}

// A run in which everything first happens in this month of 2031.
fn troubled_run(seed: Int, month: farm.CalendarMonth, peak_percent: Size) -> Run {
  Run {
    seed,
    feed_kg: 200.0,
    sold_kg: 30.0,
    caviar_kg_by_year: [2.0, 4.0],
    first_caviar: in_2031(month),
    first_overload: Overload { month: in_2031(month), tank: month % 5, fill: filled_to(101) },
    overloaded_tank_months: 2,
    peak_fill: filled_to(peak_percent),
    first_shortage: Shortage { month: in_2031(month), stage: :growing, fish: 1, kg: 1.0 },
    refused_moves: 6,
    first_diversion: none,
  }
}

test "runs that differ are averaged, and the earliest and worst troubles are named" {
  runs: comparison.Runs = [
    quiet_run(1),
    troubled_run(2, 5, 150),
    troubled_run(3, 2, 110),
    troubled_run(4, 9, 120),
  ]
  farm = Farm { ..plain_farm(), steady_from_year: 2031 }
  rows = squeezed(render(farm, [Trial { plan: "mixed", runs }]))
  expect rows.filter(row => row.starts_with("mixed")) == [
    "mixed 175 25 4.5 38.9",
    "mixed 150% 1.5 4.5",
    "mixed 3.0 0.0 4.0 58%",
    "mixed runs out of space.",
  ]

  expect rows.has("2030 1.5") and rows.has("2031 3.0")
  expect rows.last_items(3) == [
    "Overcrowded in 3 of 4 runs, from as early as 2031-02 (tank G2, seed 3).",
    "Moves refused in 3 of 4 runs, from as early as 2031-02 (growing tanks, seed 3).",
    "First caviar in 2031-02 at the earliest.",
  ]
}

test "one run's overload or shortage is enough to say that a plan doesn't fit" {
  troubled = troubled_run(2, 5, 150)
  run = each(Run { ..troubled, first_overload: none }, Run { ..troubled, first_shortage: none })
  expect verdict(plain_farm().list_tanks(), 2031, Trial {
    plan: "close",
    runs: [quiet_run(1), run],
  }).starts_with("close runs out of space.")
}

fn diverted_run(seed: Int, month: farm.CalendarMonth, named: TankId) -> Run {
  Run { ..quiet_run(seed), first_diversion: (in_2031(month), Diversion { named, fish: 1 }) }
}

test "the earliest diversion is named, with the lowest seed on a tie" {
  runs: comparison.Runs = [
    diverted_run(1, 5, nursery),
    quiet_run(2),
    diverted_run(3, 2, growing_2),
    diverted_run(4, 2, growing_1),
  ]
  expect verdict(plain_farm().list_tanks(), 2031, Trial { plan: "split", runs }).lines() == [
    "split fits the farm through 2031, in 4 of 4 runs.",
    "  Deliveries diverted in 3 of 4 runs, from as early as 2031-02 (tank G2, seed 3).",
    "  No caviar in these years.",
  ]
}

type Year = Int where 2031 <= it <= 2200

// The months of 2031 in which a run's troubles begin.
data Troubles { overload: farm.CalendarMonth?, shortage: farm.CalendarMonth? }

fn run_with(seed: Int, troubles: Troubles) -> Run {
  Run {
    ..quiet_run(seed),
    first_overload: troubles.overload.map(month => {
      Overload { month: in_2031(month), tank: seed % 5, fill: filled_to(101) }
    }),
    first_shortage: troubles.shortage.map(month => {
      Shortage { month: in_2031(month), stage: :growing, fish: 1, kg: 1.0 }
    }),
  }
}

type UpTo30 = Int where 1 <= it <= 30

test "a plan fits only if every run did, and the verdict says how far and how often it was tried" (
  last_year: Year,
  quiet_runs: UpTo30,
  others: List<Troubles>,
) {
  all = List.filled(quiet_runs, Troubles { overload: none, shortage: none }) + others
  runs = List.filled_by(all.size, at => {
    Run { ..run_with(at, all[at]), caviar_kg_by_year: List.filled(last_year - 2029, 0.0) }
  })

  report = render(Farm { ..plain_farm(), last_year }, [Trial { plan: "p", runs }])
  fits = all.all(troubles => troubles.overload is none and troubles.shortage is none)
  tried = if all.size == 1 { "1 of 1 run" } else { "{all.size} of {all.size} runs" }
  expect report.lines().filter(line => line.starts_with("p ") and line.ends_with(".")) == [
    if fits { "p fits the farm through {last_year}, in {tried}." } else { "p runs out of space." },
  ]
}
