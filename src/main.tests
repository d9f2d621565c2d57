// Runs the real main on a simulated machine. The tests of its options are here, and end_to_end/ has
// a file for each other subject. Each builds a Farm from samples.tests, and runs a command on it.
import json
import server/scenarios { CommandResult, run_command }
import ./samples { buy, plain_farm, squeezed, still_farm }

with scenarios

// Runs a command that names farm.json, with these contents in that file.
pub fn run_on_file(contents: Str, command: Str) -> CommandResult {
  var outcome = CommandResult {}
  scenarios.run(main, autostart: false, files: [("farm.json", contents)], () => {
    outcome = run_command(command)
  })

  outcome
}

pub fn run_on(farm: Farm, command: Str) -> CommandResult { run_on_file(json.encode(farm), command) }

// The lines that a command prints, with single spaces between the columns. It has to succeed.
pub fn rows_on(farm: Farm, command: Str) -> List<Text> {
  outcome = run_on(farm, command)
  expect outcome.exit_code == 0 and outcome.stderr == ""
  squeezed(outcome.stdout)
}

// The moves of plan p, without their heading.
pub fn moves_on(farm: Farm) -> List<Text> { copy rows_on(farm, "moves farm.json p")[1..] }

pub fn refusal(exit_code: u8, message: Str) -> CommandResult {
  CommandResult { exit_code, stderr: "sturgeon: {message}\n" }
}

test "moves can be limited to one year" {
  expect run_on(plain_farm(), "moves farm.json twenty --year 2031").stdout.lines().size == 3
  expect run_on(plain_farm(), "moves farm.json ten --year 2031")
    == CommandResult { stdout: "No fish are moved.\n" }
  expect run_on(plain_farm(), "moves farm.json ten --year 2032")
    == refusal(2, "--year must be 2030 to 2031")
  expect run_on(still_farm([], [buy(2, 5, 1, age_months: 0)]), "moves farm.json p --year 2031")
    == refusal(2, "--year must be 2030 to 2030")
}

test "a middle year's moves leave out those before and after it" {
  var farm = still_farm([], [farm.Purchase { ..buy(2, 6, 4, age_months: 30), every_months: 12 }])
  farm.last_year = 2032
  farm.species.female_kg_by_month = [(0.0, 0.0), (200.0, 100.0)]
  farm.rules.give_up_at_months = 44
  expected = """
    Month    Move          From  To  Fish    Kg  Lightest  Heaviest
    2031-02  deliver       -     N      6  24.0      4.00      4.00
    2031-04  sell too old  N     -      6  66.0     11.00     11.00

    """
  expect run_on(farm, "moves farm.json p --year 2031") == CommandResult { stdout: expected }
}

test "compare needs at least one run, and a seed for each" {
  expect run_on(plain_farm(), "compare farm.json --runs 0").exit_code == 2
  expect run_on(plain_farm(), "compare farm.json --runs 2 --seed {max_seed}").exit_code == 2
}

test "every command follows the seed that it's given" {
  var lucky = plain_farm()
  lucky.species.growth_spread_percent = 30.0
  plan = lucky.plans[0]
  tanks = lucky.list_tanks()
  years = simulation.run(lucky, plan, 7)
  expect run_on(lucky, "moves farm.json ten --seed 7").stdout == moves_report.render(tanks, years)
  expect run_on(lucky, "years farm.json ten --seed 7").stdout == years_report.render(lucky, years)
  expect rows_on(lucky, "moves farm.json ten --seed 8")
    != rows_on(lucky, "moves farm.json ten --seed 7")

  trials = lucky.plans.map(tried => Trial {
    plan: tried.name,
    runs: List.filled_by(3, at => comparison.try_plan(lucky, tried, [7, 8, 9][at])),
  })

  expect run_on(lucky, "compare farm.json --seed 7 --runs 3").stdout
    == compare_report.render(lucky, trials)
}
