import cli
import cores
import io
import system
import ./compare_report
import ./comparison { Trial }
import ./farm { Farm, Plan }
import ./farm_file
import ./moves_report
import ./simulation
import ./years_report

// Grows a sturgeon farm's fish through the years, to show whether its stocking plans fit its tanks.
type Command =
  | compare(farm: cli.File, CompareOptions)  // compare the plans by feed, crowding and steadiness
  | years(farm: cli.File, plan: Text, YearsOptions)  // show a plan's fish and tanks, year by year
  | moves(farm: cli.File, plan: Text, MovesOptions)  // list the moves that a plan requires

const max_seed = 1_000_000_000_000_000

type Seed = Int where 0 <= it <= max_seed
type RunCount = Int where 1 <= it <= 1_000_000

data CompareOptions {
  runs: RunCount = 20,  // how many times to try each plan
  seed: Seed = 1,       // the first run's seed. The others count up from it
} where seed + runs - 1 <= max_seed, "--seed is too large for that many runs"

data YearsOptions {
  seed: Seed = 1,  // which run of luck to follow
}

data MovesOptions {
  year: Int?,      // list only this year
  seed: Seed = 1,  // which run of luck to follow
}

Command is cli.Cli
MovesOptions is cli.Cli { year as "--year YEAR" }

table ExitCode | number: u8 {
  invalid_farm | 1
  bad_usage    | 2
}

data Failure { code: ExitCode, message: Text }

fn load(file: cli.File) -> Farm {
  source = io.read(file.path()) catch e { fail Failure { code: :bad_usage, message: "{e}" } }
  farm_file.parse(source) catch e {
    fail Failure { code: :invalid_farm, message: "{file.text()}: {e.message}" }
  }
}

fn find_plan(farm: Farm, name: Str) -> Plan {
  farm.plans.first_where(plan => plan.name == name) else {
    names = farm.plans.map(plan => plan.name).join(", ")
    fail Failure {
      code: :bad_usage,
      message: "there's no plan named {name}. The farm has: {names}",
    }
  }
}

fn compare(farm: Farm, options: CompareOptions) -> Text {
  seeds = List.filled_by(options.runs, number => options.seed + number)
  trials = farm.plans.map(plan => {
    Trial { plan: plan.name, runs: cores.map(seeds, seed => comparison.try_plan(farm, plan, seed)) }
  })

  compare_report.render(farm, trials)
}

fn list_moves(farm: Farm, plan: Plan, options: MovesOptions) -> Text {
  if options.year is some(year) and not farm.first_year <= year <= farm.last_year {
    message = "--year must be {farm.first_year} to {farm.last_year}"
    fail Failure { code: :bad_usage, message }
  }

  var years = simulation.run(farm, plan, options.seed)
  if options.year is some(year) { years.retain(log => log.year == year) }
  moves_report.render(farm.list_tanks(), years)
}

fn run(command: Command) -> Text {
  match command {
    :compare(file, options) => compare(load(file), options)
    :years(file, name, options) => {
      farm = load(file)
      years = simulation.run(farm, find_plan(farm, name), options.seed)
      years_report.render(farm, years)
    }
    :moves(file, name, options) => {
      farm = load(file)
      list_moves(farm, find_plan(farm, name), options)
    }
  }
}

fn main() -> u8 {
  command = cli.read<Command>("sturgeon") catch e { return cli.report(e) }
  report = run(command) catch failure {
    return io.report(failure.code.number, "sturgeon: {system.unquoted_line(failure.message)}")
  }

  Console.print(report.trim_end())
  0
}
