import cli
import io
import system
import ./farm { Farm, Plan }
import ./moves_report
import ./simulation
import ./years_report

// Grows a sturgeon farm's fish through the years, to show whether its stocking plans fit its tanks.
type Command =
  | years(farm: cli.File, plan: Text, YearsOptions)  // show a plan's fish and tanks, year by year
  | moves(farm: cli.File, plan: Text, MovesOptions)  // list the moves that a plan requires

type Seed = Int where 0 <= it <= 1_000_000_000_000_000

data YearsOptions {
  seed: Seed = 1,  // which run of luck to follow
}

data MovesOptions {
  year: Int?,      // list only this year
  seed: Seed = 1,  // which run of luck to follow
}

Command is cli.Cli
MovesOptions is cli.Cli { year as "--year YEAR" }

table ExitCode | number: u8 {
  invalid_farm | 1
  bad_usage    | 2
}

data Failure { code: ExitCode, message: Text }

fn load(file: cli.File) -> Farm {
  source = io.read(file.path()) catch e { fail Failure { code: :bad_usage, message: "{e}" } }
  farm.parse(source) catch e {
    fail Failure { code: :invalid_farm, message: "{file.text()}: {e.message}" }
  }
}

fn find_plan(farm: Farm, name: Str) -> Plan {
  farm.plans.first_where(plan => plan.name == name) else {
    names = farm.plans.map(plan => plan.name).join(", ")
    fail Failure {
      code: :bad_usage,
      message: "there's no plan named {name}. The farm has: {names}",
    }
  }
}

fn list_moves(farm: Farm, plan: Plan, options: MovesOptions) -> Text {
  if options.year is some(year) and not farm.first_year <= year <= farm.last_year {
    message = "--year must be {farm.first_year} to {farm.last_year}"
    fail Failure { code: :bad_usage, message }
  }

  var years = simulation.run(farm, plan, options.seed)
  if options.year is some(year) { years.retain(log => log.year == year) }
  moves_report.render(farm.list_tanks(), years)
}

fn run(command: Command) -> Text {
  match command {
    :years(file, name, options) => {
      farm = load(file)
      years = simulation.run(farm, find_plan(farm, name), options.seed)
      years_report.render(farm.list_tanks(), years)
    }
    :moves(file, name, options) => {
      farm = load(file)
      list_moves(farm, find_plan(farm, name), options)
    }
  }
}

fn main() -> u8 {
  command = cli.read<Command>("sturgeon") catch e { return cli.report(e) }
  report = run(command) catch failure {
    return io.report(failure.code.number, "sturgeon: {system.unquoted_line(failure.message)}")
  }

  Console.print(report.trim_end())
  0
}
