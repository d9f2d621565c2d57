// These tests run the real main on a simulated machine.
import server/scenarios { CommandResult, run_command, write_file }
import ./samples { plain_file }

fn with_farms(scene: fn()) {
  scenarios.run(
    main,
    autostart: false,
    files: [("plain.json", plain_file), ("bad.json", "[]")],
    scene,
  )
}

fn refusal(exit_code: u8, message: Str) -> CommandResult {
  CommandResult { exit_code, stderr: "sturgeon: {message}\n" }
}

test "moves lists each batch, and each refusal" with scenarios {
  with_farms(() => {
    expect run_command("moves plain.json twenty") == CommandResult {
      stdout: """
        Month    Move          From  To                                  Fish     Kg  Lightest  Heaviest
        2030-01  deliver       -     N                                     20   20.0      1.00      1.00
        2030-04  move grown    N     G1                                    10   40.0      4.00      4.00
        2030-04  move grown    N     G2                                    10   40.0      4.00      4.00
        2030-07  move females  G1    M                                     10   70.0      7.00      7.00
        2030-07  move females  G2    M                                     10   70.0      7.00      7.00
        2030-10  cool ripe     M     C                                     15  150.0     10.00     10.00
        2030-10  cool ripe     M     REFUSED: shortage of cooling space     5   50.0     10.00     10.00
        2030-12  harvest       C     -                                     15  150.0     10.00     10.00
        2031-01  cool ripe     M     C                                      5   65.0     13.00     13.00
        2031-03  harvest       C     -                                      5   65.0     13.00     13.00

        """,
    }
  })
}

test "moves can be limited to one year" with scenarios {
  with_farms(() => {
    expect run_command("moves plain.json twenty --year 2031").stdout.lines().size == 3
    expect run_command("moves plain.json ten --year 2031")
      == CommandResult { stdout: "No fish are moved.\n" }
    expect run_command("moves plain.json ten --year 2032")
      == refusal(2, "--year must be 2030 to 2031")
  })
}

test "mistakes are explained" with scenarios {
  with_farms(() => {
    expect run_command("moves plain.json six")
      == refusal(2, "there's no plan named six. The farm has: ten, twenty")
    expect run_command("moves lost.json ten") == refusal(2, `"lost.json": no such file or folder`)
    expect run_command("moves bad.json ten") == refusal(1, "bad.json: must be an object")
  })
}

test "years shows the fish, the output and the tanks" with scenarios {
  expected = """
    Fish and output
    Year  Bought  Sold  Harvested  Died  In tanks  Feed kg  Sold kg  Caviar kg  No eggs
    2030      20     0         15     0         5      390        0       15.0        0
    2031       0     0          5     0         0        0        0        6.5        0

    Each tank at its fullest (! is over its limit)
    Tank  Stage     2030  2031
    N     nursery    80%    0%
    G1    growing    70%    0%
    G2    growing    70%    0%
    M     maturing  100%    0%
    C     cooling   100%   44%

    No tank is ever over its limit.
    Shortage of cooling space in 1 month: first in 2030-10, and at worst 5 fish (50 kg) refused in 2030-10.

    """
  with_farms(() => {
    expect run_command("years plain.json twenty") == CommandResult { stdout: expected }
  })
}

// The nursery takes 100 of the males, who reach 4 kg in March. Then half find room to grow, and all
// reach 10 kg in September.
test "years shows overcrowding and sales, and doesn't count fish that were turned away"
    with scenarios {
  with_farms(() => {
    write_file(
      "males.json",
      plain_file
        .replace(`"fish": 20`, `"fish": 130`)
        .replace(`"female_percent": 100`, `"female_percent": 0`),
    )
    lines = run_command("years males.json twenty").stdout
      .lines()
      .map(line => line.words().list().join(" "))
    expect lines[2] == "2030 100 100 0 0 0 1,800 1,000 0.0 0"
    expect lines[7] == "N nursery !500% 0%"
    expect lines.has("Overcrowded: first N in 2030-01, and at worst N at 500% in 2030-09.")
  })
}
