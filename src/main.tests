// These tests run the real main on a simulated machine.
import server/scenarios { CommandResult, run_command }
import ./samples { plain_file }

fn with_farms(scene: fn()) {
  scenarios.run(
    main,
    autostart: false,
    files: [("plain.json", plain_file), ("bad.json", "[]")],
    scene,
  )
}

fn refusal(exit_code: u8, message: Str) -> CommandResult {
  CommandResult { exit_code, stderr: "sturgeon: {message}\n" }
}

test "moves lists each batch, and each refusal" with scenarios {
  with_farms(() => {
    expect run_command("moves plain.json twenty") == CommandResult {
      stdout: """
        Month    Move          From  To                                  Fish     Kg  Lightest  Heaviest
        2030-01  deliver       -     N                                     20   20.0      1.00      1.00
        2030-04  move grown    N     G1                                    10   40.0      4.00      4.00
        2030-04  move grown    N     G2                                    10   40.0      4.00      4.00
        2030-07  move females  G1    M                                     10   70.0      7.00      7.00
        2030-07  move females  G2    M                                     10   70.0      7.00      7.00
        2030-10  cool ripe     M     C                                     15  150.0     10.00     10.00
        2030-10  cool ripe     M     REFUSED: shortage of cooling space     5   50.0     10.00     10.00
        2030-12  harvest       C     -                                     15  150.0     10.00     10.00
        2031-01  cool ripe     M     C                                      5   65.0     13.00     13.00
        2031-03  harvest       C     -                                      5   65.0     13.00     13.00

        """,
    }
  })
}

test "moves can be limited to one year" with scenarios {
  with_farms(() => {
    expect run_command("moves plain.json twenty --year 2031").stdout.lines().size == 3
    expect run_command("moves plain.json ten --year 2031")
      == CommandResult { stdout: "No fish are moved.\n" }
    expect run_command("moves plain.json ten --year 2032")
      == refusal(2, "--year must be 2030 to 2031")
  })
}

test "mistakes are explained" with scenarios {
  with_farms(() => {
    expect run_command("moves plain.json six")
      == refusal(2, "there's no plan named six. The farm has: ten, twenty")
    expect run_command("moves lost.json ten") == refusal(2, `"lost.json": no such file or folder`)
    expect run_command("moves bad.json ten") == refusal(1, "bad.json: must be an object")
  })
}
