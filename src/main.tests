// These tests run the real main on a simulated machine, whose folder `pay` starts as example/.
import server/scenarios { CommandResult, read_file, run_command, start_command, write_file }

const hours: [u8] = embed "../example/hours.csv"
const rates: [u8] = embed "../example/rates.csv"
const bonuses: [u8] = embed "../example/bonuses.csv"
const payments: [u8] = embed "../example/payments.csv"
const empty_ledger: [u8] = embed "../example/ledger.csv"

const usual = "pay --threshold 40 --extra 0.5"

fn with_example(scene: fn()) {
  scenarios.run(
    main,
    autostart: false,
    files: [
      ("pay/hours.csv", hours),
      ("pay/rates.csv", rates),
      ("pay/bonuses.csv", bonuses),
      ("pay/payments.csv", payments),
      ("pay/ledger.csv", empty_ledger),
    ],
    scene,
  )
}

fn refused(exit_code: u8, message: Str) -> CommandResult {
  CommandResult { exit_code, stderr: "overtime: {message}\n" }
}

// Ann's bonus is 185.18, 148.15 and 166.67. Her premiums are (1060 + 185.18) / 50 * 0.5 * 10 and
// (990 + 166.67) / 45 * 0.5 * 5, or 124.52 and 64.26.
test "preview shows what each employee is owed" with scenarios {
  with_example(() => {
    expect run_command("preview {usual}") == CommandResult {
      stdout: """
        Hours beyond 40 earn an extra 0.5 of the regular rate. Workweeks start on monday.

        Employee  Premium due  Payroll paid  Adjusted  Overpaid   Owed
        Ann            188.78        150.00      0.00      0.00  38.78
        Bo              36.00         40.00      0.00      4.00   0.00
        Total          224.78        190.00      0.00      4.00  38.78

        Bo: payroll overpaid 4.00, which isn't deducted from other weeks.

        """,
    }
  })
}

test "explain shows a midweek raise and a bonus's share" with scenarios {
  with_example(() => {
    expect run_command("explain {usual}").stdout.contains("""
      Ann, week of 2026-01-05
        20 hours at 20.00, from 2026-01-05       400.00
        30 hours at 22.00, from 2026-01-07       660.00
        Share of bonus January                   185.18
        Regular rate, over 50 hours             24.9036
        Premium due, an extra 0.5 for 10 hours   124.52
        Payroll paid                             100.00
        Owed                                      24.52
      """)
  })
}

test "--employee picks employees by name" with scenarios {
  with_example(() => {
    expect not run_command("preview {usual} --employee Bo").stdout.contains("Ann")
    expect run_command("preview {usual} --employee Bo --employee Ann")
      == run_command("preview {usual}")
    expect run_command("preview {usual} --employee bo") == refused(1, "no employee is named bo")
  })
}

test "the clerk has to supply both numbers, in range" with scenarios {
  with_example(() => {
    options = each(
      "--threshold 40",
      "--extra 0.5",
      "--threshold 169 --extra 0.5",
      "--threshold 40 --extra 1.5",
    )
    result = run_command("preview pay {options}")
    expect (result.exit_code, result.stdout) == (2, "")
  })
}

test "bad records exit with 1, and a missing file with 2" with scenarios {
  with_example(() => {
    write_file("pay/rates.csv", "employee,effective,rate\n")
    expect run_command("preview {usual}")
      == refused(1, "hours.csv, line 2: Ann has no pay rate on 2026-01-05")
    expect run_command("preview other --threshold 40 --extra 0.5")
      == refused(2, "other/hours.csv: no such file or folder")
  })
}

test "a reader that goes away ends the tool with 141" with scenarios {
  with_example(() => {
    process = start_command("preview {usual}")
    process.close_output()
    expect process.wait_for_exit(1m) == 141
  })
}
