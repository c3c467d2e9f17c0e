// What preview and explain print.
import server/scenarios { CommandResult, run_command, start_command }
import ./clerk { example, usual, with_files }

// Ann's bonus is 185.18, 148.15 and 166.67. Her premiums are (1060 + 185.18) / 50 * 0.5 * 10 and
// (990 + 166.67) / 45 * 0.5 * 5, or 124.52 and 64.26.
test "preview shows what each employee is owed" with scenarios {
  with_files(example, () => {
    expect run_command("preview {usual}") == CommandResult {
      stdout: """
        Hours beyond 40 earn an extra 0.5 of the regular rate. Workweeks start on monday.

        Employee  Premium due  Payroll paid  Adjusted  Overpaid   Owed
        Ann            188.78        150.00      0.00      0.00  38.78
        Bo              36.00         40.00      0.00      4.00   0.00
        Total          224.78        190.00      0.00      4.00  38.78

        Bo: payroll overpaid 4.00, which isn't deducted from other weeks.

        To record this, run approve with the same options and --code 99a056c504

        """,
    }
  })
}

test "explain shows a midweek raise and a bonus's share" with scenarios {
  with_files(example, () => {
    expect run_command("explain {usual}").stdout.contains("""
      Ann, week of 2026-01-05
        20 hours at 20.00, from 2026-01-05       400.00
        30 hours at 22.00, from 2026-01-07       660.00
        Share of bonus January                   185.18
        Regular rate, over 50 hours             24.9036
        Premium due, an extra 0.5 for 10 hours   124.52
        Payroll paid                             100.00
        Owed                                      24.52
      """)
  })
}

test "a reader that goes away ends the tool with 141" with scenarios {
  with_files(example, () => {
    process = start_command("preview {usual}")
    process.close_output()
    expect process.wait_for_exit(1m) == 141
  })
}
