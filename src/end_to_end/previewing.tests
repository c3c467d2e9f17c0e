// What preview and explain print.
import server/scenarios { CommandResult, run_command, start_command }
import ../helpers { files_of, four_days }
import ./clerk { example, output_of, usual, with_files }

// Ann's bonus is 185.18, 148.15 and 166.67. Her premiums are (1060 + 185.18) / 50 * 0.5 * 10 and
// (990 + 166.67) / 45 * 0.5 * 5, or 124.52 and 64.26.
test "preview shows what each employee is owed" with scenarios {
  with_files(example, () => {
    expect run_command("preview {usual}") == CommandResult {
      stdout: """
        Hours beyond 40 earn an extra 0.5 of the regular rate. Workweeks start on monday.

        Employee  Premium due  Payroll paid  Adjusted  Overpaid   Owed
        Ann            188.78        150.00      0.00      0.00  38.78
        Bo              36.00         40.00      0.00      4.00   0.00
        Total          224.78        190.00      0.00      4.00  38.78

        Bo: payroll overpaid 4.00, which isn't deducted from other weeks.

        To record this, run approve with the same options and --code 99a056c504

        """,
    }
  })
}

test "explain shows a midweek raise and a bonus's share" with scenarios {
  with_files(example, () => {
    expect run_command("explain {usual}").stdout.contains("""
      Ann, week of 2026-01-05
        20 hours at 20.00, from 2026-01-05       400.00
        30 hours at 22.00, from 2026-01-07       660.00
        Share of bonus January                   185.18
        Regular rate, over 50 hours             24.9036
        Premium due, an extra 0.5 for 10 hours   124.52
        Payroll paid                             100.00
        Owed                                      24.52
      """)
  })
}

test "explain shows each week, with bonuses that are spread by weeks and by hours" with scenarios {
  files = files_of(
    hours: four_days("Ann", "2026-01-05", 10)
      + "Ann,2026-01-09,5\nAnn,2026-01-12,0\nAnn,2026-01-19,8\n"
      + four_days("Ann", "2026-01-26", 12),
    rates: "Ann,2025-06-01,20.00\nAnn,2026-01-08,21.125\n",
    bonuses: "Ann,Safety,2026-01-05,2026-02-01,100.00,weeks\nAnn,Sales,2026-01-09,2026-01-26,10.01,\n",
    payments: "Ann,2026-01-05,50.00\nAnn,2026-01-26,80.00\n",
  )
  with_files(files, () => {
    expect output_of("explain {usual}") == """
      Hours beyond 40 earn an extra 0.5 of the regular rate. Workweeks start on monday.

      Ann, week of 2026-01-05
        30 hours at 20.00, from 2026-01-05      600.00
        15 hours at 21.125, from 2026-01-08    316.875
        Share of bonus Safety                    33.34
        Share of bonus Sales                      2.00
        Regular rate, over 45 hours            21.1603
        Premium due, an extra 0.5 for 5 hours    52.90
        Payroll paid                             50.00
        Owed                                      2.90

      Ann, week of 2026-01-12
        0 hours at 21.125, from 2026-01-12        0.00
        Premium due, an extra 0.5 for 0 hours     0.00
        Owed                                      0.00

      Ann, week of 2026-01-19
        8 hours at 21.125, from 2026-01-19      169.00
        Share of bonus Safety                    33.33
        Share of bonus Sales                      3.20
        Regular rate, over 8 hours             25.6913
        Premium due, an extra 0.5 for 0 hours     0.00
        Owed                                      0.00

      Ann, week of 2026-01-26
        48 hours at 21.125, from 2026-01-26    1014.00
        Share of bonus Safety                    33.33
        Share of bonus Sales                      4.81
        Regular rate, over 48 hours            21.9196
        Premium due, an extra 0.5 for 8 hours    87.68
        Payroll paid                             80.00
        Owed                                      7.68

      Employee  Premium due  Payroll paid  Adjusted  Overpaid   Owed
      Ann            140.58        130.00      0.00      0.00  10.58
      Total          140.58        130.00      0.00      0.00  10.58

      To record this, run approve with the same options and --code 00e4e96d2f

      """
  })
}

test "a reader that goes away ends the tool with 141" with scenarios {
  with_files(example, () => {
    process = start_command("preview {usual}")
    process.close_output()
    expect process.wait_for_exit(1m) == 141
  })
}
