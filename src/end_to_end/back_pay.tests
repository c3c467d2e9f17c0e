// --back-pay: the wages that are owed, and how they're kept apart from the premium.
import server/scenarios { CommandResult, run_command, write_file }
import ../helpers { files_of }
import ../records { Files }
import ./clerk {
  approval_of, approve_both, approve_premium, both_owed, example, nothing_recorded, output_of,
  recorded, refused, usual, with_back_pay, with_files, wrong_code,
}

test "one approval pays the premium and the back pay, and then neither is owed" with scenarios {
  with_files(example, () => {
    expect run_command("preview {with_back_pay}").stdout == """
      Hours beyond 40 earn an extra 0.5 of the regular rate. Workweeks start on monday.

      Employee  Premium due  Payroll paid  Adjusted  Overpaid   Owed
      Ann            188.78        150.00      0.00      0.00  38.78
      Bo              36.00         40.00      0.00      4.00   0.00
      Total          224.78        190.00      0.00      4.00  38.78

      Bo: payroll overpaid 4.00, which isn't deducted from other weeks.

      Employee  Wages due  Payroll paid  Adjusted  Overpaid    Owed
      Ann         2930.00       2700.00      0.00      0.00  230.00
      Bo           792.00        800.00      0.00      8.00    0.00
      Total       3722.00       3500.00      0.00      8.00  230.00

      Bo: payroll overpaid 8.00 in wages, which isn't deducted from other weeks.

      To record this, run approve with the same options and --code b2aa86340d

      """

    expect run_command(approve_both).stdout == """
      Recorded approval 1 in ledger.csv.

      Employee  Premium  Back pay  To pay
      Ann         38.78    230.00  268.78
      Total       38.78    230.00  268.78

      """

    expect run_command("preview {with_back_pay}").stdout == """
      Hours beyond 40 earn an extra 0.5 of the regular rate. Workweeks start on monday.

      Employee  Premium due  Payroll paid  Adjusted  Overpaid  Owed
      Ann            188.78        150.00     38.78      0.00  0.00
      Bo              36.00         40.00      0.00      4.00  0.00
      Total          224.78        190.00     38.78      4.00  0.00

      Bo: payroll overpaid 4.00, which isn't deducted from other weeks.

      Employee  Wages due  Payroll paid  Adjusted  Overpaid  Owed
      Ann         2930.00       2700.00    230.00      0.00  0.00
      Bo           792.00        800.00      0.00      8.00  0.00
      Total       3722.00       3500.00    230.00      8.00  0.00

      Bo: payroll overpaid 8.00 in wages, which isn't deducted from other weeks.

      Nothing is owed.

      """

    expect run_command(approve_both) == CommandResult { stdout: nothing_recorded }
    expect recorded() == [
      "1 Ann 2026-01-05 24.52",
      "1 Ann 2026-01-19 14.26",
      "1 Ann 2026-01-05 60.00 wages",
      "1 Ann 2026-01-12 80.00 wages",
      "1 Ann 2026-01-19 90.00 wages",
    ]
  })
}

test "back pay is explained for the checked weeks, and the others are counted" with scenarios {
  files = files_of(
    hours: """
      Ann,2026-01-05,10
      Ann,2026-01-06,10
      Ann,2026-01-07,10
      Ann,2026-01-08,10
      Ann,2026-01-09,4
      Ann,2026-01-12,8
      Ann,2026-01-13,8
      Ann,2026-01-14,8
      Ann,2026-01-15,8
      Ann,2026-01-16,8
      Ann,2026-01-19,8
      Ann,2026-01-20,8
      Ann,2026-01-21,8
      Ann,2026-01-22,8
      Ann,2026-01-23,8
      Ann,2026-01-26,8
      Ann,2026-02-02,8
      Ann,2026-02-09,0

      """,
    rates: "Ann,2025-06-01,20.00\nAnn,2026-01-12,22.00\n",
    payments: "Ann,2026-01-05,30.00\n",
    ledger: "1,2026-02-02T09:00:00.000Z,Ann,2026-01-05,88.00,968.00,,\n",
    wages: """
      Ann,2026-01-05,880.00
      Ann,2026-01-12,800.00
      Ann,2026-01-19,500.00
      Ann,2026-01-19,300.00
      Ann,2026-01-26,180.00

      """,
  )
  with_files(files, () => {
    expect output_of("explain {usual} --back-pay") == """
      Hours beyond 40 earn an extra 0.5 of the regular rate. Workweeks start on monday.

      Ann, week of 2026-01-05
        44 hours at 20.00, from 2026-01-05     880.00
        Regular rate, over 44 hours             20.00
        Premium due, an extra 0.5 for 4 hours   40.00
        Payroll paid                            30.00
        Owed                                    10.00
        Wages due                              880.00
        Wages paid by payroll                  880.00
        Earlier back pay                        88.00
        Back pay that this week doesn't need    88.00
        Back pay owed                            0.00

      Ann, week of 2026-01-12
        40 hours at 22.00, from 2026-01-12     880.00
        Regular rate, over 40 hours             22.00
        Premium due, an extra 0.5 for 0 hours    0.00
        Owed                                     0.00
        Wages due                              880.00
        Wages paid by payroll                  800.00
        Covered by other weeks' back pay         8.00
        Back pay owed                           72.00

      Ann, week of 2026-01-19
        40 hours at 22.00, from 2026-01-19     880.00
        Regular rate, over 40 hours             22.00
        Premium due, an extra 0.5 for 0 hours    0.00
        Owed                                     0.00
        Wages due                              880.00
        Wages paid by payroll                  800.00
        Covered by other weeks' back pay        80.00
        Back pay owed                            0.00

      Ann, week of 2026-01-26
        8 hours at 22.00, from 2026-01-26      176.00
        Regular rate, over 8 hours              22.00
        Premium due, an extra 0.5 for 0 hours    0.00
        Owed                                     0.00
        Wages due                              176.00
        Wages paid by payroll                  180.00
        Wages overpaid by payroll                4.00
        Back pay owed                            0.00

      Ann, week of 2026-02-02
        8 hours at 22.00, from 2026-02-02      176.00
        Regular rate, over 8 hours              22.00
        Premium due, an extra 0.5 for 0 hours    0.00
        Owed                                     0.00

      Ann, week of 2026-02-09
        0 hours at 22.00, from 2026-02-09        0.00
        Premium due, an extra 0.5 for 0 hours    0.00
        Owed                                     0.00

      Employee  Premium due  Payroll paid  Adjusted  Overpaid   Owed
      Ann             40.00         30.00      0.00      0.00  10.00
      Total           40.00         30.00      0.00      0.00  10.00

      Employee  Wages due  Payroll paid  Adjusted  Overpaid   Owed
      Ann         2816.00       2660.00     88.00      4.00  72.00
      Total       2816.00       2660.00     88.00      4.00  72.00

      Ann: payroll overpaid 4.00 in wages, which isn't deducted from other weeks.

      Warning: Ann has no row in wages.csv for 1 of the weeks worked, starting with 2026-02-02; those wages weren't checked
      To record this, run approve with the same options and --code 7ea20dcb85

      """
  })
}

test "a code for the premium alone approves no back pay, nor the other way around" with scenarios {
  with_files(example, () => {
    write_file("pay/wages.csv", "employee,week,wages\nAnn,2026-01-05,1000.00\n")
    command = each(
      "approve {with_back_pay} --code 99a056c504",
      approval_of(with_back_pay).replace(" --back-pay", ""),
    )
    expect run_command(command) == refused(1, wrong_code)
    expect recorded().is_empty()
  })
}

test "a receipt is in order of name, whichever kind each employee is owed" with scenarios {
  with_files(example, () => {
    _ = run_command(approval_of("{both_owed} --employee Ann"))
    expect run_command(approval_of("{both_owed} --back-pay")).stdout == """
      Recorded approval 2 in ledger.csv.

      Employee  Premium  Back pay  To pay
      Ann          0.00    230.00  230.00
      Bo          86.00      0.00   86.00
      Total       86.00    230.00  316.00

      """
  })
}

const ledger_with_back_pay = """
  approval,approved_at,employee,week,amount,due,threshold,extra
  1,2026-02-02T09:00:00.000Z,Ann,2026-01-05,24.52,124.52,40.0000,0.5000
  2,2026-02-09T09:00:00.000Z,Ann,2026-01-19,90.00,990.00,,

  """

test "without --back-pay, wages.csv isn't read and back pay counts toward no figure"
    with scenarios {
  with_files(example, () => {
    write_file("pay/ledger.csv", ledger_with_back_pay)
    write_file("pay/wages.csv", "not a table of wages\n")
    expect run_command("approve {usual} --code 6913253cfc") == CommandResult {
      stdout: "Recorded approval 3 in ledger.csv.\n\nEmployee  To pay\nAnn        14.26\nTotal      14.26\n",
    }
  })
}

test "back pay whose week has no row in wages.csv stops a command for anyone" with scenarios {
  with_files(example, () => {
    write_file("pay/ledger.csv", ledger_with_back_pay)
    write_file("pay/wages.csv", "employee,week,wages\nAnn,2026-01-05,1000.00\n")
    expect run_command("preview {with_back_pay}{each("", " --employee Bo")}") == refused(
      1,
      "ledger.csv, line 3: Ann has back pay for the week of 2026-01-19, so that week needs hours and a row in wages.csv",
    )
  })
}

test "a folder with no wages.csv works as before, but is exit 2 with --back-pay" with scenarios {
  with_files(Files { ..example, wages: none }, () => {
    command = each("preview {usual}", "explain {usual}", approve_premium)
    expect run_command("{command} --back-pay")
      == refused(2, "pay/wages.csv: no such file or folder")
    expect run_command(command).exit_code == 0
  })
}
