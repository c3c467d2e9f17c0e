// The warnings as a clerk sees them, and that none stops an approval. ../warnings.tests has the
// edge cases of each rule, and from.tests has what --from does to them.
import server/scenarios { run_command, write_file }
import ../helpers { files_of, four_days }
import ./clerk { approval_of, example, output_of, revise_bonus, usual, with_files }

test "a run with other numbers than an employee's latest approval says so" with scenarios {
  files = files_of(
    hours: four_days("Ann", "2026-01-05", 12)
      + four_days("Bo", "2026-01-05", 12)
      + four_days("Cy", "2026-01-05", 12),
    rates: "Ann,2025-01-01,20.00\nBo,2025-01-01,18.00\nCy,2025-01-01,10.00\n",
    payments: "Ann,2026-01-05,50.00\nBo,2026-01-05,70.00\nCy,2026-01-05,40.00\n",
    ledger: """
      2,2026-02-02T09:00:00.000Z,Ann,2026-01-05,20.00,80.00,40.0000,0.5000
      1,2026-02-02T09:00:00.000Z,Ann,2026-01-05,10.00,60.00,42.0000,0.5000
      3,2026-02-02T09:00:00.000Z,Bo,2026-01-05,24.50,94.50,37.5000,0.5000

      """,
  )
  with_files(files, () => {
    expect output_of("preview pay --threshold 40.0 --extra 0.50") == """
      Hours beyond 40 earn an extra 0.5 of the regular rate. Workweeks start on monday.

      Employee  Premium due  Payroll paid  Adjusted  Overpaid  Owed
      Ann             80.00         50.00     30.00      0.00  0.00
      Bo              72.00         70.00     24.50     22.50  0.00
      Cy              40.00         40.00      0.00      0.00  0.00
      Total          192.00        160.00     54.50     22.50  0.00

      Bo: earlier adjustments overpaid 22.50, which will count toward later ones.

      Warning: Bo was last approved with --threshold 37.5 --extra 0.5; this run reprices every past week
      Nothing is owed.

      """

    expect output_of("preview pay --threshold 37.5 --extra 0.5") == """
      Hours beyond 37.5 earn an extra 0.5 of the regular rate. Workweeks start on monday.

      Employee  Premium due  Payroll paid  Adjusted  Overpaid   Owed
      Ann            105.00         50.00     30.00      0.00  25.00
      Bo              94.50         70.00     24.50      0.00   0.00
      Cy              52.50         40.00      0.00      0.00  12.50
      Total          252.00        160.00     54.50      0.00  37.50

      Warning: Ann was last approved with --threshold 40 --extra 0.5; this run reprices every past week
      To record this, run approve with the same options and --code ec91c3f454

      """

    expect output_of("approve pay --threshold 37.5 --extra 0.5 --code ec91c3f454") == """
      Recorded approval 4 in ledger.csv.

      Employee  To pay
      Ann        25.00
      Cy         12.50
      Total      37.50

      """

    expect output_of("preview pay --threshold 37.5 --extra 1 --employee Cy") == """
      Hours beyond 37.5 earn an extra 1 of the regular rate. Workweeks start on monday.

      Employee  Premium due  Payroll paid  Adjusted  Overpaid   Owed
      Cy             105.00         40.00     12.50      0.00  52.50
      Total          105.00         40.00     12.50      0.00  52.50

      Warning: Cy was last approved with --threshold 37.5 --extra 0.5; this run reprices every past week
      To record this, run approve with the same options and --code 8092069428

      """
  })
}

test "the weeks that are owed and have no payment are counted" with scenarios {
  files = files_of(
    hours: four_days("Ann", "2026-01-05", 8)
      + four_days("Ann", "2026-01-12", 12)
      + four_days("Ann", "2026-01-19", 12)
      + four_days("Ann", "2026-01-26", 12)
      + four_days("Ann", "2026-02-02", 12)
      + four_days("Ann", "2026-02-09", 12)
      + four_days("Bo", "2026-01-05", 12),
    rates: "Ann,2025-01-01,20.00\nBo,2025-01-01,18.00\n",
    payments: "Ann,2026-01-19,0.00\nBo,2026-01-05,10.00\nBo,2026-01-05,-10.00\n",
    ledger: """
      1,2026-02-02T09:00:00.000Z,Ann,2026-01-12,80.00,80.00,40.0000,0.5000
      1,2026-02-02T09:00:00.000Z,Ann,2026-01-26,60.00,60.00,40.0000,0.5000

      """,
  )
  with_files(files, () => {
    expect output_of("preview {usual}") == """
      Hours beyond 40 earn an extra 0.5 of the regular rate. Workweeks start on monday.

      Employee  Premium due  Payroll paid  Adjusted  Overpaid    Owed
      Ann            400.00          0.00    140.00      0.00  260.00
      Bo              72.00          0.00      0.00      0.00   72.00
      Total          472.00          0.00    140.00      0.00  332.00

      Warning: Ann has no row in payments.csv for 3 of the weeks owed, starting with 2026-01-26; is a payment missing?
      To record this, run approve with the same options and --code aa5d21679f

      """
  })
}

test "each bonus that goes beyond its employee's hours is named" with scenarios {
  files = files_of(
    hours: four_days("Ann", "2026-01-12", 12)
      + "Bo,2026-01-09,0\n"
      + four_days("Bo", "2026-01-19", 12)
      + four_days("Cy", "2026-01-05", 8)
      + four_days("Cy", "2026-01-26", 8),
    rates: "Ann,2025-01-01,20.00\nBo,2025-01-01,18.00\nCy,2025-01-01,10.00\n",
    bonuses: """
      Ann,Safety,2026-01-12,2026-01-19,48.00,hours
      Ann,January,2026-01-11,2026-01-18,96.00,weeks
      Ann,Exact,2026-01-12,2026-01-18,24.00,hours
      Ann,Cancelled,2026-01-05,2026-01-25,0.00,hours
      Bo,January,2026-01-05,2026-01-25,96.00,hours

      """,
    payments: "Ann,2026-01-12,80.00\nBo,2026-01-19,72.00\n",
  )
  with_files(files, () => {
    expect output_of("preview {usual}") == """
      Hours beyond 40 earn an extra 0.5 of the regular rate. Workweeks start on monday.

      Employee  Premium due  Payroll paid  Adjusted  Overpaid   Owed
      Ann             94.00         80.00      0.00      0.00  14.00
      Bo              80.00         72.00      0.00      0.00   8.00
      Cy               0.00          0.00      0.00      0.00   0.00
      Total          174.00        152.00      0.00      0.00  22.00

      Warning: Ann's bonus Safety covers weeks before or after their hours; are some hours missing?
      Warning: Ann's bonus January covers weeks before or after their hours; are some hours missing?
      To record this, run approve with the same options and --code 544fa97325

      """
  })
}

test "warnings come a kind at a time, and a name with no hours comes last" with scenarios {
  files = files_of(
    hours: four_days("Bo", "2026-01-04", 12) + four_days("Ann", "2026-01-04", 12),
    rates: "Ann,2025-01-01,20.00\nBo,2025-01-01,18.00\nCy,2025-01-01,10.00\n",
    bonuses: """
      Bo,Q1,2026-01-01,2026-03-31,48.00,hours
      Ann,Q1,2026-01-04,2026-01-11,96.00,hours

      """,
    ledger: """
      1,2026-02-02T09:00:00.000Z,Bo,2026-01-04,36.00,36.00,40.0000,0.2500
      1,2026-02-02T09:00:00.000Z,Ann,2026-01-04,40.00,40.00,40.0000,0.2500

      """,
  )
  with_files(files, () => {
    expect output_of("preview {usual} --week-start sunday") == """
      Hours beyond 40 earn an extra 0.5 of the regular rate. Workweeks start on sunday.

      Employee  Premium due  Payroll paid  Adjusted  Overpaid   Owed
      Ann             88.00          0.00     40.00      0.00  48.00
      Bo              76.00          0.00     36.00      0.00  40.00
      Cy               0.00          0.00      0.00      0.00   0.00
      Total          164.00          0.00     76.00      0.00  88.00

      Warning: Ann was last approved with --threshold 40 --extra 0.25; this run reprices every past week
      Warning: Bo was last approved with --threshold 40 --extra 0.25; this run reprices every past week
      Warning: Ann has no row in payments.csv for 1 of the weeks owed, starting with 2026-01-04; is a payment missing?
      Warning: Bo has no row in payments.csv for 1 of the weeks owed, starting with 2026-01-04; is a payment missing?
      Warning: Ann's bonus Q1 covers weeks before or after their hours; are some hours missing?
      Warning: Bo's bonus Q1 covers weeks before or after their hours; are some hours missing?
      Warning: Cy has a rate or a bonus but no hours; is the name misspelled?
      To record this, run approve with the same options and --code 249a31a4e2

      """

    expect output_of("explain {usual} --week-start sunday --employee Bo") == """
      Hours beyond 40 earn an extra 0.5 of the regular rate. Workweeks start on sunday.

      Bo, week of 2026-01-04
        48 hours at 18.00, from 2026-01-04     864.00
        Share of bonus Q1                       48.00
        Regular rate, over 48 hours             19.00
        Premium due, an extra 0.5 for 8 hours   76.00
        Earlier adjustments paid                36.00
        Owed                                    40.00

      Employee  Premium due  Payroll paid  Adjusted  Overpaid   Owed
      Bo              76.00          0.00     36.00      0.00  40.00
      Total           76.00          0.00     36.00      0.00  40.00

      Warning: Bo was last approved with --threshold 40 --extra 0.25; this run reprices every past week
      Warning: Bo has no row in payments.csv for 1 of the weeks owed, starting with 2026-01-04; is a payment missing?
      Warning: Bo's bonus Q1 covers weeks before or after their hours; are some hours missing?
      Warning: Cy has a rate or a bonus but no hours; is the name misspelled?
      To record this, run approve with the same options and --code cf51b305aa

      """
  })
}

test "unchecked wages come before a name with no hours, and the rest concern the premium"
    with scenarios {
  files = files_of(
    hours: """
      Ann,2026-01-05,10
      Ann,2026-01-06,10
      Ann,2026-01-07,10
      Ann,2026-01-08,10
      Ann,2026-01-09,10
      Bo,2026-01-05,9
      Bo,2026-01-06,9
      Bo,2026-01-07,9
      Bo,2026-01-08,9
      Bo,2026-01-09,9
      Cy,2026-01-05,7.25
      Cy,2026-01-06,7.25
      Cy,2026-01-12,1
      Di,2026-01-05,8
      Di,2026-01-12,8

      """,
    rates: """
      Ann,2025-06-01,20.00
      Bo,2025-06-01,18.00
      Cy,2025-06-01,15.01
      Di,2025-06-01,20.00
      Ed,2025-06-01,20.00

      """,
    payments: "Ann,2026-01-05,100.00\n",
    ledger: """
      1,2026-02-02T09:00:00.000Z,Ann,2026-01-05,50.00,150.00,35.0000,0.5000
      2,2026-02-09T09:00:00.000Z,Ann,2026-01-05,20.00,970.00,,
      2,2026-02-09T09:00:00.000Z,Bo,2026-01-05,20.00,830.00,,

      """,
    wages: """
      Ann,2026-01-05,950.00
      Bo,2026-01-05,810.00
      Bo,2026-01-05,-15.00
      Cy,2026-01-05,217.50
      Cy,2026-01-12,0.00

      """,
  )
  with_files(files, () => {
    expect output_of("preview {usual} --back-pay") == """
      Hours beyond 40 earn an extra 0.5 of the regular rate. Workweeks start on monday.

      Employee  Premium due  Payroll paid  Adjusted  Overpaid   Owed
      Ann            100.00        100.00     50.00     50.00   0.00
      Bo              45.00          0.00      0.00      0.00  45.00
      Cy               0.00          0.00      0.00      0.00   0.00
      Di               0.00          0.00      0.00      0.00   0.00
      Ed               0.00          0.00      0.00      0.00   0.00
      Total          145.00        100.00     50.00     50.00  45.00

      Ann: earlier adjustments overpaid 50.00, which will count toward later ones.

      Employee  Wages due  Payroll paid  Adjusted  Overpaid   Owed
      Ann         1000.00        950.00     20.00      0.00  30.00
      Bo           810.00        795.00     20.00      5.00   0.00
      Cy           232.66        217.50      0.00      0.00  15.16
      Di             0.00          0.00      0.00      0.00   0.00
      Ed             0.00          0.00      0.00      0.00   0.00
      Total       2042.66       1962.50     40.00      5.00  45.16

      Bo: earlier back pay overpaid 5.00, which will count toward later back pay.

      Warning: Ann was last approved with --threshold 35 --extra 0.5; this run reprices every past week
      Warning: Bo has no row in payments.csv for 1 of the weeks owed, starting with 2026-01-05; is a payment missing?
      Warning: Di has no row in wages.csv for 2 of the weeks worked, starting with 2026-01-05; those wages weren't checked
      Warning: Ed has a rate or a bonus but no hours; is the name misspelled?
      To record this, run approve with the same options and --code 3850e75550

      """
  })
}

test "a warning comes just before the approval's code" with scenarios {
  with_files(example, () => {
    revise_bonus("2026-01-01", "2026-03-31", "500")
    lines = run_command("preview {usual}").stdout.lines().map(line => Text(line))
    expect lines[lines.size - 2].starts_with("Warning: Ann's bonus January covers weeks")
  })
}

// Previews the slip, and approves it all the same.
fn check_slip(options: Str, expected: [Str], owed: Str) {
  lines = run_command("preview {options}").stdout.lines().map(line => Text(line))
  expect lines.filter(line => line.starts_with("Warning: "))
    == expected.map(text => "Warning: {text}")

  ran = run_command(approval_of(options))
  expect (ran.exit_code, ran.stderr) == (0, "")
  expect ran.stdout.lines()[1..].map(line => line.words().list().join(" "))
    == ["", "Employee To pay", "Ann {owed}", "Total {owed}"]
}

test "a new threshold is warned of, and can still be approved" with scenarios {
  with_files(example, () => {
    _ = run_command(approval_of(usual))
    check_slip(
      "pay --threshold 35 --extra 0.5 --employee Ann",
      [
        "Ann was last approved with --threshold 40 --extra 0.5; this run reprices every past week",
        "Ann has no row in payments.csv for 1 of the weeks owed, starting with 2026-01-12; is a payment missing?",
      ],
      owed: "190.78",
    )
  })
}

test "lost payments are warned of, and can still be approved" with scenarios {
  with_files(example, () => {
    write_file("pay/payments.csv", "employee,week,premium\n")
    check_slip(
      "{usual} --employee Ann",
      [
        "Ann has no row in payments.csv for 2 of the weeks owed, starting with 2026-01-05; is a payment missing?",
      ],
      owed: "188.78",
    )
  })
}

test "lost hours are warned of, even beside a colleague's, and can still be approved"
    with scenarios {
  with_files(example, () => {
    rows = example.hours.lines().map(row => Text(row))
    first_week = rows.filter(row => not row.starts_with("Ann") or row < "Ann,2026-01-12")
    write_file("pay/hours.csv", "{first_week.join("\n")}\nBo,2026-01-23,8\n")
    write_file("pay/payments.csv", "employee,week,premium\nAnn,2026-01-05,100\nBo,2026-01-05,40\n")
    check_slip(
      usual,
      ["Ann's bonus January covers weeks before or after their hours; are some hours missing?"],
      owed: "56.00",
    )
  })
}
