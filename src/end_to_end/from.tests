// --from: which weeks are included, what they're owed or called overpaid, and their warnings.
import server/scenarios { read_file, run_command, write_file }
import ../helpers { files_of, four_days }
import ../records { Files }
import ./clerk {
  approval_of, example, output_of, revise_bonus, usual, with_back_pay, with_files, write_ledger,
}

// Ann works 50, 44 and 45 hours in three weeks, and Bo works 44 in the first alone.
fn three_weeks(
  bonuses: Str = "",
  payments: Str = "Ann,2026-01-05,100\nAnn,2026-01-12,40\nAnn,2026-01-19,50\nBo,2026-01-05,40\n",
  wages: Str = "Ann,2026-01-05,1000\nAnn,2026-01-12,880\nAnn,2026-01-19,900\nBo,2026-01-05,800\n",
  ledger: Str = "",
) -> Files {
  hours = four_days("Ann", "2026-01-05", 10)
    + "Ann,2026-01-09,10\n"
    + four_days("Ann", "2026-01-12", 11)
    + four_days("Ann", "2026-01-19", 9)
    + "Ann,2026-01-23,9\n"
    + four_days("Bo", "2026-01-05", 11)
  rates = "Ann,2025-06-01,20.00\nAnn,2026-01-07,22.00\nBo,2025-06-01,18.00\n"
  files_of(hours, rates, bonuses, payments, ledger, wages)
}

test "a preview covers the included weeks, and keeps a row for an employee with none"
    with scenarios {
  with_files(three_weeks(bonuses: "Ann,Stocktake,2026-01-19,2026-01-25,90.00,hours\n"), () => {
    expect output_of("preview {usual} --from 2026-01-12") == """
      Hours beyond 40 earn an extra 0.5 of the regular rate. Workweeks start on monday.
      Only the weeks from 2026-01-12 on are included.

      Employee  Premium due  Payroll paid  Adjusted  Overpaid   Owed
      Ann            104.00         90.00      0.00      0.00  14.00
      Bo               0.00          0.00      0.00      0.00   0.00
      Total          104.00         90.00      0.00      0.00  14.00

      To record this, run approve with the same options and --code cb9319e233

      """
  })
}

test "a week's last day includes all of it, and earlier weeks aren't explained or warned of"
    with scenarios {
  files =
    three_weeks(payments: "Ann,2026-01-12,40\nBo,2026-01-05,40\n", wages: "Ann,2026-01-12,880\n")
  with_files(files, () => {
    expect output_of("explain {usual} --back-pay --from 2026-01-18") == """
      Hours beyond 40 earn an extra 0.5 of the regular rate. Workweeks start on monday.
      Only the weeks from 2026-01-12 on are included.

      Ann, week of 2026-01-12
        44 hours at 22.00, from 2026-01-12     968.00
        Regular rate, over 44 hours             22.00
        Premium due, an extra 0.5 for 4 hours   44.00
        Payroll paid                            40.00
        Owed                                     4.00
        Wages due                              968.00
        Wages paid by payroll                  880.00
        Back pay owed                           88.00

      Ann, week of 2026-01-19
        45 hours at 22.00, from 2026-01-19     990.00
        Regular rate, over 45 hours             22.00
        Premium due, an extra 0.5 for 5 hours   55.00
        Owed                                    55.00

      Employee  Premium due  Payroll paid  Adjusted  Overpaid   Owed
      Ann             99.00         40.00      0.00      0.00  59.00
      Bo               0.00          0.00      0.00      0.00   0.00
      Total           99.00         40.00      0.00      0.00  59.00

      Employee  Wages due  Payroll paid  Adjusted  Overpaid   Owed
      Ann          968.00        880.00      0.00      0.00  88.00
      Bo             0.00          0.00      0.00      0.00   0.00
      Total        968.00        880.00      0.00      0.00  88.00

      Warning: Ann has no row in payments.csv for 1 of the weeks owed, starting with 2026-01-19; is a payment missing?
      Warning: Ann has no row in wages.csv for 1 of the weeks worked, starting with 2026-01-19; those wages weren't checked
      To record this, run approve with the same options and --code ee00a15013

      """
  })
}

test "an approval pays only the included weeks, and the earlier ones stay owed" with scenarios {
  with_files(three_weeks(), () => {
    // This is the code for all of the weeks.
    refused = run_command("approve {usual} --back-pay --from 2026-01-14 --code f069e38016")
    expect (refused.exit_code, refused.stdout) == (1, "")
    expect refused.stderr.contains("code")

    expect output_of("approve {usual} --back-pay --from 2026-01-14 --code 67901e4178") == """
      Recorded approval 1 in ledger.csv.

      Employee  Premium  Back pay  To pay
      Ann          9.00    178.00  187.00
      Total        9.00    178.00  187.00

      """

    expect output_of("preview {usual} --back-pay --from 2026-01-12 --employee Ann") == """
      Hours beyond 40 earn an extra 0.5 of the regular rate. Workweeks start on monday.
      Only the weeks from 2026-01-12 on are included.

      Employee  Premium due  Payroll paid  Adjusted  Overpaid  Owed
      Ann             99.00         90.00      9.00      0.00  0.00
      Total           99.00         90.00      9.00      0.00  0.00

      Employee  Wages due  Payroll paid  Adjusted  Overpaid  Owed
      Ann         1958.00       1780.00    178.00      0.00  0.00
      Total       1958.00       1780.00    178.00      0.00  0.00

      Nothing is owed.

      """

    expect output_of("preview {usual} --back-pay") == """
      Hours beyond 40 earn an extra 0.5 of the regular rate. Workweeks start on monday.

      Employee  Premium due  Payroll paid  Adjusted  Overpaid  Owed
      Ann            205.00        190.00      9.00      0.00  6.00
      Bo              36.00         40.00      0.00      4.00  0.00
      Total          241.00        230.00      9.00      4.00  6.00

      Bo: payroll overpaid 4.00, which isn't deducted from other weeks.

      Employee  Wages due  Payroll paid  Adjusted  Overpaid   Owed
      Ann         3018.00       2780.00    178.00      0.00  60.00
      Bo           792.00        800.00      0.00      8.00   0.00
      Total       3810.00       3580.00    178.00      8.00  60.00

      Bo: payroll overpaid 8.00 in wages, which isn't deducted from other weeks.

      To record this, run approve with the same options and --code a84f13b04d

      """
  })
}

test "a date that isn't written as in the files is exit 2" with scenarios {
  command = each("preview", "explain", "approve --code f069e38016")
  day = each(
    "2026-02-30",
    "2026-1-12",
    "20260112",
    "12/01/2026",
    "2026-01",
    "2026-01-12T00:00:00Z",
    "",
  )
  with_files(three_weeks(), () => {
    ran = run_command("{command} {usual} --from={day}")
    expect (ran.exit_code, ran.stdout) == (2, "")
    expect ran.stderr.contains("--from")
  })
}

test "back pay for an earlier week with no hours stops the command" with scenarios {
  with_files(
    three_weeks(ledger: "1,2026-02-02T09:00:00.000Z,Ann,2025-12-29,60.00,1060.00,,\n"),
    () => {
      ran = run_command("preview {usual} --from 2026-01-12")
      expect (ran.exit_code, ran.stdout) == (1, "")
      expect ran.stderr.contains("ledger.csv")
    },
  )
}

// A bonus of 90.00 earns Ann 9.00 of premium in her first week, or 5.00 in her last.
test "a bonus that moves into the included weeks isn't paid again" with scenarios {
  with_files(three_weeks(), () => {
    revise_bonus("2026-01-05", "2026-01-05", "90")
    _ = output_of(approval_of(usual))
    revise_bonus("2026-01-19", "2026-01-19", "90")

    explanation = output_of("explain {usual} --from 2026-01-19")
    expect explanation.contains("  Covered by other weeks' adjustments      5.00\n")
    expect explanation.ends_with("Nothing is owed.\n") and not explanation.contains("overpaid")
  })
}

test "an earlier week's spare back pay covers the included weeks" with scenarios {
  // The first week needs 60.00, and the others 88.00 and 90.00.
  with_files(three_weeks(ledger: "1,then,Ann,2026-01-05,160,1160,,\n"), () => {
    expect output_of(approval_of("{usual} --back-pay --from 2026-01-12"))
      .ends_with("Total        9.00     78.00   87.00\n")
  })
}

test "an included week's spare adjustment isn't overpaid if an earlier week uses it"
    with scenarios {
  with_files(three_weeks(), () => {
    revise_bonus("2026-01-19", "2026-01-19", "90")
    _ = output_of(approval_of(usual))
    revise_bonus("2026-01-05", "2026-01-05", "90")

    explanation = output_of("explain {usual} --from 2026-01-19")
    expect explanation.contains("  Adjustments that this week doesn't need    5.00\n")
    expect not explanation.contains("overpaid")
    expect output_of(approval_of(usual)).ends_with("Total       4.00\n")
  })
}

test "--from doesn't call an adjustment overpaid if an earlier week needs it" with scenarios {
  with_files(example, () => {
    revise_bonus("2026-01-19", "2026-01-25", "500.00")
    _ = run_command(approval_of(usual))
    revise_bonus("2026-01-05", "2026-01-11", "500.00")
    expect output_of("preview {usual} --from 2026-01-19") == """
      Hours beyond 40 earn an extra 0.5 of the regular rate. Workweeks start on monday.
      Only the weeks from 2026-01-19 on are included.

      Employee  Premium due  Payroll paid  Adjusted  Overpaid  Owed
      Ann             55.00         50.00     32.78      0.00  0.00
      Bo               0.00          0.00      0.00      0.00  0.00
      Total           55.00         50.00     32.78      0.00  0.00

      Nothing is owed.

      """
  })
}

test "--from calls overpaid only the premium and back pay that no week needs" with scenarios {
  with_files(example, () => {
    write_file("pay/rates.csv", example.rates + "Ann,2026-01-12,20.0000\n")
    revise_bonus("2026-01-05", "2026-01-25", "0")
    write_ledger(
      "1,then,Ann,2026-01-19,14.26,64.26,40.0000,0.5000\n1,then,Ann,2026-01-19,90.00,990.00,,\n"
    )
    expect output_of("preview {with_back_pay} --from 2026-01-19") == """
      Hours beyond 40 earn an extra 0.5 of the regular rate. Workweeks start on monday.
      Only the weeks from 2026-01-19 on are included.

      Employee  Premium due  Payroll paid  Adjusted  Overpaid  Owed
      Ann             50.00         50.00     14.26      8.26  0.00
      Bo               0.00          0.00      0.00      0.00  0.00
      Total           50.00         50.00     14.26      8.26  0.00

      Ann: earlier adjustments overpaid 8.26, which will count toward later ones.

      Employee  Wages due  Payroll paid  Adjusted  Overpaid  Owed
      Ann          900.00        900.00     90.00     30.00  0.00
      Bo             0.00          0.00      0.00      0.00  0.00
      Total        900.00        900.00     90.00     30.00  0.00

      Ann: earlier back pay overpaid 30.00, which will count toward later back pay.

      Nothing is owed.

      """
  })
}

test "a bonus is still spread over earlier weeks, and their hours aren't missing" with scenarios {
  with_files(three_weeks(bonuses: "Ann,January,2026-01-05,2026-01-25,139,\n"), () => {
    explanation = output_of("explain {usual} --from 2026-01-19")
    expect explanation.contains("  Share of bonus January                  45.00\n")
    expect not explanation.contains("Warning")
  })
}

test "other numbers and missing hours are warned of, even with no included week" with scenarios {
  files = three_weeks(
    bonuses: "Bo,Early,2025-12-01,2026-01-11,10,\n",
    ledger: "1,then,Bo,2026-01-05,1,1,35,0.5\n",
  )
  with_files(files, () => {
    expect output_of("preview {usual} --from 2026-01-12").contains("""
      Warning: Bo was last approved with --threshold 35 --extra 0.5; this run reprices every past week
      Warning: Bo's bonus Early covers weeks before or after their hours; are some hours missing?
      To record this
      """)
  })
}

test "an approval with --from doesn't silence the warning that earlier weeks are repriced"
    with scenarios {
  with_files(example, () => {
    lower = "pay --threshold 35 --extra 0.5"
    _ = output_of(approval_of(usual))
    _ = output_of(approval_of("{lower} --from 2026-01-19"))
    expect output_of("preview {lower}") == """
      Hours beyond 35 earn an extra 0.5 of the regular rate. Workweeks start on monday.

      Employee  Premium due  Payroll paid  Adjusted  Overpaid    Owed
      Ann            379.56        150.00    103.04      0.00  126.52
      Bo              81.00         40.00      0.00      0.00   41.00
      Total          460.56        190.00    103.04      0.00  167.52

      Warning: Ann's week of 2026-01-05 was last approved with --threshold 40 --extra 0.5; this run reprices it
      Warning: Ann has no row in payments.csv for 1 of the weeks owed, starting with 2026-01-12; is a payment missing?
      To record this, run approve with the same options and --code 49b76e51e1

      """

    expect output_of("preview {lower} --from 2026-01-12") == """
      Hours beyond 35 earn an extra 0.5 of the regular rate. Workweeks start on monday.
      Only the weeks from 2026-01-12 on are included.

      Employee  Premium due  Payroll paid  Adjusted  Overpaid   Owed
      Ann            192.78         50.00     78.52      0.00  64.26
      Bo               0.00          0.00      0.00      0.00   0.00
      Total          192.78         50.00     78.52      0.00  64.26

      Warning: Ann has no row in payments.csv for 1 of the weeks owed, starting with 2026-01-12; is a payment missing?
      To record this, run approve with the same options and --code daa5221180

      """
  })
}

test "an earlier bonus that can't be spread stops the command" with scenarios {
  with_files(three_weeks(bonuses: "Bo,Old,2025-01-01,2025-01-31,10,\n"), () => {
    ran = run_command("preview {usual} --from 2026-01-12")
    expect ran.exit_code == 1 and ran == run_command("preview {usual}")
  })
}

test "the first included week follows --week-start" with scenarios {
  with_files(three_weeks(payments: ""), () => {
    explanation = output_of("explain {usual} --week-start sunday --from 2026-01-17")
    expect explanation.contains(
      "\nOnly the weeks from 2026-01-11 on are included.\n\nAnn, week of 2026-01-11\n"
    )
  })
}

test "the first date there is includes every week, and the last includes none" with scenarios {
  with_files(three_weeks(), () => {
    expect output_of("explain {usual} --from 0000-01-01") == output_of("explain {usual}")
      .replace("monday.\n", "monday.\nOnly the weeks from 0000-01-01 on are included.\n")

    ledger = read_file("pay/ledger.csv")
    expect output_of("preview {usual} --from 9999-12-31").contains("from 9999-12-27 on")
    expect output_of(approval_of("{usual} --from 9999-12-31")).starts_with("Nothing is owed, so")
    expect read_file("pay/ledger.csv") == ledger
  })
}
