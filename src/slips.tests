// The owner's cases for the warnings, with all that the real commands print.
import server/scenarios { run_command }
import ./main
import ./helpers { date, files_of }
import ./records { Files }

fn with_files(files: Files, scene: fn()) {
  scenarios.run(
    main.main,
    autostart: false,
    files: [
      ("pay/hours.csv", files.hours.bytes),
      ("pay/rates.csv", files.rates.bytes),
      ("pay/bonuses.csv", files.bonuses.bytes),
      ("pay/payments.csv", files.payments.bytes),
      ("pay/ledger.csv", files.ledger.bytes),
    ],
    scene,
  )
}

// Rows of hours for four days in a row.
fn four_days(name: Str, first: Str, hours: Int) -> Text {
  days = List.filled_by(4, at => date(first).plus_days(at) else panic("it's in 2026"))
  days.map(day => "{name},{day},{hours}\n").join("")
}

fn output_of(command: Str) -> Text {
  ran = run_command(command)
  expect (ran.exit_code, ran.stderr) == (0, "")
  ran.stdout
}

test "each bonus that goes beyond its employee's hours is named" with scenarios {
  files = files_of(
    hours: four_days("Ann", "2026-01-12", 12)
      + "Bo,2026-01-09,0\n"
      + four_days("Bo", "2026-01-19", 12)
      + four_days("Cy", "2026-01-05", 8)
      + four_days("Cy", "2026-01-26", 8),
    rates: "Ann,2025-01-01,20.00\nBo,2025-01-01,18.00\nCy,2025-01-01,10.00\n",
    bonuses: """
      Ann,Safety,2026-01-12,2026-01-19,48.00,hours
      Ann,January,2026-01-11,2026-01-18,96.00,weeks
      Ann,Exact,2026-01-12,2026-01-18,24.00,hours
      Ann,Cancelled,2026-01-05,2026-01-25,0.00,hours
      Bo,January,2026-01-05,2026-01-25,96.00,hours

      """,
    payments: "Ann,2026-01-12,80.00\nBo,2026-01-19,72.00\n",
  )
  with_files(files, () => {
    expect output_of("preview pay --threshold 40 --extra 0.5") == """
      Hours beyond 40 earn an extra 0.5 of the regular rate. Workweeks start on monday.

      Employee  Premium due  Payroll paid  Adjusted  Overpaid   Owed
      Ann             94.00         80.00      0.00      0.00  14.00
      Bo              80.00         72.00      0.00      0.00   8.00
      Cy               0.00          0.00      0.00      0.00   0.00
      Total          174.00        152.00      0.00      0.00  22.00

      Warning: Ann's bonus Safety covers weeks before or after their hours; are some hours missing?
      Warning: Ann's bonus January covers weeks before or after their hours; are some hours missing?
      To record this, run approve with the same options and --code 544fa97325

      """
  })
}
