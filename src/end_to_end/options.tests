// The two numbers and --employee. --from and --back-pay have files of their own.
import server/scenarios { run_command }
import ../helpers { files_of, four_days }
import ./clerk { example, output_of, refused, usual, with_files }

test "the clerk has to supply both numbers, in range" with scenarios {
  with_files(example, () => {
    options = each(
      "--threshold 40",
      "--extra 0.5",
      "--threshold 169 --extra 0.5",
      "--threshold 40 --extra 1.5",
    )
    result = run_command("preview pay {options}")
    expect (result.exit_code, result.stdout) == (2, "")
  })
}

test "--employee picks employees by name" with scenarios {
  with_files(example, () => {
    expect not run_command("preview {usual} --employee Bo").stdout.contains("Ann")
    expect run_command("preview {usual} --employee Bo --employee Ann")
      == run_command("preview {usual}")
    expect run_command("preview {usual} --employee Bo\u{a0}")
      == run_command("preview {usual} --employee Bo")
    expect run_command("preview {usual} --employee bo") == refused(1, "no employee is named bo")
  })
}

test "a bonus that can't be spread only stops a command that includes its employee" with scenarios {
  files = files_of(
    hours: four_days("Ann", "2026-01-05", 11) + four_days("Bo", "2026-01-05", 11),
    rates: "Ann,2025-06-01,20.00\nBo,2025-06-01,18.00\n",
    bonuses: "Ann,Spot,2026-01-06,2026-01-06,55.00,\nBo,Spot,2026-01-10,2026-01-11,55.00,\n",
    payments: "Ann,2026-01-05,40.00\nBo,2026-01-05,36.00\n",
  )
  with_files(files, () => {
    expect run_command("preview {usual}") == refused(
      1,
      "bonuses.csv: Bo has no hours from 2026-01-10 to 2026-01-11 to spread Spot over",
    )
    expect output_of("preview {usual} --employee Ann") == """
      Hours beyond 40 earn an extra 0.5 of the regular rate. Workweeks start on monday.

      Employee  Premium due  Payroll paid  Adjusted  Overpaid  Owed
      Ann             42.50         40.00      0.00      0.00  2.50
      Total           42.50         40.00      0.00      0.00  2.50

      To record this, run approve with the same options and --code f442104a1c

      """
  })
}
