// What an approval records, and that nothing is paid twice.
import server/scenarios { CommandResult, run_command, write_file }
import ../helpers { files_of }
import ../records { Files }
import ./clerk {
  approval_of, both_owed, contents_of, example, nothing_recorded, output_of, recorded, refused,
  revise_bonus, usual, with_files, wrong_code,
}

test "an approval is recorded once, however often it's run" with scenarios {
  with_files(example, () => {
    command = approval_of(usual)
    expect recorded().is_empty()
    expect run_command(command) == CommandResult {
      stdout: "Recorded approval 1 in ledger.csv.\n\nEmployee  To pay\nAnn        38.78\nTotal      38.78\n",
    }

    expect run_command(command) == CommandResult { stdout: nothing_recorded }
    expect run_command("preview {usual}").stdout.ends_with("Nothing is owed.\n")
    expect recorded() == ["1 Ann 2026-01-05 24.52", "1 Ann 2026-01-19 14.26"]
  })
}

test "records that changed since the preview aren't approved" with scenarios {
  with_files(example, () => {
    command = approval_of(usual)
    revise_bonus("2026-01-05", "2026-01-25", "5000")
    expect run_command(command) == refused(1, wrong_code)
    expect recorded().is_empty()
  })
}

test "a bonus that's lowered, restored and moved is paid only once" with scenarios {
  with_files(example, () => {
    _ = run_command(approval_of(usual))
    revise_bonus("2026-01-05", "2026-01-25", "0")
    expect run_command("preview {usual}").stdout
      .contains("Ann: earlier adjustments overpaid 27.78, which will count toward later ones.")
    expect run_command(approval_of(usual)).stdout == nothing_recorded

    revise_bonus("2026-01-05", "2026-01-25", "500")
    expect run_command(approval_of(usual)).stdout == nothing_recorded

    // In the last week alone it earns 27.78 too. In the first alone it earns 50.00.
    revise_bonus("2026-01-19", "2026-01-25", "500")
    expect run_command(approval_of(usual)).stdout == nothing_recorded
    revise_bonus("2026-01-05", "2026-01-11", "500")
    _ = run_command(approval_of(usual))
    expect recorded()[2..] == ["2 Ann 2026-01-05 22.22"]
  })
}

test "approving one employee leaves the others owed" with scenarios {
  with_files(example, () => {
    for_ann = approval_of("{both_owed} --employee Ann")
    _ = run_command(approval_of("{both_owed} --employee Bo"))
    expect recorded() == ["1 Bo 2026-01-05 86.00"]
    expect run_command(for_ann).stdout.starts_with("Recorded approval 2 ")
  })
}

test "an adjustment too large for the ledger is refused" with scenarios {
  with_files(example, () => {
    revise_bonus("2026-01-05", "2026-01-11", "1000000000")
    expect run_command(approval_of("pay --threshold 0 --extra 1")) == refused(
      1,
      "ledger.csv: Ann is owed over a billion for the week of 2026-01-05, which is too much to record",
    )
    expect recorded().is_empty()
  })
}

test "an approval follows the columns and line endings of a spreadsheet's ledger" with scenarios {
  lee = `"Lee, Bo"`
  days = [
    (12, "12"),
    (12, "13"),
    (12, "14"),
    (12, "15"),
    (11, "05"),
    (11, "06"),
    (11, "07"),
    (11, "08"),
  ]
  rows = days.map(((hours, day)) => "{hours},2026-01-{day},,{lee}\r\n")
  files = Files {
    ..files_of(
      rates: "{lee},2025-06-01,18.00\n{lee},2026-01-12,19.50\n",
      payments: "{lee},2026-01-05,46.00\n{lee},2026-01-05,-7.00\n{lee},2026-01-12,72.00\n",
    ),
    hours: "\u{feff}Hours, Date ,Note,Employee\r\n{rows.join("")},,,\r\n",
    ledger: "Employee,Week,Amount,Note,approval,approved_at,due,threshold,extra\r\n",
  }

  with_files(files, () => {
    command = "approve {usual} --code 9466cf9c67"
    expect output_of(command) == """
      Recorded approval 1 in ledger.csv.

      Employee  To pay
      Lee, Bo     6.00
      Total       6.00

      """

    expect output_of(command) == nothing_recorded
    expect output_of("preview {usual}") == """
      Hours beyond 40 earn an extra 0.5 of the regular rate. Workweeks start on monday.

      Employee  Premium due  Payroll paid  Adjusted  Overpaid  Owed
      Lee, Bo        114.00        111.00      6.00      3.00  0.00
      Total          114.00        111.00      6.00      3.00  0.00

      Lee, Bo: payroll overpaid 3.00, which isn't deducted from other weeks.

      Nothing is owed.

      """

    saved = contents_of("ledger.csv")
    approved_at = saved.split(',').first_where(cell => cell.ends_with("Z")) else "a time in UTC"
    expect saved == "{files.ledger}{lee},2026-01-12,6.00,,1,{approved_at},78.00,40.0000,0.5000\r\n"
  })
}

test "an odd name in a spreadsheet's ledger passes the checks before saving" with scenarios {
  name = each(`"Lee, Ann"`, `" Ann ""Jo"" "`, "=1+1", "'Ann", "#7", "\u{a0}Zoë\u{a0}")
  with_files(example, () => {
    for file in ["hours", "rates", "bonuses", "payments"] {
      text = contents_of("{file}.csv")
      write_file("pay/{file}.csv", text.replace("Ann", name))
    }

    header = "\u{feff}Amount,note,week,employee,approval,approved_at,due,threshold,extra,,"
    write_file("pay/ledger.csv", header + each("", "\r\n,,,,,,,,,,\r\n\r\n"))
    command = approval_of(usual)
    expect run_command(command).stdout.ends_with(" 38.78\n")
    expect run_command(command).stdout == nothing_recorded
    expect recorded().size == 2
  })
}
