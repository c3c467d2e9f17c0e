// These tests run the real main on a simulated machine, whose folder `pay` starts as example/.
import server/scenarios {
  CommandResult, read_file, remove_file, run_command, start_command, write_file,
}
import ./records { Files }
import ./end_to_end/clerk {
  approval_of, approve_both, approve_premium, both_owed, contents_of, example, nothing_recorded,
  output_of, recorded, refused, revise_bonus, usual, with_back_pay, with_files, write_ledger,
  wrong_code,
}

// Ann's bonus is 185.18, 148.15 and 166.67. Her premiums are (1060 + 185.18) / 50 * 0.5 * 10 and
// (990 + 166.67) / 45 * 0.5 * 5, or 124.52 and 64.26.
test "preview shows what each employee is owed" with scenarios {
  with_files(example, () => {
    expect run_command("preview {usual}") == CommandResult {
      stdout: """
        Hours beyond 40 earn an extra 0.5 of the regular rate. Workweeks start on monday.

        Employee  Premium due  Payroll paid  Adjusted  Overpaid   Owed
        Ann            188.78        150.00      0.00      0.00  38.78
        Bo              36.00         40.00      0.00      4.00   0.00
        Total          224.78        190.00      0.00      4.00  38.78

        Bo: payroll overpaid 4.00, which isn't deducted from other weeks.

        To record this, run approve with the same options and --code 99a056c504

        """,
    }
  })
}

test "explain shows a midweek raise and a bonus's share" with scenarios {
  with_files(example, () => {
    expect run_command("explain {usual}").stdout.contains("""
      Ann, week of 2026-01-05
        20 hours at 20.00, from 2026-01-05       400.00
        30 hours at 22.00, from 2026-01-07       660.00
        Share of bonus January                   185.18
        Regular rate, over 50 hours             24.9036
        Premium due, an extra 0.5 for 10 hours   124.52
        Payroll paid                             100.00
        Owed                                      24.52
      """)
  })
}

test "--employee picks employees by name" with scenarios {
  with_files(example, () => {
    expect not run_command("preview {usual} --employee Bo").stdout.contains("Ann")
    expect run_command("preview {usual} --employee Bo --employee Ann")
      == run_command("preview {usual}")
    expect run_command("preview {usual} --employee Bo\u{a0}")
      == run_command("preview {usual} --employee Bo")
    expect run_command("preview {usual} --employee bo") == refused(1, "no employee is named bo")
  })
}

test "the clerk has to supply both numbers, in range" with scenarios {
  with_files(example, () => {
    options = each(
      "--threshold 40",
      "--extra 0.5",
      "--threshold 169 --extra 0.5",
      "--threshold 40 --extra 1.5",
    )
    result = run_command("preview pay {options}")
    expect (result.exit_code, result.stdout) == (2, "")
  })
}

test "bad records exit with 1, and a missing file with 2" with scenarios {
  with_files(example, () => {
    write_file("pay/rates.csv", "employee,effective,rate\n")
    expect run_command("preview {usual}")
      == refused(1, "hours.csv, line 2: Ann has no pay rate on 2026-01-05")
    expect run_command("{each("preview", "approve --code 0")} other --threshold 40 --extra 0.5")
      == refused(2, "other/hours.csv: no such file or folder")
  })
}

test "a reader that goes away ends the tool with 141" with scenarios {
  with_files(example, () => {
    process = start_command("preview {usual}")
    process.close_output()
    expect process.wait_for_exit(1m) == 141
  })
}

test "an approval is recorded once, however often it's run" with scenarios {
  with_files(example, () => {
    command = approval_of(usual)
    expect recorded().is_empty()
    expect run_command(command) == CommandResult {
      stdout: "Recorded approval 1 in ledger.csv.\n\nEmployee  To pay\nAnn        38.78\nTotal      38.78\n",
    }

    expect run_command(command) == CommandResult { stdout: nothing_recorded }
    expect run_command("preview {usual}").stdout.ends_with("Nothing is owed.\n")
    expect recorded() == ["1 Ann 2026-01-05 24.52", "1 Ann 2026-01-19 14.26"]
  })
}

test "records that changed since the preview aren't approved" with scenarios {
  with_files(example, () => {
    command = approval_of(usual)
    revise_bonus("2026-01-05", "2026-01-25", "5000")
    expect run_command(command) == refused(1, wrong_code)
    expect recorded().is_empty()
  })
}

test "a bonus that's lowered, restored and moved is paid only once" with scenarios {
  with_files(example, () => {
    _ = run_command(approval_of(usual))
    revise_bonus("2026-01-05", "2026-01-25", "0")
    expect run_command("preview {usual}").stdout
      .contains("Ann: earlier adjustments overpaid 27.78, which will count toward later ones.")
    expect run_command(approval_of(usual)).stdout == nothing_recorded

    revise_bonus("2026-01-05", "2026-01-25", "500")
    expect run_command(approval_of(usual)).stdout == nothing_recorded

    // In the last week alone it earns 27.78 too. In the first alone it earns 50.00.
    revise_bonus("2026-01-19", "2026-01-25", "500")
    expect run_command(approval_of(usual)).stdout == nothing_recorded
    revise_bonus("2026-01-05", "2026-01-11", "500")
    _ = run_command(approval_of(usual))
    expect recorded()[2..] == ["2 Ann 2026-01-05 22.22"]
  })
}

test "approving one employee leaves the others owed" with scenarios {
  with_files(example, () => {
    for_ann = approval_of("{both_owed} --employee Ann")
    _ = run_command(approval_of("{both_owed} --employee Bo"))
    expect recorded() == ["1 Bo 2026-01-05 86.00"]
    expect run_command(for_ann).stdout.starts_with("Recorded approval 2 ")
  })
}

test "an adjustment too large for the ledger is refused" with scenarios {
  with_files(example, () => {
    revise_bonus("2026-01-05", "2026-01-11", "1000000000")
    expect run_command(approval_of("pay --threshold 0 --extra 1")) == refused(
      1,
      "ledger.csv: Ann is owed over a billion for the week of 2026-01-05, which is too much to record",
    )
    expect recorded().is_empty()
  })
}

test "init makes a folder that owes nothing, and overwrites no file" with scenarios {
  with_files(example, () => {
    created = ["hours", "rates", "bonuses", "payments", "wages", "ledger"]
    expect run_command("init new").stdout == created.map(file => "Created {file}.csv\n").join("")
    expect read_file("new/wages.csv") == "employee,week,wages\n"
    expect run_command("preview new --threshold 40 --extra 0.5").stdout
      .ends_with("Nothing is owed.\n")

    _ = run_command(approval_of(usual))
    expect run_command("init pay").stdout.count("Kept") == 6
    expect recorded().size == 2
  })
}

test "a ledger that's missing or emptied isn't taken for a new one" with scenarios {
  with_files(Files { ..example, wages: none }, () => {
    remove_file("pay/ledger.csv")
    command = each("preview {usual}", approve_premium)
    expect run_command(command) == refused(
      1,
      "ledger.csv is missing; restore it, or run init if nothing has ever been approved",
    )

    write_file("pay/ledger.csv", "")
    expect run_command(command) == refused(1, "ledger.csv: the header has no column named approval")
  })
}

test "an odd name in a spreadsheet's ledger passes the checks before saving" with scenarios {
  name = each(`"Lee, Ann"`, `" Ann ""Jo"" "`, "=1+1", "'Ann", "#7", "\u{a0}Zoë\u{a0}")
  with_files(example, () => {
    for file in ["hours", "rates", "bonuses", "payments"] {
      text = contents_of("{file}.csv")
      write_file("pay/{file}.csv", text.replace("Ann", name))
    }

    header = "\u{feff}Amount,note,week,employee,approval,approved_at,due,threshold,extra,,"
    write_file("pay/ledger.csv", header + each("", "\r\n,,,,,,,,,,\r\n\r\n"))
    command = approval_of(usual)
    expect run_command(command).stdout.ends_with(" 38.78\n")
    expect run_command(command).stdout == nothing_recorded
    expect recorded().size == 2
  })
}

test "a thousand written 1.000 isn't read as 1.00" with scenarios {
  with_files(example, () => {
    write_file("pay/wages.csv", contents_of("wages.csv").replace("1000.00", "1.000"))
    expect run_command("preview {with_back_pay}")
      == refused(1, "wages.csv, line 2: wages must be a number with at most 2 decimal places")

    revise_bonus("2026-01-05", "2026-01-25", "1.500")
    expect run_command("approve {usual} --code 754c9f58a0")
      == refused(1, "bonuses.csv, line 2: amount must be a number with at most 2 decimal places")
    expect recorded().is_empty()
  })
}

test "ledger rows that were pasted again are refused, and don't count twice" with scenarios {
  with_files(example, () => {
    _ = output_of(approval_of(usual))
    saved = contents_of("ledger.csv")
    write_ledger(saved[example.ledger.size..].repeat(2))
    revise_bonus("2026-01-05", "2026-01-25", "1000.00")

    command = each("preview", "explain", "approve --code 0")
    expect run_command("{command} {usual}") == refused(
      1,
      "ledger.csv, line 4: Ann already has this adjustment for 2026-01-05 in approval 1",
    )
    expect recorded().size == 4
  })
}

test "repeated back pay is refused, whatever its amount and the options" with scenarios {
  with_files(example, () => {
    _ = output_of(approve_both)
    saved = contents_of("ledger.csv")
    write_file("pay/ledger.csv", "{saved}1,2026-02-02T09:00:00.000Z,Ann,2026-01-19,9.00,990.00,,\n")

    options = each(" --employee Bo", " --back-pay", " --from 2026-02-02")
    expect run_command("preview {usual}{options}") == refused(
      1,
      "ledger.csv, line 7: Ann already has this adjustment for 2026-01-19 in approval 1",
    )
  })
}
