// What an approval records, and that nothing is paid twice.
import server/scenarios { CommandResult, run_command, write_file }
import ./clerk {
  approval_of, both_owed, contents_of, example, nothing_recorded, recorded, refused, revise_bonus,
  usual, with_files, wrong_code,
}

test "an approval is recorded once, however often it's run" with scenarios {
  with_files(example, () => {
    command = approval_of(usual)
    expect recorded().is_empty()
    expect run_command(command) == CommandResult {
      stdout: "Recorded approval 1 in ledger.csv.\n\nEmployee  To pay\nAnn        38.78\nTotal      38.78\n",
    }

    expect run_command(command) == CommandResult { stdout: nothing_recorded }
    expect run_command("preview {usual}").stdout.ends_with("Nothing is owed.\n")
    expect recorded() == ["1 Ann 2026-01-05 24.52", "1 Ann 2026-01-19 14.26"]
  })
}

test "records that changed since the preview aren't approved" with scenarios {
  with_files(example, () => {
    command = approval_of(usual)
    revise_bonus("2026-01-05", "2026-01-25", "5000")
    expect run_command(command) == refused(1, wrong_code)
    expect recorded().is_empty()
  })
}

test "a bonus that's lowered, restored and moved is paid only once" with scenarios {
  with_files(example, () => {
    _ = run_command(approval_of(usual))
    revise_bonus("2026-01-05", "2026-01-25", "0")
    expect run_command("preview {usual}").stdout
      .contains("Ann: earlier adjustments overpaid 27.78, which will count toward later ones.")
    expect run_command(approval_of(usual)).stdout == nothing_recorded

    revise_bonus("2026-01-05", "2026-01-25", "500")
    expect run_command(approval_of(usual)).stdout == nothing_recorded

    // In the last week alone it earns 27.78 too. In the first alone it earns 50.00.
    revise_bonus("2026-01-19", "2026-01-25", "500")
    expect run_command(approval_of(usual)).stdout == nothing_recorded
    revise_bonus("2026-01-05", "2026-01-11", "500")
    _ = run_command(approval_of(usual))
    expect recorded()[2..] == ["2 Ann 2026-01-05 22.22"]
  })
}

test "approving one employee leaves the others owed" with scenarios {
  with_files(example, () => {
    for_ann = approval_of("{both_owed} --employee Ann")
    _ = run_command(approval_of("{both_owed} --employee Bo"))
    expect recorded() == ["1 Bo 2026-01-05 86.00"]
    expect run_command(for_ann).stdout.starts_with("Recorded approval 2 ")
  })
}

test "an adjustment too large for the ledger is refused" with scenarios {
  with_files(example, () => {
    revise_bonus("2026-01-05", "2026-01-11", "1000000000")
    expect run_command(approval_of("pay --threshold 0 --extra 1")) == refused(
      1,
      "ledger.csv: Ann is owed over a billion for the week of 2026-01-05, which is too much to record",
    )
    expect recorded().is_empty()
  })
}

test "an odd name in a spreadsheet's ledger passes the checks before saving" with scenarios {
  name = each(`"Lee, Ann"`, `" Ann ""Jo"" "`, "=1+1", "'Ann", "#7", "\u{a0}Zoë\u{a0}")
  with_files(example, () => {
    for file in ["hours", "rates", "bonuses", "payments"] {
      text = contents_of("{file}.csv")
      write_file("pay/{file}.csv", text.replace("Ann", name))
    }

    header = "\u{feff}Amount,note,week,employee,approval,approved_at,due,threshold,extra,,"
    write_file("pay/ledger.csv", header + each("", "\r\n,,,,,,,,,,\r\n\r\n"))
    command = approval_of(usual)
    expect run_command(command).stdout.ends_with(" 38.78\n")
    expect run_command(command).stdout == nothing_recorded
    expect recorded().size == 2
  })
}
