// The folder's files: creating them, and refusing those that are missing or wrong.
import server/scenarios { read_file, remove_file, run_command, write_file }
import ../helpers { files_of, four_days }
import ../records { Files }
import ./clerk {
  approval_of, approve_both, approve_premium, contents_of, example, output_of, recorded, refused,
  revise_bonus, usual, with_back_pay, with_files, write_ledger,
}

const missing_ledger =
  "ledger.csv is missing; restore it, or run init if nothing has ever been approved"

test "init makes a folder that owes nothing, and overwrites no file" with scenarios {
  with_files(example, () => {
    created = ["hours", "rates", "bonuses", "payments", "wages", "ledger"]
    expect run_command("init new").stdout == created.map(file => "Created {file}.csv\n").join("")
    expect read_file("new/wages.csv") == "employee,week,wages\n"
    expect run_command("preview new --threshold 40 --extra 0.5").stdout
      .ends_with("Nothing is owed.\n")

    _ = run_command(approval_of(usual))
    expect run_command("init pay").stdout.count("Kept") == 6
    expect recorded().size == 2
  })
}

test "init adds the files that a folder lacks, and says which it kept" with scenarios {
  with_files(files_of(four_days("Ann", "2026-01-05", 11), "Ann,2025-06-01,20.00\n"), () => {
    remove_file("pay/ledger.csv")
    expect run_command("preview {usual}") == refused(1, missing_ledger)
    expect output_of("init pay") == """
      Kept hours.csv
      Kept rates.csv
      Kept bonuses.csv
      Kept payments.csv
      Created wages.csv
      Created ledger.csv

      """
  })
}

test "bad records exit with 1, and a missing file with 2" with scenarios {
  with_files(example, () => {
    write_file("pay/rates.csv", "employee,effective,rate\n")
    expect run_command("preview {usual}")
      == refused(1, "hours.csv, line 2: Ann has no pay rate on 2026-01-05")
    expect run_command("{each("preview", "approve --code 0")} other --threshold 40 --extra 0.5")
      == refused(2, "other/hours.csv: no such file or folder")
  })
}

test "a ledger that's missing or emptied isn't taken for a new one" with scenarios {
  with_files(Files { ..example, wages: none }, () => {
    remove_file("pay/ledger.csv")
    command = each("preview {usual}", approve_premium)
    expect run_command(command) == refused(1, missing_ledger)

    write_file("pay/ledger.csv", "")
    expect run_command(command) == refused(1, "ledger.csv: the header has no column named approval")
  })
}

test "a thousand written 1.000 isn't read as 1.00" with scenarios {
  with_files(example, () => {
    write_file("pay/wages.csv", contents_of("wages.csv").replace("1000.00", "1.000"))
    expect run_command("preview {with_back_pay}")
      == refused(1, "wages.csv, line 2: wages must be a number with at most 2 decimal places")

    revise_bonus("2026-01-05", "2026-01-25", "1.500")
    expect run_command("approve {usual} --code 754c9f58a0")
      == refused(1, "bonuses.csv, line 2: amount must be a number with at most 2 decimal places")
    expect recorded().is_empty()
  })
}

test "ledger rows that were pasted again are refused, and don't count twice" with scenarios {
  with_files(example, () => {
    _ = output_of(approval_of(usual))
    saved = contents_of("ledger.csv")
    write_ledger(saved[example.ledger.size..].repeat(2))
    revise_bonus("2026-01-05", "2026-01-25", "1000.00")

    command = each("preview", "explain", "approve --code 0")
    expect run_command("{command} {usual}") == refused(
      1,
      "ledger.csv, line 4: Ann already has this adjustment for 2026-01-05 in approval 1",
    )
    expect recorded().size == 4
  })
}

test "repeated back pay is refused, whatever its amount and the options" with scenarios {
  with_files(example, () => {
    _ = output_of(approve_both)
    saved = contents_of("ledger.csv")
    write_file("pay/ledger.csv", "{saved}1,2026-02-02T09:00:00.000Z,Ann,2026-01-19,9.00,990.00,,\n")

    options = each(" --employee Bo", " --back-pay", " --from 2026-02-02")
    expect run_command("preview {usual}{options}") == refused(
      1,
      "ledger.csv, line 7: Ann already has this adjustment for 2026-01-19 in approval 1",
    )
  })
}
