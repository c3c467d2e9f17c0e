// An approval that meets a kill, a failing disk or lost output is whole, and the clerk hears of it.
import server/scenarios {
  check_all_or_nothing, main_host, run_command, set_disk_fault, start_command,
}
import ./clerk { approval_of, both_owed, example, recorded, refused, usual, with_files }

test "whatever fails, an approval is recorded whole or not at all" with scenarios {
  options = both_owed + each("", " --back-pay")
  with_files(example, () => {
    check_all_or_nothing(approval_of(options), reads: ["explain {options}"])
  })
}

test "an approval whose reader has gone says that it still counts" with scenarios {
  with_files(example, () => {
    process = start_command(approval_of(usual))
    process.close_output()
    expect process.wait_for_exit(1m) == 3
    expect recorded().size == 2
    expect process.stderr().ends_with("; see ledger.csv for what was recorded\n")
  })
}

test "a save that fails once the new ledger is in place says that it may count" with scenarios {
  with_files(example, () => {
    command = approval_of(usual)
    set_disk_fault(:error_after(1))
    ran = run_command(command)
    expect recorded().size == 2
    expect ran == refused(
      2,
      "pay/ledger.csv: the system reported an error; the approval may have been recorded, so run it again and see ledger.csv",
    )
  })
}

// More than an approval makes, so that each of its calls to the disk fails in some run.
const disk_calls = 100

test "whatever fails, the clerk is told of an approval that was recorded" with scenarios {
  (failing, is_output_closed) = (each(0..=disk_calls), each(false, true))
  with_files(example, () => {
    command = approval_of(usual)
    main_host().edit_disk(disk => { disk.failing_calls = [failing] })
    process = start_command(command)
    if is_output_closed { process.close_output() }
    exit_code = process.wait_for_exit(1m)
    was_spared = main_host().edit_disk(disk => replace(edit disk.failing_calls, []).size > 0)
    expect was_spared or failing < disk_calls

    if exit_code == 0 {
      expect process.stdout().starts_with("Recorded approval 1 ") and recorded().size == 2
    } else {
      expect recorded().is_empty() or process.stderr().contains("see ledger.csv")
    }
  })
}

// A run that was killed can't say anything, so the clerk's next try has to.
test "an approval that's run again points to what the first one recorded" with scenarios {
  with_files(example, () => {
    command = approval_of(usual)
    _ = run_command(command)
    expect run_command(command).stdout.contains("see ledger.csv")
  })
}
