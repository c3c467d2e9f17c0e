// An approval that runs beside another command, or while the clerk changes a file.
import sim
import server/scenarios {
  CommandResult, check_concurrent, main_host, read_file_bytes, remove_file, run_command,
  start_command, write_file,
}
import ../sheet { Sheet }
import ./clerk {
  approval_of, approve_both, approve_premium, both_owed, contents_of, example, recorded, refused,
  usual, with_files, write_ledger, wrong_code,
}

test "two approvals at once act as if one ran after the other" with scenarios {
  with_files(example, () => {
    first = approval_of("{both_owed} --employee Ann{each("", " --back-pay", " --from 2026-01-12")}")
    second = each(
      first,
      approval_of("{both_owed} --employee Bo"),
      approval_of(both_owed),
      approval_of("{both_owed} --back-pay"),
      "preview {both_owed}",
    )
    check_concurrent(first, second, reads: [
      "explain {both_owed}",
      "explain {both_owed} --back-pay",
    ])
  })
}

// More than an approval makes, so that it's paused before each of them in some run.
const file_operations = 40

test "an approval that waited behind another goes by the rates that were corrected meanwhile"
    with scenarios {
  with_files(example, () => {
    command = approval_of(usual)
    var waits = 0
    for operation in 1..=file_operations {
      write_file("pay/rates.csv", example.rates)
      write_ledger("")
      (_, waited) = sim.pause_at_file_operation(
        operation,
        1m,
        () => run_command(command),
        first => {
          second = start_command(command)
          is_waiting = second.wait_for_exit(1s) is none and recorded().is_empty()
          write_file("pay/rates.csv", example.rates.replace("22.00", "20.00"))
          sim.kill(first)
          exit_code = second.wait_for_exit(10s) else panic("it has nothing to wait for")
          if is_waiting {
            expect CommandResult { exit_code, stdout: second.stdout(), stderr: second.stderr() }
              == refused(1, wrong_code)
            expect recorded().is_empty()
          }

          is_waiting
        },
      )
      if waited == true { waits += 1 }
    }

    expect waits > 0
  })
}

// How an approval ended, and whether it had begun to save when a file was changed.
data Interrupted { ran: CommandResult, was_saving: Bool, has_recorded: Bool }

// Approves once for each of the command's file operations, and puts `contents` in the file just
// before that one. With none, the file is removed.
fn approvals_with_change(command: Str, file: Sheet, contents: [u8]?) -> List<Interrupted> {
  path = "pay/{file.file}"
  original = contents_of(file.file)
  var runs = List<Interrupted>()
  for operation in 1..=file_operations {
    write_file(path, original)
    write_ledger("")
    (ran, paused) = sim.pause_at_file_operation(
      operation,
      1m,
      () => run_command(command),
      _ => {
        if contents is some(bytes) { write_file(path, bytes) } else { remove_file(path) }

        // The new ledger is written to a hidden file, which is empty until then.
        main_host().edit_disk(
          disk => disk.files.any((name, held) => not name.ends_with(".csv") and not held.is_empty())
        )
      },
    )
    was_saving = paused else return runs
    has_recorded = (read_file_bytes("pay/ledger.csv") else []).contains("24.52")
    runs.push(Interrupted { ran, was_saving, has_recorded })
  }

  panic("an approval has more file operations than were tried")
}

// The approval ends as a new run would if the change comes before its turn, and is refused if it
// comes later. That leaves out the last instant, in which it reads each file and starts its save.
fn check_change_is_noticed(file: Sheet, contents: [u8]?) {
  runs = approvals_with_change(approve_both, file, contents)
  saving = runs.find_where(each => each.was_saving) else panic("an approval saves")
  in_time = runs[..saving - Sheet.all.size]

  expect in_time.all(each => not each.has_recorded)
  expect in_time.chunks_by(each => each.ran).map(alike => alike[0].ran) == [
    runs[0].ran,
    refused(1, "the records changed while approving, so nothing was recorded; preview again"),
  ]
}

// Only the ledger's changes its file's size.
table correction(file: Sheet) -> (Str, Str) {
  :hours    => ("Ann,2026-01-05,10", "Ann,2026-01-05,11")
  :rates    => ("22.00", "21.00")
  :bonuses  => ("500.00", "400.00")
  :payments => ("100.00", "110.00")
  :wages    => ("900.00", "910.00")
  :ledger   => ("extra\n", "extra\n1,then,Ann,2026-01-05,1,1,40,0.5\n")
}

test "whenever a file is corrected, an approval doesn't pay by the old one" with scenarios {
  file = each(Sheet.all)
  with_files(example, () => {
    text = contents_of(file.file)
    (wrong, right) = correction(file)
    check_change_is_noticed(file, text.replace(wrong, right).bytes)
  })
}

test "whenever a file is removed or garbled, an approval doesn't pay by the old one"
    with scenarios {
  (file, is_removed) = (each(Sheet.all), each(false, true))
  not_utf8: List<u8> = [0xff]
  with_files(
    example,
    () => check_change_is_noticed(file, if is_removed { none } else { not_utf8[..] }),
  )
}

test "a file that's saved as it was, or that an approval doesn't use, doesn't stop it"
    with scenarios {
  with_files(example, () => {
    runs = approvals_with_change(approve_both, :rates, example.rates.bytes)
      + approvals_with_change(approve_premium, :wages, none)
    expect runs.all(each => each.ran.exit_code == 0 and each.has_recorded)
  })
}

test "a file that can't be read is never reported as a save that failed" with scenarios {
  operation = each(1..=file_operations)
  with_files(example, () => {
    (ran, _) = sim.pause_at_file_operation(
      operation,
      1m,
      () => run_command(approve_both),
      _ => {
        main_host().edit_disk(disk => { disk.denied = ["pay/rates.csv"] })
      },
    )
    if recorded().is_empty() {
      expect ran == refused(2, "pay/rates.csv: access is denied")
    } else {
      expect ran.exit_code == 0
    }
  })
}
