// The command line, the files and the exit codes. The other modules use no ports.
import cli
import io
import system
import ./commands { Options, Outcome, Refusal, record_owed }
import ./records { Files }
import ./sheet { Problem, Sheet }
import ./warnings

// Recalculates past overtime after backdated raises and bonuses. FOLDER holds hours.csv, rates.csv,
// bonuses.csv, payments.csv, wages.csv and ledger.csv.
type Command =
  | init(folder: cli.File)  // create any of those files that are missing, with just their headers
  | preview(folder: cli.File, Options)  // show what each employee is owed
  | explain(folder: cli.File, Options)  // show the same, week by week
  | approve(folder: cli.File, Options, Consent)  // record in the ledger what a preview showed

data Consent {
  code: Text,  // the code that the preview printed
}

Command is cli.Cli
Consent is cli.Cli { code as "--code CODE" }

// A save can fail after the new ledger has taken the old one's place.
data DoubtfulSave { cause: io.Error }

// A read that fails during an approval leaves no doubt, since nothing has been saved.
data FailedRead { cause: io.Error }

// No other command writes a file, and each of these two says how it does.
claim never uses files except [files.read, init, approve]

fn path_of(folder: Path, sheet: Sheet) -> Path { "{folder}/{sheet.file}" }

fn read_files(folder: Path, options: Options) -> Files {
  claim if succeeds { (result.wages is not none) == options.back_pay }

  Files {
    hours: io.read_text(path_of(folder, :hours)),
    rates: io.read_text(path_of(folder, :rates)),
    bonuses: io.read_text(path_of(folder, :bonuses)),
    payments: io.read_text(path_of(folder, :payments)),
    wages: if options.back_pay { io.read_text(path_of(folder, :wages)) } else { none },
    ledger: read_ledger(folder),
  }
}

// Taking a missing ledger for an empty one would pay every adjustment again.
fn read_ledger(folder: Path) -> Text {
  io.read_text(path_of(folder, :ledger)) catch io.Error { reason: :missing, .. } {
    fail Refusal {
      message: "ledger.csv is missing; restore it, or run init if nothing has ever been approved",
    }
  }
}

fn init(folder: Path) -> Text {
  claim never uses files except [io.make_folders, io.save_new]

  io.make_folders(folder)
  var output = ""
  for each in Sheet.all {
    io.save_new(
      path_of(folder, each),
      records.header(each),
    ) catch io.Error { reason: :exists, .. } {
      output.add("Kept {each.file}\n")
      continue
    }

    output.add("Created {each.file}\n")
  }

  output
}

fn preview(folder: Path, options: Options, by_week: Bool) -> Text {
  claim never uses files except [files.read]

  commands.preview(read_files(folder, options), options, by_week)
}

fn approve(folder: Path, options: Options, code: Str) -> Text {
  claim never uses files except [files.read, io.update]
  claim io.update.calls.size <= 1
  claim before io.update(path: updated) { updated == path_of(folder, :ledger) }

  // So no warning can stop an approval, or change it.
  claim warnings.likely_slips never called

  // Without this, a missing folder or ledger would be reported as a save that failed.
  _ = read_files(folder, options)

  // The update waits for any other approval, so that two can't both pay what's owed, and then
  // saves what its closure returns.
  var receipt = ""
  now = Clock.now()
  io.update(path_of(folder, :ledger), saved => {
    claim if succeeds { saved is some(had) and result.starts_with(had) }
    claim if succeeds {
      last take_turn returned outcome and result == outcome.ledger.bytes
    }

    outcome = take_turn(folder, options, code, now, saved) catch io.Error(cause) {
      fail FailedRead { cause }
    }

    receipt = outcome.receipt
    (take outcome.ledger).into_bytes()
  }) catch io.Error(cause) {
    fail DoubtfulSave { cause }
  }

  receipt
}

// All that an approval does between its wait and its save. It reads the files now, since they may
// have been corrected during the wait. `saved` is the ledger that the save will replace.
fn take_turn(folder: Path, options: Options, code: Str, now: Moment, saved: [u8]?) -> Outcome {
  claim if succeeds { saved is some(had) and result.ledger.bytes.starts_with(had) }

  // It goes by files that it read in its own turn, and that it found unchanged after its work.
  claim before record_owed(files: used) { last read_files returned found and found == used }
  claim if succeeds {
    after record_owed returned _ { read_files returned _ }
  }

  claim if succeeds {
    every read_files returned first {
      every read_files returned again { again == first }
    }
  }

  files = read_files(folder, options)
  if saved != files.ledger.bytes { fail records_changed }
  outcome = record_owed(files, options, code, now)
  if not are_unchanged(files, folder, options) { fail records_changed }

  outcome
}

const records_changed = Refusal {
  message: "the records changed while approving, so nothing was recorded; preview again",
}

// This compares contents, since a correction can leave a file's size and time as they were.
fn are_unchanged(files: Files, folder: Path, options: Options) -> Bool {
  current = read_files(folder, options) catch e {
    match e {
      io.Error(cause) if cause.reason is not :missing | :not_utf8 | :changed => fail cause
      else => return false  // A file is gone, garbled or still being written.
    }
  }

  current == files
}

// Returns what to print.
fn run(command: Command) -> Text {
  claim if command is :preview(..) | :explain(..) { approve never called and init never called }

  match command {
    :init(folder) => init(folder.path())
    :preview(folder, options) => preview(folder.path(), options, by_week: false)
    :explain(folder, options) => preview(folder.path(), options, by_week: true)
    :approve(folder, options, consent) => approve(folder.path(), options, consent.code)
  }
}

fn complain(exit_code: u8, message: Str) -> u8 {
  io.report(exit_code, "overtime: {system.unquoted_line(message)}")
}

fn main() -> u8 {
  command = cli.read<Command>("overtime", reject_repeats: true) catch e { return cli.report(e) }
  output = run(command) catch e {
    return match e {
      Problem(problem) => complain(1, problem.describe())
      Refusal(refusal) => complain(1, refusal.message)
      io.Error(error) => complain(2, error.unquoted())
      FailedRead(read) => complain(2, read.cause.unquoted())
      DoubtfulSave(save) => complain(
        2,
        "{save.cause.unquoted()}; the approval may have been recorded, so run it again and see ledger.csv",
      )
    }
  }

  if command is :approve(..) { print_receipt(output) } else { print_report(output) }
}

// A closed pipe, as from `| head`, ends the program quietly.
fn print_report(text: Str) -> u8 {
  io.with_stdout(print => print(text)) catch e {
    return complain(3, "the output is incomplete: {e.text()}")
  }

  0
}

// Even a closed pipe is reported, or the clerk could take the approval for failed and never pay it.
fn print_receipt(receipt: Str) -> u8 {
  io.write_stdout(receipt) catch e {
    message = "the output is incomplete: {e.text()}; see ledger.csv for what was recorded"
    return complain(3, message)
  }

  0
}
