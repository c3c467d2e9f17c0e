// The command line and the files. The other modules use no ports.
import cli
import io
import system
import time { Date }
import ./approval
import ./explanation
import ./ledger
import ./names { Name }
import ./overtime { ExtraFraction, Policy }
import ./records { Employee, Files }
import ./report
import ./sheet { Problem, Sheet }
import ./statement { Statement }
import ./units { WeekHours }
import ./warnings
import ./workweek { Weekday }

// Recalculates past overtime after backdated raises and bonuses. FOLDER holds hours.csv, rates.csv,
// bonuses.csv, payments.csv, wages.csv and ledger.csv.
type Command =
  | init(folder: cli.File)  // create any of those files that are missing, with just their headers
  | preview(folder: cli.File, Options)  // show what each employee is owed
  | explain(folder: cli.File, Options)  // show the same, week by week
  | approve(folder: cli.File, Options, Consent)  // record in the ledger what a preview showed

data Options {
  threshold: WeekHours,  // the hours in a workweek beyond which work is overtime, such as 40
  extra: ExtraFraction,  // the extra fraction of the regular rate, such as 0.5 for time and a half
  week_start: Weekday = :monday,  // the first day of each workweek
  employees: List<Name>,  // only this employee, or each of these if it's repeated
  from: Date?,  // only the workweek that holds this date, such as 2026-01-12, and later ones
  back_pay: Bool,  // also pay the ordinary wages that are owed, for the weeks in wages.csv
}

data Consent {
  code: Text,  // the code that the preview printed
}

Command is cli.Cli
Consent is cli.Cli { code as "--code CODE" }

Options is cli.Cli {
  threshold as "--threshold HOURS",
  extra as "--extra FRACTION",
  week_start as "--week-start",
  employees as "--employee NAME",
  from as "--from DATE"
}

fn Options.policy(self) -> Policy { Policy { threshold: @threshold, extra: @extra } }

// A command that can't be carried out on these records.
data Refusal { message: Text }

// A save can fail after the new ledger has taken the old one's place.
data DoubtfulSave { cause: io.Error }

// A read that fails during an approval leaves no doubt, since nothing has been saved.
data FailedRead { cause: io.Error }

// No other command writes a file, and each of these two says how it does.
claim never uses files except [files.read, init, approve]

fn path_of(folder: Path, sheet: Sheet) -> Path { "{folder}/{sheet.file}" }

fn read_files(folder: Path, options: Options) -> Files {
  claim if succeeds { (result.wages is not none) == options.back_pay }

  Files {
    hours: io.read_text(path_of(folder, :hours)),
    rates: io.read_text(path_of(folder, :rates)),
    bonuses: io.read_text(path_of(folder, :bonuses)),
    payments: io.read_text(path_of(folder, :payments)),
    wages: if options.back_pay { io.read_text(path_of(folder, :wages)) } else { none },
    ledger: read_ledger(folder),
  }
}

// Taking a missing ledger for an empty one would pay every adjustment again.
fn read_ledger(folder: Path) -> Text {
  io.read_text(path_of(folder, :ledger)) catch io.Error { reason: :missing, .. } {
    fail Refusal {
      message: "ledger.csv is missing; restore it, or run init if nothing has ever been approved",
    }
  }
}

fn init(folder: Path) -> Text {
  claim never uses files except [io.make_folders, io.save_new]

  io.make_folders(folder)
  var output = ""
  for each in Sheet.all {
    io.save_new(
      path_of(folder, each),
      records.header(each),
    ) catch io.Error { reason: :exists, .. } {
      output.add("Kept {each.file}\n")
      continue
    }

    output.add("Created {each.file}\n")
  }

  output
}

fn chosen_statements(take employees: List<Employee>, options: Options) -> List<Statement> {
  // Each employee that the clerk asked for is recalculated once, with the clerk's two numbers.
  spec policy = Policy { threshold: options.threshold, extra: options.extra }
  spec chosen = (old employees).filter(
    each => options.employees.is_empty() or options.employees.any(name => name.text == each.name)
  )
  claim if succeeds {
    result.size == chosen.size and every at, employee in chosen {
      result[at] == statement.recalculate(employee, policy).limited_to(options.from)
    }
  }

  claim if succeeds {
    every each in result {
      any employee in old employees { each.owes_only_checked_weeks(employee) }
    }
  }

  // No earlier week is explained, or counted in a table.
  claim if succeeds {
    every each in result {
      every line in each.lines { workweek.is_included(line.week.start, options.from) }
    }
  }

  for name in options.employees {
    if not employees.any(employee => employee.name == name.text) {
      fail Refusal { message: "no employee is named {name}" }
    }
  }

  employees.retain(
    employee => options.employees.is_empty()
      or options.employees.any(name => name.text == employee.name)
  )
  employees.map(
    employee => statement.recalculate(employee, options.policy()).limited_to(options.from)
  )
}

fn pending(files: Files, options: Options) -> List<approval.Pending> {
  claim if succeeds {
    records.read(files, options.week_start) returns employees
      and result == approval.pending(chosen_statements(employees, options))
  }

  // No back pay is offered for a week without a row in wages.csv, or if that file wasn't read.
  claim if succeeds {
    every each in result {
      each.kind == :premium
        or records.has_wages_for(records.rows_in(files).wages, each.employee, each.week)
    }
  }

  // Nothing is offered for a week that had ended before the date of --from.
  claim if succeeds {
    every each in result { workweek.is_included(each.week, options.from) }
  }

  employees = records.read(files, options.week_start)

  // A week is only checked if wages.csv names it.
  spec wages = records.rows_in(files).wages
  prove every employee in employees {
    every week in employee.weeks {
      if week.is_checked() { records.has_wages_for(wages, employee.name, week.start) }
    }
  }

  approval.pending(chosen_statements(employees, options))
}

fn preview(folder: Path, options: Options, by_week: Bool) -> Text {
  claim never uses files except [files.read]

  employees = records.read(read_files(folder, options), options.week_start)
  odd_names = warnings.names_without_hours(employees)
  statements = chosen_statements(employees, options)
  unchecked: List<Text> = if options.back_pay { warnings.unchecked_wages(statements) } else { [] }
  doubts = warnings.likely_slips(statements, options.policy()) + unchecked + odd_names

  var output = report.heading(options.policy(), options.week_start)
  if options.from is some(day) { output.add(report.included_weeks(day, options.week_start)) }
  output.add("\n")
  if by_week {
    for each in statements { output.add(explanation.explain(each, options.policy())) }
  }

  output.add("{report.summary(statements, :premium)}\n")
  if options.back_pay { output.add("{report.summary(statements, :wages)}\n") }
  for doubt in doubts { output.add("Warning: {doubt}\n") }
  output + report.next_step(approval.pending(statements))
}

fn approve(folder: Path, options: Options, code: Str) -> Text {
  claim never uses files except [files.read, io.update]
  claim io.update.calls.size <= 1
  claim before io.update(path: updated) { updated == path_of(folder, :ledger) }

  // So no warning can stop an approval, or change it.
  claim warnings.likely_slips never called and warnings.names_without_hours never called
  claim warnings.unchecked_wages never called

  // Without this, a missing folder or ledger would be reported as a save that failed.
  _ = read_files(folder, options)

  // The update waits for any other approval, so that two can't both pay what's owed, and then
  // saves what its closure returns.
  var receipt = ""
  now = Clock.now()
  io.update(path_of(folder, :ledger), saved => {
    claim if succeeds { saved is some(had) and result.starts_with(had) }
    claim if succeeds {
      last take_turn returned outcome and result == outcome.ledger.bytes
    }

    outcome = take_turn(folder, options, code, now, saved) catch io.Error(cause) {
      fail FailedRead { cause }
    }

    receipt = outcome.receipt
    (take outcome.ledger).into_bytes()
  }) catch io.Error(cause) {
    fail DoubtfulSave { cause }
  }

  receipt
}

// All that an approval does between its wait and its save. It reads the files now, since they may
// have been corrected during the wait. `saved` is the ledger that the save will replace.
fn take_turn(folder: Path, options: Options, code: Str, now: Moment, saved: [u8]?) -> Outcome {
  claim if succeeds { saved is some(had) and result.ledger.bytes.starts_with(had) }

  // It goes by files that it read in its own turn, and that it found unchanged after its work.
  claim before record_owed(files: used) { last read_files returned found and found == used }
  claim if succeeds {
    after record_owed returned _ { read_files returned _ }
  }

  claim if succeeds {
    every read_files returned first {
      every read_files returned again { again == first }
    }
  }

  files = read_files(folder, options)
  if saved != files.ledger.bytes { fail records_changed }
  outcome = record_owed(files, options, code, now)
  if not are_unchanged(files, folder, options) { fail records_changed }

  outcome
}

const records_changed = Refusal {
  message: "the records changed while approving, so nothing was recorded; preview again",
}

// This compares contents, since a correction can leave a file's size and time as they were.
fn are_unchanged(files: Files, folder: Path, options: Options) -> Bool {
  current = read_files(folder, options) catch e {
    match e {
      io.Error(cause) if cause.reason is not :missing | :not_utf8 | :changed => fail cause
      else => return false  // A file is gone, garbled or still being written.
    }
  }

  current == files
}

// The whole ledger that an approval has to save, and what to tell the clerk once it's saved.
data Outcome { ledger: Text, receipt: Text }

// Adds what's owed to the end of the ledger's text. It saves nothing.
fn record_owed(files: Files, options: Options, code: Str, now: Moment) -> Outcome {
  claim if succeeds { result.ledger.starts_with(files.ledger) }

  // The ledger gains just what these records owe, and then they owe nothing more. Both of these
  // rest on the checks at the end.
  spec had = sheet.rows_in<ledger.Entry>(files.ledger)
  claim if succeeds {
    had.is_prefix_of(sheet.rows_in<ledger.Entry>(result.ledger))
      and approval.are_recorded(
        pending(files, options),
        sheet.rows_in<ledger.Entry>(result.ledger)[had.size..],
      )
  }

  claim if succeeds {
    pending(Files { ..files, ledger: result.ledger }, options).is_empty()
  }

  claim if succeeds {
    every entry in sheet.rows_in<ledger.Entry>(result.ledger)[had.size..] {
      workweek.is_included(entry.week, options.from)
    }
  }

  // Nothing is recorded without the code for what's owed now.
  claim if succeeds {
    result.ledger == files.ledger or code == approval.code_for(pending(files, options))
  }

  adjustments = pending(files, options)
  if adjustments.is_empty() {
    return Outcome { ledger: files.ledger, receipt: report.nothing_recorded }
  }

  if code != approval.code_for(adjustments) {
    fail Refusal {
      message: "the code doesn't match what's owed now, so nothing was recorded; preview again",
    }
  }

  number = ledger.next_approval(files.ledger)
  entries = approval.entries_for(adjustments, number, now, options.policy())
  grown = Files { ..files, ledger: ledger.with_entries(files.ledger, entries) }
  if not ledger.has_gained_only(files.ledger, grown.ledger, entries) {
    panic("the new ledger doesn't hold just what was approved")
  }

  // A ledger that didn't read back as paid would have the next run pay again.
  if not pending(grown, options).is_empty() { panic("the new ledger doesn't settle what's owed") }

  Outcome {
    ledger: take grown.ledger,
    receipt: report.receipt(number, adjustments, options.back_pay),
  }
}

// Returns what to print.
fn run(command: Command) -> Text {
  claim if command is :preview(..) | :explain(..) { approve never called and init never called }

  match command {
    :init(folder) => init(folder.path())
    :preview(folder, options) => preview(folder.path(), options, by_week: false)
    :explain(folder, options) => preview(folder.path(), options, by_week: true)
    :approve(folder, options, consent) => approve(folder.path(), options, consent.code)
  }
}

fn complain(exit_code: u8, message: Str) -> u8 {
  io.report(exit_code, "overtime: {system.unquoted_line(message)}")
}

fn main() -> u8 {
  command = cli.read<Command>("overtime", reject_repeats: true) catch e { return cli.report(e) }
  output = run(command) catch e {
    return match e {
      Problem(problem) => complain(1, problem.describe())
      Refusal(refusal) => complain(1, refusal.message)
      io.Error(error) => complain(2, error.unquoted())
      FailedRead(read) => complain(2, read.cause.unquoted())
      DoubtfulSave(save) => complain(
        2,
        "{save.cause.unquoted()}; the approval may have been recorded, so run it again and see ledger.csv",
      )
    }
  }

  if command is :approve(..) { print_receipt(output) } else { print_report(output) }
}

// A closed pipe, as from `| head`, ends the program quietly.
fn print_report(text: Str) -> u8 {
  io.with_stdout(print => print(text)) catch e {
    return complain(3, "the output is incomplete: {e.text()}")
  }

  0
}

// Even a closed pipe is reported, or the clerk could take the approval for failed and never pay it.
fn print_receipt(receipt: Str) -> u8 {
  io.write_stdout(receipt) catch e {
    message = "the output is incomplete: {e.text()}; see ledger.csv for what was recorded"
    return complain(3, message)
  }

  0
}
