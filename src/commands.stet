// What preview, explain and approve work out from the text of the files and the clerk's options.
import cli
import time { Date }
import ./approval { Pending }
import ./explanation
import ./ledger
import ./names { Name }
import ./overtime { ExtraFraction, Policy }
import ./records { Employee, Files }
import ./report
import ./sheet
import ./statement { Statement }
import ./units { WeekHours }
import ./warnings
import ./workweek { Weekday }

pub data Options {
  threshold: WeekHours,  // the hours in a workweek beyond which work is overtime, such as 40
  extra: ExtraFraction,  // the extra fraction of the regular rate, such as 0.5 for time and a half
  week_start: Weekday = :monday,  // the first day of each workweek
  employees: List<Name>,  // only this employee, or each of these if it's repeated
  from: Date?,  // only the workweek that holds this date, such as 2026-01-12, and later ones
  back_pay: Bool,  // also pay the ordinary wages that are owed, for the weeks in wages.csv
}

pub Options is cli.Cli {
  threshold as "--threshold HOURS",
  extra as "--extra FRACTION",
  week_start as "--week-start",
  employees as "--employee NAME",
  from as "--from DATE"
}

fn Options.policy(self) -> Policy { Policy { threshold: @threshold, extra: @extra } }

// A command that can't be carried out on these records.
pub data Refusal { message: Text }

// What `preview` prints, or with `by_week`, what `explain` does.
pub fn preview(take files: Files, options: Options, by_week: Bool) -> Text {
  (statements, slips) = statements_and_slips(files, options)

  var output = report.heading(options.policy(), options.week_start)
  if options.from is some(day) { output.add(report.included_weeks(day, options.week_start)) }
  output.add("\n")
  if by_week {
    for each in statements { output.add(explanation.explain(each, options.policy())) }
  }

  output.add("{report.summary(statements, :premium)}\n")
  if options.back_pay { output.add("{report.summary(statements, :wages)}\n") }
  for warning in slips { output.add("Warning: {warning}\n") }
  output + report.next_step(approval.pending(statements))
}

// It takes the files, so that they and the employees are freed before an explanation is built.
fn statements_and_slips(take files: Files, options: Options) -> (List<Statement>, List<Text>) {
  employees = records.read(files, options.week_start)
  statements = chosen_statements(employees, options)
  slips = warnings.likely_slips(statements, employees, options.policy(), options.back_pay)
  (statements, slips)
}

// The whole ledger that an approval has to save, and what to tell the clerk once it's saved.
pub data Outcome { ledger: Text, receipt: Text }

// Adds what's owed to the end of the ledger's text. It saves nothing.
pub fn record_owed(files: Files, options: Options, code: Str, now: Moment) -> Outcome {
  claim if succeeds { result.ledger.starts_with(files.ledger) }

  // The ledger gains just what these records owe, and then they owe nothing more. Both of these
  // rest on checks that read the new ledger back.
  spec had = sheet.rows_in<ledger.Entry>(files.ledger)
  claim if succeeds {
    had.is_prefix_of(sheet.rows_in<ledger.Entry>(result.ledger))
      and approval.are_recorded(
        pending(files, options),
        sheet.rows_in<ledger.Entry>(result.ledger)[had.size..],
      )
  }

  claim if succeeds {
    pending(Files { ..files, ledger: result.ledger }, options).is_empty()
  }

  claim if succeeds {
    every entry in sheet.rows_in<ledger.Entry>(result.ledger)[had.size..] {
      workweek.is_included(entry.week, options.from)
    }
  }

  // Nothing is recorded without the code for what's owed now.
  claim if succeeds {
    result.ledger == files.ledger or code == approval.code_for(pending(files, options))
  }

  adjustments = pending(files, options)
  if adjustments.is_empty() {
    return Outcome { ledger: files.ledger, receipt: report.nothing_recorded }
  }

  if code != approval.code_for(adjustments) {
    fail Refusal {
      message: "the code doesn't match what's owed now, so nothing was recorded; preview again",
    }
  }

  number = ledger.next_approval(files.ledger)
  grown = Files {
    ..files,
    ledger: approval.added_to(files.ledger, adjustments, number, now, options.policy()),
  }

  // A ledger that didn't read back as paid would have the next run pay again.
  if not pending(grown, options).is_empty() { panic("the new ledger doesn't settle what's owed") }

  Outcome {
    ledger: take grown.ledger,
    receipt: report.receipt(number, adjustments, options.back_pay),
  }
}

// The adjustments that an approval of these records would make.
fn pending(files: Files, options: Options) -> List<Pending> {
  claim if succeeds {
    records.read(files, options.week_start) returns employees
      and result == approval.pending(chosen_statements(employees, options))
  }

  // No back pay is offered for a week without a row in wages.csv, or if that file wasn't read.
  claim if succeeds {
    every each in result {
      each.kind == :premium
        or records.has_row_for(records.rows_in(files).wages, each.employee, each.week)
    }
  }

  // Nothing is offered for a week that had ended before the date of --from.
  claim if succeeds {
    every each in result { workweek.is_included(each.week, options.from) }
  }

  employees = records.read(files, options.week_start)

  // A week is only checked if wages.csv names it.
  spec wages = records.rows_in(files).wages
  prove every employee in employees {
    every week in employee.weeks {
      if week.is_checked() { records.has_row_for(wages, employee.name, week.start) }
    }
  }

  approval.pending(chosen_statements(employees, options))
}

fn chosen_statements(employees: [Employee], options: Options) -> List<Statement> {
  // Each employee that the clerk asked for is recalculated once, with the clerk's two numbers.
  spec policy = Policy { threshold: options.threshold, extra: options.extra }
  spec chosen = employees.filter(
    each => options.employees.is_empty() or options.employees.any(name => name.text == each.name)
  )
  claim if succeeds {
    result.size == chosen.size and every at, employee in chosen {
      result[at] == statement.recalculate(employee, policy).limited_to(options.from)
    }
  }

  claim if succeeds {
    every each in result {
      any employee in employees { each.owes_only_checked_weeks(employee) }
    }
  }

  // No earlier week is explained, or counted in a table.
  claim if succeeds {
    every each in result {
      every line in each.lines { workweek.is_included(line.week.start, options.from) }
    }
  }

  for name in options.employees {
    if not employees.any(employee => employee.name == name.text) {
      fail Refusal { message: "no employee is named {name}" }
    }
  }

  employees.filter_map(employee => {
    is_chosen =
      options.employees.is_empty() or options.employees.any(name => name.text == employee.name)
    if not is_chosen { return none }
    statement.recalculate(employee, options.policy()).limited_to(options.from)
  })
}
