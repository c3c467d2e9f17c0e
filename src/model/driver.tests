// Puts a history through both the real commands and the plain model, and compares what they do.
import server/scenarios { CommandResult, read_file, run_command, write_file }
import ../helpers { files_of }
import ../main
import ./model { Day, Model, Person, is_chosen }
import ./notation { date_of, hundredths }
import ./pay { Kind, ModelBonus, Payment, Percent, Rules, Worker, day_count, week_count }
import ./printed

pub type WeekIndex = Int where 0 <= it < week_count
pub type Quarters = Int where 0 <= it <= 96  // Of an hour.
pub type Cents = Int where 0 <= it <= 100_000
pub type Slot = Int where 0 <= it < 2

pub type Correction =
  | work(Day, Quarters?)                 // With none, the day has no row.
  | week_off(WeekIndex, has_rows: Bool)  // Its days have rows of 0 hours, or no rows.
  | raise(Day, Cents)
  | bonus(Slot, Day, Day, Cents, by_week: Bool)
  | pay(WeekIndex, Cents)
  | recover(WeekIndex, Cents)
  | recover_part(WeekIndex, Percent)  // Of all that the week was paid, so it's never too much.
  | pay_wages(WeekIndex, Cents)
  | recover_wages(WeekIndex, Percent, extra_cent: Bool)  // Of the week's wages and back pay.
  | forget_wages(WeekIndex)                              // Its rows in wages.csv are deleted.

// An approval is for one employee, or for all of them.
pub type Step =
  | correct(Person, Correction)
  | change_rules(Rules)
  | use_back_pay(Bool)
  | use_from(Day?)
  | approve(only: Person?)

pub fn check_history(
  steps: [Step],
  rules: Rules = Rules { threshold: 160, percent: 50 },
  uses_back_pay: Bool = false,
  from: Day? = none,
) {
  scenarios.run(main.main, autostart: false, () => {
    var model = Model { rules, uses_back_pay, from }
    var accepted = copy model.workers
    expect run_command("init pay").exit_code == 0
    for step in steps + [Step.approve(none)] {
      match step {
        :correct(person, correction) => model.workers[Int(person)].correct(correction)
        :change_rules(changed) => model.rules = changed
        :use_back_pay(is_on) => model.uses_back_pay = is_on
        :use_from(day) => model.from = day
        :approve(only) => {
          model.check_approval(only)

          // The clerk undoes corrections that are refused, or every later step would be too.
          if model.file_at_fault(none) is none { accepted = model.workers }
          if model.file_at_fault(only) is not none { model.restore(accepted) }
        }
      }
    }
  })
}

fn Worker.correct(edit self, correction: Correction) {
  match correction {
    :work(day, quarters) => @quarters[day] = quarters
    :week_off(week, has_rows) => for day in 7 * week..7 * week + 7 {
      @quarters[day] = if has_rows { 0 } else { none }
    }
    :raise(day, rate) => @raises[day] = rate
    :bonus(slot, a, b, cents, by_week) => {
      @bonuses[slot] = ModelBonus { from: min(a, b), to: max(a, b), cents, by_week }
    }
    :pay(week, cents) => @pay(:premium, week, cents)
    :recover(week, cents) => @pay(:premium, week, -cents)
    :recover_part(week, percent) => @pay(:premium, week, -@all_paid(:premium, week) * percent / 100)
    :pay_wages(week, cents) => @pay(:wages, week, cents)
    :recover_wages(week, percent, extra_cent) => {
      cents = @all_paid(:wages, week) * percent / 100 + if extra_cent { 1 } else { 0 }
      @pay(:wages, week, -cents)
    }
    :forget_wages(week) => @payments.retain(paid => paid.kind != :wages or paid.week != week)
  }
}

fn Worker.pay(edit self, kind: Kind, week: Int, cents: Int) {
  @payments.push(Payment { kind, week, cents })
}

// Goes back to earlier records, but keeps the ledger.
fn Model.restore(edit self, earlier: [Worker]) {
  for at, was in earlier {
    @workers[at] = Worker { ..was, adjustments: @workers[at].adjustments }
  }
}

// Previews, explains and approves, in both the program and the model.
fn Model.check_approval(edit self, only: Person?) {
  var options = "pay --week-start wednesday --threshold {hundredths(@rules.threshold * 25)}"
  options.add(" --extra {hundredths(@rules.percent)}")
  if only is some(person) { options.add(" --employee {person.title}") }
  if @uses_back_pay { options.add(" --back-pay") }
  if @from is some(day) { options.add(" --from {date_of(day)}") }

  @write_files()
  preview = run_command("preview {options}")
  explanation = run_command("explain {options}")
  code = preview.stdout.trim().cut_text("--code ").1 else "none"
  approval = run_command("approve {options} --code {code}")
  if @file_at_fault(only) is some(file) {
    expect (preview.exit_code, preview.stdout) == (1, "")
    expect preview.stderr.starts_with("overtime: {file}")
    expect explanation == preview and approval == preview
  } else {
    chosen = @workers.filter(worker => is_chosen(worker, only))
    expect lines_of(preview) == printed.report(self, [], chosen, code)
    expect lines_of(explanation)
      == printed.report(self, printed.explanation(self, chosen), chosen, code)
    expect lines_of(approval) == printed.receipt(self, chosen)
    @approve(only)
  }

  expect ledger_without_times() == @ledger
}

// The employees' hours and rates are mixed together, and run backward.
fn Model.write_files(self) {
  var hours = "", rates = "", bonuses = "", payments = "", wages = ""
  for worker in @workers {
    rates.add("{worker.name},2020-01-01,{hundredths(worker.first_rate)}\n")
    for slot, bonus in worker.bonuses {
      method = if bonus.by_week { "weeks" } else { "hours" }
      period = "{date_of(bonus.from)},{date_of(bonus.to)}"
      bonuses.add("{worker.name},B{slot},{period},{hundredths(bonus.cents)},{method}\n")
    }

    for paid in worker.payments {
      edit rows = if paid.kind == :wages { wages } else { payments }
      rows.add("{worker.name},{date_of(7 * paid.week)},{hundredths(paid.cents)}\n")
    }
  }

  for day in reverse 0..day_count {
    for worker in reverse @workers {
      start = "{worker.name},{date_of(day)}"
      if worker.quarters[day] is some(worked) { hours.add("{start},{hundredths(worked * 25)}\n") }
      if worker.raises[day] is some(rate) { rates.add("{start},{hundredths(rate)}\n") }
    }
  }

  files = files_of(hours, rates, bonuses, payments)
  write_file("pay/hours.csv", files.hours)
  write_file("pay/rates.csv", files.rates)
  write_file("pay/bonuses.csv", files.bonuses)
  write_file("pay/payments.csv", files.payments)
  write_file("pay/wages.csv", "employee,week,wages\n{wages}")
}

// The lines of a command that succeeded, without their padding.
fn lines_of(ran: CommandResult) -> List<Text> {
  expect (ran.exit_code, ran.stderr) == (0, "")
  ran.stdout.lines().filter(line => not line.is_blank()).map(line => line.words().list().join(" "))
}

fn ledger_without_times() -> List<Text> {
  ledger = read_file("pay/ledger.csv") else panic("init made it")
  ledger.lines()[1..].map(row => {
    cells = row.split(',').list()
    "{cells[0]},{cells[2..].join(",")}"
  })
}
