// The plain model of a folder and a run's options: what's refused, and what an approval records.
import ./notation { date_of, hundredths }
import ./pay { Adjustment, Kind, Rules, Worker, all_weeks, day_count, sum_over }

pub table Person | title: Str {
  ann            | "Ann"
  bo             | "Bo"
}

pub type Day = Int where 0 <= it < day_count

pub data Model {
  rules: Rules,
  uses_back_pay: Bool,
  from: Day?,
  workers: List<Worker> = [
    Worker { name: "Ann", first_rate: 2001 },
    Worker { name: "Bo", first_rate: 1750 },
  ],
  approvals: Int = 0,
  ledger: List<Text> = [],  // Its rows, without their times.
}

pub fn is_chosen(worker: Worker, only: Person?) -> Bool {
  only is none or only?.title == worker.name
}

pub fn Model.included(self) -> List<Int> { all_weeks.filter(week => week >= (@from else 0) / 7) }

// The kinds of pay that a command deals with.
pub fn Model.kinds(self) -> List<Kind> {
  if @uses_back_pay { [:premium, :wages] } else { [:premium] }
}

pub fn Model.to_pay(self, worker: Worker, kind: Kind) -> Int {
  sum_over(@included(), worker.book(kind, @rules).owed())
}

pub fn Model.is_owed(self, worker: Worker) -> Bool {
  @kinds().any(kind => @to_pay(worker, kind) > 0)
}

// The file that a command has to complain of, or none if it has to accept the records.
pub fn Model.file_at_fault(self, only: Person?) -> Str? {
  for kind in @kinds() {
    for w in @workers {
      for paid in w.payments {
        if paid.kind == kind and paid.cents != 0 and w.days_in(paid.week).is_empty() {
          return kind.file
        }
      }
    }
  }

  for w in @workers {
    for row in w.adjustments {
      has_no_wages = @uses_back_pay and row.kind == :wages and not w.is_checked(row.week)
      if w.days_in(row.week).is_empty() or has_no_wages { return "ledger.csv" }
    }
  }

  for w in @workers {
    for week in all_weeks {
      for kind in @kinds() {
        if w.all_paid(kind, week) < 0 { return kind.file }
      }
    }
  }

  chosen = @workers.filter(worker => is_chosen(worker, only))
  if chosen.any(w => w.bonuses.any(bonus => bonus.cents > 0 and w.weights(bonus).sum() == 0)) {
    return "bonuses.csv"
  }

  none
}

pub fn Model.approve(edit self, only: Person?) {
  (rows_before, included) = (@ledger.size, @included())
  for kind in @kinds() {
    policy = match kind {
      :premium => "{hundredths(@rules.threshold * 25)}00,{hundredths(@rules.percent)}00"
      :wages => ","
    }

    for edit worker in @workers {
      if not is_chosen(worker, only) { continue }
      book = worker.book(kind, @rules)
      for week, cents in book.owed() {
        if cents == 0 or not included.has(week) { continue }
        worker.adjustments.push(Adjustment { kind, week, cents, rules: @rules })
        money = "{hundredths(cents)},{hundredths(book.due[week])}"
        @ledger.push("{@approvals + 1},{worker.name},{date_of(7 * week)},{money},{policy}")
      }
    }
  }

  if @ledger.size > rows_before { @approvals += 1 }
}
