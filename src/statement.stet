// Recalculates one employee's overtime and wages from scratch, and sets them against what has been
// paid.
import time { Date }
import ./bonus { Bonus }
import ./overtime { Policy }
import ./records { Approval, Employee, Week }
import ./settle { Account, Kind, Unsigned }
import ./sheet { Problem }
import ./units { Money }
import ./wages
import ./workweek

// The part of one bonus that a week earned.
pub data Share { bonus: Text, amount: Unsigned }

// One week's premium or wages, and what's still to be paid for that.
pub data Balance { account: Account, owed: Money }

// One workweek of a statement. If the week isn't checked, every figure in `wages` is 0.
pub data Line { week: Week, shares: List<Share>, premium: Balance, wages: Balance }

pub fn Line.balance(self, kind: Kind) -> Balance {
  // Other claims use this too, so they wouldn't notice if it mixed the two kinds up.
  claim result == if kind == :wages { @wages } else { @premium }

  match kind {
    :premium => @premium
    :wages => @wages
  }
}

pub data MoneyByKind { premium: Money, wages: Money }

fn by_kind(figure: fn(Kind) -> Money) -> MoneyByKind {
  MoneyByKind { premium: figure(:premium), wages: figure(:wages) }
}

fn MoneyByKind.of(self, kind: Kind) -> Money {
  match kind {
    :premium => @premium
    :wages => @wages
  }
}

pub data Statement {
  employee: Text,
  lines: List<Line>,        // For the weeks that the command includes.
  week_starts: List<Date>,  // Of every week in which the employee has a row of hours.
  bonuses: List<Bonus>,
  latest_approval: Approval?,
  ledger_overpaid_by_kind: MoneyByKind,
}

// It's this employee's statement, and any back pay in it is for one of their checked weeks.
pub spec fn Statement.owes_only_checked_weeks(self, employee: Employee) -> Bool {
  @employee == employee.name and every line in @lines {
    line.wages.owed == 0
      or any week in employee.weeks { week.start == line.week.start and week.is_checked() }
  }
}

pub fn total_of(shares: [Share]) -> Money {
  claim result.units == cents_in(shares)

  shares.sum(share => Money(share.amount))
}

spec fn cents_in(shares: [Share]) -> Int { shares.sum(share => share.amount.units) }

spec fn cents_from(name: Str, shares: [Share]) -> Int {
  shares.sum(share => if share.bonus == name { share.amount.units } else { 0 })
}

spec fn is_earned(share: Share, week: Week, bonuses: [Bonus]) -> Bool {
  any source in bonuses {
    source.name == share.bonus and bonus.was_earned_in(source, week.days)
  }
}

spec fn weekly_cents(name: Str, by_week: [List<Share>]) -> [Int] {
  by_week.map(shares => cents_from(name, shares))
}

// Returns the shares that each of the employee's weeks earned.
fn shares_by_week(employee: Employee) -> List<List<Share>> {
  claim if succeeds { result.size == employee.weeks.size }
  claim if succeeds {
    result.sum(shares => cents_in(shares)) == employee.bonuses.sum(earned => earned.amount.units)
  }

  claim if succeeds {
    every at, shares in result {
      every share in shares { is_earned(share, employee.weeks[at], employee.bonuses) }
    }
  }

  claim if succeeds {
    every earned in employee.bonuses {
      bonus.is_spread(
        earned,
        employee.weeks.map(week => week.days),
        weekly_cents(earned.name, result),
      )
    }
  }

  days = employee.weeks.map(week => week.days)
  var by_week = List.filled(days.size, List<Share>())
  for done, earned in employee.bonuses {
    invariant by_week.size == days.size
    invariant by_week.sum(shares => cents_in(shares))
      == employee.bonuses[..done].sum(b => b.amount.units)
    invariant every at, shares in by_week {
      every share in shares { is_earned(share, employee.weeks[at], employee.bonuses) }
    }

    invariant every at, b in employee.bonuses {
      if at < done {
        bonus.is_spread(b, days, weekly_cents(b.name, by_week))
      } else {
        every cents in weekly_cents(b.name, by_week) { cents == 0 }
      }
    }

    if earned.amount == 0 { continue }  // A canceled bonus needs no weeks.
    amounts = bonus.spread(earned, days) else {
      message = "{employee.name} has no hours from {earned.from} to {earned.to} to spread {earned.name} over"
      fail Problem { sheet: :bonuses, message }
    }

    add_shares(edit by_week, earned.name, amounts)
  }

  by_week
}

fn add_shares(edit by_week: List<List<Share>>, name: Str, amounts: [Money]) {
  proved require amounts.size == by_week.size and every amount in amounts { amount >= 0 }

  claim by_week.size == amounts.size
  claim by_week.sum(shares => cents_in(shares))
    == (old by_week).sum(shares => cents_in(shares)) + amounts.sum(amount => amount.units)
  claim every at, shares in by_week {
    every share in shares {
      (old by_week)[at].has(share) or (share.bonus == name and amounts[at] > 0)
    }
  }

  claim every other: Text {
    other == name or weekly_cents(other, by_week) == weekly_cents(other, old by_week)
  }

  claim if every cents in weekly_cents(name, old by_week) { cents == 0 } {
    weekly_cents(name, by_week) == amounts.map(amount => amount.units)
  }

  for at, amount in amounts {
    invariant by_week.sum(shares => cents_in(shares))
      == (old by_week).sum(shares => cents_in(shares)) + amounts[..at].sum(each => each.units)

    if amount > 0 { by_week[at].push(Share { bonus: name, amount }) }
  }
}

pub fn recalculate(employee: Employee, policy: Policy) -> Statement {
  claim if succeeds { result.employee == employee.name }
  claim if succeeds { result.week_starts == employee.weeks.map(week => week.start) }
  claim if succeeds {
    result.bonuses == employee.bonuses and result.latest_approval == employee.latest_approval
  }

  // Every week is there, with its premium and all that has been paid for it.
  claim if succeeds {
    result.lines.size == employee.weeks.size and every at, line in result.lines {
      line.week == employee.weeks[at]
        and line.premium.account.due
          == overtime.premium(line.week.days, total_of(line.shares), policy)
        and line.premium.account.payroll_paid == line.week.premium.by_payroll
        and line.premium.account.adjusted == line.week.premium.by_ledger
    }
  }

  // A checked week has its wages too. Any other counts toward no figure, and is offered nothing.
  claim if succeeds {
    every line in result.lines {
      if line.week.wages.has_payroll_row {
        line.wages.account.due == wages.due(line.week.days)
          and line.wages.account.payroll_paid == line.week.wages.by_payroll
          and line.wages.account.adjusted == line.week.wages.by_ledger
      } else {
        line.wages == Balance { account: Account { due: 0, payroll_paid: 0, adjusted: 0 }, owed: 0 }
      }
    }
  }

  claim if succeeds { result.owes_only_checked_weeks(employee) }

  // Each kind is settled from its own accounts alone.
  claim every kind: Kind {
    if succeeds {
      result.lines.map(line => line.balance(kind).owed)
        == settle.owed(result.lines.map(line => line.balance(kind).account))
    }
  }

  // The bonuses are all there, to the cent, and only in weeks that earned them.
  claim if succeeds {
    result.lines.sum(line => cents_in(line.shares))
      == employee.bonuses.sum(earned => earned.amount.units)
  }

  claim if succeeds {
    every line in result.lines {
      every share in line.shares { is_earned(share, line.week, employee.bonuses) }
    }
  }

  // That holds for each bonus by itself, and each week has its fair part.
  claim if succeeds {
    every earned in employee.bonuses {
      bonus.is_spread(
        earned,
        employee.weeks.map(week => week.days),
        result.lines.map(line => cents_from(earned.name, line.shares)),
      )
    }
  }

  claim every kind: Kind {
    if succeeds {
      result.ledger_overpaid(kind).units == ledger_excess(result.lines, kind)
    }
  }

  // Every cent beyond what's due is reported as overpaid, and no other is. Nobody gets another
  // adjustment while the earlier ones have overpaid them.
  claim every kind: Kind {
    if succeeds {
      result.payroll_overpaid(kind).units + result.ledger_overpaid(kind).units
        == surplus(result.lines, kind) + result.owed(kind).units
    }
  }

  claim every kind: Kind {
    if succeeds { result.owed(kind) == 0 or result.ledger_overpaid(kind) == 0 }
  }

  shares = shares_by_week(employee)
  for_premium = balances(:premium, employee.weeks, shares, policy)
  for_wages = balances(:wages, employee.weeks, shares, policy)
  lines = List.filled_by(shares.size, at => Line {
    week: employee.weeks[at],
    shares: shares[at],
    premium: for_premium[at],
    wages: for_wages[at],
  })

  proof figures_balance(lines, :premium, for_premium)
  proof figures_balance(lines, :wages, for_wages)
  Statement {
    employee: employee.name,
    lines,
    week_starts: employee.weeks.map(week => week.start),
    bonuses: employee.bonuses,
    latest_approval: employee.latest_approval,
    ledger_overpaid_by_kind: by_kind(kind => ledger_overpaid_in(lines, kind)),
  }
}

// Settles one kind of pay over all of an employee's weeks, and returns each week's balance.
fn balances(kind: Kind, weeks: [Week], shares: [List<Share>], policy: Policy) -> List<Balance> {
  claim result.sum(each => each.owed.units)
    == max(settle.outstanding(result.map(each => each.account)), 0)

  accounts = List.filled_by(weeks.size, at => account_of(kind, weeks[at], shares[at], policy))
  owed = settle.owed(accounts)
  List.filled_by(weeks.size, at => Balance { account: accounts[at], owed: owed[at] })
}

fn account_of(kind: Kind, week: Week, shares: [Share], policy: Policy) -> Account {
  due = match kind {
    :premium => overtime.premium(week.days, total_of(shares), policy)
    :wages if week.is_checked() => wages.due(week.days)
    :wages => return Account { due: 0, payroll_paid: 0, adjusted: 0 }
  }

  paid = week.paid(kind)
  Account { due, payroll_paid: paid.by_payroll, adjusted: paid.by_ledger }
}

// What the ledger has paid for these weeks beyond what they need together.
fn ledger_overpaid_in(lines: [Line], kind: Kind) -> Money {
  claim result.units == ledger_excess(lines, kind)

  settle.ledger_overpaid(lines.map(line => line.balance(kind).account))
}

// Leaves out the weeks before the one that holds `from`. The rest keep what they were owed when all
// of the weeks were settled together, or an earlier week's spare adjustment would be paid again.
pub fn Statement.limited_to(take self, from: Date?) -> Statement {
  claim result.lines == (old @lines).filter(line => workweek.is_included(line.week.start, from))
  claim result == Statement {
    ..old self,
    lines: result.lines,
    ledger_overpaid_by_kind: result.ledger_overpaid_by_kind,
  }

  claim every kind: Kind {
    result.ledger_overpaid(kind).units
      == if from is none {
        (old self).ledger_overpaid(kind).units
      } else {
        min((old self).ledger_overpaid(kind).units, ledger_excess(result.lines, kind))
      }
  }

  claim every employee: Employee {
    if (old self).owes_only_checked_weeks(employee) { result.owes_only_checked_weeks(employee) }
  }

  // Leaving weeks out never has more money called overpaid.
  claim every kind: Kind {
    result.ledger_overpaid(kind) <= (old self).ledger_overpaid(kind)
  }

  claim every kind: Kind {
    result.payroll_overpaid(kind) <= (old self).payroll_overpaid(kind)
  }

  if from is some(day) {
    @lines.retain(line => time.days_between(line.week.start, day) < 7)

    // What the included weeks don't need may be covering an earlier one.
    @ledger_overpaid_by_kind =
      by_kind(kind => min(@ledger_overpaid(kind), ledger_overpaid_in(@lines, kind)))
  }

  self
}

pub fn Statement.owed(self, kind: Kind) -> Money {
  claim result.units == @lines.sum(line => line.balance(kind).owed.units)

  @lines.sum(line => line.balance(kind).owed)
}

pub fn Statement.payroll_overpaid(self, kind: Kind) -> Money {
  claim result.units == @lines.sum(line => payroll_excess(line.balance(kind).account))

  @lines.sum(line => line.balance(kind).account.payroll_overpaid())
}

// What the ledger has paid that no week needs.
pub fn Statement.ledger_overpaid(self, kind: Kind) -> Money { @ledger_overpaid_by_kind.of(kind) }

spec fn ledger_excess(lines: [Line], kind: Kind) -> Int {
  max(-settle.outstanding(lines.map(line => line.balance(kind).account)), 0)
}

spec fn payroll_excess(a: Account) -> Int { max(a.payroll_paid.units - a.due.units, 0) }

// What has been paid beyond what's due, in cents.
spec fn surplus(lines: [Line], kind: Kind) -> Int {
  lines.sum(line => {
    a = line.balance(kind).account
    a.payroll_paid.units + a.adjusted.units - a.due.units
  })
}

// The figures of one kind add up over the lines as they do over its balances, and payroll's
// overpayments make up the difference between what has been paid and what's outstanding.
proof fn figures_balance(lines: [Line], kind: Kind, own: [Balance]) {
  require own == lines.map(line => line.balance(kind))

  spec outstanding = settle.outstanding(lines.map(line => line.balance(kind).account))
  claim outstanding == settle.outstanding(own.map(each => each.account))
  claim lines.sum(line => line.balance(kind).owed.units) == own.sum(each => each.owed.units)
  claim surplus(lines, kind) + outstanding
    == lines.sum(line => payroll_excess(line.balance(kind).account))

  if lines.size > 0 { figures_balance(lines[1..], kind, own[1..]) }
}
