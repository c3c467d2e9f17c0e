// Recalculates one employee's overtime from scratch, and sets it against what has been paid.
import ./bonus { Bonus }
import ./overtime { Policy }
import ./records { Approval, Employee, Week }
import ./settle { Account, Unsigned }
import ./sheet { Problem }
import ./units { Money }

// The part of one bonus that a week earned.
pub data Share { bonus: Text, amount: Unsigned }

// One workweek of a statement.
pub data Line { week: Week, shares: List<Share>, account: Account, owed: Money }

pub data Statement {
  employee: Text,
  lines: List<Line>,
  bonuses: List<Bonus>,
  latest_approval: Approval?,
}

pub fn total_of(shares: [Share]) -> Money {
  claim result.units == cents_in(shares)

  shares.sum(share => Money(share.amount))
}

spec fn cents_in(shares: [Share]) -> Int { shares.sum(share => share.amount.units) }

spec fn cents_from(name: Str, shares: [Share]) -> Int {
  shares.sum(share => if share.bonus == name { share.amount.units } else { 0 })
}

spec fn is_earned(share: Share, week: Week, bonuses: [Bonus]) -> Bool {
  any source in bonuses {
    source.name == share.bonus and bonus.was_earned_in(source, week.days)
  }
}

spec fn weekly_cents(name: Str, by_week: [List<Share>]) -> [Int] {
  by_week.map(shares => cents_from(name, shares))
}

// Returns the shares that each of the employee's weeks earned.
fn shares_by_week(employee: Employee) -> List<List<Share>> {
  claim if succeeds { result.size == employee.weeks.size }
  claim if succeeds {
    result.sum(shares => cents_in(shares)) == employee.bonuses.sum(earned => earned.amount.units)
  }

  claim if succeeds {
    every at, shares in result {
      every share in shares { is_earned(share, employee.weeks[at], employee.bonuses) }
    }
  }

  claim if succeeds {
    every earned in employee.bonuses {
      bonus.is_spread(
        earned,
        employee.weeks.map(week => week.days),
        weekly_cents(earned.name, result),
      )
    }
  }

  days = employee.weeks.map(week => week.days)
  var by_week = List.filled(days.size, List<Share>())
  for done, earned in employee.bonuses {
    invariant by_week.size == days.size
    invariant by_week.sum(shares => cents_in(shares))
      == employee.bonuses[..done].sum(b => b.amount.units)
    invariant every at, shares in by_week {
      every share in shares { is_earned(share, employee.weeks[at], employee.bonuses) }
    }

    invariant every at, b in employee.bonuses {
      if at < done {
        bonus.is_spread(b, days, weekly_cents(b.name, by_week))
      } else {
        every cents in weekly_cents(b.name, by_week) { cents == 0 }
      }
    }

    if earned.amount == 0 { continue }  // A canceled bonus needs no weeks.
    amounts = bonus.spread(earned, days) else {
      message = "{employee.name} has no hours from {earned.from} to {earned.to} to spread {earned.name} over"
      fail Problem { sheet: :bonuses, message }
    }

    add_shares(edit by_week, earned.name, amounts)
  }

  by_week
}

fn add_shares(edit by_week: List<List<Share>>, name: Str, amounts: [Money]) {
  proved require amounts.size == by_week.size and every amount in amounts { amount >= 0 }

  claim by_week.size == amounts.size
  claim by_week.sum(shares => cents_in(shares))
    == (old by_week).sum(shares => cents_in(shares)) + amounts.sum(amount => amount.units)
  claim every at, shares in by_week {
    every share in shares {
      (old by_week)[at].has(share) or (share.bonus == name and amounts[at] > 0)
    }
  }

  claim every other: Text {
    other == name or weekly_cents(other, by_week) == weekly_cents(other, old by_week)
  }

  claim if every cents in weekly_cents(name, old by_week) { cents == 0 } {
    weekly_cents(name, by_week) == amounts.map(amount => amount.units)
  }

  for at, amount in amounts {
    invariant by_week.sum(shares => cents_in(shares))
      == (old by_week).sum(shares => cents_in(shares)) + amounts[..at].sum(each => each.units)

    if amount > 0 { by_week[at].push(Share { bonus: name, amount }) }
  }
}

pub fn recalculate(employee: Employee, policy: Policy) -> Statement {
  claim if succeeds { result.employee == employee.name }
  claim if succeeds {
    result.bonuses == employee.bonuses and result.latest_approval == employee.latest_approval
  }

  // Every week is there, with its premium and all that has been paid for it.
  claim if succeeds {
    result.lines.size == employee.weeks.size and every at, line in result.lines {
      line.week == employee.weeks[at]
        and line.account.due == overtime.premium(line.week.days, total_of(line.shares), policy)
        and line.account.payroll_paid == line.week.premium.by_payroll
        and line.account.adjusted == line.week.premium.by_ledger
    }
  }

  claim if succeeds {
    result.lines.map(line => line.owed) == settle.owed(result.lines.map(line => line.account))
  }

  // The bonuses are all there, to the cent, and only in weeks that earned them.
  claim if succeeds {
    result.lines.sum(line => cents_in(line.shares))
      == employee.bonuses.sum(earned => earned.amount.units)
  }

  claim if succeeds {
    every line in result.lines {
      every share in line.shares { is_earned(share, line.week, employee.bonuses) }
    }
  }

  // That holds for each bonus by itself, and each week has its fair part.
  claim if succeeds {
    every earned in employee.bonuses {
      bonus.is_spread(
        earned,
        employee.weeks.map(week => week.days),
        result.lines.map(line => cents_from(earned.name, line.shares)),
      )
    }
  }

  // Every cent beyond what's due is reported as overpaid, and no other is. Nobody gets another
  // adjustment while the earlier ones have overpaid them.
  claim if succeeds {
    result.payroll_overpaid().units + result.ledger_overpaid().units
      == surplus(result.lines) + result.owed().units
  }

  claim if succeeds { result.owed() == 0 or result.ledger_overpaid() == 0 }

  shares = shares_by_week(employee)
  accounts = List.filled_by(shares.size, at => {
    week = employee.weeks[at]
    due = overtime.premium(week.days, total_of(shares[at]), policy)
    Account { due, payroll_paid: week.premium.by_payroll, adjusted: week.premium.by_ledger }
  })

  owed = settle.owed(accounts)
  lines = List.filled_by(shares.size, at => {
    Line { week: employee.weeks[at], shares: shares[at], account: accounts[at], owed: owed[at] }
  })

  proof figures_balance(lines)
  prove lines.sum(line => line.owed.units) == owed.sum(amount => amount.units)
  Statement {
    employee: employee.name,
    lines,
    bonuses: employee.bonuses,
    latest_approval: employee.latest_approval,
  }
}

pub fn Statement.owed(self) -> Money {
  claim result.units == @lines.sum(line => line.owed.units)

  @lines.sum(line => line.owed)
}

pub fn Statement.payroll_overpaid(self) -> Money {
  claim result.units
    == @lines.sum(line => max(line.account.payroll_paid.units - line.account.due.units, 0))

  @lines.sum(line => line.account.payroll_overpaid())
}

pub fn Statement.ledger_overpaid(self) -> Money {
  claim result.units == max(-settle.outstanding(@lines.map(line => line.account)), 0)

  settle.ledger_overpaid(@lines.map(line => line.account))
}

// What has been paid beyond what's due, in cents.
spec fn surplus(lines: [Line]) -> Int {
  lines.sum(
    line => line.account.payroll_paid.units + line.account.adjusted.units - line.account.due.units
  )
}

proof fn figures_balance(lines: [Line]) {
  claim surplus(lines) + settle.outstanding(lines.map(line => line.account))
    == lines.sum(line => max(line.account.payroll_paid.units - line.account.due.units, 0))

  if lines.size > 0 { figures_balance(lines[1..]) }
}
