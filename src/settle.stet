// Decides what one employee is still owed, from what each week is due and what has been paid.
//
// What payroll paid counts only toward its own week. The ledger's adjustments count toward all of
// the employee's weeks, so that correcting a bonus's dates doesn't pay its overtime again.
import ./units { Money }

pub type Unsigned = Money where it >= 0

// The two kinds of pay are settled alike, but never count toward each other. What the ledger pays
// toward wages is called back pay.
pub type Kind = premium | wages

// One week's premium, or its wages. `adjusted` is what the ledger has paid toward that.
pub data Account { due: Unsigned, payroll_paid: Money, adjusted: Unsigned }

// What the ledger has yet to pay for this week. It's negative if the ledger has paid too much.
pub fn Account.gap(self) -> Money { max(@due - @payroll_paid, 0) - @adjusted }

pub fn Account.payroll_overpaid(self) -> Money {
  claim result.units == max(@payroll_paid.units - @due.units, 0)

  max(@payroll_paid - @due, 0)
}

// What the ledger has paid beyond what all of the weeks together now need.
pub fn ledger_overpaid(accounts: [Account]) -> Money {
  claim result.units == max(-outstanding(accounts), 0)

  max(-accounts.sum(account => account.gap()), 0)
}

// In cents: what payroll left unpaid, less the adjustments.
spec fn gap_of(a: Account) -> Int {
  max(a.due.units - a.payroll_paid.units, 0) - a.adjusted.units
}

pub spec fn outstanding(accounts: [Account]) -> Int { accounts.sum(a => gap_of(a)) }

spec fn lacking(accounts: [Account]) -> Int { accounts.sum(a => max(gap_of(a), 0)) }

spec fn portion(accounts: [Account], at: Int) -> Int {
  require 0 <= at < accounts.size

  max(min(gap_of(accounts[at]), outstanding(accounts) - lacking(accounts[..at])), 0)
}

// Returns what to pay for each week. If earlier adjustments cover some of the gaps, it's the
// earliest weeks that are paid.
pub fn owed(accounts: [Account]) -> List<Money> {
  claim result.size == accounts.size
  claim result.sum(amount => amount.units) == max(outstanding(accounts), 0)

  // No money is taken back, and no payment takes a week above what it's due.
  claim every at, a in accounts {
    result[at] == 0 or 0 < result[at] <= a.due - a.payroll_paid - a.adjusted
  }

  // A week gets what's left once the earlier ones have all that they lack.
  claim every at in 0..accounts.size { result[at].units == portion(accounts, at) }

  // Nobody is left short.
  claim result.sum(amount => amount.units)
    >= accounts.sum(a => a.due.units - a.payroll_paid.units - a.adjusted.units)

  var left = Money.units(max(accounts.sum(account => account.gap().units), 0))
  var amounts = List<Money>()
  for at, account in accounts {
    invariant amounts.size == at and 0 <= left.units <= accounts[at..].sum(a => max(gap_of(a), 0))
    invariant amounts.sum(amount => amount.units) + left.units == max(outstanding(accounts), 0)
    invariant left.units == max(outstanding(accounts) - lacking(accounts[..at]), 0)
    invariant every done in 0..at { amounts[done].units == portion(accounts, done) }

    amount = min(max(account.gap(), 0), left)
    amounts.push(amount)
    left -= amount
  }

  amounts
}

// Once the ledger holds what was owed, the same records owe nothing more.
pub proof fn nothing_is_paid_twice(before: [Account], paid: [Money], after: [Account]) {
  require paid.size == before.size, after.size == before.size
  require every at, was in before {
    after[at].due == was.due
      and after[at].payroll_paid == was.payroll_paid
      and after[at].adjusted == was.adjusted + paid[at]
  }

  claim if paid == owed(before) { owed(after).all(amount => amount == 0) }

  payments_close_gaps(before, paid, after)
}

// Once the ledger holds what was owed from the week at `first` on, those weeks owe nothing more,
// and each earlier one is owed just what it was.
pub proof fn earlier_weeks_stay_owed(
  before: [Account],
  offered: [Money],
  first: Int,
  after: [Account],
) {
  require offered.size == before.size, after.size == before.size, 0 <= first <= before.size
  require after[..first] == before[..first]
  require every at in first..before.size {
    after[at].due == before[at].due
      and after[at].payroll_paid == before[at].payroll_paid
      and after[at].adjusted == before[at].adjusted + offered[at]
  }

  claim if offered == owed(before) {
    every at, amount in owed(after) {
      amount == if at < first { offered[at] } else { 0 }
    }
  }

  if every at in 0..before.size { offered[at].units == portion(before, at) } {
    later_payments_add_up(before, first, after)
    prove outstanding(after) == min(outstanding(before), lacking(before[..first]))
    prove every at in 0..first { portion(after, at) == portion(before, at) }
    prove every at in first..before.size { portion(after, at) == 0 }
  }
}

proof fn later_payments_add_up(before: [Account], first: Int, after: [Account]) {
  require 0 <= first <= before.size, after.size == before.size
  require every at in first..before.size {
    gap_of(after[at]) == gap_of(before[at]) - portion(before, at)
  }

  decreases before.size - first

  claim outstanding(before[first..]) - outstanding(after[first..])
    == max(outstanding(before) - lacking(before[..first]), 0)

  if first < before.size { later_payments_add_up(before, first + 1, after) }
}

proof fn payments_close_gaps(before: [Account], paid: [Money], after: [Account]) {
  require paid.size == before.size, after.size == before.size
  require every at, was in before { gap_of(after[at]) == gap_of(was) - paid[at].units }

  claim outstanding(after) == outstanding(before) - paid.sum(amount => amount.units)

  if before.size > 0 { payments_close_gaps(before[1..], paid[1..], after[1..]) }
}
