# Notes

## Open questions about the spec
- **Is straight-time back pay part of what's owed?** Taken as no. The spec speaks of recalculating
  overtime, so "overtime" here is the extra fraction alone. A backdated raise also earns ordinary
  back pay on every hour, which payroll has to pay separately.
- **May an overpayment in one week cover another week?** Taken as: only if it came from this
  program's ledger. Otherwise a bonus whose dates are corrected would earn its overtime twice. What
  payroll overpaid is reported, and never reduces what another week is owed.
- **Can the extra fraction be above 1?** Taken as no, so that 1.5, typed for "time and a half", is
  refused and doesn't triple the premium.
- **Should lost records of what was paid be noticed?** Taken as: only a ledger that's missing, or has
  lost its header. If its rows are deleted, or `init` makes a new ledger.csv or payments.csv in place
  of a lost one, that money is owed again. Noticing it would take a second record, kept elsewhere.
- **Should missing hours stop a bonus?** Taken as no, since they look like a late start or leave. The
  whole bonus goes to the weeks that are there, which can overpay. There's no warning if another
  employee's hours reach both ends of its period. The clerk could be made to give every week a row.
- **Can the threshold or the fraction change over time?** Taken as no. Each run applies its two
  numbers to every week, even those that the ledger shows were approved with others. So a new policy
  needs a new folder. They could have effective dates, as rates do.
- **Will payments.csv ever include this program's adjustments?** Taken as no. If an export from
  payroll does, they count twice, and later overtime is short by that much. A column could mark them.
- **Which overpayment does a recovery repay?** Taken as payroll's first, if the ledger overpaid the
  same week too. What's left of the ledger's then counts toward other weeks. The row could say which.

## Rules that must always hold
1. Nothing is paid twice. Every earlier adjustment counts as paid, so after an approval the same
   records owe nothing more.
2. Nobody is left short. After an approval, an employee has had at least the overtime that's due,
   and no money is ever taken back.
3. A bonus is spread only over the weeks in which it was earned, and its shares add up to the cent,
   even after it's revised.
4. A raise affects only the hours from its effective date onward.
5. A week's overtime is the extra fraction of its regular rate for each hour beyond the threshold,
   to the nearest cent.
6. The ledger only grows, only by what the clerk previewed and approved, and by all of an approval
   or none of it.

## Other rules
- Names have to match exactly, in case and accents too, apart from the spaces around them, which
  include no-break and zero-width ones. Bonuses with different names are different bonuses.
- Columns can be in any order and any case, and extra ones are ignored, but no two can have the same
  name. Files are UTF-8, with lines that end in LF or CR LF. A line of just spaces is refused.
- A second row for the same day's hours, the same rate date or the same bonus is refused.
- Hours on a day with no rate yet are refused, and so is a bonus above 0 with no work in its period.
- A payment other than 0, or an adjustment, is refused unless it names the first day of a week in
  which that employee has a row of hours. A row of 0 hours will do.
- A week can't have had more recovered than payroll and the ledger paid for it.
- A ledger that's missing or has no header is refused, and one that's a symbolic link can't be saved.
- A mistake in any file stops the command, even with `--employee`. The exception is a bonus that
  can't be spread, which only stops a command that includes its employee.
- A preview warns of a name that has no hours, and of a bonus whose period has weeks before or after
  all of hours.csv. Neither stops an approval.
- If earlier adjustments cover only part of what's unpaid, the rest is recorded for the earliest
  weeks.
- Approving when nothing is owed records nothing and succeeds, whatever the code.
- The ledger's times are in UTC. No other date is compared with today's.
- Hours, rates and the extra fraction have up to four decimal places, and money has two. A day has at
  most 24 hours, a rate is at most a million, and one sum of money at most a billion.
