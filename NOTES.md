# Notes

## Open questions about the spec
- **Is straight-time back pay part of what's owed?** Taken as no. The spec speaks of recalculating
  overtime, so "overtime" here is the extra fraction alone. A backdated raise also earns ordinary
  back pay on every hour, which payroll has to pay separately.
- **May an overpayment in one week cover another week?** Taken as: only if it came from this
  program's ledger. Otherwise a bonus whose dates are corrected would earn its overtime twice. What
  payroll overpaid is reported, and never reduces what another week is owed.
- **Can the extra fraction be above 1?** Taken as no, so that 1.5, typed for "time and a half", is
  refused and doesn't triple the premium.

## Rules that must always hold
1. Nothing is paid twice. Every earlier adjustment counts as paid, so after an approval the same
   records owe nothing more.
2. Nobody is left short. After an approval, an employee has had at least the overtime that's due,
   and no money is ever taken back.
3. A bonus is spread only over the weeks in which it was earned, and its shares add up to the cent,
   even after it's revised.
4. A raise affects only the hours from its effective date onward.
5. A week's overtime is the extra fraction of its regular rate for each hour beyond the threshold,
   to the nearest cent.
6. The ledger only grows, only by what the clerk previewed and approved, and by all of an approval
   or none of it.

## Other rules
- Names have to match exactly, in case and accents too, apart from the spaces around them, which
  include no-break and zero-width ones. Bonuses with different names are different bonuses.
- Columns can be in any order and any case, and extra ones are ignored. Files are UTF-8.
- A second row for the same day's hours, the same rate date or the same bonus is refused.
- Hours on a day with no rate yet are refused, and so is a bonus above 0 with no work in its period.
- A payment other than 0, or an adjustment, is refused unless it names the first day of a week in
  which that employee has a row of hours. A row of 0 hours will do.
- A week can't have had more recovered than payroll and the ledger paid for it.
- A missing or emptied ledger is refused, and never taken for a new one.
- A mistake in any file stops the command, even with `--employee`. The exception is a bonus that
  can't be spread, which only stops a command that includes its employee.
- A preview warns of a name that has no hours, and of a bonus whose period has weeks before or after
  all of hours.csv. Neither stops an approval.
- If earlier adjustments cover only part of what's unpaid, the rest is recorded for the earliest
  weeks.
- Approving when nothing is owed records nothing and succeeds, whatever the code.
- The ledger's times are in UTC. No other date is compared with today's.
- Hours, rates and the extra fraction have up to four decimal places, and money has two. A day has at
  most 24 hours, a rate is at most a million, and one sum of money at most a billion.
