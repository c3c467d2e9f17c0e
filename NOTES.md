# Notes

## Open questions about the spec
None.

## Rules that must always hold
1. Nothing is paid twice. Every earlier adjustment counts as paid, so after an approval the same
   records owe nothing more.
2. Nobody is left short. After an approval, an employee has had at least the overtime that's due,
   and no money is ever taken back.
3. A bonus is spread only over the weeks in which it was earned, and its shares add up to the cent,
   even after it's revised.
4. A raise affects only the hours from its effective date onward.
5. A week's overtime is the extra fraction of its regular rate for each hour beyond the threshold,
   to the nearest cent.
6. The ledger only grows, only by what the clerk previewed and approved, and by all of an approval
   or none of it.
7. A warning changes no figure, approval code or exit code, and never stops an approval. `approve`
   prints none.
8. Each warning is printed whenever its rule says so, and at no other time.

## Other rules
- Names have to match exactly, in case and accents too, apart from the spaces around them, which
  include no-break and zero-width ones. Bonuses with different names are different bonuses.
- Columns can be in any order and any case, and extra ones are ignored, but no two can have the same
  name. Files are UTF-8, with lines that end in LF or CR LF. A line of just spaces is refused.
- A second row for the same day's hours, the same rate date or the same bonus is refused.
- Hours on a day with no rate yet are refused, and so is a bonus above 0 with no work in its period.
- A payment other than 0, or an adjustment, is refused unless it names the first day of a week in
  which that employee has a row of hours. A row of 0 hours will do.
- A week can't have had more recovered than payroll and the ledger paid for it.
- A ledger that's missing or has no header is refused, and one that's a symbolic link can't be saved.
- A mistake in any file stops the command, even with `--employee`. The exception is a bonus that
  can't be spread, which only stops a command that includes its employee.
- `preview` and `explain` print four kinds of warning, in the order below. Within a kind, employees
  are in the table's order. The first three are only for employees that the command includes.
  1. Other numbers: the employee's latest approval used another threshold or fraction, by value, even
     if nothing is owed. The latest is their ledger row with the highest approval number, and the
     later row on a tie.
  2. No payment: weeks that are owed something have no row of the employee's in payments.csv. It
     counts them and gives the earliest. Any row that names the week's first day will do, even one of
     0.00, but a ledger row won't. A row of 0.00 with another date is accepted, and is for no week.
  3. Missing hours: a bonus above 0 starts before the employee's own first workweek with a row of
     hours, or ends after their last. A row of 0 hours counts, and a missing week between two others
     is taken as leave. One employee's bonuses are in the order of their rows.
  4. A name has a rate or a bonus but no hours, whoever the command includes.
- One threshold and fraction apply to all the weeks of a run, even those that were approved with
  others. A fraction above 1 is refused.
- A recovery repays payroll's overpayment first, if the ledger overpaid the same week too.
- If earlier adjustments cover only part of what's unpaid, the rest is recorded for the earliest
  weeks.
- Approving when nothing is owed records nothing and succeeds, whatever the code.
- The ledger's times are in UTC. No other date is compared with today's.
- Hours, rates and the extra fraction have up to four decimal places, and money has two. A day has at
  most 24 hours, a rate is at most a million, and one sum of money at most a billion.
