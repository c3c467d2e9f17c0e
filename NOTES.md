# Notes

## Open questions about the spec
- Should two ledger rows both count if just a no-break or zero-width space around the name tells their
  employees apart? The first version took those for two people, so one approval could have written
  both for the same week, and then the two halves of rule 16 clash. They name one employee today, so
  the later is refused as a repeat. If both were paid, merge them into one row with their total.

## Rules that must always hold
1. Nothing is paid twice. Every earlier adjustment counts as paid, so after an approval the same
   records owe nothing more with the same options. That includes adjustments for the weeks that
   `--from` leaves out.
2. Nobody is left short. After an approval, an employee has had at least the overtime that's due,
   and no money is ever taken back. After one with `--back-pay`, they've also had at least the wages
   due for their checked weeks, which are those with a row in wages.csv. After one with `--from`,
   all that they can still lack is what's owed for earlier weeks, and a run without it offers that.
3. A bonus is spread only over the weeks in which it was earned, and its shares add up to the cent,
   even after it's revised.
4. A raise affects only the hours from its effective date onward.
5. A week's overtime is the extra fraction of its regular rate for each hour beyond the threshold,
   to the nearest cent.
6. The ledger only grows, only by what the clerk previewed and approved, and by all of an approval
   or none of it. An approval's premium and back pay are recorded together.
7. A warning changes no figure, approval code or exit code, and never stops an approval. `approve`
   prints none.
8. Each warning is printed whenever its rule says so, and at no other time.
9. Back pay and premium never count toward each other. The premium's figures are the same with or
   without `--back-pay`, whatever back pay was approved.
10. No back pay is ever offered for a week without a row in wages.csv.
11. A week's wages due are each day's hours at that day's rate, without bonuses, added up and rounded
    once to the nearest cent. A half cent goes up.
12. With `--from`, nothing is ever offered or recorded for a week before the one that holds its date.
13. `--from` changes no week's figures, and isn't remembered. An included week is owed just what a run
    without the option would offer for it.
14. An approval never pays by records that were corrected before it was ready to save.
15. `--from` never calls more money overpaid than a run without it does.
16. Every ledger that the program wrote still opens, and a repeated ledger row never counts twice.

## Other rules
- Names have to match exactly, in case and accents too, apart from the spaces around them, which
  include no-break and zero-width ones. Bonuses with different names are different bonuses.
- Columns can be in any order and any case, and extra ones are ignored, but no two can have the same
  name. Files are UTF-8, with lines that end in LF or CR LF. A line of just spaces is refused.
- A second row for the same day's hours, the same rate date or the same bonus is refused.
- Hours on a day with no rate yet are refused, and so is a bonus above 0 with no work in its period.
- A payment other than 0, in payments.csv or wages.csv, or a ledger row of either kind, is refused
  unless it names the first day of a week in which that employee has a row of hours. A row of 0 hours
  will do. A payment of 0.00 that names no such week is accepted, and is for no week. A back pay row
  is held to this even without `--back-pay`.
- A week can't have had more premium recovered than payroll and the ledger paid in premium for it,
  and the same goes for its wages and back pay.
- wages.csv is only read with `--back-pay`, and then a missing one is exit 2.
- A ledger row is back pay if `threshold` and `extra` are both blank, and is refused if just one is.
  With `--back-pay`, a back pay row is refused unless its week has a row in wages.csv.
- Approvals of both kinds share one series of numbers, with or without `--back-pay`. An approval's
  back pay rows follow all of its premium rows.
- The approval code digests a line for each week of premium, and then a like line for each week of
  back pay, with a tab and `wages` before its end. "Nothing is owed" means neither kind.
- With `--back-pay`, the table of wages has every included employee, but counts only checked weeks.
  The receipt has a column for each kind, and lists those with anything to be paid, in order of name.
- A ledger that's missing or has no header is refused, and one that's a symbolic link can't be saved.
- A mistake in any file stops the command, even with `--employee` or `--from`. The exception is a
  bonus that can't be spread, which only stops a command that includes its employee.
- With `--from`, the tables, their notes, the code and the receipt count only included weeks. An
  employee who has none keeps a row of zeros.
- If the workweek that holds the date of `--from` starts before the year 0, every week is included,
  and the second line gives that date itself.
- `preview` and `explain` print five kinds of warning, in the order below. Within a kind, employees
  are in the table's order. The first four are only for employees that the command includes.
  With `--from`, the second and fourth count only included weeks, the first names only an included
  week, and the rest ignore it.
  1. Other numbers: the employee's latest approval used another threshold or fraction, by value, even
     if nothing is owed. The latest is their premium row in the ledger with the highest approval
     number, and the later row on a tie. If it used the same numbers, the warning is for the earliest
     week, if any, that's offered some premium and whose own latest premium row has other numbers.
  2. No payment: weeks that are owed some premium have no row of the employee's in payments.csv. It
     counts them and gives the earliest. Any row that names the week's first day will do, even one of
     0.00, but a ledger row won't.
  3. Missing hours: a bonus above 0 starts before the employee's own first workweek with a row of
     hours, or ends after their last. A row of 0 hours counts, and a missing week between two others
     is taken as leave. One employee's bonuses are in the order of their rows.
  4. Unchecked wages, only with `--back-pay`: weeks of more than 0 hours have no row of the employee's
     in wages.csv. It counts them and gives the earliest.
  5. A name has a rate or a bonus but no hours, whoever the command includes.
- One threshold and fraction apply to all the weeks of a run, even those that were approved with
  others. A fraction above 1 is refused.
- A recovery repays payroll's overpayment first, if the ledger overpaid the same week too.
- If earlier adjustments cover only part of what's unpaid, the rest is recorded for the earliest
  weeks. This and the rule above go for back pay too.
- Approving when nothing is owed records nothing and succeeds, whatever the code, unless the records
  change while it works.
- The records have changed while approving if a file that it uses, even the ledger, has any other
  bytes or is gone. One that it can't read again for another reason is exit 2, and nothing is recorded.
- The ledger's times are in UTC. No other date is compared with today's.
- Hours, rates and the extra fraction have up to four decimal places, and may have zeros after those.
  Money has two, and a third is refused even if it's 0, as it is in the ledger's `amount` and `due`.
- A day has at most 24 hours, a rate is at most a million, and one sum of money at most a billion.
