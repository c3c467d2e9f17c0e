# Notes

## Rules that must always hold
1. Nothing is paid twice. Every earlier adjustment counts as paid, so after an approval the same
   records owe nothing more with the same options.
2. Nobody is left short, and no money is ever taken back. After an approval, an employee has had at
   least the overtime that's due. After one with `--back-pay`, they've also had at least the wages due
   for their checked weeks, which are those with a row in wages.csv. Rule 10 says what `--from` leaves.
3. A bonus is spread only over the weeks in which it was earned, and its shares add up to the cent,
   even after it's revised.
4. A raise affects only the hours from its effective date onward.
5. A week's overtime is the extra fraction of its regular rate for each hour beyond the threshold,
   to the nearest cent.
6. Back pay is only ever offered for a checked week. Its wages due are each day's hours at that day's
   rate, without bonuses, added up and rounded once to the nearest cent. A half cent goes up.
7. Back pay and premium never count toward each other. The premium's figures are the same with or
   without `--back-pay`, whatever back pay was approved.
8. The ledger only grows, and only by what the clerk previewed and approved, never by records that were
   corrected before the approval was ready to save. It gains all of an approval, with both its premium
   and its back pay, or none of it.
9. `preview` and `explain` print each warning whenever its rule says so, and at no other time, and
   `approve` prints none. A warning changes no figure, approval code or exit code, and never stops an
   approval.
10. `--from` leaves out the weeks before the one that holds its date, and isn't remembered.
    - Nothing is ever offered or recorded for those weeks, but their adjustments still count as paid.
    - It changes no week's figures. An included week is owed just what a run without the option would
      offer for it, and it never calls more money overpaid than that run does.
    - After an approval, all that an employee can still lack is what's owed for the earlier weeks, and
      a run without the option offers that.
11. A repeated ledger row never counts twice, and every ledger that the program wrote still opens, with
    one exception. The first version took two names for two people if just a no-break or zero-width
    space around one told them apart, so one approval could have written a row for each in the same
    week. Those two rows are refused as a repeat. If both were paid, merge them into one row with their
    total.

## Other rules

### Reading the files
- Names have to match exactly, in case and accents too, apart from the spaces around them, which
  include no-break and zero-width ones. Bonuses with different names are different bonuses.
- Columns can be in any order and any case, and extra ones are ignored, but no two can have the same
  name. Files are UTF-8, with lines that end in LF or CR LF. A line of just spaces is refused.
- Hours, rates and the extra fraction have up to four decimal places, and may have zeros after those.
- A day has at most 24 hours, a rate is at most a million, one sum of money is at most a billion, and
  the extra fraction is at most 1.
- A second row for the same rate date or the same bonus is refused.
- Hours on a day with no rate yet are refused, and so is a bonus above 0 with no work in its period.
- A payment other than 0, in payments.csv or wages.csv, or a ledger row of either kind, is refused
  unless it names the first day of a week in which that employee has a row of hours. A row of 0 hours
  will do. A payment of 0.00 that names no such week is accepted, and is for no week. A back pay row
  is held to this even without `--back-pay`.
- A week can't have had more premium recovered than payroll and the ledger paid in premium for it,
  and the same goes for its wages and back pay.
- A ledger is refused if it's missing, has no header, or has a row in which just one of `threshold` and
  `extra` is blank.
- A mistake in any file stops the command, even with `--employee`. The exception is a bonus that can't
  be spread, which only stops a command that includes its employee.

### Figures and tables
- A recovery of either kind repays payroll's overpayment first, if the ledger overpaid the same week too.
- With `--back-pay`, the table of wages has every included employee, but counts only checked weeks.
  The receipt lists those with anything to be paid, in order of name. "Nothing is owed" means neither
  kind.
- With `--from`, an employee who has no included week keeps a row of zeros. If the workweek that holds
  its date starts before the year 0, every week is included, and the second line gives that date itself.

### Approving
- The approval code digests a line for each week of premium that's offered, and then a like line for
  each week of back pay, with a tab and `wages` before its end.
- Approving when nothing is owed records nothing and succeeds, whatever the code, unless the records
  change while it works.
- The records have changed while approving if a file that it uses, even the ledger, has any other
  bytes or is gone. One that it can't read again for another reason is exit 2, and nothing is recorded.
- Approvals of both kinds share one series of numbers, with or without `--back-pay`.
- New rows follow the ledger's own order of columns and its line endings. A ledger that's a symbolic
  link can't be saved.
- The ledger's times are in UTC. No other date is compared with today's.

### Warnings
There are five kinds, which are printed in this order. Within a kind, employees are in the table's
order. The first four are only for employees that the command includes. With `--from`, the first names
only an included week, the second and fourth count only included weeks, and the others ignore it.

1. Other numbers: the employee's latest approval used another threshold or fraction, by value, even
   if nothing is owed. The latest is their premium row in the ledger with the highest approval
   number, and the later row on a tie. If it used the same numbers, the warning is for the earliest
   week, if any, that's offered some premium and whose own latest premium row has other numbers.
2. No payment: weeks that are owed some premium have no row of the employee's in payments.csv. It
   counts them and gives the earliest. Any row that names the week's first day will do, even one of
   0.00, but a ledger row won't.
3. Missing hours: a bonus above 0 starts before the employee's own first workweek with a row of
   hours, or ends after their last. A row of 0 hours counts, and a missing week between two others
   is taken as leave. One employee's bonuses are in the order of their rows.
4. Unchecked wages, only with `--back-pay`: weeks of more than 0 hours have no row of the employee's
   in wages.csv. It counts them and gives the earliest.
5. No hours: a name has a rate or a bonus but no hours, whoever the command includes.
