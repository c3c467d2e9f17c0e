# overtime

When a raise is backdated or a bonus arrives late, the overtime that payroll has already paid may be
too low. `overtime` is a terminal command that a payroll clerk runs on a folder of CSV files, to find
out by how much. It previews what each employee is still owed, explains it week by week, and records
the adjustments that the clerk approves in a ledger, so that later runs count them as paid.

It deals with the overtime **premium**, which is the extra fraction of the regular rate (the "half"
in "time and a half"), and with `--back-pay`, the ordinary **wages** too. The bonuses themselves and
taxes are left to payroll.

## Running it

From the top of this project, build the program and copy the example's files. In them, Ann has had a
backdated raise and a bonus.

    stet build && cp tmp/main tmp/overtime && PATH=$PWD/tmp:$PATH
    rm -rf tmp/pay && cp -R example tmp/pay

Preview what's owed if each hour beyond 40 in a week earns an extra half of the regular rate.

    overtime preview tmp/pay --threshold 40 --extra 0.5

The preview prints:

    Hours beyond 40 earn an extra 0.5 of the regular rate. Workweeks start on monday.

    Employee  Premium due  Payroll paid  Adjusted  Overpaid   Owed
    Ann            188.78        150.00      0.00      0.00  38.78
    Bo              36.00         40.00      0.00      4.00   0.00
    Total          224.78        190.00      0.00      4.00  38.78

    Bo: payroll overpaid 4.00, which isn't deducted from other weeks.

    To record this, run approve with the same options and --code 99a056c504

`explain` shows the arithmetic for each week. When the figures look right, run `approve` with the
preview's code.

    overtime explain tmp/pay --threshold 40 --extra 0.5 --employee Ann
    overtime approve tmp/pay --threshold 40 --extra 0.5 --code 99a056c504

The approval adds its rows to ledger.csv, and prints what to pay:

    Recorded approval 1 in ledger.csv.

    Employee  To pay
    Ann        38.78
    Total      38.78

Another preview now says that nothing is owed. To start on your own records, run `overtime init FOLDER`
and fill in [the files](#the-files) that it creates.

`approve` records nothing if what's owed has changed since the preview that printed the code.
`--week-start sunday` moves the workweek, and `--employee NAME`, which can be repeated, limits a
command to some employees. The exit code is 1 if the records or the code are refused, 2 for a bad
option or a file that can't be read or saved, and 3 if output was lost. A closed pipe ends any command
but `approve` quietly, with 141.

An approval waits for any other, and goes by the files as they are once that wait is over. It reads
them again when it's ready to save. If one that it uses has different contents, it records nothing,
says that the records changed and exits with 1. **A change in the last instant can be missed,** between
that last read and the save, so finish your corrections before you approve.

An approval that fails or is killed may still have been recorded. Run it again, and if nothing is owed
by then, its rows in ledger.csv say what to pay.

## Back pay

A backdated raise owes ordinary wages too. With `--back-pay`, each command also checks the weeks that
have a row in wages.csv, and one code and one approval cover both kinds of pay.

    rm -rf tmp/both && cp -R example tmp/both

    overtime preview tmp/both --threshold 40 --extra 0.5 --back-pay
    overtime explain tmp/both --threshold 40 --extra 0.5 --back-pay --employee Ann
    overtime approve tmp/both --threshold 40 --extra 0.5 --back-pay --code b2aa86340d

After the premium's table and notes, the preview prints:

    Employee  Wages due  Payroll paid  Adjusted  Overpaid    Owed
    Ann         2930.00       2700.00      0.00      0.00  230.00
    Bo           792.00        800.00      0.00      8.00    0.00
    Total       3722.00       3500.00      0.00      8.00  230.00

    Bo: payroll overpaid 8.00 in wages, which isn't deducted from other weeks.

    To record this, run approve with the same options and --code b2aa86340d

The approval prints:

    Recorded approval 1 in ledger.csv.

    Employee  Premium  Back pay  To pay
    Ann         38.78    230.00  268.78
    Total       38.78    230.00  268.78

**Back pay is never copied into wages.csv,** by the program or by you. The ledger already counts it as
paid. Without the option, wages.csv isn't read, and back pay counts toward no figure. In an older
folder, `init` adds wages.csv and keeps the other files.

## Only the weeks from a date

`--from DATE` limits a command to the whole workweek that holds that date, and all later ones. It works
with the other options.

    rm -rf tmp/recent && cp -R example tmp/recent

    overtime preview tmp/recent --threshold 40 --extra 0.5 --from 2026-01-14
    overtime explain tmp/recent --threshold 40 --extra 0.5 --from 2026-01-14
    overtime approve tmp/recent --threshold 40 --extra 0.5 --from 2026-01-14 --code 6913253cfc

The preview prints:

    Hours beyond 40 earn an extra 0.5 of the regular rate. Workweeks start on monday.
    Only the weeks from 2026-01-12 on are included.

    Employee  Premium due  Payroll paid  Adjusted  Overpaid   Owed
    Ann             64.26         50.00      0.00      0.00  14.26
    Bo               0.00          0.00      0.00      0.00   0.00
    Total           64.26         50.00      0.00      0.00  14.26

    To record this, run approve with the same options and --code 6913253cfc

The option isn't remembered, and forgives nothing. A later run without it offers the 24.52 that Ann is
still owed for her first week.

The earlier weeks are still read and worked out. So a mistake in them stops the command, they keep
their shares of bonuses, and an adjustment that one of them no longer needs can cover an included week,
as `explain` shows. The tables and their notes count only included weeks, but an adjustment that's
covering an earlier week isn't called overpaid. What adjustments or back pay overpaid is the smaller of
the included weeks' figure and that of a run without the option.

## Warnings

An approval is never taken back, so `preview` and `explain` point out likely slips. A warning changes
no figure or code, and never stops an approval. NOTES.md has the exact rules.

| It warns that | If that's no slip |
|-|-|
| An employee was last approved with another `--threshold` or `--extra`, or else a week that's offered some premium was, and then the earliest is named. A run's numbers reprice every past week. | Approve it. For a policy that only applies from now on, start a new folder, since `--from` isn't remembered. |
| A week that's owed some premium has no row in payments.csv. | Add a row of 0.00, to say that payroll paid nothing. |
| A bonus covers weeks before or after its employee's hours, so all of it goes to the weeks that are there. A gap between two weeks is taken as leave. | Add a row of 0 hours in the bonus's first or last week. That day needs a rate too. |
| With `--back-pay`, a week that was worked has no row in wages.csv, so its wages weren't checked. | Ignore it, or add what payroll paid. A row of 0.00 means that all of the week's wages are owed. |
| A name has a rate or a bonus but no hours, and may be misspelled. | Ignore it. |

Only the ledger's premium rows say which numbers were used. So **a week with no premium row can't get
the warning that it's repriced,** even if an earlier run with other numbers found that it was owed nothing.

## The files

`overtime init FOLDER` creates these CSV files. Dates are written as 2026-01-05. A sum of money has at
most two decimal places and no thousands separator, so `1.000` is refused.

| File | Columns | |
|-|-|-|
| hours.csv | employee, date, hours | Each day that was worked has one row. |
| rates.csv | employee, effective, rate | The hourly rate applies from that date on. A raise is a new row. |
| bonuses.csv | employee, bonus, from, to, amount, method | `bonus` is its name, and `from` and `to` are the first and last days that earned it. To revise one, change its row. |
| payments.csv | employee, week, premium | `premium` is the premium alone that payroll paid. `week` is the workweek's first date. Rows add up, and a negative one is money that was recovered. |
| wages.csv | employee, week, wages | `wages` is the straight-time pay that payroll paid for all of the week's hours, without premium or bonuses. It follows the rules of payments.csv. |
| ledger.csv | | `approve` writes it. Each row's `amount` is money to pay. A row whose `threshold` and `extra` are blank is back pay. A second row with the same approval number, employee, week and kind is refused, whatever its amount. |

Keep the hours of every week that a payment, an adjustment or a bonus covers, and the wages of every
week that has had back pay. There are three slips that the program can't notice:

- **Deleted ledger rows.** What they paid is owed again.
- **A ledger that `init` made anew,** in place of a lost one. All that the old one paid is owed again,
  so restore it from a backup.
- **Adjustments copied into payments.csv, or back pay into wages.csv.** They already count as paid,
  so they then count twice, and later overtime or back pay is short by that much.

## Limits

- A payment that's pasted twice counts twice, and so does a bonus that's entered under two names.
- A raise with a mistyped year gets no warning. An unquoted `1,000.00` can be read as 1.00 if the
  file's header ends in a spare column.
- If payroll paid a bonus's overtime and the bonus then moves, that overtime is offered again, and the
  first payment is reported as overpaid.
- With `--from`, only `explain` says when an earlier week's adjustment covers an included week.
- A file can't be a link to somewhere outside the folder. A copy of the folder has a ledger of its own,
  so approving in both pays twice.

## How it works out what's owed

- A week's **regular rate** is each day's hours at that day's rate, plus the week's shares of bonuses,
  divided by the week's hours.
- Its **premium** is the regular rate × `--extra` × the hours beyond `--threshold`. It's rounded once
  for each week, to the nearest cent, and a half cent goes up.
- A **bonus** whose method is `hours`, or blank, is spread in proportion to the hours worked in its
  period. `weeks` spreads it equally over the weeks with any work in that period. Odd cents go to the
  weeks that lost most by rounding down, and then to the earlier ones.
- An employee is **owed** what payroll left unpaid in each week, less all of their earlier adjustments.
  With `--from`, it's the included weeks' part of that.
- **Overpayments** are reported and never taken back. What payroll overpaid doesn't reduce another
  week. An adjustment that its own week no longer needs does, so moving a bonus doesn't pay that
  adjustment twice.
- A week's **wages due** are each day's hours at that day's rate, without bonuses, rounded once as the
  premium is. They're owed and overpaid by the two rules above, but apart from the premium, so neither
  ever counts toward the other.

## What's proved and what's tested

The proofs go from the rows that the CSV library finds in the files to the figures and the ledger
entries that are worked out from them. They cover every run that accepts the records and finishes (one
that would overflow stops the program).

They can't tell that a file is damaged if it's still valid CSV. One that was cut short at the end of a
row, or within a row's last number, is taken as it stands. Two stray quotes can turn the rows between
them into one cell.

**Proved:**

- **Rows.** Records are only accepted if each file can be read to its end, and no row is skipped
  unless it's wholly blank.
- **Hours.** Each row lands once, in its employee's workweek that holds its date. Its day carries
  the latest of that employee's rates that had taken effect, so a raise reaches no earlier hours.
  Records with two rows for the same employee and day aren't accepted.
- **Payments.** What a week counts as premium paid is the sum of the rows that name it in payments.csv,
  and of the ledger's premium rows. Its wages paid come likewise from wages.csv and the back pay rows
  alone. If any of those sums isn't 0 and the week has no row of hours, the records aren't accepted.
  Nor are they if two ledger rows have the same approval number, employee, week and kind.
- **Bonuses.** Each bonus's shares add up to the cent, and go only to weeks with work in its period.
  Each share is less than a cent from that week's exact part, by the bonus's method.
- **Premium.** A week's premium is the formula above to the nearest cent, and 0 up to the threshold.
- **Wages.** A week with a row in wages.csv is due its hours at their rates, to the nearest cent. Any
  other week counts toward no figure of wages, and is offered no back pay. If wages.csv is read and a
  week that has had back pay has no row there, the records aren't accepted.
- **Owed.** For each kind by itself, what's owed is exactly what payroll left unpaid, less every
  adjustment of that kind, or 0 if that's less. With it, the employee has had at least what's due in
  total. No week's payment is negative, or takes that week above what it's due, and the earliest weeks
  are paid first. Once that's paid, nothing more is owed unless a week's figures change.
  All of this is for the employee's whole history, before `--from` leaves any of it out.
- **Overpaid.** Payroll's figure is what it paid above what each week is due, and the ledger's is what
  its adjustments paid above all that payroll left unpaid. With `--from`, payroll's counts only
  included weeks, and the ledger's is the smaller of its figures for those and for all weeks, so neither
  is ever more than it is without the option.
  Without `--from`, paid plus owed equals due plus overpaid, for each employee and kind.
- **From a date.** `--from` includes just the weeks that end on or after its date, each with the figures
  that it has without the option. Nothing is offered for an earlier week. Once the included weeks are
  paid, they're owed nothing more, and each earlier week is owed just what it was, unless a week's
  figures change.
- **Approving.** An approval makes one entry for each included week and kind in which a chosen employee
  is owed something, for just that amount, and no others, with the premium's first. It adds nothing
  without the code for what's owed now, and the ledger that it saves starts with all of the old one.
  It works from files that it read after any wait, and only saves if it has read them all again after
  that work, and found them the same.
- **Warnings.** The number of warnings that's found is the number of slips of the five kinds in the
  table above, and finding them can't crash. `approve` never looks for them.
- **Files.** `preview` and `explain` write no file, `init` replaces none, and `approve` only updates
  the ledger, at most once.

**Checked on every approval, before it saves,** since writing CSV isn't proved: the new ledger, read
back, has the old entries, those new ones and no others, and a run with the same options would offer
nothing more. If not, the program stops and saves nothing. Weeks before `--from` may still be owed,
and so may wages without `--back-pay`.

**Only tested:**

- The files are read, and their text is turned into the right rows, names, dates and numbers. Money
  with a third decimal place is refused.
- Each command hands its files and options to the proved code, and an approval saves the ledger that
  this code made.
- Good records are accepted, and the other refusals in NOTES.md are made, such as that of a repeated
  rate date.
- The premium's figures are the same with and without `--back-pay`. The proofs keep wages out of them,
  but leave open which weeks get a bonus's odd cents.
- A bonus's odd cents go to the weeks that are described above.
- All that is printed is right. That includes the totals in the tables and the receipt, the regular
  rate that `explain` shows, and the warnings' words, figures and order.
- The approval code changes when what's owed does.
- An approval, with both its kinds, is saved whole or not at all. The tests run two at once, and try
  kills, power cuts and disk failures during one.
- An approval says so when its records change. The tests correct, remove or garble each file before
  each of its file operations.
- The clerk is sent to the ledger if an approval was recorded and its receipt wasn't printed.

A plain model follows random histories of two employees, with days and weeks off, raises, revised
bonuses, wages, recoveries, new thresholds and fractions, `--employee`, and `--back-pay` and `--from` on
and off. It says which are refused, and is compared with the ledger's rows and with all that the
commands print, apart from the code and the wording of refusals. A script runs a year of 2,000
employees, for which a preview takes under a second.
