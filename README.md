# overtime

A payroll command that recalculates past overtime after backdated raises and bonuses. It previews
what each employee is still owed, explains it week by week, and records approved adjustments in a
ledger.

It deals only with the overtime **premium**, which is the extra fraction of the regular rate (the
"half" in "time and a half"). Ordinary back pay, the bonuses themselves and taxes are left to payroll.

## Running it

    stet build && cp tmp/main tmp/overtime && PATH=$PWD/tmp:$PATH
    cp -R example tmp/pay

    overtime preview tmp/pay --threshold 40 --extra 0.5
    overtime explain tmp/pay --threshold 40 --extra 0.5 --employee Ann
    overtime approve tmp/pay --threshold 40 --extra 0.5 --code 99a056c504

The preview prints:

    Hours beyond 40 earn an extra 0.5 of the regular rate. Workweeks start on monday.

    Employee  Premium due  Payroll paid  Adjusted  Overpaid   Owed
    Ann            188.78        150.00      0.00      0.00  38.78
    Bo              36.00         40.00      0.00      4.00   0.00
    Total          224.78        190.00      0.00      4.00  38.78

    Bo: payroll overpaid 4.00, which isn't deducted from other weeks.

    To record this, run approve with the same options and --code 99a056c504

`approve` records nothing if what's owed has changed since the preview that printed the code.
`--week-start sunday` moves the workweek, and `--employee NAME`, which can be repeated, limits a
command to some employees. The exit code is 1 if the records or the code are refused, 2 for a bad
option or a file that can't be read or saved, and 3 if output was lost.

## The files

`overtime init FOLDER` creates these CSV files. Dates are written as 2026-01-05.

| File | Columns | |
|-|-|-|
| hours.csv | employee, date, hours | One row for each day worked. |
| rates.csv | employee, effective, rate | An hourly rate, from that date on. A raise is a new row. |
| bonuses.csv | employee, bonus, from, to, amount, method | `bonus` is its name, and `from` and `to` are the first and last days that earned it. To revise one, change its row. |
| payments.csv | employee, week, premium | The premium alone that payroll paid. `week` is the workweek's first date. Rows add up, and a negative one is money that was recovered. |
| ledger.csv | | Written by `approve`. Each row's `amount` is money to pay. |

Don't copy the ledger's adjustments into payments.csv, since they already count as paid. Keep the
hours of every week that a payment, an adjustment or a bonus covers.

## How it works out what's owed

- **Regular rate:** each day's hours at that day's rate, plus the week's shares of bonuses, divided
  by the week's hours.
- **Premium:** the regular rate × `--extra` × the hours beyond `--threshold`. It's rounded once for
  each week, to the nearest cent, and a half cent goes up.
- **Bonuses:** the method `hours`, or a blank, spreads one in proportion to the hours worked in its
  period. `weeks` spreads it equally over the weeks with any work in that period. Odd cents go to the
  weeks that lost most by rounding down, and then to the earlier ones.
- **Owed:** what payroll left unpaid in each week, less all of the employee's earlier adjustments.
- **Overpayments** are reported and never taken back. What payroll overpaid doesn't reduce another
  week. An adjustment that its own week no longer needs does, so moving a bonus doesn't pay it twice.

## What's proved and what's tested

Proved, for every calculation that finishes (one that would overflow stops the program):

- What's owed is exactly what payroll left unpaid, less every adjustment, or 0 if that's less. With
  it, the employee has had at least what's due in total. No week's payment is negative, or takes
  that week above what it's due.
- Once those payments count as adjustments, the same figures owe nothing more.
- Each bonus's shares add up to the cent, and go only to weeks with work in its period.
- The rate that's looked up for a day is the latest that had taken effect, so a raise changes no
  earlier day's rate.
- A week's premium is the formula above to the nearest cent, and 0 up to the threshold.
- Working out a preview or an explanation writes no file, and the new text that an approval makes
  for the ledger starts with all of the old.

Checked on every approval, before it saves: the new ledger, read back, owes the chosen employees
nothing.

Only tested: reading the files and gathering them into weeks, the size of each bonus share, all that
is printed, the approval code, and saving the ledger. The tests compare random histories with a plain
model, run two approvals at once, and try kills, power cuts and disk failures during one. A script
runs a year of 2,000 employees, for which a preview takes under a second.
