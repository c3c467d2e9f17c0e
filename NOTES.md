# Notes

## Open questions about the spec
- **Is straight-time back pay part of what's owed?** Taken as no. The spec speaks of recalculating
  overtime, so "overtime" here is the extra fraction alone. A backdated raise also earns ordinary
  back pay on every hour, which payroll has to pay separately.
- **May an overpayment in one week cover another week?** Taken as: only if it came from this
  program's ledger. Otherwise a bonus whose dates are corrected would earn its overtime twice. What
  payroll overpaid is reported, and never reduces what another week is owed.
- **Can the extra fraction be above 1?** Taken as no, so that 1.5, typed for "time and a half", is
  refused and doesn't triple the premium.

## Rules that must always hold
1. Nothing is paid twice. Every earlier adjustment counts as paid, so after an approval the same
   records owe nothing more.
2. Nobody is left short. After an approval, an employee has had at least the overtime that's due,
   and no money is ever taken back.
3. A bonus is spread only over the weeks in which it was earned, and its shares add up to the cent,
   even after it's revised.
4. A raise affects only the hours from its effective date onward.
5. A week's overtime is the extra fraction of its regular rate for each hour beyond the threshold,
   to the nearest cent.
6. The ledger only grows, only by what the clerk previewed and approved, and by all of an approval
   or none of it.
