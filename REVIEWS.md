# Reviews

## 2027-01-06, at d5fbafb

**No bug found.**

### What was tried, on the built program
- A separate model in exact fractions, over 500 histories (4,000 runs, 2,018 approvals), with shuffled
  rows, raises, moved bonuses, new numbers, every `--week-start`, `--employee`, `--back-pay` and
  `--from`. Every employee's row, approval code and week's total in the ledger matched.
- Odd names, numbers and dates, and ledgers with a BOM, CR LF, extra or moved columns or no last newline.
- A ledger cut at every byte, files with their rows twice, links, a stale code, lost output, and 16
  approvals at once, of which just one was recorded.
- Up to 100,000 employees, and up to 2.6 million rows each of hours and bonuses.

### For the owner to decide
None of these breaks a stated rule, but each could hurt. Each starts from example/, with
`--threshold 40 --extra 0.5`, where Ann is owed 38.78. Only the last two stop the command.

Gaps that README.md and NOTES.md don't name:

1. **A file cut short in its last number is accepted.** If wages.csv ends `Ann,2026-01-19,9` in place of
   `900.00`, her back pay is 1121.00 and not 230.00, with no warning. payments.csv is alike. Should a
   last line with no newline get a warning?
2. **Repeated ledger rows count twice,** though no approval writes two for one week and kind. Approve,
   paste the two rows again, and raise the bonus to 1000.00. Ann is "overpaid 11.00", and isn't offered
   the 27.78 that she's owed. Should such rows be refused?
3. **Ditto marks in an extra column swallow rows.** Add a `note` column to hours.csv, with a bare `"` on
   January 6 and 7. CSV takes all between them for one cell, so the 7th is lost, and she's owed 15.00,
   with no warning. Should a cell that spans lines get one?

Gaps that they name, at least in part:

4. **`--from` can call needed money overpaid** (the open question in NOTES.md). Approve with the bonus
   in January 19 to 25, and then move it to January 5 to 11. `--from 2026-01-19` says "earlier
   adjustments overpaid 27.78", while a full run says that none did and she's owed 22.22. The output
   doesn't warn against recovering it.
5. **`--from` can hide why a week is owed nothing.** Move the bonus the other way. With that option, her
   row has 82.78 due, 55.00 paid and 0.00 owed, with no note. Only `explain` gives the reason.
6. **New numbers with `--from` silence the warning about repricing.** Approve, and then approve with
   `--threshold 35 --from 2026-01-19`. A full run at 35 offers her 126.52 for the earlier weeks with no
   "last approved with" warning, and one at 40 calls 64.26 overpaid.
7. **A bonus entered again as `january` counts twice.** She's owed 66.56, with no warning.
8. **A week missing from the middle of hours.csv is taken as leave.** Without January 12 to 16, she's
   owed 50.48, with no warning.
9. **The three slips that README.md lists, and the owner has accepted,** act as it says. A ledger cut
   at the end of a row is a case of the first.
10. **A hard-linked ledger is split by an approval.** After `cp -al`, the other folder offers the 38.78
    again, as any copy would. NOTES.md names only symbolic links.
11. **A ledger that's a symbolic link can't be saved,** but the error says that the approval "may have
    been recorded, so run it again", which can never help.
12. **Any file that links outside the folder is refused,** such as a shared rates.csv. NOTES.md names
    only the ledger, and the error tells the clerk to edit package.stet.

Time grows with an employee's bonuses times their weeks, even with `--from`. A preview of five years of
2,000 employees takes 2 s with no bonuses, 8 s with one a week, and 31 s with one a day.
