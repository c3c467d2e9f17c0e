# Reviews

The second review's bug and gaps 2, 4 and 6 have since been fixed, as has the third decimal place in
gap 13. The rest stand, including that gap's unquoted `1,000.00`.

## 2027-01-06, at d5fbafb

**No bug found.**

### What was tried, on the built program
- A separate model in exact fractions, over 500 histories (4,000 runs, 2,018 approvals), with shuffled
  rows, raises, moved bonuses, new numbers, every `--week-start`, `--employee`, `--back-pay` and
  `--from`. Every employee's row, approval code and week's total in the ledger matched.
- Odd names, numbers and dates, and ledgers with a BOM, CR LF, extra or moved columns or no last newline.
- A ledger cut at every byte, files with their rows twice, links, a stale code, lost output, and 16
  approvals at once, of which just one was recorded.
- Up to 100,000 employees, and up to 2.6 million rows each of hours and bonuses.

### For the owner to decide
None of these breaks a stated rule, but each could hurt. Each starts from example/, with
`--threshold 40 --extra 0.5`, where Ann is owed 38.78. Only the last two stop the command.

Gaps that README.md and NOTES.md don't name:

1. **A file cut short in its last number is accepted.** If wages.csv ends `Ann,2026-01-19,9` in place of
   `900.00`, her back pay is 1121.00 and not 230.00, with no warning. payments.csv is alike. Should a
   last line with no newline get a warning?
2. **Repeated ledger rows count twice,** though no approval writes two for one week and kind. Approve,
   paste the two rows again, and raise the bonus to 1000.00. Ann is "overpaid 11.00", and isn't offered
   the 27.78 that she's owed. Should such rows be refused?
3. **Ditto marks in an extra column swallow rows.** Add a `note` column to hours.csv, with a bare `"` on
   January 6 and 7. CSV takes all between them for one cell, so the 7th is lost, and she's owed 15.00,
   with no warning. Should a cell that spans lines get one?

Gaps that they name, at least in part:

4. **`--from` can call needed money overpaid** (the open question in NOTES.md). Approve with the bonus
   in January 19 to 25, and then move it to January 5 to 11. `--from 2026-01-19` says "earlier
   adjustments overpaid 27.78", while a full run says that none did and she's owed 22.22. The output
   doesn't warn against recovering it.
5. **`--from` can hide why a week is owed nothing.** Move the bonus the other way. With that option, her
   row has 82.78 due, 55.00 paid and 0.00 owed, with no note. Only `explain` gives the reason.
6. **New numbers with `--from` silence the warning about repricing.** Approve, and then approve with
   `--threshold 35 --from 2026-01-19`. A full run at 35 offers her 126.52 for the earlier weeks with no
   "last approved with" warning, and one at 40 calls 64.26 overpaid.
7. **A bonus entered again as `january` counts twice.** She's owed 66.56, with no warning.
8. **A week missing from the middle of hours.csv is taken as leave.** Without January 12 to 16, she's
   owed 50.48, with no warning.
9. **The three slips that README.md lists, and the owner has accepted,** act as it says. A ledger cut
   at the end of a row is a case of the first.
10. **A hard-linked ledger is split by an approval.** After `cp -al`, the other folder offers the 38.78
    again, as any copy would. NOTES.md names only symbolic links.
11. **A ledger that's a symbolic link can't be saved,** but the error says that the approval "may have
    been recorded, so run it again", which can never help.
12. **Any file that links outside the folder is refused,** such as a shared rates.csv. NOTES.md names
    only the ledger, and the error tells the clerk to edit package.stet.

Time grows with an employee's bonuses times their weeks, even with `--from`. A preview of five years of
2,000 employees takes 2 s with no bonuses, 8 s with one a week, and 31 s with one a day.

## 2027-01-06, second review, at 5d84f6f

**One bug found.** It needs a file to be saved while an approval is running or waiting.

### Bug: an approval pays by records that were corrected before it saved
Run this in bash. The first approval has to be stopped in mid-run, which is why the folder is large,
and another machine may need another delay than 0.1 s.

    overtime init pay
    for e in $(seq 20000); do echo "E$e,2026-01-01,200.00"; done >> pay/rates.csv
    for e in $(seq 20000); do printf "E$e,2026-01-%02d,9\n" 5 6 7 8 9; done >> pay/hours.csv
    for e in $(seq 20000); do echo "E$e,2026-01-05,50.00"; done >> pay/payments.csv
    o="pay --threshold 40 --extra 0.5"
    code=$(overtime preview $o | tail -c 11)
    overtime approve $o --code $code & first=$!
    sleep 0.1; kill -STOP $first                      # as by Ctrl-Z
    overtime approve $o --code $code | tail -n 1 &    # waits for the first
    sleep 1; sed -i s/200.00$/20.00/ pay/rates.csv    # the rates are corrected
    overtime preview $o | tail -n 3
    kill -KILL $first; wait

- **The right answer** is to record nothing. README.md says that `approve` "records nothing if what's
  owed has changed since the preview that printed the code". The rates were corrected, and a preview
  said "Nothing is owed", before the second approval had its turn.
- **What it did,** in three runs of three: it recorded 20,000 rows, and said to pay 9000000.00, with no
  warning. The next preview calls all of that overpaid, and an approval is never taken back.

The wait has no limit, and the result was the same with rates corrected 11 s before it ended. A lone
approval does the same, with exit 0, if rates.csv is saved while it works. That takes 9 s for five years
of 2,000 employees with `--back-pay`. One that starts after the correction rightly records nothing.

### What else was tried, on the built program
- A separate exact model of what the first review didn't compare: every line of `explain`, with the odd
  cents and regular rates, the totals, the notes' figures, the first four warnings and the receipts.
  All matched, over 3,200 runs and 1,347 approvals, with recoveries, leap days and year ends.
- Other line endings, encodings and separators, unnamed columns, short rows, repeated headers, one file
  in another's place, and empty, repeated or misspelled options.
- 40 approvals sent a kill near their end and run again, a write that fails, closed output, and a ledger
  changed or removed in mid-run. None was paid twice or in part. The ledger keeps its permissions.
- A folder inside another, one reached by a link, and eight runs of `init` at once.
- Five years of 2,000 employees: `explain` takes 6 s, and a preview with a new rate every day takes 23 s.

### For the owner to decide
These follow on from the list above, and start from example/ in the same way. None gets a warning.

13. **A thousands separator can shrink a sum to a thousandth.** If Ann's first wages are written `1.000`
    in place of `1000.00`, her back pay is 1229.00 and not 230.00. NOTES.md gives money two decimal
    places, but a third is accepted if it's 0. An unquoted `1,000.00` does the same if the header ends
    in a `note` column that this row leaves off. Should a third place be refused?
14. **A raise with the wrong year is ignored.** Date her raise 2062-01-07 or 2025-01-07. It applies to no
    hours, so she's offered 27.78 and no back pay. Should a rate that no day uses get a warning?
15. **A payment pasted twice counts twice,** since rows add up. With her first one repeated, she's offered
    14.26, and payroll is said to have overpaid 75.48. Should identical rows get a warning?
16. **A moved bonus's overtime is paid again if payroll paid it the first time.** Put the bonus in January
    5 to 11, with payments of 156.00 and 55.00, so nothing is owed. Move it to January 19 to 25, and she's
    offered 27.78, though she has had 211.00 of the 188.78 due. README.md gives this rule and a note shows
    the overpayment, but SPEC.md says that nothing is paid twice.
17. **A name such as `=1+1` is written to the ledger as it is,** where a spreadsheet would take it for a
    formula. That matters only if names come from someone whom the clerk doesn't trust.
