import ./helpers { files_of, usual_policy }
import ./records { Files }

fn explained(files: Files, policy: Policy = usual_policy) -> Text {
  explain(statement.recalculate(records.read(files, :monday)[0], policy), policy)
}

test "a week says when it's covered by an adjustment that another no longer needs" {
  policy = Policy { threshold: 0, extra: 0.5 }
  files = files_of(
    hours: "Ann,2026-01-05,0\nAnn,2026-01-12,1\n",
    rates: "Ann,2026-01-01,20.125\n",
    payments: "Ann,2026-01-05,1\n",
    ledger: "1,then,Ann,2026-01-05,4,4,0,0.5\n",
  )

  expect explained(files, policy) == """
    Ann, week of 2026-01-05
      0 hours at 20.125, from 2026-01-05         0.00
      Premium due, an extra 0.5 for 0 hours      0.00
      Payroll paid                               1.00
      Overpaid by payroll                        1.00
      Earlier adjustments paid                   4.00
      Adjustments that this week doesn't need    4.00
      Owed                                       0.00

    Ann, week of 2026-01-12
      1 hour at 20.125, from 2026-01-12        20.125
      Regular rate, over 1 hour                20.125
      Premium due, an extra 0.5 for 1 hour      10.06
      Covered by other weeks' adjustments        4.00
      Owed                                       6.06


    """
}

test "only a checked week has wages, and it always says what's due and what's owed" {
  files = files_of(
    hours: "Ann,2026-01-05,0\nAnn,2026-01-12,1\n",
    rates: "Ann,2026-01-01,20\n",
    wages: "Ann,2026-01-05,0\n",
  )

  expect explained(files) == """
    Ann, week of 2026-01-05
      0 hours at 20.00, from 2026-01-05       0.00
      Premium due, an extra 0.5 for 0 hours   0.00
      Owed                                    0.00
      Wages due                               0.00
      Back pay owed                           0.00

    Ann, week of 2026-01-12
      1 hour at 20.00, from 2026-01-12       20.00
      Regular rate, over 1 hour              20.00
      Premium due, an extra 0.5 for 0 hours   0.00
      Owed                                    0.00


    """
}

test "the highest bonuses on the fewest hours can be explained" {
  bonuses = List.filled_by(100, n => "Ann,B{n},2026-01-05,2026-01-05,1000000000,\n").join("")
  files = files_of("Ann,2026-01-05,0.0001\n", "Ann,2026-01-01,20.125\n", bonuses)

  expect explained(files).contains(" 1000000000000020.125\n")
}
