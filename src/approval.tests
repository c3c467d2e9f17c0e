import ./helpers { date, files_of }
import ./records

test "the code changes with anything that would be paid differently" {
  ann = Pending { kind: :premium, employee: "Ann", week: date("2026-01-05"), amount: 5, due: 50 }
  bo = Pending { ..ann, employee: "Bo" }
  changed: List<Pending> = each(
    [ann],
    [bo],
    [ann, bo, bo],
    [ann, Pending { ..bo, employee: "Cy" }],
    [ann, Pending { ..bo, week: date("2026-01-12") }],
    [ann, Pending { ..bo, kind: :wages }],
    [ann, Pending { ..bo, due: 50.01 }],
    [Pending { ..ann, amount: 4.99 }, Pending { ..bo, amount: 5.01 }],
  )

  expect code_for(changed) != code_for([ann, bo])
}

test "back pay follows everyone's premium, in the code and in the ledger" {
  policy = Policy { threshold: 8, extra: 0.5 }
  files = files_of(
    hours: "Ann,2026-01-05,10\nBo,2026-01-05,9\n",
    rates: "Ann,2026-01-01,20\nBo,2026-01-01,18\n",
    wages: "Ann,2026-01-05,170\n",
  )
  adjustments =
    pending(records.read(files, :monday).map(each => statement.recalculate(each, policy)))

  lines = "Ann\t2026-01-05\t20.00\t20.00\nBo\t2026-01-05\t9.00\t9.00\nAnn\t2026-01-05\t30.00\t200.00\twages\n"
  expect code_for(adjustments) == codec.hex(sha256.sha256(lines)[..5])

  entries = entries_for(adjustments, 4, Moment.epoch(), policy)
  expect ledger.with_entries(files.ledger, entries) == """
    approval,approved_at,employee,week,amount,due,threshold,extra
    4,1970-01-01T00:00:00.000Z,Ann,2026-01-05,20.00,20.00,8.0000,0.5000
    4,1970-01-01T00:00:00.000Z,Bo,2026-01-05,9.00,9.00,8.0000,0.5000
    4,1970-01-01T00:00:00.000Z,Ann,2026-01-05,30.00,200.00,,

    """
}
