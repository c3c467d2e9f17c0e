import ./helpers { date }

test "the code changes with anything that would be paid differently" {
  ann = Pending { employee: "Ann", week: date("2026-01-05"), amount: 5, due: 50 }
  bo = Pending { ..ann, employee: "Bo" }
  changed: List<Pending> = each(
    [ann],
    [bo],
    [ann, bo, bo],
    [ann, Pending { ..bo, employee: "Cy" }],
    [ann, Pending { ..bo, week: date("2026-01-12") }],
    [ann, Pending { ..bo, due: 50.01 }],
    [Pending { ..ann, amount: 4.99 }, Pending { ..bo, amount: 5.01 }],
  )

  expect code_for(changed) != code_for([ann, bo])
}
