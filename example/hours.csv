employee,date,hours
Ann,2026-01-05,10
Ann,2026-01-06,10
Ann,2026-01-07,10
Ann,2026-01-08,10
Ann,2026-01-09,10
Ann,2026-01-12,8
Ann,2026-01-13,8
Ann,2026-01-14,8
Ann,2026-01-15,8
Ann,2026-01-16,8
Ann,2026-01-19,9
Ann,2026-01-20,9
Ann,2026-01-21,9
Ann,2026-01-22,9
Ann,2026-01-23,9
Bo,2026-01-05,9
Bo,2026-01-06,9
Bo,2026-01-07,9
Bo,2026-01-08,9
Bo,2026-01-09,8
