employee,week,premium
Ann,2026-01-05,100.00
Ann,2026-01-19,50.00
Bo,2026-01-05,40.00
