employee,week,wages
Ann,2026-01-05,1000.00
Ann,2026-01-12,800.00
Ann,2026-01-19,900.00
Bo,2026-01-05,800.00
