employee,effective,rate
Ann,2025-06-01,20.00
Ann,2026-01-07,22.00
Bo,2025-06-01,18.00
