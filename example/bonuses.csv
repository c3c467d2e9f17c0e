employee,bonus,from,to,amount,method
Ann,January,2026-01-05,2026-01-25,500.00,hours
