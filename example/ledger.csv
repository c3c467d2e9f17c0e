approval,approved_at,employee,week,amount,due,threshold,extra
