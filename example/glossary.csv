measure,aliases,unit,better
Revenue,sales; turnover,£m,higher
Operating costs,costs; opex,£m,lower
Gross margin,margin,%,higher
Operating margin,margin,%,higher
Customer churn,churn,%,lower
Headcount,,count,neither
