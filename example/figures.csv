measure,division,basis,Q3 2025,Q4 2025,Q1 2026,Q2 2026,Q3 2026
Revenue,Group,actual,96.0,95.0,98.0,100.0,104.5
Revenue,Group,budget,95.0,96.0,99.0,101.0,102.0
Revenue,Retail,actual,56.0,55.0,54.0,50.0,51.0
Revenue,Online,actual,12.0,14.0,16.0,20.0,25.0
Revenue,Wholesale,actual,28.0,26.0,28.0,30.0,28.5
Operating costs,Group,actual,24.0,23.0,22.5,22.0,21.4
Operating costs,Group,budget,24.0,23.5,23.0,22.0,21.0
Gross margin,Group,actual,31.0,30.5,30.2,30.0,32.0
Customer churn,Group,actual,5.5,5.2,5.1,5.0,4.6
Customer churn,Online,actual,7.0,,6.4,6.1,5.8
Headcount,Group,actual,"1,950","1,980","2,000","2,000","2,040"
