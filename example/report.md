# Board report, Q3 2026

## Summary

It was a record quarter for revenue, which rose 4.5% to £104.5m, its third
straight rise. Operating costs were ahead of budget. Gross margin rose 2%.
Churn improved by 40 basis points.

## Online

Online was the fastest-growing division by revenue. Sales more than doubled
year on year. Churn fell to a record low.
