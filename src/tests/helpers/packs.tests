// The glossaries and tables that the command is run on. Each is named for what its figures show.
import /src/samples

pub data Pack { glossary: Text, table: Text }

pub const sample = Pack { glossary: samples.glossary_text, table: samples.table_text }

// Revenue, EBITDA and churn all fell in the quarter.
pub const all_falling = Pack {
  glossary: """
    measure,aliases,unit,better
    Revenue,sales,£m,higher
    EBITDA,,£m,higher
    Churn,,%,lower
    """,
  table: """
    measure,division,basis,Q1 2026,Q2 2026,Q3 2026
    Revenue,Group,actual,28.0,30.0,28.5
    EBITDA,Group,actual,11.8,12.6,12.4
    Churn,Group,actual,5.1,5.0,4.6
    Revenue,Retail,actual,20.0,20.0,18.0
    Revenue,Online,actual,8.0,10.0,10.5
    """,
}

// Each measure's gap to its target differs from its change since Q2.
pub const gaps_unlike_changes = Pack {
  glossary: """
    measure,aliases,unit,better
    Revenue,sales,£m,higher
    EBITDA,,£m,higher
    Operating costs,costs,£m,lower
    Gross margin,,%,higher
    Customer churn,churn,%,lower
    """,
  table: """
    measure,basis,Q3 2025,Q2 2026,Q3 2026
    Revenue,actual,96.0,100.0,104.5
    Revenue,budget,95.0,101.0,102.0
    EBITDA,actual,11.4,12.6,12.4
    EBITDA,budget,11.0,12.5,13.0
    Operating costs,actual,24.0,22.0,21.4
    Operating costs,budget,24.0,22.0,21.0
    Gross margin,actual,31.0,30.0,32.0
    Gross margin,budget,31.0,31.0,31.5
    Customer churn,actual,5.5,5.0,4.6
    Customer churn,target,5.0,5.0,4.5
    """,
}

// Revenue rose and EBITDA fell, and both are short of budget.
pub const short_of_budget = Pack {
  glossary: gaps_unlike_changes.glossary,
  table: """
    measure,basis,Q1 2026,Q2 2026,Q3 2026
    Revenue,actual,54.0,50.0,51.0
    Revenue,budget,54.0,53.0,53.0
    EBITDA,actual,11.8,12.6,12.4
    EBITDA,budget,12.0,12.5,13.0
    Operating costs,actual,22.5,22.0,21.4
    Operating costs,budget,23.0,22.0,21.0
    Gross margin,actual,31.0,33.0,32.0
    Gross margin,budget,31.0,31.0,31.5
    """,
}

// Revenue rose 4.5% in the group, 2.0% in Retail and 7.0% in Online.
pub const two_divisions = Pack {
  glossary: gaps_unlike_changes.glossary,
  table: """
    measure,division,basis,Q2 2026,Q3 2026
    Revenue,Group,actual,100.0,104.5
    Revenue,Group,budget,101.0,102.0
    Revenue,Retail,actual,50.0,51.0
    Revenue,Online,actual,50.0,53.5
    EBITDA,Group,actual,12.6,12.4
    EBITDA,Group,budget,12.5,13.0
    """,
}

// A spread rose from 120 to 125 basis points.
pub const basis_points = Pack {
  glossary: "measure,aliases,unit,better\nSpread,,bps,higher\n",
  table: "measure,Q2 2026,Q3 2026\nSpread,120,125\n",
}

// Five quarters of three divisions, each with its own budget for revenue.
pub const divisions_with_budgets = Pack {
  glossary: """
    measure,aliases,unit,better
    Revenue,sales,£m,higher
    EBITDA,,£m,higher
    Operating costs,costs,£m,lower
    Churn,,%,lower
    Injuries,,count,lower
    """,
  table: """
    measure,division,basis,Q3 2025,Q4 2025,Q1 2026,Q2 2026,Q3 2026
    Revenue,Group,actual,96.0,95.0,98.0,100.0,104.5
    Revenue,Group,budget,95.0,96.0,99.0,101.0,102.0
    Revenue,Retail,actual,56.0,55.0,54.0,50.0,51.0
    Revenue,Retail,budget,55.0,55.0,54.0,53.0,53.0
    Revenue,Online,actual,12.0,14.0,16.0,20.0,25.0
    Revenue,Online,budget,12.0,14.0,17.0,19.0,21.0
    Revenue,Wholesale,actual,28.0,26.0,28.0,30.0,28.5
    Revenue,Wholesale,budget,28.0,27.0,28.0,29.0,28.0
    EBITDA,Group,actual,11.4,10.2,11.8,12.6,12.4
    EBITDA,Group,budget,11.0,11.0,12.0,12.5,13.0
    Operating costs,Group,actual,24.0,23.0,22.5,22.0,21.4
    Operating costs,Group,budget,,,,,21.0
    Churn,Group,actual,5.5,5.2,5.1,5.0,4.6
    Churn,Group,target,5.0,5.0,5.0,5.0,4.5
    Churn,Retail,actual,5.0,4.8,4.7,4.6,4.1
    Churn,Online,actual,7.0,6.8,6.4,6.1,5.8
    Injuries,Group,actual,6,4,3,3,5
    """,
}

// Revenue grew 2.0% and then 4.5%, and Online's grew 25% twice.
pub const two_rises = Pack {
  glossary: """
    measure,aliases,unit,better
    Revenue,sales,£m,higher
    Headcount,,count,neither
    """,
  table: """
    measure,division,basis,Q1 2026,Q2 2026,Q3 2026
    Revenue,Group,actual,98.0,100.0,104.5
    Revenue,Group,budget,99.0,101.0,102.0
    Revenue,Retail,actual,54.0,50.0,51.0
    Revenue,Online,actual,16.0,20.0,25.0
    Revenue,Online,budget,17.0,19.0,21.0
    Headcount,Group,actual,2000,2000,2004
    """,
}

// Revenue missed its budget in Q2 and beat it in Q3, when Wholesale's fell.
pub const missed_then_beat_budget = Pack {
  glossary: """
    measure,aliases,unit,better
    Revenue,sales,£m,higher
    Churn,,%,lower
    Injuries,,count,lower
    Debtor days,,days,lower
    Profit,,£m,higher
    """,
  table: """
    measure,division,basis,Q1 2026,Q2 2026,Q3 2026
    Revenue,Group,actual,98.0,100.0,104.5
    Revenue,Group,budget,99.0,101.0,102.0
    Revenue,Retail,actual,54.0,50.0,51.0
    Revenue,Online,actual,16.0,20.0,25.0
    Revenue,Wholesale,actual,28.0,30.0,28.5
    Churn,Group,actual,5.7,5.5,4.6
    Injuries,Group,actual,3,0,5
    Debtor days,Group,actual,47,45,44
    """,
}

// Five quarters in which revenue rose three times and churn fell four, with no targets.
pub const runs_and_records = Pack {
  glossary: """
    measure,aliases,unit,better
    Revenue,sales,£m,higher
    Gross margin,margin,%,higher
    Net margin,margin,%,higher
    Churn,,%,lower
    Headcount,,count,neither
    Profit,,£m,higher
    """,
  table: """
    measure,division,basis,Q3 2025,Q4 2025,Q1 2026,Q2 2026,Q3 2026
    Revenue,Group,actual,96.0,95.0,98.0,100.0,104.5
    Revenue,Retail,actual,56.0,55.0,54.0,50.0,51.0
    Revenue,Online,actual,12.0,14.0,16.0,20.0,25.0
    Revenue,Wholesale,actual,28.0,26.0,28.0,30.0,28.5
    Gross margin,Group,actual,31.0,32.0,30.2,30.0,32.0
    Churn,Group,actual,5.5,5.2,5.1,5.0,4.6
    Headcount,Group,actual,1950,1980,2000,2000,2040
    Profit,Group,actual,1.0,0.5,0.2,(0.4),0.3
    """,
}
