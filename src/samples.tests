// A small business that several modules' tests share.
import ./figures { Figures }
import ./glossary { Glossary }
import ./lexicon { Lexicon }
import ./periods { Period }
import ./reading { Setting }

pub const glossary_text = """
  measure,aliases,unit,better
  Revenue,sales;turnover,£m,higher
  Costs,operating costs,£m,lower
  Profit,,£m,higher
  Gross margin,margin,%,higher
  Net margin,margin,%,higher
  Churn,,%,lower
  Headcount,,count,neither
  Debtor days,,days,lower
  NPS,,points,higher
  """

pub const table_text = """
  measure,division,basis,Q2 2025,Q3 2025,Q4 2025,Q1 2026,Q2 2026,Q3 2026
  Revenue,Group,actual,90.0,96.0,95.0,98.0,100.0,104.5
  Revenue,Group,budget,,100.0,96.0,99.0,99.0,102.0
  Revenue,Retail,actual,50.0,56.0,55.0,54.0,50.0,51.0
  Revenue,Online,actual,10.0,12.0,14.0,16.0,20.0,25.0
  Revenue,Wholesale,actual,30.0,28.0,26.0,28.0,30.0,28.5
  Costs,Group,actual,85.0,84.0,83.0,82.0,80.0,78.0
  Costs,Group,budget,,,,,,79.0
  Costs,Retail,actual,,,,,40.0,41.0
  Costs,Online,actual,,,,,20.0,19.0
  Profit,Group,actual,1.0,,2.0,3.0,-2.0,4.0
  Gross margin,Group,actual,22.0,21.0,20.5,20.2,20.0,22.0
  Gross margin,Group,target,,,,,,22.0
  Churn,Group,actual,6.0,5.5,5.2,5.1,5.0,4.0
  Churn,Retail,actual,,,,,,4.0
  Churn,Online,actual,,,,,,4.0
  Churn,Wholesale,actual,,,,,,3.0
  Headcount,Group,actual,1900,1950,1980,2000,2000,2010
  Debtor days,Group,actual,,,,,45,42
  NPS,Group,actual,,,,,30,33
  """

pub fn measures(text: Str = glossary_text) -> Glossary { glossary.parse(text) }
pub fn period(text: Str) -> Period { periods.parse(text) else panic("not a period") }

pub fn setting(reported: Str = "Q3 2026", division: Str = "Group") -> Setting {
  Setting { division, period: period(reported), baseline: :previous }
}

pub fn tables(text: Str = table_text, known: Glossary = measures()) -> Figures {
  var loaded = Figures.new()
  loaded.add_table("t.csv", text, known)
  loaded
}

pub fn known_words(loaded: Figures = tables()) -> Lexicon {
  Lexicon.new(measures(), loaded, period("Q3 2026"))
}
