// The measures that a report can speak of, and the names that each goes by.
import ./sheets
import ./tokens
import ./units { Unit }

pub type Better = higher | lower | neither
pub data Measure { name: Text, unit: Unit, better: Better }

// The keys come from `tokens.key`. Measures may share an alias, which is then unclear in a report.
pub type Glossary {
  pub readonly by_name: Map<Text, List<Measure>>,
  pub readonly spellings: List<Text>,  // Each name and alias as it's written.
}

pub fn parse(text: Str) -> Glossary {
  sheet = sheets.parse(text)
  name_column = sheet.required_column("measure")
  unit_column = sheet.required_column("unit")
  better_column = sheet.required_column("better")
  aliases_column = sheet.column("aliases")

  var by_name = Map<Text, List<Measure>>(), own_names = Set<Text>(), spellings = List<Text>()
  for row in sheet.rows {
    name = row.cells[name_column]
    key = tokens.key(name)
    if key.is_empty() { fail row.mistake("the measure has no name") }
    if own_names.has(key) { fail row.mistake("\"{name}\" is in the glossary twice") }
    own_names.add(key)

    unit = Unit.parse(row.cells[unit_column]) else fail row.mistake(
      "\"{row.cells[unit_column]}\" isn't a unit, such as %, £m, days or count"
    )
    better = Better.from_name(row.cells[better_column].lower_ascii())
      else fail row.mistake("\"better\" has to be higher, lower or neither")

    measure = Measure { name, unit, better }
    by_name.get_or_insert(key, []).push_unique(measure)
    spellings.push(name)
    for alias in row.cell(aliases_column).split_in(alias_separators) {
      spellings.push(alias)
      alias_key = tokens.key(alias)
      if not alias_key.is_empty() { by_name.get_or_insert(alias_key, []).push_unique(measure) }
    }
  }

  Glossary { by_name, spellings }
}

const alias_separators = ascii_set(";|,")

// Finds the measures that a table's row could mean. A measure's own name wins over another's alias.
pub fn Glossary.find(self, name: Str) -> List<Measure> {
  key = tokens.key(name)
  matches = @by_name.get(key) else return []
  if matches.first_where(measure => tokens.key(measure.name) == key) is some(own) { return [own] }
  matches
}
