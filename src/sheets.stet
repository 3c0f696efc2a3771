// Reads the CSV files that hold the glossary and the tables.
import csv
import unicode
import ./tokens

// A mistake in an input file. `row` is numbered as in a spreadsheet.
pub data Mistake { row: Int, message: Text }

pub data Row { number: Int, cells: List<Text> }
pub data Sheet { header: Row, rows: List<Row> }

// Trims each cell and leaves out empty rows. Every row of the result is as wide as the header.
pub fn parse(text: Str) -> Sheet {
  var reader = csv.reader(text, ','), rows = List<Row>()
  while reader.next() catch e {
    fail Mistake { row: e.line, message: e.kind.message().text() }
  } {
    cells: List<Text> = reader.row.map(cell => copy unicode.trim(cell))
    if cells.all(cell => cell.is_empty()) { continue }
    row = Row { number: reader.row_number, cells }
    if rows.first() is some(header) and header.cells.size != cells.size {
      fail row.mistake("the row has {cells.size} cells, and the header has {header.cells.size}")
    }

    rows.push(row)
  }

  if rows.is_empty() { fail Mistake { row: 1, message: "the file is empty" } }
  header = rows.remove(0)
  Sheet { header, rows }
}

pub fn Row.mistake(self, message: Str) -> Mistake { Mistake { row: @number, message } }

// A column that the sheet doesn't have is blank in every row.
pub fn Row.cell(self, column: Size?) -> Str {
  if column is some(at) { @cells[at] } else { "" }
}

pub fn Sheet.column(self, name: Str) -> Size? {
  if @header.cells.count(cell => tokens.key(cell) == name) > 1 {
    fail @header.mistake("there are two \"{name}\" columns")
  }

  @header.cells.find_where(cell => tokens.key(cell) == name)
}

pub fn Sheet.required_column(self, name: Str) -> Size {
  @column(name) else fail @header.mistake("there is no \"{name}\" column")
}

// Names a cell as a spreadsheet does, such as D7. `column` counts from 0.
pub fn cell_name(column: Int, row: Int) -> Text {
  var letters = "", rest = column + 1
  while rest > 0 {
    letters = "{Char(u8('A' + (rest - 1) % 26))}{letters}"
    rest = (rest - 1) / 26
  }

  "{letters}{row}"
}

expect [0, 25, 26, 701, 702].map(column => cell_name(column, 7)).join(" ") == "A7 Z7 AA7 ZZ7 AAA7"
expect parse("\u{feff}a,b\r\n,\r\n 1 ,\"2,0\"\r\n").rows == [Row { number: 3, cells: ["1", "2,0"] }]
expect parse("a,b\n1,200,3") fails Mistake { row: 2, .. }
expect parse("a,b\n\"1") fails Mistake { row: 2, .. }
expect parse("\n") fails Mistake { row: 1, message: "the file is empty" }
