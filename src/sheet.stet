// What the counts file and the dates file have in common: rows of cells, saved from a spreadsheet.
import csv
import unicode

// Something that the lab has to mend. `line` is none if no single line is at fault.
pub data Mistake { line: Int? = none, message: Text }

pub data Row { line: Int, cells: List<Text> }

pub data Sheet { header: Row, rows: List<Row>, separator: csv.Separator }

pub fn Row.mistake(self, message: Str) -> Mistake { Mistake { line: @line, message } }

// Whether a header's first columns have these names, in any case.
pub fn Row.starts_with(self, names: [Text]) -> Bool {
  @cells.first_items(names.size).map(cell => cell.lower_ascii()) == names
}

// Whether the point in a number may mark thousands, as in 1.200.
pub fn is_doubtful(cell: Str) -> Bool {
  start = if cell.starts_with("+") or cell.starts_with("-") { 1 } else { 0 }
  point = cell.size - 4
  1 <= point - start <= 3
    and cell[start] != '0'
    and cell[point] == '.'
    and cell.bytes[start..point].all(byte => byte.is_digit())
    and cell.bytes[point + 1..].all(byte => byte.is_digit())
}

// Quoted text is hidden from the guess, which could take the lines inside it for rows.
fn separator_of(text: Str) -> csv.Separator {
  var masked = ""
  for i, piece in text.split('"').list() {
    masked.add(if i % 2 == 0 { piece } else { "_" })
  }

  csv.guess_separator(masked)
}

const open_quote = "a quote isn't closed on its line, and a cell can't hold a line break"

// Each line is read by itself. Otherwise two ditto marks (") would quote all that's between them.
fn parse_row(line: Int, text: Str, separator: csv.Separator) -> Row {
  // The reader drops one byte-order mark, which mustn't be taken from the first cell.
  found = csv.rows("\u{feff}{text}", separator) catch e {
    if e.kind is :unclosed_quote { fail Mistake { line, message: open_quote } }
    fail Mistake { line, message: "{e.kind.message()}" }
  }

  // The reader lets a lone CR pass between quotes.
  if text.has('\r') { fail Mistake { line, message: open_quote } }
  cells = found.first() else return Row { line, cells: [] }
  Row { line, cells: cells.map(cell => copy unicode.trim(cell)) }
}

// Cells are trimmed, and rows with nothing in them are left out.
pub fn parse(text: Str) -> Sheet {
  claim if succeeds {
    every row in result.rows { row.cells.size == result.header.cells.size }
  }

  separator = separator_of(text)
  var rows = List<Row>()
  for i, line in text.lines() {
    row = parse_row(i + 1, line, separator)
    if row.cells.any(cell => not cell.is_empty()) { rows.push(row) }
  }

  if rows.is_empty() { fail Mistake { message: "the file is empty" } }
  header = rows.remove(0)
  for row in rows {
    if row.cells.size != header.cells.size {
      fail row.mistake("expected {header.cells.size} cells, but found {row.cells.size}")
    }
  }

  Sheet { header, rows, separator }
}
