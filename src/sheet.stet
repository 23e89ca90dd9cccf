// What the counts file and the dates file have in common: rows of cells, saved from a spreadsheet.
import csv
import unicode

// Something that the lab has to mend. `line` is none if no single line is at fault.
pub data Mistake { line: Int? = none, message: Text }

pub data Row { line: Int, cells: List<Text> }

pub data Sheet { header: Row, rows: List<Row>, separator: csv.Separator }

// The columns that a file's header has to begin with, and the message for one that doesn't.
pub data Layout { columns: List<Text>, complaint: Text }

pub fn Row.mistake(self, message: Str) -> Mistake { Mistake { line: @line, message } }

fn Row.is_blank(self) -> Bool { @cells.all(cell => cell.is_empty()) }

// Whether a header begins with the required columns, in any case.
fn Layout.fits(self, header: [Text]) -> Bool {
  header.first_items(@columns.size).map(cell => cell.lower_ascii()) == @columns
}

const open_quote = "a quote isn't closed on its line, and a cell can't hold a line break"
const separators: List<csv.Separator> = [',', ';', '\t', '|']

// A spreadsheet may save an empty row as separators and quotes.
fn is_filler(char: Char) -> Bool {
  char.is_space() or char == '"' or separators.any(separator => Char(separator) == char)
}

// Ignores quotes, so that a mistake in a later cell can't hide the first columns. A tab between
// quotes can then leave an empty cell, so those are dropped.
fn rough_cells(line: Str, separator: csv.Separator) -> List<Text> {
  unquoted = line.replace("\"", "")
  cells: List<Text> = unquoted.split(separator).map(cell => copy unicode.trim(cell))
  cells.filter(cell => not cell.is_empty())
}

// Finds the separator with which the header begins with the required columns.
fn separator_of(lines: [Str], layout: Layout) -> csv.Separator {
  at = lines.find_where(line => not line.chars.all(is_filler))
    else fail Mistake { message: "the file is empty" }

  // In a file whose lines end in CR, that's the mistake to report.
  (header, _) = lines[at].cut('\r')
  for separator in separators {
    if layout.fits(rough_cells(header, separator)) { return separator }
  }

  has_open_quote = header.count("\"") % 2 == 1
  fail Mistake { line: at + 1, message: if has_open_quote { open_quote } else { layout.complaint } }
}

// Each line is read by itself. Otherwise two ditto marks (") would quote all that's between them.
fn parse_row(line: Int, text: Str, separator: csv.Separator) -> Row {
  // The reader drops one byte-order mark, which mustn't be taken from the first cell.
  found = csv.rows("\u{feff}{text}", separator) catch e {
    if e.kind is :unclosed_quote { fail Mistake { line, message: open_quote } }
    fail Mistake { line, message: "{e.kind.message()}" }
  }

  // The reader lets a lone CR pass between quotes.
  if text.has('\r') { fail Mistake { line, message: open_quote } }
  cells = found.first() else return Row { line, cells: [] }
  Row { line, cells: cells.map(cell => copy unicode.trim(cell)) }
}

// Cells are trimmed, and rows with nothing in them are left out.
pub fn parse(text: Str, layout: Layout) -> Sheet {
  claim if succeeds {
    every row in result.rows { row.cells.size == result.header.cells.size }
  }

  // Each row is read from its own line alone, and every line with anything in it gives a row.
  claim if succeeds {
    every row in [result.header] + result.rows {
      text.lines().get(row.line - 1) is some(line)
        and parse_row(row.line, line, result.separator) returns alone
        and alone == row
    }
  }

  claim if succeeds {
    every i, line in text.lines() {
      parse_row(i + 1, line, result.separator) returns row
        and (row.is_blank() or row == result.header or result.rows.has(row))
    }
  }

  lines = text.lines()
  separator = separator_of(lines, layout)
  var rows = List<Row>()
  for i, line in lines {
    invariant every j in 0..i {
      parse_row(j + 1, lines[j], separator) returns done and (done.is_blank() or rows.has(done))
    }

    row = parse_row(i + 1, line, separator)
    if not row.is_blank() { rows.push(row) }
  }

  header = rows.remove(0)
  if not layout.fits(header.cells) { fail header.mistake(layout.complaint) }
  for row in rows {
    if row.cells.size != header.cells.size {
      fail row.mistake("expected {header.cells.size} cells, but found {row.cells.size}")
    }
  }

  Sheet { header, rows, separator }
}
