// What the counts file and the dates file have in common: rows of cells, saved from a spreadsheet.
import csv
import unicode
import ./separators

// Something that the lab has to mend. `line` is none if no single line is at fault.
pub data Mistake { line: Int? = none, message: Text }

pub data Row { line: Int, cells: List<Text> }

pub data Sheet { header: Row, rows: List<Row>, separator: csv.Separator }

// The columns that a file's header has to begin with, and the message for one that doesn't.
pub data Layout { columns: List<Text>, complaint: Text }

const line_break_complaint = "a quote isn't closed on its line, and a cell can't hold a line break"

pub fn Row.mistake(self, message: Str) -> Mistake { Mistake { line: @line, message } }

fn Row.is_blank(self) -> Bool { @cells.all(cell => cell.is_empty()) }

fn separator_of(lines: [Str], layout: Layout) -> csv.Separator {
  at = lines.find_where(separators.has_words) else fail Mistake { message: "the file is empty" }

  // Stopping at a CR lets a file whose lines end in one be refused for that, and not for its
  // header.
  (header, _) = lines[at].cut('\r')
  if separators.between(layout.columns, header) is some(separator) { return separator }

  // If a quote is left open, the missing columns may be after the line break.
  is_cut_short = header.count("\"") % 2 == 1
  fail Mistake {
    line: at + 1,
    message: if is_cut_short { line_break_complaint } else { layout.complaint },
  }
}

// Returns the trimmed cells, or none if one holds a line break. That's an LF if a quote is still
// open at the line's end, or else a CR, which the reader lets pass between quotes.
fn split_line(text: Str, separator: csv.Separator) -> List<Text>? {
  // The reader drops one byte-order mark, which mustn't be taken from the first cell.
  found = csv.rows("\u{feff}{text}", separator) catch csv.ParseError { kind: :unclosed_quote, .. } {
    return none
  }

  if text.has('\r') { return none }
  cells = found.first() else return []
  cells.map(cell => copy unicode.trim(cell))
}

// Each line is read by itself. Otherwise two ditto marks (") would quote all that's between them.
fn parse_row(line: Int, text: Str, separator: csv.Separator) -> Row {
  cells = split_line(text, separator) catch e {
    fail Mistake { line, message: "{e.kind.message()}" }
  }

  Row { line, cells: cells else fail Mistake { line, message: line_break_complaint } }
}

// Finding a separator doesn't show that the header is right. The names may share one quoted cell,
// have empty cells among them, or come below a row such as `;;` in a file of commas.
fn Layout.check_header(self, header: Row) {
  names = header.cells.first_items(@columns.size).map(cell => cell.lower_ascii())
  if names != @columns { fail header.mistake(@complaint) }
}

// Cells are trimmed, and rows with nothing in them are left out.
pub fn parse(text: Str, layout: Layout) -> Sheet {
  claim if succeeds {
    every row in result.rows { row.cells.size == result.header.cells.size }
  }

  // Each row is read from its own line alone, and every line with anything in it gives a row.
  claim if succeeds {
    every row in [result.header] + result.rows {
      text.lines().get(row.line - 1) is some(line)
        and parse_row(row.line, line, result.separator) returns alone
        and alone == row
    }
  }

  claim if succeeds {
    every i, line in text.lines() {
      parse_row(i + 1, line, result.separator) returns row
        and (row.is_blank() or row == result.header or result.rows.has(row))
    }
  }

  lines = text.lines()
  separator = separator_of(lines, layout)
  var rows = List<Row>()
  for i, line in lines {
    invariant every j in 0..i {
      parse_row(j + 1, lines[j], separator) returns done and (done.is_blank() or rows.has(done))
    }

    row = parse_row(i + 1, line, separator)
    if not row.is_blank() { rows.push(row) }
  }

  header = rows.remove(0)
  layout.check_header(header)
  for row in rows {
    if row.cells.size != header.cells.size {
      fail row.mistake("expected {header.cells.size} cells, but found {row.cells.size}")
    }
  }

  Sheet { header, rows, separator }
}
