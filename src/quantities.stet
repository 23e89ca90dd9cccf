// Depths and counts of grains: their ranges, and how they're read from a cell and written.
import csv { Separator }
import ./sheet { Mistake, Row }

pub type Centimeters = Decimal(3)
pub type Grains = Decimal(2)  // A broken grain is counted as a fraction.

// These ranges are far beyond any real core. They keep the exact arithmetic from overflowing.
pub type Depth = Centimeters where -1_000_000_000 <= it <= 1_000_000_000
pub type Count = Grains where 0 <= it <= 1_000_000_000

pub fn depth_text(depth: Centimeters) -> Text { depth.text().without_trailing_zeros() }

pub fn grains_text(grains: Grains) -> Text { grains.text().without_trailing_zeros() }

// Whether the point in a number may mark thousands, as in 1.200.
fn is_doubtful(cell: Str) -> Bool {
  start = if cell.starts_with("+") or cell.starts_with("-") { 1 } else { 0 }
  point = cell.size - 4
  1 <= point - start <= 3
    and cell[start] != '0'
    and cell[point] == '.'
    and cell.bytes[start..point].all(byte => byte.is_digit())
    and cell.bytes[point + 1..].all(byte => byte.is_digit())
}

// `decimal` says how to write the cell if its point is a decimal point.
fn doubtful_number(row: Row, cell: Str, decimal: Str) -> Mistake {
  advice = "write {cell.replace(".", "")} if it does, and otherwise {decimal}"
  row.mistake("\"{cell}\" is doubtful, since the point may mark thousands: {advice}")
}

pub spec fn is_depth_in(depth: Depth, cell: Str, separator: Separator) -> Bool {
  Centimeters.read(cell) == depth and not (separator == ';' and is_doubtful(cell))
}

pub fn parse_depth(row: Row, cell: Str, separator: Separator) -> Depth {
  claim if succeeds { is_depth_in(result, cell, separator) }

  // Spreadsheets put semicolons between cells in the countries where a point marks thousands.
  if separator == ';' and is_doubtful(cell) { fail doubtful_number(row, cell, "{cell}0") }
  if Centimeters.read(cell) is some(number) and Depth.of(number) is some(depth) { return depth }
  fail row.mistake("\"{cell}\" isn't a depth: expected up to a billion cm, to at most 3 places")
}

pub spec fn is_count_in(count: Count, cell: Str) -> Bool {
  if cell.is_empty() { count == 0 } else { Grains.read(cell) == count and not is_doubtful(cell) }
}

pub fn parse_count(row: Row, cell: Str) -> Count {
  claim if succeeds { is_count_in(result, cell) }

  if cell.is_empty() { return 0 }
  if is_doubtful(cell) {
    fail doubtful_number(row, cell, "at most 2 places, as in {cell[..cell.size - 1]}")
  }

  if Grains.read(cell) is some(number) and Count.of(number) is some(count) { return count }
  fail row.mistake("\"{cell}\" isn't a count: expected 0 to a billion, to at most 2 places")
}
