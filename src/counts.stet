// The lab's counts: a row for each taxon (a type of plant), and a column for each depth.
import unicode
import ./sheet { Mistake, Row }

pub type Centimeters = Decimal(3)
pub type Grains = Decimal(2)  // A broken grain is counted as a fraction.

// These ranges are far beyond any real core. They keep the exact arithmetic from overflowing.
pub type Depth = Centimeters where -1_000_000_000 <= it <= 1_000_000_000
pub type Count = Grains where 0 <= it <= 1_000_000_000

pub data Taxon { name: Text, group: Text }

// `counts` is in the order of the core's taxa.
pub data Sample { depth: Depth, counts: List<Count> }

pub data Core { taxa: List<Taxon>, samples: List<Sample> }
  where samples.size >= 2,
    every sample in samples { sample.counts.size == taxa.size },
    every i in 1..samples.size { samples[i - 1].depth < samples[i].depth }

const label_columns = 2  // The taxon and its group come before the depths.

pub fn depth_text(depth: Centimeters) -> Text { depth.text().without_trailing_zeros() }

pub fn parse_depth(row: Row, cell: Str) -> Depth {
  if Centimeters.read(cell) is some(number) and Depth.of(number) is some(depth) { return depth }
  fail row.mistake("\"{cell}\" isn't a depth: expected up to a billion cm, to at most 3 places")
}

fn parse_count(row: Row, cell: Str) -> Count {
  if cell.is_empty() { return 0 }
  if Grains.read(cell) is some(number) and Count.of(number) is some(count) { return count }
  fail row.mistake("\"{cell}\" isn't a count: expected 0 to a billion, to at most 2 places")
}

// Each group keeps its first spelling, so that later code can compare groups with ==.
fn parse_taxa(rows: [Row]) -> List<Taxon> {
  var taxa = List<Taxon>(), names = Set<Text>(), spellings = Map<Text, Text>()
  for row in rows {
    (name, group) = (row.cells[0], row.cells[1])
    if name.is_empty() { fail row.mistake("the taxon has no name") }
    if group.is_empty() { fail row.mistake("{name} has no group") }
    if not names.add(unicode.name_key(name)) { fail row.mistake("{name} is listed twice") }
    taxa.push(Taxon { name, group: spellings.get_or_insert(unicode.name_key(group), group) })
  }

  taxa
}

pub fn parse(text: Str) -> Core {
  sheet.Sheet { header, rows } = sheet.parse(text)
  if not header.starts_with(["taxon", "group"]) {
    fail header.mistake("expected the columns taxon and group, and then one for each depth")
  }

  if rows.is_empty() { fail Mistake { message: "there are no taxa" } }
  taxa = parse_taxa(rows)

  var samples = List<Sample>()
  for column in label_columns..header.cells.size {
    depth = parse_depth(header, header.cells[column])
    samples.push(Sample { depth, counts: rows.map(row => parse_count(row, row.cells[column])) })
  }

  if samples.size < 2 { fail header.mistake("a core needs at least two depths") }
  samples.sort_by(sample => sample.depth)
  for i in 1..samples.size {
    if samples[i - 1].depth == samples[i].depth {
      fail header.mistake("{depth_text(samples[i].depth)} cm is listed twice")
    }
  }

  Core { taxa, samples }
}

// Lists the groups in the order that the file first names them.
pub fn Core.groups(self) -> List<Text> {
  claim every taxon in @taxa { result.has(taxon.group) }
  claim every group in result {
    any taxon in @taxa { taxon.group == group }
  }

  Set.of(@taxa.map(taxon => taxon.group)).keys()
}
