// The lab's counts: a row for each taxon (a type of plant), and a column for each depth.
import csv { Separator }
import unicode
import ./quantities { Count, Depth, depth_text, is_count_in, is_depth_in, parse_count, parse_depth }
import ./sheet { Mistake, Row }

pub data Taxon { name: Text, group: Text }

// `column` is where the file has it, counting from 0. `counts` is in the order of the core's taxa.
pub data Sample { column: Int, depth: Depth, counts: List<Count> }

// `samples` run from the top down.
pub data Core { taxa: List<Taxon>, samples: List<Sample> }
  where samples.size >= 2,
    every sample in samples { sample.counts.size == taxa.size },
    every i in 1..samples.size { samples[i - 1].depth < samples[i].depth }

const layout = sheet.Layout {
  columns: ["taxon", "group"],
  complaint: "expected the columns taxon and group, and then one for each depth",
}

const label_columns = 2  // The taxon and its group come before the depths.

pub fn taxa_text(count: Int) -> Text {
  if count == 1 { "1 taxon" } else { "{count} taxa" }
}

// Names of taxa and groups are compared by this key. It ignores case, and takes any run of white
// space, even no-break spaces, as one space.
pub fn name_key(name: Str) -> Text { unicode.name_key(unicode.words(name).join(" ")) }

spec fn is_taxon_of(taxon: Taxon, row: Row) -> Bool {
  row.cells.size >= 2
    and taxon.name == row.cells[0]
    and name_key(taxon.group) == name_key(row.cells[1])
}

// Each group keeps its first spelling, so that later code can compare groups with ==.
fn parse_taxa(rows: [Row]) -> List<Taxon> {
  claim if succeeds {
    result.size == rows.size and every i, row in rows { is_taxon_of(result[i], row) }
  }

  var taxa = List<Taxon>(), names = Set<Text>(), spellings = Map<Text, Text>()
  for row in rows {
    invariant every key, spelling in spellings { name_key(spelling) == key }

    (name, group) = (row.cells[0], row.cells[1])
    if name.is_empty() { fail row.mistake("the taxon has no name") }
    if group.is_empty() { fail row.mistake("{name} has no group") }
    if not names.add(name_key(name)) { fail row.mistake("{name} is listed twice") }
    taxa.push(Taxon { name, group: spellings.get_or_insert(name_key(group), group) })
  }

  taxa
}

// Whether a sample has exactly the depth and the counts that are written in its column.
spec fn is_column(sample: Sample, header: Row, rows: [Row], separator: Separator) -> Bool {
  opaque
  header.cells.get(sample.column) is some(heading)
    and is_depth_in(sample.depth, heading, separator)
    and sample.counts.size == rows.size
    and every i, row in rows {
      row.cells.get(sample.column) is some(cell) and is_count_in(sample.counts[i], cell)
    }
}

fn parse_sample(header: Row, rows: [Row], column: Int, separator: Separator) -> Sample {
  require 0 <= column < header.cells.size, every row in rows { column < row.cells.size }
  claim if succeeds {
    result.column == column and is_column(result, header, rows, separator)
  }

  depth = parse_depth(header, header.cells[column], separator)
  Sample { column, depth, counts: rows.map(row => parse_count(row, row.cells[column])) }
}

pub fn parse(text: Str) -> Core {
  // Sorting parts no count from its taxon or its depth, and no row or column is skipped.
  claim if succeeds and sheet.parse(text, layout) returns source {
    result.taxa.size == source.rows.size
      and every i, row in source.rows { is_taxon_of(result.taxa[i], row) }
  }

  claim if succeeds and sheet.parse(text, layout) returns source {
    result.samples.size == source.header.cells.size - 2 and every sample in result.samples {
      sample.column >= 2 and is_column(sample, source.header, source.rows, source.separator)
    }
  }

  claim if succeeds and sheet.parse(text, layout) returns source {
    result.depths_in_file_order().size == source.header.cells.size - 2
      and every i, depth in result.depths_in_file_order() {
        is_depth_in(depth, source.header.cells[i + 2], source.separator)
      }
  }

  sheet.Sheet { header, rows, separator } = sheet.parse(text, layout)
  if rows.is_empty() { fail Mistake { message: "there are no taxa" } }
  taxa = parse_taxa(rows)

  var samples = List<Sample>()
  for column in label_columns..header.cells.size {
    invariant samples.size == column - label_columns
    invariant every i, sample in samples {
      sample.column == i + label_columns and is_column(sample, header, rows, separator)
    }

    samples.push(parse_sample(header, rows, column, separator))
  }

  if samples.size < 2 { fail header.mistake("a core needs at least two depths") }

  spec unsorted = samples
  samples.sort_by(sample => sample.depth)
  for i in 1..samples.size {
    if samples[i - 1].depth == samples[i].depth {
      fail header.mistake("{depth_text(samples[i].depth)} cm is listed twice")
    }
  }

  core = Core { taxa, samples }
  proof columns_undo_the_sort(core, unsorted)
  core
}

pub fn Core.depths_in_file_order(self) -> List<Depth> {
  @samples.map(sample => (sample.column, sample.depth)).sorted().map(((_, depth)) => depth)
}

proof fn columns_undo_the_sort(core: Core, unsorted: [Sample]) {
  require is_permutation(core.samples, unsorted)
  require every i in 1..unsorted.size { unsorted[i - 1].column < unsorted[i].column }

  claim core.depths_in_file_order() == unsorted.map(sample => sample.depth)

  permutation_sorted(
    core.samples.map(sample => (sample.column, sample.depth)).sorted(),
    unsorted.map(sample => (sample.column, sample.depth)),
    (a, b) => a < b,
  )
}

// Lists the groups in the order that the file first names them.
pub fn Core.groups(self) -> List<Text> {
  claim every taxon in @taxa { result.has(taxon.group) }
  claim every group in result {
    any taxon in @taxa { taxon.group == group }
  }

  Set.of(@taxa.map(taxon => taxon.group)).keys()
}
