test "depths are sorted with their counts, and a blank count is zero" {
  core = parse("Taxon,Group,20,0.125\nPinus,Trees,7.5,1\nPoaceae,Herbs,,4\nAlnus,TREES,2,0")
  expect core.taxa.map(taxon => taxon.name) == ["Pinus", "Poaceae", "Alnus"]
  expect core.groups() == ["Trees", "Herbs"]
  expect core.samples == [
    Sample { column: 3, depth: 0.125, counts: [1, 4, 0] },
    Sample { column: 2, depth: 20, counts: [7.5, 0, 2] },
  ]
}

data Column { depth: Depth, pine: Count, grass: Count }

test "any sound file is read back exactly, and is refused only for its depths" (
  columns: List<Column>,
) {
  separator = each(",", ";", "\t", "|", ",\t", ";\t", "|\t\t")
  fourth_place = each("", "0")
  text = """
    taxon|group{columns.map(column => "|{column.depth}{fourth_place}").join("")}
    "Pinus, cf. P. mugo; broken"|Trees{columns.map(column => "|{column.pine}").join("")}
    Poaceae|Herbs{columns.map(column => "|{column.grass}").join("")}
    """.replace("|", separator)

  has_doubtful_depth = separator.starts_with(";")
    and fourth_place.is_empty()
    and columns.any(column => 1 <= column.depth < 1000 or -1000 < column.depth <= -1)
  if has_doubtful_depth {
    expect parse(text) fails Mistake { line: 1, message } and message.contains("may mark thousands")
    return
  }

  if columns.size < 2 or Set.of(columns.map(column => column.depth)).size < columns.size {
    expect parse(text) fails Mistake { line: 1, .. }
    return
  }

  core = parse(text)
  expect core.taxa.map(taxon => taxon.name) == ["Pinus, cf. P. mugo; broken", "Poaceae"]
  samples = List.filled_by(columns.size, i => {
    Sample { column: i + 2, depth: columns[i].depth, counts: [columns[i].pine, columns[i].grass] }
  })

  expect core.samples == samples.sorted_by(sample => sample.depth)
  expect core.depths_in_file_order() == columns.map(column => column.depth)
}

// A spreadsheet may write a number with an exponent.
expect parse("taxon,group,1,2\nPinus,Trees,1e3,1").samples[0].counts == [1000]

fn complaint(text: Str) -> Text {
  _ = parse(text) catch e { return "{e.line else 0}: {e.message}" }
  "accepted"
}

test "a bad count is refused, and never rounded" {
  cell = each("-1", "x", "1e-3", "0.125", "1000000000.01", "99999999999999999999")
  expect complaint("taxon,group,1,2\nPinus,Trees,1,{cell}")
    == "2: \"{cell}\" isn't a count: expected 0 to a billion, to at most 2 places"
}

test "a doubtful count is called doubtful even if it's no good as a decimal" {
  cell = each("1.125", "+12.345", "-1.200", "999.999")
  expect complaint("taxon,group,1,2\nPinus,Trees,1,\" {cell} \"")
    .starts_with("2: \"{cell}\" is doubtful")
}

test "a decimal comma is refused, and never read as two counts" {
  expect complaint("taxon;group;1;2\nPinus;Trees;7,5;1").starts_with("2: \"7,5\" isn't a count")
  expect complaint("taxon,group,1,2\nPinus,Trees,7,5,1") == "2: expected 4 cells, but found 5"
}

test "a bad depth is refused" {
  cell = each("", "10-12", "0.0001", "1000000001")
  expect complaint("taxon,group,1,{cell}\nPinus,Trees,1,1")
    == "1: \"{cell}\" isn't a depth: expected up to a billion cm, to at most 3 places"
}

test "other mistakes are reported with their lines" {
  expect complaint("depth,Pinus\n1,2")
    == "1: expected the columns taxon and group, and then one for each depth"
  expect complaint("taxon,group,1,2") == "0: there are no taxa"
  expect complaint("taxon,group,1\nPinus,Trees,1") == "1: a core needs at least two depths"
  expect complaint("taxon,group,5,1,5.0\nPinus,Trees,1,1,1") == "1: 5 cm is listed twice"
  expect complaint("taxon,group,1,2\n,Trees,1,1") == "2: the taxon has no name"
  expect complaint("taxon,group,1,2\nPinus,,1,1") == "2: Pinus has no group"
  expect complaint("taxon,group,1,2\nPinus,Trees,1,1\npinus,Herbs,1,1")
    == "3: pinus is listed twice"
}
