const layout = Layout { columns: ["a", "b"], complaint: "expected the columns a and b" }

test "commas, semicolons and tabs all separate cells" {
  separator = each(",", ";", "\t")
  sheet = parse("\u{feff}a|b\r\n\r\n | \r\n 1 |\r\n".replace("|", separator), layout)
  expect sheet.header == Row { line: 1, cells: ["a", "b"] }
  expect sheet.rows == [Row { line: 4, cells: ["1", ""] }]
}

expect parse("\n", layout) fails Mistake { line: none, message: "the file is empty" }

expect parse("a,b\n1,2\n3", layout) fails Mistake {
  line: 3,
  message: "expected 2 cells, but found 1",
}

expect parse("a,b\n1,\"2", layout) fails Mistake { line: 2, .. }

expect parse(";;\n\"\";\n", layout) fails Mistake { line: none, message: "the file is empty" }
expect parse("a,b\r1,2", layout) fails Mistake { line: 1, message: "a CR isn't followed by an LF" }

test "a header that only looks right without its quotes or its empty cells is refused" {
  header = each(`"a,b",c`, ",a,b", "a,,b", ";;\na,b")
  expect parse("{header}\n1,2", layout) fails Mistake { line: 1, message }
    and message == layout.complaint
}

test "a wrong header is reported before a later line, unless it showed the separator" {
  expect parse("a,c\n1,\"2", layout) fails Mistake { line: 1, message }
    and message == layout.complaint
  expect parse("a,,b\n1,\"2", layout) fails Mistake { line: 2, message }
    and message == line_break_complaint
}

test "a stray quote in a row, or a CR outside quotes, isn't called a line break" {
  row = each("1,5\" twig", "1,2\r3,4", "1,2\r")
  expect parse("a,b\n{row}", layout) fails Mistake { line: 2, message }
    and message != line_break_complaint
}

test "tabs inside quotes aren't taken for cells, and don't hide a line break" {
  name = "dry\t\t\t\therbs"
  expect parse("a,b\nRumex,\"{name}\"", layout).rows[0].cells == ["Rumex", name]
  expect parse("a,b\nRumex,\"dry\t\n\t\n\t\n\therbs\"", layout) fails Mistake { line: 2, message }
    and message == line_break_complaint
}

const awkward: List<Text> = [",", ";", "\t", "|", "\n", "\"", ",\n", ";\n", "\t\n"]

test "whatever a quoted cell holds but a line break, it's read back as one cell" (
  choices: List<u8>,
) {
  separator = each(",", ";", "\t")
  drawn = "<{choices.map(choice => awkward[Int(choice) % awkward.size]).join("")}>"
  cell = drawn.replace("\n", each("\n", ""))
  text = "a{separator}b\n1{separator}\"{cell.replace("\"", "\"\"")}\""
  if cell.has('\n') {
    expect parse(text, layout) fails Mistake { line: 2, message }
      and message == line_break_complaint
  } else {
    expect parse(text, layout).rows.map(row => row.cells) == [["1", cell]]
  }
}

table Note    | typed: Str   | meaning: Str {
  blank       | ""           | ""
  plain       | "wood"       | "wood"
  quoted      | `"a, b; c"`  | "a, b; c"
  inner_quote | `"5"" twig"` | `5" twig`
  ditto       | `"`          | ""
  opening     | `"wet`       | ""
  after_inner | `"5""`       | ""
}

fn Note.is_open(self) -> Bool { self is :ditto | :opening | :after_inner }

type NoteLines = List<[Note; 2]> where it.size <= 8

test "each line is its own row, or the file is refused where a quote is first left open" (
  lines: NoteLines,
) {
  separator = each(",", ";", "\t", "|")
  ending = each("\n", "\r\n")
  var text = "a{separator}b{ending}", rows = List<Row>(), open_lines = List<Int>()
  for i, [first, second] in lines {
    text.add("{first.typed}{separator}{if first.is_open() { "" } else { second.typed }}{ending}")
    if first.is_open() or second.is_open() {
      open_lines.push(i + 2)
    } else if first != :blank or second != :blank {
      rows.push(Row { line: i + 2, cells: [first.meaning, second.meaning] })
    }
  }

  if open_lines.is_empty() {
    expect parse(text, layout).rows == rows
  } else {
    expect parse(text, layout) fails Mistake { line, message }
      and line == open_lines[0]
      and message.contains("line break")
  }
}

test "a line break is refused in any cell, even where trimming would hide it" {
  separator = each(",", ";", "\t", "|")
  at = each(0..9)
  var cells: List<Text> = ["a", "b", "note", "1", "2", "3", "", "", ""]
  line_break = each("\n", "\r\n", "\r")
  cells[at] = each(`"_*"`, `"*_"`, `"*_*"`).replace("_", line_break).replace("*", cells[at])
  text = cells.chunks(3).map(row => row.join(separator)).join("\n")
  expect parse(text, layout) fails Mistake { line, message }
    and line == at / 3 + 1
    and message.contains("line break")
}
