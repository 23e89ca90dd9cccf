test "commas, semicolons and tabs all separate cells" {
  separator = each(",", ";", "\t")
  sheet = parse("\u{feff}a|b\r\n\r\n | \r\n 1 |\r\n".replace("|", separator))
  expect sheet.header == Row { line: 1, cells: ["a", "b"] }
  expect sheet.rows == [Row { line: 4, cells: ["1", ""] }]
}

expect parse("\n") fails Mistake { line: none, message: "the file is empty" }
expect parse("a,b\n1,2\n3") fails Mistake { line: 3, message: "expected 2 cells, but found 1" }
expect parse("a,b\n1,\"2") fails Mistake { line: 2, .. }

test "tabs and line breaks inside quotes aren't taken for cells and rows" {
  name = "dry\t\n\t\n\t\n\therbs"
  expect parse("taxon,group\nRumex,\"{name}\"").rows[0].cells == ["Rumex", name]
}

const awkward: List<Text> = [",", ";", "\t", "|", "\n", "\"", ",\n", ";\n", "\t\n"]

test "whatever a quoted cell holds, it's read back as one cell" (choices: List<u8>) {
  separator = each(",", ";", "\t")
  cell = "<{choices.map(choice => awkward[Int(choice) % awkward.size]).join("")}>"
  sheet = parse("a{separator}b\n1{separator}\"{cell.replace("\"", "\"\"")}\"")
  expect sheet.rows.map(row => row.cells) == [["1", cell]]
}

test "a number is doubtful exactly when it's how 1,000 to 999,999 is written with a point" {
  sign = each("", "+", "-")
  whole = each("", "0", "01", "001", "1", "10", "999", "1000", "x", "1x", "é", "1.")
  mark = each(".", ",", "")
  fraction = each("", "2", "20", "000", "125", "999", "2000", "2e3", "200e0", "é1")

  unsigned = "{whole}{mark}{fraction}"
  expect is_doubtful("{sign}{unsigned}")
    == (unsigned.replace(".", "").to_int() is some(number)
      and 1000 <= number <= 999_999
      and number.with_commas().replace(",", ".") == unsigned)
}
