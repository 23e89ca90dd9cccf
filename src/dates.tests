fn dating(rows: Str, rejected: [Text] = []) -> Dating {
  Dating(parse("label,depth,age\n{rows.replace(" ", "\n")}"), rejected)
}

fn flags(rows: Str, rejected: [Text] = []) -> List<Text> {
  :reversed(reversals) = dating(rows, rejected).outcome else return []
  reversals.map(reversal => "{reversal.lower.label}<{reversal.upper.label}")
}

test "dates are judged by depth, and not by their order in the file" {
  expect flags("c,30,900 a,10,-50 b,20,400").is_empty()
  expect flags("b,20,100 a,10,200") == ["b<a"]
}

test "every date that's younger than one above it is flagged" {
  expect flags("a,10,100 b,20,900 c,30,300 d,40,400 e,50,1000") == ["c<b", "d<b"]
}

test "a flagged date is paired with the oldest above it, and the nearest if those tie" {
  expect flags("a,10,900 b,20,500 c,30,100") == ["b<a", "c<a"]
  expect flags("a,10,900 b,20,900 c,30,899") == ["c<b", "c<a"]
  expect flags("a,-1e9,1000000000 b,1e9,-1000000000") == ["b<a"]
}

test "a date that's only too old is paired with the youngest below it" {
  expect flags("a,10,500 b,20,900 c,30,300 d,40,100 e,50,200") == ["c<b", "d<b", "e<b", "d<a"]
}

test "a rejected date is left out" {
  expect flags("a,10,100 b,20,900 c,30,300", ["b"]).is_empty()
  expect flags("a,10,100 b,10,900 c,30,300", ["b"]).is_empty()
}

test "labels that differ in their case or spaces are different dates" {
  dates = parse("label,depth,age\nHM 1,1,1\nHM  1,2,2\nhm 1,3,3")
  expect Dating(dates, ["HM  1"]).used.map(date => date.label) == ["HM 1", "hm 1"]
}

test "equal ages, as in a flood layer, don't run backward" {
  expect flags("a,10,100 b,20,100").is_empty()
}

test "mistakes in the dates are refused" {
  expect parse("depth,age\n1,2") fails Mistake { line: 1, .. }
  expect dating("a,1,2 ,3,4") fails Mistake { line: 3, message: "the date has no label" }
  expect dating("a,1,2 a,3,4") fails Mistake { line: 3, message: "a is listed twice" }
  expect dating("a,1,2 b,3,{each("", "4.5", "1000000001")}") fails Mistake { line: 3, .. }
  expect dating("a,1,2 b,3,4", ["c"]) fails Mistake {
    message: "there's no date \"c\" to reject",
    ..,
  }

  expect dating("a,1,2 b,3,4", ["b"]) fails Mistake {
    message: "an age axis needs at least two dates",
    ..,
  }

  expect dating("a,1,2 b,1,4") fails Mistake {
    message: "a and b are both at 1 cm, so combine them or reject one",
    ..,
  }
}

test "a date's depth has a decimal point unless the cells are between semicolons" {
  text = "label_depth_age\n\"a; b\"_1.050_7".replace("_", each(",", "\t", "|"))
  expect parse(text) == [Date { label: "a; b", depth: 1.05, age: 7 }]
}

test "ages are interpolated between dates, and not beyond them" {
  model = dating("a,10,-50 b,20,150 c,25,150 d,55,1150").age_model() else panic("they're in order")
  depths: List<Depth> = [9.999, 10, 15, 22, 27, 55, 55.001]
  expect depths.map(depth => model.age_at(depth)) == [none, -50, 50, 150, 217, 1150, none]
  expect [-51, -50, 0, 150, 650, 1150, 1151].map(age => model.depth_at(age))
    == [none, 10.0, 12.5, 20.0, 40.0, 55.0, none]
}

test "deeper is never younger" (a: Depth, b: Depth) {
  model = dating("a,-1e9,-1000000000 b,0,7 c,0.5,7 d,1e9,1000000000").age_model()
    else panic("they're in order")
  expect model.age_at(min(a, b)) is some(upper)
    and model.age_at(max(a, b)) is some(lower)
    and upper <= lower
}

table Mark  | typed: Str {
  comma     | ","
  semicolon | ";"
  tab       | "\t"
  bar       | "|"
}

test "the header's first columns decide the separator, whatever the other cells hold" (
  notes: [List<Mark>; 3],
  is_quoted: Bool,
  starts_blank: Bool,
) {
  separator = each(Mark.all)
  padding = if is_quoted or separator == :tab { "" } else { each("", " ", "\t") }
  (quote, gap) = (if is_quoted { "\"" } else { "" }, "{separator.typed}{padding}")
  var text = if starts_blank { "\n{gap}{gap}\n" } else { "" }
  for i, row in ["Label DEPTH age", "a 0 7", "b 1.050 9"] {
    for cell in row.words() { text.add("{quote}{cell}{quote}{gap}") }
    for mark in notes[i].filter(mark => mark != separator) { text.add("depth{mark.typed}") }
    text.add("\n")
  }

  if separator == :semicolon {
    expect parse(text) fails Mistake { message, .. } and message.starts_with(`"1.050" is doubtful`)
  }

  expect parse(if separator == :semicolon { text.replace("1.050", "1.05") } else { text })
    == [Date { label: "a", depth: 0, age: 7 }, Date { label: "b", depth: 1.05, age: 9 }]

  // A header that really is wrong is named, and not a row that another separator would misread.
  expect parse(text.replace("DEPTH", "dept")) fails Mistake { line, message }
    and line == (if starts_blank { 3 } else { 1 })
    and message == "expected the columns label, depth and age"
}
