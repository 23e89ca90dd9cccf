fn dating(rows: Str, rejected: [Text] = []) -> Dating {
  Dating(parse("label,depth,age\n{rows.replace(" ", "\n")}"), rejected)
}

fn flags(rows: Str, rejected: [Text] = []) -> List<Text> {
  :reversed(reversals) = dating(rows, rejected).outcome else return []
  reversals.map(reversal => "{reversal.lower.label}<{reversal.upper.label}")
}

test "dates are judged by depth, and not by their order in the file" {
  expect flags("c,30,900 a,10,-50 b,20,400").is_empty()
  expect flags("b,20,100 a,10,200") == ["b<a"]
}

test "every date that's younger than one above it is flagged" {
  expect flags("a,10,100 b,20,900 c,30,300 d,40,400 e,50,1000") == ["c<b", "d<b"]
}

test "a rejected date is left out" {
  expect flags("a,10,100 b,20,900 c,30,300", ["b"]).is_empty()
  expect flags("a,10,100 b,10,900 c,30,300", ["b"]).is_empty()
}

test "equal ages, as in a flood layer, don't run backward" {
  expect flags("a,10,100 b,20,100").is_empty()
}

test "mistakes in the dates are refused" {
  expect parse("depth,age\n1,2") fails Mistake { line: 1, .. }
  expect dating("a,1,2 ,3,4") fails Mistake { line: 3, message: "the date has no label" }
  expect dating("a,1,2 a,3,4") fails Mistake { line: 3, message: "a is listed twice" }
  expect dating("a,1,2 b,3,{each("", "4.5", "1000000001")}") fails Mistake { line: 3, .. }
  expect dating("a,1,2 b,3,4", ["c"]) fails Mistake {
    message: "there's no date \"c\" to reject",
    ..,
  }

  expect dating("a,1,2 b,3,4", ["b"]) fails Mistake {
    message: "an age axis needs at least two dates",
    ..,
  }

  expect dating("a,1,2 b,1,4") fails Mistake {
    message: "a and b are both at 1 cm, so combine them or reject one",
    ..,
  }
}
