test "a number is doubtful exactly when it's how 1,000 to 999,999 is written with a point" {
  sign = each("", "+", "-")
  whole = each("", "0", "01", "001", "1", "10", "999", "1000", "x", "1x", "é", "1.")
  mark = each(".", ",", "")
  fraction = each("", "2", "20", "000", "125", "999", "2000", "2e3", "200e0", "é1")

  unsigned = "{whole}{mark}{fraction}"
  expect is_doubtful("{sign}{unsigned}")
    == (unsigned.replace(".", "").to_int() is some(number)
      and 1000 <= number <= 999_999
      and number.with_commas().replace(",", ".") == unsigned)
}
