// Numbers the zones and letters their subzones. Both count from the bottom up, in the order that
// the sediment was laid down.
import ./zones { Zone }

// Reads letters as a spreadsheet's column, in which a is 1, z is 26 and aa is 27.
spec fn column_number(text: [u8]) -> Int {
  last = text.last() else return 0
  26 * column_number(text[..text.size - 1]) + last - 'a' + 1
}

const digits = ascii_set("0123456789")

// These read a code back, so 3b is in zone 3, and is its subzone 2.
spec fn zone_in(code: [u8]) -> Int { value_of_digits(code[..code.skip(0, digits)], 10) }

spec fn subzone_in(code: [u8]) -> Int { column_number(code[code.skip(0, digits)..]) }

// Counts a, b … z, aa, ab …, as a spreadsheet does its columns. 0 has no letters.
fn letters(number: Int) -> Text {
  require number >= 0
  claim every letter in result.bytes { 'a' <= letter <= 'z' }
  claim column_number(result.bytes) == number

  if number == 0 { return "" }
  var text = letters((number - 1) / 26)
  text.push('a' + u8((number - 1) % 26))
  text
}

// What the diagram and the table call `zones[index].pieces[position]`, such as 2 or 3b.
pub fn piece_code(zones: [Zone], index: Int, position: Int) -> Text {
  require 0 <= index < zones.size, 0 <= position < zones[index].pieces.size
  claim zone_in(result.bytes) == zones[index..].size
  claim subzone_in(result.bytes)
    == if zones[index].pieces.size > 1 { zones[index].pieces[position..].size } else { 0 }

  piece_count = zones[index].pieces.size
  subzone = if piece_count == 1 { 0 } else { piece_count - position }
  "{zones.size - index}{letters(subzone)}"
}

// No two pieces have the same number and letters.
pub proof fn codes_differ(
  zones: [Zone],
  index: Int,
  position: Int,
  other_index: Int,
  other_position: Int,
) {
  require 0 <= index < zones.size, 0 <= position < zones[index].pieces.size
  require 0 <= other_index < zones.size, 0 <= other_position < zones[other_index].pieces.size
  require index != other_index or position != other_position

  claim piece_code(zones, index, position) != piece_code(zones, other_index, other_position)
}
