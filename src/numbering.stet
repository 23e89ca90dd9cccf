// Numbers the zones and letters their subzones. Both count from the bottom up, in the order that
// the sediment was laid down.
import ./zones { Zone }

// Counts a, b … z, aa, ab …, as a spreadsheet does its columns. 0 has no letters.
fn letters(number: Int) -> Text {
  require number >= 0

  if number == 0 { return "" }
  var text = letters((number - 1) / 26)
  text.push('a' + u8((number - 1) % 26))
  text
}

// What the diagram and the table call `zones[index].pieces[position]`, such as 2 or 3b.
pub fn piece_code(zones: [Zone], index: Int, position: Int) -> Text {
  piece_count = zones[index].pieces.size
  subzone = if piece_count == 1 { 0 } else { piece_count - position }
  "{zones.size - index}{letters(subzone)}"
}
