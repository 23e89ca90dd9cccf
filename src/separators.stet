// Finds out what separates a file's cells, which has to be known before any line can be read as a
// row. This only looks for the columns' names, and sheet.stet judges whether the header is right.
import csv { Separator }
import unicode

const candidates: List<Separator> = [',', ';', '\t', '|']

// Whether a line has more than separators, quotes and spaces, and so could name a column.
pub fn has_words(line: Str) -> Bool {
  not line.chars.all(char => {
    char.is_space() or char == '"' or candidates.any(separator => Char(separator) == char)
  })
}

// Finds the separator with which these lowercase names are the first in the header.
pub fn between(names: [Text], header: Str) -> Separator? {
  // Quotes are ignored, so that a mistake in a later cell can't hide the names. A tab between
  // quotes can then leave an empty part, so those are skipped.
  bare = header.replace("\"", "").lower_ascii()
  for separator in candidates {
    parts: List<Text> = bare.split(separator).map(part => copy unicode.trim(part))
    if parts.filter(part => not part.is_empty()).first_items(names.size) == names {
      return separator
    }
  }

  none
}
