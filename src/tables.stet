// The numbers behind the diagram, as CSV.
import csv
import ./counts { depth_text }
import ./percentages { Percent, Percentages }

fn percent_text(percent: Percent) -> Text {
  rounded = percent.round(2, :half_up) else panic("a percentage is far from its type's limit")
  rounded.text().without_trailing_zeros()
}

// A row for each depth, and a column for each taxon.
pub fn percentage_table(percentages: Percentages) -> Text {
  var out = csv.Writer.for_people(',', line_ending: :lf)
  out.write_cell("depth")
  out.write_cell("base count")
  for taxon in percentages.taxa { out.write_cell(taxon.name) }
  out.end_row()

  for spectrum in percentages.spectra {
    out.write_cell(depth_text(spectrum.depth))
    out.write_cell(spectrum.base.text().without_trailing_zeros())
    for percent in spectrum.percents { out.write_cell(percent_text(percent)) }
    out.end_row()
  }

  out.take_text()
}
