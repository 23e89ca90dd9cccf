// The numbers behind the diagram, as CSV.
import csv
import ./counts { depth_text }
import ./percentages { Percent, Percentages }
import ./zones { Zone, zone_number }

fn percent_text(percent: Percent) -> Text {
  rounded = percent.round(2, :half_up) else panic("a percentage is far from its type's limit")
  rounded.text().without_trailing_zeros()
}

// A row for each depth, and a column for each taxon.
pub fn percentage_table(percentages: Percentages) -> Text {
  var out = csv.Writer.for_people(',', line_ending: :lf)
  out.write_cell("depth")
  out.write_cell("base count")
  for taxon in percentages.taxa { out.write_cell(taxon.name) }
  out.end_row()

  for spectrum in percentages.spectra {
    out.write_cell(depth_text(spectrum.depth))
    out.write_cell(spectrum.base.text().without_trailing_zeros())
    for percent in spectrum.percents { out.write_cell(percent_text(percent)) }
    out.end_row()
  }

  out.take_text()
}

// A row for each zone, with the depths of its first and last samples.
pub fn zone_table(percentages: Percentages, zones: [Zone]) -> Text {
  var out = csv.Writer.for_people(',', line_ending: :lf)
  out.write_row(["zone", "top depth", "bottom depth", "samples", "leading taxa"])
  for index, zone in zones {
    out.write_row([
      "{zone_number(zones, index)}",
      depth_text(percentages.spectra[zone.start].depth),
      depth_text(percentages.spectra[zone.end - 1].depth),
      "{zone.end - zone.start}",
      zone.name(percentages),
    ])
  }

  out.take_text()
}
