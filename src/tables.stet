// The numbers behind the diagram, as CSV.
import csv
import ./counts { Depth, depth_text }
import ./dates { AgeModel }
import ./percentages { Percent, Percentages }
import ./zones { Zone, zone_number }

fn percent_text(percent: Percent) -> Text {
  rounded = percent.round(2, :half_up) else panic("a percentage is far from its type's limit")
  rounded.text().without_trailing_zeros()
}

// The cell is blank where there's no age.
fn age_text(ages: AgeModel?, depth: Depth) -> Text {
  if ages is some(model) and model.age_at(depth) is some(age) { "{age}" } else { "" }
}

// A row for each depth, and a column for each taxon.
pub fn percentage_table(percentages: Percentages, ages: AgeModel?) -> Text {
  var out = csv.Writer.for_people(',', line_ending: :lf)
  for heading in ["depth", "age", "base count"] { out.write_cell(heading) }
  for taxon in percentages.taxa { out.write_cell(taxon.name) }
  out.end_row()

  for spectrum in percentages.spectra {
    out.write_cell(depth_text(spectrum.depth))
    out.write_cell(age_text(ages, spectrum.depth))
    out.write_cell(spectrum.base.text().without_trailing_zeros())
    for percent in spectrum.percents { out.write_cell(percent_text(percent)) }
    out.end_row()
  }

  out.take_text()
}

// A row for each zone, with the depths and ages of its first and last samples.
pub fn zone_table(percentages: Percentages, zones: [Zone], ages: AgeModel?) -> Text {
  var out = csv.Writer.for_people(',', line_ending: :lf)
  out.write_row([
    "zone", "top depth", "bottom depth", "top age", "bottom age", "samples", "leading taxa",
  ])
  for index, zone in zones {
    top = percentages.spectra[zone.start].depth
    bottom = percentages.spectra[zone.end - 1].depth
    out.write_row([
      "{zone_number(zones, index)}",
      depth_text(top),
      depth_text(bottom),
      age_text(ages, top),
      age_text(ages, bottom),
      "{zone.end - zone.start}",
      zone.name(percentages),
    ])
  }

  out.take_text()
}
