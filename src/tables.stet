// The numbers behind the diagram, as CSV.
import csv
import ./curves { Group, bands_of }
import ./dates { AgeModel }
import ./numbering { piece_code }
import ./percentages { Percent, Percentages, Spectrum }
import ./quantities { Depth, depth_text, grains_text }
import ./zones { Zone }

fn percent_text(percent: Percent) -> Text {
  rounded = percent.round(2, :half_up) else panic("a percentage is far from its type's limit")
  rounded.text().without_trailing_zeros()
}

// The cell is blank where there's no age.
fn age_text(ages: AgeModel?, depth: Depth) -> Text {
  if ages is some(model) and model.age_at(depth) is some(age) { "{age}" } else { "" }
}

// A row for each depth, with a percentage under each heading.
fn depth_table(
  percentages: Percentages,
  ages: AgeModel?,
  headings: [Text],
  percents_in: fn(Spectrum) -> List<Percent>,
) -> Text {
  var out = csv.Writer.for_people(',', line_ending: :lf)
  for heading in ["depth", "age", "base count"] { out.write_cell(heading) }
  for heading in headings { out.write_cell(heading) }
  out.end_row()

  for spectrum in percentages.spectra {
    out.write_cell(depth_text(spectrum.depth))
    out.write_cell(age_text(ages, spectrum.depth))
    out.write_cell(grains_text(spectrum.base))
    for percent in percents_in(spectrum) { out.write_cell(percent_text(percent)) }
    out.end_row()
  }

  out.take_text()
}

pub fn percentage_table(percentages: Percentages, ages: AgeModel?) -> Text {
  headings = percentages.taxa.map(taxon => taxon.name)
  depth_table(percentages, ages, headings, spectrum => spectrum.percents)
}

// A column for each band of any summary, and then for each silhouette, in the diagram's order.
pub fn curve_table(
  percentages: Percentages,
  groups: [Group],
  has_summary: Bool,
  ages: AgeModel?,
) -> Text {
  bands: List<Group> = if has_summary { bands_of(groups) } else { [] }
  curves = groups.flat_map(group => group.curves())
  headings = bands.map(band => "Total {band.name}") + curves.map(curve => curve.heading)
  columns = bands.map(band => band.taxa) + curves.map(curve => curve.taxa)
  depth_table(percentages, ages, headings, spectrum => {
    columns.map(taxa => spectrum.joint_percent(taxa))
  })
}

// A row for each piece, with the depths and ages of its first and last samples.
pub fn zone_table(percentages: Percentages, zones: [Zone], ages: AgeModel?) -> Text {
  var out = csv.Writer.for_people(',', line_ending: :lf)
  out.write_row([
    "zone", "top depth", "bottom depth", "top age", "bottom age", "samples", "leading taxa",
  ])
  for index, zone in zones {
    for position, piece in zone.pieces {
      top = percentages.spectra[piece.start].depth
      bottom = percentages.spectra[piece.end - 1].depth
      out.write_row([
        piece_code(zones, index, position),
        depth_text(top),
        depth_text(bottom),
        age_text(ages, top),
        age_text(ages, bottom),
        "{piece.end - piece.start}",
        zone.name,
      ])
    }
  }

  out.take_text()
}
