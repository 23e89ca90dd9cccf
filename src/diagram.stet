// Puts the whole diagram together, from left to right.
import ./axes
import ./chronology
import ./curves { Group }
import ./dates { Dating }
import ./figure { Figure }
import ./panels { Scale }
import ./percentages { Percentages }
import ./silhouettes
import ./summary
import ./zonation
import ./zones { Zoning }

pub type Height = Int where 100 <= it <= 1_000_000

pub data Look {
  title: Text,
  age_unit: Text,
  height: Height,
  scale: Scale,
  has_summary: Bool = false,
}

pub fn draw(
  percentages: Percentages,
  groups: [Group],
  zoning: Zoning,
  dating: Dating?,
  look: Look,
) -> Text {
  depths = percentages.spectra.map(spectrum => spectrum.depth)
  var figure = Figure(depths[0], depths[depths.size - 1], look.height)
  if dating is some(dated) { chronology.draw(edit figure, dated, look.age_unit) }
  axes.draw_depths(edit figure)
  panels_left = figure.right
  if look.has_summary { summary.draw(edit figure, percentages, groups, look.scale) }
  silhouettes.draw(edit figure, percentages, groups, look.scale)
  zonation.draw(edit figure, percentages, zoning, panels_left)
  figure.into_svg(look.title)
}
