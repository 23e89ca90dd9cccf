// Draws the groups of the base count as bands that are stacked across one panel.
import ./curves { Group, bands_of }
import ./figure { Figure, font_size }
import ./panels { Scale }
import ./percentages { Percentages }
import ./silhouettes { add_percent_column, group_color }
import ./svg { Point }

const gap = 20.0       // This matches the space between two groups.
const key_drop = 24.0  // How far the key starts below the core.
const key_line_height = 14.0
const key_indent = 14.0
const swatch_size = 10.0

// The key has a line for each band, so that many groups don't widen the diagram. Returns how far
// right it reaches.
fn draw_key(edit figure: Figure, left: F64, bands: [Group]) -> F64 {
  var top = figure.height + key_drop, right = left
  for index, band in bands {
    corner = Point { x: left + swatch_size, y: top + swatch_size }
    swatch = svg.rectangle("key-swatch", Point { x: left, y: top }, corner)
    figure.add(svg.filled(group_color(index), swatch))
    figure.add(svg.text("key", left + key_indent, corner.y - 1.0, band.name))
    right = max(right, left + key_indent + svg.text_width(band.name, font_size))
    top += key_line_height
  }

  figure.keep_captions_below(top)
  right
}

pub fn draw(edit figure: Figure, percentages: Percentages, groups: [Group], scale: Scale) {
  width = F64(scale.width_of(100))
  left = add_percent_column(edit figure, width, scale)
  figure.add_heading(left + 5.0, "Summary")

  // These groups come first, so each has the same index and color as among the silhouettes.
  bands = bands_of(groups)
  rows = percentages.spectra.map(spectrum => {
    y = figure.y(F64(spectrum.depth))
    panels.band_edges(spectrum, bands, scale).map(edge => Point { x: left + F64(edge), y })
  })

  for index in 0..bands.size {
    points = rows.map(row => row[index + 1]) + rows.map(row => row[index]).reversed()
    figure.add(svg.filled(group_color(index), svg.polygon("summary-band", points)))
  }

  right = max(left + width, draw_key(edit figure, left, bands))
  _ = figure.add_column(right + gap - figure.right)
}
