// Draws the taxa side by side, a group at a time.
import markup
import ./figure { Figure, font_size, ticks }
import ./panels { Panel, Pixels, Scale }
import ./percentages { Percentages }
import ./svg { Color, Point }

const gap = 10.0
const least_panel_width = 12.0  // With the gap, this keeps the slanted names apart.
const least_tick_spacing = 20.0

// A shape that's flat on the left, and has the given width at each level.
fn profile(left: F64, levels: [F64], widths: [Pixels]) -> List<Point> {
  var points: List<Point> = [Point { x: left, y: levels[0] }]
  for i, y in levels { points.push(Point { x: left + F64(widths[i]), y }) }
  points.push(Point { x: left, y: levels[levels.size - 1] })
  points
}

fn draw_percent_axis(edit figure: Figure, left: F64, width: F64, scale: Scale) {
  y = figure.height
  per_percent = F64(scale.pixels_per_percent)
  figure.add(svg.horizontal("axis", left, left + width, y))

  // A taxon outside the base count can reach any percentage, so a huge panel gets fewer ticks.
  spacing = max(least_tick_spacing, width / 100.0)
  for tick in ticks(0.0, width / per_percent, spacing / per_percent) {
    // A label at 0 would run into the last one of the panel before.
    label = if tick.value > 0.0 { tick.label } else { "" }
    figure.add_bottom_tick(left + tick.value * per_percent, y, label)
  }
}

fn draw_panel(
  edit figure: Figure,
  percentages: Percentages,
  panel: Panel,
  color: Color,
  scale: Scale,
) {
  left = figure.add_column(max(F64(panel.width), least_panel_width) + gap)
  levels = percentages.spectra.map(spectrum => figure.y(F64(spectrum.depth)))

  var shapes: List<Html> = [svg.vertical("baseline", left, 0.0, figure.height)]
  if not panel.outline.is_empty() {
    shapes.push(svg.polygon("outline", profile(left, levels, panel.outline)))
  }

  shapes.push(svg.polygon("silhouette", profile(left, levels, panel.silhouette)))
  figure.add(svg.colored(color, shapes))
  figure.add_heading(left + 5.0, percentages.taxa[panel.taxon].name)
  draw_percent_axis(edit figure, left, F64(panel.width), scale)
}

pub fn draw(edit figure: Figure, percentages: Percentages, scale: Scale) {
  groups = panels.arrange(percentages, scale)
  for index, group in groups {
    color = Color.all[index % Color.all.size]
    left = figure.right
    for panel in group.panels { draw_panel(edit figure, percentages, panel, color, scale) }

    label = if group.is_in_base { group.name } else { "{group.name} *" }
    right = max(figure.right - gap, left + svg.text_width(label, font_size))
    _ = figure.add_column(right + 2.0 * gap - figure.right)
    figure.add(svg.colored(color, [
      svg.horizontal("group-bar", left, right, figure.height + 26.0),
      svg.text("group middle", (left + right) / 2.0, figure.height + 41.0, label),
    ]))
  }

  figure.add_caption(
    "Percentages of the base count: {percentages.chosen_groups.join(" + ")}. All silhouettes have the same scale."
  )
  if groups.any(group => not group.is_in_base) {
    figure.add_caption("* Not part of the base count.")
  }

  if groups.any(group => group.panels.any(panel => not panel.outline.is_empty())) {
    limit = scale.rare_below.text().without_trailing_zeros()
    figure.add_caption(
      "Pale outlines are magnified ×{scale.magnification}, for taxa that stay below {limit}%."
    )
  }
}
