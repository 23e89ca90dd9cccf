// Draws the curves side by side, a group at a time.
import markup
import ./curves { Group }
import ./figure { Figure, Tick, font_size, ticks }
import ./panels { Panel, Pixels, Scale }
import ./percentages { Percentages }
import ./svg { Color, Point }

const gap = 10.0
const least_panel_width = 12.0  // With the gap, this keeps the slanted names apart.
const least_tick_spacing = 20.0

// A shape that's flat on the left, and has the given width at each level.
fn profile(left: F64, levels: [F64], widths: [Pixels]) -> List<Point> {
  var points: List<Point> = [Point { x: left, y: levels[0] }]
  for i, y in levels { points.push(Point { x: left + F64(widths[i]), y }) }
  points.push(Point { x: left, y: levels[levels.size - 1] })
  points
}

// The round numbers above 0 on a panel's axis. If it reaches none, the axis is numbered at its end.
fn percent_ticks(width: F64, per_percent: F64) -> List<Tick> {
  // A taxon outside the base count can reach any percentage, so a huge panel gets fewer ticks.
  spacing = max(least_tick_spacing, width / 100.0)
  end = width / per_percent
  round = ticks(0.0, end, spacing / per_percent).filter(tick => tick.value > 0.0)
  if round.is_empty() { [Tick { value: end, label: end.to_fixed(0) }] } else { round }
}

// Adds a panel's column, with the percent axis at its foot, and returns its left edge.
pub fn add_percent_column(edit figure: Figure, width: F64, scale: Scale) -> F64 {
  per_percent = F64(scale.pixels_per_percent)
  numbers = percent_ticks(width, per_percent)
  figure.make_room_for_tick(numbers[0].value * per_percent, numbers[0].label)
  left = figure.add_column(max(width, least_panel_width) + gap)

  y = figure.height
  figure.add(svg.horizontal("axis", left, left + width, y))
  figure.add_bottom_tick(left, y, "")  // A 0 would crowd the last number of the panel before.
  for tick in numbers {
    figure.add_bottom_tick(left + tick.value * per_percent, y, tick.label)
  }

  left
}

fn draw_panel(
  edit figure: Figure,
  percentages: Percentages,
  heading: Str,
  panel: Panel,
  color: Color,
  scale: Scale,
) {
  left = add_percent_column(edit figure, F64(panel.width), scale)
  levels = percentages.spectra.map(spectrum => figure.y(F64(spectrum.depth)))

  var shapes: List<Html> = [svg.vertical("baseline", left, 0.0, figure.height)]
  if not panel.outline.is_empty() {
    shapes.push(svg.polygon("outline", profile(left, levels, panel.outline)))
  }

  shapes.push(svg.polygon("silhouette", profile(left, levels, panel.silhouette)))
  figure.add(svg.colored(color, shapes))
  figure.add_heading(left + 5.0, heading)
}

// `index` counts the groups that have nothing to draw too, so hiding one recolors no other.
pub fn group_color(index: Int) -> Color { Color.all[index % Color.all.size] }

pub fn draw(edit figure: Figure, percentages: Percentages, groups: [Group], scale: Scale) {
  layout = panels.lay_out(percentages, groups, scale)
  for index, group in groups {
    if layout[index].is_empty() { continue }

    color = group_color(index)
    left = figure.right
    for i, curve in group.curves() {
      draw_panel(edit figure, percentages, curve.heading, layout[index][i], color, scale)
    }

    label = if group.is_in_base { group.name } else { "{group.name} *" }
    right = max(figure.right - gap, left + svg.text_width(label, font_size))
    _ = figure.add_column(right + 2.0 * gap - figure.right)
    figure.add(svg.colored(color, [
      svg.horizontal("group-bar", left, right, figure.height + 26.0),
      svg.text("group middle", (left + right) / 2.0, figure.height + 41.0, label),
    ]))
  }

  figure.add_caption(
    "Percentages of the base count: {percentages.chosen_groups.join(" + ")}. All silhouettes have the same scale."
  )

  own_count = groups.sum(group => group.own_curves.size)
  if own_count < percentages.taxa.size {
    figure.add_caption("{own_count} of {percentages.taxa.size} taxa have their own curves.")
  }

  if groups.any(group => not group.is_in_base and not group.own_curves.is_empty()) {
    figure.add_caption("* Not part of the base count.")
  }

  if layout.any(group => group.any(panel => not panel.outline.is_empty())) {
    limit = scale.rare_below.text().without_trailing_zeros()
    figure.add_caption(
      "Pale outlines are magnified ×{scale.magnification}, for taxa that stay below {limit}%."
    )
  }
}
