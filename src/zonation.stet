// Draws the zones, and the merging tree that they were cut from.
import ./clustering { Tree }
import ./figure { Figure, Label, tick_length, ticks, uncrowded, width_of }
import ./percentages { Percentages }
import ./svg { Point }
import ./zones { Zone, zone_number }

const padding = 8.0
const tree_width = 200.0
const tree_tick_spacing = 25.0

// Labels the zones in a column of their own. Where there isn't room for all, the thickest win.
fn draw_labels(edit figure: Figure, percentages: Percentages, zones: [Zone], edges: [F64]) {
  by_thickness = List.filled_by(zones.size, i => i).sorted_by(i => edges[i] - edges[i + 1])
  labels = uncrowded(by_thickness.map(i => Label {
    y: (edges[i] + edges[i + 1]) / 2.0,
    words: "{zone_number(zones, i)} · {zones[i].name(percentages)}",
    class: "zone",
  }))

  left = figure.add_column(width_of(labels) + 2.0 * padding)
  figure.add_heading(left + 2.0 * padding, "Zone")
  for i in 0..zones.size {
    class = if i % 2 == 0 { "band" } else { "pale-band" }
    figure.add(
      svg.rectangle(
        class,
        Point { x: left, y: edges[i] },
        Point { x: figure.right, y: edges[i + 1] },
      )
    )
  }

  for label in labels { figure.add_label(left + padding, label) }
}

// Each merge stands at the total sum of squares after it. That only grows, so branches never double
// back.
fn draw_tree(edit figure: Figure, tree: Tree, levels: [F64]) {
  left = figure.add_column(tree_width + padding) + padding
  figure.add_heading(left + padding, "CONISS")

  total = tree.total_cost()
  axis_end = if total > 0.0 { total } else { 1.0 }  // The total is 0 if all samples are the same.
  pixels_per_cost = tree_width / axis_end

  var tips = levels.map(y => Point { x: left, y }), x = left
  for merge in tree.merges {
    x += merge.cost * pixels_per_cost
    lower = tips.remove(merge.upper + 1)
    upper = tips[merge.upper]
    figure.add(svg.polyline("branch", [
      upper,
      Point { x, y: upper.y },
      Point { x, y: lower.y },
      lower,
    ]))
    tips[merge.upper] = Point { x, y: (upper.y + lower.y) / 2.0 }
  }

  y = figure.height + tick_length  // This clears the last sample's branch.
  figure.add(svg.horizontal("axis", left, left + tree_width, y))

  // Small values have long labels.
  spacing = if axis_end < 0.1 { 2.0 * tree_tick_spacing } else { tree_tick_spacing }
  for tick in ticks(0.0, axis_end, spacing / pixels_per_cost) {
    figure.add_bottom_tick(left + tick.value * pixels_per_cost, y, tick.label)
  }

  figure.add(
    svg.text("middle", left + tree_width / 2.0, figure.height + 41.0, "Total sum of squares")
  )
}

// A zone line lies halfway between two samples, and runs from `lines_from` across the tree.
pub fn draw(
  edit figure: Figure,
  percentages: Percentages,
  tree: Tree,
  zones: [Zone],
  lines_from: F64,
) {
  levels = percentages.spectra.map(spectrum => figure.y(F64(spectrum.depth)))
  boundaries = zones[1..].map(zone => (levels[zone.start - 1] + levels[zone.start]) / 2.0)
  draw_labels(edit figure, percentages, zones, [0.0] + boundaries + [figure.height])
  draw_tree(edit figure, tree, levels)
  for y in boundaries {
    figure.add(svg.horizontal("zone-halo", lines_from, figure.right, y))
    figure.add(svg.horizontal("zone-line", lines_from, figure.right, y))
  }
}
