// Draws the zones, and the merging tree that they were cut from.
import ./clustering { Tree }
import ./figure { Figure, Label, tick_length, ticks, uncrowded, width_of }
import ./percentages { Percentages }
import ./svg { Point }
import ./zones { Piece, zone_number }

const padding = 8.0
const tree_width = 200.0
const tree_tick_spacing = 25.0

// Where there isn't room to name every zone, the thickest win.
fn zone_labels(percentages: Percentages, zones: [Piece], edges: [F64]) -> List<Label> {
  by_thickness = List.filled_by(zones.size, i => i).sorted_by(i => edges[i] - edges[i + 1])
  uncrowded(by_thickness.map(i => Label {
    y: (edges[i] + edges[i + 1]) / 2.0,
    words: "{zone_number(zones, i)} · {zones[i].name(percentages)}",
    class: "zone",
  }))
}

// Bands carry the zones across their names and the tree, where lines would strike through them.
fn draw_bands(edit figure: Figure, left: F64, edges: [F64]) {
  for i in 1..edges.size {
    class = if i % 2 == 1 { "band" } else { "pale-band" }
    top_left = Point { x: left, y: edges[i - 1] }
    figure.add(svg.rectangle(class, top_left, Point { x: figure.right, y: edges[i] }))
  }
}

// Each merge stands at the total sum of squares after it. That only grows, so branches never double
// back.
fn draw_tree(edit figure: Figure, left: F64, tree: Tree, levels: [F64]) {
  figure.add_heading(left + padding, "CONISS")

  total = tree.total_cost()
  axis_end = if total > 0.0 { total } else { 1.0 }  // The total is 0 if all samples are the same.
  pixels_per_cost = tree_width / axis_end

  var tips = levels.map(y => Point { x: left, y }), x = left
  for merge in tree.merges {
    x += merge.cost * pixels_per_cost
    lower = tips.remove(merge.upper + 1)
    upper = tips[merge.upper]
    figure.add(svg.polyline("branch", [
      upper,
      Point { x, y: upper.y },
      Point { x, y: lower.y },
      lower,
    ]))
    tips[merge.upper] = Point { x, y: (upper.y + lower.y) / 2.0 }
  }

  y = figure.height + tick_length  // This clears the last sample's branch.
  figure.add(svg.horizontal("axis", left, left + tree_width, y))

  // Small values have long labels.
  spacing = if axis_end < 0.1 { 2.0 * tree_tick_spacing } else { tree_tick_spacing }
  for tick in ticks(0.0, axis_end, spacing / pixels_per_cost) {
    figure.add_bottom_tick(left + tick.value * pixels_per_cost, y, tick.label)
  }

  figure.add(
    svg.text("middle", left + tree_width / 2.0, figure.height + 41.0, "Total sum of squares")
  )
}

// A zone line lies halfway between two samples, and runs from `lines_from` to the zones' names.
pub fn draw(
  edit figure: Figure,
  percentages: Percentages,
  tree: Tree,
  zones: [Piece],
  lines_from: F64,
) {
  levels = percentages.spectra.map(spectrum => figure.y(F64(spectrum.depth)))
  boundaries = zones[1..].map(zone => (levels[zone.start - 1] + levels[zone.start]) / 2.0)
  for y in boundaries {
    figure.add(svg.horizontal("zone-halo", lines_from, figure.right, y))
    figure.add(svg.horizontal("zone-line", lines_from, figure.right, y))
  }

  edges = [0.0] + boundaries + [figure.height]
  labels = zone_labels(percentages, zones, edges)
  labels_left = figure.add_column(width_of(labels) + 2.0 * padding)
  tree_left = figure.add_column(tree_width + padding)
  draw_bands(edit figure, labels_left, edges)
  figure.add_heading(labels_left + 2.0 * padding, "Zone")
  for label in labels { figure.add_label(labels_left + padding, label) }
  draw_tree(edit figure, tree_left, tree, levels)
}
