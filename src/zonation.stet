// Draws the zones, and the merging tree that they were cut from.
import ./clustering { Tree }
import ./figure { Figure, Label, tick_length, ticks, uncrowded, width_of }
import ./numbering { piece_code }
import ./percentages { Percentages }
import ./svg { Point }
import ./zones { Zone, Zoning }

const padding = 8.0
const tree_width = 200.0
const tree_tick_spacing = 25.0

// Where there isn't room to name every piece, the thickest win.
fn zone_labels(zones: [Zone], edges: [F64]) -> List<Label> {
  var candidates = List<(F64, Label)>()
  for index, zone in zones {
    for position, piece in zone.pieces {
      (top, bottom) = (edges[piece.start], edges[piece.end])
      words = "{piece_code(zones, index, position)} · {zone.name}"
      candidates.push((bottom - top, Label { y: (top + bottom) / 2.0, words, class: "zone" }))
    }
  }

  candidates.sort_by(((thickness, _)) => -thickness)
  uncrowded(candidates.map(((_, label)) => label))
}

// Shading carries the zones across their names and the tree, where lines would strike through them.
// Its class names are a part of the output, and have nothing to do with the summary's bands.
fn draw_shading(edit figure: Figure, left: F64, zones: [Zone], edges: [F64]) {
  for index, zone in zones {
    class = if index % 2 == 0 { "band" } else { "pale-band" }
    top_left = Point { x: left, y: edges[zone.start()] }
    figure.add(svg.rectangle(class, top_left, Point { x: figure.right, y: edges[zone.end()] }))
  }
}

// Lines are dashed between zones, and dotted between subzones. Halos show them on dark silhouettes.
fn draw_lines(edit figure: Figure, left: F64, zones: [Zone], edges: [F64]) {
  right = figure.right
  for index, zone in zones {
    if index > 0 {
      figure.add(svg.horizontal("zone-halo", left, right, edges[zone.start()]))
      figure.add(svg.horizontal("zone-line", left, right, edges[zone.start()]))
    }

    for piece in zone.pieces[1..] {
      y = edges[piece.start]
      figure.add(svg.dotted("white", 2.4, svg.horizontal("subzone-halo", left, right, y)))
      figure.add(svg.dotted("#333", 1.2, svg.horizontal("subzone-line", left, right, y)))
    }
  }

  if zones.any(zone => zone.pieces.size > 1) { figure.add_caption("Dotted lines divide subzones.") }
}

// Each merge stands at the total sum of squares after it. That only grows, so branches never double
// back.
fn draw_tree(edit figure: Figure, left: F64, tree: Tree, levels: [F64]) {
  figure.add_heading(left + padding, "CONISS")

  total = tree.total_cost()
  axis_end = if total > 0.0 { total } else { 1.0 }  // The total is 0 if all samples are the same.
  pixels_per_cost = tree_width / axis_end

  var tips = levels.map(y => Point { x: left, y }), x = left
  for merge in tree.merges {
    x += merge.cost * pixels_per_cost
    lower = tips.remove(merge.upper + 1)
    upper = tips[merge.upper]
    figure.add(svg.polyline("branch", [
      upper,
      Point { x, y: upper.y },
      Point { x, y: lower.y },
      lower,
    ]))
    tips[merge.upper] = Point { x, y: (upper.y + lower.y) / 2.0 }
  }

  y = figure.height + tick_length  // This clears the last sample's branch.
  figure.add(svg.horizontal("axis", left, left + tree_width, y))

  // Small values have long labels.
  spacing = if axis_end < 0.1 { 2.0 * tree_tick_spacing } else { tree_tick_spacing }
  for tick in ticks(0.0, axis_end, spacing / pixels_per_cost) {
    figure.add_bottom_tick(left + tick.value * pixels_per_cost, y, tick.label)
  }

  figure.add(
    svg.text("middle", left + tree_width / 2.0, figure.height + 41.0, "Total sum of squares")
  )
}

// A zone line lies halfway between two samples, and runs from `lines_from` to the zones' names.
pub fn draw(edit figure: Figure, percentages: Percentages, zoning: Zoning, lines_from: F64) {
  Zoning { tree, zones } = zoning
  levels = percentages.spectra.map(spectrum => figure.y(F64(spectrum.depth)))
  midpoints = List.filled_by(levels.size - 1, i => (levels[i] + levels[i + 1]) / 2.0)
  edges = [0.0] + midpoints + [figure.height]  // Sample i is between edges i and i + 1.
  draw_lines(edit figure, lines_from, zones, edges)

  labels = zone_labels(zones, edges)
  labels_left = figure.add_column(width_of(labels) + 2.0 * padding)
  tree_left = figure.add_column(tree_width + padding)
  draw_shading(edit figure, labels_left, zones, edges)
  figure.add_heading(labels_left + 2.0 * padding, "Zone")
  for label in labels { figure.add_label(labels_left + padding, label) }
  draw_tree(edit figure, tree_left, tree, levels)
}
