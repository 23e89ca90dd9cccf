// Draws the scales down the left of the diagram.
import ./figure { Figure, Label, tick_length, ticks, width_of }
import ./svg

const tick_spacing = 30.0  // The least distance between ticks, where they're evenly spaced.

fn draw_axis(edit figure: Figure, heading: Str, top: F64, bottom: F64, labels: [Label]) {
  label_width = width_of(labels)
  x = figure.add_column(label_width + 22.0) + label_width + 8.0
  figure.add_heading(x - tick_length, heading)
  figure.add(svg.vertical("axis", x, top, bottom))
  for label in labels {
    figure.add(svg.horizontal("axis", x - tick_length, x, label.y))
    figure.add_label(x - 8.0, label)
  }
}

pub fn draw_depths(edit figure: Figure) {
  least_step = (figure.bottom_depth - figure.top_depth) * tick_spacing / figure.height
  labels = ticks(figure.top_depth, figure.bottom_depth, least_step)
    .map(tick => Label { y: figure.y(tick.value), words: tick.label, class: "depth" })
  draw_axis(edit figure, "Depth (cm)", 0.0, figure.height, labels)
}
