// Draws the scales down the left of the diagram.
import ./figure { Figure, Tick, font_size, text_drop, tick_length, ticks }
import ./svg

const tick_spacing = 30.0  // The least distance between ticks, where they're evenly spaced.

data Mark { y: F64, label: Text }

fn draw_axis(edit figure: Figure, heading: Str, top: F64, bottom: F64, marks: [Mark]) {
  label_width = marks.map(mark => svg.text_width(mark.label, font_size)).max() else 0.0
  x = figure.add_column(label_width + 22.0) + label_width + 8.0
  figure.add_heading(x - tick_length, heading)
  figure.add(svg.vertical("axis", x, top, bottom))
  for mark in marks {
    figure.add(svg.horizontal("axis", x - tick_length, x, mark.y))
    figure.add(svg.text("end", x - 8.0, mark.y + text_drop, mark.label))
  }
}

pub fn draw_depths(edit figure: Figure) {
  least_step = (figure.bottom_depth - figure.top_depth) * tick_spacing / figure.height
  marks = ticks(figure.top_depth, figure.bottom_depth, least_step)
    .map(tick => Mark { y: figure.y(tick.value), label: tick.label })
  draw_axis(edit figure, "Depth (cm)", 0.0, figure.height, marks)
}
