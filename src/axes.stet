// Draws the scales down the left of the diagram.
import ./dates { AgeModel }
import ./figure { Figure, Label, tick_length, ticks, uncrowded, width_of }
import ./quantities { Centimeters, depth_text }
import ./svg

const tick_spacing = 30.0  // The least distance between ticks, where they're evenly spaced.

fn draw_axis(edit figure: Figure, heading: Str, top: F64, bottom: F64, labels: [Label]) {
  label_width = width_of(labels)
  x = figure.add_column(label_width + 22.0) + label_width + 8.0
  figure.add_heading(x - tick_length, heading)
  figure.add(svg.vertical("axis", x, top, bottom))
  for label in labels {
    figure.add(svg.horizontal("axis", x - tick_length, x, label.y))
    figure.add_label(x - 8.0, label)
  }
}

pub fn draw_depths(edit figure: Figure) {
  // Ticks are chosen in whole thousandths of a centimeter, which a float holds exactly.
  (top, bottom) = (F64(figure.top_depth.units), F64(figure.bottom_depth.units))

  // A reader needs two numbers. Rounding makes a step up to 2.5 times as long, so a fifth of the
  // axis gives them.
  spacing = min(tick_spacing, figure.height / 5.0)
  labels = ticks(top, bottom, max(1.0, (bottom - top) * spacing / figure.height)).map(tick => {
    depth = Centimeters.units(tick.value.to_int() else panic("a tick is near the core's depths"))
    Label { y: figure.y(F64(depth)), words: depth_text(depth), class: "depth" }
  })

  draw_axis(edit figure, "Depth (cm)", 0.0, figure.height, labels)
}

// The axis covers only the depths that are both sampled and between dates.
pub fn draw_ages(edit figure: Figure, model: AgeModel, unit: Str) {
  top = max(figure.top_depth, model.dates[0].depth)
  bottom = min(figure.bottom_depth, model.dates[model.dates.size - 1].depth)
  if top >= bottom {
    figure.add_caption(
      "No age axis is drawn, because the dates span none of the sampled core.",
      "warning",
    )
    return
  }

  youngest = model.age_at(top) else panic("the top is between dates")
  oldest = model.age_at(bottom) else panic("the bottom is between dates")
  (top_y, bottom_y) = (figure.y(F64(top)), figure.y(F64(bottom)))
  least_step = max(1.0, F64(oldest - youngest) * tick_spacing / (bottom_y - top_y))

  var labels = List<Label>()
  for tick in ticks(F64(youngest), F64(oldest), least_step) {
    age = tick.value.to_int() else panic("a tick is near the dates' ages")
    if model.depth_at(age) is some(depth) and F64(top) <= depth <= F64(bottom) {
      labels.push(Label { y: figure.y(depth), words: tick.label, class: "age" })
    }
  }

  // Ticks bunch up where sediment gathered slowly.
  labels = uncrowded(labels)

  // A reader needs two numbers, even if they can't be round.
  if labels.size < 2 {
    labels = uncrowded([
      Label { y: top_y, words: "{youngest}", class: "age" },
      Label { y: bottom_y, words: "{oldest}", class: "age" },
    ])
  }

  draw_axis(edit figure, "Age ({unit})", top_y, bottom_y, labels)
  figure.add_caption("Ages are interpolated in straight lines between the dated layers.")
}
