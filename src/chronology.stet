// Draws the dated layers, and then either the age axis or the reason that there's none.
import ./axes
import ./dates { Date, Dating, Reversal, dates_in }
import ./figure { Figure, Label, uncrowded, width_of }
import ./svg { Point }

const marker_radius = 3.5

// Each of these is a class in style.html.
type Standing = flagged | accepted | rejected

fn diamond(x: F64, y: F64) -> List<Point> {
  [
    Point { x: x - marker_radius, y },
    Point { x, y: y - marker_radius },
    Point { x: x + marker_radius, y },
    Point { x, y: y + marker_radius },
  ]
}

// A date above the first sample or below the last has no place in the figure.
fn date_labels(figure: Figure, dates: [Date], standing: Standing) -> List<Label> {
  dates.filter(date => figure.top_depth <= date.depth <= figure.bottom_depth).map(date => Label {
    y: figure.y(F64(date.depth)),
    words: "{date.label}: {date.age}",
    class: standing.name,
  })
}

fn draw_dates(edit figure: Figure, dating: Dating, reversals: [Reversal]) {
  // Either date of a reversal could be the wrong one.
  suspects = dates_in(reversals)
  rejected = date_labels(figure, dating.rejected, :rejected)
  labels = date_labels(figure, suspects.keys(), :flagged)
    + date_labels(figure, dating.used.filter(date => not suspects.has(date)), :accepted)
    + rejected

  readable = uncrowded(labels)
  x = figure.add_column(width_of(readable) + 24.0) + marker_radius
  figure.add_heading(x + marker_radius, "Dated layers")
  for label in reverse labels {
    figure.add(svg.polygon("{label.class}-marker", diamond(x, label.y)))
  }

  for label in readable { figure.add_label(x + 8.0, label) }
  if not rejected.is_empty() {
    figure.add_caption("Hollow diamonds are dates that were rejected.")
  }
}

pub fn draw(edit figure: Figure, dating: Dating, age_unit: Str) {
  match dating.outcome {
    :in_order(model) => {
      draw_dates(edit figure, dating, [])
      axes.draw_ages(edit figure, model, age_unit)
    }
    :reversed(reversals) => {
      figure.add_caption(
        "No age axis is drawn, because these dates run backward with depth:",
        "warning",
      )
      for reversal in reversals { figure.add_caption("{reversal.describe()}.", "warning") }
      draw_dates(edit figure, dating, reversals)
    }
  }
}
