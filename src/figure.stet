// A drawing that grows to the right, one column at a time. All its columns share one depth scale,
// on which the top of the core is at y = 0.
import markup
import ./quantities { Depth }
import ./svg { Point }

const margin = 24.0
const heading_degrees = 50.0
const caption_line_height = 16.0
const number_gap = 2.0  // The least space between two numbers along the bottom.

// These match style.html.
pub const font_size = 11.0
const small_font_size = 9.0
const heading_font_size = 12.0
const title_font_size = 20.0

pub const tick_length = 5.0

// How far a label's baseline is below the point that it's centered on.
const text_drop = 3.5

pub type Figure {
  pub readonly top_depth: Depth,
  pub readonly bottom_depth: Depth,
  pub readonly height: F64,
  pub readonly right: F64 = 0.0,                     // Where the next column starts.
  heading_corner: Point = Point { x: 0.0, y: 0.0 },  // How far right and up the headings reach.
  numbers_right: F64 = 0.0,                          // Where the last number along the bottom ends.
  captions_top: F64,
  shapes: List<Html> = [],
  captions: List<Caption> = [],
}

data Caption { class: Text, words: Text }

pub fn Figure.new(top: Depth, bottom: Depth, height: Int) -> Figure {
  require top < bottom

  Figure {
    top_depth: top,
    bottom_depth: bottom,
    height: F64(height),
    captions_top: F64(height) + 64.0,
  }
}

// Both differences are rounded alike, so that the last sample is at exactly the full height.
pub fn Figure.y(self, depth: F64) -> F64 {
  (depth - F64(@top_depth)) / (F64(@bottom_depth) - F64(@top_depth)) * @height
}

// Makes room for a column, and returns its left edge.
pub fn Figure.add_column(edit self, width: F64) -> F64 { replace(edit @right, @right + width) }

pub fn Figure.add(edit self, take shape: Html) { @shapes.push(shape) }

// Writes a slanted name above a column.
pub fn Figure.add_heading(edit self, x: F64, words: Str) {
  @add(svg.turned_text("heading", x, -8.0, heading_degrees, words))
  length = svg.text_width(words, heading_font_size) + heading_font_size
  angle = heading_degrees.to_radians()
  @heading_corner.x = max(@heading_corner.x, x + length * angle.cos())
  @heading_corner.y = min(@heading_corner.y, -8.0 - length * angle.sin())
}

// Moves the next column to the right if need be, so that a bottom tick which is `offset` into it
// keeps its label.
pub fn Figure.make_room_for_tick(edit self, offset: F64, label: Str) {
  half_width = svg.text_width(label, small_font_size) / 2.0
  @right = max(@right, @numbers_right + 2.0 * number_gap + half_width - offset)
}

// Hangs a tick below a horizontal axis, with its label unless that would run into the one before.
// Ticks are added from left to right.
pub fn Figure.add_bottom_tick(edit self, x: F64, y: F64, label: Str) {
  @add(svg.vertical("axis", x, y, y + tick_length))
  half_width = svg.text_width(label, small_font_size) / 2.0
  if label.is_empty() or x - half_width < @numbers_right + number_gap { return }

  @add(svg.text("small middle", x, y + 15.0, label))
  @numbers_right = x + half_width
}

pub fn Figure.add_label(edit self, x: F64, label: Label) {
  @add(svg.text(label.class, x, label.y + text_drop, label.words))
}

// Adds a line to the notes at the bottom.
pub fn Figure.add_caption(edit self, words: Str, class: Str = "caption") {
  @captions.push(Caption { class, words })
}

pub fn Figure.keep_captions_below(edit self, y: F64) { @captions_top = max(@captions_top, y) }

pub fn Figure.into_svg(take self, title: Str) -> Text {
  title_y = @heading_corner.y - 10.0
  @add(svg.text("title", 0.0, title_y, title))

  var right = max(@right, svg.text_width(title, title_font_size))
  right = max(right, max(@heading_corner.x, @numbers_right))
  var bottom = @captions_top
  for caption in @captions {
    bottom += caption_line_height
    @shapes.push(svg.text(caption.class, 0.0, bottom, caption.words))
    right = max(right, svg.text_width(caption.words, font_size))
  }

  top_left = Point { x: -margin, y: title_y - title_font_size - margin }
  svg.document(title, top_left, Point { x: right + margin, y: bottom + margin }, @shapes)
}

// A line of text that's centered on a level of the core.
pub data Label { y: F64, words: Text, class: Text }

// Leaves out each label that would overlap one that's kept. Earlier labels have priority.
pub fn uncrowded(labels: [Label]) -> List<Label> {
  var kept = List<Label>()
  for label in labels {
    if kept.all(other => (other.y - label.y).abs() > font_size) { kept.push(label) }
  }

  kept
}

pub fn width_of(labels: [Label]) -> F64 {
  labels.map(label => svg.text_width(label.words, font_size)).max() else 0.0
}

// Returns the smallest of … 0.5, 1, 2, 5, 10, 20 … that's at least `least`.
pub fn round_step(least: F64) -> F64 {
  require least > 0.0

  power = F64(10).pow(least.log10().floor())
  for factor in [1.0, 2.0, 5.0] {
    if factor * power >= least { return factor * power }
  }

  10.0 * power
}

pub data Tick { value: F64, label: Text }

// Returns round values from `low` to `high`, at least `least_step` apart.
pub fn ticks(low: F64, high: F64, least_step: F64) -> List<Tick> {
  step = round_step(least_step)
  slack = 1e-6  // Without it, rounding could lose a tick at either end.
  first = (low / step - slack).ceil().to_int() else panic("an axis has a finite range")
  last = (high / step + slack).floor().to_int() else panic("an axis has a finite range")
  places = max(0.0, (-step.log10()).ceil()).to_int() else panic("a step is finite")
  List.filled_by(last - first + 1, i => {
    value = F64(first + i) * step
    Tick { value, label: value.to_fixed(places).without_trailing_zeros() }
  })
}
