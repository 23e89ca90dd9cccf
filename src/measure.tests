// Measures a finished SVG. Like a reader, it matches things up by where they stand on the page, and
// not by their order in the file.
import ./svg { Point }

pub fn number_in(text: Str) -> F64 { text.to_float() else panic("it's a number") }

fn elements(image: Str, class: Str) -> List<Str> {
  image.lines().filter(line => line.contains("class='{class}'"))
}

pub fn attribute(element: Str, name: Str) -> Text {
  rest = element.cut_text(" {name}='").1 else panic("the element has that attribute")
  rest.cut('\'').0
}

// The edges of the page.
pub data ViewBox { left: F64, top: F64, right: F64, bottom: F64 }

pub fn view_box(image: Str) -> ViewBox {
  [left, top, width, height] = attribute(image, "viewBox").words().map(word => number_in(word))
    else panic("a viewBox has four numbers")
  ViewBox { left, top, right: left + width, bottom: top + height }
}

pub fn shapes(image: Str, class: Str) -> List<List<Point>> {
  elements(image, class).map(element => attribute(element, "points").words().map(pair => {
    [x, y] =
      pair.split(',').filter_map(number => number.to_float()) else panic("a point has two numbers")
    Point { x, y }
  }))
}

// The level at which each of `shapes(image, class)` starts.
pub fn line_levels(image: Str, class: Str) -> List<F64> {
  shapes(image, class).map(line => line[0].y)
}

// The top and the bottom of each rectangle that shades a zone.
pub fn shade_spans(image: Str, class: Str) -> List<(F64, F64)> {
  shapes(image, class).map(shade => (shade[0].y, shade[2].y))
}

// The color that each of `shapes(image, class)` gets from the element around it.
pub fn colors(image: Str, class: Str) -> List<Text> {
  var found = List<Text>(), color = ""
  for line in image.lines() {
    if line.starts_with("<g ") { color = attribute(line, "class") }
    if line == "</g>" { color = "" }
    if line.contains("class='{class}'") { found.push(color) }
  }

  found
}

// The SVG's numbers have two places, and so do the distances between them.
fn hundredths(distance: F64) -> F64 { (distance * 100.0).round() / 100.0 }

pub fn widths(shape: [Point]) -> List<F64> {
  shape[1..shape.size - 1].map(point => hundredths(point.x - shape[0].x))
}

pub fn labels(image: Str, class: Str) -> List<Text> {
  elements(image, class).map(element => {
    rest = element.cut('>').1 else panic("a text element has content")
    copy rest.cut('<').0
  })
}

pub data Writing { words: Text, x: F64, y: F64 }

// The level that a label is centered on, which is above its baseline.
pub fn Writing.level(self) -> F64 { hundredths(@y - 3.5) }

pub fn texts(image: Str, class: Str) -> List<Writing> {
  elements(image, class).map(element => Writing {
    words: labels(element, class)[0],
    x: number_in(attribute(element, "x")),
    y: number_in(attribute(element, "y")),
  })
}

pub fn headings(image: Str) -> List<Writing> {
  elements(image, "heading").map(element => {
    transform = attribute(element, "transform")
    [x, y] = transform.trim_prefix("translate(").cut(')').0.words().map(word => number_in(word))
      else panic("a heading is moved to its foot")
    Writing { words: labels(element, "heading")[0], x, y }
  })
}

// One taxon's part of the diagram. Its axis runs from `left` to `right`, and its shapes are widths.
pub data Plot { name: Text, left: F64, right: F64, silhouette: List<F64>, outline: List<F64> }

pub fn Plot.width(self) -> F64 { hundredths(@right - @left) }

pub fn Plot.describe(self) -> Text { "{@name} {@silhouette} {@outline}" }

pub fn plots(image: Str) -> List<Plot> {
  names = headings(image)
  outlines = shapes(image, "outline")
  lines = shapes(image, "axis")
  shapes(image, "silhouette").map(shape => {
    (top, foot) = (shape[0], shape[shape.size - 1])
    [name] = names.filter(heading => top.x <= heading.x < top.x + 12.0 and heading.y < top.y)
      else panic("one name stands over each silhouette")
    [axis] = lines.filter(line => line[0] == foot and line[1].y == foot.y)
      else panic("one axis runs under each silhouette")
    Plot {
      name: name.words,
      left: foot.x,
      right: axis[1].x,
      silhouette: widths(shape),
      outline: outlines.filter(outline => outline[0] == top).flat_map(outline => widths(outline)),
    }
  })
}

// One band of the summary, as the points of its two edges from the top down.
pub data Band { left: List<Point>, right: List<Point> }

pub fn summary_bands(image: Str) -> List<Band> {
  shapes(image, "summary-band")
    .map(shape => Band { left: shape[shape.size / 2..].reversed(), right: shape[..shape.size / 2] })
}

// A number on an axis, and where its tick mark is.
pub data Mark { label: Text, at: F64 }

pub fn marks_text(marks: [Mark]) -> Text { marks.map(mark => "{mark.label}@{mark.at}").join(" ") }

// Reads the depth axis or the age axis. Each number needs a tick mark just to its right.
pub fn side_marks(image: Str, class: Str) -> List<Mark> {
  numbers = texts(image, class).sorted_by(number => number.y)
  first = numbers.first() else return []
  levels = shapes(image, "axis")
    .filter(line => line[0].y == line[1].y and first.x < line[0].x < line[1].x < first.x + 10.0)
    .map(line => line[0].y)
    .sorted_by(y => y)

  expect levels.size == numbers.size
  List.filled_by(numbers.size, i => {
    expect (numbers[i].level() - levels[i]).abs() < 0.015
    Mark { label: numbers[i].words, at: levels[i] }
  })
}

// The levels at which the line of the depth axis or the age axis starts and ends.
pub fn side_span(image: Str, class: Str) -> (F64, F64) {
  x = texts(image, class)[0].x
  [line] = shapes(image, "axis").filter(line => line[0].x == line[1].x and x < line[0].x < x + 10.0)
    else panic("one line runs beside the numbers")
  (line[0].y, line[1].y)
}

// Reads an axis along the bottom, measuring from its left end. Each number needs a tick mark just
// above it.
pub fn bottom_marks(image: Str, left: F64, right: F64) -> List<Mark> {
  feet = shapes(image, "axis").filter(line => line[0].x == line[1].x).map(line => line[1])
  texts(image, "small middle").filter(number => left <= number.x <= right).map(number => {
    expect feet.any(foot => foot.x == number.x and foot.y < number.y < foot.y + 12.0)
    Mark { label: number.words, at: hundredths(number.x - left) }
  })
}

// Expects that the numbers along the bottom are on the page, with space between them. In Helvetica
// a digit is 0.556 em wide, and a point is half that.
pub fn expect_clear_numbers(image: Str) {
  page = view_box(image)
  var reached = page.left
  for number in texts(image, "small middle").sorted_by(number => number.x) {
    half = (F64(number.words.size) - 0.5 * F64(number.words.count("."))) * 0.556 * 9.0 / 2.0
    expect number.x - half >= reached + 2.0
    reached = number.x + half
  }

  expect reached <= page.right
}

// Each end of a distance is rounded to a hundredth of a pixel, and a float has about 16 digits.
pub fn is_drawn_as(distance: F64, expected: F64, far_end: F64) -> Bool {
  (distance - expected).abs() <= 0.0101 + far_end * 1e-15
}
