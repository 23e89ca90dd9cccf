// The few shapes that the diagram is made of. Each has a class, by which style.html gives most of
// them their look. The rest get it from a group around them, which `filled` or `dotted` writes.
import markup
import unicode

const style: Html = embed "style.html"

pub data Point { x: F64, y: F64 }

// Each of these is a class in style.html.
pub type Color = forest | olive | ochre | rust | blue | violet | teal | slate

fn number(value: F64) -> Text { value.to_fixed(2).without_trailing_zeros() }

fn point_list(points: [Point]) -> Text {
  points.map(point => "{number(point.x)},{number(point.y)}").join(" ")
}

pub fn polyline(class: Str, points: [Point]) -> Html {
  "<polyline class='{class}' points='{point_list(points)}'/>\n"
}

pub fn polygon(class: Str, points: [Point]) -> Html {
  "<polygon class='{class}' points='{point_list(points)}'/>\n"
}

pub fn rectangle(class: Str, a: Point, b: Point) -> Html {
  polygon(class, [a, Point { x: b.x, y: a.y }, b, Point { x: a.x, y: b.y }])
}

pub fn horizontal(class: Str, left: F64, right: F64, y: F64) -> Html {
  polyline(class, [Point { x: left, y }, Point { x: right, y }])
}

pub fn vertical(class: Str, x: F64, top: F64, bottom: F64) -> Html {
  polyline(class, [Point { x, y: top }, Point { x, y: bottom }])
}

pub fn text(class: Str, x: F64, y: F64, words: Str) -> Html {
  "<text class='{class}' x='{number(x)}' y='{number(y)}'>{words}</text>\n"
}

// The text rises from (x, y) at this angle.
pub fn turned_text(class: Str, x: F64, y: F64, degrees: F64, words: Str) -> Html {
  transform = "translate({number(x)} {number(y)}) rotate({number(-degrees)})"
  "<text class='{class}' transform='{transform}'>{words}</text>\n"
}

pub fn colored(color: Color, shapes: [Html]) -> Html { "<g class='{color.name}'>\n{shapes}</g>\n" }

// Colors a shape whose class isn't in style.html. A rule there would be in every diagram, even one
// without the shape.
pub fn filled(color: Color, shape: Html) -> Html {
  "<g class='{color.name}' fill='currentColor'>\n{shape}</g>\n"
}

// Draws a line as round dots. As with `filled`, the line's class isn't in style.html.
pub fn dotted(ink: Str, diameter: F64, line: Html) -> Html {
  """
    <g stroke='{ink}' stroke-width='{number(diameter)}' stroke-linecap='round' stroke-dasharray='0.1 3.9'>
    {line}</g>

    """
}

// These are much wider than the other letters of their case.
const broad_characters = "ÆŒŴæœŵďΈΉΌΎΏΜΦΨΩπσφψωώЂЉЊЋЖМФШЩЪЫЮжмфшщъыюљњ©®¼½¾—…‰"

// The viewer chooses the font, so this is a generous estimate.
pub fn text_width(words: Str, font_size: F64) -> F64 {
  var ems = 0.0
  for char in words.chars {
    ems += match char {
      'M' | 'W' | 'm' | 'w' | '%' | '@' => 0.95
      '&' => 0.75
      'f' | 'i' | 'j' | 'l' | 'r' | 't' | ' ' | '.' | ',' => 0.36
      _ if broad_characters.chars.has(char) => 1.05
      else => (if unicode.is_upper(char) { 0.75 } else { 0.6 }) * F64(unicode.char_width(char))
    }
  }

  ems * font_size
}

// A whole file, which shows what's between the two corners.
pub fn document(title: Str, top_left: Point, bottom_right: Point, shapes: [Html]) -> Text {
  (x, y) = (top_left.x.floor(), top_left.y.floor())
  (width, height) = ((bottom_right.x - x).ceil(), (bottom_right.y - y).ceil())
  page: Html = """
    <svg xmlns='http://www.w3.org/2000/svg' width='{width}' height='{height}' viewBox='{x} {y} {width} {height}'>
    <title>{title}</title>
    {style}<rect x='{x}' y='{y}' width='{width}' height='{height}' fill='white'/>
    {shapes}</svg>

    """
  page.xml()
}
