// These tests measure the finished SVG.
import ./counts
import ./dates
import ./measure {
  bottom_marks, colors, expect_clear_numbers, headings, is_drawn_as, labels, line_levels,
  marks_text, number_in, plots, shapes, side_marks, side_span, summary_bands, texts, view_box,
  widths,
}
import ./panels
import ./quantities { Centimeters, Count, Depth }

const pond = """
  taxon,group,0,10,30,50
  Pinus,Trees,90,78,20,9
  Typha,Aquatics,0,150,0,6
  Tilia,Trees,0,2,0,1
  Poaceae <40 µm,Herbs,10,20,80,90
  """

// Each centimeter is 10 pixels, and each percent is 2.
const look = Look {
  title: "Pond & bog",
  age_unit: "years",
  height: 500,
  scale: Scale { pixels_per_percent: 2, rare_below: 5, magnification: 10 },
}

const summary_look = Look { ..look, has_summary: true }

fn read_core(text: Str, base: [Text] = ["Trees", "Herbs"]) -> Percentages {
  Percentages(counts.parse(text), base)
}

// Every taxon gets its own curve, unless `hidden` has its name.
fn draw_core(
  percentages: Percentages,
  any_look: Look = look,
  piece_count: Int? = 1,
  dating: Dating? = none,
  hidden: [Text] = [],
) -> Text {
  groups = curves.arrange(percentages, percentages.taxa.map(taxon => not hidden.has(taxon.name)))
  zoning = Zoning(percentages, piece_count, allows_subzones: false)
  draw(percentages, groups, zoning, dating, any_look)
}

fn draw_pond(piece_count: Int = 2, dating: Dating? = none, hidden: [Text] = []) -> Text {
  draw_core(read_core(pond), look, piece_count, dating, hidden)
}

fn draw_dated_pond(rows: Str, rejected: [Text] = []) -> Text {
  draw_pond(dating: Dating(dates.parse("label,depth,age\n{rows.replace(" ", "\n")}"), rejected))
}

test "every silhouette has the same width per percent, at its samples' depths" {
  drawn = shapes(draw_pond(), "silhouette")
  expect drawn.map(shape => "{widths(shape)}")
    == ["[180, 156, 40, 18]", "[0, 4, 0, 2]", "[20, 40, 160, 180]", "[0, 300, 0, 12]"]
  for shape in drawn {
    expect "{shape.map(point => point.y)}" == "[0, 0, 100, 300, 500, 500]"
  }
}

test "the rare taxon has a magnified outline, and nothing reaches the next panel" {
  image = draw_pond()
  drawn = shapes(image, "silhouette")
  [outline] = shapes(image, "outline") else panic("only Tilia is rare")
  expect outline[0] == drawn[1][0]
  expect widths(outline) == [0.0, 40.0, 0.0, 20.0]
  expect outline.all(point => point.x < drawn[2][0].x)
  for i in 1..drawn.size { expect drawn[i - 1].all(point => point.x < drawn[i][0].x) }
}

test "names are slanted and escaped" {
  image = draw_pond()
  expect image.contains("rotate(-50)'>Poaceae &lt;40 µm</text>")
  expect image.contains("<title>Pond &amp; bog</title>")
}

test "a long slanted name isn't cut off" {
  // It's outside the base count, or it would name the zone and widen the diagram that way.
  image = draw_core(read_core("taxon,group,1,2\nPinus,Trees,1,1\n{"n".repeat(200)},Aquatics,1,1"))
  page = view_box(image)

  // An n is 0.556 em wide in Helvetica.
  (length, angle) = (200.0 * 0.556 * 12.0, F64(50).to_radians())
  expect page.top < -length * angle.sin()
  expect page.right > plots(image)[1].left + length * angle.cos()
}

test "each name stands over its own silhouette, though the groups reorder them" {
  expect plots(draw_pond()).map(plot => plot.describe()) == [
    "Pinus [180, 156, 40, 18] []",
    "Tilia [0, 4, 0, 2] [0, 40, 0, 20]",
    "Poaceae &lt;40 µm [20, 40, 160, 180] []",
    "Typha [0, 300, 0, 12] []",
  ]
}

test "each group's bar and name are under its own taxa, and a star marks those outside the base" {
  image = draw_pond()
  bars = shapes(image, "group-bar")
  expect bars.map(
    bar => plots(image)
      .filter(plot => bar[0].x <= plot.left and plot.right <= bar[1].x)
      .map(plot => plot.name)
      .join(", ")
  ) == ["Pinus, Tilia", "Poaceae &lt;40 µm", "Typha"]

  names = texts(image, "group middle")
  expect names.map(name => name.words) == ["Trees", "Herbs", "Aquatics *"]
  for i, name in names { expect bars[i][0].x < name.x < bars[i][1].x }
  expect labels(image, "caption") == [
    "Percentages of the base count: Trees + Herbs. All silhouettes have the same scale.",
    "* Not part of the base count.",
    "Pale outlines are magnified ×10, for taxa that stay below 5%.",
  ]
}

test "each percent axis is numbered from its own silhouette's baseline" {
  image = draw_pond()
  expect plots(image).map(plot => marks_text(bottom_marks(image, plot.left, plot.right)))
    == [9, 2, 9, 15].map(
      tens => List.filled_by(tens, i => "{10 * (i + 1)}@{20 * (i + 1)}").join(" ")
    )
}

fn depth_ticks(top: Str, bottom: Str) -> Text {
  marks_text(
    side_marks(draw_core(read_core("taxon,group,{top},{bottom}\nPinus,Trees,1,1")), "depth")
  )
}

test depth_ticks {
  "0", "50"       => "0@0 5@50 10@100 15@150 20@200 25@250 30@300 35@350 40@400 45@450 50@500"
  "103", "143"    => "105@25 110@87.5 115@150 120@212.5 125@275 130@337.5 135@400 140@462.5"
  "-0.15", "0.25" => "-0.15@0 -0.1@62.5 -0.05@125 0@187.5 0.05@250 0.1@312.5 0.15@375 0.2@437.5 0.25@500"
}

test "a zone line crosses every silhouette, and each zone's name is in its middle" {
  image = draw_pond(3)
  for line in shapes(image, "zone-line") {
    expect line[0].y == line[1].y
    expect plots(image).all(plot => line[0].x <= plot.left and plot.right <= line[1].x)
  }

  expect texts(image, "zone").map(name => "{name.words.cut(' ').0}@{name.level()}")
    == ["1@350", "2@125", "3@25"]
}

test "zone lines lie halfway between samples" {
  expect shapes(draw_pond(1), "zone-line").is_empty()
  expect line_levels(draw_pond(2), "zone-line") == [200.0]
  expect line_levels(draw_pond(4), "zone-line") == [50.0, 200.0, 400.0]
  expect labels(draw_pond(2), "zone")
    == ["1 · Poaceae &lt;40 µm–Pinus", "2 · Pinus–Poaceae &lt;40 µm"]
}

test "the tree joins each pair of samples, and then the two pairs" {
  branches = shapes(draw_pond(), "branch")
  expect branches.map(branch => (branch[0].y, branch[3].y))
    == [(300.0, 500.0), (0.0, 100.0), (50.0, 400.0)]
  expect branches[0][0].x < branches[0][1].x < branches[1][1].x < branches[2][1].x
  expect (branches[2][0].x, branches[2][3].x) == (branches[1][1].x, branches[0][1].x)
}

test "each merge can be read off the tree's axis as the sum of squares so far" {
  // The square roots are (0.6, 0.8), (0.8, 0.6) and (0, 1), so the sums are 0.04 and then 1.28 / 3.
  image = draw_core(read_core("taxon,group,1,2,3\nPinus,Trees,36,64,0\nPoaceae,Herbs,64,36,7"))
  [first, last] = shapes(image, "branch") else panic("three samples have two merges")
  left = first[0].x
  expect (widths(first), widths(last)) == ([18.75, 18.75], [181.25, 181.25])
  marks = bottom_marks(image, left, last[1].x)
  expect marks.map(mark => mark.label) == ["0", "0.1", "0.2", "0.3", "0.4"]
  for i, mark in marks { expect is_drawn_as(mark.at, 46.875 * F64(i), last[1].x) }
}

test "identical samples have a flat tree" {
  [branch] = shapes(draw_core(read_core("taxon,group,1,2\nPinus,Trees,5,9")), "branch")
    else panic("one merge")
  expect branch.all(point => point.x == branch[0].x)
}

fn age_ticks(image: Str) -> Text { marks_text(side_marks(image, "age")) }

test "age ticks follow the rate of sedimentation, and stop where the dates do" {
  image = draw_dated_pond("a,10,1000 b,20,2000 x,22,50 c,25,3000", ["x"])
  expect age_ticks(image) == "1000@100 1500@150 2000@200 2500@225 3000@250"
  expect labels(image, "accepted") == ["a: 1000", "b: 2000", "c: 3000"]
  expect labels(image, "rejected") == ["x: 50"]
}

test "dates beyond the samples give ages, but aren't drawn" {
  image = draw_dated_pond("a,-50,0 b,100,6")
  expect age_ticks(image) == "2@0 3@250 4@500"
  expect labels(image, "accepted").is_empty()
  expect labels(draw_dated_pond("a,60,0 b,100,6"), "warning")
    == ["No age axis is drawn, because the dates span none of the sampled core."]
}

test "reversed dates are marked, and there's no age axis" {
  image = draw_dated_pond("a,10,1000 b,20,3000 c,30,2000")
  expect age_ticks(image) == ""
  expect labels(image, "flagged") == ["b: 3000", "c: 2000"]
  expect labels(image, "accepted") == ["a: 1000"]
  expect labels(image, "warning")[1]
    == "c (age 2000 at 30 cm) is younger than b (age 3000 at 20 cm) above it."
}

test "a date that's too close to another for a label still has its marker" {
  image = draw_dated_pond("a,10,1000 b,10.5,900")
  expect labels(image, "flagged") == ["a: 1000"]
  expect line_levels(image, "flagged-marker") == [105.0, 100.0]
}

type NearPond = Centimeters where -20 <= it <= 70

test "with any dates in order, the age ticks are on the line between them" (
  some_depths: [NearPond; 4],
  some_ages: [dates.Age; 4],
) {
  depths = Set.of(some_depths).keys().sorted()
  if depths.size < 2 { return }  // Such dates are refused.
  ages = some_ages.sorted()
  rows = List.filled_by(depths.size, i => "{i},{depths[i]},{ages[i]}").join(" ")

  marks = side_marks(draw_dated_pond(rows), "age")
  for i in 1..marks.size { expect marks[i].at - marks[i - 1].at > 10.0 }
  ends = [max(0.0, F64(depths[0])), min(50.0, F64(depths[depths.size - 1]))]
  for i, mark in marks {
    age = mark.label.to_int() else panic("ages are whole years")
    expect ages[0] <= age <= ages[depths.size - 1] and 0.0 <= mark.at <= 500.0

    // An axis that's numbered at its ends has their ages, to the nearest year.
    if marks.size <= 2 and is_drawn_as(mark.at, 10.0 * ends[i], 500.0) {
      next = max(1, depths.count(depth => F64(depth) < ends[i]))
      part = (ends[i] - F64(depths[next - 1])) / F64(depths[next] - depths[next - 1])
      exact = F64(ages[next - 1]) + part * F64(ages[next] - ages[next - 1])
      if (F64(age) - exact).abs() <= 0.51 { continue }
    }

    below = ages.count(dated => dated < age)
    var depth = F64(depths[below])
    if below > 0 {
      per_year = F64(depths[below] - depths[below - 1]) / F64(ages[below] - ages[below - 1])
      depth -= F64(ages[below] - age) * per_year
    }

    expect is_drawn_as(mark.at, 10.0 * depth, 500.0)
  }
}

test "an age axis runs as far as the dates and the samples both reach, and can be read" (
  some_depths: [NearPond; 3],
  some_ages: [i16; 3],
) {
  depths = Set.of(some_depths).keys().sorted()
  if depths.size < 2 { return }  // Such dates are refused.
  ages = some_ages.sorted()
  image = draw_dated_pond(List.filled_by(depths.size, i => "{i},{depths[i]},{ages[i]}").join(" "))

  top = max(0.0, 10.0 * F64(depths[0]))
  bottom = min(500.0, 10.0 * F64(depths[depths.size - 1]))
  expect image.contains("Age (years)") == (top < bottom)
  if top >= bottom { return }

  // Two numbers make a scale, if there's room for two lines of text.
  expect side_marks(image, "age").size >= if bottom - top > 11.01 { 2 } else { 1 }
  (start, end) = side_span(image, "age")
  expect is_drawn_as(start, top, 500.0) and is_drawn_as(end, bottom, 500.0)
}

data Level { depth: Depth, pine: Count, cattail: Count }

fn percentages_of(take levels: List<Level>) -> Percentages? {
  levels.sort_by(level => level.depth)
  levels.dedup_by(level => level.depth)
  if levels.size < 2 { return none }  // Such a core is refused when it's read.

  text = """
    taxon,group,{levels.map(level => "{level.depth}").join(",")}
    Pinus,Trees,{levels.map(level => "{level.pine}").join(",")}
    Typha,Aquatics,{levels.map(level => "{level.cattail}").join(",")}
    Tilia,Trees{",1".repeat(levels.size)}
    """
  read_core(text, ["Trees"])
}

test "any core can be drawn, with any dates and any look" (
  first: Level,
  rest: List<Level>,
  dated_depths: List<Depth>,
  ages: List<dates.Age>,
  is_in_order: Bool,
  any_look: Look,
) {
  percentages = percentages_of(rest + [first]) else return

  depths = Set.of(dated_depths).keys().sorted()
  years = if is_in_order { ages.sorted() } else { ages }
  layers = List.filled_by(min(depths.size, years.size), i => dates.Date {
    label: "{i}",
    depth: depths[i],
    age: years[i],
  })

  dating: Dating? = if layers.size >= 2 { Dating(layers, []) } else { none }

  image = draw_core(percentages, any_look, piece_count: none, dating: dating)
  expect_clear_numbers(image)

  page = view_box(image)
  for class in [
    "silhouette", "outline", "branch", "zone-line", "axis", "summary-band", "key-swatch",
  ] {
    for shape in shapes(image, class) {
      expect shape.all(
        point => page.left < point.x < page.right and page.top < point.y < page.bottom
      )
    }
  }
}

test "at any scale, the silhouettes, outlines and percent axes all keep to it" (
  levels: [Level; 3],
  scale: Scale,
) {
  percentages = percentages_of(levels) else return
  image = draw_core(percentages, Look { ..look, scale })
  per_percent = F64(scale.pixels_per_percent)
  drawn = plots(image)
  expect drawn.map(plot => plot.name) == ["Pinus", "Tilia", "Typha"]
  for i in 1..drawn.size { expect drawn[i - 1].right < drawn[i].left }

  for position, taxon in [0, 2, 1] {
    plot = drawn[position]
    percents = percentages.spectra.map(spectrum => spectrum.percents[taxon])
    is_rare =
      percents.any(percent => percent > 0) and percents.all(percent => percent < scale.rare_below)
    expect plot.outline.is_empty() == not is_rare
    for i, percent in percents {
      width = F64(percent) * per_percent
      expect is_drawn_as(plot.silhouette[i], width, plot.right)
      if is_rare {
        expect is_drawn_as(plot.outline[i], width * F64(scale.magnification), plot.right)
      }
    }

    expect (plot.silhouette + plot.outline).all(width => width <= plot.width())
    marks = bottom_marks(image, plot.left, plot.right)
    expect not marks.is_empty()
    for mark in marks {
      expect is_drawn_as(mark.at, number_in(mark.label) * per_percent, plot.right)
    }
  }
}

// Expects that a reader who interpolates between the depth axis's numbers finds each sample's
// depth.
fn expect_readable_depths(percentages: Percentages, height: Height) {
  image = draw_core(percentages, Look { ..look, height })
  depths = percentages.spectra.map(spectrum => spectrum.depth)
  shape = shapes(image, "silhouette")[0]
  expect (shape[0].y, shape[shape.size - 1].y) == (0.0, F64(height))

  marks = side_marks(image, "depth")
  expect marks.size >= 2
  var places = List<(Centimeters, F64)>()
  for i, depth in depths { places.push((depth, shape[i + 1].y)) }
  for mark in marks {
    depth = Centimeters.read(mark.label) else panic("each number on the axis is a depth")
    places.push((depth, mark.at))
  }

  // A float holds the greatest depths to better than a millionth of a centimeter.
  per_centimeter = F64(height) / F64(depths[depths.size - 1] - depths[0])
  for (depth, y) in places {
    expect (y - F64(depth - depths[0]) * per_centimeter).abs() <= 0.0051 + 1e-6 * per_centimeter
  }
}

test "at any height, each sample's depth can be read off the depth axis" (
  levels: [Level; 3],
  height: Height,
) {
  if percentages_of(levels) is some(percentages) { expect_readable_depths(percentages, height) }
}

test "a short depth axis has two numbers, and a very fine one has only real depths" {
  (depths, height) = each(
    ("11,79", 100),
    ("866277624.984,866277624.988", 500),
    ("999999999.998,999999999.999", 1_000_000),
  )
  text = "taxon,group,{depths}\nPinus,Trees,1,1"
  expect_readable_depths(read_core(text, ["Trees"]), height)
}

test "the numbers under a bloom of algae don't run together" {
  text = "taxon,group,1,2\nPinus,Trees,300,300\nPediastrum,Algae,4500,10"
  scale = Scale { ..look.scale, pixels_per_percent: each(0.1, 1) }
  expect_clear_numbers(draw_core(read_core(text, ["Trees"]), Look { ..look, scale }))
}

test "the numbers under the tree of nearly equal samples don't run together" {
  expect_clear_numbers(
    draw_core(read_core("taxon,group,1,2\nPinus,Trees,700,701\nPoaceae,Herbs,1,1"))
  )
}

// Scales of a few tenths leave the least room, so they're tried as often as all the others.
fn tight_or_any(scale: Scale) -> Scale {
  tight = panels.Tenths.units(scale.pixels_per_percent.units % 10 + 1)
  Scale { ..scale, pixels_per_percent: each(tight, scale.pixels_per_percent) }
}

// The two samples differ by one grain of pine, so the tree's numbers are long.
test "at any scale, every percent axis has a number, and no number runs into another" (
  pine: u16,
  others: [u16; 4],
  scale: Scale,
) {
  rows = List.filled_by(others.size, i => "Alga {i},Algae,{others[i]},0").join("\n")
  text = "taxon,group,1,2\nPinus,In,{pine},{Int(pine) + 1}\nTilia,In,1,1\n{rows}"
  image = draw_core(read_core(text, ["In"]), Look { ..look, scale: tight_or_any(scale) })
  expect_clear_numbers(image)
  expect plots(image).all(plot => not bottom_marks(image, plot.left, plot.right).is_empty())
}

test "a narrow panel's axis has a number" {
  // Tilia stays at 1%, so even its outline is short of the first round number.
  image = draw_core(
    read_core("taxon,group,1,2\nPinus,Trees,99,99\nTilia,Trees,1,1", ["Trees"]),
    Look { ..look, scale: Scale { ..look.scale, magnification: 5 } },
  )
  tilia = plots(image)[1]
  expect marks_text(bottom_marks(image, tilia.left, tilia.right)) == "5@10"
}

test "at the smallest scale, every percent axis still has a number" {
  scale = Scale { ..look.scale, pixels_per_percent: 0.1 }
  image = draw_core(read_core(pond), Look { ..look, scale })
  expect plots(image).map(plot => marks_text(bottom_marks(image, plot.left, plot.right)))
    == ["90@9", "20@2", "90@9", "150@15"]
}

test "an age axis that misses the round numbers is numbered at its ends" {
  expect age_ticks(draw_dated_pond("a,20,5100 b,24,5950")) == "5100@200 5950@240"
  expect age_ticks(draw_dated_pond("a,20,5900 b,24,6750")) == "5900@200 6750@240"

  // The whole core is within one flood layer.
  expect age_ticks(draw_dated_pond("a,-10,777 b,60,777")) == "777@0 777@500"
}

test "a pool is drawn like a taxon, at the end of its group's bar" {
  expect plots(draw_pond(hidden: ["Tilia", "Typha"])).map(plot => plot.describe()) == [
    "Pinus [180, 156, 40, 18] []",
    "Other Trees (1 taxon) [0, 4, 0, 2] [0, 40, 0, 20]",
    "Poaceae &lt;40 µm [20, 40, 160, 180] []",
  ]

  image = draw_pond(hidden: ["Pinus"])
  pool = plots(image)[1]
  expect (pool.name, pool.right) == ("Other Trees (1 taxon)", shapes(image, "group-bar")[0][1].x)
}

test "the captions count the curves, and explain only what's drawn" {
  expect labels(draw_pond(hidden: ["Tilia", "Typha"]), "caption")[1..] == [
    "2 of 4 taxa have their own curves.",
    "Pale outlines are magnified ×10, for taxa that stay below 5%.",
  ]
  expect labels(draw_pond(hidden: ["Pinus", "Tilia"]), "caption")[1..]
    == ["2 of 4 taxa have their own curves.", "* Not part of the base count."]
}

test "the summary stacks whole groups before the first silhouette, and zone lines cross it" {
  name = each("", "Pinus", "Tilia")
  image = draw_core(read_core(pond), summary_look, piece_count: 2, hidden: [name])
  [trees, herbs] = summary_bands(image) else panic("two groups are in the base count")
  left = trees.left[0].x
  expect [trees.left, trees.right, herbs.left, herbs.right].map(
    edge => edge.map(point => "{(point.x - left).to_fixed(2)}@{point.y}").join(" ")
  )
    == [
      "0.00@0 0.00@100 0.00@300 0.00@500",
      "180.00@0 160.00@100 40.00@300 20.00@500",
      "180.00@0 160.00@100 40.00@300 20.00@500",
      "200.00@0 200.00@100 200.00@300 200.00@500",
    ]

  right = herbs.right[0].x
  expect right < plots(image)[0].left
  expect headings(image).filter(heading => left <= heading.x <= right).map(heading => heading.words)
    == ["Summary"]
  expect marks_text(bottom_marks(image, left, right))
    == "10@20 20@40 30@60 40@80 50@100 60@120 70@140 80@160 90@180 100@200"
  [line] = shapes(image, "zone-line") else panic("there are two zones")
  expect line[0].x <= left and right <= line[1].x
}

test "the key names each band in its group's color, and is clear of other text" {
  names = List.filled_by(each(1, 3, 11), i => "{"n".repeat(40)}{i}")
  rows = names.map(name => "{name},{name},1,2").join("\n")
  text = "taxon,group,1,2\nTypha,Aquatics,1,1\n{rows}"
  scale = Scale { ..look.scale, pixels_per_percent: each(0.1, 2) }
  image = draw_core(read_core(text, names), Look { ..summary_look, scale })

  group_colors = colors(image, "group-bar")
  expect colors(image, "summary-band") == group_colors[..names.size]
  expect colors(image, "key-swatch") == group_colors[..names.size]
  expect labels(image, "key") == names

  // The text is 11 pixels high, and an n is 0.556 em wide in Helvetica.
  swatches = shapes(image, "key-swatch")
  var above = texts(image, "small middle")[0].y
  for i, name in texts(image, "key") {
    expect swatches[i][2].x < name.x and swatches[i][0].y < name.level() < swatches[i][2].y
    expect name.x + 41.0 * 0.556 * 11.0 < shapes(image, "group-bar")[0][0].x
    expect above + 11.0 < name.y
    above = name.y
  }

  expect above + 11.0 < texts(image, "caption")[0].y
}
