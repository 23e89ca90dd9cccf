// These tests measure the finished SVG.
import ./counts
import ./dates
import ./measure { attribute, labels, plots, shapes, texts, widths }
import ./zones { broken_stick_count, cut }

const pond = """
  taxon,group,0,10,30,50
  Pinus,Trees,90,78,20,9
  Typha,Aquatics,0,150,0,6
  Tilia,Trees,0,2,0,1
  Poaceae <40 µm,Herbs,10,20,80,90
  """

// Each centimeter is 10 pixels, and each percent is 2.
const look = Look {
  title: "Pond & bog",
  age_unit: "years",
  height: 500,
  scale: Scale { pixels_per_percent: 2, rare_below: 5, magnification: 10 },
}

fn draw_pond(zone_count: Int = 2, text: Str = pond, dating: Dating? = none) -> Text {
  percentages = Percentages(counts.parse(text), ["Trees", "Herbs"])
  tree = Tree(percentages)
  draw(percentages, tree, cut(tree, zone_count), dating, look)
}

test "every silhouette has the same width per percent, at its samples' depths" {
  drawn = shapes(draw_pond(), "silhouette")
  expect drawn.map(shape => "{widths(shape)}")
    == ["[180, 156, 40, 18]", "[0, 4, 0, 2]", "[20, 40, 160, 180]", "[0, 300, 0, 12]"]
  for shape in drawn {
    expect "{shape.map(point => point.y)}" == "[0, 0, 100, 300, 500, 500]"
  }
}

test "the rare taxon has a magnified outline, and nothing reaches the next panel" {
  image = draw_pond()
  drawn = shapes(image, "silhouette")
  [outline] = shapes(image, "outline") else panic("only Tilia is rare")
  expect outline[0] == drawn[1][0]
  expect widths(outline) == [0.0, 40.0, 0.0, 20.0]
  expect outline.all(point => point.x < drawn[2][0].x)
  for i in 1..drawn.size { expect drawn[i - 1].all(point => point.x < drawn[i][0].x) }
}

test "names are slanted and escaped" {
  image = draw_pond()
  expect image.contains("rotate(-50)'>Poaceae &lt;40 µm</text>")
  expect image.contains("<title>Pond &amp; bog</title>")
}

test "each name stands over its own silhouette, though the groups reorder them" {
  expect plots(draw_pond()).map(plot => "{plot.name} {plot.silhouette} {plot.outline}") == [
    "Pinus [180, 156, 40, 18] []",
    "Tilia [0, 4, 0, 2] [0, 40, 0, 20]",
    "Poaceae &lt;40 µm [20, 40, 160, 180] []",
    "Typha [0, 300, 0, 12] []",
  ]
}

test "each group's bar and name are under its own taxa, and a star marks those outside the base" {
  image = draw_pond()
  bars = shapes(image, "group-bar")
  expect bars.map(
    bar => plots(image)
      .filter(plot => bar[0].x <= plot.left and plot.right <= bar[1].x)
      .map(plot => plot.name)
      .join(", ")
  ) == ["Pinus, Tilia", "Poaceae &lt;40 µm", "Typha"]

  names = texts(image, "group middle")
  expect names.map(name => name.words) == ["Trees", "Herbs", "Aquatics *"]
  for i, name in names { expect bars[i][0].x < name.x < bars[i][1].x }
  expect labels(image, "caption") == [
    "Percentages of the base count: Trees + Herbs. All silhouettes have the same scale.",
    "* Not part of the base count.",
    "Pale outlines are magnified ×10, for taxa that stay below 5%.",
  ]
}

test "a zone line crosses every silhouette, and each zone's name is in its middle" {
  image = draw_pond(3)
  for line in shapes(image, "zone-line") {
    expect line[0].y == line[1].y
    expect plots(image).all(plot => line[0].x <= plot.left and plot.right <= line[1].x)
  }

  expect texts(image, "zone").map(name => "{name.words.cut(' ').0}@{name.level()}")
    == ["1@350", "2@125", "3@25"]
}

test "zone lines lie halfway between samples" {
  expect shapes(draw_pond(1), "zone-line").is_empty()
  expect shapes(draw_pond(2), "zone-line").map(line => line[0].y) == [200.0]
  expect shapes(draw_pond(4), "zone-line").map(line => line[0].y) == [50.0, 200.0, 400.0]
  expect labels(draw_pond(2), "zone")
    == ["1 · Poaceae &lt;40 µm–Pinus", "2 · Pinus–Poaceae &lt;40 µm"]
}

test "the tree joins each pair of samples, and then the two pairs" {
  branches = shapes(draw_pond(), "branch")
  expect branches.map(branch => (branch[0].y, branch[3].y))
    == [(300.0, 500.0), (0.0, 100.0), (50.0, 400.0)]
  expect branches[0][0].x < branches[0][1].x < branches[1][1].x < branches[2][1].x
  expect (branches[2][0].x, branches[2][3].x) == (branches[1][1].x, branches[0][1].x)
}

test "identical samples have a flat tree" {
  [branch] =
    shapes(draw_pond(1, "taxon,group,1,2\nPinus,Trees,5,9"), "branch") else panic("one merge")
  expect branch.all(point => point.x == branch[0].x)
}

fn draw_dated_pond(rows: Str, rejected: [Text] = []) -> Text {
  draw_pond(dating: Dating(dates.parse("label,depth,age\n{rows.replace(" ", "\n")}"), rejected))
}

// Gives each label with the level that it's centered on.
fn age_ticks(image: Str) -> Text {
  texts(image, "age").map(age => "{age.words}@{age.level()}").join(" ")
}

test "age ticks follow the rate of sedimentation, and stop where the dates do" {
  image = draw_dated_pond("a,10,1000 b,20,2000 x,22,50 c,25,3000", ["x"])
  expect age_ticks(image) == "1000@100 1500@150 2000@200 2500@225 3000@250"
  expect labels(image, "accepted") == ["a: 1000", "b: 2000", "c: 3000"]
  expect labels(image, "rejected") == ["x: 50"]
}

test "dates beyond the samples give ages, but aren't drawn" {
  image = draw_dated_pond("a,-50,0 b,100,6")
  expect age_ticks(image) == "2@0 3@250 4@500"
  expect labels(image, "accepted").is_empty()
  expect labels(draw_dated_pond("a,60,0 b,100,6"), "warning")
    == ["No age axis is drawn, because the dates span none of the sampled core."]
}

test "reversed dates are marked, and there's no age axis" {
  image = draw_dated_pond("a,10,1000 b,20,3000 c,30,2000")
  expect age_ticks(image) == ""
  expect labels(image, "flagged") == ["b: 3000", "c: 2000"]
  expect labels(image, "accepted") == ["a: 1000"]
  expect labels(image, "warning")[1]
    == "c (age 2000 at 30 cm) is younger than b (age 3000 at 20 cm) above it."
}

data Level { depth: counts.Depth, pine: counts.Count, cattail: counts.Count }

test "any core can be drawn, with any dates and any look" (
  first: Level,
  rest: List<Level>,
  dated_depths: List<counts.Depth>,
  ages: List<dates.Age>,
  is_in_order: Bool,
  any_look: Look,
) {
  var levels = rest + [first]
  levels.sort_by(level => level.depth)
  levels.dedup_by(level => level.depth)
  if levels.size < 2 { return }  // Such a core is refused when it's read.

  core = counts.parse("""
    taxon,group,{levels.map(level => "{level.depth}").join(",")}
    Pinus,Trees,{levels.map(level => "{level.pine}").join(",")}
    Typha,Aquatics,{levels.map(level => "{level.cattail}").join(",")}
    Tilia,Trees{",1".repeat(levels.size)}
    """)
  percentages = Percentages(core, ["Trees"])
  tree = Tree(percentages)

  depths = Set.of(dated_depths).keys().sorted()
  years = if is_in_order { ages.sorted() } else { ages }
  layers = List.filled_by(min(depths.size, years.size), i => dates.Date {
    label: "{i}",
    depth: depths[i],
    age: years[i],
  })

  dating: Dating? = if layers.size >= 2 { Dating(layers, []) } else { none }

  image = draw(percentages, tree, cut(tree, broken_stick_count(tree)), dating, any_look)
  [left, top, width, height] = attribute(image, "viewBox")
      .words()
      .filter_map(word => word.to_float())
    else panic("a viewBox has four numbers")
  for class in ["silhouette", "outline", "branch", "zone-line", "axis"] {
    for shape in shapes(image, class) {
      expect shape.all(point => left < point.x < left + width and top < point.y < top + height)
    }
  }
}
