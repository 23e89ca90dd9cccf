// How the core is cut into pieces, and how those are named, numbered and lettered.
import server/scenarios
import ../main { Product }
import ../measure {
  is_drawn_as, labels, line_levels, number_in, plots, shade_spans, shapes, side_marks,
  summary_bands, texts,
}
import ../svg { Point }
import ./command { Ended, refusal, run, thin_note, zones_printed }
import ./cores { pine_and_birch, pond, pond_dates, pond_notes }

with scenarios

const pinewood = """
  taxon,group,0,10,20,30,40,50,60,70,80,90,100,110
  Pinus,Trees,5,6,50,52,70,68,50,49,20,21,2,3
  Betula,Trees,5,4,30,29,30,32,30,30,75,73,18,20
  Quercus,Trees,60,62,20,19,0,0,0,0,0,0,0,0
  Poaceae,Herbs,30,28,0,0,0,0,20,21,5,6,80,77
  """

const subzone_caption = "Dotted lines divide subzones."

test "zones are listed from the top, and numbered from the bottom" {
  expect run(pond, "-s Trees -s Herbs --make zones")
    == zones_printed(["2,10,20,,,2,Pinus–Poaceae", "1,30,40,,,2,Poaceae–Pinus"], pond_notes)
  expect run(pond, "-s Trees -s Herbs --make zones -z 1")
    == zones_printed(["1,10,40,,,4,Pinus–Poaceae"], pond_notes)
}

test "whatever is being made, no pieces or more pieces than samples are refused" {
  options = "-s Trees -s Herbs --make {each(Product.all).name}"
  expect run(pond, "{options} -z 5") == refusal(2, "can't make 5 zones from 4 samples")
  expect run(pond, "{options} -z 0").exit_code == 2
}

test "of two merges that cost the same, the shallower goes first" {
  text = "taxon,group,1,2,3\nAlnus,Trees,10,27,15\nBetula,Trees,27,15,10\nCarpinus,Trees,15,10,27\n"
  expect run(text, "-s Trees -z 2 --make zones") == zones_printed(
    ["2,1,2,,,2,Betula–Alnus", "1,3,3,,,1,Carpinus–Alnus"],
    thin_note("1 cm (52), 2 cm (52), 3 cm (52)"),
  )
}

test "the diagram draws the zones that the table lists" {
  options = "-s Trees -s Herbs {each("", "-z 1", "-z 3", "-z 4")}"
  rows = run(pond, "{options} --make zones").stdout
  tops = rows.lines()[2..].map(row => number_in(row.split(',').list()[1]))

  // The core starts at 10 cm, each centimeter is 20 pixels, and a line is 5 cm above its zone.
  lines = tops.map(depth => (depth - 15.0) * 20.0)
  image = run(pond, options).stdout
  expect line_levels(image, "zone-line") == lines

  shades = (shade_spans(image, "band") + shade_spans(image, "pale-band")).sorted_by(span => span.0)
  expect shades.map(((top, _)) => top) == [0.0] + lines
  expect shades.map(((_, bottom)) => bottom) == lines + [600.0]
}

test "a mean that's higher only in its sixth place still names the piece" {
  text =
    "taxon,group,0,10,20\nAlnus,Trees,201,199,203\nBetula,Trees,49,52,49\nPinus,Trees,50,50,50\n"
  expect run(text, "-s Trees -z 1 --make zones") == zones_printed(["1,0,20,,,3,Alnus–Pinus"])
}

test "neighbors whose leading taxa tie get the same name, and are joined" {
  text = """
    taxon,group,0,10,20,30
    Pinus,Trees,120,120,121,119
    Betula,Trees,120,120,120,120
    Alnus,Trees,60,60,0,0
    Ulmus,Trees,0,0,59,61
    """
  expect run(text, "-s Trees -z 2 --subzones --make zones")
    == zones_printed(["1b,0,10,,,2,Pinus–Betula", "1a,20,30,,,2,Pinus–Betula"])
}

test "--subzones letters the pieces that share a name, and skips no number" {
  (option, codes) = each(("--subzones", "4 3c 3b 3a"), ("", "6 5 4 3"))
  upper = codes.words().list()
  expect run(pinewood, "-s Trees -s Herbs --zones 6 {option} --make zones") == zones_printed([
    "{upper[0]},0,10,,,2,Quercus–Poaceae",
    "{upper[1]},20,30,,,2,Pinus–Betula",
    "{upper[2]},40,50,,,2,Pinus–Betula",
    "{upper[3]},60,70,,,2,Pinus–Betula",
    "2,80,90,,,2,Betula–Pinus",
    "1,100,110,,,2,Poaceae–Betula",
  ])
}

test "each zone's letters start again, and its subzones keep their ages" {
  text = """
    taxon,group,0,10,20,30,40,50,60,70
    Pinus,Trees,0,0,15,14,70,68,50,49
    Betula,Trees,0,0,0,0,30,32,30,30
    Quercus,Trees,70,72,55,57,0,0,0,0
    Poaceae,Herbs,30,28,30,29,0,0,20,21
    """
  options = "-s Trees -s Herbs --zones 4 --hide Betula --summary --subzones --make zones"
  dates = "label,depth,age\nA,0,100\nB,60,3100\n"
  expect run(text, options, dates) == zones_printed([
    "2b,0,10,100,600,2,Quercus–Poaceae",
    "2a,20,30,1100,1600,2,Quercus–Poaceae",
    "1b,40,50,2100,2600,2,Pinus–Betula",
    "1a,60,70,3100,,2,Pinus–Betula",
  ])
}

test "a name with its taxa swapped, or with only the first, is another name" {
  expect run(pine_and_birch([100, 80, 60, 40]), "-s Trees --zones 4 --subzones --make zones")
    == zones_printed([
      "3,0,0,,,1,Pinus",
      "2b,10,10,,,1,Pinus–Betula",
      "2a,20,20,,,1,Pinus–Betula",
      "1,30,30,,,1,Betula–Pinus",
    ])
}

test "a name that comes back after another starts a new zone" {
  expect run(pine_and_birch([80, 70, 20, 80]), "-s Trees --zones 4 --subzones --make zones")
    == zones_printed([
      "3b,0,0,,,1,Pinus–Betula",
      "3a,10,10,,,1,Pinus–Betula",
      "2,20,20,,,1,Betula–Pinus",
      "1,30,30,,,1,Pinus–Betula",
    ])
}

test "the broken stick finds vegetation that comes back, and --subzones keeps it apart" {
  text = pine_and_birch([80, 81, 79, 20, 21, 19, 80, 79, 81])
  expect run(text, "-s Trees --subzones --make zones") == zones_printed([
    "3,0,20,,,3,Pinus–Betula",
    "2,30,50,,,3,Betula–Pinus",
    "1,60,80,,,3,Pinus–Betula",
  ])
}

test "after subzone z come aa and ab" {
  text = pine_and_birch(List.filled_by(28, i => 70 + i))
  letters = "ab aa z y x w v u t s r q p o n m l k j i h g f e d c b a".words().list()
  rows = List.filled_by(28, i => "1{letters[i]},{10 * i},{10 * i},,,1,Pinus–Betula")
  expect run(text, "-s Trees --zones 28 --subzones --make zones") == zones_printed(rows)
}

test "a core of one piece has no letter" {
  expect run(pine_and_birch([80, 80, 80]), "-s Trees --subzones --make zones")
    == zones_printed(["1,0,20,,,3,Pinus–Betula"])
}

test "subzones get no ages from dates that run backward" {
  expected = zones_printed([
    "2b,0,0,,,1,Pinus–Betula",
    "2a,10,10,,,1,Pinus–Betula",
    "1,20,20,,,1,Betula–Pinus",
  ])
  dates = "label,depth,age\nA,0,900\nB,20,400\n"
  ended = run(pine_and_birch([90, 60, 20]), "-s Trees --zones 3 --subzones --make zones", dates)
  expect (ended.exit_code, ended.stdout) == (3, expected.stdout)
  expect ended.stderr.contains("younger")
}

test "--subzones is accepted with the other tables, and doesn't alter them" {
  text = "taxon,group,0,10\nPinus,Trees,180,30\nBetula,Trees,20,20\n"
  make = each("percentages", "curves")
  expect run(text, "-s Trees --zones 2 --subzones --make {make}") == Ended {
    stdout: "depth,age,base count,Pinus,Betula\n0,,200,90,10\n10,,50,60,40\n",
    stderr: thin_note("10 cm (50)"),
  }
}

test "subzones have their own labels, dotted lines between them, and one shade" {
  image = run(pinewood, "-s Trees -s Herbs --zones 6 --subzones --height 110").stdout
  expect texts(image, "zone")
      .sorted_by(label => label.y)
      .map(label => "{label.words}@{label.level()}")
    == [
      "4 · Quercus–Poaceae@7.5",
      "3c · Pinus–Betula@25",
      "3b · Pinus–Betula@45",
      "3a · Pinus–Betula@65",
      "2 · Betula–Pinus@85",
      "1 · Poaceae–Betula@102.5",
    ]
  expect line_levels(image, "zone-line") == [15.0, 75.0, 95.0]
  expect line_levels(image, "subzone-line") == [35.0, 55.0]
  expect shade_spans(image, "band") == [(0.0, 15.0), (75.0, 95.0)]
  expect shade_spans(image, "pale-band") == [(15.0, 75.0), (95.0, 110.0)]
  expect labels(image, "caption").last() == subzone_caption
}

// A plain model of the rules, which works up from the bottom of the core. It takes the pieces'
// names from the top down, and gives their numbers and letters in that order.
fn model_codes(names: [Str]) -> List<(Int, Text)> {
  var codes = List<(Int, Text)>(), number = 0, letter = 0
  for i, name in reverse names {
    is_like_below = names.get(i + 1) == name
    is_like_above = names.get(i - 1) == name
    if not is_like_below { number += 1 }
    letter = if is_like_below { letter + 1 } else { 0 }
    suffix = if is_like_below or is_like_above { "abcdefghijkl"[letter..letter + 1] } else { "" }
    codes.insert(0, (number, suffix))
  }

  codes
}

// The labels before the tree can be wider or narrower, so it's measured from its first tip.
fn expect_same_tree(image: Str, other: Str) {
  points = shapes(image, "branch").flat_map(branch => branch)
  others = shapes(other, "branch").flat_map(branch => branch)
  expect points.map(point => point.y) == others.map(point => point.y)
  for i, point in points {
    expect is_drawn_as(point.x - points[0].x, others[i].x - others[0].x, point.x)
  }
}

// These give the three names, with two ways to get one of them.
table Stand | pine: Int {
  pure      | 100
  piney     | 80
  mixed     | 60
  birchy    | 30
}

type Stands = List<Stand> where 2 <= it.size <= 12

test "on any core, --subzones changes just the codes, the kinds of line, the shades and a caption" (
  stands: Stands,
  merges: u8,
) {
  text = pine_and_birch(stands.map(stand => stand.pine))
  options = "-s Trees --reject B --summary --zones {stands.size - merges % stands.size}"
  plain_table = run(text, "{options} --make zones", pond_dates).stdout
  rows = plain_table.lines()[1..].map(row => row.split(',').list())
  names = rows.map(cells => cells[6])
  codes = model_codes(names)
  expect run(text, "{options} --subzones --make zones", pond_dates) == zones_printed(
    List.filled_by(rows.size, i => "{codes[i].0}{codes[i].1},{rows[i][1..].join(",")}")
  )

  plain = run(text, options, pond_dates).stdout
  image = run(text, "{options} --subzones", pond_dates).stdout
  expect texts(image, "zone").sorted_by(label => label.y).map(label => label.words)
    == List.filled_by(rows.size, i => "{codes[i].0}{codes[i].1} · {names[i]}")

  var dashed = List<List<Point>>(), dotted = List<List<Point>>()
  for i, line in shapes(plain, "zone-line") {
    if codes[i].0 == codes[i + 1].0 { dotted.push(line) } else { dashed.push(line) }
  }

  expect (shapes(image, "zone-line"), shapes(image, "subzone-line")) == (dashed, dotted)
  edges = [0.0] + dashed.map(line => line[0].y) + [600.0]
  shades = [shade_spans(image, "band"), shade_spans(image, "pale-band")]
  expect shades[0].size + shades[1].size == codes[0].0
  for i in 0..codes[0].0 { expect shades[i % 2][i / 2] == (edges[i], edges[i + 1]) }

  if dotted.is_empty() {
    expect image == plain
  } else {
    expect labels(image, "caption") == labels(plain, "caption") + [subzone_caption]
  }

  expect side_marks(image, "age") == side_marks(plain, "age")
  expect (plots(image), summary_bands(image)) == (plots(plain), summary_bands(plain))
  expect_same_tree(image, plain)
}
