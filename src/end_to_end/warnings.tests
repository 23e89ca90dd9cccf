// The three warnings, each by itself and then together.
import server/scenarios
import ../main { Product }
import ./command { Ended, aquatics_note, run, thin_note, zones_printed }
import ./cores { GroupName, pine_and_birch, pond_dates, pond_reversal }

with scenarios

fn order_note(depths: Str) -> Text { "pollen: depths out of order in the header: {depths}\n" }

// What's made, and how the run ends.
type Ending = printed | saved | reversed | bad_dates | bad_name | too_many_zones
data Errand { make: Product, ending: Ending }

// Expects just these notes before any reversed dates, or none of them if the run is refused.
fn Errand.expect_notes(self, text: Str, notes: Str) {
  (options, exit_code, stderr) = match @ending {
    :printed => ("", 0, "{notes}")
    :saved => ("-o out", 0, "{notes}")
    :reversed => ("", 3, "{notes}{pond_reversal}")
    :bad_dates => ("--reject Z", 1, "pollen: d.csv: there's no date \"Z\" to reject\n")
    :bad_name => ("--show Zea", 1, "pollen: c.csv: there's no taxon \"Zea\"\n")
    :too_many_zones => {
      sample_count = text.lines()[0].count(",") - 1
      ("-z 99", 2, "pollen: can't make 99 zones from {sample_count} samples\n")
    }
  }

  dates: [u8]? = if @ending is :reversed | :bad_dates { pond_dates.bytes } else { none }
  ended = run(text, "-s Trees -s Herbs --make {@make.name} {options}", dates)
  expect (ended.exit_code, ended.stderr) == (exit_code, stderr)
}

test "a mistyped group is named as outside the base count" {
  mistyped = """
    taxon,group,0,8
    Pinus,Trees,50,20
    Quercus,Tree,50,80
    Nymphaea,Aquatics,5,
    Typha,aquatics,1,2
    """
  expected = """
    depth,age,base count,Pinus,Quercus,Nymphaea,Typha
    0,,50,100,100,10,2
    8,,20,100,400,0,10

    """
  expect run(mistyped, "-s Trees --make percentages") == Ended {
    stdout: expected,
    stderr: "pollen: outside the base count: \"Tree\" (1 taxon), \"Aquatics\" (2 taxa)\n"
      + thin_note("0 cm (50), 8 cm (20)"),
  }
}

type RowGroups = List<GroupName> where it.size >= 1

test "exactly the groups that are left out are named, first and in the file's order" (
  rows: RowGroups,
  named: List<GroupName>,
  make: Product,
  is_saved: Bool,
  is_reversed: Bool,
) {
  chosen = [rows[rows.size - 1]] + named.first_items(3).filter(group => rows.has(group))
  var entries = List<Text>()
  for i, group in rows {
    if chosen.has(group) or rows[..i].has(group) { continue }
    size = rows.count(other => other == group)
    entries.push("\"{group.name}\" ({size} {if size == 1 { "taxon" } else { "taxa" }})")
  }

  var options = "--make {make.name}", stderr = ""
  for group in chosen { options.add(" -s {group.name}") }
  if is_saved { options.add(" -o out") }
  if not entries.is_empty() {
    stderr.add("pollen: outside the base count: {entries.join(", ")}\n")
  }

  base = rows.count(group => chosen.has(group))
  thin = [(10, base), (20, 2 * base)].filter(((_, grains)) => grains < 100)
  if not thin.is_empty() {
    stderr.add(thin_note(thin.map(((depth, grains)) => "{depth} cm ({grains})").join(", ")))
  }

  if is_reversed { stderr.add(pond_reversal) }

  var text = "taxon,group,10,20"
  for i, group in rows { text.add("\nTaxon {i},{group.name},1,2") }
  ended = run(text, options, if is_reversed { pond_dates.bytes } else { none })
  expect (ended.exit_code, ended.stderr) == (if is_reversed { 3 } else { 0 }, stderr)
}

test "the groups that are left out stay on one line, however long or odd their names" {
  long_name = "Algae".repeat(1000)
  text = "taxon,group,1,2\na,In,1,1\nb,{long_name},1,1\nc,\"Wet\u{b}herbs\",1,1"
  expect run(text, "-s In --make zones").stderr
    == "pollen: outside the base count: \"{long_name}\" (1 taxon), \"Wet\\x0bherbs\" (1 taxon)\n"
      + thin_note("1 cm (1), 2 cm (1)")
}

test "samples under 100 grains are named from the top, and still used" {
  text = """
    taxon,group,30,20,10,0
    Pinus,Trees,99.5,60,1,150
    Tilia,Trees,,40,1,50
    Typha,Aquatics,199,5,300,
    """
  expected = """
    depth,age,base count,Pinus,Tilia,Typha
    0,,200,75,25,0
    10,,2,50,50,15000
    20,,100,60,40,5
    30,,99.5,100,0,200

    """
  expect run(text, "-s Trees --make percentages")
    == Ended { stdout: expected, stderr: aquatics_note + thin_note("10 cm (2), 30 cm (99.5)") }
}

// Pairs of these add up to just under 100 grains, exactly 100 and just over.
table Amount | hundredths: Int {
  one        | 100
  under_half | 4999
  half       | 5000
  over_half  | 5001
  most       | 9850
  plenty     | 30_000
}

data Layer { pine: Amount, grass: Amount, cattail: Amount }
type Layers = List<Layer> where 2 <= it.size <= 8

test "exactly the samples under 100 grains are named, unless the run is refused" (
  layers: Layers,
  errand: Errand,
) {
  var rows: List<Text> = ["taxon,group", "Pinus,Trees", "Poaceae,Herbs", "Typha,Aquatics"]
  var thin = List<Text>()
  for i, layer in reverse layers {
    depth = 2.5 * F64(i) - 1.0
    rows[0].add(",{depth}")
    for row, amount in [layer.pine, layer.grass, layer.cattail] {
      rows[row + 1].add(",{F64(amount.hundredths) / 100.0}")
    }

    base = F64(layer.pine.hundredths + layer.grass.hundredths) / 100.0
    if base < 100.0 { thin.insert(0, "{depth} cm ({base})") }
  }

  notes = if thin.is_empty() { "" } else { thin_note(thin.join(", ")) }
  errand.expect_notes(rows.join("\n"), aquatics_note + notes)
}

test "a mistyped depth is named with its neighbors, and the samples are still sorted" {
  text = "taxon,group,48,56,640,72,80\nPinus,Trees,90,80,70,60,50\nBetula,Trees,10,20,30,40,50\n"
  expected = """
    depth,age,base count,Pinus,Betula
    48,,100,90,10
    56,,100,80,20
    72,,100,60,40
    80,,100,50,50
    640,,100,70,30

    """
  expect run(text, "-s Trees --make percentages")
    == Ended { stdout: expected, stderr: order_note("56, 640, 72") }
}

// A header that starts in order. Each slip then swaps two of its depths.
type Slips = List<[u8; 2]> where it.size <= 3
type DepthCount = Int where 2 <= it <= 8

test "a header's first turn is named exactly when its depths neither all rise nor all fall" (
  size: DepthCount,
  is_falling: Bool,
  slips: Slips,
  errand: Errand,
) {
  rising = List.filled_by(size, i => 4.5 * F64(i) - 7.0)
  var depths = if is_falling { rising.reversed() } else { rising }
  for [a, b] in slips { depths.swap(Int(a) % size, Int(b) % size) }

  // The turn ends the shortest start of the header that's sorted neither way.
  var notes = ""
  for end in 3..=size {
    sorted = depths[..end].sorted_by(depth => depth)
    if depths[..end] != sorted and depths[..end] != sorted.reversed() {
      notes = order_note(depths[end - 3..end].map(depth => "{depth}").join(", "))
      break
    }
  }

  header = "taxon,group,{depths.map(depth => depth.to_fixed(2)).join(",")}"
  cells = ",50".repeat(size)
  errand.expect_notes("{header}\nPinus,Trees{cells}\nPoaceae,Herbs{cells}", notes)
}

test "dates may come in any order, without a warning" {
  dates = "label,depth,age\nB,10,200\nC,20,300\nA,0,100\n"
  expect run(pine_and_birch([80, 80, 80]), "-s Trees --make zones", dates)
    == zones_printed(["1,0,20,100,300,3,Pinus–Betula"])
}

test "groups are named first, then thin samples, depths out of order and reversed dates" {
  text = """
    taxon,group,980,990,1.000,1.010
    Pinus,Trees,90,40,20,10
    Betula,Trees,10,10,80,90
    Typha,Aquatics,1,2,3,4
    """.replace(",", "\t")
  expected = zones_printed(["2,1,1.01,,,2,Betula–Pinus", "1,980,990,,,2,Pinus–Betula"])
  notes = aquatics_note + thin_note("990 cm (50)") + order_note("980, 990, 1")
  dates = "label,depth,age\nA,0,900\nB,990,400\n"
  ended = run(text, "-s Trees -z 2 --make zones", dates)
  expect (ended.exit_code, ended.stdout) == (3, expected.stdout)
  expect ended.stderr.starts_with("{notes}pollen: B (age 400 at 990 cm) is younger")
}
