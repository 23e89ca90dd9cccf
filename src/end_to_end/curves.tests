// Choosing which curves are drawn, with their pools, the summary and the curves table.
import server/scenarios
import ../choice { Minimum }
import ../main { Product }
import ../measure {
  bottom_marks, colors, is_drawn_as, labels, number_in, plots, shapes, side_marks, summary_bands,
}
import ../panels { PixelsPerPercent }
import ./command { Ended, aquatics_note, refusal, run, thin_note, zones_printed }
import ./cores { GroupName, pond, pond_dates, pond_notes }

with scenarios

const mere = """
  taxon,group,0,10,20
  Nymphaea,Aquatics,10,5,
  Pinus,Trees,40,200,300
  Poaceae,Herbs,150,280,90
  Ulmus,Trees,4,5,4
  Tilia,Trees,1,10,4
  Cerealia type,Herbs,3,,
  Rumex,Herbs,2,6,2
  Typha,Aquatics,1,,2
  Charcoal,Charcoal,900,40,8
  """

const mere_note = "pollen: outside the base count: \"Aquatics\" (2 taxa), \"Charcoal\" (1 taxon)\n"

test "the curves table has the diagram's order, and the ages" {
  expected = """
    depth,age,base count,Pinus,Poaceae,Typha
    10,1000,100,90,10,0
    20,2000,100,80,20,2
    30,3000,100,20,80,0
    40,,3,33.33,66.67,200

    """
  expect run(pond, "-s Trees -s Herbs --reject B --make curves", pond_dates)
    == Ended { stdout: expected, stderr: pond_notes }
}

test "--min pools the taxa of the base count that never reach it" {
  expected = """
    depth,age,base count,Pinus,Ulmus,Other Trees (1 taxon),Poaceae,Other Herbs (2 taxa),Nymphaea,Charcoal
    0,,200,20,2,0.5,75,2.5,5,450
    10,,501,39.92,1,2,55.89,1.2,1,7.98
    20,,400,75,1,1,22.5,0.5,0,2

    """
  expect run(mere, "-s Trees -s Herbs --min 2 --make curves")
    == Ended { stdout: expected, stderr: mere_note }
}

test "a group with nothing to draw has no bar, label or gap, and the next keeps its color" {
  expect colors(run(mere, "-s Trees -s Herbs").stdout, "group-bar")
    == ["forest", "olive", "ochre", "rust"]

  image = run(mere, "-s Trees -s Herbs --min 6").stdout
  expect labels(image, "group middle") == ["Trees", "Herbs", "Charcoal *"]
  expect colors(image, "group-bar") == ["forest", "olive", "rust"]
  expect colors(image, "silhouette") == ["forest", "forest", "olive", "olive", "rust"]

  dry = mere.lines().filter(line => not line.contains("Aquatics")).join("\n")
  dry_image = run(dry, "-s Trees -s Herbs --min 6").stdout
  expect shapes(image, "group-bar") == shapes(dry_image, "group-bar")
}

test "--show outranks --hide-group and --min, and --hide outranks --min" {
  options = "--min 2 --show 'cerealia  TYPE' --hide Pinus --hide-group aquatics --show Typha"
  expected = """
    depth,age,base count,Ulmus,Other Trees (2 taxa),Poaceae,Cerealia type,Other Herbs (1 taxon),Typha
    0,,200,2,20.5,75,1.5,1,0.5
    10,,501,1,41.92,55.89,0,1.2,0
    20,,400,1,76,22.5,0,0.5,0.5

    """
  expect run(mere, "-s Trees -s Herbs {options} --hide-group Charcoal --make curves")
    == Ended { stdout: expected, stderr: mere_note }
}

test "a hidden group is pooled whole, and a pool with no grains isn't drawn" {
  text = """
    taxon,group,0,10
    Pinus,Trees,30,10
    Abies,Trees,,0
    Poaceae,Herbs,15,20
    Secale,herbs,,
    Rumex,Herbs,5,10
    """
  expected = """
    depth,age,base count,Pinus,Other Herbs (3 taxa)
    0,,50,60,40
    10,,40,25,75

    """
  expect run(text, "-s Trees -s Herbs --min 1 --hide-group Herbs --make curves")
    == Ended { stdout: expected, stderr: thin_note("0 cm (50), 10 cm (40)") }
}

test "whatever is being made, an unknown or contradicted name is refused" {
  make = each(Product.all)
  (options, exit_code, message) = each(
    ("--hide Aquatics", u8(1), "c.csv: there's no taxon \"Aquatics\""),
    ("--show Pinus --show Cerealia", 1, "c.csv: there's no taxon \"Cerealia\""),
    (
      "--hide-group Typha",
      1,
      "c.csv: there's no group \"Typha\", only Aquatics, Trees, Herbs, Charcoal",
    ),
    ("--show Tilia --hide Tilia", 2, "\"Tilia\" is given to both --show and --hide"),
    ("--show Pinus --show TILIA --hide tilia", 2, "\"TILIA\" is given to both --show and --hide"),
    ("--show Zea --hide Zea", 2, "\"Zea\" is given to both --show and --hide"),
  )
  expect run(mere, "-s Trees -s Herbs {options} --make {make.name}") == refusal(exit_code, message)
  expect run(mere, "-s Trees -s Herbs {options} --make {make.name} -o out")
    == refusal(exit_code, message)
}

test "--summary starts the curves with each group's total, added up before rounding" {
  text = """
    taxon,group,0,10
    Pinus,Trees,97,200
    Ulmus,Trees,1,
    Tilia,Trees,1,0.5
    Fagus,Trees,1,
    Corylus,Shrubs,100,99.5
    Poaceae,Herbs,100,100
    Typha,Aquatics,30,4
    """
  expected = """
    depth,age,base count,Total Trees,Total Shrubs,Total Herbs,Pinus,Other Trees (3 taxa),Corylus,Poaceae,Typha
    0,100,300,33.33,33.33,33.33,32.33,1,33.33,33.33,10
    10,500,400,50.13,24.88,25,50,0.13,24.88,25,1

    """
  dates = "label,depth,age\nA,0,100\nB,20,900\n"
  expect run(text, "-s Herbs -s Shrubs -s Trees --min 5 --summary --make curves", dates)
    == Ended { stdout: expected, stderr: aquatics_note }
}

test "a hidden taxon still names zones, and stays in the percentages table" {
  percentage_table = """
    depth,age,base count,Nymphaea,Pinus,Poaceae,Ulmus,Tilia,Cerealia type,Rumex,Typha,Charcoal
    0,,200,5,20,75,2,0.5,1.5,1,0.5,450
    10,,501,1,39.92,55.89,1,2,0,1.2,0,7.98
    20,,400,0,75,22.5,1,1,0,0.5,0.5,2

    """
  expect run(mere, "-s Trees -s Herbs --hide Pinus --min 50 --summary -z 2 --make zones")
    == zones_printed(["2,0,10,,,2,Poaceae–Pinus", "1,20,20,,,1,Pinus–Poaceae"], mere_note)

  options = "--hide-group Trees --hide Charcoal --min 2 --summary"
  expect run(mere, "-s Trees -s Herbs {options} --make percentages")
    == Ended { stdout: percentage_table, stderr: mere_note }
}

// A generated core of two samples, and the options that it's drawn with.
type Wish = unnamed | show | hide
data Plant { group: GroupName, counts: [u8; 2], wish: Wish }
type Plants = List<Plant> where 1 <= it.size <= 12

data Job {
  plants: Plants,
  is_summed: [Bool; 4],
  is_hidden: [Bool; 4],
  minimum: Minimum,
  scale: PixelsPerPercent,
}

// The last plant is always summed, and has an extra grain, so that no sample is refused.
fn Job.is_in_base(self, group: GroupName) -> Bool {
  @is_summed[Int(group)] or group == @plants[@plants.size - 1].group
}

fn Job.count(self, rows: [Int], sample: Int) -> Int {
  rows.sum(i => Int(@plants[i].counts[sample]) + if i == @plants.size - 1 { 1 } else { 0 })
}

fn Job.rows(self) -> List<Int> { List.filled_by(@plants.size, i => i) }

fn Job.percent(self, rows: [Int], sample: Int) -> F64 {
  base = @count(@rows().filter(i => @is_in_base(@plants[i].group)), sample)
  F64(100 * @count(rows, sample)) / F64(base)
}

fn Job.run(self, extra_options: Str) -> Ended {
  var text = "taxon,group,10,20", options = "--reject B -z 2 --scale {@scale}"
  for i, plant in @plants {
    text.add("\nt{i},{plant.group.name},{@count([i], 0)},{@count([i], 1)}")
    if @is_in_base(plant.group) { options.add(" -s {plant.group.name}") }
  }

  run(text, "{options} {extra_options}", pond_dates)
}

// The options that choose the curves.
fn Job.choice(self) -> Text {
  var options = "--summary --min {@minimum}"
  for i, plant in @plants {
    if plant.wish != :unnamed { options.add(" --{plant.wish.name} T{i}") }
    if @is_hidden[Int(plant.group)] { options.add(" --hide-group {plant.group.name}") }
  }

  options
}

data Column { heading: Text, rows: List<Int> }

// A plain model of the rules, which returns the summary's bands and then the silhouettes.
fn Job.model(self) -> (List<Column>, List<Column>) {
  var groups = List<GroupName>(), bands = List<Column>(), silhouettes = List<Column>()
  for plant in @plants {
    if @is_in_base(plant.group) { groups.push_unique(plant.group) }
  }

  for plant in @plants { groups.push_unique(plant.group) }
  for group in groups {
    rows = @rows().filter(i => @plants[i].group == group)
    var rest = List<Int>()
    for i in rows {
      has_curve = match @plants[i].wish {
        :show => true
        :hide => false
        :unnamed =>
          not @is_hidden[Int(group)] and max(@percent([i], 0), @percent([i], 1)) >= F64(@minimum)
      }

      if has_curve { silhouettes.push(Column { heading: "t{i}", rows: [i] }) } else { rest.push(i) }
    }

    if not @is_in_base(group) { continue }
    bands.push(Column { heading: "Total {group.name}", rows })
    if @count(rest, 0) + @count(rest, 1) > 0 {
      heading = "Other {group.name} ({rest.size.with_noun("taxon", "taxa")})"
      silhouettes.push(Column { heading, rows: rest })
    }
  }

  (bands, silhouettes)
}

test "for any choice, the curves table and the diagram agree with a plain model" (job: Job) {
  (bands, silhouettes) = job.model()
  columns = bands + silhouettes
  table_text = job.run("{job.choice()} --make curves").stdout
  cells = table_text.lines().map(line => line.split(',').list())
  expect cells[0][3..].join(",") == columns.map(column => column.heading).join(",")

  image = job.run(job.choice()).stdout
  (stack, drawn) = (summary_bands(image), plots(image))
  expect drawn.map(plot => plot.name) == silhouettes.map(column => column.heading)
  expect stack.size == bands.size
  for i in 1..stack.size { expect stack[i].left == stack[i - 1].right }

  (left, right) = (stack[0].left, stack[stack.size - 1].right)
  far_end = drawn[drawn.size - 1].right
  expect left[0].x == left[1].x and right[0].x == right[1].x
  expect is_drawn_as(right[0].x - left[0].x, 100.0 * F64(job.scale), far_end)
  expect bottom_marks(image, left[0].x, right[0].x).last()?.label == "100"

  for sample in 0..2 {
    for i, column in columns {
      printed = number_in(cells[1 + sample][3 + i])
      expect -0.005 + 1e-9 < printed - job.percent(column.rows, sample) < 0.005 + 1e-9
    }

    // Percentages are cut to 4 places before they're drawn.
    for i, column in silhouettes {
      percent = (job.percent(column.rows, sample) * 1e4 + 1e-6).floor() / 1e4
      expect is_drawn_as(drawn[i].silhouette[sample], percent * F64(job.scale), far_end)
    }

    for i, band in stack {
      rows = bands[..i + 1].flat_map(column => column.rows)
      percent = (job.percent(rows, sample) * 1e4 + 1e-6).floor() / 1e4
      expect is_drawn_as(band.right[sample].x - left[0].x, percent * F64(job.scale), far_end)
    }
  }
}

test "no choice changes the other tables, the ages, the zones, the tree or a color" (job: Job) {
  for make in ["percentages", "zones"] {
    expect job.run("{job.choice()} --make {make}") == job.run("--make {make}")
  }

  (before, after) = (job.run(""), job.run(job.choice()))
  expect (after.exit_code, after.stderr) == (0, before.stderr)
  expect side_marks(after.stdout, "age") == side_marks(before.stdout, "age")
  expect labels(after.stdout, "zone") == labels(before.stdout, "zone")
  for class in ["zone-line", "branch"] {
    expect shapes(after.stdout, class).map(line => line.map(point => point.y))
      == shapes(before.stdout, class).map(line => line.map(point => point.y))
  }

  for i, group in labels(after.stdout, "group middle") {
    position = labels(before.stdout, "group middle").find(group) else panic("it was drawn before")
    expect colors(after.stdout, "group-bar")[i] == colors(before.stdout, "group-bar")[position]
  }
}
