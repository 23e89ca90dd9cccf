// These tests run the real main on a simulated machine.
import server/scenarios { CommandResult, read_file, run_command, write_file }
import ./end_to_end/command { aquatics_note, thin_note }
import ./end_to_end/cores { GroupName, pine_and_birch, pond, pond_dates, pond_notes, pond_reversal }
import ./measure {
  bottom_marks, colors, is_drawn_as, labels, marks_text, plots, shapes, side_marks, summary_bands,
  texts,
}

const pond_command = "pond.csv -s Trees -s Herbs"

fn with_pond(scene: fn()) {
  scenarios.run(
    main,
    autostart: false,
    files: [("pond.csv", pond), ("dates.csv", pond_dates)],
    scene,
  )
}

fn refusal(exit_code: u8, message: Str) -> CommandResult {
  CommandResult { exit_code, stderr: "pollen: {message}\n" }
}

test "percentages are printed or saved" with scenarios {
  expected = """
    depth,age,base count,Pinus,Typha,Poaceae
    10,,100,90,0,10
    20,,100,80,2,20
    30,,100,20,0,80
    40,,3,33.33,200,66.67

    """
  with_pond(() => {
    expect run_command("{pond_command} --make percentages")
      == CommandResult { stdout: expected, stderr: pond_notes }
    expect run_command("{pond_command} --make percentages -o out.csv")
      == CommandResult { stderr: pond_notes }
    expect read_file("out.csv") == expected
  })
}

test "a table rounds a half upward" with scenarios {
  with_pond(() => {
    write_file("half.csv", "taxon,group,1,2\nTilia,Trees,1,1\nPinus,Trees,799,799.01")
    expect run_command("half.csv -s Trees --make percentages").stdout.lines()[1..]
      == ["1,,800,0.13,99.88", "2,,800.01,0.12,99.88"]
  })
}

// Typha reaches 4%, and Poaceae exactly 5%.
const fen = """
  taxon,group,0,100
  Typha,Aquatics,8,1
  Pinus,Trees,190,98
  Poaceae,Herbs,10,2
  """

fn draw_fen(options: Str) -> Text {
  write_file("fen.csv", fen)
  ended = run_command("fen.csv -s Trees -s Herbs {options}")
  expect (ended.exit_code, ended.stderr) == (0, aquatics_note)
  ended.stdout
}

// Gives each taxon's silhouette, and then its outline.
fn fen_widths(options: Str) -> Text {
  plots(draw_fen(options)).map(plot => "{plot.name} {plot.silhouette} {plot.outline}").join(", ")
}

test "--scale sets the width of every shape, and the percent axes follow it" with scenarios {
  with_pond(() => {
    expect fen_widths("") == "Pinus [190, 196] [], Poaceae [10, 4] [], Typha [8, 2] [40, 10]"
    expect fen_widths("--scale 0.5")
      == "Pinus [47.5, 49] [], Poaceae [2.5, 1] [], Typha [2, 0.5] [10, 2.5]"
    expect fen_widths("--scale 100")
      == "Pinus [9500, 9800] [], Poaceae [500, 200] [], Typha [400, 100] [2000, 500]"

    image = draw_fen("--scale 0.5")
    pine = plots(image)[0]
    expect marks_text(bottom_marks(image, pine.left, pine.right)) == "50@25 100@50"
  })
}

test "--rare and --magnify set the outlines, and the caption says so" with scenarios {
  with_pond(() => {
    expect fen_widths("--rare 4") == "Pinus [190, 196] [], Poaceae [10, 4] [], Typha [8, 2] []"
    expect not draw_fen("--rare 4").contains("magnified")

    options = "--rare 5.5 --magnify 3"
    expect fen_widths(options)
      == "Pinus [190, 196] [], Poaceae [10, 4] [30, 12], Typha [8, 2] [24, 6]"
    expect labels(draw_fen(options), "caption").last()
      == "Pale outlines are magnified ×3, for taxa that stay below 5.5%."
  })
}

test "--height stretches the silhouettes, the zones and the depth axis together" with scenarios {
  (options, height) = each(("", 600.0), ("--height 100", 100.0), ("--height 2500", 2500.0))
  with_pond(() => {
    image = draw_fen("-z 2 {options}")
    expect shapes(image, "silhouette").map(shape => shape[2].y) == [height; 3]
    expect shapes(image, "zone-line").map(line => line[0].y) == [height / 2.0]
    expect marks_text(side_marks(image, "depth")).ends_with(" 100@{height}")
    expect fen_widths(options) == fen_widths("")
  })
}

test "a size that's out of range is refused, and never rounded" with scenarios {
  option = each(
    "--scale 0",
    "--scale 0.25",
    "--scale 100.1",
    "--magnify 1",
    "--magnify 2.5",
    "--magnify 101",
    "--rare -1",
    "--rare 100.1",
    "--min -1",
    "--min 100.0001",
    "--min 1.99999",
    "--height 99",
    "--height 1000001",
  )
  with_pond(() => {
    ended = run_command("{pond_command} {option}")
    expect (ended.exit_code, ended.stdout) == (2, "")
    expect ended.stderr.lines()[0].contains(option.cut(' ').0)
  })
}

test "--title heads the diagram, and isn't cut off in any alphabet" with scenarios {
  // Each word is at least this many ems wide in bold Liberation Sans.
  (word, ems) = each(("Heron", 2.8), ("ЩУЧЬЕ", 3.65))
  with_pond(() => {
    title = word.repeat(30)
    image = draw_fen("--title {title}")
    expect labels(image, "title") == [title]
    expect measure.number_in(measure.attribute(image, "width")) > 30.0 * ems * 20.0
  })
}

test "dates that run backward are flagged, and give no ages" with scenarios {
  command = "{pond_command} --make {each("zones", "percentages", "curves")}"
  with_pond(() => {
    undated = run_command(command).stdout
    expect run_command("{command} -d dates.csv")
      == CommandResult { exit_code: 3, stdout: undated, stderr: pond_notes + pond_reversal }
  })
}

test "the diagram has an age axis only once the dates are in order" with scenarios {
  with_pond(() => {
    flagged = run_command("{pond_command} -d dates.csv")
    expect (flagged.exit_code, flagged.stderr) == (3, pond_notes + pond_reversal)
    expect flagged.stdout.ends_with("</svg>\n") and not flagged.stdout.contains("Age (")

    mended = run_command("{pond_command} -d dates.csv --reject B --age-unit varves")
    expect (mended.exit_code, mended.stderr) == (0, pond_notes)
    expect mended.stdout.contains("Age (varves)")
  })
}

test "every reversal is named, on standard error and in the diagram" with scenarios {
  // E is below the last sample, so it has no marker.
  pairs = [
    "B (age 899 at 20 cm) is younger than A (age 900 at 10 cm) above it",
    "E (age 950 at 99 cm) is younger than D (age 2000 at 40 cm) above it",
    "E (age 950 at 99 cm) is younger than C (age 1000 at 30 cm) above it",
  ]
  with_pond(() => {
    write_file(
      "dates.csv",
      "label,depth,age\nE,99,950\nC,30,1000\nA,10,900\nD,40,2000\nB,20,899\nF,25,920",
    )
    ended = run_command("{pond_command} -d dates.csv")
    expect ended.exit_code == 3
    expect ended.stderr.starts_with(
      "{pond_notes}pollen: {pairs[0]}\npollen: {pairs[1]}\npollen: {pairs[2]}\npollen: the dates"
    )
    expect labels(ended.stdout, "warning")[1..] == pairs.map(pair => "{pair}.")
    expect shapes(ended.stdout, "flagged-marker").map(marker => marker[0].y).sorted_by(y => y)
      == [0.0, 200.0, 400.0, 600.0]
    expect shapes(ended.stdout, "accepted-marker").map(marker => marker[0].y) == [300.0]
    expect labels(ended.stdout, "age").is_empty()

    // Mending one of them isn't enough.
    expect run_command("{pond_command} -d dates.csv --reject B").exit_code == 3
    expect run_command("{pond_command} -d dates.csv --reject B --reject E").exit_code == 0
  })
}

test "a date that's far too young is flagged with every date that it contradicts" with scenarios {
  with_pond(() => {
    write_file("dates.csv", "label,depth,age\nA,10,100\nB,20,2000\nC,30,3000\nD,40,400")
    ended = run_command("{pond_command} -d dates.csv")
    expect labels(ended.stdout, "accepted") == ["A: 100"]
    expect labels(ended.stdout, "flagged").sorted() == ["B: 2000", "C: 3000", "D: 400"]
    expect ended.stderr.lines()[2..4] == [
      "pollen: D (age 400 at 40 cm) is younger than C (age 3000 at 30 cm) above it",
      "pollen: D (age 400 at 40 cm) is younger than B (age 2000 at 20 cm) above it",
    ]
  })
}

test "rejecting the bad date brings the ages back" with scenarios {
  command = "{pond_command} -d dates.csv --reject B"
  with_pond(() => {
    ended = run_command("{command} --make zones")
    expect (ended.exit_code, ended.stderr) == (0, pond_notes)
    expect ended.stdout.lines()[1..]
      == ["2,10,20,1000,2000,2,Pinus–Poaceae", "1,30,40,3000,,2,Poaceae–Pinus"]
    expect run_command("{command} --make percentages").stdout.lines()[2] == "20,2000,100,80,2,20"
  })
}

test "a wrong command is refused" with scenarios {
  with_pond(() => {
    expect run_command("pond.csv").exit_code == 2
    expect run_command("lake.csv -s Trees") == refusal(2, "lake.csv: no such file or folder")
    expect run_command("{pond_command} -o pond.csv") == refusal(2, "--out names an input file")
    expect run_command("{pond_command} -d dates.csv -o dates.csv")
      == refusal(2, "--out names an input file")
    expect run_command("{pond_command} --reject B").exit_code == 2
    expect read_file("pond.csv") == pond
  })
}

test "the curves table has the diagram's order, and the ages" with scenarios {
  expected = """
    depth,age,base count,Pinus,Poaceae,Typha
    10,1000,100,90,10,0
    20,2000,100,80,20,2
    30,3000,100,20,80,0
    40,,3,33.33,66.67,200

    """
  with_pond(() => {
    expect run_command("{pond_command} -d dates.csv --reject B --make curves")
      == CommandResult { stdout: expected, stderr: pond_notes }
  })
}

const mere = """
  taxon,group,0,10,20
  Nymphaea,Aquatics,10,5,
  Pinus,Trees,40,200,300
  Poaceae,Herbs,150,280,90
  Ulmus,Trees,4,5,4
  Tilia,Trees,1,10,4
  Cerealia type,Herbs,3,,
  Rumex,Herbs,2,6,2
  Typha,Aquatics,1,,2
  Charcoal,Charcoal,900,40,8
  """

const mere_note = "pollen: outside the base count: \"Aquatics\" (2 taxa), \"Charcoal\" (1 taxon)\n"

fn run_mere(options: Str) -> CommandResult {
  write_file("c.csv", mere)
  run_command("c.csv -s Trees -s Herbs {options}")
}

test "--min pools the taxa of the base count that never reach it" with scenarios {
  expected = """
    depth,age,base count,Pinus,Ulmus,Other Trees (1 taxon),Poaceae,Other Herbs (2 taxa),Nymphaea,Charcoal
    0,,200,20,2,0.5,75,2.5,5,450
    10,,501,39.92,1,2,55.89,1.2,1,7.98
    20,,400,75,1,1,22.5,0.5,0,2

    """
  with_pond(() => {
    expect run_mere("--min 2 --make curves")
      == CommandResult { stdout: expected, stderr: mere_note }
  })
}

test "a group with nothing to draw has no bar, label or gap, and the next keeps its color"
    with scenarios {
  with_pond(() => {
    expect colors(run_mere("").stdout, "group-bar") == ["forest", "olive", "ochre", "rust"]

    image = run_mere("--min 6").stdout
    expect labels(image, "group middle") == ["Trees", "Herbs", "Charcoal *"]
    expect colors(image, "group-bar") == ["forest", "olive", "rust"]
    expect colors(image, "silhouette") == ["forest", "forest", "olive", "olive", "rust"]

    write_file("dry.csv", mere.lines().filter(line => not line.contains("Aquatics")).join("\n"))
    dry_image = run_command("dry.csv -s Trees -s Herbs --min 6").stdout
    expect shapes(image, "group-bar") == shapes(dry_image, "group-bar")
  })
}

test "--show outranks --hide-group and --min, and --hide outranks --min" with scenarios {
  options = "--min 2 --show 'cerealia  TYPE' --hide Pinus --hide-group aquatics --show Typha"
  expected = """
    depth,age,base count,Ulmus,Other Trees (2 taxa),Poaceae,Cerealia type,Other Herbs (1 taxon),Typha
    0,,200,2,20.5,75,1.5,1,0.5
    10,,501,1,41.92,55.89,0,1.2,0
    20,,400,1,76,22.5,0,0.5,0.5

    """
  with_pond(() => {
    expect run_mere("{options} --hide-group Charcoal --make curves")
      == CommandResult { stdout: expected, stderr: mere_note }
  })
}

test "a hidden group is pooled whole, and a pool with no grains isn't drawn" with scenarios {
  text = """
    taxon,group,0,10
    Pinus,Trees,30,10
    Abies,Trees,,0
    Poaceae,Herbs,15,20
    Secale,herbs,,
    Rumex,Herbs,5,10
    """
  expected = """
    depth,age,base count,Pinus,Other Herbs (3 taxa)
    0,,50,60,40
    10,,40,25,75

    """
  with_pond(() => {
    write_file("c.csv", text)
    expect run_command("c.csv -s Trees -s Herbs --min 1 --hide-group Herbs --make curves")
      == CommandResult { stdout: expected, stderr: thin_note("0 cm (50), 10 cm (40)") }
  })
}

test "whatever is being made, an unknown or contradicted name is refused" with scenarios {
  make = each(Product.all)
  (options, exit_code, message) = each(
    ("--hide Aquatics", u8(1), "c.csv: there's no taxon \"Aquatics\""),
    ("--show Pinus --show Cerealia", 1, "c.csv: there's no taxon \"Cerealia\""),
    (
      "--hide-group Typha",
      1,
      "c.csv: there's no group \"Typha\", only Aquatics, Trees, Herbs, Charcoal",
    ),
    ("--show Tilia --hide Tilia", 2, "\"Tilia\" is given to both --show and --hide"),
    ("--show Pinus --show TILIA --hide tilia", 2, "\"TILIA\" is given to both --show and --hide"),
    ("--show Zea --hide Zea", 2, "\"Zea\" is given to both --show and --hide"),
  )
  with_pond(() => {
    expect run_mere("{options} --make {make.name}") == refusal(exit_code, message)
    expect run_mere("{options} --make {make.name} -o out") == refusal(exit_code, message)
    expect read_file("out") is none
  })
}

test "--summary starts the curves with each group's total, added up before rounding"
    with scenarios {
  text = """
    taxon,group,0,10
    Pinus,Trees,97,200
    Ulmus,Trees,1,
    Tilia,Trees,1,0.5
    Fagus,Trees,1,
    Corylus,Shrubs,100,99.5
    Poaceae,Herbs,100,100
    Typha,Aquatics,30,4
    """
  expected = """
    depth,age,base count,Total Trees,Total Shrubs,Total Herbs,Pinus,Other Trees (3 taxa),Corylus,Poaceae,Typha
    0,100,300,33.33,33.33,33.33,32.33,1,33.33,33.33,10
    10,500,400,50.13,24.88,25,50,0.13,24.88,25,1

    """
  with_pond(() => {
    write_file("c.csv", text)
    write_file("d.csv", "label,depth,age\nA,0,100\nB,20,900\n")
    expect run_command("c.csv -s Herbs -s Shrubs -s Trees -d d.csv --min 5 --summary --make curves")
      == CommandResult { stdout: expected, stderr: aquatics_note }
  })
}

test "a hidden taxon still names zones, and stays in the percentages table" with scenarios {
  zone_table = """
    zone,top depth,bottom depth,top age,bottom age,samples,leading taxa
    2,0,10,,,2,Poaceae–Pinus
    1,20,20,,,1,Pinus–Poaceae

    """
  percentage_table = """
    depth,age,base count,Nymphaea,Pinus,Poaceae,Ulmus,Tilia,Cerealia type,Rumex,Typha,Charcoal
    0,,200,5,20,75,2,0.5,1.5,1,0.5,450
    10,,501,1,39.92,55.89,1,2,0,1.2,0,7.98
    20,,400,0,75,22.5,1,1,0,0.5,0.5,2

    """
  with_pond(() => {
    expect run_mere("--hide Pinus --min 50 --summary -z 2 --make zones")
      == CommandResult { stdout: zone_table, stderr: mere_note }
    expect run_mere("--hide-group Trees --hide Charcoal --min 2 --summary --make percentages")
      == CommandResult { stdout: percentage_table, stderr: mere_note }
  })
}

// A generated core of two samples, and the options that it's drawn with.
type Wish = unnamed | show | hide
data Plant { group: GroupName, counts: [u8; 2], wish: Wish }
type Plants = List<Plant> where 1 <= it.size <= 12

data Job {
  plants: Plants,
  is_summed: [Bool; 4],
  is_hidden: [Bool; 4],
  minimum: Minimum,
  scale: PixelsPerPercent,
}

// The last plant is always summed, and has an extra grain, so that no sample is refused.
fn Job.is_in_base(self, group: GroupName) -> Bool {
  @is_summed[Int(group)] or group == @plants[@plants.size - 1].group
}

fn Job.count(self, rows: [Int], sample: Int) -> Int {
  rows.sum(i => Int(@plants[i].counts[sample]) + if i == @plants.size - 1 { 1 } else { 0 })
}

fn Job.rows(self) -> List<Int> { List.filled_by(@plants.size, i => i) }

fn Job.percent(self, rows: [Int], sample: Int) -> F64 {
  base = @count(@rows().filter(i => @is_in_base(@plants[i].group)), sample)
  F64(100 * @count(rows, sample)) / F64(base)
}

// Saves the counts, and returns the command without its choice of curves, and with it.
fn Job.prepare(self) -> (Text, Text) {
  var text = "taxon,group,10,20", full = "c.csv -d dates.csv --reject B -z 2 --scale {@scale}"
  var options = "--summary --min {@minimum}"
  for i, plant in @plants {
    text.add("\nt{i},{plant.group.name},{@count([i], 0)},{@count([i], 1)}")
    if plant.wish != :unnamed { options.add(" --{plant.wish.name} T{i}") }
    if @is_in_base(plant.group) { full.add(" -s {plant.group.name}") }
    if @is_hidden[Int(plant.group)] { options.add(" --hide-group {plant.group.name}") }
  }

  write_file("c.csv", text)
  (full, "{full} {options}")
}

data Column { heading: Text, rows: List<Int> }

// A plain model of the rules, which returns the summary's bands and then the silhouettes.
fn Job.model(self) -> (List<Column>, List<Column>) {
  var groups = List<GroupName>(), bands = List<Column>(), silhouettes = List<Column>()
  for plant in @plants {
    if @is_in_base(plant.group) { groups.push_unique(plant.group) }
  }

  for plant in @plants { groups.push_unique(plant.group) }
  for group in groups {
    rows = @rows().filter(i => @plants[i].group == group)
    var rest = List<Int>()
    for i in rows {
      has_curve = match @plants[i].wish {
        :show => true
        :hide => false
        :unnamed =>
          not @is_hidden[Int(group)] and max(@percent([i], 0), @percent([i], 1)) >= F64(@minimum)
      }

      if has_curve { silhouettes.push(Column { heading: "t{i}", rows: [i] }) } else { rest.push(i) }
    }

    if not @is_in_base(group) { continue }
    bands.push(Column { heading: "Total {group.name}", rows })
    if @count(rest, 0) + @count(rest, 1) > 0 {
      heading = "Other {group.name} ({rest.size.with_noun("taxon", "taxa")})"
      silhouettes.push(Column { heading, rows: rest })
    }
  }

  (bands, silhouettes)
}

test "for any choice, the curves table and the diagram agree with a plain model" (job: Job)
    with scenarios {
  (bands, silhouettes) = job.model()
  columns = bands + silhouettes
  with_pond(() => {
    (_, command) = job.prepare()
    table_text = run_command("{command} --make curves").stdout
    cells = table_text.lines().map(line => line.split(',').list())
    expect cells[0][3..].join(",") == columns.map(column => column.heading).join(",")

    image = run_command(command).stdout
    (stack, drawn) = (summary_bands(image), plots(image))
    expect drawn.map(plot => plot.name) == silhouettes.map(column => column.heading)
    expect stack.size == bands.size
    for i in 1..stack.size { expect stack[i].left == stack[i - 1].right }

    (left, right) = (stack[0].left, stack[stack.size - 1].right)
    far_end = drawn[drawn.size - 1].right
    expect left[0].x == left[1].x and right[0].x == right[1].x
    expect is_drawn_as(right[0].x - left[0].x, 100.0 * F64(job.scale), far_end)
    expect bottom_marks(image, left[0].x, right[0].x).last()?.label == "100"

    for sample in 0..2 {
      for i, column in columns {
        printed = measure.number_in(cells[1 + sample][3 + i])
        expect -0.005 + 1e-9 < printed - job.percent(column.rows, sample) < 0.005 + 1e-9
      }

      // Percentages are cut to 4 places before they're drawn.
      for i, column in silhouettes {
        percent = (job.percent(column.rows, sample) * 1e4 + 1e-6).floor() / 1e4
        expect is_drawn_as(drawn[i].silhouette[sample], percent * F64(job.scale), far_end)
      }

      for i, band in stack {
        rows = bands[..i + 1].flat_map(column => column.rows)
        percent = (job.percent(rows, sample) * 1e4 + 1e-6).floor() / 1e4
        expect is_drawn_as(band.right[sample].x - left[0].x, percent * F64(job.scale), far_end)
      }
    }
  })
}

test "no choice changes the other tables, the ages, the zones, the tree or a color" (job: Job)
    with scenarios {
  with_pond(() => {
    (full, chosen) = job.prepare()
    for make in ["percentages", "zones"] {
      expect run_command("{chosen} --make {make}") == run_command("{full} --make {make}")
    }

    (before, after) = (run_command(full), run_command(chosen))
    expect (after.exit_code, after.stderr) == (0, before.stderr)
    expect side_marks(after.stdout, "age") == side_marks(before.stdout, "age")
    expect labels(after.stdout, "zone") == labels(before.stdout, "zone")
    for class in ["zone-line", "branch"] {
      expect shapes(after.stdout, class).map(line => line.map(point => point.y))
        == shapes(before.stdout, class).map(line => line.map(point => point.y))
    }

    for i, group in labels(after.stdout, "group middle") {
      position = labels(before.stdout, "group middle").find(group) else panic("it was drawn before")
      expect colors(after.stdout, "group-bar")[i] == colors(before.stdout, "group-bar")[position]
    }
  })
}
