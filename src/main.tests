// These tests run the real main on a simulated machine.
import server/scenarios { CommandResult, read_file, run_command, write_file }
import ./end_to_end/command { aquatics_note, thin_note }
import ./end_to_end/cores { GroupName, pine_and_birch, pond, pond_dates, pond_notes, pond_reversal }
import ./measure {
  bottom_marks, colors, is_drawn_as, labels, marks_text, plots, shapes, side_marks, summary_bands,
  texts,
}

const pond_command = "pond.csv -s Trees -s Herbs"

fn with_pond(scene: fn()) {
  scenarios.run(
    main,
    autostart: false,
    files: [("pond.csv", pond), ("dates.csv", pond_dates)],
    scene,
  )
}

fn refusal(exit_code: u8, message: Str) -> CommandResult {
  CommandResult { exit_code, stderr: "pollen: {message}\n" }
}

test "percentages are printed or saved" with scenarios {
  expected = """
    depth,age,base count,Pinus,Typha,Poaceae
    10,,100,90,0,10
    20,,100,80,2,20
    30,,100,20,0,80
    40,,3,33.33,200,66.67

    """
  with_pond(() => {
    expect run_command("{pond_command} --make percentages")
      == CommandResult { stdout: expected, stderr: pond_notes }
    expect run_command("{pond_command} --make percentages -o out.csv")
      == CommandResult { stderr: pond_notes }
    expect read_file("out.csv") == expected
  })
}

test "a table rounds a half upward" with scenarios {
  with_pond(() => {
    write_file("half.csv", "taxon,group,1,2\nTilia,Trees,1,1\nPinus,Trees,799,799.01")
    expect run_command("half.csv -s Trees --make percentages").stdout.lines()[1..]
      == ["1,,800,0.13,99.88", "2,,800.01,0.12,99.88"]
  })
}

// Typha reaches 4%, and Poaceae exactly 5%.
const fen = """
  taxon,group,0,100
  Typha,Aquatics,8,1
  Pinus,Trees,190,98
  Poaceae,Herbs,10,2
  """

fn draw_fen(options: Str) -> Text {
  write_file("fen.csv", fen)
  ended = run_command("fen.csv -s Trees -s Herbs {options}")
  expect (ended.exit_code, ended.stderr) == (0, aquatics_note)
  ended.stdout
}

// Gives each taxon's silhouette, and then its outline.
fn fen_widths(options: Str) -> Text {
  plots(draw_fen(options)).map(plot => "{plot.name} {plot.silhouette} {plot.outline}").join(", ")
}

test "--scale sets the width of every shape, and the percent axes follow it" with scenarios {
  with_pond(() => {
    expect fen_widths("") == "Pinus [190, 196] [], Poaceae [10, 4] [], Typha [8, 2] [40, 10]"
    expect fen_widths("--scale 0.5")
      == "Pinus [47.5, 49] [], Poaceae [2.5, 1] [], Typha [2, 0.5] [10, 2.5]"
    expect fen_widths("--scale 100")
      == "Pinus [9500, 9800] [], Poaceae [500, 200] [], Typha [400, 100] [2000, 500]"

    image = draw_fen("--scale 0.5")
    pine = plots(image)[0]
    expect marks_text(bottom_marks(image, pine.left, pine.right)) == "50@25 100@50"
  })
}

test "--rare and --magnify set the outlines, and the caption says so" with scenarios {
  with_pond(() => {
    expect fen_widths("--rare 4") == "Pinus [190, 196] [], Poaceae [10, 4] [], Typha [8, 2] []"
    expect not draw_fen("--rare 4").contains("magnified")

    options = "--rare 5.5 --magnify 3"
    expect fen_widths(options)
      == "Pinus [190, 196] [], Poaceae [10, 4] [30, 12], Typha [8, 2] [24, 6]"
    expect labels(draw_fen(options), "caption").last()
      == "Pale outlines are magnified ×3, for taxa that stay below 5.5%."
  })
}

test "--height stretches the silhouettes, the zones and the depth axis together" with scenarios {
  (options, height) = each(("", 600.0), ("--height 100", 100.0), ("--height 2500", 2500.0))
  with_pond(() => {
    image = draw_fen("-z 2 {options}")
    expect shapes(image, "silhouette").map(shape => shape[2].y) == [height; 3]
    expect shapes(image, "zone-line").map(line => line[0].y) == [height / 2.0]
    expect marks_text(side_marks(image, "depth")).ends_with(" 100@{height}")
    expect fen_widths(options) == fen_widths("")
  })
}

test "a size that's out of range is refused, and never rounded" with scenarios {
  option = each(
    "--scale 0",
    "--scale 0.25",
    "--scale 100.1",
    "--magnify 1",
    "--magnify 2.5",
    "--magnify 101",
    "--rare -1",
    "--rare 100.1",
    "--min -1",
    "--min 100.0001",
    "--min 1.99999",
    "--height 99",
    "--height 1000001",
  )
  with_pond(() => {
    ended = run_command("{pond_command} {option}")
    expect (ended.exit_code, ended.stdout) == (2, "")
    expect ended.stderr.lines()[0].contains(option.cut(' ').0)
  })
}

test "--title heads the diagram, and isn't cut off in any alphabet" with scenarios {
  // Each word is at least this many ems wide in bold Liberation Sans.
  (word, ems) = each(("Heron", 2.8), ("ЩУЧЬЕ", 3.65))
  with_pond(() => {
    title = word.repeat(30)
    image = draw_fen("--title {title}")
    expect labels(image, "title") == [title]
    expect measure.number_in(measure.attribute(image, "width")) > 30.0 * ems * 20.0
  })
}

test "a wrong command is refused" with scenarios {
  with_pond(() => {
    expect run_command("pond.csv").exit_code == 2
    expect run_command("lake.csv -s Trees") == refusal(2, "lake.csv: no such file or folder")
    expect run_command("{pond_command} -o pond.csv") == refusal(2, "--out names an input file")
    expect run_command("{pond_command} -d dates.csv -o dates.csv")
      == refusal(2, "--out names an input file")
    expect run_command("{pond_command} --reject B").exit_code == 2
    expect read_file("pond.csv") == pond
  })
}
