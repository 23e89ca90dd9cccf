// The options for the diagram's size, scale, outlines and title.
import server/scenarios
import ../measure {
  attribute, bottom_marks, labels, line_levels, marks_text, number_in, plots, shapes, side_marks,
}
import ./command { aquatics_note, run }

with scenarios

// Typha reaches 4%, and Poaceae exactly 5%.
const fen = """
  taxon,group,0,100
  Typha,Aquatics,8,1
  Pinus,Trees,190,98
  Poaceae,Herbs,10,2
  """

const fen_base = "-s Trees -s Herbs"
const usual_widths = "Pinus [190, 196] [], Poaceae [10, 4] [], Typha [8, 2] [40, 10]"

fn all_widths(image: Str) -> Text { plots(image).map(plot => plot.describe()).join(", ") }

test "--scale sets the width of every shape" {
  (options, expected) = each(
    ("", usual_widths),
    ("--scale 0.5", "Pinus [47.5, 49] [], Poaceae [2.5, 1] [], Typha [2, 0.5] [10, 2.5]"),
    ("--scale 100", "Pinus [9500, 9800] [], Poaceae [500, 200] [], Typha [400, 100] [2000, 500]"),
  )
  expect all_widths(run(fen, "{fen_base} {options}").output_after(aquatics_note)) == expected
}

test "the percent axes follow --scale" {
  image = run(fen, "{fen_base} --scale 0.5").output_after(aquatics_note)
  pine = plots(image)[0]
  expect marks_text(bottom_marks(image, pine.left, pine.right)) == "50@25 100@50"
}

test "if no taxon stays below --rare, there's no outline and no caption about them" {
  image = run(fen, "{fen_base} --rare 4").output_after(aquatics_note)
  expect all_widths(image) == "Pinus [190, 196] [], Poaceae [10, 4] [], Typha [8, 2] []"
  expect not image.contains("magnified")
}

test "--rare and --magnify set the outlines, and the caption says so" {
  image = run(fen, "{fen_base} --rare 5.5 --magnify 3").output_after(aquatics_note)
  expect all_widths(image) == "Pinus [190, 196] [], Poaceae [10, 4] [30, 12], Typha [8, 2] [24, 6]"
  expect labels(image, "caption").last()
    == "Pale outlines are magnified ×3, for taxa that stay below 5.5%."
}

test "--height stretches the silhouettes, the zones and the depth axis together" {
  (options, height) = each(("", 600.0), ("--height 100", 100.0), ("--height 2500", 2500.0))
  image = run(fen, "{fen_base} -z 2 {options}").output_after(aquatics_note)
  expect shapes(image, "silhouette").map(shape => shape[2].y) == [height; 3]
  expect line_levels(image, "zone-line") == [height / 2.0]
  expect marks_text(side_marks(image, "depth")).ends_with(" 100@{height}")
  expect all_widths(run(fen, "{fen_base} {options}").output_after(aquatics_note)) == usual_widths
}

test "--title heads the diagram, and isn't cut off in any alphabet" {
  // Each word is at least this many ems wide in bold Liberation Sans.
  (word, ems) = each(("Heron", 2.8), ("ЩУЧЬЕ", 3.65))
  title = word.repeat(30)
  image = run(fen, "{fen_base} --title {title}").output_after(aquatics_note)
  expect labels(image, "title") == [title]
  expect number_in(attribute(image, "width")) > 30.0 * ems * 20.0
}
