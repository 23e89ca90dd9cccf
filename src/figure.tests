fn tick_labels(low: F64, high: F64, least_step: F64) -> Text {
  ticks(low, high, least_step).map(tick => tick.label).join(" ")
}

expect tick_labels(-70.0, 210.0, 40.0) == "-50 0 50 100 150 200"
expect tick_labels(0.1, 0.3, 0.09) == "0.1 0.2 0.3"
expect tick_labels(11.0, 19.0, 10.0) == ""

test "depth runs down the page, and columns run across it" {
  var figure = Figure(100, 300, 500)
  expect [100.0, 150.0, 300.0].map(depth => figure.y(depth)) == [0.0, 125.0, 500.0]
  expect figure.add_column(30.0) == 0.0
  expect figure.add_column(5.0) == 30.0
}

test "of two labels that would overlap, the first is kept" {
  labels = [20.0, 12.0, 5.0, 40.0].map(y => Label { y, words: "", class: "" })
  expect uncrowded(labels).map(label => label.y) == [20.0, 5.0, 40.0]
}
