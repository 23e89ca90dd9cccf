// Dates that run backward, and the ages that come once those are rejected.
import server/scenarios
import ../measure { labels, line_levels }
import ./command { Ended, no_ages_note, run, zones_printed }
import ./cores { pine_and_birch, pond, pond_dates, pond_notes, pond_reversal }

with scenarios

test "dates that run backward are flagged, and give no ages" {
  options = "-s Trees -s Herbs --make {each("zones", "percentages", "curves")}"
  undated = run(pond, options).stdout
  expect run(pond, options, pond_dates)
    == Ended { exit_code: 3, stdout: undated, stderr: pond_notes + pond_reversal }
}

test "dates that run backward leave the zones as they are" {
  dates = "label,depth,age\nA,0,100\nB,10,2000\nC,20,3000\nD,30,400\n"
  pairs = """
    pollen: D (age 400 at 30 cm) is younger than C (age 3000 at 20 cm) above it
    pollen: D (age 400 at 30 cm) is younger than B (age 2000 at 10 cm) above it

    """
  undated = zones_printed(["2,0,10,,,2,Pinus–Betula", "1,20,30,,,2,Betula–Pinus"])
  expect run(pine_and_birch([90, 80, 20, 10]), "-s Trees -z 2 --make zones", dates)
    == Ended { ..undated, exit_code: 3, stderr: pairs + no_ages_note }
}

test "the diagram has an age axis only once the dates are in order" {
  flagged = run(pond, "-s Trees -s Herbs", pond_dates)
  expect (flagged.exit_code, flagged.stderr) == (3, pond_notes + pond_reversal)
  expect flagged.stdout.ends_with("</svg>\n") and not flagged.stdout.contains("Age (")

  mended = run(pond, "-s Trees -s Herbs --reject B --age-unit varves", pond_dates)
  expect (mended.exit_code, mended.stderr) == (0, pond_notes)
  expect mended.stdout.contains("Age (varves)")
}

test "every reversal is named, on standard error and in the diagram" {
  // E is below the last sample, so it has no marker.
  pairs = [
    "B (age 899 at 20 cm) is younger than A (age 900 at 10 cm) above it",
    "E (age 950 at 99 cm) is younger than D (age 2000 at 40 cm) above it",
    "E (age 950 at 99 cm) is younger than C (age 1000 at 30 cm) above it",
  ]
  dates = "label,depth,age\nE,99,950\nC,30,1000\nA,10,900\nD,40,2000\nB,20,899\nF,25,920"
  ended = run(pond, "-s Trees -s Herbs", dates)
  expect ended.exit_code == 3
  expect ended.stderr.starts_with(
    "{pond_notes}pollen: {pairs[0]}\npollen: {pairs[1]}\npollen: {pairs[2]}\npollen: the dates"
  )
  expect labels(ended.stdout, "warning")[1..] == pairs.map(pair => "{pair}.")
  expect line_levels(ended.stdout, "flagged-marker").sorted_by(y => y) == [0.0, 200.0, 400.0, 600.0]
  expect line_levels(ended.stdout, "accepted-marker") == [300.0]
  expect labels(ended.stdout, "age").is_empty()

  // Mending one of them isn't enough.
  expect run(pond, "-s Trees -s Herbs --reject B", dates).exit_code == 3
  expect run(pond, "-s Trees -s Herbs --reject B --reject E", dates).exit_code == 0
}

test "a date that's far too young is flagged with every date that it contradicts" {
  dates = "label,depth,age\nA,10,100\nB,20,2000\nC,30,3000\nD,40,400"
  ended = run(pond, "-s Trees -s Herbs", dates)
  expect labels(ended.stdout, "accepted") == ["A: 100"]
  expect labels(ended.stdout, "flagged").sorted() == ["B: 2000", "C: 3000", "D: 400"]
  expect ended.stderr.lines()[2..4] == [
    "pollen: D (age 400 at 40 cm) is younger than C (age 3000 at 30 cm) above it",
    "pollen: D (age 400 at 40 cm) is younger than B (age 2000 at 20 cm) above it",
  ]
}

test "rejecting the bad date brings the ages back" {
  options = "-s Trees -s Herbs --reject B"
  ended = run(pond, "{options} --make zones", pond_dates)
  expect (ended.exit_code, ended.stderr) == (0, pond_notes)
  expect ended.stdout.lines()[1..]
    == ["2,10,20,1000,2000,2,Pinus–Poaceae", "1,30,40,3000,,2,Poaceae–Pinus"]
  expect run(pond, "{options} --make percentages", pond_dates).stdout.lines()[2]
    == "20,2000,100,80,2,20"
}
