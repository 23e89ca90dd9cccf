// The command line, and where the output goes. The command's other tests are in end_to_end/.
import server/scenarios { CommandResult, read_file, run_command }
import ./end_to_end/command { Ended, refusal }
import ./end_to_end/cores { pond, pond_dates, pond_notes }

with scenarios

test "percentages are printed or saved" {
  expected = """
    depth,age,base count,Pinus,Typha,Poaceae
    10,,100,90,0,10
    20,,100,80,2,20
    30,,100,20,0,80
    40,,3,33.33,200,66.67

    """
  expect command.run(pond, "-s Trees -s Herbs --make percentages")
    == Ended { stdout: expected, stderr: pond_notes }
  expect command.run(pond, "-s Trees -s Herbs --make percentages -o out")
    == Ended { stderr: pond_notes, saved: expected }
}

test "a size that's out of range is refused, and never rounded" {
  option = each(
    "--scale 0",
    "--scale 0.25",
    "--scale 100.1",
    "--magnify 1",
    "--magnify 2.5",
    "--magnify 101",
    "--rare -1",
    "--rare 100.1",
    "--min -1",
    "--min 100.0001",
    "--min 1.99999",
    "--height 99",
    "--height 1000001",
  )
  ended = command.run(pond, "-s Trees -s Herbs {option}")
  expect (ended.exit_code, ended.stdout) == (2, "")
  expect ended.stderr.lines()[0].contains(option.cut(' ').0)
}

test "a wrong command is refused" {
  expect command.run(pond, "").exit_code == 2
  expect command.run(pond, "-s Trees -s Herbs --reject B").exit_code == 2
  expect command.run(pond, "-s Trees -s Herbs -o d.csv", pond_dates)
    == refusal(2, "--out names an input file")
}

test "the counts file has to exist, and is never overwritten" {
  scenarios.run(main, autostart: false, files: [("pond.csv", pond)], () => {
    expect run_command("lake.csv -s Trees")
      == CommandResult { exit_code: 2, stderr: "pollen: lake.csv: no such file or folder\n" }
    expect run_command("pond.csv -s Trees -s Herbs -o pond.csv")
      == CommandResult { exit_code: 2, stderr: "pollen: --out names an input file\n" }
    expect read_file("pond.csv") == pond
  })
}
