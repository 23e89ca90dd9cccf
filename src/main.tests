// These tests run the real main on a simulated machine.
import server/scenarios { CommandResult, read_file, run_command, write_file }
import ./end_to_end/cores { GroupName, pine_and_birch, pond, pond_dates, pond_notes, pond_reversal }

const pond_command = "pond.csv -s Trees -s Herbs"

fn with_pond(scene: fn()) {
  scenarios.run(
    main,
    autostart: false,
    files: [("pond.csv", pond), ("dates.csv", pond_dates)],
    scene,
  )
}

fn refusal(exit_code: u8, message: Str) -> CommandResult {
  CommandResult { exit_code, stderr: "pollen: {message}\n" }
}

test "percentages are printed or saved" with scenarios {
  expected = """
    depth,age,base count,Pinus,Typha,Poaceae
    10,,100,90,0,10
    20,,100,80,2,20
    30,,100,20,0,80
    40,,3,33.33,200,66.67

    """
  with_pond(() => {
    expect run_command("{pond_command} --make percentages")
      == CommandResult { stdout: expected, stderr: pond_notes }
    expect run_command("{pond_command} --make percentages -o out.csv")
      == CommandResult { stderr: pond_notes }
    expect read_file("out.csv") == expected
  })
}

test "a table rounds a half upward" with scenarios {
  with_pond(() => {
    write_file("half.csv", "taxon,group,1,2\nTilia,Trees,1,1\nPinus,Trees,799,799.01")
    expect run_command("half.csv -s Trees --make percentages").stdout.lines()[1..]
      == ["1,,800,0.13,99.88", "2,,800.01,0.12,99.88"]
  })
}

test "a size that's out of range is refused, and never rounded" with scenarios {
  option = each(
    "--scale 0",
    "--scale 0.25",
    "--scale 100.1",
    "--magnify 1",
    "--magnify 2.5",
    "--magnify 101",
    "--rare -1",
    "--rare 100.1",
    "--min -1",
    "--min 100.0001",
    "--min 1.99999",
    "--height 99",
    "--height 1000001",
  )
  with_pond(() => {
    ended = run_command("{pond_command} {option}")
    expect (ended.exit_code, ended.stdout) == (2, "")
    expect ended.stderr.lines()[0].contains(option.cut(' ').0)
  })
}

test "a wrong command is refused" with scenarios {
  with_pond(() => {
    expect run_command("pond.csv").exit_code == 2
    expect run_command("lake.csv -s Trees") == refusal(2, "lake.csv: no such file or folder")
    expect run_command("{pond_command} -o pond.csv") == refusal(2, "--out names an input file")
    expect run_command("{pond_command} -d dates.csv -o dates.csv")
      == refusal(2, "--out names an input file")
    expect run_command("{pond_command} --reject B").exit_code == 2
    expect read_file("pond.csv") == pond
  })
}
