// These tests run the real main on a simulated machine.
import server/scenarios { CommandResult, read_file, run_command, write_file }

const pond = """
  taxon,group,10,20,30,40
  Pinus,Trees,90,80,20,1
  Typha,Aquatics,0,2,0,6
  Poaceae,Herbs,10,20,80,2
  """

// The date B is too old.
const pond_dates = """
  label,depth,age
  A,10,1000
  B,20,5000
  C,35,3500
  """

const pond_command = "pond.csv -s Trees -s Herbs"

fn with_pond(scene: fn()) {
  scenarios.run(
    main,
    autostart: false,
    files: [("pond.csv", pond), ("dates.csv", pond_dates)],
    scene,
  )
}

fn refusal(exit_code: u8, message: Str) -> CommandResult {
  CommandResult { exit_code, stderr: "pollen: {message}\n" }
}

test "percentages are printed or saved" with scenarios {
  expected = """
    depth,age,base count,Pinus,Typha,Poaceae
    10,,100,90,0,10
    20,,100,80,2,20
    30,,100,20,0,80
    40,,3,33.33,200,66.67

    """
  with_pond(() => {
    expect run_command("{pond_command} --make percentages") == CommandResult { stdout: expected }
    expect run_command("{pond_command} --make percentages -o out.csv") == CommandResult {}
    expect read_file("out.csv") == expected
  })
}

test "zones are listed from the top, and numbered from the bottom" with scenarios {
  header = "zone,top depth,bottom depth,top age,bottom age,samples,leading taxa"
  with_pond(() => {
    expect run_command("{pond_command} --make zones") == CommandResult {
      stdout: "{header}\n2,10,20,,,2,Pinus–Poaceae\n1,30,40,,,2,Poaceae–Pinus\n",
    }

    expect run_command("{pond_command} --make zones -z 1")
      == CommandResult { stdout: "{header}\n1,10,40,,,4,Pinus–Poaceae\n" }
    expect run_command("{pond_command} -z 5") == refusal(2, "can't make 5 zones from 4 samples")
    expect run_command("{pond_command} -z 0").exit_code == 2
  })
}

const reversal_warning = """
  pollen: C (age 3500 at 35 cm) is younger than B (age 5000 at 20 cm) above it
  pollen: the dates run backward, so no ages are given. Leave one out with --reject LABEL

  """

test "dates that run backward are flagged, and give no ages" with scenarios {
  command = "{pond_command} --make {each("zones", "percentages")}"
  with_pond(() => {
    undated = run_command(command).stdout
    expect run_command("{command} -d dates.csv")
      == CommandResult { exit_code: 3, stdout: undated, stderr: reversal_warning }
  })
}

test "the diagram has an age axis only once the dates are in order" with scenarios {
  with_pond(() => {
    flagged = run_command("{pond_command} -d dates.csv")
    expect (flagged.exit_code, flagged.stderr) == (3, reversal_warning)
    expect flagged.stdout.ends_with("</svg>\n") and not flagged.stdout.contains("Age (")

    mended = run_command("{pond_command} -d dates.csv --reject B --age-unit varves")
    expect (mended.exit_code, mended.stderr) == (0, "")
    expect mended.stdout.contains("Age (varves)")
  })
}

test "rejecting the bad date brings the ages back" with scenarios {
  command = "{pond_command} -d dates.csv --reject B"
  with_pond(() => {
    ended = run_command("{command} --make zones")
    expect (ended.exit_code, ended.stderr) == (0, "")
    expect ended.stdout.lines()[1..]
      == ["2,10,20,1000,2000,2,Pinus–Poaceae", "1,30,40,3000,,2,Poaceae–Pinus"]
    expect run_command("{command} --make percentages").stdout.lines()[2] == "20,2000,100,80,2,20"
  })
}

test "a mistake in a file is reported, and nothing is saved" with scenarios {
  with_pond(() => {
    write_file("bad.csv", "taxon,group,1,2\nPinus,,1,1")
    expect run_command("bad.csv -s Trees -o out") == refusal(1, "bad.csv:2: Pinus has no group")
    expect run_command("pond.csv -s Tres -o out")
      == refusal(1, "pond.csv: there's no group \"Tres\", only Trees, Aquatics, Herbs")
    expect run_command("{pond_command} -d bad.csv -o out")
      == refusal(1, "bad.csv:1: expected the columns label, depth and age")
    expect read_file("out") is none
  })
}

test "a wrong command is refused" with scenarios {
  with_pond(() => {
    expect run_command("pond.csv").exit_code == 2
    expect run_command("lake.csv -s Trees") == refusal(2, "lake.csv: no such file or folder")
    expect run_command("{pond_command} -o pond.csv") == refusal(2, "--out names an input file")
    expect run_command("{pond_command} -d dates.csv -o dates.csv")
      == refusal(2, "--out names an input file")
    expect run_command("{pond_command} --reject B").exit_code == 2
    expect read_file("pond.csv") == pond
  })
}

test "a damaged file is drawn or refused, and never causes a crash" (position: u8, new_byte: u8?)
    with scenarios {
  (name, text) = each(("pond.csv", pond), ("dates.csv", pond_dates))
  var damaged = copy text.bytes
  at = Int(position) % damaged.size
  if new_byte is some(byte) { damaged[at] = byte } else { damaged.truncate(at) }

  with_pond(() => {
    write_file(name, damaged)
    ended = run_command("{pond_command} -d dates.csv")
    expect ended.exit_code <= 3
    expect ended.stdout.ends_with("</svg>\n") == (ended.exit_code is 0 | 3)
    expect ended.stderr.is_empty() == (ended.exit_code == 0)
  })
}
