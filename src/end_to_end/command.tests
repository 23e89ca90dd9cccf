// Runs the real main on a simulated machine, and spells out what it's expected to print.
import server/scenarios { CommandResult, read_file, run_command, write_file }
import ../main

// `saved` is what the run left in a file named `out`.
pub data Ended { exit_code: Int = 0, stdout: Text = "", stderr: Text = "", saved: Text? = none }

// Runs `pollen c.csv OPTIONS` on a new machine, with `-d d.csv` if there are dates.
pub fn run(counts: [u8], options: Str, dates: [u8]? = none) -> Ended {
  var ended = Ended {}
  scenarios.run(main.main, autostart: false, files: [("c.csv", counts)], () => {
    var arguments = "c.csv {options}"
    if dates is some(contents) {
      write_file("d.csv", contents)
      arguments.add(" -d d.csv")
    }

    CommandResult { exit_code, stdout, stderr } = run_command(arguments)
    ended = Ended { exit_code, stdout, stderr, saved: read_file("out") }
  })

  ended
}

// Expects a run that succeeded with just these warnings, and returns what it printed.
pub fn Ended.output_after(self, notes: Str) -> Text {
  expect (@exit_code, @stderr) == (0, notes)
  @stdout
}

pub fn refusal(exit_code: Int, message: Str) -> Ended {
  Ended { exit_code, stderr: "pollen: {message}\n" }
}

pub fn zones_printed(rows: [Text], stderr: Str = "") -> Ended {
  header = "zone,top depth,bottom depth,top age,bottom age,samples,leading taxa"
  Ended { stdout: "{header}\n{rows.join("\n")}\n", stderr }
}

pub const aquatics_note = "pollen: outside the base count: \"Aquatics\" (1 taxon)\n"

pub fn thin_note(samples: Str) -> Text { "pollen: under 100 grains in the base count: {samples}\n" }

pub const no_ages_note =
  "pollen: the dates run backward, so no ages are given. Leave one out with --reject LABEL\n"
