// The command line. This is the only module that reads or writes files.
import cli
import io
import system
import ./counts
import ./percentages { Percentages, choose_groups }
import ./sheet { Mistake }
import ./tables

type GroupNames = List<Text> where it.size > 0, "choose at least one group"

// Draws a pollen percentage diagram, with zones of similar vegetation.
data Options {
  counts: cli.File,  // CSV with the columns taxon, group, and one for each depth in cm
  sum: GroupNames,   // a group that enters the base count
  out: cli.File?,    // save to this file instead of printing
}

Options is cli.Cli {
  counts as "COUNTS", sum as "-s --sum GROUP", out as "-o --out"
}

data BadInput { message: Text }

table Failure | exit_code: u8 {
  bad_input   | 1
  bad_command | 2
}

fn bad_input(file: cli.File, mistake: Mistake) -> BadInput {
  place = if mistake.line is some(line) { "{file.text()}:{line}" } else { "{file.text()}" }
  BadInput { message: "{place}: {mistake.message}" }
}

fn read_percentages(file: cli.File, group_names: [Text]) -> Percentages {
  text = io.read_text(file.path())
  {
    core = counts.parse(text)
    Percentages(core, choose_groups(core, group_names))
  } catch mistake {
    fail bad_input(file, mistake)
  }
}

fn report(failure: Failure, message: Str) -> u8 {
  io.report(failure.exit_code, "pollen: {system.unquoted_line(message)}")
}

fn would_overwrite_input(options: Options) -> Bool {
  out = options.out else return false
  io.is_same_file(out.path(), options.counts.path())
}

fn run(options: Options) -> u8 {
  if would_overwrite_input(options) { return report(:bad_command, "--out names an input file") }

  percentages = read_percentages(options.counts, options.sum)
  output = tables.percentage_table(percentages)
  io.save_or_print(options.out?.path(), add => add(output))
  0
}

fn main() -> u8 {
  options = cli.read<Options>("pollen") catch e { return cli.report(e) }
  run(options) catch e {
    match e {
      BadInput(bad) => report(:bad_input, bad.message)
      io.Error(error) => report(:bad_command, "{error.unquoted()}")
    }
  }
}
