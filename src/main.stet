// The command line. This is the only module that reads or writes files.
import cli
import io
import system
import ./choice { Choice, Minimum }
import ./counts
import ./curves
import ./dates { Dating }
import ./diagram { Height, Look }
import ./group_names { choose_groups }
import ./panels { Magnification, PixelsPerPercent, RareLimit, Scale }
import ./percentages { Percentages }
import ./sheet { Mistake }
import ./tables
import ./warnings { Warning }
import ./zones { Zoning }

type GroupNames = List<Text> where it.size > 0, "choose at least one group"
type PieceCount = Int where it >= 1
pub type Product = diagram | percentages | zones | curves

// Draws a pollen percentage diagram, with zones of similar vegetation.
data Options {
  counts: cli.File,  // CSV with the columns taxon, group, and one for each depth in cm
  sum: GroupNames,  // a group that enters the base count
  dates: cli.File?,  // CSV with the columns label, depth and age
  reject: List<Text>,  // a date to leave out of the ages
  zones: PieceCount?,  // how many zones or subzones, instead of using the broken-stick test
  subzones: Bool,  // letter neighbors that share a name as the subzones of one zone
  min: Minimum = 0,  // the percentage that a taxon must reach to get its own curve
  show: List<Text>,  // a taxon that gets its own curve, despite --min and --hide-group
  hide: List<Text>,  // a taxon that gets no curve of its own
  hide_group: List<Text>,  // a group whose taxa get no curves of their own
  summary: Bool,  // start with the totals of the groups in the base count
  make: Product = :diagram,  // an SVG diagram, or a CSV table
  out: cli.File?,  // save to this file instead of printing
  title: Text = "Pollen diagram",  // the heading of the diagram
  age_unit: Text = "cal yr BP",  // what the age axis calls its years
  height: Height = 600,  // the height of the core, in pixels
  scale: PixelsPerPercent = 2,  // pixels for each percent
  rare: RareLimit = 5,  // magnify the taxa that stay below this percentage
  magnify: Magnification = 5,  // how many times to magnify them
} where reject.is_empty() or dates is not none, "--reject needs --dates"

Options is cli.Cli {
  counts as "COUNTS",
  sum as "-s --sum GROUP",
  dates as "-d --dates",
  reject as "--reject LABEL",
  zones as "-z --zones",
  show as "--show TAXON",
  hide as "--hide TAXON",
  hide_group as "--hide-group GROUP",
  make as "--make",
  out as "-o --out"
}

fn Options.choice(self) -> Choice {
  Choice { shown: @show, hidden: @hide, hidden_groups: @hide_group, minimum: @min }
}

fn Options.zoning(self, percentages: Percentages) -> Zoning {
  Zoning(percentages, piece_count: @zones, allows_subzones: @subzones)
}

fn Options.look(self) -> Look {
  scale = Scale { pixels_per_percent: @scale, rare_below: @rare, magnification: @magnify }
  Look { title: @title, age_unit: @age_unit, height: @height, scale, has_summary: @summary }
}

table Failure    | exit_code: u8 {
  bad_input      | 1
  bad_command    | 2
  reversed_dates | 3
}

// Why a run makes nothing.
data Refusal { failure: Failure, message: Text }

fn Refusal.of_command(message: Str) -> Refusal { Refusal { failure: :bad_command, message } }

fn Refusal.of_file(file: cli.File, mistake: Mistake) -> Refusal {
  place = if mistake.line is some(line) { "{file.text()}:{line}" } else { "{file.text()}" }
  Refusal { failure: :bad_input, message: "{place}: {mistake.message}" }
}

// The warnings are returned and not printed, since a run that's refused later gives none.
fn read_counts(
  file: cli.File,
  group_names: [Text],
  choice: Choice,
) -> (Percentages, List<Warning>) {
  claim if succeeds {
    any counts.parse returned core {
      identical(result.1, warnings.find(result.0, core.depths_in_file_order()))
    }
  }

  text = io.read_text(file.path())
  {
    core = counts.parse(text)
    choice.check_names(core)
    percentages = Percentages(core, choose_groups(core, group_names))
    (percentages, warnings.find(percentages, core.depths_in_file_order()))
  } catch mistake {
    fail Refusal.of_file(file, mistake)
  }
}

fn read_dating(file: cli.File, rejected_labels: [Text]) -> Dating {
  text = io.read_text(file.path())
  Dating(dates.parse(text), rejected_labels) catch mistake { fail Refusal.of_file(file, mistake) }
}

fn warn(found: [Warning]) {
  // Each is printed once, and in its turn.
  claim note.calls.size == found.size
  claim before note(message) {
    found.get(note.calls.size) is some(next) and message == next.describe()
  }

  for warning in found { note(warning.describe()) }
}

// Returns the exit code for a run that goes on to make its output.
fn flag_reversals(dating: Dating?) -> u8 {
  claim if dating?.outcome is some(:reversed(pairs)) {
    result == 3 and every pair in pairs { report(:reversed_dates, pair.describe()) called }
  } else {
    result == 0 and report never called
  }

  some(:reversed(reversals)) = dating?.outcome else return 0
  for reversal in reversals { _ = report(:reversed_dates, reversal.describe()) }
  report(
    :reversed_dates,
    "the dates run backward, so no ages are given. Leave one out with --reject LABEL",
  )
}

fn note(message: Str) { Log.line("pollen: {system.unquoted_line(message)}") }

fn report(failure: Failure, message: Str) -> u8 {
  note(message)
  failure.exit_code
}

fn would_overwrite_input(options: Options) -> Bool {
  out = options.out else return false
  io.is_same_file(out.path(), options.counts.path())
    or (options.dates is some(file) and io.is_same_file(out.path(), file.path()))
}

// Refuses the options that are wrong whatever the files hold.
fn check_options(options: Options) {
  if would_overwrite_input(options) { fail Refusal.of_command("--out names an input file") }
  if options.choice().contradiction() is some(name) {
    fail Refusal.of_command("\"{name}\" is given to both --show and --hide")
  }
}

fn check_piece_count(piece_count: PieceCount?, sample_count: Int) {
  if piece_count is some(count) and count > sample_count {
    fail Refusal.of_command("can't make {count} zones from {sample_count} samples")
  }
}

// Finding the zones is slow, so only the products that show them do it.
fn make_product(options: Options, percentages: Percentages, dating: Dating?) -> Text {
  ages = dating?.age_model()
  groups = curves.arrange(percentages, options.choice().decide(percentages))
  match options.make {
    :diagram =>
      diagram.draw(percentages, groups, options.zoning(percentages), dating, options.look())
    :percentages => tables.percentage_table(percentages, ages)
    :zones => tables.zone_table(percentages, options.zoning(percentages).zones, ages)
    :curves => tables.curve_table(percentages, groups, options.summary, ages)
  }
}

fn run(options: Options) -> u8 {
  // Nothing is printed or saved until the files have been read without a mistake, and any reversed
  // dates have been flagged.
  claim never uses Stdout except [io.save_or_print]
  claim never uses files except [io.save_or_print, io.read_text, io.is_same_file]
  claim before io.save_or_print(_, _) { read_counts returned _ }
  claim before io.save_or_print(_, _) {
    options.dates is none or any read_dating returned dating { flag_reversals(dating) returned _ }
  }

  // The counts' warnings come before any reversed dates or output.
  claim before flag_reversals(_) { warn returned _ }
  claim before io.save_or_print(_, _) {
    any read_counts returned (_, found) { warn(found) returned _ }
  }

  // Reversed dates never pass as a clean run.
  claim every read_dating returned dating {
    if dating.outcome is :reversed(_) { fails or result != 0 }
  }

  check_options(options)
  (percentages, counts_warnings) = read_counts(options.counts, options.sum, options.choice())
  dating = options.dates.map(file => read_dating(file, options.reject))
  check_piece_count(options.zones, percentages.spectra.size)

  warn(counts_warnings)
  exit_code = flag_reversals(dating)
  prove if dating?.outcome is some(:reversed(_)) { exit_code != 0 }
  output = make_product(options, percentages, dating)
  io.save_or_print(options.out?.path(), add => add(output))
  exit_code
}

pub fn main() -> u8 {
  options = cli.read<Options>("pollen") catch e { return cli.report(e) }
  run(options) catch e {
    match e {
      Refusal(refusal) => report(refusal.failure, refusal.message)
      io.Error(error) => report(:bad_command, "{error.unquoted()}")
    }
  }
}
