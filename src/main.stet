// harvest FOLDER
//
// Reads a forest from the files in a folder, and prints a plan for it.
import cli
import io
import system
import ./input { InputError, Source, Sources }
import ./planner { make_plan }
import ./report { Section }

type Rounds = Int where 1 <= it <= 1_000_000_000

// Schedules forest stands for harvest, decade by decade, within the council's limits. FOLDER holds
// council.json, stands.csv, neighbors.csv, growth.csv and roads.csv.
data Options {
  folder: cli.File,
  csv: Section?,            // print just this table, as CSV
  rounds: Rounds = 10_000,  // search for longer or shorter
  seed: Int = 1,            // another seed gives another plan
}

Options is cli.Cli { folder as "FOLDER", csv as "--csv" }

const exit_no_plan = 1
const exit_bad_input = 2
const exit_output_lost = 3

fn read_source(folder: Path, source: Source) -> Text { io.read_text("{folder}/{source.file_name}") }

fn read_sources(folder: Path) -> Sources {
  Sources {
    council: read_source(folder, :council),
    stands: read_source(folder, :stands),
    neighbors: read_source(folder, :neighbors),
    growth: read_source(folder, :growth),
    roads: read_source(folder, :roads),
  }
}

fn report_error(exit_code: u8, message: Str) -> u8 {
  io.report(exit_code, "harvest: {system.unquoted_line(message)}")
}

fn main() -> u8 {
  options = cli.read<Options>("harvest") catch e { return cli.report(e) }
  sources = read_sources(options.folder.path()) catch e {
    return report_error(exit_bad_input, "{e}")
  }

  forest = input.parse(sources) catch e {
    return report_error(exit_bad_input, "{e.source.file_name}: {e.message}")
  }

  plan = make_plan(forest, options.rounds, options.seed) catch breach {
    return report_error(exit_no_plan, report.refusal_text(forest, breach))
  }

  text = if options.csv is some(section) {
    report.as_csv(plan, section)
  } else {
    report.as_text(plan)
  }

  io.with_stdout(print => print(text)) catch e {
    return report_error(exit_output_lost, "the output is incomplete: {e}")
  }

  0
}
