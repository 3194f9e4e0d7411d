// The command: reads the files, and prints the report. Nothing else does input or output.
import cli
import io
import system
import ./fields { Mistake }
import ./leaders { Top }
import ./notes { all_notes }
import ./plot_data
import ./report
import ./rules_file
import ./samples
import ./search

// Cools many candidate magmas, and finds which could explain a series of lavas.
data Options {
  rules: cli.File,    // the elements, the minerals and the mixtures to try
  samples: cli.File,  // the lava analyses, as CSV
  top: Top = 3,       // how many of the best paths to show
  csv: Bool,          // print those paths step by step, in place of the report
  labels: Bool,       // with --csv, name each sample and its outcome at its step
} where csv or not labels, "--labels needs --csv"

Options is cli.Cli { rules as "RULES", samples as "SAMPLES", top as "-n --top" }

// Each case holds the message for the user.
type Failure = bad_input(Text) | read_failed(Text) | write_failed(Text)

fn load<T: Owned>(file: cli.File, parse: fn(Str) -> T fails Mistake) -> T {
  text = io.read_text(file.path()) catch e { fail Failure.read_failed("{e}") }
  parse(text) catch mistake {
    place = if mistake.line is some(line) { "{file.text()}:{line}" } else { "{file.text()}" }
    fail Failure.bad_input("{place}: {mistake.message}")
  }
}

fn run(options: Options) {
  rules = load(options.rules, rules_file.parse)
  analyses = load(options.samples, text => samples.parse(text, rules.elements))
  results = search.run(rules, analyses.samples, options.top)
  output = if options.csv {
    // These come first, so that they're seen even if the output is cut off, as by `| head`.
    for note in all_notes(rules, analyses, results.best) { io.print_error("magmas: {note}") }
    plot_data.csv_text(rules, analyses.samples, results.best, has_labels: options.labels)
  } else {
    report.text(rules, analyses, results)
  }

  io.with_stdout(print => print(output)) catch e {
    fail Failure.write_failed("the output is incomplete: {e.text()}")
  }
}

fn report_error(exit_code: u8, message: Str) -> u8 {
  io.report(exit_code, "magmas: {system.unquoted_line(message)}")
}

fn main() -> u8 {
  options = cli.read<Options>("magmas") catch e { return cli.report(e) }
  run(options) catch failure {
    return match failure {
      :bad_input(message) => report_error(1, message)
      :read_failed(message) => report_error(2, message)
      :write_failed(message) => report_error(3, message)
    }
  }

  0
}
