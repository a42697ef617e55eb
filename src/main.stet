// why-bill [--json] [--hide-zero] [FILE]
//
// Reads a restatement as JSON, and prints its waterfall.

import cli
import io
import json
import system
import /bill_change { Restatement }
import ./report

// Explains why a restated bill differs from the original. FILE is JSON with a formula, its inputs
// and the corrections. Without it, standard input is read.
data Options {
  file: cli.FileOrDash?,
  json: Bool,  // print JSON for a dashboard, in place of a table
  // leave out the steps at 0.00, and name them, unless a line needs them to add up
  hide_zero: Bool,
}

Options is cli.Cli { file as "FILE" }

fn read_input(file: cli.FileOrDash?) -> List<u8> { io.reader_or_stdin(file?.path()).read_all() }

// Prints the message on standard error, with any control characters escaped, and returns the code.
fn report_error(exit_code: u8, message: Str) -> u8 {
  io.report(exit_code, "why-bill: {system.unquoted_line(message)}")
}

fn main() -> u8 {
  options = cli.read<Options>("why-bill") catch e { return cli.report(e) }
  input = read_input(options.file) catch e { return report_error(2, "{e}") }

  // This is strict, since a misspelled "cap" that was skipped would give a wrong bill.
  restatement = json.decode_strict<Restatement>(input) catch e {
    return report_error(2, e.public_message())
  }

  var chart = bill_change.explain(restatement) catch refusal { return report_error(1, "{refusal}") }

  if options.hide_zero { chart.hide_zero() }
  output = if options.json { json.pretty(json.encode(chart)) + "\n" } else { report.format(chart) }
  io.with_stdout(print => print(output)) catch e {
    return report_error(3, "the output is incomplete: {e.text()}")
  }

  0
}
