// Reads a run as JSON, and prints its bill.
import cli
import io
import json
import split_run { Run }
import system
import ./report

// Divides a courier's run among its restaurants. With no FILE, it reads standard input.
data Options {
  file: cli.FileOrDash?,
  routes: Bool,  // also list the price and best route of every subset of the orders
}

Options is cli.Cli { file as "FILE" }

fn report_error(exit_code: u8, message: Str) -> u8 {
  io.report(exit_code, "split-run: {system.unquoted_line(message)}")
}

fn main() -> u8 {
  options = cli.read<Options>("split-run") catch e { return cli.report(e) }
  input = io.reader_or_stdin(options.file?.path()).read_all() catch e {
    return report_error(2, "{e}")
  }

  // Reading is strict, since a misspelled cap or rate would otherwise change the bill unnoticed.
  run = json.decode_strict<Run>(input) catch e { return report_error(1, "{e}") }
  bill = split_run.split(run) catch e { return report_error(1, "{e}") }

  var output = report.charges(bill)
  if options.routes { output += "\n{report.priced_routes(bill.price_list)}" }
  io.write_stdout(output) catch e { return report_error(3, "output was lost: {e}") }
  0
}
