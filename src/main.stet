// unwrap [--json] SETUP FRAMES
//
// Exits with 0 once the report is written, 2 if the input can't be read or used, and 3 if output
// was lost.
import cli
import io
import system
import ./input
import ./json_report
import ./report
import ./text_report

// Recovers the order and times of recorded frames from counters that wrap.
data Options {
  setup: cli.File,   // the counters and known frames, as JSON
  frames: cli.File,  // the played-back frames, as CSV
  json: Bool,        // write the report as JSON
}

Options is cli.Cli { setup as "SETUP", frames as "FRAMES" }

fn run(options: Options) -> Text {
  playback = input.parse(io.read_text(options.setup.path()), io.read_text(options.frames.path()))
  found = report.unwrap(playback)
  if options.json { json_report.render(found) } else { text_report.render(found) }
}

// Prints the message on standard error, with any control characters escaped, and returns the code.
fn report_error(exit_code: u8, message: Str) -> u8 {
  io.report(exit_code, "unwrap: {system.unquoted_line(message)}")
}

fn main() -> u8 {
  options = cli.read<Options>("unwrap") catch e { return cli.report(e) }
  output = run(options) catch failure {
    return match failure {
      io.Error(e) => report_error(2, "{e}")
      input.BadInput(e) => report_error(2, e.message)
    }
  }

  io.with_stdout(printer => printer(output)) catch e {
    return report_error(3, "the output is incomplete: {e.text()}")
  }

  0
}
