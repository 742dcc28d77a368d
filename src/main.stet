// throttle-plan SAMPLES --memory SIZE --bandwidth MBPS --downtime TIME
//
// Fits a dirty-rate model to the samples, and prints the quickest plan for a live migration.
import cli
import io
import system
import ./doubts
import ./fit
import ./options { Options }
import ./plan
import ./report
import ./samples

const exit_unreachable: u8 = 1
const exit_bad_input: u8 = 2
const exit_output_lost: u8 = 3

fn complain(exit_code: u8, message: Str) -> u8 {
  io.report(exit_code, "throttle-plan: {system.unquoted_line(message)}")
}

fn main() -> u8 {
  options = cli.read<Options>("throttle-plan") catch e { return cli.report(e) }
  bytes = io.reader_or_stdin(options.samples.path()).read_all() catch e {
    return complain(exit_bad_input, "{e}")
  }

  text = bytes.utf8() else return complain(exit_bad_input, "the samples aren't UTF-8 text")
  measured = samples.parse(text) catch e { return complain(exit_bad_input, "{e}") }

  job = options.migration()
  fitted = fit.fit(measured)
  predicted = fitted.model.forecast(job) catch e { return complain(exit_bad_input, "{e}") }
  chosen = plan.quickest(job, predicted)

  io.with_stdout(add => {
    add(report.describe(job, fitted, predicted, chosen))
    add(doubts.warnings(options.bandwidth, measured, fitted, chosen))
  }) catch e {
    return complain(exit_output_lost, "the output is incomplete: {e}")
  }

  if chosen.is_reachable { 0 } else { exit_unreachable }
}
