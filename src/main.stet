// throttle-plan SAMPLES --memory SIZE --bandwidth MBPS --downtime TIME
//
// Fits a dirty-rate model to the samples, and prints the quickest plan for a live migration.
import cli
import io
import settings
import system
import ./fit
import ./migration { Budget, Migration, Positive, Step, bits_per_megabit }
import ./plan
import ./report
import ./samples

const exit_unreachable: u8 = 1
const exit_bad_input: u8 = 2
const exit_output_lost: u8 = 3

data ByteCount { bytes: Positive }

ByteCount is Shown {
  fn text(self) -> Text { "{@bytes}" }
}

ByteCount is FromText {
  misfit = "has to be a size above 0, such as 4KiB or 16GiB"

  fn read(text: Str) -> ByteCount? {
    ByteCount { bytes: try Positive.of(try settings.SizeBase.binary.parse_size(text)) }
  }
}

// These are the speeds whose bits per second fit a Positive.
type LinkMegabits = F64 where 1e-6 <= it <= 9e12, "has to be from 0.000001 to 9e12"

// Plans a vCPU throttle for each copy round of a live migration, for the shortest total time.
// Exits with 0 if the downtime budget is reachable, and with 1 if it isn't.
data Options {
  samples: cli.FileOrDash,  // CSV with throttle_percent, bandwidth_mbps and dirty_pages_per_sec
  memory: ByteCount,  // the machine's memory, such as 16GiB
  bandwidth: LinkMegabits,  // the link's speed, in megabits per second
  downtime: Budget,  // the longest final pause, such as 300ms
  max_step: Step = 10,  // the most that the throttle may rise in a round, in percentage points
  max_rounds: Positive = 30,  // the most copy rounds
  page_size: ByteCount = ByteCount { bytes: 4096 },  // the size of the pages that the samples count
}

Options is cli.Cli {
  samples as "SAMPLES",
  memory as "--memory SIZE",
  bandwidth as "--bandwidth MBPS",
  downtime as "--downtime TIME",
  page_size as "--page-size SIZE"
}

fn Options.migration(self) -> Migration {
  Migration {
    pages: @memory.bytes.ceil_div(@page_size.bytes),
    page_bytes: @page_size.bytes,
    bandwidth: (@bandwidth * bits_per_megabit).round().to_int() else panic("its range fits an Int"),
    downtime: @downtime,
    max_step: @max_step,
    max_rounds: @max_rounds,
  }
}

fn complain(exit_code: u8, message: Str) -> u8 {
  io.report(exit_code, "throttle-plan: {system.unquoted_line(message)}")
}

fn main() -> u8 {
  options = cli.read<Options>("throttle-plan") catch e { return cli.report(e) }
  bytes = io.reader_or_stdin(options.samples.path()).read_all() catch e {
    return complain(exit_bad_input, "{e}")
  }

  text = bytes.utf8() else return complain(exit_bad_input, "the samples aren't UTF-8 text")
  measured = samples.parse(text) catch e { return complain(exit_bad_input, "{e}") }

  job = options.migration()
  fitted = fit.fit(measured)
  predicted = fitted.model.forecast(job) catch e { return complain(exit_bad_input, "{e}") }
  chosen = plan.quickest(job, predicted)

  io.with_stdout(add => {
    add(report.describe(job, fitted, predicted, chosen))
    add(report.warnings(options.bandwidth, measured, fitted, chosen))
  }) catch e {
    return complain(exit_output_lost, "the output is incomplete: {e}")
  }

  if chosen.is_reachable { 0 } else { exit_unreachable }
}
