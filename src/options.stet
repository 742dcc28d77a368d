// The command line, and the migration that it describes.
import cli
import settings
import ./migration { TimeLimit, Migration, Positive, Step, Throttle, bits_per_megabit }

data ByteCount { bytes: Positive }

ByteCount is Shown {
  fn text(self) -> Text { "{@bytes}" }
}

ByteCount is FromText {
  misfit = "has to be a size above 0, such as 4KiB or 16GiB"

  fn read(text: Str) -> ByteCount? {
    ByteCount { bytes: try Positive.of(try settings.SizeBase.binary.parse_size(text)) }
  }
}

// A bare number would be bytes here and mebibytes to QEMU, so this size has to have a unit.
data MemorySize { bytes: Positive }

MemorySize is Shown {
  fn text(self) -> Text { "{@bytes}B" }
}

MemorySize is FromText {
  misfit = "needs a number above 0 and a unit, such as 16GiB"

  fn read(text: Str) -> MemorySize? {
    size = try ByteCount.read(text)
    if (try text.bytes.last()).is_letter() { MemorySize { bytes: size.bytes } } else { none }
  }
}

// These are the speeds whose bits per second fit a Positive.
type LinkMegabits = F64 where 1e-6 <= it <= 9e12, "has to be from 0.000001 to 9e12"

// Plans a vCPU throttle for each copy round of a live migration, for the shortest total time.
// Exits with 0 if the downtime budget and the deadline can be met, and with 1 if they can't.
pub data Options {
  samples: cli.FileOrDash,  // CSV with throttle_percent, bandwidth_mbps and dirty_pages_per_sec
  memory: MemorySize,       // the machine's memory, with a unit, such as 16GiB
  bandwidth: LinkMegabits,  // the link's speed, in megabits per second
  downtime: TimeLimit,      // the longest final pause, such as 300ms
  // the longest total time, with the pause, which the plan meets with as low a throttle as it can
  deadline: TimeLimit?,
  // the most that the throttle may rise in a round, in percentage points
  max_step: Step = 10,
  max_rounds: Positive = 30,  // the most copy rounds
  max_throttle: Throttle = 99,  // the highest throttle that a plan may use, in percent
  page_size: ByteCount = ByteCount { bytes: 4096 },  // the size of the pages that the samples count
  // print one line, of the verdict and each round's throttle, with any warnings on standard error
  brief: Bool,
}

pub Options is cli.Cli {
  samples as "SAMPLES",
  memory as "--memory SIZE",
  bandwidth as "--bandwidth MBPS",
  downtime as "--downtime TIME",
  deadline as "--deadline TIME",
  page_size as "--page-size SIZE"
}

// The migration is the one that the operator asked about. Its pages hold all of the memory, and one
// fewer wouldn't. Its link has their speed, to the nearest bit per second.
pub spec fn Options.describes(self, job: Migration) -> Bool {
  job.page_bytes == @page_size.bytes
    and (job.pages - 1) * job.page_bytes < @memory.bytes <= job.pages * job.page_bytes
    and F64(job.bandwidth) == (@bandwidth * 1_000_000.0).round()
    and job.downtime == @downtime
    and job.max_step == @max_step
    and job.max_rounds == @max_rounds
    and job.cap == @max_throttle
    and job.deadline == @deadline
}

pub fn Options.migration(self) -> Migration {
  claim never panics
  claim @describes(result)

  Migration {
    pages: @memory.bytes.ceil_div(@page_size.bytes),
    page_bytes: @page_size.bytes,
    bandwidth: (@bandwidth * bits_per_megabit).round().to_int() else panic("its range fits an Int"),
    downtime: @downtime,
    max_step: @max_step,
    max_rounds: @max_rounds,
    cap: @max_throttle,
    deadline: @deadline,
  }
}
