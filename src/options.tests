// The proofs begin with the options' values. These tests cover reading them from their words.
import system { FakeEnv }

// A later option replaces an earlier one.
fn migration_for(options: Str) -> Migration {
  migration_from(options.words().map(word => "{word}"))
}

fn migration_from(options: [Text]) -> Migration {
  required =
    "samples.csv --memory 1GiB --bandwidth 1000 --downtime 1s".words().map(word => "{word}")
  with Env = FakeEnv { arguments: required + options } {
    cli.read<Options>("throttle-plan").migration()
  }
}

test "the defaults are those in README.md" {
  expect migration_for("") == Migration {
    pages: 262_144,
    page_bytes: 4096,
    bandwidth: 1_000_000_000,
    downtime: 1s,
    max_step: 10,
    max_rounds: 30,
    cap: 99,
    deadline: none,
  }
}

test "every spelling of a size's unit is a power of 1,024" (count: u16) {
  (letter, bits) = each(("K", 10), ("M", 20), ("G", 30), ("T", 40))
  size = "{Int(count) + 1}{letter}{each("", "B", "iB")}"
  bytes = (Int(count) + 1) << bits
  expect migration_for("--memory {size} --page-size 1").pages == bytes
  expect migration_for("--page-size {size}").page_bytes == bytes
}

test "a size may have a fraction" {
  expect migration_for("--memory 1.5GiB --page-size 2MiB").pages == 768
}

test "no way of writing a bare number is taken for the memory" (count: u32) {
  before = each("", "0", ".", "+", "-", " ", "0x")
  after = each("", ".", ".0", ".5", "e3", "E3", "e+3", "0e-1", "e99", ",000", "_000", " ", "\t")
  complaint = {
    _ = migration_from(["--memory={before}{count}{after}"])
    "none"
  } catch e {
    "{e}"
  }

  expect complaint.contains("--memory") and complaint.contains("unit")
}

test "bytes need a B for the memory, and not for a page" (count: u32) {
  bytes = Int(count) + 1
  size = "{bytes}{each("", ".0", "0e-1")}{each("B", "b", " B")}"
  expect migration_from(["--memory", size, "--page-size", "1"]).pages == bytes
  expect migration_for("--page-size {bytes}{each("", "B")}").page_bytes == bytes
}

test "a bandwidth with up to six decimals is exact" (megabits: u32, bits: u32) {
  fraction = Int(bits) % 999_999 + 1
  expect migration_for("--bandwidth {megabits / 8}.{fraction.zero_pad(6)}").bandwidth
    == Int(megabits / 8) * 1_000_000 + fraction
}

test "a downtime or a deadline is read in its own unit" (count: u16) {
  (unit, micros) = each(("us", 1), ("ms", 1_000), ("s", 1_000_000), ("m", 60_000_000))
  expect migration_for("--downtime {count}{unit}").downtime.micros() == Int(count) * micros
  expect migration_for("--deadline {count}{unit}").deadline?.micros() == Int(count) * micros
}

test "a downtime or a deadline is never guessed at, or rounded to a longer one" {
  name = each("--downtime", "--deadline")
  expect migration_for("{name} {each("300", "0.5us", "1.9999us")}") fails cli.Error { .. }
}

test "the limits are kept as they're given" (step: Step, rounds: Positive, cap: Throttle) {
  job = migration_for("--max-step {step} --max-rounds {rounds} --max-throttle {cap}")
  expect job.max_step == step and job.max_rounds == rounds and job.cap == cap
}
