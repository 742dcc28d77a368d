// What the tests in end_to_end/ share. They run the real main on a simulated machine, and each of
// their files has one subject.
import random
import server/scenarios { CommandResult, run_command }
import ./helpers { header }

// Runs the scene on a machine that has the tool, and `line_csv` in the file line.csv.
pub fn with_tool(scene: fn()) {
  scenarios.run(main, autostart: false, files: [("line.csv", line_csv)], scene)
}

// The dirty rate falls by 20 pages a second for each percent of throttle, to 1 at 100%.
pub const line_csv = header + "0,32.768,2001\n50,32.768,1001\n100,32.768,1\n"

// This link carries 1,000 pages a second, and the memory has 8,192.
pub const small_machine = "--memory 32MiB --bandwidth 32.768"
pub const small_job = "{small_machine} --downtime 500ms"

pub fn small_job_at(megabits: Str) -> Text {
  "--memory 32MiB --bandwidth {megabits} --downtime 500ms"
}

// This link carries 305,176 pages a second, and the memory has 4,194,304.
pub const large_job = "--memory 16GiB --bandwidth 10000 --downtime 300ms"

pub fn large_job_at(megabits: Str) -> Text {
  "--memory 16GiB --bandwidth {megabits} --downtime 300ms"
}

// These lie on a line that meets the link's speed just above 32%.
pub const line_sampled_to_60 = "0,32.768,1417\n30,32.768,1027\n60,32.768,637\n"
pub const line_sampled_to_99 = line_sampled_to_60 + "99,32.768,130\n"

pub const job_with_step_20 = "{small_machine} --downtime 300ms --max-step 20"

// The warnings that tests of several subjects look for.
pub const long_pause = "on straight lines between the samples, the pause is over twice the budget."
pub const slow_sample = "a sample dirties memory more slowly than the link copies it."

// ---- Reading what the tool prints ----

// Returns the warnings in the report for these samples, without "Warning: ".
pub fn warnings_for(options: Str, rows: Str) -> List<Text> {
  printed = run_command("- {options}", input: "{header}{rows}").stdout
  printed.lines().filter_map(text => text.strip_prefix("Warning: ").map(rest => "{rest}"))
}

// Returns the numbers in a line. A time loses its decimal point, and so comes out in microseconds.
pub fn numbers_in(text: Str) -> List<Int> {
  text.words().filter_map(word => word.replace(",", "").replace(".", "").trim_suffix("%").to_int())
}

pub fn throttles_in(printed: Str) -> List<Int> {
  [_, rows, _] = printed.split_text("\n\n").list() else panic("the report has three parts")
  rows.lines()[1..].map(text => numbers_in(text)[1])
}

// ---- Generated samples ----

// A sample in whole numbers, which can be worked with exactly. Its rate is in pages per second.
pub data Reading { throttle: Int, megabits: Str, rate: Int }

// Returns 2 to 7 readings in no order, which may share a throttle. Their rates are all over the
// place, so that the model is often wrong about them.
pub fn draw_readings(edit rng: random.Rng, rates: [Int]) -> List<Reading> {
  ends = [[0, 0, 15][rng.below(3)], [80, 99, 99, 100][rng.below(4)]]
  others = List.filled_by(rng.below(6), _ => [0, 20, 33, 50, 66, 90, 99, 100][rng.below(8)])
  var readings = (others + ends).map(throttle => Reading {
    throttle,
    megabits: ["32.768", "32.768", "32.768", "65.536"][rng.below(4)],
    rate: rates[rng.below(rates.size)],
  })

  rng.shuffle(edit readings)
  readings
}

pub fn run_on(readings: [Reading], options: Str) -> CommandResult {
  rows = readings.map(reading => "{reading.throttle},{reading.megabits},{reading.rate}\n")
  run_command("- {options}", input: header + rows.join(""))
}
