// The one line that --brief prints, and its warnings.
import random
import server/scenarios { CommandResult, run_command }
import ../helpers { header }
import ../main {
  draw_readings, job_with_step_20, large_job, line_sampled_to_99, long_pause, run_on, slow_sample,
  small_job, small_job_at, small_machine, throttles_in, with_tool,
}

test "--brief prints the verdict and every round's throttle on one line" with scenarios {
  (options, exit_code, stdout) = each(
    ("", 0, "reachable 20 40 60 80 99\n"),
    ("--max-throttle 60", 0, "reachable 20 40 60 60 60 60 60 60 60 60\n"),
    ("--deadline 40s", 0, "reachable 20 40 56 56 56 56 56 56 56 56 56\n"),
    ("--max-rounds 3", 1, "unreachable 20 40 60\n"),
    ("--max-throttle 25", 1, "unreachable 20\n"),
    ("--deadline 20s", 1, "unreachable 20 40 60 80 99\n"),
  )
  expected = CommandResult { exit_code: u8(exit_code), stdout }
  with_tool(() => {
    scenarios.write_file("samples.csv", header + line_sampled_to_99)
    expect run_command("samples.csv {job_with_step_20} {options} --brief") == expected
    expect run_command("--brief - {job_with_step_20} {options}", input: header + line_sampled_to_99)
      == expected
  })
}

test "--brief has a number for each round that isn't throttled" with scenarios {
  rows = "0,32.768,613\n50,32.768,363\n99,32.768,118\n"
  with_tool(() => {
    expect run_command(
      "- {small_machine} --downtime 300ms --deadline 1m --brief",
      input: header + rows,
    ) == CommandResult { stdout: "reachable 0 0 0 0 0 0 0\n" }
  })
}

test "--brief keeps every warning, on standard error" with scenarios {
  doubts = """
    Warning: the model fits the samples poorly.
    Warning: this extrapolates from samples at 0 to 90% throttle.
    Warning: this extrapolates from samples at 20 Mbit/s.
    Warning: {slow_sample}

    """
  hump = "0,20,5000\n30,20,9000\n45,20,900\n60,20,9000\n90,20,5000\n"
  drop = "0,10000,1600000\n33,10000,1600000\n66,10000,320000\n99,10000,320000\n"
  with_tool(() => {
    expect run_command("- {small_job} --brief", input: header + hump)
      == CommandResult { exit_code: 1, stdout: "unreachable 0\n", stderr: doubts }

    result = run_command("- {large_job} --brief", input: header + drop)
    expect result.exit_code == 0 and result.stderr == "Warning: {long_pause}\n"
    expect result.stdout.starts_with("reachable 10 20 ") and result.stdout.count("\n") == 1
  })
}

// This cuts the line out of the report, as a script had to without --brief.
test "any --brief run has the report's verdict, throttles, warnings and exit code" (seed: u64)
    with scenarios {
  set_time_limit(120s)
  var rng = random.new(seed)
  readings = draw_readings(edit rng, [0, 20, 100, 300, 700, 1_050, 1_500, 5_000])
  extras = [
    "--max-step {rng.below(60)}",
    "--max-rounds {1 + rng.below(30)}",
    "--max-throttle {rng.below(100)}",
    "--deadline {rng.below(90)}s",
    "--page-size 2KiB",
  ].filter(_ => rng.below(2) == 0)
  job = if rng.below(2) == 0 { small_job_at("{20 + rng.below(60)}") } else { small_job }
  options = "{job} {extras.join(" ")}"
  with_tool(() => {
    full = run_on(readings, options)
    verdict = full.stdout[..full.stdout.skip(0, ascii_set_where(c => c.is_letter()))].lower_ascii()
    throttles = throttles_in(full.stdout).map(throttle => "{throttle}").join(" ")
    warnings = full.stdout.lines().filter(text => text.starts_with("Warning: "))
    expect full.stderr == ""
    expect run_on(readings, "{options} --brief") == CommandResult {
      exit_code: full.exit_code,
      stdout: "{verdict} {throttles}\n",
      stderr: warnings.map(text => "{text}\n").join(""),
    }
  })
}

test "--brief refuses bad input in the same words, and prints no line" with scenarios {
  (command, input) = each(
    ("- {job_with_step_20} --max-throttle 100", header + line_sampled_to_99),
    ("missing {small_job}", ""),
    ("- {small_job}", header),
    ("- {small_job_at("9e12")}", "{header}0,1,1e300\n50,1,1e300\n"),
  )
  with_tool(() => {
    result = run_command("{command} --brief", input: input)
    expect result.exit_code == 2 and result.stdout == "" and result.stderr != ""
    expect result == run_command(command, input: input)
  })
}

test "--brief takes no value, and is listed by --help" with scenarios {
  with_tool(() => {
    result = run_command("line.csv {small_job} --brief={each("true", "false", "")}")
    expect result.exit_code == 2 and result.stdout == "" and result.stderr.contains("--brief")
    expect run_command("--help").stdout.contains("\n  --brief ")
  })
}
