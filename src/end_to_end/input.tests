// Samples and options that are refused, and odd ones that aren't.
import server/scenarios { CommandResult, run_command }
import ../helpers { header }
import ../main { large_job, line_csv, small_job, small_job_at, small_machine, with_tool }

fn refusal(message: Str) -> CommandResult {
  CommandResult { exit_code: 2, stderr: "throttle-plan: {message}\n" }
}

// ---- Samples ----

test "bad samples are refused" with scenarios {
  with_tool(() => {
    expect run_command("missing {small_job}") == refusal("\"missing\": no such file or folder")
    expect run_command("- {small_job}", input: header)
      == refusal("samples at two or more different throttles are needed")
    expect run_command("- {small_job}", input: "{line_csv}120,1,1\n")
      == refusal("throttle_percent: has to be from 0 to 100, on line 5")
    expect run_command("- {small_job_at("9e12")}", input: "{header}0,1,1e300\n50,1,1e300\n")
      == refusal("the dirty rate that's predicted at this bandwidth is too large to count")
  })
}

test "unused columns may share a name, as in logs that are pasted side by side" with scenarios {
  pasted = """
    time,throttle_percent,bandwidth_mbps,time,dirty_pages_per_sec
    09:00,0,10000,09:01,400000
    09:05,50,10000,09:06,200000
    09:10,99,10000,09:11,4000
    09:15,99,10000,09:16,4000
    09:20,99,10000,09:21,4000

    """
  expected = """
    Reachable in 9 rounds.

    round  throttle  dirty pages/s  pages sent  pages left           time  pause if last
        1       10%        360,000   4,194,304   4,194,304  13,743.896 ms  13,743.896 ms
        2       20%        320,000   4,194,304   4,194,304  13,743.896 ms  13,743.896 ms
        3       30%        280,000   4,194,304   3,848,291  13,743.896 ms  12,610.080 ms
        4       40%        240,000   3,848,291   3,026,420  12,610.080 ms   9,916.974 ms
        5       50%        200,000   3,026,420   1,983,395   9,916.974 ms   6,499.189 ms
        6       60%        160,000   1,983,395   1,039,871   6,499.189 ms   3,407.450 ms
        7       70%        120,000   1,039,871     408,894   3,407.450 ms   1,339.864 ms
        8       80%         80,000     408,894     107,190   1,339.864 ms     351.241 ms
        9       90%         40,000     107,190      14,050     351.241 ms      46.040 ms

    Final pause: 46.040 ms, for a budget of 300.000 ms
    Total time:  75,402.521 ms, with the pause
    Guest loses: 25,967.630 ms per vCPU, with the pause
    Link speed:  305,176 pages/s
    Fit error:   0.0% typical, 0.0% at worst

    """
  with_tool(() => {
    expect run_command("- {large_job}", input: pasted) == CommandResult { stdout: expected }
  })
}

test "columns may come in any order, with spaces, CR LF and no last line break" with scenarios {
  input = "dirty_pages_per_sec,host,throttle_percent,bandwidth_mbps\r\n"
    + "118,a,99,32.768\r\n613, b, 0, 32.768\r\n550.5,c,12.5,32.768"
  options = "{small_machine} --downtime 1s --max-step 0"
  expected = """
    Reachable in 5 rounds.

    round  throttle  dirty pages/s  pages sent  pages left          time  pause if last
        1        0%            613       8,192       5,022  8,192.000 ms   5,022.000 ms
        2        0%            613       5,022       3,079  5,022.000 ms   3,079.000 ms
        3        0%            613       3,079       1,888  3,079.000 ms   1,888.000 ms
        4        0%            613       1,888       1,158  1,888.000 ms   1,158.000 ms
        5        0%            613       1,158         710  1,158.000 ms     710.000 ms

    Final pause: 710.000 ms, for a budget of 1,000.000 ms
    Total time:  20,049.000 ms, with the pause
    Guest loses: 710.000 ms per vCPU, with the pause
    Link speed:  1,000 pages/s
    Fit error:   0.0% typical, 0.0% at worst

    """
  with_tool(() => {
    expect run_command("- {options}", input: input) == CommandResult { stdout: expected }
  })
}

test "a needed column that's there twice is refused, even if the two agree" with scenarios {
  input = "throttle_percent,bandwidth_mbps,dirty_pages_per_sec,bandwidth_mbps\n"
    + "0,32.768,1417,32.768\n99,32.768,130,32.768\n"
  with_tool(() => {
    expect run_command("- {small_machine} --downtime 300ms", input: input)
      == refusal("two columns have the same name, on line 1")
  })
}

test "samples at one throttle are refused, even at two bandwidths" with scenarios {
  rows = "20,32.768,1157\n20,65.536,1400\n"
  with_tool(() => {
    expect run_command("- {small_machine} --downtime 300ms", input: header + rows)
      == refusal("samples at two or more different throttles are needed")
  })
}

// ---- Options ----

test "a bad option is refused by name" with scenarios {
  (name, value) = each(
    ("--memory", "0"),
    ("--memory", "0GiB"),
    ("--memory", "lots"),
    ("--page-size", "0"),
    ("--bandwidth", "0"),
    ("--bandwidth", "1e13"),
    ("--downtime", "-1ms"),
    ("--max-step", "-1"),
    ("--max-step", "2.5"),
    ("--max-rounds", "0"),
    ("--max-throttle", "100"),
    ("--max-throttle", "-1"),
    ("--max-throttle", "2.5"),
    ("--max-throttle", "50%"),
    ("--deadline", "-1ms"),
    ("--deadline", "60"),
    ("--deadline", "soon"),
    ("--deadline", ""),
  )
  with_tool(() => {
    result = run_command("line.csv {small_job} {name}={value}")
    expect result.exit_code == 2 and result.stdout == "" and result.stderr.contains(name)
  })
}

test "memory without a unit is refused" with scenarios {
  rows = "0,10000,400000\n99,10000,10000\n"
  with_tool(() => {
    result =
      run_command("- --memory 16384 --bandwidth 10000 --downtime 300ms", input: header + rows)
    expect result.exit_code == 2 and result.stdout == "" and result.stderr.contains("unit")
  })
}

test "the ends of every option's range give a verdict" with scenarios {
  memory = each(1, Int.max_value())
  page_size = each(1, 1 << 40)
  bandwidth = each("1e-6", "9e12")
  downtime = each("0s", "300000000h")
  limits = each("", "--max-throttle 0", "--deadline 0s", "--deadline 300000000h")
  with_tool(() => {
    sizes = "--memory {memory}B --page-size {page_size}"
    result = run_command("line.csv {sizes} --bandwidth {bandwidth} --downtime {downtime} {limits}")
    expect result.stderr == "" and result.stdout.contains("Total time")
    expect result.exit_code == if result.stdout.starts_with("Reachable") { 0 } else { 1 }
  })
}
